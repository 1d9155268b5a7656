// Compares the sample with a workforce that has every length of service, on generated terms.
import random
import ./audit { Audit }
import ./bargain { Bargain }
import ./calendar { Day, Period, YearlyDate }
import ./career { Career }
import ./fixtures { agreement, on }
import ./invented { pick }
import ./past { Past }
import ./subjects { Cohort }
import ./whole_cohort { subjects_of }
import ./workers { Promoted, Worker }

const start = on("2027-07-01")
const promotion = Promoted { day: on("2027-09-01"), grade: 1 }

fn invent_terms(edit rng: random.Rng, term: Str, step_counts: [(Str, Int)]) -> Text {
  timing =
    pick<Text>(edit rng, ["anniversary", "anniversary", "first of month", "July 1", "February 29"])
  months = pick<Text>(edit rng, ["", "", "6", "12", "13", "24", "24", "30", "36", "60", "150"])
  placement = pick<Text>(edit rng, ["same step", "step 1", "step 1, reset anniversary"])
  var text = """
    steps on {timing}{if months.is_empty() { Text("") } else { " after {months} months" }}
    promote Clerk to Lead: {placement}
    """
  for (name, count) in step_counts {
    text += "\ngrade {name}:"
    for step in 0..count { text += " {20 + step}" }
  }

  agreement(term, text, hours: "40")
}

// The offer may add steps, and merges Pages into Clerks, who have a scale of another length.
fn invent_deal(edit rng: random.Rng, was_frozen: Bool) -> Bargain {
  (clerk, lead, page) = (1 + rng.below(3), 1 + rng.below(3), 1 + rng.below(6))
  current = invent_terms(edit rng, "2024-07-01 to 2027-06-30", [
    ("Clerk", clerk),
    ("Lead", lead),
    ("Page", page),
  ])
  offered = [("Clerk", clerk + rng.below(3)), ("Lead", lead + rng.below(3))]
  offer = invent_terms(edit rng, "2027-07-01 to 2030-06-30", offered)
  placement = pick<Text>(edit rng, ["same step", "step 1", "step 1, protect pay"])
  event = pick<Text>(edit rng, [
    "",
    "raise 1% on 2028-03-01",
    "raise 1% on 2028-06-15",
    "freeze steps 2027-07-01 to 2028-02-28",
  ])

  freeze = pick<Text>(edit rng, ["2026-01-01 to 2026-12-31", "2005-03-15 to 2027-06-30"])
  today = if was_frozen { "{current}\nfreeze steps {freeze}" } else { current }
  Bargain(today, "{offer}\nmove Page to Clerk: {placement}\n{event}")
}

// Today's workers who spend time in the grade, each on the step that today's terms give them.
fn workforce(deal: Bargain, grade: Int, anniversaries: Set<YearlyDate>) -> List<Worker> {
  var all = List<Worker>()
  for anniversary in anniversaries {
    for year in 1910..=2027 {
      hired = anniversary.in_year(year) else panic("the calendar has this year")
      if hired >= start { continue }
      earned = Past(deal, hired, 4000, 0, none).step
      for id, today in deal.current.rules.grades {
        step = min(earned, today.top_step())
        worker = Worker { job: deal.job_of(id), step, hired, hours: 4000 }
        if worker.job.offer_grade == grade {
          all.push(worker)
        } else if grade == promotion.grade {
          all.push(Worker { ..worker, promoted: promotion })
        }
      }
    }
  }

  all
}

// The rate from each day on which it changes, starting on the eve of the offer.
type Rates = List<(Day, Int)>

fn rates_of(history: Career) -> Rates {
  var rates: Rates = [(start - 1, history.opening_rate else panic("they're employed today"))]
  for entry in history.entries {
    rate = history.position_on(entry.day).rate
    if rate != rates.last()?.1 { rates.push((entry.day, rate)) }
  }

  rates
}

// What `follow` shows for a worker.
data ShownPay { offer: Rates, current: Rates?, promoted: Day?, is_moved_in: Bool }

fn ShownPay.on(self, day: Day) -> Int {
  @offer.last_where(change => change.0 <= day)?.1 else panic("it isn't before the eve")
}

// Whether someone with this pay is overtaken by a newer hire with the other.
fn ShownPay.is_passed_by(self, junior: ShownPay) -> Bool {
  both_in_grade = max(@promoted else start, junior.promoted else start)
  junior_came_first =
    junior.promoted is none and (@promoted is not none or (@is_moved_in and not junior.is_moved_in))
  (@offer + junior.offer).any(((day, _)) => {
    if day < both_in_grade or junior.on(day) <= @on(day) { return false }
    lead = @on(day - 1) - junior.on(day - 1)
    lead > 0 or (lead == 0 and not junior_came_first)
  })
}

// The first and last hire among those who get each pay.
fn hires_by_pay(deal: Bargain, people: [Worker]) -> Map<ShownPay, Period> {
  var hires = Map<ShownPay, Period>()
  for worker in people {
    outlook = worker.outlook(deal)
    pay = ShownPay {
      offer: rates_of(outlook.offer),
      current: outlook.current.map(history => rates_of(history)),
      promoted: worker.promoted?.day,
      is_moved_in: worker.job.current_grade != worker.job.offer_grade,
    }

    edit span = hires.get_or_insert(pay, Period { first: worker.hired, last: worker.hired })
    span = Period { first: min(span.first, worker.hired), last: max(span.last, worker.hired) }
  }

  hires
}

test "no length of service has pay, or is overtaken, in a way that the sample lacks" {
  set_time_limit(120s)
  seed = each(0..50)
  var rng = random.new(seed)
  deal = invent_deal(edit rng, was_frozen: seed >= 40)
  grade = each(0, 1)
  tried = subjects_of(Cohort { grade, hours: 4000 }, deal).map(subject => subject.outlook.worker)
  anniversaries = Set.of(tried.map(worker => calendar.anniversary_of(worker.hired)))
  everyone = hires_by_pay(deal, workforce(deal, grade, anniversaries))
  sampled = hires_by_pay(
    deal,
    tried.filter(worker => worker.hired < start and (worker.promoted else promotion) == promotion),
  )

  expect everyone.keys().filter(pay => not sampled.has(pay)).first() is none
  expect sampled.size == everyone.size

  var is_anyone_overtaken = false
  for senior, seniors in everyone {
    for junior, juniors in everyone {
      if seniors.first >= juniors.last or not senior.is_passed_by(junior) { continue }
      is_anyone_overtaken = true
      expect sampled[senior].first < sampled[junior].last
    }
  }

  traps = Audit(deal).traps.map(trap => trap.example.trap)
  expect not is_anyone_overtaken or traps.any(id => id.kind is :overtaking and id.grade == grade)
}
