// Compares a roster's whole report with a slow model's, on generated offers and members. The model
// looks at every member on every day, and tries every pair for overtaking.
import random { Rng }
import time { Date }
import ./bargain { Bargain, Job }
import ./findings { Kind }
import ./fixtures { on, roster_header }
import ./guarantees { read_guarantees }
import ./handout { handout }
import ./invented { Case, amount, grade_names, invent_hours, invent_renewal, pick }
import ./member_traps { find_traps }
import ./model { daily_pay, exactly, monthly_pay, was_there_first }
import ./money { show_cents, show_difference }
import ./roster { read_roster }
import ./roster_report
import ./workers { Promoted, Worker }

// It only goes to Clerks, so it's lost by a promotion.
const bonus_day = "2028-03-01"

fn date(day: Int) -> Text { "{Date.from_day_number(day)}" }

// Days are often shared, so that members tie.
fn invent_day(edit rng: Rng, first: Int, last: Int) -> Int {
  if rng.below(3) == 0 { max(first, last - last % 200) } else { rng.between(first, last) }
}

pub fn invent_member(edit rng: Rng, case: Case, hours: [Int]) -> Worker {
  (first, last) = (case.offer.first, case.offer.last)
  today = pick<Int>(edit rng, [0, 0, 1, 2])
  hired = invent_day(edit rng, first - 1500, rng.between(first - 1500, last - 1))
  var worker = Worker {
    job: Job { current_grade: today, offer_grade: today % 2 },
    step: if hired < first { rng.below(3) } else { none },
    hired,
    hours: pick(edit rng, hours),
  }

  if worker.hired < first - 1 and rng.below(3) == 0 {
    worker.reset = invent_day(edit rng, worker.hired + 1, first - 1)
  }

  if today == 0 and rng.below(2) == 0 {
    days = case.offer.raises.map(raise => raise.day) + [first, rng.between(first, last)]
    worker.promoted = Promoted { day: max(worker.hired + 1, pick(edit rng, days)), grade: 1 }
  }

  worker
}

pub fn roster_file(workers: [Worker]) -> Text {
  var text = Text(roster_header)
  for at, worker in workers {
    grade = grade_names[worker.job.current_grade else panic("every job exists today")]
    step = worker.step.map(step => "{step + 1}") else ""
    promotion = worker.promoted.map(promoted => "{date(promoted.day)},Lead") else ","
    reset = worker.reset.map(day => date(day)) else ""
    hours = amount(worker.hours)
    text += "M{at},{grade},{step},{date(worker.hired)},{hours},{promotion},{reset}\n"
  }

  text
}

// A member's grade and rate on each day from the eve of the offer, under one agreement.
data Path { grades: List<Int>, rates: List<Int>, staying: List<Int> }

data Modeled { worker: Worker, as_paid: Worker, offer: Path, current: Path }

fn Modeled.new(case: Case, worker: Worker) -> Modeled {
  as_paid = Worker { ..worker, hired: worker.reset else worker.hired, reset: none }
  today = worker.job.current_grade else panic("every job exists today")
  [offer, current] = [(case.offer, today % 2), (case.current, today)].map(((rules, grade)) => {
    days = List.filled_by(case.offer.last - case.offer.first + 2, at => case.offer.first - 1 + at)
    promoted_on = worker.promoted?.day else Int.max_value()
    Path {
      grades: days.map(day => if day >= promoted_on { 1 } else { grade }),
      rates: daily_pay(case, rules, as_paid).rates,
      staying: daily_pay(case, rules, Worker { ..as_paid, promoted: none }).rates,
    }
  }) else panic("there are two")

  Modeled { worker, as_paid, offer, current }
}

// The member as they are by this day, without a promotion that's still to come.
fn Modeled.so_far(self, at: Int) -> Worker {
  if @offer.grades[at] == @worker.job.offer_grade {
    Worker { ..@worker, promoted: none }
  } else {
    @worker
  }
}

fn Path.is_passed_by(self, other: Path, at: Int, other_came_first: Bool) -> Bool {
  lead = @rates[at - 1] - other.rates[at - 1]
  other.rates[at] > @rates[at]
    and other.grades[at] == @grades[at]
    and (lead > 0 or (lead == 0 and not other_came_first))
}

// A day on which a member is in a trap. `promise` is its place in `promise_wordings`.
data Hit { kind: Kind, promise: Int, at: Int, paid: Int, due: Int, junior: Int? = none }

fn promise_wordings(case: Case) -> List<Text> {
  kinds = "no pay cuts\nno losing promotions\nno overtaking\nno less than current terms"
  "{kinds}\n{case.promises.file()}".lines().map(line => Text(line))
}

fn Modeled.hits(self, case: Case, everyone: [Modeled]) -> List<Hit> {
  (rates, promises) = (@offer.rates, case.promises)
  var hits = List<Hit>()
  for day in max(case.offer.first, @worker.hired)..=case.offer.last {
    at = day - case.offer.first + 1
    raised = if day >= promises.raise_by and rates[0] > 0 {
      exactly(rates[0], promises.raise)
    } else {
      0
    }

    dues: List<(Kind, Int, Int)> = [
      (:pay_cut, 0, rates[at - 1]),
      (:losing_promotion, 1, @offer.staying[at]),
      (:behind_current, 3, @current.rates[at]),
      (:below_guarantee, 4, raised / 1000),
      (:below_guarantee, 5, if day >= promises.minimum_from { promises.minimum } else { 0 }),
    ]

    for (kind, promise, due) in dues { hits.push(Hit { kind, promise, at, paid: rates[at], due }) }
    for junior, other in everyone {
      if other.worker.hired <= @worker.hired or other.worker.hours != @worker.hours { continue }
      came_first = was_there_first(other.so_far(at), @so_far(at))
      if not @offer.is_passed_by(other.offer, at, came_first) { continue }
      due = other.offer.rates[at]
      hits.push(Hit { kind: :overtaking, promise: 2, at, paid: rates[at], due, junior })
    }

    if @worker.promoted?.day == day {
      (before, paid) =
        daily_pay(case, case.offer, @as_paid).promotion else panic("they're promoted")
      due = exactly(before, promises.promotion_gain) / 1000
      hits.push(Hit { kind: :small_promotion, promise: 6, at, paid, due })
    }
  }

  hits.filter(hit => hit.paid < hit.due)
}

// The same kind of trap has to start on the same day, with at least half as large a gap.
fn Modeled.meets_today(self, hit: Hit, everyone: [Modeled]) -> Bool {
  (rates, at) = (@current.rates, hit.at)
  due = match hit.kind {
    :pay_cut => rates[at - 1]
    :losing_promotion if rates[at - 1] >= @current.staying[at - 1] => @current.staying[at]
    :overtaking => {
      other = everyone[hit.junior else panic("it takes two")]
      came_first = was_there_first(other.so_far(at), @so_far(at))
      if not @current.is_passed_by(other.current, at, came_first) { return false }
      other.current.rates[at]
    }
    :losing_promotion | :behind_current | :below_guarantee | :small_promotion => return false
  }

  2 * (due - rates[at]) >= hit.due - hit.paid
}

fn Modeled.trap_lines(self, case: Case, hits: [Hit], everyone: [Modeled]) -> List<Text> {
  var lines = List<Text>()
  for kind in Kind.all {
    alike = hits.filter(hit => hit.kind == kind).sorted_by(hit => (hit.at, -hit.due))
    hit = alike.first() else continue
    var notes = List<Text>()
    if hit.junior is some(junior) { notes.push("by M{junior}") }
    if @meets_today(hit, everyone) { notes.push("also under current terms") }
    rates = "{show_cents(hit.paid)} {show_cents(hit.due)}"
    lines.push("{kind.title} {date(case.offer.first - 1 + hit.at)} {rates} {notes.join(", ")}")
  }

  lines
}

// A promise about promotions covers both grades, since every promotion is from one to the other.
fn Modeled.has_broken(self, hits: [Hit], promise: Int, grade: Int) -> Bool {
  hits.any(hit => hit.promise == promise and (promise is 1 | 6 or @offer.grades[hit.at] == grade))
}

// One of the offer's months, counted from 0, and what a member is paid in it.
data Month { member: Int, number: Int, offer: Int, current: Int, bonus: Int }

fn Modeled.months(self, case: Case, member: Int) -> List<Month> {
  (offer, current) =
    (monthly_pay(case, case.offer, @as_paid), monthly_pay(case, case.current, @as_paid))
  at = on(bonus_day) - case.offer.first + 1
  gets_bonus = @offer.rates[at] > 0 and @offer.grades[at] == 0
  List.filled_by(offer.size, index => {
    number = month_number(case, max(@worker.hired, case.offer.first)) + index
    bonus = if gets_bonus and number == month_number(case, on(bonus_day)) { 50000 } else { 0 }
    Month { member, number, offer: offer[index], current: current[index], bonus }
  })
}

fn month_number(case: Case, day: Int) -> Int {
  (first, then) = (Date.from_day_number(case.offer.first), Date.from_day_number(day))
  (then.year - first.year) * 12 + then.month - first.month
}

fn figures(months: [Month]) -> Text {
  (offer, current) = (months.sum(month => month.offer), months.sum(month => month.current))
  bonuses = show_difference(months.sum(month => month.bonus))
  "{show_cents(offer)} {show_cents(current)} {show_difference(offer - current)} {bonuses}"
}

fn squeezed(lines: [Text]) -> List<Text> { lines.map(line => line.words().list().join(" ")) }

// The lines of one of the report's tables, below its headings.
fn section(report: Str, index: Int, headings: Int) -> List<Text> {
  lines = report.split_text("\n\n").list()[index].lines().map(line => Text(line))
  squeezed(lines[min(headings, lines.size)..])
}

test "a roster's report matches the model's, and a handout has the same traps and guarantees" {
  set_time_limit(120s)
  seed = each(0..400)
  var rng = random.new(seed)
  case = if seed < 300 { Case(edit rng) } else { invent_renewal(edit rng) }
  deal = Bargain(case.current.file(), "{case.offer.file()}\nbonus 500 on {bonus_day} for Clerk")

  // The later rosters also have two figures that the agreements don't list.
  hours: List<Int> = if seed < 200 {
    [4000, 4000, 4000, 2000]
  } else {
    [4000, 2000, invent_hours(edit rng), invent_hours(edit rng)]
  }

  workers = List.filled_by(rng.between(1, 24), _ => invent_member(edit rng, case, hours))
  wordings = promise_wordings(case).flat_map(line => ["{line} for Clerk", "{line} for Lead"])
  promised = read_guarantees(wordings.join("\n"), deal)
  roster = read_roster(roster_file(workers), deal)
  met = find_traps(deal, roster, promised)
  printed = roster_report.summary(deal, roster, met) + roster_report.verdicts(met, promised)

  everyone = workers.map(worker => Modeled(case, worker))
  members = List.filled_by(workers.size, at => at)
  pay = members.map(at => everyone[at].months(case, at))
  all_pay = pay.flat_map(months => months)
  years = [0, 1].map(year => figures(all_pay.filter(month => month.number / 12 == year)))
  expect section(printed, 1, 1).map(line => line.words().list().last_items(4).join(" "))
    == years + [figures(all_pay)]

  ranking = members.sorted_by(at => (pay[at].sum(month => month.offer - month.current), at))
  expect section(printed, 2, 1) == ranking.map(at => "M{at} {figures(pay[at])}")

  hits = everyone.map(modeled => modeled.hits(case, everyone))
  lines = members.map(at => everyone[at].trap_lines(case, hits[at], everyone))
  expect section(printed, 3, 2)
    == squeezed(ranking.flat_map(at => lines[at].map(line => "M{at} {line}")))

  handouts = members.map(at => handout(deal, roster[at], met[at], promised))
  expect members.all(at => handouts[at].count("\nTrap ") == lines[at].size)
  for index, wording in wordings {
    broken = members.filter(at => everyone[at].has_broken(hits[at], index / 2, index % 2))
    cited = "[line {index + 1}] {wording}"
    count: Text = if broken.is_empty() { "nobody" } else { "{broken.size}" }
    expect section(printed, 4, 1)[index] == "{cited} broken for {count}"
    expect members.filter(at => handouts[at].contains("Breaks guarantee {cited}\n")) == broken
  }
}
