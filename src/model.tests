// Compares the checker with a slow model, on generated offers. The model pays each sample worker a
// day at a time, and tries every pair for overtaking. It shares no pay logic with the program.
import random
import time { Date }
import ./audit { Audit }
import ./bargain { Bargain }
import ./findings { Kind }
import ./fixtures { current_terms, on }
import ./guarantees { read_guarantees }
import ./losses { find_losses }
import ./overtaking { find_overtaking }
import ./sample { Cohort }
import ./shortfalls { find_shortfalls }
import ./workers { Worker }

const start = on("2027-07-01")
const end = on("2028-09-30")
const current_text: Text = current_terms + "promote Clerk to Lead: same step"

data Raise { day: Int, tenths_of_percent: Int, only_clerks: Bool }

// The defaults are the current terms.
data Rules {
  scales: List<List<Int>> = [[2000, 2100, 2200], [2150, 2250, 2350]],
  raises: List<Raise> = [],
  order: List<Text> = ["raise", "step", "promotion"],
  rounds_down: Bool = false,
  steps_in_january: Bool = false,
  frozen_until: Int = 0,
  hiring_step: Int = 0,
  promotes_by_rate: Bool = false,
  resets: Bool = false,
  protects: Bool = false,
}

fn invent_offer(edit rng: random.Rng) -> Rules {
  var rules = Rules {
    rounds_down: rng.below(2) == 0,
    steps_in_january: rng.below(3) == 0,
    frozen_until: start - 200 + rng.below(400),
    hiring_step: rng.below(2),
    promotes_by_rate: rng.below(2) == 0,
    resets: rng.below(2) == 0,
    protects: rng.below(2) == 0,
  }

  rng.shuffle(edit rules.order)
  for edit scale in rules.scales {
    for edit rate in scale { rate += rng.below(99) - 49 }
  }

  for _ in 0..rng.below(4) {
    day = start + 184 * rng.below(3)
    rules.raises.push(Raise {
      day,
      tenths_of_percent: rng.below(80) - 10,
      only_clerks: rng.below(2) == 0,
    })
  }

  rules
}

fn Rules.file(self) -> Text {
  var text = """
    term 2027-07-01 to 2028-09-30
    pay hourly
    hours 40, 20
    round {if @rounds_down { "down" } else { "half up" }} to 0.01
    order {@order.join(", ")}
    steps on {if @steps_in_january { "January 1" } else { "anniversary" }}
    freeze steps 2020-01-01 to {Date.from_day_number(@frozen_until)}
    hire Lead at step {@hiring_step + 1}
    promote Clerk to Lead: {if @promotes_by_rate { "next higher rate" } else { "same step" }}
    """
  if @resets { text += ", reset anniversary" }
  if @protects { text += ", protect pay" }
  for grade, name in ["Clerk", "Lead"] {
    text += "\ngrade {name}:"
    for rate in @scales[grade] { text += " {rate / 100}.{(rate % 100).zero_pad(2)}" }
  }

  for raise in @raises {
    percent = (F64(raise.tenths_of_percent) / 10.0).to_fixed(1)
    text += "\nraise {percent}% on {Date.from_day_number(raise.day)}"
    if raise.only_clerks { text += " for Clerk" }
  }

  text
}

// The rate on each day from the eve of the offer, or 0 before the worker is hired.
fn Rules.daily_rates(self, worker: Worker) -> List<Int> {
  var scales = copy @scales, grade = worker.job.offer_grade, since = worker.hired, floor = 0
  var step: Int = worker.step else (if grade == 1 { @hiring_step } else { 0 })
  var rates: List<Int> = [if worker.hired < start { Rules {}.scales[grade][step] } else { 0 }]
  for day in start..=end {
    for event in @order {
      if event == "raise" { @raise_scales(edit scales, day) }
      if event == "step" and day > since and day > @frozen_until and @is_step_day(day, since) {
        step = min(step + 1, 2)
      }

      if event == "promotion" and worker.promoted?.day == day {
        before = scales[0][step]
        grade = 1
        if @promotes_by_rate { step = min(scales[1].count(rate => rate <= before), 2) }
        if @resets { since = day }
        if @protects { floor = before }
      }

      if scales[grade][step] >= floor { floor = 0 }
    }

    rates.push(if day < worker.hired { 0 } else { max(floor, scales[grade][step]) })
  }

  rates
}

fn Rules.raise_scales(self, edit scales: List<List<Int>>, day: Int) {
  for raise in @raises {
    if raise.day != day { continue }
    for grade in 0..(if raise.only_clerks { 1 } else { 2 }) {
      for edit rate in scales[grade] {
        rate =
          (rate * (1000 + raise.tenths_of_percent) + (if @rounds_down { 0 } else { 500 })) / 1000
      }
    }
  }
}

fn Rules.is_step_day(self, day: Int, since: Int) -> Bool {
  today = Date.from_day_number(day)
  began = Date.from_day_number(since)
  if @steps_in_january { return today.month == 1 and today.day == 1 }
  today.month == began.month and today.day == began.day
}

data Modeled {
  worker: Worker,
  offer: List<Int>,
  current: List<Int>,
  staying: List<Int>,
  joined: Int,
}

fn Modeled.new(rules: Rules, worker: Worker) -> Modeled {
  Modeled {
    worker,
    offer: rules.daily_rates(worker),
    current: Rules {}.daily_rates(worker),
    staying: rules.daily_rates(Worker { ..worker, promoted: none }),
    joined: worker.promoted?.day else worker.hired,
  }
}

fn Modeled.traps(self, colleagues: [Modeled]) -> Set<Kind> {
  var kinds = Set<Kind>()
  for day in max(start, @joined)..=end {
    at = day - start + 1
    if @offer[at] < @offer[at - 1] { kinds.add(:pay_cut) }
    if @offer[at] < @current[at] { kinds.add(:behind_current) }
    if @offer[at] < @staying[at] { kinds.add(:losing_promotion) }
    if day >= start + 184 and @offer[at] < @offer[0] * 102 / 100 { kinds.add(:below_guarantee) }
    if colleagues.any(other => other.joined <= day and @is_passed_by(other, at)) {
      kinds.add(:overtaking)
    }
  }

  kinds
}

fn Modeled.is_passed_by(self, other: Modeled, at: Int) -> Bool {
  lead = @offer[at - 1] - other.offer[at - 1]
  other.worker.hired > @worker.hired
    and other.offer[at] > @offer[at]
    and (lead > 0 or (lead == 0 and @joined <= other.joined))
}

test "rates and traps match the model's" {
  set_time_limit(120s)
  var rng = random.new(each(0..40))
  rules = invent_offer(edit rng)
  deal = Bargain(current_text, rules.file())
  promised = read_guarantees("raise of at least 2% by 2028-01-01", deal)
  subjects = rng.sample(Cohort { grade: each(0, 1), hours: 4000 }.subjects(deal), 60)
  modeled = subjects.map(subject => Modeled(rules, subject.outlook.worker))
  passed = find_overtaking(deal, subjects)
  for index, subject in subjects {
    expected = modeled[index]
    for at, rate in expected.offer {
      expect (subject.outlook.offer.rate_on(start - 1 + at) else 0) == rate
      expect (subject.outlook.current?.rate_on(start - 1 + at) else 0) == expected.current[at]
    }

    found = find_losses(deal, subject)
      + find_shortfalls(deal, subject, promised[0])
      + passed.filter(finding => finding.worker == expected.worker)
    expect Set.of(found.map(finding => finding.trap.kind)) == expected.traps(modeled)
    expect found.all(
      finding => finding.clauses.has(finding.trap.root) and finding.paid < finding.due
    )
  }
}

test "bonuses change no finding" {
  set_time_limit(120s)
  var rng = random.new(each(0..4))
  offer = invent_offer(edit rng).file()
  plain = Bargain(current_text, offer)
  sweetened = Bargain(current_text, "{offer}\nbonus 5000 on 2027-07-01\nbonus 9% on 2028-01-01")
  promised = read_guarantees("raise of at least 2% by 2028-01-01\nminimum rate 21", plain)
  expect Audit(plain, promised) == Audit(sweetened, promised)
}
