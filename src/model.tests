// Compares the checker with a slow model, on generated offers. The model pays each sample worker a
// day at a time, and tries every pair for overtaking. It shares no pay logic with the program.
import random
import time { Date }
import ./audit { Audit }
import ./bargain { Bargain }
import ./findings { Kind }
import ./guarantees { read_guarantees }
import ./invented { Case, Change, Gain, Rules }
import ./losses { find_losses }
import ./overtaking { find_overtaking }
import ./sample { Cohort }
import ./shortfalls { find_shortfalls }
import ./workers { Worker }

fn rounded(numerator: Int, denominator: Int, direction: Str) -> Int {
  whole = numerator / denominator
  twice_the_rest = 2 * (numerator % denominator)
  goes_up = match direction {
    "down" => false
    "up" => twice_the_rest > 0
    "half up" => twice_the_rest >= denominator
    else => twice_the_rest > denominator or (twice_the_rest == denominator and whole % 2 == 1)
  }

  if goes_up { whole + 1 } else { whole }
}

// In thousandths of a cent.
fn exactly(rate: Int, gain: Gain) -> Int {
  match gain {
    :tenths_of_percent(tenths) => rate * (1000 + tenths)
    :cents(cents) => (rate + cents) * 1000
  }
}

fn falls_short(rate: Int, before: Int, gain: Gain) -> Bool {
  exactly(before, gain) - rate * 1000 >= 1000
}

fn Rules.raised(self, rate: Int, gain: Gain) -> Int {
  rounded(exactly(rate, gain), 1000 * @unit, @rounding) * @unit
}

fn Rules.raise_scales(self, edit scales: List<List<Int>>, day: Int) {
  for raise in @raises {
    if raise.day != day { continue }
    for grade in 0..(if raise.only_clerks { 1 } else { scales.size }) {
      for edit rate in scales[grade] { rate = @raised(rate, raise.gain) }
    }
  }
}

fn Rules.scales_before(self, start: Int) -> List<List<Int>> {
  var scales = copy @scales
  for day in @first..start { @raise_scales(edit scales, day) }
  scales
}

fn Rules.new_step(self, change: Change, step: Int, rate: Int, scale: [Int]) -> Int {
  wanted = match change.landing {
    :same_step => return min(step, scale.size - 1)
    :on_step(chosen) => return chosen
    :by_table(steps) => return steps[step]
    :nearest => {
      for distance in 0..rate {
        if (scale.find(rate + distance) else scale.find(rate - distance)) is some(at) { return at }
      }

      panic("some step is near")
    }
    :next_higher => scale.filter(paid => paid > rate)
    :equal_or_higher => scale.filter(paid => paid >= rate)
    :at_least(gain) =>
      scale.filter(paid => paid >= @raised(rate, gain) and not falls_short(paid, rate, gain))
  }

  scale.find(wanted.first() else scale.sorted()[scale.size - 1]) else panic("it's on the scale")
}

fn Rules.is_step_day(self, day: Int, since: Int) -> Bool {
  today = Date.from_day_number(day)
  began = Date.from_day_number(since)
  if @steps_in_january { return today.month == 1 and today.day == 1 }
  today.month == began.month and today.day == began.day
}

data Pay {
  rates: List<Int>,  // on each day from the eve of the offer, or 0 before the worker is hired
  promotion: (Int, Int)? = none,  // the rates just before and just after it
}

fn Case.pay(self, rules: Rules, worker: Worker) -> Pay {
  start = @offer.first
  var scales = rules.scales_before(start), grade = worker.job.offer_grade, since = worker.hired
  var step: Int = worker.step else (if grade == 1 { rules.hiring_step } else { 0 }), floor = 0
  var pay = Pay {
    rates: [if worker.hired < start { @current.scales_before(start)[grade][step] } else { 0 }],
  }

  for day in start..=@offer.last {
    for event in rules.order {
      if event == "raise" { rules.raise_scales(edit scales, day) }
      if event == "step"
          and day > max(since, rules.frozen_until)
          and rules.is_step_day(day, since) {
        step = min(step + 1, 2)
      }

      if event == "promotion" and worker.promoted?.day == day {
        before = scales[0][step]
        grade = 1
        step = rules.new_step(rules.promotion, step, before, scales[1])
        if rules.promotion.resets { since = day }
        if rules.promotion.protects { floor = before }
        pay.promotion = (before, max(floor, scales[1][step]))
      }

      if scales[grade][step] >= floor { floor = 0 }
    }

    pay.rates.push(if day < worker.hired { 0 } else { max(floor, scales[grade][step]) })
  }

  pay
}

data Modeled { worker: Worker, offer: Pay, current: Pay, staying: Pay, joined: Int }

fn Modeled.new(case: Case, worker: Worker) -> Modeled {
  Modeled {
    worker,
    offer: case.pay(case.offer, worker),
    current: case.pay(case.current, worker),
    staying: case.pay(case.offer, Worker { ..worker, promoted: none }),
    joined: worker.promoted?.day else worker.hired,
  }
}

// Each kind of trap that they meet, with the line of the guarantee if it names an amount.
fn Modeled.traps(self, case: Case, colleagues: [Modeled]) -> Set<(Kind, Int?)> {
  var kinds = Set<(Kind, Int?)>()
  promises = case.promises
  rates = @offer.rates
  for day in max(case.offer.first, @joined)..=case.offer.last {
    at = day - case.offer.first + 1
    if rates[at] < rates[at - 1] { kinds.add((:pay_cut, none)) }
    if rates[at] < @current.rates[at] { kinds.add((:behind_current, none)) }
    if rates[at] < @staying.rates[at] { kinds.add((:losing_promotion, none)) }
    if colleagues.any(other => other.joined <= day and @is_passed_by(other, at)) {
      kinds.add((:overtaking, none))
    }

    if day >= promises.raise_by
        and rates[0] > 0
        and falls_short(rates[at], rates[0], promises.raise) {
      kinds.add((:below_guarantee, 1))
    }

    if day >= promises.minimum_from and rates[at] < promises.minimum {
      kinds.add((:below_guarantee, 2))
    }
  }

  if @offer.promotion is some((before, after))
      and falls_short(after, before, promises.promotion_gain) {
    kinds.add((:small_promotion, 3))
  }

  kinds
}

fn Modeled.is_passed_by(self, other: Modeled, at: Int) -> Bool {
  lead = @offer.rates[at - 1] - other.offer.rates[at - 1]
  other.worker.hired > @worker.hired
    and other.offer.rates[at] > @offer.rates[at]
    and (lead > 0 or (lead == 0 and @joined <= other.joined))
}

test "rates and traps match the model's" {
  set_time_limit(120s)
  var rng = random.new(each(0..40))
  case = Case(edit rng)
  deal = Bargain(case.current.file(), case.offer.file())
  promised = read_guarantees(case.promises.file(), deal)
  subjects = rng.sample(Cohort { grade: each(0, 1), hours: 4000 }.subjects(deal), 60)
  modeled = subjects.map(subject => Modeled(case, subject.outlook.worker))
  passed = find_overtaking(deal, subjects)
  for index, subject in subjects {
    expected = modeled[index]
    for at, rate in expected.offer.rates {
      day = case.offer.first - 1 + at
      expect (subject.outlook.offer.rate_on(day) else 0) == rate
      expect (subject.outlook.current?.rate_on(day) else 0) == expected.current.rates[at]
    }

    found = find_losses(deal, subject)
      + promised.flat_map(guarantee => find_shortfalls(deal, subject, guarantee))
      + passed.filter(finding => finding.worker == expected.worker)
    expect Set.of(found.map(finding => (finding.trap.kind, finding.trap.guarantee?.line_number)))
      == expected.traps(case, modeled)
    expect found.all(
      finding => finding.clauses.has(finding.trap.root) and finding.paid < finding.due
    )
  }
}

test "bonuses change no finding" {
  set_time_limit(120s)
  var rng = random.new(each(0..4))
  case = Case(edit rng)
  current = case.current.file()
  offer = case.offer.file()
  plain = Bargain(current, offer)
  sweetened = Bargain(current, "{offer}\nbonus 5000 on 2027-07-01\nbonus 9% on 2028-01-01")
  promised = read_guarantees(case.promises.file(), plain)
  expect Audit(plain, promised) == Audit(sweetened, promised)
}
