// Compares the checker with a slow model, on generated offers. The model pays each worker a day at
// a time, and tries every pair for overtaking. It shares no pay logic with the program.
import random { Rng }
import time { Date }
import ./audit { Audit }
import ./bargain { Bargain, Job }
import ./blame
import ./findings { Finding, Kind }
import ./fixtures { on }
import ./follow { FollowOptions }
import ./guarantees { read_guarantees }
import ./invented {
  Case, Regrading, Gain, Rules, StepRule, amount, grade_names, invent_hours, invent_renewal, pick,
}
import ./losses { find_losses }
import ./subjects { Cohort, Subject }
import ./whole_cohort { find_overtaking, subjects_of }
import ./workers { Promoted, Worker }

// Each of today's scales has three steps.
const top_step = 2

fn rounded(numerator: Int, denominator: Int, direction: Str) -> Int {
  whole = numerator / denominator
  twice_the_rest = 2 * (numerator % denominator)
  goes_up = match direction {
    "down" => false
    "up" => twice_the_rest > 0
    "half up" => twice_the_rest >= denominator
    else => twice_the_rest > denominator or (twice_the_rest == denominator and whole % 2 == 1)
  }

  if goes_up { whole + 1 } else { whole }
}

// In thousandths of a cent.
pub fn exactly(rate: Int, gain: Gain) -> Int {
  match gain {
    :tenths_of_percent(tenths) => rate * (1000 + tenths)
    :cents(cents) => (rate + cents) * 1000
  }
}

fn falls_short(rate: Int, before: Int, gain: Gain) -> Bool {
  exactly(before, gain) - rate * 1000 >= 1000
}

fn Rules.raised(self, rate: Int, gain: Gain) -> Int {
  rounded(exactly(rate, gain), 1000 * @unit, @rounding) * @unit
}

fn Rules.raise_scales(self, edit scales: List<List<Int>>, day: Int) {
  for raise in @raises {
    if raise.day != day { continue }
    for grade in 0..(if raise.only_clerks { 1 } else { scales.size }) {
      for edit rate in scales[grade] { rate = @raised(rate, raise.gain) }
    }
  }
}

fn Rules.scales_before(self, start: Int) -> List<List<Int>> {
  var scales = copy @scales
  for day in @first..start { @raise_scales(edit scales, day) }
  scales
}

fn Rules.new_step(self, change: Regrading, step: Int, rate: Int, scale: [Int]) -> Int {
  wanted = match change.landing {
    :same_step => return min(step, scale.size - 1)
    :on_step(chosen) => return chosen
    :by_table(steps) => return steps[step]
    :nearest => {
      for distance in 0..rate {
        if (scale.find(rate + distance) else scale.find(rate - distance)) is some(at) { return at }
      }

      panic("some step is near")
    }
    :next_higher => scale.filter(paid => paid > rate)
    :equal_or_higher => scale.filter(paid => paid >= rate)
    :at_least(gain) =>
      scale.filter(paid => paid >= @raised(rate, gain) and not falls_short(paid, rate, gain))
  }

  scale.find(wanted.first() else scale.sorted()[scale.size - 1]) else panic("it's on the scale")
}

// Under `hours 40, 20`, anyone below 30 counts as one of the 20-hour staff.
fn Rules.step_rule(self, hours: Int) -> StepRule {
  if hours < 3000 { @part_time_steps else @steps } else { @steps }
}

// A day that the month lacks falls on its last.
fn day_in(year: Int, month: Int, day: Int) -> Int {
  date = Date.of(year, month, min(day, time.days_in_month(year, month))) else panic("it's a date")
  date.day_number()
}

// `began` is the day of their hire or of a reset, and `since` is that or their latest step.
data Wait { began: Int, since: Int }

fn StepRule.gives_step(self, wait: Wait, day: Int) -> Bool {
  today = Date.from_day_number(day)
  began = Date.from_day_number(wait.began)
  is_due = match @timing {
    :anniversary => day == day_in(today.year, began.month, began.day)
    :every_year(month, day_of_month) => day == day_in(today.year, month, day_of_month)
    :first_of_month => {
      eve = Date.from_day_number(day - 1)
      anniversary =
        day_in(if began.day == 1 { today.year } else { eve.year }, began.month, began.day)
      today.day == 1 and max(wait.since, day - eve.day) < anniversary <= day
    }
  }

  if not is_due or day <= wait.since { return false }
  since = Date.from_day_number(wait.since)
  months = since.month - 1 + @wait_months
  day >= day_in(since.year + months / 12, months % 12 + 1, since.day)
}

fn Rules.is_frozen(self, day: Int) -> Bool {
  @freeze is some((first, last)) and first <= day <= last
}

fn Rules.first_step(self, grade: Int, hired: Int) -> Int {
  if grade == 1 and hired >= @hiring_from { @hiring_step } else { 0 }
}

// The days before the offer on which today's rule gave a step, if the scale had no top.
fn Case.past_steps(self, hired: Int, hours: Int) -> List<Int> {
  rule = @current.step_rule(hours)
  var days = List<Int>()
  for day in hired..@offer.first {
    if @current.is_frozen(day) { continue }
    if rule.gives_step(Wait { began: hired, since: days.last() else hired }, day) { days.push(day) }
  }

  days
}

fn Case.step_today(self, grade: Int, hired: Int, hours: Int) -> Int {
  min(@current.first_step(grade, hired) + @past_steps(hired, hours).size, top_step)
}

data Position { grade: Int, step: Int, rate: Int, wait: Wait, floor: Int = 0 }

fn Position.change_grade(edit self, rules: Rules, change: Regrading, scale: [Int], day: Int) {
  @step = rules.new_step(change, @step, @rate, scale)
  @floor = if change.protects { @rate } else { 0 }
  if change.resets { @wait = Wait { began: day, since: day } }
}

// Where they stand on the eve of the offer, or will start when they're hired.
fn Case.opening(self, rules: Rules, worker: Worker) -> Position {
  grade = worker.job.current_grade else panic("every job exists today")
  wait = Wait { began: worker.hired, since: worker.hired }
  if worker.step is some(step) {
    var earned = @past_steps(worker.hired, worker.hours)
    if step == top_step {
      earned.truncate(top_step - @current.first_step(grade, worker.hired))
    }

    since = earned.last() else worker.hired
    rate = @current.scales_before(@offer.first)[grade][step]
    return Position { grade, step, rate, wait: Wait { ..wait, since } }
  }

  step = rules.first_step(grade, worker.hired)
  Position { grade: grade % rules.scales.size, step, rate: 0, wait }
}

pub data DailyPay {
  rates: List<Int>,  // on each day from the eve of the offer, or 0 before the worker is hired
  promotion: (Int, Int)? = none,  // the rates just before and just after it
}

pub fn daily_pay(case: Case, rules: Rules, worker: Worker) -> DailyPay {
  start = case.offer.first
  rule = rules.step_rule(worker.hours)
  var scales = rules.scales_before(start), at = case.opening(rules, worker)
  var pay = DailyPay { rates: [at.rate] }
  var awaits_move = worker.step is not none and rules.order.has("move")
  for day in start..=case.offer.last {
    is_frozen = rules.is_frozen(day)
    for event in rules.order {
      is_promotion = event == "promotion" and worker.promoted?.day == day
      if event == "raise" {
        rules.raise_scales(edit scales, day)
      } else if event == "move" and awaits_move {
        move = [none, rules.lead_move, rules.page_move][at.grade]
        at.grade %= 2
        if move is some(change) { at.change_grade(rules, change, scales[at.grade], day) }
        awaits_move = false
      } else if event == "step" and not is_frozen and at.step + 1 < scales[at.grade].size {
        if rule.gives_step(at.wait, day) {
          at.step += 1
          at.wait.since = day
        }
      } else if is_promotion {
        at.grade = 1
        at.change_grade(rules, rules.promotion, scales[1], day)
      }

      if awaits_move or day < worker.hired { continue }
      if scales[at.grade][at.step] >= at.floor { at.floor = 0 }
      before = replace(edit at.rate, max(at.floor, scales[at.grade][at.step]))
      if is_promotion { pay.promotion = (before, at.rate) }
    }

    pay.rates.push(at.rate)
  }

  pay
}

data Modeled { worker: Worker, offer: DailyPay, current: DailyPay?, staying: DailyPay, joined: Int }

fn Modeled.new(case: Case, worker: Worker) -> Modeled {
  // Only the offer promotes Pages, once they're Clerks.
  is_promoted_page = worker.job.current_grade == 2 and worker.promoted is not none
  Modeled {
    worker,
    offer: daily_pay(case, case.offer, worker),
    current: if is_promoted_page { none } else { daily_pay(case, case.current, worker) },
    staying: daily_pay(case, case.offer, Worker { ..worker, promoted: none }),
    joined: worker.promoted?.day else worker.hired,
  }
}

// Each kind of trap that they meet, with the line of the guarantee if it names an amount.
fn Modeled.traps(self, case: Case, colleagues: [Modeled]) -> Set<(Kind, Int?)> {
  var kinds = Set<(Kind, Int?)>()
  promises = case.promises
  rates = @offer.rates
  for day in max(case.offer.first, @joined)..=case.offer.last {
    at = day - case.offer.first + 1
    if rates[at] < rates[at - 1] { kinds.add((:pay_cut, none)) }
    if @current is some(today) and rates[at] < today.rates[at] {
      kinds.add((:behind_current, none))
    }

    if rates[at] < @staying.rates[at] { kinds.add((:losing_promotion, none)) }
    if colleagues.any(other => other.joined <= day and @is_passed_by(other, at)) {
      kinds.add((:overtaking, none))
    }

    if day >= promises.raise_by
        and rates[0] > 0
        and falls_short(rates[at], rates[0], promises.raise) {
      kinds.add((:below_guarantee, 1))
    }

    if day >= promises.minimum_from and rates[at] < promises.minimum {
      kinds.add((:below_guarantee, 2))
    }
  }

  if @offer.promotion is some((before, after))
      and falls_short(after, before, promises.promotion_gain) {
    kinds.add((:small_promotion, 3))
  }

  kinds
}

fn Modeled.is_passed_by(self, other: Modeled, at: Int) -> Bool {
  lead = @offer.rates[at - 1] - other.offer.rates[at - 1]
  other.worker.hired > @worker.hired
    and other.offer.rates[at] > @offer.rates[at]
    and (lead > 0 or (lead == 0 and not was_there_first(other.worker, @worker)))
}

// Of two who share a grade. Those who keep it were in it before anyone who's moved in from another,
// and only Pages are. Otherwise it goes by the day of a promotion, a reset or a hire.
pub fn was_there_first(one: Worker, other: Worker) -> Bool {
  if [one, other].all(worker => worker.step is not none and worker.promoted is none)
      and one.job.current_grade != other.job.current_grade {
    return other.job.current_grade == 2
  }

  (one.promoted?.day else one.reset else one.hired)
    < (other.promoted?.day else other.reset else other.hired)
}

// Whether today's terms give the same kind of trap from the same day, with at least half the gap.
fn Modeled.meets_today(self, case: Case, found: Finding, everyone: [Modeled]) -> Bool {
  rates = (@current else return false).rates
  at = found.spell.period.first - case.offer.first + 1
  due = match found.trap.kind {
    :pay_cut => rates[at - 1]
    :losing_promotion => {
      staying = daily_pay(case, case.current, Worker { ..@worker, promoted: none }).rates
      if rates[at - 1] < staying[at - 1] { return false }
      staying[at]
    }
    :overtaking => {
      junior =
        everyone.first_where(other => other.worker == found.junior()) else panic("it's there")
      theirs = (junior.current else return false).rates
      lead = rates[at - 1] - theirs[at - 1]
      if junior.grade_today() != @grade_today() { return false }
      if lead < 0 or (lead == 0 and was_there_first(junior.worker, @worker)) { return false }
      theirs[at]
    }
    :behind_current | :below_guarantee | :small_promotion => return false
  }

  2 * (due - rates[at]) >= found.due - found.paid
}

fn Modeled.grade_today(self) -> Int? { @worker.promoted?.grade else @worker.job.current_grade }

// `stand_ins` are only there to fill an empty step, so they neither overtake nor are overtaken.
fn compare_with_model(case: Case, deal: Bargain, subjects: [Subject], stand_ins: [Worker]) {
  promised = read_guarantees(case.promises.file(), deal)
  modeled = subjects.map(subject => Modeled(case, subject.outlook.worker))
  colleagues = modeled.filter(other => not stand_ins.has(other.worker))
  passed = find_overtaking(deal, subjects)
  for index, subject in subjects {
    expected = modeled[index]
    for at, rate in expected.offer.rates {
      day = case.offer.first - 1 + at
      expect (subject.outlook.offer.rate_on(day) else 0) == rate
      expect (subject.outlook.current?.rate_on(day) else 0) == (expected.current?.rates[at] else 0)
    }

    found = find_losses(deal, subject, promised)
      + passed.filter(finding => finding.worker() == expected.worker)
    expect Set.of(found.map(finding => (finding.trap.kind, finding.trap.guarantee?.line_number)))
      == expected.traps(case, if stand_ins.has(expected.worker) { [] } else { colleagues })
    expect found.all(
      finding => blame.responsible(deal, finding).has(finding.trap.root)
        and finding.paid < finding.due
    )
    expect found.all(one => one.happens_today == expected.meets_today(case, one, modeled))
  }
}

test "the sample's steps, rates and traps match the model's" {
  set_time_limit(120s)
  var rng = random.new(each(0..150))
  case = Case(edit rng)
  deal = Bargain(case.current.file(), case.offer.file())
  cohort = Cohort { grade: each(0, 1), hours: pick(edit rng, [4000, 2000]) }
  subjects = rng.sample(subjects_of(cohort, deal), 60)
  var stand_ins = List<Worker>()
  for worker in subjects.map(subject => subject.outlook.worker) {
    step = worker.step else continue
    grade = try worker.job.current_grade
    if step == case.step_today(grade, worker.hired, worker.hours) { continue }

    // Every step has to be tried, even one that today's hiring rule leaves empty.
    expect step == case.past_steps(worker.hired, worker.hours).size
    expect step < case.current.first_step(grade, worker.hired)
    stand_ins.push(worker)
  }

  compare_with_model(case, deal, subjects, stand_ins)
}

// Someone who spends time in the offer's `grade`, with any hire date, step and day of promotion.
fn Case.invent_worker(self, edit rng: Rng, grade: Int, hours: Int) -> Worker {
  today = pick<Int>(edit rng, if grade == 0 { [0, 2, 2] } else { [0, 1, 2] })
  hired = rng.between(@offer.first - 2500, @offer.last - 1)
  promotion = Promoted { day: rng.between(max(hired + 1, @offer.first), @offer.last), grade }
  Worker {
    job: Job { current_grade: today, offer_grade: today % 2 },
    step: if hired < @offer.first { rng.below(3) } else { none },
    hired,
    hours,
    promoted: if today % 2 != grade { promotion } else { none },
  }
}

test "rates and traps match the model's for workers who aren't in the sample" {
  set_time_limit(120s)
  seed = each(1000..1200)
  var rng = random.new(seed)
  case = if seed < 1150 { Case(edit rng) } else { invent_renewal(edit rng) }
  deal = Bargain(case.current.file(), case.offer.file())
  (grade, hours) = (each(0, 1), pick(edit rng, [4000, 2000]))
  var subjects = List<Subject>()
  for _ in 0..60 {
    worker = case.invent_worker(edit rng, grade, hours)
    if subjects.any(subject => subject.outlook.worker == worker) { continue }
    staying = worker.promoted.map(_ => Frozen.of(Worker { ..worker, promoted: none }.outlook(deal)))
    subjects.push(Subject(deal, worker.outlook(deal), staying))
  }

  compare_with_model(case, deal, subjects, stand_ins: [])
}

// What a full-time rate is multiplied by to give a year's pay.
fn Rules.times_a_year(self) -> Int {
  match @basis[..] {
    "hourly" => 40 * 52
    "monthly" => 12
    else => 1
  }
}

// The base pay for each month of the offer in which they're employed.
pub fn monthly_pay(case: Case, rules: Rules, worker: Worker) -> List<Int> {
  rates = daily_pay(case, rules, worker).rates
  var sums = Map<(Int, Int), Int>()
  for day in max(worker.hired, case.offer.first)..=case.offer.last {
    date = Date.from_day_number(day)
    sums.get_or_insert((date.year, date.month), 0) += rates[day - case.offer.first + 1]
  }

  sums.map((month, sum) => {
    days = time.days_in_month(month.0, month.1)
    rounded(sum * rules.times_a_year() * worker.hours, 4000 * 12 * days, rules.rounding)
  })
}

const bonus_day = "2028-03-01"

fn bonus_pay(case: Case, worker: Worker, bonus: Str) -> Int {
  rules = case.offer
  rate = daily_pay(case, rules, worker).rates[on(bonus_day) - rules.first + 1]
  if rate == 0 { return 0 }
  match bonus {
    "500" => 50_000
    "500 prorated" => rounded(50_000 * worker.hours, 4000, rules.rounding)
    "2%" => rounded(2 * rate * rules.times_a_year() * worker.hours, 100 * 4000, rules.rounding)
    else => 0
  }
}

fn cents_in(cell: Str) -> Int {
  cell.replace(",", "").replace(".", "").to_int() else panic("{cell} is an amount")
}

test "follow prints the model's pay for every month, whatever the bonuses" {
  is_listed = each(true, false)
  var rng = random.new(each(2000..2300))
  case = Case(edit rng)
  bonus = pick<Text>(edit rng, ["", "500", "500 prorated", "2%"])
  sweetener = if bonus.is_empty() { Text("") } else { "\nbonus {bonus} on {bonus_day}" }
  deal = Bargain(case.current.file(), case.offer.file() + sweetener)
  grade = rng.below(2)
  hours = if is_listed { pick(edit rng, [4000, 2000]) } else { invent_hours(edit rng) }
  worker = case.invent_worker(edit rng, grade, hours)
  options = FollowOptions {
    grade: grade_names[try worker.job.current_grade],
    offered: false,
    hired: Date.from_day_number(worker.hired),
    step: worker.step.map(step => step + 1),
    hours: follow.WeeklyHours.read(amount(worker.hours)),
    promoted: worker.promoted.map(promotion => Date.from_day_number(promotion.day)),
    to: worker.promoted.map(_ => Text("Lead")),
  }

  var columns: List<List<Int>> = [monthly_pay(case, case.offer, worker)]
  if Modeled(case, worker).current is not none {
    columns.push(monthly_pay(case, case.current, worker))
  }

  rows = options.report(deal).lines().map(line => line.words().map(word => Text(word)))
  months = rows.filter(row => row.first() is some(label) and label.size == 7 and label.has('-'))
  totals = rows.first_where(row => row.first() == "Total") else panic("there's a total")
  for index, expected in columns {
    expect months.map(row => cents_in(row[1 + columns.size + index])) == expected
    expect cents_in(totals[3 + index]) == expected.sum()
  }

  bonuses = rows.first_where(row => row.first() == "One-time")
  expect (bonuses.map(row => cents_in(row[2])) else 0) == bonus_pay(case, worker, bonus)
}

test "bonuses change no finding" {
  set_time_limit(120s)
  var rng = random.new(each(0..4))
  case = Case(edit rng)
  current = case.current.file()
  offer = case.offer.file()
  plain = Bargain(current, offer)
  signing = Date.from_day_number(case.offer.first)
  sweetened = Bargain(current, "{offer}\nbonus 5000 on {signing}\nbonus 9% on 2028-03-01")
  promised = read_guarantees(case.promises.file(), plain)
  expect Audit(plain, promised) == Audit(sweetened, promised)
}
