// Compares the sample with a workforce that's hired and promoted on every day, on generated terms.
// model.tests checks that a worker's traps are found. This checks that the right workers are tried.
import random { Rng }
import time { Date }
import ./audit { Audit }
import ./bargain { Bargain }
import ./calendar { Period }
import ./fixtures { agreement, on }
import ./guarantees { read_guarantees }
import ./invented { Case, month_name, pick }
import ./progression { Plan }
import ./subjects { Cohort, Subject }
import ./whole_cohort { find_overtaking, findings_among, subjects_of }
import ./workers { Promoted, Worker }

// Long enough to climb three steps, two years apart, and then wait on the top one.
const days_of_service = 6 * 366

// Every worker with every day of promotion would be millions, so this many pairs are drawn.
const promotions_drawn = 3000

// Follows them from their first day, just as a new hire is followed through the offer.
fn step_today(deal: Bargain, grade: Int, hired: Int, hours: Int) -> Int {
  period = Period { first: hired, last: deal.period().first - 1 }
  plan = Plan { period, arrival: :new_hire(grade), hours, promotion: none }
  progression.follow(deal.current.rules, plan).position_on(period.last).step
}

// Someone for each day of hire, on the step that today's terms give them.
fn hired_daily(deal: Bargain, grade: Int, hours: Int) -> List<Worker> {
  start = deal.period().first
  var all = List<Worker>()
  for job in deal.jobs_in(grade) {
    for hired in start..=deal.period().last { all.push(Worker { job, step: none, hired, hours }) }
    today = job.current_grade else continue
    for hired in start - days_of_service..start {
      all.push(Worker { job, step: step_today(deal, today, hired, hours), hired, hours })
    }
  }

  all
}

fn workforce(edit rng: Rng, deal: Bargain, cohort: Cohort) -> List<Subject> {
  var all =
    hired_daily(deal, cohort.grade, cohort.hours).map(worker => Subject(deal, worker.outlook(deal)))
  for rule in deal.offer.rules.promotions {
    if rule.value.new_grade != cohort.grade { continue }
    candidates = hired_daily(deal, rule.value.old_grade, cohort.hours)
    for _ in 0..promotions_drawn {
      worker = pick(edit rng, candidates)
      day = rng.between(deal.period().first, deal.period().last)
      if day <= worker.hired { continue }
      promoted = Worker { ..worker, promoted: Promoted { day, grade: cohort.grade } }
      all.push(Subject(deal, promoted.outlook(deal), Frozen.of(worker.outlook(deal))))
    }
  }

  all
}

data Files { current: Text, offer: Text, promises: Text }

// Describes a trap that the full-time or the part-time workforce meets, and `check` doesn't report.
fn Files.missed_trap(self, edit rng: Rng) -> Text? {
  deal = Bargain(@current, @offer)
  promised = read_guarantees(@promises, deal)
  reported = Set.of(Audit(deal, promised).traps.map(trap => trap.example.trap))
  hours = pick(edit rng, deal.offer.rules.hours.value)
  for grade in 0..deal.offer.rules.grades.size {
    everyone = workforce(edit rng, deal, Cohort { grade, hours })
    for found in findings_among(deal, promised, everyone) {
      if reported.has(found.trap) { continue }
      what = "{found.trap.kind.title}: {found.worker().describe(deal)}, {found.spell.period}"
      return [what, @current, @offer, @promises].join("\n\n")
    }
  }

  none
}

// A day of the offer in the middle of `month`, or of the month half a year on. Such dates fall
// between the same two firsts of a month, and so leave the narrowest gaps for a trap to hide in.
fn date_near(edit rng: Rng, month: Int) -> Date {
  loop {
    date = Date.from_day_number(rng.between(on("2027-07-01"), on("2028-12-31")))
    if (date.month - month) % 6 == 0 and 8 <= date.day <= 22 { return date }
  }
}

fn invent_timing(edit rng: Rng, month: Int) -> Text {
  date = date_near(edit rng, month)
  pick<Text>(edit rng, [
    "anniversary",
    "first of month",
    "{month_name(month)} {date.day}",
    "{month_name(date.month)} {date.day}",
  ])
}

fn invent_wait(edit rng: Rng) -> Text {
  months = pick(edit rng, [0, 0, 4, 6, 6, 6, 12, 18])
  if months == 0 { "" } else { "after {months} months" }
}

fn invent_promotion(edit rng: Rng) -> Text {
  pick<Text>(edit rng, ["same step", "step 2", "next higher rate", "at least 5% more"])
    + pick<Text>(edit rng, ["", ", reset anniversary"])
}

fn invent_event(edit rng: Rng, month: Int, grade: Str) -> Text {
  date = date_near(edit rng, month)
  pick<Text>(edit rng, [
    "",
    "freeze steps {date} to {date}",
    "freeze steps {date} to {Date.from_day_number(date.day_number() + 5)}",
    "raise 3% on {date}",
    "raise 1.00 on {date} for {grade}",
    "hire {grade} at step 2 from {date}",
  ])
}

fn terms_with(term: Str, step_rule: Str, promotion: Str) -> Text {
  lines = """
    grade Clerk: 20 21 22
    grade Lead: 22 23 24
    steps on {step_rule}
    promote Clerk to Lead: {promotion}
    """
  agreement(term, lines, hours: "40")
}

// An offer that changes little. In a bad one, a trap that many meet would hide those that few do.
fn invent_close_call(edit rng: Rng) -> Files {
  month = rng.between(1, 12)
  var timing = invent_timing(edit rng, month), wait = invent_wait(edit rng)
  var promotion = invent_promotion(edit rng)
  current = terms_with("2025-07-01 to 2027-06-30", "{timing} {wait}", promotion)

  if rng.below(3) > 0 { timing = invent_timing(edit rng, month) }
  if rng.below(4) == 0 { wait = invent_wait(edit rng) }
  if rng.below(3) == 0 { promotion = invent_promotion(edit rng) }
  last = pick<Text>(edit rng, ["2028-12-31", "2029-01-15"])
  offer = [
    terms_with("2027-07-01 to {last}", "{timing} {wait}", promotion),
    "grade Chief: 30 31 32",
    "raise {pick<Text>(edit rng, ["0", "0", "0.60", "1.00"])} on 2027-07-01",
    invent_event(edit rng, month, "Clerk"),
    invent_event(edit rng, month, pick<Text>(edit rng, ["Lead", "Chief"])),
  ]

  promises = """
    raise of at least 2% by {date_near(edit rng, month)}
    minimum rate 20.50 from {date_near(edit rng, month)}
    promotion gains at least 5%
    """
  Files { current, offer: offer.join("\n"), promises }
}

test "no day of hire or promotion meets a trap that isn't reported, in a close call" {
  set_time_limit(120s)
  var rng = random.new(each(0..80))
  files = invent_close_call(edit rng)
  expect files.missed_trap(edit rng) is none
}

// A clause of the current terms that did its work before the offer starts.
fn invent_past_event(edit rng: Rng) -> Text {
  first = Date.from_day_number(rng.between(on("2025-07-01"), on("2027-06-30")))
  last =
    Date.from_day_number(min(first.day_number() + pick(edit rng, [0, 9, 400]), on("2027-06-30")))
  pick<Text>(edit rng, [
    "freeze steps {first} to {last}",
    "freeze steps {first} to {last}",
    "hire Clerk at step 2 from {first}",
    "hire Lead at step 3 from {first}",
  ])
}

test "no day of hire or promotion meets a trap that isn't reported, whatever happened before" {
  set_time_limit(120s)
  var rng = random.new(each(100..130))
  var files = invent_close_call(edit rng)
  files.current += "\n{invent_past_event(edit rng)}"
  expect files.missed_trap(edit rng) is none
}

// Today's terms hire above the first step, from the start of their term or a later day.
fn invent_early_starts(edit rng: Rng) -> Files {
  var files = invent_close_call(edit rng)
  for grade in ["Clerk", "Lead"] {
    rule = "\nhire {grade} at step {rng.between(2, 3)}"
    since = Date.from_day_number(rng.between(on("2025-07-01"), on("2027-06-30")))
    files.current += pick<Text>(edit rng, [rule, "{rule} from {since}"])
    if rng.below(2) == 0 and not files.offer.contains("hire {grade}") { files.offer += rule }
  }

  files
}

test "whoever is in an overtaking is on the step that today's terms gave them" {
  set_time_limit(120s)
  var rng = random.new(each(300..320))
  files = invent_early_starts(edit rng)
  deal = Bargain(files.current, files.offer)
  subjects = subjects_of(Cohort { grade: each(0, 1), hours: 4000 }, deal)
  for found in find_overtaking(deal, subjects) {
    for worker in [found.worker(), try found.junior()] {
      step = worker.step else continue
      expect step == step_today(deal, try worker.job.current_grade, worker.hired, worker.hours)
    }
  }
}

test "no day of hire or promotion meets a trap that isn't reported, when steps are left empty" {
  set_time_limit(120s)
  var rng = random.new(each(300..320))
  files = invent_early_starts(edit rng)
  expect files.missed_trap(edit rng) is none
}

test "no day of hire or promotion meets a trap that isn't reported, in the model's offers" {
  set_time_limit(120s)
  var rng = random.new(each(0..8))
  case = Case(edit rng)
  files = Files {
    current: case.current.file(),
    offer: case.offer.file(),
    promises: case.promises.file(),
  }

  expect files.missed_trap(edit rng) is none
}

// With the same terms before and after, it's only the offer's length that decides what can show.
test "no day of hire or promotion meets a trap that isn't reported, whenever the offer ends" {
  set_time_limit(120s)
  var rng = random.new(each(200..240))
  first = on("2027-07-01") + pick(edit rng, [0, rng.below(366)])
  last = first + pick(edit rng, [0, 366, 366]) + rng.below(40)
  timing = pick<Text>(edit rng, ["anniversary", invent_timing(edit rng, rng.between(1, 12))])
  (step_rule, promotion) = ("{timing} {invent_wait(edit rng)}", invent_promotion(edit rng))
  term = "{Date.from_day_number(first)} to {Date.from_day_number(last)}"
  files = Files {
    current: terms_with("2025-07-01 to 2027-06-30", step_rule, promotion),
    offer: terms_with(term, step_rule, promotion),
    promises: "promotion gains at least 5%",
  }

  expect files.missed_trap(edit rng) is none
}
