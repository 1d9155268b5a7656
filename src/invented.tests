// Invents agreements and guarantees for tests, as plain data and as the files that say the same.
// It uses none of the program's types, so that a model can be built on it.
import random { Rng }
import time { Date }
import ./fixtures { current_terms, fair_offer, on }

// Only the current terms have Pages.
pub const grade_names: List<Text> = ["Clerk", "Lead", "Page"]

pub type Gain = tenths_of_percent(Int) | cents(Int)
pub data Raise { day: Int, gain: Gain, only_clerks: Bool }

pub type Landing =
  | same_step
  | on_step(Int)
  | by_table(List<Int>)
  | next_higher
  | equal_or_higher
  | nearest
  | at_least(Gain)

// A change of grade.
pub data Regrading { landing: Landing, resets: Bool, protects: Bool }

pub type Timing = anniversary | first_of_month | every_year(month: Int, day: Int)
pub data StepRule { timing: Timing, wait_months: Int }

pub data Rules {
  first: Int,
  last: Int,
  basis: Text,
  rounding: Text,
  unit: Int,
  order: List<Text>,
  scales: List<List<Int>>,
  raises: List<Raise>,
  steps: StepRule,
  part_time_steps: StepRule?,
  freeze: (Int, Int)?,
  hiring_step: Int,  // for a Lead who's hired from `hiring_from` on
  hiring_from: Int,
  promotion: Regrading,          // from Clerk to Lead
  page_move: Regrading? = none,  // to Clerk
  lead_move: Regrading? = none,  // to the offer's scale for Leads
}

pub data Promises {
  raise: Gain,
  raise_by: Int,
  minimum: Int,
  minimum_from: Int,
  promotion_gain: Gain,
}

pub data Case { current: Rules, offer: Rules, promises: Promises }

pub fn pick<T: Copy>(edit rng: Rng, choices: [T]) -> T {
  rng.choice(choices) else panic("there are choices")
}

// In hundredths. The agreements list 40 and 20, so it's often on or next to 30.
pub fn invent_hours(edit rng: Rng) -> Int {
  if rng.below(3) == 0 { rng.between(2999, 3001) } else { rng.between(1, 4000) }
}

// Round amounts are common, so that rates often tie and halves of a cent come up.
fn invent_gain(edit rng: Rng) -> Gain {
  match rng.below(4) {
    0 => :tenths_of_percent(rng.below(70))
    1 => :tenths_of_percent(25 * rng.below(3))
    2 => :cents(rng.below(150))
    else => :cents(50 * rng.below(3))
  }
}

fn invent_regrading(edit rng: Rng) -> Regrading {
  landing: Landing = match rng.below(8) {
    0 => :same_step
    1 => :on_step(rng.below(3))
    2 => :by_table([rng.below(2), rng.below(3), 2])
    3 => :next_higher
    4 => :equal_or_higher
    5 => :nearest
    else => :at_least(invent_gain(edit rng))
  }

  Regrading { landing, resets: rng.below(2) == 0, protects: rng.below(2) == 0 }
}

// Events often share a day, and are otherwise on any day at all.
fn invent_day(edit rng: Rng, first: Int, last: Int) -> Int {
  match rng.below(4) {
    0 => first
    1 => first + 184 * rng.below(3)
    else => rng.between(first, last)
  }
}

fn invent_step_rule(edit rng: Rng) -> StepRule {
  timing: Timing = match rng.below(7) {
    0 | 1 | 2 => :anniversary
    3 | 4 => :first_of_month
    5 => pick<Timing>(edit rng, [:every_year(1, 1), :every_year(7, 1), :every_year(2, 29)])
    else => :every_year(rng.between(1, 12), rng.between(1, 28))
  }

  StepRule { timing, wait_months: pick(edit rng, [0, 0, 0, 0, 3, 6, 12, 12, 13, 18, 24]) }
}

fn invent_rules(edit rng: Rng, first: Int, last: Int, basis: Text) -> Rules {
  frozen_from = invent_day(edit rng, first, last) - 200 * rng.below(2)
  var rules = Rules {
    first,
    last,
    basis,
    rounding: pick<Text>(edit rng, ["half up", "half even", "down", "up"]),
    unit: pick(edit rng, [1, 1, 1, 5, 100]),
    order: ["raise", "step", "promotion"],
    scales: [[2000, 2100, 2200], [2150, 2250, 2350]],
    raises: [],
    steps: invent_step_rule(edit rng),
    part_time_steps: if rng.below(2) == 0 { invent_step_rule(edit rng) } else { none },
    freeze: if rng.below(2) == 0 { (frozen_from, frozen_from + rng.below(400)) } else { none },
    hiring_step: rng.below(2),
    hiring_from: invent_day(edit rng, first, last),
    promotion: invent_regrading(edit rng),
  }

  rng.shuffle(edit rules.order)
  spread = pick(edit rng, [1, 10, 50])
  for edit scale in rules.scales {
    for edit rate in scale { rate += spread * rng.between(-50 / spread, 50 / spread) }
  }

  for _ in 0..rng.below(4) {
    gain = if rng.below(8) == 0 { Gain.tenths_of_percent(-10) } else { invent_gain(edit rng) }
    day = invent_day(edit rng, first, last)
    rules.raises.push(Raise { day, gain, only_clerks: rng.below(2) == 0 })
  }

  rules
}

// The offer runs for 15 months, which take in a February 29.
pub fn Case.new(edit rng: Rng) -> Case {
  start = on("2027-07-01") + if rng.below(3) == 0 { rng.below(244) } else { 0 }
  basis = pick<Text>(edit rng, ["hourly", "monthly", "yearly"])

  // The current terms may still have raises to come when the offer replaces them.
  var current = invent_rules(edit rng, start - 730, start - 1 + 200 * rng.below(2), basis)
  current.raises.truncate(1)
  if current.last >= start and rng.below(2) == 0 {
    current.raises.push(Raise { day: start, gain: invent_gain(edit rng), only_clerks: false })
  }

  current.scales.push([1900, 2000, 2150])

  var offer = invent_rules(edit rng, start, start + 457, basis)

  // An offer's freeze may begin before its term, but can't end before it.
  if offer.freeze is some((first, last)) { offer.freeze = (first, max(last, start)) }
  offer.page_move = invent_regrading(edit rng)
  if rng.below(2) == 0 { offer.lead_move = invent_regrading(edit rng) }
  if rng.below(3) == 0 { offer.scales[1].push(2450) }
  offer.order.insert(if offer.order[0] == "raise" { rng.below(2) } else { 0 }, "move")

  promises = Promises {
    raise: invent_gain(edit rng),
    raise_by: rng.between(offer.first, offer.last),
    minimum: 1950 + 50 * rng.below(6),
    minimum_from: rng.between(offer.first, offer.last),
    promotion_gain: invent_gain(edit rng),
  }

  Case { current, offer, promises }
}

// The offer keeps today's rules and only changes rates, so most of its traps have a twin today.
pub fn invent_renewal(edit rng: Rng) -> Case {
  var case = Case(edit rng)
  case.current = Rules {
    ..case.offer,
    first: case.current.first,
    order: case.offer.order.filter(event => event != "move"),
    scales: case.current.scales,
    page_move: none,
    lead_move: none,
  }

  case
}

fn date(day: Int) -> Date { Date.from_day_number(day) }

pub fn amount(cents: Int) -> Text { "{cents / 100}.{(cents % 100).zero_pad(2)}" }

fn Gain.wording(self) -> Text {
  match self {
    :tenths_of_percent(tenths) => "{(F64(tenths) / 10.0).to_fixed(1)}%"
    :cents(cents) => amount(cents)
  }
}

fn Regrading.wording(self) -> Text {
  var text: Text = match @landing {
    :same_step => "same step"
    :on_step(step) => "step {step + 1}"
    :by_table(steps) => "steps {steps.map(step => "{step + 1}").join(" ")}"
    :next_higher => "next higher rate"
    :equal_or_higher => "equal or higher rate"
    :nearest => "nearest rate"
    :at_least(gain) => "at least {gain.wording()} more"
  }

  if @resets { text += ", reset anniversary" }
  if @protects { text += ", protect pay" }
  text
}

pub fn month_name(month: Int) -> Text {
  months = "January February March April May June July August September October November December"
  months.words().list()[month - 1]
}

fn StepRule.wording(self) -> Text {
  timing: Text = match @timing {
    :anniversary => "anniversary"
    :first_of_month => "first of month"
    :every_year(month, day) => "{month_name(month)} {day}"
  }

  "steps on {timing}" + if @wait_months > 0 { " after {@wait_months} months" } else { "" }
}

pub fn Rules.file(self) -> Text {
  var text = """
    term {date(@first)} to {date(@last)}
    pay {@basis}
    hours 40, 20
    round {@rounding} to {amount(@unit)}
    order {@order.join(", ")}
    {@steps.wording()}
    hire Lead at step {@hiring_step + 1} from {date(@hiring_from)}
    promote Clerk to Lead: {@promotion.wording()}
    """
  if @part_time_steps is some(rule) { text += "\n{rule.wording()} for 20 hours" }
  if @freeze is some((first, last)) { text += "\nfreeze steps {date(first)} to {date(last)}" }
  if @page_move is some(move) { text += "\nmove Page to Clerk: {move.wording()}" }
  if @lead_move is some(move) { text += "\nmove Lead to Lead: {move.wording()}" }
  for grade, scale in @scales {
    text += "\ngrade {grade_names[grade]}: {scale.map(rate => amount(rate)).join(" ")}"
  }

  for raise in @raises {
    text += "\nraise {raise.gain.wording()} on {date(raise.day)}"
    if raise.only_clerks { text += " for Clerk" }
  }

  text
}

pub fn Promises.file(self) -> Text {
  """
    raise of at least {@raise.wording()} by {date(@raise_by)}
    minimum rate {amount(@minimum)} from {date(@minimum_from)}
    promotion gains at least {@promotion_gain.wording()}
    """
}

pub const merger_names: List<Text> = ["Clerk", "Lead", "Chief"]

// Three grades, with promotions between any of them.
fn invent_lines(edit rng: Rng, agreement: Str) -> List<Text> {
  var lines = "{agreement}grade Chief: 23 24 25".lines().map(line => Text(line))
  for from in merger_names {
    for to in merger_names {
      if from == to or rng.below(4) == 0 { continue }
      lines.push("promote {from} to {to}: step {rng.between(1, 3)}")
    }
  }

  lines
}

// The offer moves each grade to any of them, so it often merges two.
pub fn invent_merger(edit rng: Rng) -> (List<Text>, List<Text>) {
  current = invent_lines(edit rng, current_terms)
  var offer = invent_lines(edit rng, fair_offer.replace("2029-06-30", "2027-07-31"))
  for name in merger_names {
    offer.push("move {name} to {pick(edit rng, merger_names)}: same step")
  }

  (current, offer)
}
