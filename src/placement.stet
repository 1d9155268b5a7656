// Which step a worker lands on when they change grade.
import ./money { Increase, Rate, Rounding, exactly_increased, hundred_percent }
import ./words { Words }

// Steps are counted from 0 here, and from 1 in files and reports.
pub type Step = Size

// The rate for each step. An offer may well have a step that pays less than the one before.
pub type Scale = List<Rate> where it.size > 0

pub type Placement =
  | same_step
  | fixed_step(Step)
  | by_table(List<Step>)  // the new step for each old one
  | next_higher_rate
  | equal_or_higher_rate
  | nearest_rate
  | at_least(Increase)

pub fn Placement.new_step(self, step: Step, rate: Rate, scale: Scale, rounding: Rounding) -> Step {
  // A rule that looks for a higher rate never cuts pay, unless the whole scale is lower.
  claim if self is :next_higher_rate | :equal_or_higher_rate | :at_least(_) {
    every other in scale {
      if other >= rate { scale[result] >= rate }
    }
  }

  // `at least … more` gains that much if any step does, however coarse the agreement's rounding.
  claim if self is :at_least(increase) {
    every other in scale {
      if gains(rate, other, increase) { gains(rate, scale[result], increase) }
    }
  }

  // `next higher rate` is strictly higher if any step is.
  claim if self is :next_higher_rate {
    every other in scale {
      if other > rate { scale[result] > rate }
    }
  }

  // Nobody is placed past a step that would have done.
  claim every passed in scale[..min(result, scale.size)] {
    match self {
      :next_higher_rate => passed <= rate
      :equal_or_higher_rate => passed < rate
      :at_least(increase) => passed < rate
        or not gains(rate, passed, increase)
        or passed < money.increased(rate, increase, rounding)
      else => true
    }
  }

  // `nearest rate` is the nearest, and the higher of two that are as near.
  claim if self is :nearest_rate {
    every other in scale {
      distance = (scale[result] - rate).abs()
      distance < (other - rate).abs()
        or (distance == (other - rate).abs() and scale[result] >= other)
    }
  }

  match self {
    :same_step => min(step, scale.size - 1)
    :fixed_step(chosen) => chosen
    :by_table(new_steps) => new_steps[step]
    :next_higher_rate => first_step_paying(scale, rate + 1)
    :equal_or_higher_rate => first_step_paying(scale, rate)
    :nearest_rate => nearest_step(scale, rate)
    :at_least(increase) => {
      rounded = money.increased(rate, increase, rounding)
      first_step_paying(scale, max(rate, max(rounded, money.promised_rate(rate, increase))))
    }
  }
}

// Rates are whole cents, so a gain that's less than a cent short counts.
spec fn gains(before: Int, after: Int, increase: Increase) -> Bool {
  exactly_increased(before, increase) - after * hundred_percent < hundred_percent
}

// The first step that pays at least `wanted`, or the best-paid one if none does.
fn first_step_paying(scale: Scale, wanted: Int) -> Step {
  claim result < scale.size
  claim scale[result] >= wanted or every rate in scale { rate < wanted and rate <= scale[result] }
  claim every step in 0..result { scale[step] < wanted }

  scale.find_where(rate => rate >= wanted)
    else scale.find_max_by(rate => rate)
    else panic("a scale isn't empty")
}

// A tie goes to the higher rate.
fn nearest_step(scale: Scale, wanted: Rate) -> Step {
  scale.find_min_by(rate => ((rate - wanted).abs(), -rate)) else panic("a scale isn't empty")
}

// `old_steps` and `new_steps` say how many steps the two grades have.
pub fn read_placement(edit words: Words, old_steps: Size, new_steps: Size) -> Placement {
  if words.accept("same step") { return :same_step }
  if words.accept("next higher rate") { return :next_higher_rate }
  if words.accept("equal or higher rate") { return :equal_or_higher_rate }
  if words.accept("nearest rate") { return :nearest_rate }
  if words.accept("step") { return :fixed_step(read_step(edit words, new_steps)) }
  if words.accept("steps") {
    var chosen = List<Step>()
    for _ in 0..old_steps { chosen.push(read_step(edit words, new_steps)) }
    return :by_table(chosen)
  }

  if words.accept("at least") {
    increase = words.gain()
    words.demand("more")
    return :at_least(increase)
  }

  fail words.expected(
    `"same step", "step N", "steps N N ...", "next higher rate", "equal or higher rate", `
      + `"nearest rate" or "at least X more"`
  )
}

pub fn read_step(edit words: Words, step_count: Size) -> Step {
  words.number_up_to(step_count, "a step from 1 to {step_count}") - 1
}
