// When a worker's yearly step falls due.
import ./calendar { Day, Period, YearlyDate }

pub type Timing =
  | anniversary
  | month_start  // the first of the month on or after the anniversary
  | fixed(YearlyDate)

// A step is only given to someone who has spent `wait_months` on the one before.
pub data Schedule { timing: Timing, wait_months: Size = 0 }

// Where a worker is in the wait for their next step.
pub data StepClock { anniversary: YearlyDate, on_step_since: Day }

pub fn clock_started_on(day: Day) -> StepClock {
  StepClock { anniversary: calendar.anniversary_of(day), on_step_since: day }
}

// The first date after `day` on which this worker is considered for a step.
pub fn Schedule.next_date(self, clock: StepClock, day: Day) -> Day? {
  after = max(day, clock.on_step_since)
  match @timing {
    :anniversary => clock.anniversary.next_after(after)
    :fixed(date) => date.next_after(after)
    :month_start => next_month_start(clock, after)
  }
}

// An anniversary that has already earned a step under earlier terms doesn't earn a second one.
fn next_month_start(clock: StepClock, after: Day) -> Day? {
  this_month_start = after - calendar.to_date(after).day + 1
  anniversary = try clock.anniversary.next_after(max(this_month_start, clock.on_step_since))
  calendar.month_start_on_or_after(anniversary)
}

pub fn Schedule.has_waited(self, clock: StepClock, day: Day) -> Bool {
  calendar.months_after(clock.on_step_since, @wait_months) is some(ready) and ready <= day
}

// The first day of the period on which this worker is considered for a step and has waited for it.
pub fn Schedule.first_step_in(self, clock: StepClock, period: Period) -> Day? {
  var day = period.first - 1
  while @next_date(clock, day) is some(due) and due <= period.last {
    if @has_waited(clock, due) { return due }
    day = due
  }

  none
}

// Step dates come once a year, so the wait is rounded up.
pub fn Schedule.years_per_step(self) -> Int { max(1, @wait_months.ceil_div(12)) }
