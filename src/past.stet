// Where the current terms have taken a worker by the eve of the offer.
import ./bargain { Bargain }
import ./calendar { Day }
import ./clauses { ClauseId }
import ./placement { Step }
import ./steps { StepClock }
import ./terms { Hours }

// `freezes` are those that cost them a step.
pub data Past { step: Step, clock: StepClock, freezes: List<ClauseId> = [] }

// Follows someone who was hired on `first_step`, stopping at `top` if there is one.
pub fn Past.new(deal: Bargain, hired: Day, hours: Hours, first_step: Step, top: Step?) -> Past {
  rules = deal.current.rules
  schedule = rules.schedule_for(hours).value
  var past = Past { step: first_step, clock: steps.clock_started_on(hired) }, day = hired
  while past.step != top and schedule.next_date(past.clock, day) is some(due) {
    if due >= deal.period().first { break }
    day = due
    if not schedule.has_waited(past.clock, due) { continue }
    if rules.freeze_on(due) is some(freeze) {
      _ = past.freezes.push_unique(freeze)
    } else {
      past.step += 1
      past.clock.on_step_since = due
    }
  }

  past
}
