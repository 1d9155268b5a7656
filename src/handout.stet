// What a steward hands to one member: their months, and their traps in full.
import printf { replace_control_chars }
import ./bargain { Bargain }
import ./follow
import ./guarantees { Guarantee }
import ./member_traps { Encounter, first_breach, listed }
import ./report
import ./roster { Member }
import ./traps { Trap }
import ./undoing { Undoings }

pub fn handout(deal: Bargain, member: Member, met: [Encounter], promised: [Guarantee]) -> Text {
  var text = "{replace_control_chars(member.name)}\n{follow.compare(deal, member.outlook.worker)}"
  if met.is_empty() { return "{text}\nFound no traps.\n" }
  undoings = Undoings(deal, promised)
  for index, shown in listed(met) {
    text += in_full(deal, undoings, "Trap {index + 1}", shown, promised)
    for other in other_breaches(shown, met, promised) {
      text += in_full(deal, undoings, "Another like trap {index + 1}", other, promised)
    }
  }

  text
}

// The traps of the same kind that it takes to show every guarantee that's broken for the member.
fn other_breaches(shown: Encounter, met: [Encounter], promised: [Guarantee]) -> List<Encounter> {
  alike = met.filter(one => one.finding.trap.kind == shown.finding.trap.kind)
  var others = List<Encounter>()
  for guarantee in promised {
    if guarantee.is_broken_by(shown.finding.trap) { continue }
    if first_breach(alike, guarantee) is some(breach) { others.push_unique(breach) }
  }

  others
}

fn in_full(
  deal: Bargain,
  undoings: Undoings,
  heading: Str,
  met: Encounter,
  promised: [Guarantee],
) -> Text {
  trap = Trap(deal, undoings, met.finding)
  newer_hire = met.newer_hire.map(name => replace_control_chars(name))
  report.in_full(deal, heading, trap, promised, newer_hire)
}
