// Finds the traps that the members on a roster meet, by the rules that `check` has for its sample.
import parallel
import ./bargain { Bargain }
import ./findings { Finding, Kind }
import ./guarantees { Guarantee }
import ./losses { find_losses }
import ./roster { Member }
import ./roster_search { first_overtakings }
import ./subjects { Cohort, Subject }
import ./workers { Outlook, Worker }

// `newer_hire` is the name of the member who overtakes them.
pub data Encounter { finding: Finding, newer_hire: Text? = none }

// Everyone who spends time in one grade with the same hours, and their positions in the roster.
data Colleagues { positions: List<Size> = [], subjects: List<Subject> = [] }

// What each member meets, in the roster's order.
pub fn find_traps(
  deal: Bargain,
  members: [Member],
  promised: [Guarantee] = [],
) -> List<List<Encounter>> {
  var met = members.map(_ => List<Encounter>())
  for found in parallel.map(
    by_cohort(deal, members),
    group => group.traps(deal, members, promised),
  ) {
    for (at, encounter) in found { met[at].push(encounter) }
  }

  met
}

fn by_cohort(deal: Bargain, members: [Member]) -> List<Colleagues> {
  var groups = Map<Cohort, Colleagues>()
  for at, member in members {
    for stint in stints(deal, member.outlook) {
      edit group = groups.get_or_insert(stint.cohort(), Colleagues {})
      group.positions.push(at)
      group.subjects.push(stint)
    }
  }

  groups.values()
}

// Only a member's first overtaking in the grade is needed, for their line and for the guarantees.
fn Colleagues.traps(
  self,
  deal: Bargain,
  members: [Member],
  promised: [Guarantee],
) -> List<(Size, Encounter)> {
  overtaken = first_overtakings(deal, @subjects)
  var found = List<(Size, Encounter)>()
  for at, subject in @subjects {
    for finding in find_losses(deal, subject, promised) {
      found.push((@positions[at], Encounter { finding }))
    }

    if overtaken[at] is some(passed) {
      newer_hire = members[@positions[passed.junior]].name
      found.push((@positions[at], Encounter { finding: passed.finding, newer_hire }))
    }
  }

  found
}

// A subject for each grade in which the member spends a day of the offer.
fn stints(deal: Bargain, outlook: Outlook) -> List<Subject> {
  promoted = outlook.worker.promoted else return [Subject(deal, outlook)]
  staying = Worker { ..outlook.worker, promoted: none }.outlook(deal)
  after = Subject(deal, outlook, Frozen.of(staying))
  if promoted.day == deal.period().first { return [after] }
  [Subject { ..after, last_day: promoted.day - 1, if_not_promoted: none }, after]
}

// The one of each kind that the report shows.
pub fn listed(met: [Encounter]) -> List<Encounter> {
  // No kind of trap goes unlisted, or is listed from a later day or against a lower rate.
  claim every one in met {
    any shown in result {
      shown.finding.trap.kind == one.finding.trap.kind and ranks_first(shown, one)
    }
  }

  claim every shown in result {
    any one in met { identical(one, shown) }
  }

  Kind.all.filter_map(kind => earliest(met.filter(one => one.finding.trap.kind == kind)))
}

// The member's first trap that breaks this guarantee, whether or not it's one that's listed.
pub fn first_breach(met: [Encounter], guarantee: Guarantee) -> Encounter? {
  claim (result is not none) == any one in met { guarantee.is_broken_by(one.finding.trap) }

  earliest(met.filter(one => guarantee.is_broken_by(one.finding.trap)))
}

// Of those that start on one day, it's the one with the highest rate to compare against.
fn earliest(met: [Encounter]) -> Encounter? {
  met.min_by(one => (one.finding.spell.period.first, -one.finding.due))
}

spec fn ranks_first(shown: Encounter, other: Encounter) -> Bool {
  (day, other_day) = (shown.finding.spell.period.first, other.finding.spell.period.first)
  day < other_day or (day == other_day and shown.finding.due >= other.finding.due)
}
