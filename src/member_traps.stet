// Finds the traps that the members on a roster meet, by the rules that `check` has for its sample.
import parallel
import ./bargain { Bargain }
import ./findings { Finding, Kind }
import ./guarantees { Guarantee }
import ./losses { find_losses }
import ./roster { Person }
import ./sample { Subject }
import ./shortfalls { find_shortfalls }
import ./workers { Outlook, Worker }

pub data Encounter { finding: Finding }

// All that each member meets, in the roster's order.
pub fn find_traps(
  deal: Bargain,
  people: [Person],
  promised: [Guarantee] = [],
) -> List<List<Encounter>> {
  parallel.map(people, person => stints(deal, person.outlook).flat_map(stint => {
    shortfalls = promised.flat_map(guarantee => find_shortfalls(deal, stint, guarantee))
    (find_losses(deal, stint) + shortfalls).map(finding => Encounter { finding })
  }))
}

// A subject for each grade in which the member spends a day of the offer.
fn stints(deal: Bargain, outlook: Outlook) -> List<Subject> {
  promoted = outlook.worker.promoted else return [Subject { outlook }]
  staying = Worker { ..outlook.worker, promoted: none }.outlook(deal)
  after = Subject { outlook, if_not_promoted: Frozen.of(staying) }
  if promoted.day == deal.period().first { return [after] }
  [Subject { outlook, leaves_on: promoted.day }, after]
}

// The one of each kind that the report shows.
pub fn listed(met: [Encounter]) -> List<Encounter> {
  Kind.all.filter_map(kind => earliest(met.filter(one => one.finding.trap.kind == kind)))
}

// The member's first trap that breaks this guarantee, whether or not it's one that's listed.
pub fn first_breach(met: [Encounter], guarantee: Guarantee) -> Encounter? {
  earliest(met.filter(one => guarantee.is_broken_by(one.finding.trap)))
}

// Of those that start on one day, it's the one with the highest rate to compare against.
fn earliest(met: [Encounter]) -> Encounter? {
  met.min_by(one => (one.finding.spell.period.first, -one.finding.due))
}
