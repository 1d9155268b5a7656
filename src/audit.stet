// Follows the whole sample through the offer, and gathers the traps.
import parallel
import ./bargain { Bargain }
import ./findings { Tally, Trap }
import ./guarantees { Guarantee }
import ./losses { find_losses }
import ./overtaking { find_overtaking }
import ./sample { Cohort }
import ./shortfalls { find_shortfalls }

pub data Audit { careers: Int, traps: List<Trap> }

pub fn Audit.new(deal: Bargain, promised: [Guarantee] = []) -> Audit {
  var tally = Tally(), careers = 0
  for part in parallel.map(sample.cohorts(deal), cohort => audit_cohort(deal, promised, cohort)) {
    careers += part.careers
    for trap in part.traps { tally.merge(trap) }
  }

  Audit { careers, traps: tally.sorted() }
}

// Cohorts share no workers, so only a few have to be in memory at once.
fn audit_cohort(deal: Bargain, promised: [Guarantee], cohort: Cohort) -> Audit {
  subjects = cohort.subjects(deal)
  var tally = Tally()
  for subject in subjects {
    for finding in find_losses(deal, subject) { tally.add(finding) }
    for guarantee in promised {
      for finding in find_shortfalls(deal, subject, guarantee) { tally.add(finding) }
    }
  }

  for finding in find_overtaking(deal, subjects) { tally.add(finding) }
  Audit { careers: subjects.size, traps: tally.sorted() }
}
