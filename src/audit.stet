// Follows the whole sample through the offer, and gathers the traps.
import parallel
import ./bargain { Bargain, differ_only_in_bonuses }
import ./findings { TrapId }
import ./guarantees { Guarantee }
import ./losses { find_losses }
import ./sample
import ./sample_search { Search }
import ./subjects { Cohort }
import ./traps { Tally, Trap, lists }
import ./undoing { Undoings }

pub data Audit { careers: Int, traps: List<Trap> }

pub fn Audit.new(deal: Bargain, promised: [Guarantee] = []) -> Audit {
  merged(audit_cohorts(deal, promised))
}

fn audit_cohorts(deal: Bargain, promised: [Guarantee]) -> List<Audit> {
  claim if succeeds {
    result.size == sample.cohorts(deal).size and every at, cohort in sample.cohorts(deal) {
      audit_cohort(deal, promised, Undoings(deal, promised), cohort) returns part
        and identical(result[at], part)
    }
  }

  undoings = Undoings(deal, promised)
  parallel.map(sample.cohorts(deal), cohort => audit_cohort(deal, promised, undoings, cohort))
}

fn merged(parts: [Audit]) -> Audit {
  claim every id: TrapId {
    lists(result.traps, id) == any part in parts { lists(part.traps, id) }
  }

  var tally = Tally(), careers = 0
  for done, part in parts {
    careers += part.careers
    for at, trap in part.traps {
      invariant every id: TrapId {
        tally.has(id)
          == (lists(part.traps[..at], id) or any seen in parts[..done] { lists(seen.traps, id) })
      }

      tally.merge(trap)
    }
  }

  Audit { careers, traps: tally.sorted() }
}

fn audit_cohort(deal: Bargain, promised: [Guarantee], undoings: Undoings, cohort: Cohort) -> Audit {
  cohorts = sample.stands_for(deal, cohort)
  if cohorts == 0 { return Audit { careers: 0, traps: [] } }
  var tally = Tally(), search = Search(), careers = 0
  sample.each_subject(deal, cohort, subject => {
    careers += 1
    search.add(deal, subject)
    tally.add_career(find_losses(deal, subject, promised).map(found => Trap(deal, undoings, found)))
  })

  search.each_overtaken(deal, (take found, first_passed) => {
    tally.merge(Trap(deal, undoings, found, first_passed))
  })

  traps = tally.sorted().map(trap => Trap { ..trap, careers: trap.careers * cohorts })
  Audit { careers: careers * cohorts, traps }
}

// No bonus can hide a trap, keep a promise or change anything else that's found.
pub proof fn bonuses_change_no_finding(a: Bargain, b: Bargain, promised: [Guarantee]) {
  require differ_only_in_bonuses(a, b)

  claim if Audit(a, promised) returns plain {
    if Audit(b, promised) returns sweetened { identical(plain, sweetened) }
  }
}
