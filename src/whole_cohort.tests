// The program takes a cohort one career at a time. Tests find it easier to have them all in a list.
import ./bargain { Bargain }
import ./calendar { Day }
import ./findings { Finding }
import ./guarantees { Guarantee }
import ./losses { find_losses }
import ./sample
import ./sample_search { Search }
import ./subjects { Cohort, Subject }

pub fn subjects_of(cohort: Cohort, deal: Bargain) -> List<Subject> {
  var all = List<Subject>()
  sample.each_subject(deal, cohort, subject => all.push(subject))
  all
}

// Each overtaking, with the day on which its clause first let anyone pass that worker.
pub fn dated_overtakings(deal: Bargain, subjects: [Subject]) -> List<(Finding, Day)> {
  var search = Search(), all = List<(Finding, Day)>()
  for subject in subjects { search.add(deal, subject) }
  search.each_overtaken(deal, (found, first_passed) => all.push((found, first_passed)))
  all
}

pub fn find_overtaking(deal: Bargain, subjects: [Subject]) -> List<Finding> {
  dated_overtakings(deal, subjects).map(((found, _)) => found)
}

pub fn findings_among(deal: Bargain, promised: [Guarantee], subjects: [Subject]) -> List<Finding> {
  find_overtaking(deal, subjects)
    + subjects.flat_map(subject => find_losses(deal, subject, promised))
}
