// The program takes a cohort one career at a time. Tests find it easier to have them all in a list.
import ./bargain { Bargain }
import ./findings { Finding }
import ./sample { Cohort, Subject }
import ./sample_search { Search }

pub fn subjects_of(cohort: Cohort, deal: Bargain) -> List<Subject> {
  var all = List<Subject>()
  cohort.each_subject(deal, subject => all.push(subject))
  all
}

pub fn find_overtaking(deal: Bargain, subjects: [Subject]) -> List<Finding> {
  var search = Search(), all = List<Finding>()
  for subject in subjects { search.add(deal, subject) }
  search.each_overtaken(deal, findings => all.append(findings))
  all
}
