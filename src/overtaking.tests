import random
import ./invented { Case, invent_renewal, pick }
import ./sample { Cohort }
import ./whole_cohort { find_overtaking, subjects_of }

test "the search finds each clause that lets anyone overtake, as trying every pair and day does" {
  set_time_limit(120s)
  seed = each(0..100)
  var rng = random.new(seed)
  case = if seed % 2 == 0 { Case(edit rng) } else { invent_renewal(edit rng) }
  deal = Bargain(case.current.file(), case.offer.file())
  cohort = Cohort { grade: rng.below(2), hours: pick(edit rng, [4000, 2000]) }
  subjects = rng.sample(subjects_of(cohort, deal), 50)
  var passed = Map<(Worker, ClauseId), List<(Day, Worker)>>()
  for day in case.offer.first..=case.offer.last {
    standings =
      standings_on(deal, day, subjects).filter(one => not subjects[one.subject].is_stand_in)
    for senior in standings {
      for junior in standings {
        if not seniority.overtakes(junior, senior) { continue }
        root = root_clause(deal, junior, senior.pay())
        passed.get_or_insert((subjects[senior.subject].outlook.worker, root), [])
          .push((day, subjects[junior.subject].outlook.worker))
      }
    }
  }

  findings = find_overtaking(deal, subjects)
  expect findings.size == passed.size
  expect Set.of(findings.map(found => (found.worker, found.trap.root))) == Set.of(passed.keys())
  for found in findings {
    times = passed[(found.worker, found.trap.root)]
    expect times.has((found.spell.period.first, try found.junior))
    expect found.passed_since == times[0].0
    expect not found.happens_today or found.spell.period.first == times[0].0
  }
}
