import random
import ./invented { Case, invent_renewal, pick }
import ./standings
import ./subjects { Cohort }
import ./whole_cohort { dated_overtakings, subjects_of }

fn passings(all: [Standing]) -> List<Passing> {
  candidates = List.filled_by(all.size, at => Candidate { at, standing: all[at] })
  all.flat_map(low => {
    threats(candidates)[pay_of(low)]
      .map(candidate => candidate.standing)
      .filter(high => overtakes(high, low))
      .map(high => Passing { junior: high, senior: low })
  })
}

test "the threats to a pay include whoever overtakes it" {
  (senior, junior) = (standings.senior, standings.junior)
  expect passings([senior, junior]) == [Passing { junior, senior }]
  expect passings([senior, each(standings.near_misses)]).is_empty()
}

test "the search finds each clause that lets anyone overtake, as trying every pair and day does" {
  set_time_limit(120s)
  seed = each(0..100)
  var rng = random.new(seed)
  case = if seed % 2 == 0 { Case(edit rng) } else { invent_renewal(edit rng) }
  deal = Bargain(case.current.file(), case.offer.file())
  cohort = Cohort { grade: rng.below(2), hours: pick(edit rng, [4000, 2000]) }
  subjects = rng.sample(subjects_of(cohort, deal), 50)
  var passed = Map<(Worker, ClauseId), List<(Day, Worker)>>()
  for day in case.offer.first..=case.offer.last {
    present = subjects
      .filter(subject => not subject.is_stand_in and subject.arrival().day <= day)
      .map(subject => {
        worker = subject.outlook.worker
        (worker, standing(deal, worker, subject.outlook.offer, day))
      })

    for (worker, senior) in present {
      for (newer_hire, junior) in present {
        if not overtakes(junior, senior) { continue }
        root = root_clause(deal, junior, senior.placed_by)
        passed.get_or_insert((worker, root), []).push((day, newer_hire))
      }
    }
  }

  findings = dated_overtakings(deal, subjects)
  expect findings.size == passed.size
  expect Set.of(findings.map(((found, _)) => (found.worker(), found.trap.root)))
    == Set.of(passed.keys())
  for (found, first_passed) in findings {
    times = passed[(found.worker(), found.trap.root)]
    expect times.has((found.spell.period.first, try found.junior()))
    expect first_passed == times[0].0
    expect not found.happens_today or found.spell.period.first == times[0].0
  }
}
