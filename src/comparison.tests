import random
import ./invented { Case }
import ./subjects { Cohort }
import ./whole_cohort { subjects_of }

// The day and the clause of each event that a table gives to this side, alone or with the other.
fn events_of(title: Str, printed: Str) -> List<Text> {
  printed.lines().filter_map(line => {
    words = line.words().list()
    at = try words.find_where(word => word == "{title}:" or word == "Both:")
    "{words[at - 1]} [{try line.cut('[').1}"
  })
}

// The first day's raises for the scale that one of today's workers is put on, if they come first.
fn before_move(case: Case, deal: Bargain, history: Career) -> List<Text> {
  if history.opening_rate is none or case.offer.order[..2] != ["raise", "move"] { return [] }
  day = calendar.to_date(case.offer.first)
  grade = invented.grade_names[history.entries[0].grade]
  deal.offer.clauses
    .filter(clause => clause.wording.starts_with("raise"))
    .filter(clause => ["{day}", "{day} for {grade}"].any(end => clause.wording.ends_with(end)))
    .map(clause => "{day} [{clause.label}]")
}

// Whether the offer prints another rate for the step that a worker keeps, with no `move` line.
fn is_new_scale(case: Case, history: Career, entry: Entry) -> Bool {
  history.opening_rate != case.offer.scales[entry.grade][entry.step]
}

test "a table has all that happens in each career, in the order that it happens" {
  var rng = random.new(each(0..60))
  case = Case(edit rng)
  deal = Bargain(case.current.file(), case.offer.file())
  subjects = subjects_of(Cohort { grade: 1, hours: 4000 }, deal)
  for pair in rng.sample(subjects, 60).chunks(2) {
    sides: List<Side> = [
      Side { title: "Senior", agreement: deal.offer, career: pair[0].outlook.offer },
      Side { title: "Junior", agreement: deal.offer, career: pair[1].outlook.offer },
    ]

    printed =
      Comparison { sides, hours: 4000, period: deal.period() }.render(deal, :merge_quiet_months)
    for side in sides {
      happened = side.career.entries
        .filter(entry => entry.cause is not :stayed or is_new_scale(case, side.career, entry))
        .map(entry => "{calendar.to_date(entry.day)} [{deal.clause(entry.clause).label}]")
      expect events_of(side.title, printed) == before_move(case, deal, side.career) + happened
    }
  }
}

test "every raise that changes a worker's rate has a line in their table" {
  set_time_limit(120s)
  var rng = random.new(each(100..160))
  case = Case(edit rng)
  deal = Bargain(case.current.file(), case.offer.file())
  subjects = rng.sample(subjects_of(Cohort { grade: rng.below(2), hours: 4000 }, deal), 20)

  // The raises are the file's last lines, in this order.
  first_line = case.offer.file().lines().size - case.offer.raises.size + 1
  for index, raise in case.offer.raises {
    var offer = copy case.offer
    _ = offer.raises.remove(index)
    without = Bargain(case.current.file(), offer.file())
    for outlook in subjects.map(subject => subject.outlook) {
      worker = outlook.worker
      if worker.hired >= raise.day { continue }
      if worker.outlook(without).offer.rate_on(raise.day) == outlook.offer.rate_on(raise.day) {
        continue
      }

      printed = against_current_terms(deal, outlook).render(deal, :merge_quiet_months)
      expect printed.contains(
        "{calendar.to_date(raise.day)} Offer: raise [line {first_line + index}]"
      )
    }
  }
}

test "every change in a worker's rate has a line in their table, under either agreement" {
  var rng = random.new(each(200..260))
  case = Case(edit rng)
  deal = Bargain(case.current.file(), case.offer.file())
  for subject in rng.sample(subjects_of(Cohort { grade: rng.below(2), hours: 4000 }, deal), 20) {
    months = against_current_terms(deal, subject.outlook)
    printed =
      months.render(deal, if rng.below(2) == 0 { :every_month } else { :merge_quiet_months })
    expect not printed.contains("Current: new scale")
    for side in months.sides {
      events = events_of(side.title, printed)
      for day in case.offer.first..=case.offer.last {
        if side.career.rate_on(day) == side.career.rate_on(day - 1) { continue }
        expect events.any(event => event.starts_with("{calendar.to_date(day)} "))
      }
    }
  }
}
