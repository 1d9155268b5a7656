import random
import ./invented { Case }
import ./sample { Cohort }

// The day and the clause of each event that a table gives to this column, alone or with the other.
fn events_of(title: Str, printed: Str) -> List<Text> {
  printed.lines().filter_map(line => {
    words = line.words().list()
    at = try words.find_where(word => word == "{title}:" or word == "Both:")
    "{words[at - 1]} [{try line.cut('[').1}"
  })
}

test "a table has all that happens in each career, in the order that it happens" {
  var rng = random.new(each(0..20))
  case = Case(edit rng)
  deal = Bargain(case.current.file(), case.offer.file())
  subjects = Cohort { grade: 1, hours: 4000 }.subjects(deal)
  for pair in rng.sample(subjects, 60).chunks(2) {
    columns: List<Column> = [
      Column { title: "Senior", agreement: deal.offer, career: pair[0].outlook.offer },
      Column { title: "Junior", agreement: deal.offer, career: pair[1].outlook.offer },
    ]

    printed =
      Comparison { columns, hours: 4000, period: deal.period() }.render(deal, :merge_quiet_months)
    for column in columns {
      happened = column.career.entries
        .filter(entry => entry.cause is not :moved or entry.changes_grade(deal.offer.rules))
        .map(entry => "{calendar.to_date(entry.day)} [{deal.clause(entry.clause).label}]")
      expect events_of(column.title, printed) == happened
    }
  }
}
