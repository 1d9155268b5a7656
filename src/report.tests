// Checks what's printed about each trap, on generated offers.
import random
import ./findings { Kind }
import ./guarantees { read_guarantees }
import ./invented { Case, invent_merger, merger_names }
import ./payroll
import ./sample
import ./subjects { Subject }
import ./whole_cohort { subjects_of }

// The words after `label`, in the first line that starts with it.
fn words_after(text: Str, label: Str) -> List<Text> {
  line = text.lines().first_where(line => line.trim().starts_with(label)) else return []
  line.trim().trim_prefix(label).words().map(word => Text(word))
}

// What a career pays from the day that `since` is employed, as a table's total shows it.
fn total_pay(deal: Bargain, worker: Worker, since: Worker) -> Text {
  history = worker.outlook(deal).offer
  pay = since.employed(deal)
    .months()
    .map(month => payroll.base_pay(deal.offer, history, worker.hours, month))
  show_cents(pay.sum())
}

test "every trap has its worker, its clauses, and the months of the careers that it compares" {
  set_time_limit(120s)
  var rng = random.new(each(0..30))
  case = Case(edit rng)
  deal = Bargain(case.current.file(), case.offer.file())
  promised = read_guarantees(case.promises.file(), deal)
  results = Audit(deal, promised)
  sections = details(deal, results, promised).split_text("\nTrap ").list()[1..]
  expect sections.size == results.traps.size
  for index, trap in results.traps {
    (text, found) = (sections[index], trap.example)
    worker = found.worker()
    expect text.contains("Worker: {worker.describe(deal)}\n")
    expect text.contains("{show_cents(found.paid)} {deal.offer.basis.value.unit}")
    expect trap.clauses.has_all(trap.example_clauses) and trap.example_clauses.has(found.trap.root)
    expect trap.clauses.all(id => text.contains("    {deal.clause(id).citation()}\n"))

    totals = words_after(text, "Total base pay")
    expect totals[0] == total_pay(deal, worker, found.junior() else worker)
    if found.trap.kind is :losing_promotion | :small_promotion {
      expect totals[1] == total_pay(deal, Worker { ..worker, promoted: none }, worker)
    }

    expect (found.junior() is not none) == (found.trap.kind is :overtaking)
    junior = found.junior() else continue
    expect text.contains("Newer hire: {junior.describe(deal)}\n")
    expect totals[1] == total_pay(deal, junior, junior)

    // Followed afresh, the two share a grade and hours, and the newer hire is paid more.
    day = found.spell.period.first
    (low, high) =
      (worker.outlook(deal).offer.position_on(day), junior.outlook(deal).offer.position_on(day))
    expect junior.hired > worker.hired and junior.hours == worker.hours
    expect (low.grade, high.grade) == (found.trap.grade, found.trap.grade)
    expect (low.rate, high.rate) == (found.paid, found.due) and low.rate < high.rate
  }
}

test "a guarantee is called broken just when there's a trap of its kind in its grade" {
  set_time_limit(120s)
  var rng = random.new(each(100..120))
  case = Case(edit rng)
  deal = Bargain(case.current.file(), case.offer.file())
  grade = rng.below(2)
  wordings = ["no pay cuts", "no losing promotions", "no overtaking", "no less than current terms"]
    + case.promises.file().lines()
  meanings: List<(Kind, Int?)> = [
    (:pay_cut, none),
    (:losing_promotion, none),
    (:overtaking, none),
    (:behind_current, none),
    (:below_guarantee, 5),
    (:below_guarantee, 6),
    (:small_promotion, 7),
  ]

  // The traps are looked for in every grade, and the verdicts cover just one.
  everywhere = Audit(deal, read_guarantees(wordings.join("\n"), deal)).traps
  scoped = wordings.map(wording => "{wording} for {invented.grade_names[grade]}")
  promised = read_guarantees(scoped.join("\n"), deal)
  printed = verdicts(Audit(deal, promised), promised).lines()[2..]
  for index, meaning in meanings {
    is_broken = everywhere.any(trap => {
      id = trap.example.trap

      // The one promotion is from Clerk to Lead, so it concerns both grades.
      (id.grade == grade or id.kind is :losing_promotion | :small_promotion)
        and (id.kind, id.guarantee?.line_number) == meaning
    })

    expect printed[index].words().first() == if is_broken { "BROKEN" } else { "kept" }
    expect printed[index].contains(scoped[index])
  }
}

// A sample promotion between two of the offer's grades.
data Promoted { ends: List<Text>, loses: Bool, gain: Int }

// It's read from the daily rates, in an offer with no raises.
fn Promoted.new(deal: Bargain, subject: Subject) -> Promoted? {
  history = subject.outlook.offer
  staying = (try subject.if_not_promoted).offer
  day = (try subject.outlook.worker.promoted).day
  (before, after) = (staying.position_on(day), history.position_on(day))
  days = List.filled_by(deal.period().last - day + 1, later => day + later)
  Promoted {
    ends: [before.grade, after.grade].map(grade => deal.offer.rules.grades[grade].name),
    loses: days.any(later => history.position_on(later).rate < staying.position_on(later).rate),
    gain: after.rate - before.rate,
  }
}

test "a promise about promotions is broken just when one into or out of its grades breaks it" {
  set_time_limit(120s)
  var rng = random.new(each(0..40))
  var (current, offer) = invent_merger(edit rng)

  // With few promotions, some grades have none that does harm.
  offer.retain(line => not line.starts_with("promote") or rng.below(2) == 0)
  deal = Bargain(current.join("\n"), offer.join("\n"))
  promotions = sample.cohorts(deal)
    .flat_map(cohort => subjects_of(cohort, deal))
    .filter_map(subject => Promoted(deal, subject))

  var wordings = List<Text>(), expected = List<Bool>()
  for named in merger_names.map(name => copy [name][..]) + [rng.sample(merger_names, 2)] {
    theirs = promotions.filter(promotion => promotion.ends.any(name => named.has(name)))
    wordings.push("no losing promotions for {named.join(", ")}")
    expected.push(theirs.any(promotion => promotion.loses))
    wordings.push("promotion gains at least 1.00 for {named.join(", ")}")
    expected.push(theirs.any(promotion => promotion.gain < 100))
  }

  promised = read_guarantees(wordings.join("\n"), deal)
  printed = verdicts(Audit(deal, promised), promised).lines()[2..]
  expect printed.map(line => line.words().first() == "BROKEN") == expected
}

test "the note on who is left out is true, and is there just when the offer has a promotion" {
  set_time_limit(120s)
  var rng = random.new(each(0..20))
  var (current, offer) = invent_merger(edit rng)
  offer.retain(line => not line.starts_with("promote") or rng.below(4) == 0)
  deal = Bargain(current.join("\n"), offer.join("\n"))
  note = "Nobody in the sample is promoted twice, or before the offer starts."
  expected: Int? = if offer.any(line => line.starts_with("promote")) { 1 } else { none }
  expect summary(deal, Audit(deal)).lines().find(note) == expected

  for subject in sample.cohorts(deal).flat_map(cohort => subjects_of(cohort, deal)) {
    promotions = subject.outlook.offer.entries.filter(entry => entry.cause is :promoted)
    expect promotions.size <= 1 and promotions.all(entry => deal.period().has(entry.day))
  }
}
