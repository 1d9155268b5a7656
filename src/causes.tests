// Undoes an offer's `order` and `move` lines in its text, one at a time, to see which traps go
// away.
import random
import ./audit { Audit }
import ./bargain { Bargain }
import ./blame
import ./clauses { Clause }
import ./findings { Finding }
import ./guarantees { read_guarantees }
import ./handout { handout }
import ./invented { Case, amount, invent_renewal, pick }
import ./losses { find_losses }
import ./member_traps { find_traps, listed }
import ./model { was_there_first }
import ./roster { read_roster }
import ./roster_model { invent_member, roster_file }
import ./subjects { Subject }
import ./workers { Worker }

data Undone { clause: Clause, deal: Bargain, promises: Text }

// Without their move, Pages keep their grade and today's rates.
fn undo_each(case: Case, deal: Bargain, promises: Str) -> List<Undone> {
  page_rates = deal.current.rules.grades[2].scale_on(case.offer.first - 1).map(rate => amount(rate))
  var all = List<Undone>()
  for clause in deal.offer.clauses {
    var lines = case.offer.file().lines().map(line => Text(line))
    edit line = lines[clause.id.line_number - 1]
    if line.starts_with("order") {
      line = "order {case.current.order.join(", ")}"
    } else if line.starts_with("move Lead") {
      line = ""
    } else if line.starts_with("move Page") {
      line = ""
      lines.push("grade Page: {page_rates.join(" ")}")
    } else {
      continue
    }

    all.push(Undone { clause, deal: Bargain(case.current.file(), lines.join("\n")), promises })
  }

  all
}

// Returns none if they can't have had their promotion. One that comes later doesn't matter.
fn Undone.subject(self, worker: Worker, day: Int) -> Subject? {
  staying = Worker { ..worker, job: @deal.job_of(try worker.job.current_grade), promoted: none }
  if worker.promoted is some(promoted) and promoted.day <= day {
    _ = try @deal.offered_promotion(staying.job, promoted.grade)
    outlook = Worker { ..staying, promoted }.outlook(@deal)
    return Subject(@deal, outlook, Frozen.of(staying.outlook(@deal)))
  }

  Subject(@deal, staying.outlook(@deal))
}

// Whether the junior has passed the senior by this day, and has been ahead ever since.
fn has_passed(junior: Subject, senior: Subject, day: Int) -> Bool {
  (ahead, behind) = (junior.outlook.offer, senior.outlook.offer)
  if ahead.position_on(day).grade != behind.position_on(day).grade { return false }
  var since = day + 1
  while ahead.entry_on(since - 1) is some(high) and high.rate > behind.position_on(since - 1).rate {
    since -= 1
  }

  if since > day { return false }
  lead = (behind.rate_on(since - 1) else 0) - (ahead.rate_on(since - 1) else 0)
  [one, other] = [junior.outlook.worker, senior.outlook.worker].map(worker => Worker {
    ..worker,
    promoted: if (worker.promoted?.day else since) > since { none } else { worker.promoted },
  }) else panic("there are two")

  ahead.position_on(since).grade == behind.position_on(since).grade
    and (lead > 0 or (lead == 0 and not was_there_first(one, other)))
}

// Whether the worker is still in this trap on its first day.
fn Undone.leaves(self, found: Finding) -> Bool {
  day = found.spell.period.first
  subject = @subject(found.worker(), day) else return false
  if found.junior() is some(junior) {
    return has_passed(@subject(junior, day) else return false, subject, day)
  }

  promised = read_guarantees(@promises, @deal) catch _ { panic("they were read before") }
  find_losses(@deal, subject, promised).any(one => {
    (one.trap.kind, one.trap.guarantee) == (found.trap.kind, found.trap.guarantee)
      and one.spell.period.has(day)
      and (one.trap.kind is not :pay_cut or one.spell.period.first == day)
  })
}

// In half of them, the order and the moves are the only rules that change.
fn invent_case(edit rng: random.Rng) -> Case {
  if rng.below(2) == 0 { return Case(edit rng) }
  var case = invent_renewal(edit rng)
  rng.shuffle(edit case.current.order)
  case
}

test "a handout adds an order or a move to its clauses just when undoing it removes the trap" {
  set_time_limit(120s)
  var rng = random.new(each(0..300))
  case = invent_case(edit rng)
  deal = Bargain(case.current.file(), case.offer.file())
  promises =
    case.promises.file().lines().map(line => line + pick<Text>(edit rng, ["", " for Clerk"]))
  promised = read_guarantees(promises.join("\n"), deal)
  workers = List.filled_by(20, _ => invent_member(edit rng, case, [4000]))
  members = read_roster(roster_file(workers), deal)
  undoings = undo_each(case, deal, promises.join("\n"))
  for at, met in find_traps(deal, members, promised) {
    sections = handout(deal, members[at], met, promised).split_text("\nTrap ").list()[1..]
    for index, shown in listed(met) {
      text = sections[index].cut_text("\nAnother like").0
      for undone in undoings {
        expect text.contains("    {undone.clause.citation()}\n")
          == (blame.responsible(deal, shown.finding).has(undone.clause.id)
            or not undone.leaves(shown.finding))
      }
    }
  }
}

test "check cites an order or a move whenever undoing it removes the example's trap" {
  set_time_limit(120s)
  var rng = random.new(each(300..330))
  case = invent_case(edit rng)
  deal = Bargain(case.current.file(), case.offer.file())
  undoings = undo_each(case, deal, case.promises.file())
  for trap in Audit(deal, read_guarantees(case.promises.file(), deal)).traps {
    expect undoings.all(
      undone => trap.example_clauses.has(undone.clause.id) or undone.leaves(trap.example)
    )
  }
}
