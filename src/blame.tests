import random
import ./bargain { Bargain, Job }
import ./clauses { Clause }
import ./fixtures { current_terms, fair_offer, on }
import ./guarantees { read_guarantees }
import ./invented { Case, pick }
import ./money
import ./subjects { Cohort }
import ./whole_cohort { findings_among, subjects_of }
import ./workers { Promoted }

// Why a Clerk on step 1 first falls behind the current terms.
fn blamed(current: Text, offer: Text) -> List<Text> {
  deal = Bargain(current, offer)
  job = Job { current_grade: 0, offer_grade: 0 }
  outlook = Worker { job, step: 0, hired: on("2027-03-15"), hours: 4000 }.outlook(deal)
  today = outlook.current else panic("Clerks exist today")
  spell = spells.spells_below(outlook.offer, :career(today), deal.period())[0]
  ids = behind_spell(deal, outlook.offer, 4000, :career(today), spell.period)
  ids.map(id => "{id.source.name} {deal.clause(id).label}").sorted()
}

test "a freeze is blamed, and a raise that helped isn't" {
  offer = fair_offer + "[freeze] freeze steps 2028-01-01 to 2028-12-31\n[up] raise 1% on 2027-09-01"
  expect blamed(current_terms, offer)
    == ["current steps", "offer clerk", "offer freeze", "offer steps"]
}

test "a delayed raise is blamed on both of its dates" {
  current = current_terms.replace("2027-06-30", "2027-12-31") + "[due] raise 2% on 2027-08-01"
  offer = fair_offer + "[late] raise 2% on 2027-11-01\n[next] raise 2% on 2028-11-01"
  expect blamed(current, offer) == ["current due", "offer clerk", "offer late"]
}

test "a move on the day of a raise brings in the order" {
  offer = fair_offer.replace("20.00", "19.00").replace("order raise,", "[order] order raise, move,")
    + "[move] move Clerk to Clerk: step 1\nraise 1% on 2027-07-01"
  expect blamed(current_terms, offer).has(each("offer move", "offer order"))
}

test "the order is blamed when a promotion cancels that day's step" {
  offer = fair_offer.replace("step, promotion", "promotion, step")
  deal = Bargain(current_terms, offer + "promote Clerk to Lead: step 1, reset anniversary")
  worker = Worker { job: deal.job_of(0), step: 1, hired: on("2026-03-15"), hours: 4000 }
  promoted = Worker { ..worker, promoted: Promoted { day: on("2028-03-15"), grade: 1 } }
  low = promoted.outlook(deal).offer
  high = worker.outlook(deal).offer
  spell = spells.spells_below(low, :career(high), deal.period())[0]
  rules = deal.offer.rules
  expect behind_spell(deal, low, 4000, :career(high), spell.period).has(rules.order.clause)
}

// How far the worker is behind on the spell's first day, under these terms.
fn gap_under(deal: Bargain, found: Finding) -> Int {
  day = found.spell.period.first
  outlook = found.worker().outlook(deal)
  due: Int? = match found.trap.kind {
    :pay_cut => outlook.offer.rate_on(day - 1)
    :behind_current => outlook.current?.rate_on(day)
    :losing_promotion =>
      Worker { ..found.worker(), promoted: none }.outlook(deal).offer.rate_on(day)
    :overtaking => found.junior()?.outlook(deal).offer.rate_on(day)
    :below_guarantee => found.due
    :small_promotion => {
      entries = outlook.offer.entries
      at = entries.find_where(entry => entry.cause is :promoted) else panic("they're promoted")
      return money.promised_rate(entries[at - 1].rate, :percent(40_000)) - entries[at].rate
    }
  }

  (due else panic("it was compared on this day")) - outlook.offer.position_on(day).rate
}

// The offer with one line rewritten so that it does no harm.
fn disarmed(offer: Text, clause: Clause) -> Text? {
  var lines = offer.lines().map(line => Text(line))
  lines[clause.id.line_number - 1] = match clause.wording.cut(' ').0 {
    "raise" | "freeze" | "hire" => ""
    "round" => "round half up to 0.01"
    else => return none
  }

  lines.join("\n")
}

// A raise needn't be blamed if it lifted the worker's own scale, or is in both that are compared.
fn is_innocent_raise(clause: Clause, found: Finding) -> Bool {
  if not clause.wording.starts_with("raise") { return false }
  is_for_all = not clause.wording.ends_with("for Clerk")
  is_theirs = is_for_all or found.trap.grade == 0
  if is_theirs and not clause.wording.starts_with("raise -") { return true }
  day = found.spell.period.first
  match found.trap.kind {
    :overtaking => is_theirs
    :losing_promotion | :small_promotion => is_for_all
    :pay_cut if found.worker().promoted?.day == day => is_for_all
    :pay_cut => not clause.wording.contains("{calendar.to_date(day)}")
    :behind_current | :below_guarantee => false
  }
}

// A raise, its rounding or a step that the newer hire lost may only tip someone onto another step
// of a new grade. The placement is blamed for that.
fn tips_placement(clause: Clause, found: Finding, deal: Bargain, without: Bargain) -> Bool {
  day = found.spell.period.first
  placed: List<Worker> = match clause.wording.cut(' ').0 {
    "raise" | "round" => [
      found.worker(),
      found.junior() else Worker { ..found.worker(), promoted: none },
    ]
    "freeze" if found.junior() is some(junior) and junior.promoted is not none => [junior]
    else => []
  }

  placed.any(worker => {
    worker.outlook(deal).offer.position_on(day).step
      != worker.outlook(without).offer.position_on(day).step
  })
}

test "a clause is cited if the worker wouldn't be behind without it" {
  set_time_limit(120s)
  var rng = random.new(each(0..200))
  case = Case(edit rng)
  (current, offer) = (case.current.file(), case.offer.file())
  deal = Bargain(current, offer)
  promised = read_guarantees("minimum rate 21.00\npromotion gains at least 4%", deal)
  cohort = Cohort { grade: rng.below(2), hours: pick(edit rng, [4000, 2000]) }
  subjects = rng.sample(subjects_of(cohort, deal), 40)
  findings = findings_among(deal, promised, subjects)
  for clause in deal.offer.clauses {
    without = Bargain(current, disarmed(offer, clause) else continue)
    for found in findings {
      if gap_under(without, found) > 0 { continue }
      if is_innocent_raise(clause, found) or tips_placement(clause, found, deal, without) {
        continue
      }

      expect responsible(deal, found).has(clause.id)
    }
  }
}
