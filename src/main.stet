// The paytraps command. Only this module reads files or prints.
import cli
import io
import system
import ./audit { Audit }
import ./bargain { Bargain }
import ./clauses { Problem }
import ./guarantees { Guarantee, read_guarantees }
import ./handout { handout }
import ./member { BadMember, Member }
import ./member_traps { find_traps }
import ./report
import ./roster { read_roster }
import ./roster_report

// Finds the traps in a pay offer.
type Command =
  | check(current: cli.File, offer: cli.File, guarantees: cli.File?, Check)  // find the traps
  | follow(current: cli.File, offer: cli.File, Member)                       // show one career
  // follow real members
  | roster(current: cli.File, offer: cli.File, roster: cli.File, guarantees: cli.File?, Roster)

data Check {
  summary: Bool,  // list the traps without their details
}

data Roster {
  member: Text?,  // print this member's months and traps in full, in place of the report
}

Check is cli.Cli
Roster is cli.Cli { member as "--member NAME" }
Command is cli.Cli

table Outcome | code: u8 {
  done        | 0
  traps_found | 1
  bad_input   | 2
  output_lost | 3
}

data Answer { text: Text, outcome: Outcome }
data BadInput { message: Text }

fn read_file(file: cli.File) -> Text {
  io.read_text(file.path()) catch e { fail BadInput { message: "{e.unquoted()}" } }
}

fn located(problem: Problem, file: cli.File) -> BadInput {
  line = if problem.line_number is some(number) { ":{number}" } else { "" }
  BadInput { message: "{file.text()}{line}: {problem.message}" }
}

fn read_bargain(current: cli.File, offer: cli.File) -> Bargain {
  Bargain(read_file(current), read_file(offer)) catch Problem(problem) {
    fail located(problem, if problem.source is :current { current } else { offer })
  }
}

fn read_promised(file: cli.File?, deal: Bargain) -> List<Guarantee> {
  named = file else return []
  read_guarantees(read_file(named), deal) catch Problem(problem) { fail located(problem, named) }
}

fn check(current: cli.File, offer: cli.File, promises: cli.File?, options: Check) -> Answer {
  deal = read_bargain(current, offer)
  promised = read_promised(promises, deal)
  results = Audit(deal, promised) catch problem { fail located(problem, current) }
  var text = report.summary(deal, results) + report.verdicts(results, promised)
  if not options.summary { text += report.details(deal, results, promised) }
  Answer { text, outcome: if results.traps.is_empty() { :done } else { :traps_found } }
}

fn follow(deal: Bargain, person: Member) -> Answer {
  text = person.report(deal) catch BadMember(e) { fail BadInput { message: e.message } }
  Answer { text, outcome: :done }
}

fn follow_roster(deal: Bargain, file: cli.File, promises: cli.File?, options: Roster) -> Answer {
  people = read_roster(read_file(file), deal) catch Problem(problem) { fail located(problem, file) }
  promised = read_promised(promises, deal)
  met = find_traps(deal, people, promised)
  if options.member is some(name) {
    at = people.find_where(person => person.name == name)
      else fail BadInput { message: "{file.text()}: there's no member named \"{name}\"" }
    text = handout(deal, people[at], met[at], promised)
    return Answer { text, outcome: if met[at].is_empty() { :done } else { :traps_found } }
  }

  text = roster_report.summary(deal, people, met) + roster_report.verdicts(met, promised)
  Answer { text, outcome: if met.all(traps => traps.is_empty()) { :done } else { :traps_found } }
}

fn run(command: Command) -> Answer {
  match command {
    :check(current, offer, promises, options) => check(current, offer, promises, options)
    :follow(current, offer, person) => follow(read_bargain(current, offer), person)
    :roster(current, offer, file, promises, options) =>
      follow_roster(read_bargain(current, offer), file, promises, options)
  }
}

fn complain(outcome: Outcome, message: Str) -> u8 {
  io.report(outcome.code, "paytraps: {system.unquoted_line(message)}")
}

fn main() -> u8 {
  command = cli.read<Command>("paytraps") catch e { return cli.report(e) }
  answer = run(command) catch e { return complain(:bad_input, e.message) }
  io.with_stdout(add => add(answer.text)) catch e {
    return complain(:output_lost, "the output is incomplete: {e}")
  }

  answer.outcome.code
}
