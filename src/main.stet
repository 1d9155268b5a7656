// The paytraps command. Only this module reads files or prints.
import cli
import io
import system
import ./audit { Audit }
import ./bargain { Bargain }
import ./clauses { Problem }
import ./follow { BadOptions, FollowOptions }
import ./guarantees { Guarantee, read_guarantees }
import ./handout { handout }
import ./member_traps { find_traps }
import ./report
import ./roster { read_roster }
import ./roster_report

// Finds the traps in a pay offer.
type Command =
  // find the traps
  | check(current: cli.File, offer: cli.File, guarantees: cli.File?, CheckOptions)
  | follow(current: cli.File, offer: cli.File, FollowOptions)  // show one career
  // follow real members
  | roster(
    current: cli.File,
    offer: cli.File,
    roster: cli.File,
    guarantees: cli.File?,
    RosterOptions,
  )

data CheckOptions {
  summary: Bool,  // list the traps without their details
}

data RosterOptions {
  member: Text?,  // print this member's months and traps in full, in place of the report
}

CheckOptions is cli.Cli
RosterOptions is cli.Cli { member as "--member NAME" }
Command is cli.Cli

table Outcome | code: u8 {
  done        | 0
  traps_found | 1
  bad_input   | 2
  output_lost | 3
}

data Answer { text: Text, outcome: Outcome }
data BadInput { message: Text }

fn read_file(file: cli.File) -> Text {
  io.read_text(file.path()) catch e { fail BadInput { message: "{e.unquoted()}" } }
}

fn located(problem: Problem, file: cli.File) -> BadInput {
  line = if problem.line_number is some(number) { ":{number}" } else { "" }
  BadInput { message: "{file.text()}{line}: {problem.message}" }
}

fn read_bargain(current: cli.File, offer: cli.File) -> Bargain {
  Bargain(read_file(current), read_file(offer)) catch Problem(problem) {
    fail located(problem, if problem.source is :current { current } else { offer })
  }
}

fn read_promised(file: cli.File?, deal: Bargain) -> List<Guarantee> {
  named = file else return []
  read_guarantees(read_file(named), deal) catch Problem(problem) { fail located(problem, named) }
}

fn check(current: cli.File, offer: cli.File, promises: cli.File?, options: CheckOptions) -> Answer {
  deal = read_bargain(current, offer)
  promised = read_promised(promises, deal)
  results = Audit(deal, promised) catch problem { fail located(problem, current) }
  var text = report.summary(deal, results) + report.verdicts(results, promised)
  if not options.summary { text += report.details(deal, results, promised) }
  Answer { text, outcome: if results.traps.is_empty() { :done } else { :traps_found } }
}

fn follow_worker(deal: Bargain, options: FollowOptions) -> Answer {
  text = options.report(deal) catch BadOptions(e) { fail BadInput { message: e.message } }
  Answer { text, outcome: :done }
}

fn follow_roster(
  deal: Bargain,
  file: cli.File,
  promises: cli.File?,
  options: RosterOptions,
) -> Answer {
  members = read_roster(read_file(file), deal) catch Problem(problem) {
    fail located(problem, file)
  }

  promised = read_promised(promises, deal)
  met = find_traps(deal, members, promised)
  if options.member is some(name) {
    at = members.find_where(member => member.name == name)
      else fail BadInput { message: "{file.text()}: there's no member named \"{name}\"" }
    text = handout(deal, members[at], met[at], promised)
    return Answer { text, outcome: if met[at].is_empty() { :done } else { :traps_found } }
  }

  text = roster_report.summary(deal, members, met) + roster_report.verdicts(met, promised)
  Answer { text, outcome: if met.all(traps => traps.is_empty()) { :done } else { :traps_found } }
}

fn run(command: Command) -> Answer {
  match command {
    :check(current, offer, promises, options) => check(current, offer, promises, options)
    :follow(current, offer, options) => follow_worker(read_bargain(current, offer), options)
    :roster(current, offer, file, promises, options) =>
      follow_roster(read_bargain(current, offer), file, promises, options)
  }
}

fn complain(outcome: Outcome, message: Str) -> u8 {
  io.report(outcome.code, "paytraps: {system.unquoted_line(message)}")
}

fn main() -> u8 {
  command = cli.read<Command>("paytraps") catch e { return cli.report(e) }
  answer = run(command) catch e { return complain(:bad_input, e.message) }
  io.with_stdout(add => add(answer.text)) catch e {
    return complain(:output_lost, "the output is incomplete: {e}")
  }

  answer.outcome.code
}
