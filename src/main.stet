// Reads the command line and prints the result. No other module uses a port.
import cli
import error
import io
import ./answers
import ./diagram
import ./gradebook
import ./marks
import ./motions
import ./names { Account }
import ./pendulum
import ./report
import ./roster
import ./sheet { Sheet }
import ./sweeps { Range }
import ./swing { Push }

// Explores the road to chaos of a driven pendulum. Each account name has its own pendulum.
type Command =
  | pendulum(account: Text)           // print a student's pendulum
  | diagram(account: Text, Sweep)     // sweep the push, and draw the branching diagram
  | probe(account: Text, push: Push)  // classify the motion at one push, with the evidence
  // print the answer table for a file of account names
  | answers(roster: cli.FileOrDash, Layout)
  // mark the answers in a class's CSV sheet
  | mark(roster: cli.FileOrDash, sheet: cli.FileOrDash, Marking)

data Sweep {
  from: Push?,  // the weakest push. With no range, the sweep covers the road to chaos
  to: Push?,  // the strongest push
  step: sweeps.Step?,  // the gap between pushes, or else a round one that gives up to 81 lines
  width: diagram.Width = diagram.default_width,  // how many columns the plot has
}
  where (from is none) == (to is none), "give both --from and --to, or neither",
    (from else 0) <= (to else 0), "--from is above --to"

data Layout {
  brief: Bool,  // print only the answers, to four decimal places, in a narrower table
}

data Marking {
  within: marks.Tolerance = 0.001,  // the widest bracket, and the furthest push past chaos
  csv: Bool,                        // print only the table, as CSV for a gradebook
}

Command is cli.Cli

Sweep is cli.Cli {
  from as "--from PUSH", to as "--to PUSH", step as "--step PUSH"
}

Layout is cli.Cli

Marking is cli.Cli { within as "--within PUSH" }

fn Sweep.range(self, variant: pendulum.Pendulum) -> Range {
  claim if @from is some(from) { result.from == from and result.to == @to }
  claim if @step is some(step) { result.step == step }
  claim if @from is none and @step is none { result == sweeps.road_to_chaos(variant) }

  // A step alone doesn't move the ends of the default range.
  spec usual = sweeps.road_to_chaos(variant)
  claim if @from is none { result.from == usual.from and result.to == usual.to }

  if @from is some(from) and @to is some(to) {
    return Range { from, to, step: @step else sweeps.round_step(from, to) }
  }

  road = sweeps.road_to_chaos(variant)
  Range { ..road, step: @step else road.step }
}

fn read_account(argument: Str) -> Account {
  claim if succeeds { names.from_argument(argument) == :account(result) }

  match names.from_argument(argument) {
    :account(account) => account
    :refused(_, refusal) => fail cli.invalid("chaoslab", "ACCOUNT: {refusal}")
  }
}

fn read_roster(file: cli.FileOrDash) -> List<Account> {
  text = read_text(file) else fail roster.Problem.not_utf8
  roster.parse(text)
}

fn read_sheet(file: cli.FileOrDash) -> Sheet {
  text = read_text(file) else fail sheet.Problem.not_utf8
  sheet.parse(text)
}

fn read_class(roster_file: cli.FileOrDash, sheet_file: cli.FileOrDash) -> (List<Account>, Sheet) {
  if roster_file.path() is none and sheet_file.path() is none {
    fail error.other("the roster and the sheet can't both be standard input")
  }

  (read_roster(roster_file), read_sheet(sheet_file))
}

// Returns none if it isn't UTF-8.
fn read_text(file: cli.FileOrDash) -> Text? {
  reader = io.reader_or_stdin(file.path())
  reader.read_all().into_text()
}

fn mark_class(accounts: [Account], handed_in: Sheet, marking: Marking) -> Text {
  papers = marks.for_class(accounts, handed_in, marking.within)
  if marking.csv { return gradebook.as_csv(handed_in.questions, papers) }
  gradebook.as_text(handed_in.questions, papers)
}

fn run(command: Command) -> Text {
  // What's shown is of the account's own pendulum, at the pushes that were asked for.
  claim before report.evidence(shown) {
    command is :probe(name, push)
      and names.from_argument(name) is :account(account)
      and identical(shown, motions.observe(pendulum.for_account(account), push))
  }

  claim before diagram.draw(shown, _) {
    command is :diagram(name, sweep)
      and names.from_argument(name) is :account(account)
      and identical(
        shown,
        sweeps.sweep(pendulum.for_account(account), sweep.range(pendulum.for_account(account))),
      )
  }

  match command {
    :pendulum(name) => report.heading(read_account(name))
    :diagram(name, sweep) => {
      account = read_account(name)
      variant = pendulum.for_account(account)
      rows = sweeps.sweep(variant, sweep.range(variant))
      "{report.heading(account)}\n{diagram.draw(rows, sweep.width)}"
    }
    :probe(name, push) => {
      account = read_account(name)
      observation = motions.observe(pendulum.for_account(account), push)
      "{report.heading(account)}\n{report.evidence(observation)}"
    }
    :answers(file, layout) =>
      answers.for_class(read_roster(file), if layout.brief { :brief } else { :full })
    :mark(roster_file, sheet_file, marking) => {
      (accounts, handed_in) = read_class(roster_file, sheet_file)
      for warning in handed_in.warnings(accounts) { Log.line("chaoslab: {warning}") }
      mark_class(accounts, handed_in, marking)
    }
  }
}

fn main() -> u8 {
  // Help is printed like any other output, so that losing it gives the same exit code.
  command = cli.read<Command>("chaoslab", prints_help: false) catch e {
    if e.reason is :help { return print(e.help.map(line => "{line}\n").join("")) }
    return cli.report(e)
  }

  output = run(command) catch e {
    return if e is cli.Error(invalid) { cli.report(invalid) } else { io.report(2, "chaoslab: {e}") }
  }

  print(output)
}

// Returns the exit code.
fn print(output: Str) -> u8 {
  claim if result == 0 { io.printed() == output.bytes } else { result == 3 }

  io.with_stdout(add => add(output)) catch e {
    return io.report(3, "chaoslab: the output is incomplete: {e}")
  }

  0
}
