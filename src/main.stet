// Reads the command line and prints the result. No other module uses a port.
import cli
import io
import ./motions
import ./pendulum { Account }
import ./report
import ./swing { Push }

// Explores the road to chaos of a driven pendulum. Each account name has its own pendulum.
type Command =
  | pendulum(account: Account)           // print a student's pendulum
  | probe(account: Account, push: Push)  // classify the motion at one push, with the evidence

Command is cli.Cli

fn run(command: Command) -> Text {
  match command {
    :pendulum(account) => report.heading(account)
    :probe(account, push) => {
      observation = motions.observe(pendulum.for_account(account), push)
      "{report.heading(account)}\n{report.evidence(observation)}"
    }
  }
}

fn main() -> u8 {
  command = cli.read<Command>("chaoslab") catch e { return cli.report(e) }
  output = run(command)
  io.with_stdout(add => add(output)) catch e {
    return io.report(3, "chaoslab: the output is incomplete: {e}")
  }

  0
}
