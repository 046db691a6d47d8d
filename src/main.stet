// Reads the command line and prints the result. No other module uses a port.
import cli
import io
import ./pendulum { Account }
import ./report

// Explores the road to chaos of a driven pendulum. Each account name has its own pendulum.
type Command =
  | pendulum(account: Account)  // print a student's pendulum

Command is cli.Cli

fn run(command: Command) -> Text {
  match command {
    :pendulum(account) => report.heading(account)
  }
}

fn main() -> u8 {
  command = cli.read<Command>("chaoslab") catch e { return cli.report(e) }
  output = run(command)
  io.with_stdout(add => add(output)) catch e {
    return io.report(3, "chaoslab: the output is incomplete: {e}")
  }

  0
}
