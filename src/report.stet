// The text that describes one student's pendulum, and its motion at one push.
import unicode
import ./motions { Motion, Observation }
import ./names { Account }
import ./pendulum
import ./runs { Run }

// How many samples are listed for a motion that has no period.
const listed_samples = 8

pub fn heading(account: Account) -> Text {
  variant = pendulum.for_account(account)
  """
    Pendulum of {account}
      angle'' + {variant.damping} angle' + sin(angle) = push cos({variant.rhythm} t)

    """
}

pub fn verdict(motion: Motion) -> Text {
  match motion {
    :repeating(period) => "period {period}"
    :chaotic => "chaotic"
    :undecided => "undecided"
  }
}

// Returns a rate of separation, always with its sign.
pub fn rate(value: F64) -> Text {
  if value < 0.0 { value.to_fixed(3) } else { "+{value.to_fixed(3)}" }
}

pub fn evidence(observation: Observation) -> Text {
  [
    "Push {observation.push}: {verdict(observation.motion)}\n",
    run_table(observation),
    sample_table(observation),
  ].join("\n")
}

fn run_table(observation: Observation) -> Text {
  rows: List<List<Text>> = [
    ["steps per push", "pushes discarded", "period", "separation rate", "slowest stretch"],
    run_row(observation.coarse),
    run_row(observation.fine),
  ]

  unicode.format_table(rows, [:right; 5])
}

fn run_row(run: Run) -> List<Text> {
  period: Text = if run.period() is some(period) { "{period}" } else { "-" }
  ["{run.step_size.steps}", "{run.discarded}", period, rate(run.rate()), rate(run.slowest_rate())]
}

// Lists one cycle, or a few samples if there's none.
fn sample_table(observation: Observation) -> Text {
  run = observation.fine
  count = if observation.motion is :repeating(period) { period } else { listed_samples }
  var rows: List<List<Text>> = [["after push", "angle", "speed"]]
  for i, sample in run.samples[..count] {
    rows.push(["{run.discarded + i + 1}", sample.angle.to_fixed(6), sample.speed.to_fixed(6)])
  }

  unicode.format_table(rows, [:right; 3])
}
