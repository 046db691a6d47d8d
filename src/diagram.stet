// Draws a sweep as a branching diagram, with a line for each push and the angle across the page.
import ./motions { Motion }
import ./report
import ./sweeps { Row }

// The number of columns in the plot. The axis needs room for its three labels.
pub type Width = Int where 24 <= it <= 1000, "must be from 24 to 1000"

// With the labels beside it, this fills a terminal of 80 columns.
pub const default_width = 51

// The axis is never shorter than this, so that rounding noise can't look like a branch.
const shortest_axis = 0.01

type Axis { low: F64, high: F64, width: Width }

fn Axis.fitting(rows: [Row], width: Width) -> Axis {
  angles = rows.flat_map(row => row.angles)
  low = angles.min_by(angle => angle) else panic("a sweep has a sample")
  high = angles.max_by(angle => angle) else panic("a sweep has a sample")
  margin = max(shortest_axis - (high - low), 0.0) / 2.0
  Axis { low: low - margin, high: high + margin, width }
}

fn Axis.column(self, angle: F64) -> Int {
  position = (angle - @low) / (@high - @low) * F64(@width - 1)
  position.round().to_int(0, @width - 1) else panic("the axis fits every sample")
}

fn Axis.labels(self) -> Text {
  middle = ((@low + @high) / 2.0).to_fixed(3)
  left = @low.to_fixed(3).pad_end(@width / 2 - middle.size / 2) + middle
  left + @high.to_fixed(3).pad_start(@width - left.size)
}

fn Axis.ruler(self) -> Text {
  "+{"-".repeat(@width / 2 - 1)}+{"-".repeat(@width - @width / 2 - 2)}+"
}

// A chaotic band is shaded by how many samples fall in each column.
table mark(motion: Motion, samples: Int) -> Str {
  _             | 0     => " "
  :repeating(_) | _     => "o"
  :undecided    | _     => "?"
  :chaotic      | 1..=4 => "."
  :chaotic      | 5..=9 => ":"
  :chaotic      | _     => "#"
}

fn plot(row: Row, axis: Axis) -> Text {
  var counts = List.filled(axis.width, 0)
  for angle in row.angles { counts[axis.column(angle)] += 1 }
  counts.map(count => mark(row.motion, count)).join("")
}

fn line(push: Str, picture: Str, verdict: Str, rate: Str, width: Width) -> Text {
  text = "{push.pad_end(7)}  {picture.pad_end(width)}  {verdict.pad_end(9)}  {rate.pad_start(6)}"
  "{text.trim_end()}\n"
}

const legend = """
  o repeating   . : # chaotic, from rare to frequent   ? undecided
  rate: nearby starts separate by a factor of e^rate with each push

  """

pub fn draw(rows: [Row], width: Width) -> Text {
  axis = Axis.fitting(rows, width)
  var text = line("", "angle after a push (rad)", "", "", width)
  text += line("", axis.labels(), "", "", width)
  text += line("push", axis.ruler(), "motion", "rate", width)
  for row in rows {
    verdict = report.verdict(row.motion)
    text += line("{row.push}", plot(row, axis), verdict, report.rate(row.rate), width)
  }

  "{text}\n{legend}"
}
