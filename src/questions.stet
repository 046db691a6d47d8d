// The questions that a class can be set, and the form of their answers.
import unicode
import ./cycles { Period }
import ./motions { Motion }
import ./swing { Push, Strength }
import ./visible

// The answer table has a column for each of these. Period 16 lasts for only about a dozen pushes
// that can be written, which is too few to say much about where it ends.
pub table Question | heading: Str | doubling_from: Period? {
  one_to_two       | "1 -> 2"     | 1
  two_to_four      | "2 -> 4"     | 2
  four_to_eight    | "4 -> 8"     | 4
  eight_to_sixteen | "8 -> 16"    | 8
  chaos            | "chaos"      | none
}

// Returns the verdict that each push of an answer needs.
pub fn Question.needed(self) -> List<Motion> {
  period = @doubling_from else return [:chaotic]
  [:repeating(period), :repeating(2 * period)]
}

// Returns an answer's pushes, or none if it isn't in the form that this question takes.
pub fn Question.read(self, cell: Str) -> List<Push>? {
  claim if result is some(pushes) {
    if self is :chaos { pushes.size == 1 } else { pushes is [low, high] and low < high }
  }

  seen = visible.as_seen(cell)
  if self is :chaos { return [try read_push(seen)] }

  // It's the last hyphen that joins the pushes, since the first push may be written -0.
  halves = if seen.contains("–") { seen.cut_text("–") } else { seen.cut_last('-') }
  (first, some(second)) = halves else return none
  (low, high) = (try read_push(first), try read_push(second))
  if low < high { [low, high] } else { none }
}

fn read_push(written: Str) -> Push? {
  if written.has('e') or written.has('E') { return none }
  Push.of(try Strength.read(unicode.trim(written)))
}
