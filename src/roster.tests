import csv
import ./helpers
import ./pendulum

expect parse("grace\nAda Lovelace") == ["grace", "Ada Lovelace"]

// These two share a pendulum, and so their answers, but they're different accounts.
expect pendulum.for_account("student7970") == pendulum.for_account("student8614")
expect parse("student7970\nstudent8614") == ["student7970", "student8614"]

// This is how a spreadsheet on Windows may save it.
expect parse("\u{feff}grace\r\n\r\n  ada \r\n") == ["grace", "ada"]

// When such files are joined, each brings its own byte order mark.
expect parse("\u{feff}ada\r\n\u{feff}ada\r\n") fails :repeated(2, 1)
expect parse("\u{feff}ada\r\n\u{feff}\r\n") == ["ada"]

expect parse("ada\n\ngrace\nADA\n") fails :repeated(4, 1)
expect parse("ada\n\"Ada\"\n") fails :repeated(2, 1)
expect parse("ada\ngrace\t12\n") fails :not_a_name(2, :control('\t'))
expect parse("") fails :empty
expect parse(" \n\n") fails :empty

// A line that a roster may have, with the name that's read from it and who that is.
table Line     | written: Str        | listed: Str         | student: Str {
  ada          | "ada"               | "ada"               | "ada"
  ada_shouted  | " ADA\t"            | "ADA"               | "ada"
  ada_pasted   | "ada\u{200b}"       | "ada\u{200b}"       | "ada"
  zoe          | "zoë\r"             | "zoë"               | "zoë"
  zoe_in_two   | "Zoe\u{308}"        | "Zoe\u{308}"        | "zoë"
  zoe_plain    | "\u{a0}zoe"         | "zoe"               | "zoe"
  grace        | "Grace Hopper"      | "Grace Hopper"      | "grace"
  grace_pasted | "Grace\u{a0}Hopper" | "Grace\u{a0}Hopper" | "grace"
  king         | "King, \"Ada\""     | "King, \"Ada\""     | "king"
  empty        | ""                  | ""                  | ""
  spaces       | " \u{a0}"           | ""                  | ""
  invisible    | "\u{feff} \u{200b}" | ""                  | ""
}

test "a roster gives every name in order, or else its first repeat" (lines: List<Line>) {
  text = lines.map(line => line.written).join("\n")
  for at, line in lines {
    first = lines.find_where(other => other.student == line.student) else panic("it's in the list")
    if line.student != "" and first < at {
      expect parse(text) fails :repeated(at + 1, first + 1)
      return
    }
  }

  listed = lines.map(line => line.listed).filter(name => name != "")
  if listed.is_empty() {
    expect parse(text) fails :empty
  } else {
    expect parse(text).join("\n") == listed.join("\n")
  }
}

// Returns the names that are read, or the reason for refusing them.
fn outcome(text: Str) -> Text {
  parse(text).join("\n") catch problem { "refused: {problem}" }
}

table Padding | text: Str {
  nothing     | ""
  spaces      | " \u{a0}\t"
  invisible   | "\u{feff} \u{200b}"
}

test "putting any of a roster's names in quotes changes nothing" (
  lines: List<(Line, (Padding, Padding)?)>,
) {
  saved = lines.map(((line, around)) => {
    (before, after) = around else return Text(line.written)
    "{before.text}\"{line.written.replace("\"", "\"\"")}\"{after.text}"
  })

  expect outcome(saved.join("\r\n")) == outcome(lines.map(((line, _)) => line.written).join("\n"))
}

// Returns every text of up to `size` pieces.
fn texts_from(pieces: [Str], size: Int) -> List<Text> {
  if size == 0 { return [""] }
  var texts: List<Text> = [""]
  for rest in texts_from(pieces, size - 1) {
    for piece in pieces { texts.push("{piece}{rest}") }
  }

  texts
}

test "a line is what a CSV reader finds in it if that's one quoted cell, and otherwise itself" {
  for line in texts_from(["\"", "a", ",", " "], 7) {
    var name: Text = line.trim()
    if name.starts_with("\"") {
      var reader = csv.reader_with_blank_lines(line.trim(), ',')
      if (reader.next() catch _ { false }) and reader.row is [cell] { name = cell.trim() }
    }

    if name.is_empty() {
      expect parse(line) fails :empty
    } else {
      expect parse(line).join("\n") == name
    }
  }
}

// What's around the quotes is no way to slip in a character that's refused.
expect parse(each("\u{202e}\"ada\"", "\"ada\"\u{202e}", "\"a\u{202e}da\"")) fails :not_a_name(
  1,
  :control('\u{202e}'),
)

test "no invisible character costs a student their line, and direction marks aren't shown" {
  (before, after) = each(("", "Ada"), ("A", "da"), ("Ada", ""))
  for c in helpers.invisible_chars().filter(c => not helpers.is_barred(c)) {
    name: Text = "{before}{c}{after}"
    shown: Text = if helpers.direction_marks.has(c) { "Ada" } else { name }
    for line in [name, "\"{name}\"", "{c}\"{name}\" {c}"] {
      expect outcome("grace\n{line}") == "grace\n{shown}"
      expect parse("ada\n{line}") fails :repeated(2, 1)
    }
  }
}

// A direction mark doesn't shield the outer spaces that are inside it.
expect outcome(each("\u{200e} Ada \u{200f}", "\"Ada\t\u{61c}\"")) == "Ada"
