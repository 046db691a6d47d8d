expect parse("grace\nAda Lovelace") == ["grace", "Ada Lovelace"]

// These two share a pendulum, and so their answers, but they're different accounts.
expect pendulum.for_account("student7970") == pendulum.for_account("student8614")
expect parse("student7970\nstudent8614") == ["student7970", "student8614"]

// This is how a spreadsheet on Windows may save it.
expect parse("\u{feff}grace\r\n\r\n  ada \r\n") == ["grace", "ada"]

// When such files are joined, each brings its own byte order mark.
expect parse("\u{feff}ada\r\n\u{feff}ada\r\n") fails :repeated(2, 1)
expect parse("\u{feff}ada\r\n\u{feff}\r\n") == ["ada"]

expect parse("ada\n\ngrace\nADA\n") fails :repeated(4, 1)
expect parse("ada\n\"Ada\"\n") fails :repeated(2, 1)
expect parse("ada\ngrace\t12\n") fails :not_a_name(2)
expect parse("") fails :empty
expect parse(" \n\n") fails :empty

// A line that a roster may have, with the name that's read from it and who that is.
table Line     | written: Str        | listed: Str         | student: Str {
  ada          | "ada"               | "ada"               | "ada"
  ada_shouted  | " ADA\t"            | "ADA"               | "ada"
  ada_pasted   | "ada\u{200b}"       | "ada\u{200b}"       | "ada"
  zoe          | "zoë\r"             | "zoë"               | "zoë"
  zoe_in_two   | "Zoe\u{308}"        | "Zoe\u{308}"        | "zoë"
  zoe_plain    | "\u{a0}zoe"         | "zoe"               | "zoe"
  grace        | "Grace Hopper"      | "Grace Hopper"      | "grace"
  grace_pasted | "Grace\u{a0}Hopper" | "Grace\u{a0}Hopper" | "grace"
  empty        | ""                  | ""                  | ""
  spaces       | " \u{a0}"           | ""                  | ""
  invisible    | "\u{feff} \u{200b}" | ""                  | ""
}

test "a roster gives every name in order, or else its first repeat" (lines: List<Line>) {
  text = lines.map(line => line.written).join("\n")
  for at, line in lines {
    first = lines.find_where(other => other.student == line.student) else panic("it's in the list")
    if line.student != "" and first < at {
      expect parse(text) fails :repeated(at + 1, first + 1)
      return
    }
  }

  names = lines.map(line => line.listed).filter(name => name != "")
  if names.is_empty() {
    expect parse(text) fails :empty
  } else {
    expect parse(text).join("\n") == names.join("\n")
  }
}
