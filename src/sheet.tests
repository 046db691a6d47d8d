import ./helpers

fn cells_of(sheet: Sheet, account: Account) -> List<Text> {
  replies = sheet.replies_of(account)
  expect replies.map(reply => reply.question) == sheet.questions
  replies.map(reply => reply.cell)
}

test "headings are found in any order, case and spacing, and other columns are ignored" {
  sheet =
    parse("Note,CHAOS\u{200b},8 - > 16,, Acc ount,Note,1\u{a0}->2,16 -> 32\na,b,c,d,ada,e,f,g")
  expect sheet.questions == [:one_to_two, :eight_to_sixteen, :chaos]
  expect cells_of(sheet, "ada") == ["f", "c", "b"]
}

test "a sheet may have a byte order mark, CR LF and quoted cells" {
  sheet = parse("\u{feff}\"account\",chaos\r\n\"Lovelace, Ada\",\"a \"\"b\"\"\r\nc\"\r\nbo,1\r\n")
  expect cells_of(sheet, "Lovelace, Ada") == ["a \"b\"\r\nc"]
  expect sheet.rows.map(row => row.number) == [2, 3]
}

test "a student's last row counts, even where it's blank" {
  sheet = parse("account,1->2,chaos\nada,a,b\ngrace,c,d\nADA,,e\n")
  expect cells_of(sheet, "ada") == ["", "e"]
  expect cells_of(sheet, "grace") == ["c", "d"]
  expect cells_of(sheet, "alan") == ["", ""]
}

expect parse("account,chaos") == Sheet { questions: [:chaos], rows: [], ignored: [] }

expect parse(each("", "name,chaos\n", "\naccount,chaos\n", "account;chaos\n")) fails :no_account
expect parse("account,1 -> 3\nada,1\n") fails :no_question
expect parse("account,chaos,Account\n") fails :repeated("account")
expect parse("2->4,account,2 -> 4\n") fails :repeated("2 -> 4")
expect parse("account,1 → 2,1 -> 2\n") fails :repeated("1 -> 2")
expect parse("account,1 → 2,chaos\n").questions == [:one_to_two, :chaos]

expect parse("account,chaos\n\nada\n") fails :uneven(3, 1, 2)
expect parse("account,chaos\nada,1,096\n") fails :uneven(2, 3, 2)
expect parse("account,chaos\nada,1.09,\n") fails :uneven(2, 3, 2)

test "a sheet that isn't CSV is refused" {
  row = each("ada,\"1.09", "ada,1.09\"", "ada,\"1\".09", "ada,1.09\rgrace,1.09")
  expect parse("account,chaos\n{row}\n") fails :not_csv(_)
}

test "a doubling's heading may have any of the arrows, however it's spaced" {
  question = each(Question.all)
  period = question.doubling_from else return
  for arrow in ["->", "→", "–>", "—>", "— >", "→\u{fe0e}"] {
    for gap in ["", " ", "\u{a0}\u{200b}"] {
      heading = "{period}{gap}{arrow}{gap}{2 * period}"
      expect parse("account,{heading}") == Sheet { questions: [question], rows: [], ignored: [] }
      expect parse("{question.heading},account,{heading}") fails :repeated(question.heading)
    }
  }
}

// A heading that a sheet may have, and the question that it sets.
table Heading | written: Str      | sets: Question? {
  hyphen      | "1 -> 2"          | :one_to_two
  arrow       | "2 → 4"           | :two_to_four
  en_dash     | "4–>8"            | :four_to_eight
  em_dash     | " 8 —> 16"        | :eight_to_sixteen
  time        | "Time"            | none
  misspelled  | "caos"            | none
  other_arrow | "1 ⇒ 2"           | none
  no_head     | "1 – 2"           | none
  not_asked   | "16 → 32"         | none
  empty       | ""                | none
  invisible   | " \u{a0}\u{200b}" | none
}

test "each column is read, is listed as ignored, or has a blank heading" (
  headings: List<Heading>,
  account_last: Bool,
) {
  others = ["chaos"] + headings.map(heading => Text(heading.written))
  written = if account_last { others + ["account"] } else { ["account"] + others }

  // Each of ada's cells repeats its heading, to show which column it came from.
  first_row = written.join(",")
  text = "{first_row}\n{first_row.replace("account", "ada")}"
  set = headings.filter_map(heading => heading.sets)
  if Set.of(set).size < set.size {
    expect parse(text) fails :repeated(_)
    return
  }

  sheet = parse(text)
  replies = sheet.replies_of("ada")
  expect replies.size == set.size + 1

  var ignored = List<Column>()
  for i, heading in headings {
    if heading.sets is some(question) {
      expect replies.has(Reply { question, cell: heading.written })
    } else if heading is not :empty | :invisible {
      ignored.push(Column {
        number: i + if account_last { 2 } else { 3 },
        heading: heading.written,
      })
    }
  }

  expect sheet.ignored == ignored
}

// A row that a sheet may have, and whose it is. Its chaos cell is put in place of the #.
table Line     | written: Str                      | student: Str {
  ada          | "9:00,ada,#"                      | "ada"
  ada_shouted  | ",\" ADA\t\n\",#"                 | "ada"
  ada_pasted   | "\"9:00,\nlate\",a\u{200b}da,#"   | "ada"
  zoe_in_two   | ",Zoe\u{308},#"                   | "zoë"
  grace_pasted | ",grace\u{a0} hopper,#"           | "Grace Hopper"
  zoe_plain    | ",zoe,#"                          | "nobody"
  grace_tabbed | ",Grace\tHopper,#"                | "nobody"
  nameless     | ",,#"                             | "nobody"
  only_a_time  | "9:00,,"                          | "nobody"
  empty        | ""                                | ""
  short_blank  | ","                               | ""
  long_blank   | " ,\"\",\u{a0}\u{200b},\"\n\",\t" | ""
}

test "each row goes to its student, is a stray, or is skipped" (lines: List<Line>, is_crlf: Bool) {
  var text = "time,account,chaos"
  for i, line in lines {
    text.add(if is_crlf { "\r\n" } else { "\n" })
    text.add(line.written.replace("#", "{i}"))
  }

  sheet = parse(text)
  class: List<Account> = ["ada", "zoë", "Grace Hopper", "alan"]
  for account in class {
    last = lines.find_last_where(line => line.student == account)
    expect cells_of(sheet, account) == [last.map(i => "{i}") else ""]
  }

  var strays = List<Int>()
  for i, line in lines {
    if line.student == "nobody" { strays.push(i + 2) }
  }

  warned = sheet.warnings(class).filter_map(warning => {
    :stray(row, _) = warning else return none
    row
  })

  expect warned == strays
}

test "columns are warned of before rows, and only a control character gets a hint" {
  sheet = parse("account,chaos,My\tnotes\nAl B,1,\nada,1,\n\u{202e},1,\na\tb,1,\n")
  expect sheet.warnings(["ada"]).map(warning => "{warning}") == [
    "column 3 is ignored, since it isn't a question: My\tnotes",
    `row 2 is left out, since "Al B" isn't on the roster`,
    `row 4 is left out, since "\xe2\x80\xae" isn't on the roster`,
    `row 5 is left out, since "a\x09b" isn't on the roster, and has the control character U+0009`,
  ]
}

test "no invisible character costs a student their row, unless it's barred from names" {
  (before, after) = each(("", "Ada"), ("A", "da"), ("Ada ", ""))
  for c in helpers.invisible_chars() {
    sheet = parse("account,chaos\nada,first\n{before}{c}{after},last\n")
    expect cells_of(sheet, "ada") == [if helpers.is_barred(c) { "first" } else { "last" }]
    if helpers.direction_marks.has(c) { expect sheet.rows[1].name == :account("Ada") }
  }
}

test "any text below the headings is read or refused, without a panic" (text: Text) {
  sheet = parse("account,chaos\n{text}") catch _ { return }
  expect sheet.rows.all(row => row.replies.size == 1)
}
