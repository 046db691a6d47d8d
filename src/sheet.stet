// Reads the sheet of answers that a class hands in.
import csv
import system
import ./names { Account, Name }
import ./questions { Question }
import ./visible

pub type Problem =
  | not_utf8
  | not_csv(csv.ParseError)
  | no_account
  | no_question
  | repeated(heading: Text)
  | uneven(row: Int, cells: Int, headings: Int)

Problem is Shown {
  fn text(self) -> LogLine {
    match self {
      :not_utf8 => "the sheet isn't UTF-8 text"
      :not_csv(error) => "line {error.line} of the sheet isn't CSV: {error.kind.message()}"
      :no_account => "the sheet's first row has no account heading"
      :no_question => "the sheet's first row has no question, such as 1 -> 2 or chaos"
      :repeated(heading) => "the sheet has the heading {heading} twice"
      :uneven(row, cells, headings) =>
        "row {row} of the sheet should have {headings} cells, like the headings, but has {cells}"
    }
  }
}

// A part of an accepted sheet that isn't marked.
pub type Warning = ignored(Column) | stray(row: Int, Name)

pub Warning is Shown {
  fn text(self) -> LogLine {
    match self {
      :ignored(column) => {
        heading = system.unquoted_line(column.heading)
        "column {column.number} is ignored, since it isn't a question: {heading}"
      }
      :stray(row, name) => {
        hint: LogLine = match name {
          :account(_) | :refused(_, :blank) => ""
          :refused(_, refusal) => ", and {refusal}"
        }

        "row {row} is left out, since {name.shown()} isn't on the roster{hint}"
      }
    }
  }
}

pub data Sheet {
  questions: List<Question>,  // Those that were set, in their usual order.
  rows: List<Row>,            // Those that aren't blank.
  ignored: List<Column>,      // The columns that aren't read, unless their headings are blank.
}

// Columns are numbered from 1, and the heading is as it's written.
pub data Column { number: Int, heading: Text }

pub data Row {
  number: Int,  // As a spreadsheet shows it.
  name: Name,
  key: Text?,            // The key of the account that it names, or none if the name is refused.
  replies: List<Reply>,  // One for each of the sheet's questions.
}

pub data Reply { question: Question, cell: Text }

pub fn parse(text: Str) -> Sheet {
  var reader = csv.reader_with_blank_lines(text.trim_prefix("\u{feff}"), ',')
  if not read_row(edit reader) { fail Problem.no_account }
  columns = find_columns(reader.row)

  var rows = List<Row>()
  while read_row(edit reader) {
    if reader.row.all(cell => visible.looks_blank(cell)) { continue }
    rows.push(columns.pick(reader.row_number, reader.row))
  }

  questions = columns.questions.map(((question, _)) => question)
  Sheet { questions, rows, ignored: columns.ignored }
}

fn read_row(edit reader: csv.Reader) -> Bool {
  reader.next() catch error { fail Problem.not_csv(error) }
}

// Where the headings put the account and each question that was set.
type Columns { count: Int, account: Int, questions: List<(Question, Int)>, ignored: List<Column> }

fn find_columns(headings: [Text]) -> Columns {
  account = find_column(headings, "account") else fail Problem.no_account
  var questions = List<(Question, Int)>()
  for question in Question.all {
    if find_column(headings, question.heading) is some(column) {
      questions.push((question, column))
    }
  }

  if questions.is_empty() { fail Problem.no_question }

  var ignored = List<Column>()
  for at, heading in headings {
    is_read = at == account or questions.any(((_, column)) => column == at)
    if not is_read and not visible.looks_blank(heading) {
      ignored.push(Column { number: at + 1, heading })
    }
  }

  Columns { count: headings.size, account, questions, ignored }
}

fn find_column(headings: [Text], wanted: Str) -> Int? {
  keys = headings.map(heading => heading_key(heading))
  wanted_key = heading_key(wanted)
  if keys.count(key => key == wanted_key) > 1 { fail Problem.repeated(wanted) }
  keys.find(wanted_key)
}

fn heading_key(heading: Str) -> Text {
  var key = visible.as_seen(heading).replace(" ", "").lower_ascii()
  for arrow in ["→", "–>", "—>"] { key = key.replace(arrow, "->") }
  key
}

fn Columns.pick(self, number: Int, cells: [Text]) -> Row {
  if cells.size != @count { fail Problem.uneven(number, cells.size, @count) }

  name = names.from_cell(cells[@account])
  Row {
    number,
    key: if name is :account(account) { names.key(account) } else { none },
    name,
    replies: @questions.map(((question, column)) => Reply { question, cell: cells[column] }),
  }
}

// Returns what's in the student's last row, or blank cells if they have none.
pub fn Sheet.replies_of(self, account: Account) -> List<Reply> {
  claim if @handed_in_by(account).last() is some(replies) {
    result == replies
  } else {
    result == @questions.map(question => Reply { question, cell: "" })
  }

  key = names.key(account)
  if @rows.filter(row => row.key == key).last() is some(row) { return row.replies }
  @questions.map(question => Reply { question, cell: "" })
}

// What's in each of the rows that name this student, in order.
pub spec fn Sheet.handed_in_by(self, account: Account) -> [List<Reply>] {
  key = names.key(account)
  @rows.filter(row => row.key == key).map(row => row.replies)
}

// Returns the ignored columns, and then the rows that name nobody on the roster.
pub fn Sheet.warnings(self, accounts: [Account]) -> List<Warning> {
  var warnings = @ignored.map(column => Warning.ignored(column))
  keys = Set.of(accounts.map(account => names.key(account)))
  for row in @rows {
    is_listed = row.key is some(key) and keys.has(key)
    if not is_listed { warnings.push(:stray(row.number, row.name)) }
  }

  warnings
}
