// Reads a class's roster, which has an account name on each line.
import ./names { Account, Refusal }

pub type Problem =
  | not_utf8
  | not_a_name(line: Int, Refusal)
  | repeated(line: Int, first_line: Int)
  | empty

Problem is Shown {
  fn text(self) -> LogLine {
    match self {
      :not_utf8 => "the roster isn't UTF-8 text"
      :not_a_name(line, refusal) => "line {line} of the roster {refusal}"
      :repeated(line, first_line) =>
        "lines {first_line} and {line} of the roster are the same account"
      :empty => "the roster has no account names"
    }
  }
}

// A repeated account is refused, since it may be two students who would share a pendulum.
pub fn parse(text: Str) -> List<Account> {
  // A roster that's accepted has a student, and no account twice.
  claim if succeeds { result.size > 0 and has_no_repeats(result) }

  var accounts = List<Account>(), first_lines = Map<Text, Int>()
  for index, written in text.lines() {
    invariant every account in accounts { first_lines.has(names.key(account)) }
    invariant every _, first_line in first_lines { first_line <= index }

    line = index + 1
    account = match names.from_cell(quoted_cell(written) else written) {
      :account(named) => named
      :refused(_, :blank) => continue
      :refused(_, refusal) => fail Problem.not_a_name(line, refusal)
    }

    first_line = first_lines.get_or_insert(names.key(account), line)
    if first_line != line { fail Problem.repeated(line, first_line) }
    accounts.push(account)
  }

  if accounts.is_empty() { fail Problem.empty }
  accounts
}

// Returns what's inside the quotes, or none unless the line is one whole quoted cell.
fn quoted_cell(line: Str) -> Text? {
  (before, some(rest)) = line.cut('"') else return none
  (inside, some(after)) = rest.cut_last('"') else return none
  if not names.is_padding(before) or not names.is_padding(after) { return none }
  if inside.replace(`""`, "").has('"') { return none }
  inside.replace(`""`, `"`)
}

spec fn has_no_repeats(accounts: [Account]) -> Bool {
  every j in 0..accounts.size {
    every i in 0..j { names.key(accounts[i]) != names.key(accounts[j]) }
  }
}
