// Reads a class's roster, which has an account name on each line.
import unicode
import ./pendulum { Account }

pub type Problem = not_utf8 | not_a_name(line: Int) | repeated(line: Int, first_line: Int) | empty

Problem is Shown {
  fn text(self) -> LogLine {
    match self {
      :not_utf8 => "the roster isn't UTF-8 text"
      :not_a_name(line) => "line {line} of the roster has a tab or another control character"
      :repeated(line, first_line) =>
        "lines {first_line} and {line} of the roster are the same account"
      :empty => "the roster has no account names"
    }
  }
}

// A repeated account is refused, since it may be two students who would share a pendulum.
pub fn parse(text: Str) -> List<Account> {
  // A roster that's accepted has a student, and no account twice.
  claim if succeeds { result.size > 0 and has_no_repeats(result) }

  var accounts = List<Account>(), first_lines = Map<Text, Int>()
  for index, written in text.lines() {
    invariant every account in accounts { first_lines.has(pendulum.account_key(account)) }
    invariant every _, first_line in first_lines { first_line <= index }

    line = index + 1
    name = unicode.trim(written)
    if pendulum.looks_blank(name) { continue }
    account = Account.of(name) else fail Problem.not_a_name(line)
    first_line = first_lines.get_or_insert(pendulum.account_key(account), line)
    if first_line != line { fail Problem.repeated(line, first_line) }
    accounts.push(account)
  }

  if accounts.is_empty() { fail Problem.empty }
  accounts
}

spec fn has_no_repeats(accounts: [Account]) -> Bool {
  every j in 0..accounts.size {
    every i in 0..j {
      pendulum.account_key(accounts[i]) != pendulum.account_key(accounts[j])
    }
  }
}
