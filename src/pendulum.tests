import ./helpers { chars_with }

// These values were worked out with another SHA-256. If they change, so does everyone's homework.
expect for_account("ada") == Pendulum { damping: 0.503833, rhythm: 0.666382 }
expect for_account("grace") == Pendulum { damping: 0.504420, rhythm: 0.668698 }
expect for_account("zoë") == Pendulum { damping: 0.496364, rhythm: 0.666378 }
expect for_account("Ada Lovelace") == Pendulum { damping: 0.499198, rhythm: 0.667058 }
expect for_account("李明") == Pendulum { damping: 0.499830, rhythm: 0.668394 }

expect for_account("maria.fernanda.de.la.cruz.y.bustamante.2027@physics.example.edu")
  == Pendulum { damping: 0.495546, rhythm: 0.665823 }

test "case, outer spaces and the way an accent is typed don't matter" {
  expect for_account(" ADA ") == for_account("ada")
  expect for_account("Zoe\u{308}") == for_account("zoë")
  expect for_account("zoe") != for_account("zoë")
}

test "a name that's pasted gets the same pendulum as when it's typed" {
  expect for_account(each("ada\u{200b}", "\u{feff}ada", "a\u{ad}da")) == for_account("ada")
  expect for_account(each("Ada\u{a0}Lovelace", "Ada  Lovelace")) == for_account("Ada Lovelace")
}

test "curly apostrophes, Turkish case and look-alike letters keep their own pendulums" {
  expect for_account("O’Brien") == Pendulum { damping: 0.500440, rhythm: 0.666416 }
  expect for_account("O'Brien") == Pendulum { damping: 0.503839, rhythm: 0.664537 }
  expect for_account("İpek") != for_account("ipek")
  expect for_account("Işık") != for_account("IŞIK")
  expect for_account("\u{430}da") != for_account("ada")  // This begins with a Cyrillic letter.
}

// Only a name with a barred character may be refused. Any other has to be the account `plain`.
fn expect_account(name: Str, plain: Account) {
  if account_named(name) is some(account) {
    expect for_account(account) == for_account(plain)
  } else {
    expect name.chars.any(c => helpers.is_barred(c))
  }
}

test "no invisible character changes an account, wherever it is" {
  plain: Account = "Zoe\u{308} Li"

  // These are the ends, in a word, and around the accent and the space.
  at = each(0, 1, 3, 5, 6, 8)
  for invisible in chars_with("Default_Ignorable_Code_Point") {
    expect_account("{plain[..at]}{invisible}{plain[at..]}", plain)
  }
}

test "any run of spaces, of any kind, is as good as one plain space" {
  between = each("", "\u{200b}")
  for first in chars_with("White_Space") {
    expect_account("Ada{first}Lovelace", "Ada Lovelace")
    for second in chars_with("White_Space") {
      gap = "{first}{between}{second}"
      expect_account("{gap}Ada{gap}Lovelace{gap}", "Ada Lovelace")
    }
  }
}

test "a name with nothing to see isn't an account" {
  for unseen in chars_with("Default_Ignorable_Code_Point") + chars_with("White_Space") {
    expect not is_account("{unseen}") and not is_account("{unseen} {unseen}")
  }
}

test "whatever can be seen in a name is part of the account" {
  expect account_key("ada lovelace") != account_key("adalovelace")
  for seen in chars_with(each("Letter", "Mark", "Number", "Punctuation", "Symbol")) {
    if unicode.is_default_ignorable(seen) { continue }
    expect account_key("a{seen}b") == unicode.name_key("a{seen}b")
  }
}

test "a blank name, or one that could garble the terminal, isn't an account" {
  expect not is_account(each("", "  ", "\u{a0}", "\u{200b}", "a\nb", "a\tb", "\u{1b}[2J"))
}

test "a name with no direction mark is kept as it's typed, and so is its pendulum" (
  account: Account,
) {
  expect account_named(account) == account
}

test "just the barred characters get a name refused, and just the direction marks are dropped" {
  for code in 0..=0x10ffff {
    c = Char.of(u32(code)) else continue
    name: Text = "a{c}"
    if helpers.is_barred(c) {
      expect account_named(name) is none and refusal(name) == :control(c)
    } else {
      expect account_named(name) == if helpers.direction_marks.has(c) { "a" } else { name }
      expect refusal(name) is none
    }
  }
}

test "similar names in a large class all get different pendulums" {
  var seen = Set<Text>()
  for number in 0..300 { seen.add("{for_account("student{number}")}") }
  expect seen.size == 300
}
