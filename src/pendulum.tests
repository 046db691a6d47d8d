import ./helpers { chars_with }

// These values were worked out with another SHA-256. If they change, so does everyone's homework.
expect for_account("ada") == Pendulum { damping: 0.503833, rhythm: 0.666382 }
expect for_account("grace") == Pendulum { damping: 0.504420, rhythm: 0.668698 }
expect for_account("zoë") == Pendulum { damping: 0.496364, rhythm: 0.666378 }
expect for_account("Ada Lovelace") == Pendulum { damping: 0.499198, rhythm: 0.667058 }
expect for_account("李明") == Pendulum { damping: 0.499830, rhythm: 0.668394 }

expect for_account("maria.fernanda.de.la.cruz.y.bustamante.2027@physics.example.edu")
  == Pendulum { damping: 0.495546, rhythm: 0.665823 }

test "case, outer spaces and the way an accent is typed don't matter" {
  expect for_account(" ADA ") == for_account("ada")
  expect for_account("Zoe\u{308}") == for_account("zoë")
  expect for_account("zoe") != for_account("zoë")
}

test "a name that's pasted gets the same pendulum as when it's typed" {
  expect for_account(each("ada\u{200b}", "\u{feff}ada", "a\u{ad}da")) == for_account("ada")
  expect for_account(each("Ada\u{a0}Lovelace", "Ada  Lovelace")) == for_account("Ada Lovelace")
}

test "curly apostrophes, Turkish case and look-alike letters keep their own pendulums" {
  expect for_account("O’Brien") == Pendulum { damping: 0.500440, rhythm: 0.666416 }
  expect for_account("O'Brien") == Pendulum { damping: 0.503839, rhythm: 0.664537 }
  expect for_account("İpek") != for_account("ipek")
  expect for_account("Işık") != for_account("IŞIK")
  expect for_account("\u{430}da") != for_account("ada")  // This begins with a Cyrillic letter.
}

// Only a name with a barred character may be refused. Any other has to be the account `plain`.
fn expect_account(name: Str, plain: Account) {
  if names.from_argument(name) is :account(account) {
    expect for_account(account) == for_account(plain)
  } else {
    expect name.chars.any(c => helpers.is_barred(c))
  }
}

test "no invisible character changes an account, wherever it is" {
  plain: Account = "Zoe\u{308} Li"

  // These are the ends, in a word, and around the accent and the space.
  at = each(0, 1, 3, 5, 6, 8)
  for invisible in chars_with("Default_Ignorable_Code_Point") {
    expect_account("{plain[..at]}{invisible}{plain[at..]}", plain)
  }
}

test "any run of spaces, of any kind, is as good as one plain space" {
  between = each("", "\u{200b}")
  for first in chars_with("White_Space") {
    expect_account("Ada{first}Lovelace", "Ada Lovelace")
    for second in chars_with("White_Space") {
      gap = "{first}{between}{second}"
      expect_account("{gap}Ada{gap}Lovelace{gap}", "Ada Lovelace")
    }
  }
}

test "similar names in a large class all get different pendulums" {
  var seen = Set<Text>()
  for number in 0..300 { seen.add("{for_account("student{number}")}") }
  expect seen.size == 300
}
