// These values were worked out with another SHA-256. If they change, so does everyone's homework.
expect for_account("ada") == Pendulum { damping: 0.503833, rhythm: 0.666382 }
expect for_account("grace") == Pendulum { damping: 0.504420, rhythm: 0.668698 }
expect for_account("zoë") == Pendulum { damping: 0.496364, rhythm: 0.666378 }
expect for_account("Ada Lovelace") == Pendulum { damping: 0.499198, rhythm: 0.667058 }
expect for_account("李明") == Pendulum { damping: 0.499830, rhythm: 0.668394 }

expect for_account("maria.fernanda.de.la.cruz.y.bustamante.2027@physics.example.edu")
  == Pendulum { damping: 0.495546, rhythm: 0.665823 }

test "case, outer spaces and the way an accent is typed don't matter" {
  expect for_account(" ADA ") == for_account("ada")
  expect for_account("Zoe\u{308}") == for_account("zoë")
  expect for_account("zoe") != for_account("zoë")
}

test "a name that's pasted gets the same pendulum as when it's typed" {
  expect for_account(each("ada\u{200b}", "\u{feff}ada", "a\u{ad}da")) == for_account("ada")
  expect for_account(each("Ada\u{a0}Lovelace", "Ada  Lovelace")) == for_account("Ada Lovelace")
}

test "a blank name, or one that could garble the terminal, isn't an account" {
  expect not is_account(each("", "  ", "\u{a0}", "\u{200b}", "a\nb", "a\tb", "\u{1b}[2J"))
}

test "similar names in a large class all get different pendulums" {
  var seen = Set<Text>()
  for number in 0..300 { seen.add("{for_account("student{number}")}") }
  expect seen.size == 300
}
