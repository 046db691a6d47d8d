import ./helpers { chars_with }

test "a name with nothing to see isn't an account" {
  for unseen in chars_with("Default_Ignorable_Code_Point") + chars_with("White_Space") {
    expect Account.of("{unseen}") is none and Account.of("{unseen} {unseen}") is none
  }
}

test "whatever can be seen in a name is part of the account" {
  expect key("ada lovelace") != key("adalovelace")
  for seen in chars_with(each("Letter", "Mark", "Number", "Punctuation", "Symbol")) {
    if unicode.is_default_ignorable(seen) { continue }
    expect key("a{seen}b") == unicode.name_key("a{seen}b")
  }
}

test "a blank name, or one that could garble the terminal, isn't an account" {
  expect Account.of(each("", "  ", "\u{a0}", "\u{200b}", "a\nb", "a\tb", "\u{1b}[2J")) is none
}

test "a name with no direction mark is kept as it's typed, and so is its pendulum" (
  account: Account,
) {
  expect from_argument(account) == :account(account)
}

test "just the barred characters get a name refused, and just the direction marks are dropped" {
  for code in 0..=0x10ffff {
    c = Char.of(u32(code)) else continue
    name: Text = "a{c}"
    if helpers.is_barred(c) {
      expect from_cell("{name}a") == :refused("{name}a", :control(c))

      // In an argument, these stand for bytes that aren't UTF-8.
      expect from_argument(name)
        == :refused(name, if code >= 0x10fe80 { :not_utf8 } else { :control(c) })
    } else {
      shown: Text = if helpers.direction_marks.has(c) { "a" } else { name }
      expect from_argument(name) == :account(shown)
    }
  }
}

test "a cell loses its outer spaces, but an argument keeps them" {
  expect from_cell("\u{200e} Ada\t") == :account("Ada")
  expect from_argument("\u{200e} Ada ") == :account(" Ada ")
  expect from_argument("Ada\t") == :refused("Ada\t", :control('\t'))
}

// This is how an argument arrives if it really has the character U+10FE80.
expect from_argument("a\u{10fef4}\u{10fe8f}\u{10feba}\u{10fe80}")
  is :refused(_, :control('\u{10fe80}'))
