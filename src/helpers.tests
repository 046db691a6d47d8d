// The pendulums that several tests use, and lists of characters for those that try all of a kind.
import unicode
import ./pendulum { Pendulum }

// The pendulum of the account ada.
pub const ada = Pendulum { damping: 0.503833, rhythm: 0.666382 }

// The pendulum in chapter 12 of Taylor's Classical Mechanics.
pub const textbook = Pendulum { damping: 0.5, rhythm: 0.666667 }

// Returns every character that has a Unicode property.
pub fn chars_with(property: Str) -> List<Char> {
  ranges = unicode.property_ranges(property) else panic("Unicode has this property")
  var chars = List<Char>()
  for range in ranges.chunks(2) {
    for code in range[0]..=range[1] { chars.push(Char(u32(code))) }
  }

  chars
}

pub fn invisible_chars() -> List<Char> { chars_with("Default_Ignorable_Code_Point") }

pub const direction_marks: [Char] = ['\u{200e}', '\u{200f}', '\u{61c}']

// Whether a name may not have this character. They're spelled out, so that a change is noticed.
pub fn is_barred(c: Char) -> Bool {
  Int(c) is 0..=0x1f | 0x7f..=0x9f | 0x2028..=0x202e | 0x2066..=0x2069 | 0x10fe80..=0x10feff
}
