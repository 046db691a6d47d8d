// Decides what's an account name, why anything else is refused, and which names are one account.
import system
import unicode
import ./visible

// An account name, as it's shown: the way it was typed, but without its direction marks.
pub type Account = Text where refusal(it) is none

// What someone wrote for a name. One that's refused is kept too, so that a warning can show it.
pub type Name = account(Account) | refused(shown: Text, Refusal)

pub fn Name.shown(self) -> Str {
  match self {
    :account(account) => account
    :refused(shown, _) => shown
  }
}

pub type Refusal = blank | not_utf8 | control(Char)

pub Refusal is Shown {
  fn text(self) -> LogLine {
    match self {
      :blank => "is blank"
      :not_utf8 => "isn't UTF-8 text"
      :control(c) => "has the control character U+{Int(c).hex(4).upper_ascii()}"
    }
  }
}

// Reads a name on the command line, which keeps its outer spaces.
pub fn from_argument(argument: Str) -> Name {
  // An argument's stray bytes arrive as made-up characters, which a message shouldn't name.
  typed = system.raw_name_bytes(argument).into_text() else return :refused(argument, :not_utf8)
  judge(without_direction_marks(typed))
}

// Reads a name in a roster or a sheet, which loses them.
pub fn from_cell(cell: Str) -> Name { judge(unicode.trim(without_direction_marks(cell))) }

fn judge(take shown: Text) -> Name {
  if refusal(shown) is some(reason) { :refused(shown, reason) } else { :account(shown) }
}

fn refusal(shown: Str) -> Refusal? {
  if visible.looks_blank(shown) { return :blank }
  :control(try shown.chars.first_where(c => c.is_unsafe_to_print()))
}

fn without_direction_marks(written: Str) -> Text {
  var kept = ""
  for c in written.chars {
    if not is_direction_mark(c) { kept.push_char(c) }
  }

  kept
}

// These come along with pasted text. Overrides and the like are refused, since they reorder a line.
fn is_direction_mark(c: Char) -> Bool { c is '\u{200e}' | '\u{200f}' | '\u{61c}' }

// Whether this may be dropped from around a quoted name. An invisible character that's refused in a
// name is refused there too.
pub fn is_padding(text: Str) -> Bool {
  visible.looks_blank(text)
    and text.chars.all(c => c.is_space() or is_direction_mark(c) or not c.is_unsafe_to_print())
}

// Two names belong to the same account if they have the same key. The key seeds the pendulum, so a
// change to it gives students new ones.
pub fn key(account: Account) -> Text { unicode.name_key(visible.as_seen(account)) }
