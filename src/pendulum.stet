// Turns an account name into that student's pendulum.
//
// Students' results depend on every detail here. A change to the hash, the label or the ranges
// gives the whole class new pendulums.
import sha256
import unicode
import ./visible

// An account name, as it's shown: the way it was typed, but without its direction marks.
pub type Account = Text where is_account(it)

fn is_account(name: Str) -> Bool {
  not visible.looks_blank(name) and not name.chars.any(c => c.is_unsafe_to_print())
}

// Returns none if the name is refused, and `refusal` then says why.
pub fn account_named(name: Str) -> Account? { Account.of(without_direction_marks(name)) }

pub fn without_direction_marks(name: Str) -> Text {
  var kept = ""
  for c in name.chars {
    if not is_direction_mark(c) { kept.push_char(c) }
  }

  kept
}

// These come along with pasted text. Overrides and the like are refused, since they reorder a line.
fn is_direction_mark(c: Char) -> Bool { c is '\u{200e}' | '\u{200f}' | '\u{61c}' }

pub fn is_refused(c: Char) -> Bool { c.is_unsafe_to_print() and not is_direction_mark(c) }

pub type Refusal = blank | control(Char)

pub Refusal is Shown {
  fn text(self) -> LogLine {
    match self {
      :blank => "is blank"
      :control(c) => "has the control character U+{Int(c).hex(4).upper_ascii()}"
    }
  }
}

pub fn refusal(name: Str) -> Refusal? {
  if visible.looks_blank(name) { return :blank }
  :control(try name.chars.first_where(c => is_refused(c)))
}

// Two names belong to the same account if they have the same key.
pub fn account_key(account: Account) -> Text { unicode.name_key(visible.as_seen(account)) }

// Parameters are exact decimals, so the printed pendulum is the one that's simulated.
pub type Parameter = Decimal(6)

// Within these ranges, every pendulum takes the same road to chaos, at slightly different pushes.
pub type Damping = Parameter where 0.495 <= it <= 0.505
pub type Rhythm = Parameter where 0.664 <= it <= 0.669

// angle'' + damping * angle' + sin(angle) = push * cos(rhythm * time)
pub data Pendulum { damping: Damping, rhythm: Rhythm }

pub fn for_account(account: Account) -> Pendulum uses nothing { for_key(account_key(account)) }

fn for_key(key: Str) -> Pendulum {
  digest = sha256.sha256("road-to-chaos:{key}")
  damping_seed = digest.be32(0) else panic("a digest has 32 bytes")
  rhythm_seed = digest.be32(4) else panic("a digest has 32 bytes")
  Pendulum {
    damping: Parameter.units(495_000 + Int(damping_seed) % 10_001),
    rhythm: Parameter.units(664_000 + Int(rhythm_seed) % 5_001),
  }
}

// One account always gets the same pendulum, however its name is typed.
pub proof fn same_account_same_pendulum(a: Account, b: Account) {
  require account_key(a) == account_key(b)

  claim for_account(a) == for_account(b)
}
