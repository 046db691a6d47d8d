// Turns an account name into that student's pendulum.
//
// Students' results depend on every detail here. A change to the hash, the label or the ranges
// gives the whole class new pendulums.
import sha256
import ./names { Account }

// Parameters are exact decimals, so the printed pendulum is the one that's simulated.
pub type Parameter = Decimal(6)

// Within these ranges, every pendulum takes the same road to chaos, at slightly different pushes.
pub type Damping = Parameter where 0.495 <= it <= 0.505
pub type Rhythm = Parameter where 0.664 <= it <= 0.669

// angle'' + damping * angle' + sin(angle) = push * cos(rhythm * time)
pub data Pendulum { damping: Damping, rhythm: Rhythm }

pub fn for_account(account: Account) -> Pendulum uses nothing { for_key(names.key(account)) }

fn for_key(key: Str) -> Pendulum {
  digest = sha256.sha256("road-to-chaos:{key}")
  damping_seed = digest.be32(0) else panic("a digest has 32 bytes")
  rhythm_seed = digest.be32(4) else panic("a digest has 32 bytes")
  Pendulum {
    damping: Parameter.units(495_000 + Int(damping_seed) % 10_001),
    rhythm: Parameter.units(664_000 + Int(rhythm_seed) % 5_001),
  }
}

// SPEC.md's rule that one account always gets the same pendulum, however its name is typed.
pub proof fn same_account_same_pendulum(a: Account, b: Account) {
  require names.key(a) == names.key(b)

  claim for_account(a) == for_account(b)
}
