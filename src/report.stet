// The text that describes one student's pendulum.
import ./pendulum { Account }

pub fn heading(account: Account) -> Text {
  variant = pendulum.for_account(account)
  """
    Pendulum of {account}
      angle'' + {variant.damping} angle' + sin(angle) = push cos({variant.rhythm} t)

    """
}
