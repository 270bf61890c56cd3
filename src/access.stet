// Who may see whose results. Saved answers are private, and can only be read with a Reader from
// here. An export that only supervisors may call says so by taking `Staff`.
import calls
import server/backend { Tx, User }
import server/private_rows { Reader }
import ./roles { Role }

pub fn results_of(user: User, cashier_id: Str) -> Reader {
  claim succeeds == (cashier_id == user.id or user.role >= Role.supervisor.rank())
  claim if succeeds { result.owner == cashier_id }

  // Cashiers, whose rank is 0, see only their own results.
  claim if succeeds and user.role == 0 { result.owner == user.id }

  if cashier_id != user.id and user.role < Role.supervisor.rank() {
    fail calls.forbidden("You can only see your own results.")
  }

  private_rows.read_as(cashier_id)
}

// For a mutation, which only ever reads the results of whoever called it.
pub fn own_results(tx: Tx) -> Reader {
  claim result.owner == tx.user_id

  private_rows.read_as(tx.user_id)
}
