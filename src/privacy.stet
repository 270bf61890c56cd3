// Proves that what a cashier is sent, even a refusal, doesn't depend on anyone else's answers. Each
// function makes a call, adds, changes or removes another person's answer, and makes it again.
// Nothing calls this code. Add to it when you add an export that reads the answers.
part proofs/privacy

import server/backend { Now, Tx, User }
import server/private_rows { Private }
import ../share/item { Code }
import ./drill { Prompt }
import ./progress
import ./roles { Role }
import ./state { Answer, PromptKey, State }

// `row` is none to remove the answer.
pub data Secret { key: PromptKey, row: Private<Answer>? }

fn Secret.put_in(self, edit db: State) {
  if @row is some(stored) { db.answers.put(@key, stored) } else { db.answers.remove(@key) }
}

type Sent<T, E> = replied(T) | refused(E)

fn sent<T, E>(call: fn() -> T fails E) -> Sent<T, E> {
  :replied(call() catch refusal { return :refused(refusal) })
}

pub fn practice_hides(edit db: State, user: User, now: Now, secret: Secret) -> ProofOnly<Bool>
    fails nothing {
  claim result

  if secret.key.0 == user.id { return proof_only(true) }
  before = sent(() => drill.current(user, db, now))
  secret.put_in(edit db)
  proof same_results(old db, db, private_rows.read_as(user.id))
  after = sent(() => drill.current(user, db, now))
  proof_only(identical(before, after))
}

pub fn progress_hides(edit db: State, user: User, now: Now, secret: Secret) -> ProofOnly<Bool>
    fails nothing {
  claim result

  if secret.key.0 == user.id { return proof_only(true) }
  before = sent(() => progress.mine(user, db, now))
  secret.put_in(edit db)
  proof same_results(old db, db, private_rows.read_as(user.id))
  after = sent(() => progress.mine(user, db, now))
  proof_only(identical(before, after))
}

// Only this one depends on the caller's role, since a supervisor may ask for anyone's results.
pub fn asking_by_id_hides(
  edit db: State,
  user: User,
  now: Now,
  id: Text,
  secret: Secret,
) -> ProofOnly<Bool> fails nothing {
  claim result

  if secret.key.0 == user.id or user.role != Role.cashier.rank() { return proof_only(true) }
  before = sent(() => progress.of_cashier(user, db, now, id))
  secret.put_in(edit db)
  proof same_results(old db, db, private_rows.read_as(user.id))
  after = sent(() => progress.of_cashier(user, db, now, id))
  proof_only(identical(before, after))
}

pub fn answering_hides(
  db: State,
  edit tx: Tx,
  prompt: Prompt,
  typed: Code?,
  secret: Secret,
) -> ProofOnly<Bool> fails nothing {
  claim result

  if secret.key.0 == tx.user_id { return proof_only(true) }
  var without = copy db, with_secret = copy db

  // allow(lost-edit): only the replies are compared.
  secret.put_in(edit with_secret)
  proof same_results(without, with_secret, private_rows.read_as(tx.user_id))

  // allow(lost-edit): only the replies are compared.
  before = sent(() => drill.answer(edit without, edit tx, prompt, typed))
  after = sent(() => drill.answer(edit with_secret, edit tx, prompt, typed))
  proof_only(identical(before, after))
}
