// The drill: what a cashier is asked, and what comes of their answer.
part proofs/drill

import calls
import server/backend { Now, Tx, User }
import server/private_rows { Private }
import ../share/item { Code }
import ./access
import ./learning { Card, Coverage, Outcome, Retention }
import ./meaning
import ./results
import ./state { Answer, State }

// Each cashier's prompts are numbered from 1, and each number takes one answer.
pub data Prompt {
  number: Size,
  item_id: Text,
  name: Text,
  is_check: Bool = false,
  until: Moment? = none,  // when the next check falls due, which may put another item first
}

pub data Unlearned { key id: Text, name: Text, weekly_sales: Int, streak: Int }
pub data ReceiptLine { key number: Size, name: Text, outcome: Outcome }

// This has no codes in it, since they would give the answers away.
pub data Drill {
  prompt: Prompt?,  // This is none while the produce list is empty.
  coverage: Coverage,
  retention: Retention,
  to_learn: List<Unlearned>,
  receipt: List<ReceiptLine>,
}

// `is_repeat` says that the prompt already had an answer, which is the one that's described.
pub data Feedback { name: Text, code: Text, typed: Text?, outcome: Outcome, is_repeat: Bool }

const lines_shown = 5

// The prompt has the cashier's next number, and names an item of today's that may be asked next.
spec fn is_next(db: State, cashier: Str, prompt: Prompt, now: Moment) -> Bool {
  prompt.number == meaning.answer_count(db, cashier) + 1
    and meaning.listed_as(db, prompt.item_id) is some(item)
    and prompt.name == item.name
    and meaning.may_be_asked(db, cashier, item, now)
}

spec fn is_for(prompt: Prompt, shown: Drill) -> Bool {
  shown.prompt is some(it)
    and (it.number, it.item_id, it.name) == (prompt.number, prompt.item_id, prompt.name)
}

export query current(user: User, db: State, now: Now) -> Drill {
  claim succeeds and meaning.is_coverage_of(db, user.id, result.coverage)
  claim succeeds and (result.prompt is none) == (db.items.size() == 0)
  claim succeeds and meaning.is_retention_of(db, user.id, now, result.retention)
  claim if succeeds and result.prompt is some(prompt) {
    is_next(db, user.id, prompt, now)
      and meaning.listed_as(db, prompt.item_id) is some(item)
      and prompt.is_check == meaning.is_due(db, user.id, item, now)
  }

  reader = access.results_of(user, user.id)
  cards = results.cards(db, reader)
  answered = results.answered(db, reader)
  proof chooses_what_is_next(db, user.id, cards, answered, now)
  proof results.retains_the_list(db, user.id, cards, now)
  var unknown = cards.filter(card => not card.is_known())
  unknown.truncate(lines_shown)
  Drill {
    prompt: learning.next_card(cards, answered, now)
      .map(next => prompt_for(cards, next, answered, now)),
    coverage: learning.coverage(cards),
    retention: learning.retention(cards, now),
    to_learn: unknown.map(unlearned),
    receipt: results.latest(db, reader, lines_shown).map(receipt_line),
  }
}

// `typed` is none for "I don't know".
export mutation answer(edit db: State, edit tx: Tx, prompt: Prompt, typed: Code?) -> Feedback {
  spec cashier = (old tx).user_id
  spec now = (old tx).now
  spec key = (cashier, prompt.number)
  spec is_first = (old db.answers).row(key) is none

  // Submitting one prompt twice counts once, and the first answer stands.
  claim db.answers.differs_only_at(old db.answers, key)
  claim if fails or not is_first { identical(db.answers, old db.answers) }
  claim if not is_first { succeeds }

  // Nothing but the answers changes, so none is copied to where another cashier could read it.
  claim identical(db, State { ..old db, answers: db.answers })

  // A first answer is accepted if the practice screen was given its prompt, however long ago.
  claim every user: User {
    every then: Now {
      if user.id == cashier and then <= now and current(user, old db, then) returns shown {
        if shown.prompt == some(prompt) { succeeds }
      }
    }
  }

  // It's accepted only for the item that's next now, or that was just before its `until`.
  claim every user: User {
    every then: Now {
      if is_first
          and user.id == cashier
          and then == last_moment(prompt, now)
          and current(user, old db, now) returns latest
          and current(user, old db, then) returns earlier {
        succeeds == (is_for(prompt, latest) or is_for(prompt, earlier))
      }
    }
  }

  // It's saved as it was typed, against the item that was next.
  claim if succeeds and is_first {
    (is_next(old db, cashier, prompt, now)
        or is_next(old db, cashier, prompt, last_moment(prompt, now)))
      and meaning.listed_as(old db, prompt.item_id) is some(item)
      and meaning.saved_answer(db, cashier, prompt.number) is some(saved)
      and (saved.item_id, saved.name, saved.code) == (item.id, item.name, item.code)
      and saved.typed == typed
      and meaning.is_outcome_of(old db, item, typed, saved.outcome)
      and saved.at == now
      and (saved.outcome is :remembered) == meaning.passes_check(old db, cashier, item, typed, now)
  }

  // The cashier is told about the answer that counts.
  claim if succeeds {
    meaning.saved_answer(db, cashier, prompt.number) is some(saved)
      and result.name == saved.name
      and result.code == saved.code
      and result.typed == saved.typed
      and result.outcome == saved.outcome
      and result.is_repeat == not is_first
  }

  reader = access.own_results(tx)
  if results.answer_to(db, reader, prompt.number) is some(first) {
    return feedback(first, is_repeat: true)
  }

  cards = results.cards(db, reader)
  answered = results.answered(db, reader)
  proof chooses_what_is_next(db, cashier, cards, answered, tx.now)
  proof chooses_what_is_next(db, cashier, cards, answered, last_moment(prompt, tx.now))
  proof outlasts_checks(cards, answered, prompt, tx.now)
  next = check_is_next(cards, answered, prompt, tx.now)
  proof judges_by_todays_list(db, cards, cards[next], typed, tx.now)
  proof judges_checks(db, cashier, cards, cards[next], typed, tx.now)
  item = cards[next].item
  prove meaning.listed_as(db, prompt.item_id) == some(item)
  prove is_next(db, cashier, prompt, now) or is_next(db, cashier, prompt, last_moment(prompt, now))
  saved = Answer {
    item_id: item.id,
    name: item.name,
    code: item.code,
    typed,
    outcome: learning.judge(cards, cards[next], typed, tx.now),
    at: tx.now,
  }

  db.answers.insert((tx.user_id, prompt.number), Private(tx.user_id, saved))
  feedback(saved, is_repeat: false)
}

// Returns the position of the prompt's card. The server chooses what's asked, so nobody can pick
// their own prompts, or be marked on an item that has been renamed since they read it.
fn check_is_next(cards: [Card], answered: Size, prompt: Prompt, now: Moment) -> Size {
  spec latest = position_at(cards, answered, prompt, now)
  spec earlier = position_at(cards, answered, prompt, last_moment(prompt, now))
  claim succeeds == (prompt.number == answered + 1 and (latest is not none or earlier is not none))
  claim if succeeds { latest == some(result) or earlier == some(result) }

  if prompt.number == answered + 1 {
    if position_at(cards, answered, prompt, now) is some(next) { return next }
    if position_at(cards, answered, prompt, last_moment(prompt, now)) is some(next) { return next }
  }

  fail calls.invalid("The produce list has just changed, so that answer wasn't counted.")
    .with_code("not_due")
}

// Returns none unless the prompt's item is the one to ask at that time.
fn position_at(cards: [Card], answered: Size, prompt: Prompt, at: Moment) -> Size? {
  next = try learning.next_card(cards, answered, at)
  item = cards[next].item
  if item.id == prompt.item_id and item.name == prompt.name { next } else { none }
}

// A prompt still counts once a check has fallen due, so it's judged as things stood just before.
// A forged `until` can only put off the cashier's own checks.
fn last_moment(prompt: Prompt, now: Moment) -> Moment {
  if prompt.until is some(until) and until <= now { until - 1us } else { now }
}

fn prompt_for(cards: [Card], next: Size, answered: Size, now: Moment) -> Prompt {
  card = cards[next]
  Prompt {
    number: answered + 1,
    item_id: card.item.id,
    name: card.item.name,
    is_check: card.is_due(now),
    until: learning.next_check(cards, now),
  }
}

fn unlearned(card: Card) -> Unlearned {
  item = card.item
  Unlearned { id: item.id, name: item.name, weekly_sales: item.weekly_sales, streak: card.streak() }
}

fn receipt_line(it: results.Numbered) -> ReceiptLine {
  ReceiptLine { number: it.number, name: it.answer.name, outcome: it.answer.outcome }
}

fn feedback(saved: Answer, is_repeat: Bool) -> Feedback {
  Feedback {
    name: saved.name,
    code: saved.code,
    typed: saved.typed,
    outcome: saved.outcome,
    is_repeat,
  }
}
