// Proves that checks never do the harms that NOTES.md rules out. Most are about the definitions in
// meaning.stet, to which every screen's figures are proved equal. Nothing calls this code.
import server/backend { Now, Tx, User }
import ../share/item { Listed }
import ./drill
import ./meaning
import ./state { State }

// Two right answers taught the item, a later one came at least 20 hours after the second, and none
// has missed since the first.
spec fn has_stuck(db: State, cashier: Str, item: Listed) -> Bool {
  any learned: Size {
    any checked: Size {
      meaning.last_below(db, cashier, item.id, learned) is some(first)
        and are_hours_apart(db, cashier, item, learned, checked)
        and are_all_right(db, cashier, item, first, Size.largest())
    }
  }
}

spec fn are_hours_apart(db: State, cashier: Str, item: Listed, a: Size, b: Size) -> Bool {
  a < b
    and meaning.saved_answer(db, cashier, a) is some(earlier)
    and meaning.saved_answer(db, cashier, b) is some(later)
    and earlier.item_id == item.id
    and later.item_id == item.id
    and later.at >= earlier.at + 20h
}

spec fn are_all_right(db: State, cashier: Str, item: Listed, first: Size, last: Size) -> Bool {
  every n: Size {
    if first <= n <= last and meaning.is_answer_for(db, cashier, item.id, n) {
      meaning.typed_at(db, cashier, n) == some(item.code)
    }
  }
}

pub proof fn cramming_keeps_nothing(db: State, cashier: Str, item: Listed, now: Moment) {
  claim if meaning.keeps(db, cashier, item, now) { has_stuck(db, cashier, item) }

  if meaning.last_asked(db, cashier, item.id) is some(last) { traces_back(db, cashier, item, last) }
}

proof fn traces_back(db: State, cashier: Str, item: Listed, number: Size) {
  require meaning.is_answer_for(db, cashier, item.id, number)
  decreases number
  claim if meaning.wait_after(db, cashier, item, number) is some(wait) {
    any learned: Size {
      learned <= number
        and meaning.is_answer_for(db, cashier, item.id, learned)
        and meaning.last_below(db, cashier, item.id, learned) is some(first)
        and are_all_right(db, cashier, item, first, number)
        and meaning.saved_answer(db, cashier, learned) is some(answer)
        and if wait.stage is :learned {
          wait.ends == answer.at + 20h
        } else {
          any checked: Size { are_hours_apart(db, cashier, item, learned, checked) }
        }
    }
  }

  if meaning.last_below(db, cashier, item.id, number) is some(previous) {
    traces_back(db, cashier, item, previous)
  }
}

// The stages are in order, so this counts the checks that a run has passed, up to the fourth.
spec fn checks_passed(db: State, cashier: Str, item: Listed, number: Size) -> Int {
  if meaning.wait_after(db, cashier, item, number) is some(wait) { Int(wait.stage) } else { 0 }
}

pub proof fn one_answer_passes_one_check(db: State, cashier: Str, item: Listed, number: Size) {
  claim if meaning.last_below(db, cashier, item.id, number) is some(previous) {
    checks_passed(db, cashier, item, number) <= checks_passed(db, cashier, item, previous) + 1
  } else {
    checks_passed(db, cashier, item, number) == 0
  }
}

// Time stops at the last Moment, some 10,000 years after this, so a wait can't be put off there.
const year_10_000 = Moment.from_seconds(253_402_300_800)

// Whether answer `number` passed a check whose wait would have run until `old_end`, and the clock
// hasn't been set back since.
spec fn took_check(db: State, cashier: Str, item: Listed, number: Size, old_end: Moment) -> Bool {
  meaning.is_answer_for(db, cashier, item.id, number)
    and meaning.saved_answer(db, cashier, number) is some(answer)
    and meaning.last_below(db, cashier, item.id, number) is some(previous)
    and meaning.wait_after(db, cashier, item, previous) is some(wait)
    and answer.typed == some(item.code)
    and answer.at >= meaning.falls_due(wait)
    and wait.ends == old_end
    and old_end < year_10_000
    and every n: Size {
      if n > number and meaning.saved_answer(db, cashier, n) is some(later) {
        later.at >= answer.at
      }
    }
}

// Whatever the cashier has answered since, the item isn't due by the time its old wait ends.
pub proof fn early_check_is_not_asked_again(
  db: State,
  cashier: Str,
  item: Listed,
  number: Size,
  old_end: Moment,
  now: Moment,
) {
  require took_check(db, cashier, item, number, old_end) and now <= old_end
  claim not meaning.is_due(db, cashier, item, now)

  if meaning.last_asked(db, cashier, item.id) is some(last) {
    falls_due_later(db, cashier, item, number, old_end, last)
  }
}

proof fn falls_due_later(
  db: State,
  cashier: Str,
  item: Listed,
  number: Size,
  old_end: Moment,
  last: Size,
) {
  require took_check(db, cashier, item, number, old_end) and number <= last
  decreases last
  claim if meaning.wait_after(db, cashier, item, last) is some(wait) {
    meaning.falls_due(wait) > old_end
  }

  if last > number and meaning.last_below(db, cashier, item.id, last) is some(previous) {
    falls_due_later(db, cashier, item, number, old_end, previous)
  }
}

// Opens Practice at `then`, and types the right code later if the prompt is marked as a check.
pub fn marked_check_is_passed(edit db: State, edit tx: Tx, user: User, then: Now) -> ProofOnly<Bool>
    fails nothing {
  claim result

  if user.id != tx.user_id or tx.now < then { return proof_only(true) }
  shown = drill.current(user, db, then) catch _ { return proof_only(false) }
  prompt = shown.prompt else return proof_only(true)
  if not prompt.is_check { return proof_only(true) }
  item = db.items.get(prompt.item_id) else return proof_only(false)
  told = drill.answer(edit db, edit tx, prompt, item.code) catch _ { return proof_only(false) }
  proof_only(told.is_repeat or told.outcome is :remembered)
}

pub proof fn kept_is_never_above_coverage(db: State, cashier: Str, now: Moment) {
  claim 0 <= meaning.kept_sales(db, cashier, now) <= meaning.known_sales(db, cashier)
}

pub proof fn time_never_raises_kept(db: State, cashier: Str, earlier: Moment, later: Moment) {
  require earlier <= later
  claim meaning.kept_sales(db, cashier, later) <= meaning.kept_sales(db, cashier, earlier)
}
