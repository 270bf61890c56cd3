// Proves that checks never do the harms that NOTES.md rules out. These are about the definitions in
// meaning.stet, to which every screen's figures are proved equal. Nothing calls this code.
import ../share/item { Listed }
import ./meaning
import ./state { State }

// Two right answers taught the item, a later one came at least 20 hours after the second, and none
// has missed since the first.
spec fn has_stuck(db: State, cashier: Str, item: Listed) -> Bool {
  any learned: Size {
    any checked: Size {
      meaning.last_below(db, cashier, item.id, learned) is some(first)
        and are_hours_apart(db, cashier, item, learned, checked)
        and are_all_right(db, cashier, item, first, Size.largest())
    }
  }
}

spec fn are_hours_apart(db: State, cashier: Str, item: Listed, a: Size, b: Size) -> Bool {
  a < b
    and meaning.saved_answer(db, cashier, a) is some(earlier)
    and meaning.saved_answer(db, cashier, b) is some(later)
    and earlier.item_id == item.id
    and later.item_id == item.id
    and later.at >= earlier.at + 20h
}

spec fn are_all_right(db: State, cashier: Str, item: Listed, first: Size, last: Size) -> Bool {
  every n: Size {
    if first <= n <= last and meaning.is_answer_for(db, cashier, item.id, n) {
      meaning.typed_at(db, cashier, n) == some(item.code)
    }
  }
}

pub proof fn cramming_keeps_nothing(db: State, cashier: Str, item: Listed, now: Moment) {
  claim if meaning.keeps(db, cashier, item, now) { has_stuck(db, cashier, item) }

  if meaning.last_asked(db, cashier, item.id) is some(last) { traces_back(db, cashier, item, last) }
}

proof fn traces_back(db: State, cashier: Str, item: Listed, number: Size) {
  require meaning.is_answer_for(db, cashier, item.id, number)
  decreases number
  claim if meaning.wait_after(db, cashier, item, number) is some(wait) {
    any learned: Size {
      learned <= number
        and meaning.is_answer_for(db, cashier, item.id, learned)
        and meaning.last_below(db, cashier, item.id, learned) is some(first)
        and are_all_right(db, cashier, item, first, number)
        and meaning.saved_answer(db, cashier, learned) is some(answer)
        and if wait.stage is :learned {
          wait.ends == answer.at + 20h
        } else {
          any checked: Size { are_hours_apart(db, cashier, item, learned, checked) }
        }
    }
  }

  if meaning.last_below(db, cashier, item.id, number) is some(previous) {
    traces_back(db, cashier, item, previous)
  }
}

pub proof fn kept_is_never_above_coverage(db: State, cashier: Str, now: Moment) {
  claim 0 <= meaning.kept_sales(db, cashier, now) <= meaning.known_sales(db, cashier)
}

pub proof fn time_never_raises_kept(db: State, cashier: Str, earlier: Moment, later: Moment) {
  require earlier <= later
  claim meaning.kept_sales(db, cashier, later) <= meaning.kept_sales(db, cashier, earlier)
}
