// One cashier's cards and latest answers are the same in two states that differ only for others.
part of privacy

import server/private_rows { Reader }
import ../../share/item { Listed }
import ../meaning
import ../results

spec fn differ_only_for_others(a: State, b: State, cashier: Str) -> Bool {
  identical(a.items, b.items)
    and meaning.answer_count(a, cashier) == meaning.answer_count(b, cashier)
    and every n: Size {
      identical(a.answers.row((cashier, n)), b.answers.row((cashier, n)))
    }
}

proof fn same_last(a: State, b: State, cashier: Str, item_id: Str, end: Int) {
  require differ_only_for_others(a, b, cashier)
  require 0 <= end <= Size.largest() + 1
  claim meaning.last_below(a, cashier, item_id, end) == meaning.last_below(b, cashier, item_id, end)
}

proof fn same_wait(a: State, b: State, cashier: Str, item: Listed, number: Size) {
  require differ_only_for_others(a, b, cashier)
  decreases number
  claim meaning.wait_after(a, cashier, item, number) == meaning.wait_after(b, cashier, item, number)

  same_last(a, b, cashier, item.id, number)
  if meaning.last_below(a, cashier, item.id, number) is some(previous) {
    same_wait(a, b, cashier, item, previous)
  }
}

proof fn same_card(a: State, b: State, cashier: Str, item: Listed) {
  require differ_only_for_others(a, b, cashier)
  claim meaning.card_of(a, cashier, item) == meaning.card_of(b, cashier, item)

  same_last(a, b, cashier, item.id, Size.largest() + 1)
  if meaning.last_asked(a, cashier, item.id) is some(last) { same_wait(a, b, cashier, item, last) }
}

proof fn same_results(a: State, b: State, reader: Reader) {
  require differ_only_for_others(a, b, reader.owner)
  claim if results.cards(a, reader) returns before and results.cards(b, reader) returns after {
    identical(before, after)
  }

  claim every count: Size {
    if results.latest(a, reader, count) returns before
        and results.latest(b, reader, count) returns after {
      identical(before, after)
    }
  }

  if results.cards(a, reader) returns before and results.cards(b, reader) returns after {
    prove before.map(it => it.item) == after.map(it => it.item)
    prove every card in before {
      meaning.card_of(a, reader.owner, card.item) == meaning.card_of(b, reader.owner, card.item)
    } by {
      same_card(a, b, reader.owner, card.item)
    }
  }
}
