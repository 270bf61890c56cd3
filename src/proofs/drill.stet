// Carries what learning.stet proves of any cards over to the saved rows that they were made from.
part of drill

proof fn chooses_what_is_next(db: State, cashier: Str, cards: [Card], answered: Size, now: Moment) {
  require is_permutation(cards.map(card => card.item), meaning.todays_list(db))
  require every card in cards { card == meaning.card_of(db, cashier, card.item) }
  require answered == meaning.answer_count(db, cashier)
  claim cards.size == db.items.size()
  claim if learning.next_card(cards, answered, now) is some(next) {
    meaning.listed_as(db, cards[next].item.id) == some(cards[next].item)
      and meaning.may_be_asked(db, cashier, cards[next].item, now)
  }

  if learning.next_card(cards, answered, now) is some(next) {
    prove every card in cards {
      meaning.may_go_before(db, cashier, cards[next].item, card.item, now)
    }
  }
}

proof fn judges_by_todays_list(db: State, cards: [Card], asked: Card, typed: Code?, now: Moment) {
  require is_permutation(cards.map(card => card.item), meaning.todays_list(db))
  claim meaning.is_outcome_of(db, asked.item, typed, learning.judge(cards, asked, typed, now))
}

proof fn judges_checks(
  db: State,
  cashier: Str,
  cards: [Card],
  asked: Card,
  typed: Code?,
  now: Moment,
) {
  require asked == meaning.card_of(db, cashier, asked.item)
  claim (learning.judge(cards, asked, typed, now) is :remembered)
    == meaning.passes_check(db, cashier, asked.item, typed, now)
}

// If a prompt was given at any earlier time, its item was still next at its last moment.
proof fn outlasts_checks(cards: [Card], answered: Size, prompt: Prompt, now: Moment) {
  spec last = last_moment(prompt, now)
  claim every then: Moment {
    if then <= now and prompt.until == learning.next_check(cards, then) {
      learning.next_card(cards, answered, then) == learning.next_card(cards, answered, last)
    }
  }
}
