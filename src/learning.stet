// The rules of the drill: what's known, what's due, and what to ask next. They're worked out afresh
// from the answers, today's list and the time, so a new code or a new count takes effect at once.
import ../share/item { Code, Listed }
import ./checks { Wait }

// How many prompts an item sits out. Asked again at once, it could be typed without being learned.
const rest = 2

// An item, and one cashier's answers for it.
pub data Card {
  item: Listed,
  answers: List<Code?> = [],  // The newest is first, and "I don't know" is none.
  last_prompt: Size = 0,      // A cashier's prompts are numbered from 1, so 0 means never.
  wait: Wait? = none,         // Only a known item has one.
}

// How many of the latest answers match the current code, up to the two that make it known.
pub fn Card.streak(self) -> Int {
  claim 0 <= result <= 2

  if not @matches(0) { 0 } else if not @matches(1) { 1 } else { 2 }
}

fn Card.matches(self, position: Size) -> Bool {
  position < @answers.size and @answers[position] == @item.code
}

pub fn Card.is_known(self) -> Bool {
  claim result
    == (@answers.size >= 2 and @answers[0] == some(@item.code) and @answers[1] == some(@item.code))

  @streak() == 2
}

// An item is `missed` if its last answer doesn't match, as happens when its code is changed.
pub type Standing = known | halfway | missed | untried

pub fn Card.standing(self) -> Standing {
  claim (result is :known) == @is_known()

  match @streak() {
    2 => :known
    1 => :halfway
    else => if @answers.is_empty() { :untried } else { :missed }
  }
}

// The coverage is `known_sales` divided by `all_sales`.
pub data Coverage { known_sales: Int, all_sales: Int, known_items: Int, all_items: Int }

pub fn coverage(cards: [Card]) -> Coverage {
  claim result.known_sales == cards.filter(it => it.is_known()).sum(it => it.item.weekly_sales)
  claim result.all_sales == cards.sum(it => it.item.weekly_sales)
  claim result.known_items == cards.count(it => it.is_known()) and result.all_items == cards.size

  // Nobody is said to handle more than the store sells, or all of it while they'd miss a sale.
  claim 0 <= result.known_sales <= result.all_sales
  claim if cards.any(it => it.item.weekly_sales > 0 and not it.is_known()) {
    result.known_sales < result.all_sales
  }

  var covered = Coverage { known_sales: 0, all_sales: 0, known_items: 0, all_items: cards.size }
  for card in cards {
    covered.all_sales += card.item.weekly_sales
    if card.is_known() {
      covered.known_sales += card.item.weekly_sales
      covered.known_items += 1
    }
  }

  covered
}

// When a known item's check falls due. One that doesn't sell is only ever reviewed.
pub fn Card.check_at(self) -> Moment? {
  if @item.weekly_sales > 0 { @wait?.falls_due() } else { none }
}

pub fn Card.is_due(self, now: Moment) -> Bool { @check_at() is some(at) and at <= now }

pub fn Card.is_kept(self, now: Moment) -> Bool { @wait is some(wait) and wait.is_kept(now) }

// The kept share is `kept_sales` divided by all sales.
pub data Retention { kept_sales: Int, checks_due: Int, next_check: Moment? }

pub fn retention(cards: [Card], now: Moment) -> Retention {
  Retention {
    kept_sales: cards.filter(it => it.is_kept(now)).sum(it => it.item.weekly_sales),
    checks_due: cards.count(it => it.is_due(now)),
    next_check: next_check(cards, now),
  }
}

// When the first check that isn't due yet falls due.
pub fn next_check(cards: [Card], now: Moment) -> Moment? {
  claim if result is some(first) { first > now and cards.any(it => it.check_at() == result) }
  claim every card in cards {
    if card.check_at() is some(at) and at > now { result is some(first) and first <= at }
  }

  cards.filter_map(it => it.check_at()).filter(at => at > now).min()
}

fn Card.needs_asking(self, now: Moment) -> Bool { not @is_known() or @is_due(now) }

fn Card.is_resting(self, answered: Size) -> Bool {
  claim result == (@last_prompt >= 1 and @last_prompt >= answered - 1)

  @last_prompt > 0 and answered - @last_prompt < rest
}

// Returns the position of the card to ask next, for a cashier who has answered this many prompts.
// Of cards that tie, it's the first.
pub fn next_card(cards: [Card], answered: Size, now: Moment) -> Size? {
  claim (result is none) == cards.is_empty()
  claim if result is some(next) { next < cards.size }

  // Nobody spends a prompt on what they know while something is unknown or due.
  claim if result is some(next) and not cards[next].needs_asking(now) {
    cards.all(it => it.is_known() and not it.is_due(now))
  }

  // Such an item is only passed over for one that sells as well, unless it has just been asked.
  claim every card in cards {
    if result is some(next) and card.needs_asking(now) and not card.is_resting(answered) {
      not cards[next].is_resting(answered)
        and cards[next].item.weekly_sales >= card.item.weekly_sales
    }
  }

  // If the only such items have just been asked, they take turns.
  claim every card in cards {
    if result is some(next) and card.needs_asking(now) and cards[next].is_resting(answered) {
      cards[next].last_prompt <= card.last_prompt
    }
  }

  // With nothing unknown or due, the item that has waited longest is reviewed.
  claim every card in cards {
    if result is some(next) and not cards[next].needs_asking(now) {
      cards[next].last_prompt <= card.last_prompt
    }
  }

  // No other card could be chosen, so the choice only changes when a turn does.
  claim every position, card in cards {
    if result is some(next) {
      (cards[next].turn(answered, now), next) <= (card.turn(answered, now), position)
    }
  }

  if cards.is_empty() { return none }
  var next: Size = 0
  for position, card in cards {
    if card.turn(answered, now) < cards[next].turn(answered, now) { next = position }
  }

  next
}

// The card whose turn is lowest is asked.
fn Card.turn(self, answered: Size, now: Moment) -> (Int, Int) {
  if not @needs_asking(now) {
    (2, @last_prompt)
  } else if @is_resting(answered) {
    (1, @last_prompt)
  } else {
    (0, -@item.weekly_sales)
  }
}

// What came of an answer. `learned` is a right one that makes its item known, and `remembered` is
// one that passes a check. `passed` is "I don't know".
pub type Outcome = right | learned | charged_for(name: Text) | no_such_code | passed | remembered

pub fn judge(cards: [Card], asked: Card, typed: Code?, now: Moment) -> Outcome {
  claim (result is :right | :learned | :remembered) == (typed == some(asked.item.code))
  claim (result is :passed) == (typed is none)

  // A cashier is only told that they've learned an item if this answer is what makes it known.
  claim (result is :learned)
    == (typed == some(asked.item.code)
      and asked.answers.first() == some(typed)
      and not asked.is_known())

  // A wrong code names an item that has that code, whenever there is one.
  claim if result is :charged_for(name) {
    cards.any(it => typed == some(it.item.code) and it.item.name == name)
  }

  claim if result is :no_such_code { cards.all(it => typed != some(it.item.code)) }

  code = typed else return :passed
  if code == asked.item.code {
    if asked.streak() == 1 { return :learned }
    return if asked.wait is some(wait) and wait.falls_due() <= now { :remembered } else { :right }
  }

  other = cards.first_where(it => it.item.code == code) else return :no_such_code
  :charged_for(other.item.name)
}
