// What the rules in NOTES.md mean, in terms of the saved rows alone. Only claims use this, so it's
// written to be obvious and not to be fast. Keep it apart from the code that it judges.
import server/private_rows
import ../share/item { Code, Listed }
import ./checks { Wait }
import ./learning { Card, Coverage, Outcome, Retention }
import ./state { Answer, State }

// Every item, in order of id.
pub spec fn todays_list(db: State) -> [Listed] {
  db.items.entries()
    .map(((id, it)) => Listed { id, name: it.name, code: it.code, weekly_sales: it.weekly_sales })
}

pub spec fn listed_as(db: State, id: Str) -> Listed? {
  saved = try db.items.row(id)
  Listed { id, name: saved.name, code: saved.code, weekly_sales: saved.weekly_sales }
}

// ## A cashier's answers

pub spec fn answer_count(db: State, cashier: Str) -> Int { db.answers.count_in(:under(cashier)) }

pub spec fn saved_answer(db: State, cashier: Str, number: Size) -> Answer? {
  stored = try db.answers.row((cashier, number))
  copy try stored.read(private_rows.read_as(stored.owner))
}

pub spec fn is_answer_for(db: State, cashier: Str, item_id: Str, number: Size) -> Bool {
  saved_answer(db, cashier, number)?.item_id == item_id
}

// The number of their last answer for an item, of those that are numbered below `end`.
pub spec fn last_below(db: State, cashier: Str, item_id: Str, end: Int) -> Size? {
  require 0 <= end <= Size.largest() + 1
  decreases end
  claim if result is some(last) { last < end and is_answer_for(db, cashier, item_id, last) }
  claim every number: Size {
    if number < end and is_answer_for(db, cashier, item_id, number) {
      result is some(last) and number <= last
    }
  }

  if end == 0 { return none }
  if is_answer_for(db, cashier, item_id, end - 1) { return end - 1 }
  last_below(db, cashier, item_id, end - 1)
}

pub spec fn last_asked(db: State, cashier: Str, item_id: Str) -> Size? {
  last_below(db, cashier, item_id, Size.largest() + 1)
}

pub spec fn typed_at(db: State, cashier: Str, number: Size) -> Code? {
  (try saved_answer(db, cashier, number)).typed
}

// The item, with that cashier's own last two answers for it, and its wait.
pub spec fn card_of(db: State, cashier: Str, item: Listed) -> Card {
  last = last_asked(db, cashier, item.id) else return Card { item }
  newest = typed_at(db, cashier, last)
  previous = last_below(db, cashier, item.id, last)
    else return Card { item, answers: [newest], last_prompt: last }
  Card {
    item,
    answers: [newest, typed_at(db, cashier, previous)],
    last_prompt: last,
    wait: wait_of(db, cashier, item),
  }
}

// ## Coverage

pub spec fn knows(db: State, cashier: Str, item: Listed) -> Bool {
  last_asked(db, cashier, item.id) is some(last)
    and last_below(db, cashier, item.id, last) is some(previous)
    and typed_at(db, cashier, last) == some(item.code)
    and typed_at(db, cashier, previous) == some(item.code)
}

pub spec fn known_sales(db: State, cashier: Str) -> Int {
  todays_list(db).filter(item => knows(db, cashier, item)).sum(item => item.weekly_sales)
}

pub spec fn known_items(db: State, cashier: Str) -> Int {
  todays_list(db).count(item => knows(db, cashier, item))
}

pub spec fn is_coverage_of(db: State, cashier: Str, shown: Coverage) -> Bool {
  shown.known_sales == known_sales(db, cashier)
    and shown.all_sales == todays_list(db).sum(item => item.weekly_sales)
    and shown.known_items == known_items(db, cashier)
    and shown.all_items == db.items.size()
}

// ## Checks

// A check falls due 8 hours before its wait ends, unless it's the first.
pub spec fn falls_due(wait: Wait) -> Moment {
  if wait.stage is :learned { wait.ends } else { wait.ends - 8h }
}

// The item's wait as it stood after answer `number`, going by today's code.
pub spec fn wait_after(db: State, cashier: Str, item: Listed, number: Size) -> Wait? {
  decreases number

  answer = try saved_answer(db, cashier, number)
  previous = try last_below(db, cashier, item.id, number)
  if answer.typed != some(item.code) or typed_at(db, cashier, previous) != some(item.code) {
    return none
  }

  wait = wait_after(db, cashier, item, previous)
    else return Wait { stage: :learned, ends: answer.at + 20h }
  if answer.at < falls_due(wait) { return wait }
  match wait.stage {
    :learned => Wait { stage: :passed_once, ends: answer.at + 24h * 3 }
    :passed_once => Wait { stage: :passed_twice, ends: answer.at + 24h * 7 }
    :passed_twice => Wait { stage: :passed_thrice, ends: answer.at + 24h * 21 }
    else => Wait { stage: :passed_more, ends: answer.at + 24h * 60 }
  }
}

pub spec fn wait_of(db: State, cashier: Str, item: Listed) -> Wait? {
  wait_after(db, cashier, item, try last_asked(db, cashier, item.id))
}

pub spec fn check_at(db: State, cashier: Str, item: Listed) -> Moment? {
  if item.weekly_sales == 0 { none } else { falls_due(try wait_of(db, cashier, item)) }
}

pub spec fn is_due(db: State, cashier: Str, item: Listed, now: Moment) -> Bool {
  check_at(db, cashier, item) is some(at) and at <= now
}

pub spec fn passes_check(db: State, cashier: Str, item: Listed, typed: Code?, now: Moment) -> Bool {
  typed == some(item.code) and wait_of(db, cashier, item) is some(wait) and falls_due(wait) <= now
}

pub spec fn keeps(db: State, cashier: Str, item: Listed, now: Moment) -> Bool {
  knows(db, cashier, item)
    and wait_of(db, cashier, item) is some(wait)
    and wait.stage is not :learned
    and now < wait.ends + 24h * 7
}

pub spec fn kept_sales(db: State, cashier: Str, now: Moment) -> Int {
  todays_list(db).filter(item => keeps(db, cashier, item, now)).sum(item => item.weekly_sales)
}

pub spec fn checks_due(db: State, cashier: Str, now: Moment) -> Int {
  todays_list(db).count(item => is_due(db, cashier, item, now))
}

// `next` is the first time after now at which a check falls due, or none if there isn't one.
pub spec fn is_next_check(db: State, cashier: Str, now: Moment, next: Moment?) -> Bool {
  (if next is some(first) {
    first > now and any item in todays_list(db) { check_at(db, cashier, item) == next }
  })
    and every item in todays_list(db) {
      if check_at(db, cashier, item) is some(at) and at > now {
        next is some(first) and first <= at
      }
    }
}

pub spec fn is_retention_of(db: State, cashier: Str, now: Moment, shown: Retention) -> Bool {
  shown.kept_sales == kept_sales(db, cashier, now)
    and shown.checks_due == checks_due(db, cashier, now)
    and is_next_check(db, cashier, now, shown.next_check)
}

// ## The next item

spec fn is_settled(db: State, cashier: Str, item: Listed, now: Moment) -> Bool {
  knows(db, cashier, item) and not is_due(db, cashier, item, now)
}

// Prompts are numbered from 1, so 0 means never.
spec fn asked_at(db: State, cashier: Str, item: Listed) -> Size {
  last_asked(db, cashier, item.id) else 0
}

spec fn is_one_of_last_two(db: State, cashier: Str, item: Listed) -> Bool {
  asked_at(db, cashier, item) >= max(1, answer_count(db, cashier) - 1)
}

// Whether `item` may be asked while `other` waits.
pub spec fn may_go_before(
  db: State,
  cashier: Str,
  item: Listed,
  other: Listed,
  now: Moment,
) -> Bool {
  has_waited_as_long = asked_at(db, cashier, item) <= asked_at(db, cashier, other)
  if is_settled(db, cashier, item, now) {
    return is_settled(db, cashier, other, now) and has_waited_as_long
  }

  if is_settled(db, cashier, other, now) { return true }
  if is_one_of_last_two(db, cashier, item) {
    return is_one_of_last_two(db, cashier, other) and has_waited_as_long
  }

  is_one_of_last_two(db, cashier, other) or item.weekly_sales >= other.weekly_sales
}

pub spec fn may_be_asked(db: State, cashier: Str, item: Listed, now: Moment) -> Bool {
  every other in todays_list(db) { may_go_before(db, cashier, item, other, now) }
}

// ## What comes of an answer

// A wrong code is put down to one of today's items that has that code, whenever there is one.
pub spec fn is_outcome_of(db: State, item: Listed, typed: Code?, outcome: Outcome) -> Bool {
  code = typed else return outcome is :passed
  if code == item.code { return outcome is :right | :learned | :remembered }
  match outcome {
    :charged_for(name) => todays_list(db).any(other => other.code == code and other.name == name)
    :no_such_code => todays_list(db).all(other => other.code != code)
    else => false
  }
}
