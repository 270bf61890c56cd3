// Reads one person's saved answers. A Reader from access.stet says whose they are.
part proofs/results

import server/private_rows { Private, Reader }
import ../share/item { Listed }
import ./checks { Wait }
import ./learning { Card }
import ./meaning
import ./produce
import ./state { Answer, State }

pub data Numbered { number: Size, answer: Answer }

fn opened(reader: Reader, stored: Private<Answer>) -> read Answer {
  from stored

  stored.read(reader) else panic("an answer is saved under its owner's id")
}

pub fn answered(db: State, reader: Reader) -> Size { db.answers.count_under(reader.owner) }

pub fn answer_to(db: State, reader: Reader, number: Size) -> Answer? {
  stored = try db.answers.get((reader.owner, number))
  copy opened(reader, stored)
}

// The newest comes first.
pub fn latest(db: State, reader: Reader, count: Size) -> List<Numbered> {
  spec total = meaning.answer_count(db, reader.owner)
  claim result.size == min(count, total)
  claim every i, it in result {
    it.number == total - i and meaning.saved_answer(db, reader.owner, it.number) == some(it.answer)
  }

  last = answered(db, reader)
  List.filled_by(min(count, last), i => Numbered {
    number: last - i,
    answer: answer_to(db, reader, last - i) else panic("prompts are answered in order"),
  })
}

// Returns a card for each item on the list, with the best seller first.
pub fn cards(db: State, reader: Reader) -> List<Card> {
  claim if produce.by_sales(db) returns items { result.map(card => card.item) == items }
  claim is_permutation(result.map(card => card.item), meaning.todays_list(db))
  claim every card in result { card == meaning.card_of(db, reader.owner, card.item) }
  claim every card in result {
    card.is_known() == meaning.knows(db, reader.owner, card.item)
  }

  claim meaning.is_coverage_of(db, reader.owner, learning.coverage(result))

  items = produce.by_sales(db)
  found = items.map(item => card_for(db, reader, item))
  proof covers_the_list(db, reader.owner, found)
  found
}

fn card_for(db: State, reader: Reader, item: Listed) -> Card {
  claim result == meaning.card_of(db, reader.owner, item)

  rows = db.answers.all_with_key(it => it.item, (reader.owner, item.id)).to_list()

  // These rows are the answers for the item, with the oldest first, and none is left out.
  prove every (key, _) in rows {
    key.0 == reader.owner and meaning.is_answer_for(db, reader.owner, item.id, key.1)
  }

  prove every i, a in rows {
    every j, b in rows {
      if i < j { a.0.1 < b.0.1 }
    }
  }

  prove every n: Size {
    if meaning.is_answer_for(db, reader.owner, item.id, n) {
      db.answers.rows_with(it => it.item, (reader.owner, item.id)).has((reader.owner, n))
    }
  }

  prove every n: Size {
    if meaning.is_answer_for(db, reader.owner, item.id, n) {
      any row in rows { row.0.1 == n }
    }
  }

  prove meaning.last_asked(db, reader.owner, item.id) == rows.last()?.0.1
  prove every i, row in rows {
    meaning.last_below(db, reader.owner, item.id, row.0.1) == rows[..i].last()?.0.1
  }

  var wait: Wait? = none, was_right = false
  for done, (_, stored) in rows {
    invariant if done == 0 {
      wait is none and not was_right
    } else {
      wait == meaning.wait_after(db, reader.owner, item, rows[done - 1].0.1)
        and was_right == (meaning.typed_at(db, reader.owner, rows[done - 1].0.1) == some(item.code))
    }

    answer = opened(reader, stored)
    is_right = answer.typed == item.code
    wait = if is_right and was_right { checks.after_right_answer(wait, answer.at) } else { none }
    was_right = is_right
  }

  last_two = List.filled_by(min(2, rows.size), i => opened(reader, rows[rows.size - 1 - i].1).typed)
  Card { item, answers: last_two, last_prompt: rows.last()?.0.1 else 0, wait }
}
