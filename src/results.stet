// Reads one person's saved answers. A Reader from access.stet says whose they are.
part proofs/results

import server/private_rows { Private, Reader }
import ../share/item { Listed }
import ./learning { Card }
import ./meaning
import ./produce
import ./state { Answer, State }

pub data Numbered { number: Size, answer: Answer }

fn opened(reader: Reader, stored: Private<Answer>) -> Answer {
  copy (stored.read(reader) else panic("an answer is saved under its owner's id"))
}

pub fn answered(db: State, reader: Reader) -> Size { db.answers.count_under(reader.owner) }

pub fn answer_to(db: State, reader: Reader, number: Size) -> Answer? {
  opened(reader, try db.answers.get((reader.owner, number)))
}

// The newest comes first.
pub fn latest(db: State, reader: Reader, count: Size) -> List<Numbered> {
  spec total = meaning.answer_count(db, reader.owner)
  claim result.size == min(count, total)
  claim every i, it in result {
    it.number == total - i and meaning.saved_answer(db, reader.owner, it.number) == some(it.answer)
  }

  last = answered(db, reader)
  List.filled_by(min(count, last), i => Numbered {
    number: last - i,
    answer: answer_to(db, reader, last - i) else panic("prompts are answered in order"),
  })
}

// Returns a card for each item on the list, with the best seller first.
pub fn cards(db: State, reader: Reader) -> List<Card> {
  claim if produce.by_sales(db) returns items { result.map(card => card.item) == items }
  claim is_permutation(result.map(card => card.item), meaning.todays_list(db))
  claim every card in result { card == meaning.card_of(db, reader.owner, card.item) }
  claim every card in result {
    card.is_known() == meaning.knows(db, reader.owner, card.item)
  }

  claim meaning.is_coverage_of(db, reader.owner, learning.coverage(result))

  items = produce.by_sales(db)
  found = items.map(item => card_for(db, reader, item))
  prove found.map(card => card.item) == items
  proof covers_the_list(db, reader.owner, found)
  found
}

// Only the last two answers count, so this takes no longer as the history grows.
fn card_for(db: State, reader: Reader, item: Listed) -> Card {
  claim result == meaning.card_of(db, reader.owner, item)

  for_item = db.answers.all_with_key(it => it.item, (reader.owner, item.id))
  last_two = for_item.reversed().limit(2).to_list()

  // These rows are answers for the item, with the newest first, and no later answer is left out.
  prove every (key, _) in last_two {
    key.0 == reader.owner and meaning.is_answer_for(db, reader.owner, item.id, key.1)
  }

  prove if last_two.size == 2 { last_two[0].0.1 > last_two[1].0.1 }
  prove every n: Size {
    if meaning.is_answer_for(db, reader.owner, item.id, n) {
      db.answers.rows_with(it => it.item, (reader.owner, item.id)).has((reader.owner, n))
    }
  }

  prove every n: Size {
    if meaning.is_answer_for(db, reader.owner, item.id, n) {
      last_two.size > 0 and n <= last_two[0].0.1
    }
  }

  prove every n: Size {
    if meaning.is_answer_for(db, reader.owner, item.id, n) and n < last_two[0].0.1 {
      last_two.size > 1 and n <= last_two[1].0.1
    }
  }

  prove meaning.last_asked(db, reader.owner, item.id) == last_two.first()?.0.1
  prove if last_two.size > 0 {
    meaning.last_below(db, reader.owner, item.id, last_two[0].0.1) == last_two.get(1)?.0.1
  }

  Card {
    item,
    answers: last_two.map(((_, stored)) => opened(reader, stored).typed),
    last_prompt: last_two.first()?.0.1 else 0,
  }
}
