// Reads one person's saved answers. A Reader from access.stet says whose they are.
import server/private_rows { Private, Reader }
import ../share/item { Listed }
import ./learning { Card }
import ./produce
import ./state { Answer, State }

pub data Numbered { number: Size, answer: Answer }

fn opened(reader: Reader, stored: Private<Answer>) -> Answer {
  copy (stored.read(reader) else panic("an answer is saved under its owner's id"))
}

pub fn answered(db: State, reader: Reader) -> Size { db.answers.count_under(reader.owner) }

pub fn answer_to(db: State, reader: Reader, number: Size) -> Answer? {
  opened(reader, try db.answers.get((reader.owner, number)))
}

// The newest comes first.
pub fn latest(db: State, reader: Reader, count: Size) -> List<Numbered> {
  newest_first = db.answers.all().under(reader.owner).reversed().limit(count)
  newest_first.map(row => Numbered { number: row.key().1, answer: opened(reader, row.value()) })
}

// Returns a card for each item on the list, with the best seller first.
pub fn cards(db: State, reader: Reader) -> List<Card> {
  produce.by_sales(db).map(item => card_for(db, reader, item))
}

// Only the last two answers count, so this takes no longer as the history grows.
pub fn card_for(db: State, reader: Reader, item: Listed) -> Card {
  var card = Card { item }
  for row in db.answers.all_with_key(it => it.item, (reader.owner, item.id)).reversed().limit(2) {
    card.answers.push(opened(reader, row.value()).typed)
    card.last_prompt = max(card.last_prompt, row.key().1)
  }

  card
}
