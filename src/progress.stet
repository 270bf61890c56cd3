// One person's results, item by item.
import calls
import fields
import server/backend { User }
import server/private_rows { Reader }
import ./access
import ./learning { Card, Coverage, Standing }
import ./results
import ./state { State }

pub data ItemProgress {
  key id: Text,
  name: Text,
  code: Text,
  weekly_sales: Int,
  standing: Standing,
  rung_up_as: Text?,
}

pub ItemProgress is fields.Fields

// `items` has the best seller first.
pub data Report {
  name: Text,
  coverage: Coverage,
  answered: Int,
  last_practiced: Moment?,
  items: List<ItemProgress>,
}

export query mine(user: User, db: State) -> Report { report(db, access.results_of(user, user.id)) }

export query of_cashier(user: User, db: State, id: Text) -> Report {
  report(db, access.results_of(user, id))
}

pub fn report(db: State, reader: Reader) -> Report {
  name = db.names.get(reader.owner) else fail calls.not_found("There's no such cashier.")
  cards = results.cards(db, reader)
  Report {
    name,
    coverage: learning.coverage(cards),
    answered: results.answered(db, reader),
    last_practiced: results.latest(db, reader, 1).first()?.answer.at,
    items: cards.map(card => item_progress(db, card)),
  }
}

fn item_progress(db: State, card: Card) -> ItemProgress {
  ItemProgress {
    id: card.item.id,
    name: card.item.name,
    code: card.item.code,
    weekly_sales: card.item.weekly_sales,
    standing: card.standing(),
    rung_up_as: rung_up_as(db, card),
  }
}

// Returns the other item that one of the last two answers would ring up today. A mix-up is
// forgotten once the item is known.
fn rung_up_as(db: State, card: Card) -> Text? {
  for answer in card.answers {
    if answer is some(code)
        and code != card.item.code
        and db.items.find(it => it.code, code) is some((_, other)) {
      return other.name
    }
  }

  none
}
