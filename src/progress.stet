// One person's results, item by item.
import calls
import fields
import server/backend { Now, User }
import server/private_rows { Reader }
import ../share/item { Listed }
import ./access
import ./learning { Card, Coverage, Retention, Standing }
import ./meaning
import ./produce
import ./results
import ./roles { Role }
import ./state { State }

pub data ItemProgress {
  key id: Text,
  name: Text,
  code: Text,
  weekly_sales: Int,
  standing: Standing,
  is_kept: Bool,
  check_at: Moment?,
  is_due: Bool,
  rung_up_as: Text?,
}

pub ItemProgress is fields.Fields

// `items` has the best seller first.
pub data Report {
  name: Text,
  coverage: Coverage,
  retention: Retention,
  answered: Int,
  last_practiced: Moment?,
  items: List<ItemProgress>,
}

// The report has this person's figures, and says where they stand on every item.
pub spec fn is_report_of(
  db: State,
  cashier: Str,
  items: [Listed],
  now: Moment,
  shown: Report,
) -> Bool {
  db.names.row(cashier) == some(shown.name)
    and meaning.is_coverage_of(db, cashier, shown.coverage)
    and meaning.is_retention_of(db, cashier, now, shown.retention)
    and shown.answered == meaning.answer_count(db, cashier)
    and shown.items.size == items.size
    and every position, item in items {
      is_about(shown.items[position], item)
        and (shown.items[position].standing is :known) == meaning.knows(db, cashier, item)
        and has_checks_of(db, cashier, item, now, shown.items[position])
    }
}

spec fn has_checks_of(
  db: State,
  cashier: Str,
  item: Listed,
  now: Moment,
  line: ItemProgress,
) -> Bool {
  line.is_kept == meaning.keeps(db, cashier, item, now)
    and line.check_at == meaning.check_at(db, cashier, item)
    and line.is_due == meaning.is_due(db, cashier, item, now)
}

spec fn is_about(line: ItemProgress, item: Listed) -> Bool {
  line.id == item.id
    and line.name == item.name
    and line.code == item.code
    and line.weekly_sales == item.weekly_sales
}

export query mine(user: User, db: State, now: Now) -> Report {
  claim succeeds == db.names.has(user.id)
  claim if succeeds and produce.by_sales(db) returns items {
    is_report_of(db, user.id, items, now, result)
  }

  report(db, access.results_of(user, user.id), now)
}

export query of_cashier(user: User, db: State, now: Now, id: Text) -> Report {
  claim succeeds == (db.names.has(id) and (id == user.id or user.role >= Role.supervisor.rank()))
  claim if succeeds and produce.by_sales(db) returns items {
    is_report_of(db, id, items, now, result)
  }

  report(db, access.results_of(user, id), now)
}

pub fn report(db: State, reader: Reader, now: Moment) -> Report {
  claim succeeds == db.names.has(reader.owner)
  claim if succeeds and produce.by_sales(db) returns items {
    is_report_of(db, reader.owner, items, now, result)
  }

  name = db.names.get(reader.owner) else fail calls.not_found("There's no such cashier.")
  cards = results.cards(db, reader)
  proof results.retains_the_list(db, reader.owner, cards, now)
  lines = cards.map(card => item_progress(db, card, now))
  prove every position, card in cards {
    is_about(lines[position], card.item)
      and (lines[position].standing is :known) == meaning.knows(db, reader.owner, card.item)
      and has_checks_of(db, reader.owner, card.item, now, lines[position])
  }

  Report {
    name,
    coverage: learning.coverage(cards),
    retention: learning.retention(cards, now),
    answered: results.answered(db, reader),
    last_practiced: results.latest(db, reader, 1).first()?.answer.at,
    items: lines,
  }
}

fn item_progress(db: State, card: Card, now: Moment) -> ItemProgress {
  claim is_about(result, card.item) and (result.standing is :known) == card.is_known()

  ItemProgress {
    id: card.item.id,
    name: card.item.name,
    code: card.item.code,
    weekly_sales: card.item.weekly_sales,
    standing: card.standing(),
    is_kept: card.is_kept(now),
    check_at: card.check_at(),
    is_due: card.is_due(now),
    rung_up_as: rung_up_as(db, card),
  }
}

// Returns the other item that one of the last two answers would ring up today. A mix-up is
// forgotten once the item is known.
fn rung_up_as(db: State, card: Card) -> Text? {
  for answer in card.answers {
    if answer is some(code)
        and code != card.item.code
        and db.items.find(it => it.code, code) is some((_, other)) {
      return other.name
    }
  }

  none
}
