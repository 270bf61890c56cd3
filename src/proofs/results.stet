// Cards that hold the whole list, in any order, add up to its coverage and its kept share.
part of results

proof fn covers_the_list(db: State, cashier: Str, found: [Card]) {
  require is_permutation(found.map(card => card.item), meaning.todays_list(db))
  require every card in found { card.is_known() == meaning.knows(db, cashier, card.item) }
  claim meaning.is_coverage_of(db, cashier, learning.coverage(found))

  spec items = found.map(card => card.item)
  spec listed = meaning.todays_list(db)
  prove found.sum(it => it.item.weekly_sales) == items.sum(it => it.weekly_sales)
  permutation_filter(items, listed, it => meaning.knows(db, cashier, it))
  prove found.filter(it => it.is_known()).map(it => it.item)
    == items.filter(it => meaning.knows(db, cashier, it))
  prove found.filter(it => it.is_known()).sum(it => it.item.weekly_sales)
    == found.filter(it => it.is_known()).map(it => it.item).sum(it => it.weekly_sales)
}

pub proof fn retains_the_list(db: State, cashier: Str, found: [Card], now: Moment) {
  require is_permutation(found.map(card => card.item), meaning.todays_list(db))
  require every card in found { card == meaning.card_of(db, cashier, card.item) }
  claim every card in found {
    card.is_kept(now) == meaning.keeps(db, cashier, card.item, now)
      and card.check_at() == meaning.check_at(db, cashier, card.item)
  }

  claim meaning.is_retention_of(db, cashier, now, learning.retention(found, now))

  spec items = found.map(card => card.item)
  spec listed = meaning.todays_list(db)
  prove every card in found {
    card.is_kept(now) == meaning.keeps(db, cashier, card.item, now)
      and card.check_at() == meaning.check_at(db, cashier, card.item)
  }

  permutation_filter(items, listed, it => meaning.keeps(db, cashier, it, now))
  prove found.filter(it => it.is_kept(now)).map(it => it.item)
    == items.filter(it => meaning.keeps(db, cashier, it, now))
  prove found.filter(it => it.is_kept(now)).sum(it => it.item.weekly_sales)
    == found.filter(it => it.is_kept(now)).map(it => it.item).sum(it => it.weekly_sales)
  prove found.count(it => it.is_due(now)) == items.count(it => meaning.is_due(db, cashier, it, now))
}
