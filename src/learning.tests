import ../share/item { ItemName, WeeklySales }

fn card(name: ItemName, weekly_sales: WeeklySales, answers: List<Code?> = []) -> Card {
  Card { item: Listed { id: name, name, code: "4011", weekly_sales }, answers }
}

// Returns the names that are asked of a cashier who gets every code right.
fn asked(take cards: List<Card>, prompts: Size) -> Text {
  var names = List<Text>()
  for answered in 0..prompts {
    next = next_card(cards, answered, Moment.epoch()) else break
    edit chosen = cards[next]
    names.push(chosen.item.name)
    chosen.answers.insert(0, chosen.item.code)
    chosen.last_prompt = answered + 1
  }

  names.join(" ")
}

test "an item is known when its last two answers match its current code" {
  expect card("a", 1, ["4011", "4011"]).is_known()
  expect card("a", 1, ["4011", "4011", "9999"]).is_known()
  expect not card("a", 1, []).is_known() and not card("a", 1, ["4011"]).is_known()
  expect not card("a", 1, ["4011", "9999", "4011"]).is_known()
  expect not card("a", 1, [none, "4011", "4011"]).is_known()
  expect not card("a", 1, ["04011", "04011"]).is_known()
}

test "coverage goes by sales, and not by the number of items" {
  cards = [card("a", 700, ["4011", "4011"]), card("b", 200, ["4011"]), card("c", 100)]
  expect coverage(cards)
    == Coverage { known_sales: 700, all_sales: 1_000, known_items: 1, all_items: 3 }
  expect coverage([]) == Coverage { known_sales: 0, all_sales: 0, known_items: 0, all_items: 0 }
}

test "the best sellers are learned three at a time, and then everything is reviewed" {
  cards = [card("d", 1), card("b", 30), card("e", 0), card("a", 50), card("c", 15)]
  expect asked(cards, 13) == "a b c a b c d e d e a b c"
}

test "items that sell equally well are asked in the list's order" {
  expect asked([card("a", 5), card("b", 5), card("c", 5), card("d", 5)], 4) == "a b c a"
}

test "a short list is still drilled, and an empty one isn't" {
  expect asked([card("a", 5)], 3) == "a a a"
  expect asked([card("a", 5), card("b", 9)], 4) == "b a b a"
  expect asked([], 3) == ""
}

test "someone who is always right is asked each item twice before any review" (sales: List<u8>) {
  var cards = List<Card>()
  for number, count in sales { cards.push(card("{number}", count)) }
  names = asked(cards, 2 * sales.size)
  for it in cards {
    expect names.words().list().count(name => name == it.item.name) == 2
  }
}
