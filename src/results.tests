// The proofs in learning.stet take the cards on trust. This checks that they're the right ones, by
// playing long random days against a plain model that keeps every answer.
import random
import server/scenarios { TestClient, kill, start }
import ../share/item { Code, WeeklySales }
import ./account { joined }
import ./drill { prompt_of }
import ./main { play }
import ./produce { change_item, open_store }

data Typed { name: Text, code: Text? }

fn knows(history: [Typed], item: Listed) -> Bool {
  codes = history.filter(it => it.name == item.name).map(it => it.code)
  codes.size >= 2 and codes[codes.size - 2..].all(code => code == item.code)
}

// `items` has the best seller first.
fn due(history: [Typed], items: [Listed]) -> Text {
  unknown = items.filter(item => not knows(history, item))
  just_asked = history[max(0, history.size - 2)..].map(it => it.name)
  if unknown.first_where(item => not just_asked.has(item.name)) is some(best) { return best.name }
  choices = if unknown.is_empty() { items.map(it => it.name) } else { unknown.map(it => it.name) }
  choices.min_by(name => history.find_last_where(it => it.name == name) else -1) else never
}

fn check_against_model(cashier: TestClient, history: [Typed], items: [Listed]) {
  shown = cashier.send(Server.drill.current())
  known = items.filter(item => knows(history, item))
  expect shown.coverage.known_sales == known.sum(item => item.weekly_sales)
  expect shown.coverage.known_items == known.size
  expect shown.prompt?.name == due(history, items) and shown.prompt?.number == history.size + 1
}

// Each item swaps between two codes, so that old answers come to match again.
fn other_code(code: Str) -> Code {
  Code.of(if code.size == 4 { "9{code}" } else { "{code[1..]}" }) else never
}

test "the server agrees with a plain model, through new counts, codes and a restart" (seed: u8)
    with scenarios {
  set_time_limit(5m)
  play(() => {
    (sue, cashiers) = (open_store(), [joined("ann"), joined("bo")])
    var rng = random.new(seed), histories = [List<Typed>(), List<Typed>()]
    for step in 0..50 {
      items = sue.send(Server.produce.list())
      who = rng.below(2)
      check_against_model(cashiers[who], histories[who], items)
      prompt = prompt_of(cashiers[who])
      asked = items.first_where(item => item.id == prompt.item_id) else never
      other = items[rng.below(items.size)]
      typed: Code? = match rng.below(10) {
        0 => none
        1 => other.code
        2 => other_code(asked.code)
        else => asked.code
      }

      _ = cashiers[who].send(Server.drill.answer(prompt, typed))
      histories[who].push(Typed { name: asked.name, code: typed })
      match rng.below(10) {
        0 => {
          _ = cashiers[who].send(Server.drill.answer(prompt, asked.code))
        }
        1 => change_item(sue, other.name, it => { it.code = other_code(other.code) })
        2 => change_item(sue, other.name, it => { it.weekly_sales = WeeklySales(step % 4 * 150) })
        else => {}
      }

      if step == 30 {
        kill()
        start([])
      }
    }
  })
}
