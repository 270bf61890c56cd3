import calls { Seen }
import tasks
import server/scenarios { TestClient, anonymous, kill, start }
import ./account { joined }
import ./main { play }
import ./produce { change_item, item_named, open_store }

pub fn prompt_of(cashier: TestClient) -> Prompt {
  cashier.send(Server.drill.current()).prompt else panic("there's no produce")
}

// Answers one prompt with each code, and returns the names that were asked.
pub fn type_codes(cashier: TestClient, codes: List<Code>) -> List<Text> {
  var asked = List<Text>()
  for code in codes {
    asked.push(cashier.send(Server.drill.answer(prompt_of(cashier), code)).name)
  }

  asked
}

// In `open_store`, these teach bananas, avocados and limes, which are 950 of its 1,000 sales.
pub const top_three_twice: List<Code> = ["4011", "4046", "4048", "4011", "4046", "4048"]

fn known_sales(cashier: TestClient) -> Int {
  cashier.send(Server.drill.current()).coverage.known_sales
}

test "the best sellers are asked first, and it takes two right answers to know one" with scenarios {
  play(() => {
    (_, ann, bo) = (open_store(), joined("ann"), joined("bo"))
    expect type_codes(ann, ["4011", "4046", "4048"]) == ["Bananas", "Avocados", "Limes"]
    expect known_sales(ann) == 0
    expect type_codes(ann, ["4011", "1", "4048"]) == ["Bananas", "Avocados", "Limes"]
    expect known_sales(ann) == 650 and prompt_of(ann).name == "Garlic"
    expect known_sales(bo) == 0 and prompt_of(bo).name == "Bananas"
  })
}

test "a miss in review makes an item unknown until it's right twice more" with scenarios {
  play(() => {
    (_, ann) = (open_store(), joined("ann"))
    _ = type_codes(ann, top_three_twice + ["4608", "4608"])
    expect known_sales(ann) == 1_000
    expect ann.send(Server.drill.answer(prompt_of(ann), each("4046", none))).name == "Bananas"
    expect known_sales(ann) == 500
    expect type_codes(ann, ["4011"]) == ["Bananas"] and known_sales(ann) == 500
    expect type_codes(ann, ["4011"]) == ["Bananas"] and known_sales(ann) == 1_000
  })
}

test "a new code has to be learned, but a new name doesn't" with scenarios {
  play(() => {
    (sue, ann) = (open_store(), joined("ann"))
    _ = type_codes(ann, top_three_twice)
    change_item(sue, "Limes", it => { it.name = "Key limes" })
    expect known_sales(ann) == 950
    change_item(sue, "Bananas", it => { it.code = "94011" })
    expect known_sales(ann) == 450 and prompt_of(ann).name == "Bananas"
    change_item(sue, "Bananas", it => { it.code = "4011" })
    expect known_sales(ann) == 950
  })
}

test "a removed item leaves the coverage, and doesn't pass its answers on" with scenarios {
  play(() => {
    (sue, ann) = (open_store(), joined("ann"))
    _ = type_codes(ann, top_three_twice)
    bananas = item_named(sue, "Bananas")
    sue.send(Server.produce.remove(Seen.of(bananas)))
    expect ann.send(Server.drill.current()).coverage
      == Coverage { known_sales: 450, all_sales: 500, known_items: 2, all_items: 3 }
    sue.send(Server.produce.add(bananas.details()))
    expect known_sales(ann) == 450
  })
}

test "a prompt that's submitted again keeps its first answer, even after a restart" with scenarios {
  play(() => {
    (_, ann) = (open_store(), joined("ann"))
    prompt = prompt_of(ann)
    first = ann.send(Server.drill.answer(prompt, each("4011", "4046")))
    kill()
    start([])
    again = ann.send(Server.drill.answer(prompt, "4011"))
    expect not first.is_repeat and again == Feedback { ..first, is_repeat: true }
    expect prompt_of(ann).number == 2 and known_sales(ann) == 0
  })
}

test "when two cashiers each submit a prompt three times at once, each counts once" with scenarios {
  play(() => {
    simulate(only: [], () => {
      _ = open_store()
      cashiers = [joined("ann"), joined("bo")]
      call = Server.drill.answer(prompt_of(cashiers[0]), "4011")
      replies = tasks.map_index(6, i => cashiers[i % 2].send(call))
      expect replies.count(reply => not reply.is_repeat) == 2
      for cashier in cashiers { expect prompt_of(cashier).number == 2 }
    })
  })
}

test "an answer counts once if the server crashes or its disk fails" with scenarios {
  play(() => {
    (_, ann) = (open_store(), joined("ann"))
    call = Server.drill.answer(prompt_of(ann), "4011")
    _ = simulate(() => ann.post_call(call))
    expect ann.send(call).outcome is :right
    expect prompt_of(ann).number == 2
  })
}

test "nobody can answer a prompt that they weren't given" with scenarios {
  play(() => {
    (sue, ann) = (open_store(), joined("ann"))
    (given, garlic) = (prompt_of(ann), item_named(sue, "Garlic"))
    for forged in [
      Prompt { ..given, number: 0 },
      Prompt { ..given, number: 2 },
      Prompt { number: 1, item_id: garlic.id, name: garlic.name },
    ] {
      expect ann.send(Server.drill.answer(forged, "4608")) fails e and e.code == "not_due"
    }

    expect anonymous().send(Server.drill.answer(given, "4011")) fails e and e.kind is :signed_out
    expect prompt_of(ann) == given
  })
}
