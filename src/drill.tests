import calls { Seen }
import random
import tasks
import test_tabs { BrowserTab, css }
import server/scenarios { TestClient, anonymous, becomes_true, kill, start, wait }
import ../share/item { Details, ItemName, WeeklySales }
import ./account { joined }
import ./checks { first_day, go_to, top_three }
import ./main { play }
import ./produce { change_item, item_named, open_small_store, open_store }
import ./season { press_keys }

pub fn prompt_of(cashier: TestClient) -> Prompt {
  cashier.send(Server.drill.current()).prompt else panic("there's no produce")
}

// Answers one prompt with each code, and returns the names that were asked.
pub fn type_codes(cashier: TestClient, codes: List<Code>) -> List<Text> {
  var asked = List<Text>()
  for code in codes {
    asked.push(cashier.send(Server.drill.answer(prompt_of(cashier), code)).name)
  }

  asked
}

// In `open_store`, these teach bananas, avocados and limes, which are 950 of its 1,000 sales.
pub const top_three_twice: List<Code> = ["4011", "4046", "4048", "4011", "4046", "4048"]

fn known_sales(cashier: TestClient) -> Int {
  cashier.send(Server.drill.current()).coverage.known_sales
}

test "the best sellers are asked first, and it takes two right answers to know one" with scenarios {
  play(() => {
    (_, ann, bo) = (open_store(), joined("ann"), joined("bo"))
    expect type_codes(ann, ["4011", "4046", "4048"]) == ["Bananas", "Avocados", "Limes"]
    expect known_sales(ann) == 0
    expect type_codes(ann, ["4011", "1", "4048"]) == ["Bananas", "Avocados", "Limes"]
    expect known_sales(ann) == 650 and prompt_of(ann).name == "Garlic"
    expect known_sales(bo) == 0 and prompt_of(bo).name == "Bananas"
  })
}

test "a miss in review makes an item unknown until it's right twice more" with scenarios {
  play(() => {
    (_, ann) = (open_store(), joined("ann"))
    _ = type_codes(ann, top_three_twice + ["4608", "4608"])
    expect known_sales(ann) == 1_000
    expect ann.send(Server.drill.answer(prompt_of(ann), each("4046", none))).name == "Bananas"
    expect known_sales(ann) == 500
    expect type_codes(ann, ["4011"]) == ["Bananas"] and known_sales(ann) == 500
    expect type_codes(ann, ["4011"]) == ["Bananas"] and known_sales(ann) == 1_000
  })
}

test "a new code has to be learned, but a new name doesn't" with scenarios {
  play(() => {
    (sue, ann) = (open_store(), joined("ann"))
    _ = type_codes(ann, top_three_twice)
    change_item(sue, "Limes", it => { it.name = "Key limes" })
    expect known_sales(ann) == 950
    change_item(sue, "Bananas", it => { it.code = "94011" })
    expect known_sales(ann) == 450 and prompt_of(ann).name == "Bananas"
    change_item(sue, "Bananas", it => { it.code = "4011" })
    expect known_sales(ann) == 950
  })
}

test "a removed item leaves the coverage, and doesn't pass its answers on" with scenarios {
  play(() => {
    (sue, ann) = (open_store(), joined("ann"))
    _ = type_codes(ann, top_three_twice)
    bananas = item_named(sue, "Bananas")
    sue.send(Server.produce.remove(Seen.of(bananas)))
    expect ann.send(Server.drill.current()).coverage
      == Coverage { known_sales: 450, all_sales: 500, known_items: 2, all_items: 3 }
    sue.send(Server.produce.add(bananas.details()))
    expect known_sales(ann) == 450
  })
}

test "a prompt that's submitted again keeps its first answer, even after a restart" with scenarios {
  play(() => {
    (_, ann) = (open_store(), joined("ann"))
    prompt = prompt_of(ann)
    first = ann.send(Server.drill.answer(prompt, each("4011", "4046")))
    kill()
    start([])
    again = ann.send(Server.drill.answer(prompt, "4011"))
    expect not first.is_repeat and again == Feedback { ..first, is_repeat: true }
    expect prompt_of(ann).number == 2 and known_sales(ann) == 0
  })
}

test "when two cashiers each submit a prompt three times at once, each counts once" with scenarios {
  play(() => {
    _ = open_store()
    cashiers = [joined("ann"), joined("bo")]
    call = Server.drill.answer(prompt_of(cashiers[0]), "4011")
    simulate(only: [], () => {
      replies = tasks.map_index(6, i => cashiers[i % 2].send(call))
      expect replies.count(reply => not reply.is_repeat) == 2
      for cashier in cashiers { expect prompt_of(cashier).number == 2 }
    })
  })
}

test "an answer counts once if the server crashes or its disk fails" with scenarios {
  play(() => {
    (_, ann) = (open_store(), joined("ann"))
    call = Server.drill.answer(prompt_of(ann), "4011")
    _ = simulate(() => ann.post_call(call))
    expect ann.send(call).outcome is :right
    expect prompt_of(ann).number == 2
  })
}

test "nobody can answer a prompt that they weren't given" with scenarios {
  play(() => {
    (sue, ann) = (open_store(), joined("ann"))
    (given, garlic) = (prompt_of(ann), item_named(sue, "Garlic"))
    for forged in [
      Prompt { ..given, number: 0 },
      Prompt { ..given, number: 2 },
      Prompt { number: 1, item_id: garlic.id, name: garlic.name },
    ] {
      expect ann.send(Server.drill.answer(forged, "4608")) fails e and e.code == "not_due"
    }

    expect anonymous().send(Server.drill.answer(given, "4011")) fails e and e.kind is :signed_out
    expect prompt_of(ann) == given
  })
}

// ## Through the page

fn ring_up(tab: BrowserTab, code: Str) {
  tab.type("Code", code)
  tab.press("enter")
}

fn asked_on(tab: BrowserTab) -> Text { tab.texts(css("#prompt")).join("") }

// The cashier's last few answers, with the oldest first.
fn outcomes(cashier: TestClient) -> List<(Text, Outcome)> {
  cashier.send(Server.drill.current()).receipt.reversed().map(it => (it.name, it.outcome))
}

test "a cashier learns the best sellers, and sees their coverage grow" with scenarios, test_tabs {
  play(() => {
    (_, tab) = (open_store(), joined("ann").open_tab("/"))
    expect asked_on(tab) == "Bananas" and tab.is_focused("Code")
    expect tab.is_visible("0% of produce sales you could ring up")
    expect not tab.received_text().contains(`"4011"`)
    for code in ["4011", "4046", "4048", "4011"] { ring_up(tab, code) }

    expect tab.is_visible("Right twice running. You know Bananas!")
    expect asked_on(tab) == "Avocados" and tab.is_focused("Code") and tab.value("Code") == ""
    expect tab.is_visible("50% of produce sales you could ring up")
    expect tab.is_visible("You know 1 of 4 items.")
    expect tab.attribute(css(".bar > span"), "style")?.contains("50%") == true
    expect tab.texts(css(".to-learn .item-label")) == ["Avocados", "Limes", "Garlic"]
    expect tab.texts(css(".to-learn .number")) == ["30%", "15%", "5%"]
    expect tab.count(css(".streak .done")) == 2
    expect tab.texts(css(".receipt li span")) == ["Bananas", "Limes", "Avocados", "Bananas"]
    expect tab.texts(css(".receipt li b")) == ["learned", "right", "right", "right"]
  })
}

test "the five best sellers to learn are listed, with ties in order of name"
    with scenarios, test_tabs {
  play(() => {
    sue = open_store()
    sue.send(Server.produce.add(Details { name: "Kale", code: "4627", weekly_sales: 150 }))
    sue.send(Server.produce.add(Details { name: "figs", code: "4266", weekly_sales: 150 }))
    expect joined("ann").open_tab("/").texts(css(".to-learn .item-label"))
      == ["Bananas", "Avocados", "figs", "Kale", "Limes"]
  })
}

test "a miss shows what was charged for, and the right code" with scenarios, test_tabs {
  play(() => {
    (_, tab) = (open_store(), joined("ann").open_tab("/"))
    ring_up(tab, "4608")
    expect tab.is_visible("You typed 4608, so the customer would have been charged for")
    expect tab.texts(css(".correction h2")) == ["Garlic", "Bananas"] and tab.is_visible("4011")

    // A double press of Enter doesn't skip the correction, but a later press goes on.
    tab.press("enter")
    expect tab.is_visible("4011")
    wait(2s)
    tab.press("enter")

    ring_up(tab, "9999")
    expect tab.texts(css(".correction h2")) == ["No item has that code", "Avocados"]
    wait(2s)
    tab.click("Next item")
    wait(2s)

    tab.click("I don't know")
    expect tab.texts(css(".correction h2")) == ["Limes"] and tab.is_visible("4048")
    expect tab.texts(css(".receipt li b")) == ["didn't know", "no such code", "rang up Garlic"]
  })
}

test "the keypad types a code, and a slip that isn't one doesn't count" with scenarios, test_tabs {
  play(() => {
    (_, ann) = (open_store(), joined("ann"))
    tab = ann.open_tab("/")
    ring_up(tab, each("", "4o11"))
    expect tab.is_visible("Type the code in digits, and then press Enter.")
    expect prompt_of(ann).number == 1
    for key in ["Clear", "4", "0", "1", "1", "Enter"] { tab.click(key) }
    expect tab.is_visible("Bananas: right.") and asked_on(tab) == "Avocados"
  })
}

test "an answer counts once, whatever the network does" with scenarios, test_tabs {
  play(() => {
    (_, ann) = (open_store(), joined("ann"))
    tab = ann.open_tab("/")
    tab.set_network(each(:lost_request(1), :lost_reply(1), :repeat(5s), :late_request(3s)))
    ring_up(tab, "4011")
    tab.press("enter")
    wait(45s)
    expect prompt_of(ann).number == 2 and asked_on(tab) == "Avocados"
    expect tab.is_visible("Bananas: right.")
  })
}

test "an answer that couldn't be sent stays, and can be sent again" with scenarios, test_tabs {
  play(() => {
    (_, tab) = (open_store(), joined("ann").open_tab("/"))
    tab.set_network(:offline)
    ring_up(tab, "4011")
    wait(1m)
    expect tab.has_text(css("body"), "can't be reached") and tab.value("Code") == "4011"
    tab.set_network(:ok)
    tab.click("Enter")
    expect becomes_true(30s, () => asked_on(tab) == "Avocados")
  })
}

test "a prompt that's answered in two tabs counts once" with scenarios, test_tabs {
  play(() => {
    (_, ann) = (open_store(), joined("ann"))
    (till, phone) = (ann.open_tab("/"), ann.open_tab("/", browser: "phone"))
    phone.type("Code", "4046")
    ring_up(till, "4011")
    phone.click("Enter")
    expect phone.is_visible("You had already answered that prompt, so your first answer stands.")
    expect asked_on(phone) == "Avocados" and phone.texts(css(".receipt li b")) == ["right"]
  })
}

test "new counts don't change a prompt, whether or not its cashier is typing"
    with scenarios, test_tabs {
  play(() => {
    (sue, ann) = (open_store(), joined("ann"))
    (typing, idle) = (ann.open_tab("/"), joined("bo").open_tab("/"))
    typing.type("Code", "4011")
    change_item(sue, "Garlic", it => { it.weekly_sales = 900 })
    expect becomes_true(15s, () => idle.texts(css(".to-learn .item-label"))[0] == "Garlic")
    expect asked_on(idle) == "Bananas" and asked_on(typing) == "Bananas"
    typing.click("Enter")
    expect typing.is_visible("The produce list has just changed, so that answer wasn't counted.")
    expect asked_on(typing) == "Garlic" and typing.value("Code") == ""
    expect prompt_of(ann).number == 1
  })
}

test "a cashier who comes before the produce is told to wait" with scenarios, test_tabs {
  play(() => {
    tab = joined("ann").open_tab("/")
    expect tab.is_visible("There's nothing to practice yet") and not tab.is_visible("Enter produce")
    _ = open_store()
    expect becomes_true(15s, () => asked_on(tab) == "Bananas")
  })
}

// ## A list that changes under a prompt

// Returns Sue, and Ann, who knows all three items of the small store.
pub fn knows_all_three() -> (TestClient, TestClient) {
  (sue, ann) = (open_small_store(), joined("ann"))
  _ = type_codes(ann, top_three + top_three)
  (sue, ann)
}

const kiwis = Details { name: "Kiwis", code: "4030", weekly_sales: 400 }
const not_counted = "The produce list has just changed, so that answer wasn't counted."

test "a prompt stays when a new item comes first, and its answer isn't counted"
    with scenarios, test_tabs {
  play(() => {
    (sue, ann) = knows_all_three()
    tab = ann.open_tab("/")
    expect asked_on(tab) == "Bananas"
    sue.send(Server.produce.add(kiwis))
    expect becomes_true(15s, () => tab.is_visible("71.4% of produce sales you could ring up"))
    expect asked_on(tab) == "Bananas" and tab.texts(css(".to-learn .item-label")) == ["Kiwis"]
    expect asked_on(ann.open_tab("/")) == "Kiwis"
    press_keys(tab, "4011\n")
    expect tab.is_visible(not_counted) and prompt_of(ann).number == 7 and asked_on(tab) == "Kiwis"
  })
}

test "a prompt still counts after a change that leaves it first" with scenarios, test_tabs {
  play(() => {
    (sue, ann) = knows_all_three()
    tab = ann.open_tab("/")
    change_item(sue, "Lemons", it => { it.weekly_sales = 250 })
    wait(3s)
    press_keys(tab, "4011\n")
    expect tab.is_visible("Bananas: right.") and prompt_of(ann).number == 8
  })
}

type Place = Int where 0 <= it < 3
type Sales = Int where 0 <= it <= 9  // in hundreds

type ListChange =
  | add(Sales)
  | recount(Place, Sales)
  | rename(Place)
  | recode(Place)
  | remove(Place)
  | remove_all

type ListChanges = List<ListChange> where it.size <= 4

// `step` makes each new name and code unique.
fn make_change(sue: TestClient, change: ListChange, step: Int) {
  items = sue.send(Server.produce.list())
  (name, code) = (ItemName.of("Item {step}") else never, Code.of("{step}") else never)
  match change {
    :add(sales) => sue.send(Server.produce.add(Details { name, code, weekly_sales: sales * 100 }))
    :recount(at, sales) if at < items.size => {
      change_item(sue, items[at].name, it => { it.weekly_sales = sales * 100 })
    }
    :rename(at) if at < items.size => change_item(sue, items[at].name, it => { it.name = name })
    :recode(at) if at < items.size => change_item(sue, items[at].name, it => { it.code = code })
    :remove(at) if at < items.size => sue.send(Server.produce.remove(Seen.of(items[at])))
    :remove_all => for it in items { sue.send(Server.produce.remove(Seen.of(it))) }
    else => {}
  }
}

// Ann reads Bananas, and the list changes before or after her first digits.
fn answer_after(changes: [ListChange], digits_before: Int) {
  (sue, ann) = (open_small_store(), joined("ann"))
  (tab, read) = (ann.open_tab("/"), prompt_of(ann))
  press_keys(tab, "4011"[..digits_before])
  for step, change in changes {
    make_change(sue, change, step)
    wait(3s)
    expect asked_on(tab) == "Bananas"
  }

  first = ann.send(Server.drill.current()).prompt
  press_keys(tab, "{"4011"[digits_before..]}\n")
  if first?.item_id == read.item_id and first?.name == "Bananas" {
    is_right = item_named(sue, "Bananas").code == "4011"
    expect outcomes(ann) == [("Bananas", if is_right { :right } else { :no_such_code })]
  } else {
    expect outcomes(ann).is_empty() and tab.is_visible(not_counted)
    expect asked_on(tab) == (first?.name else "")
  }
}

test "an answer is only saved against the item that was read" (changes: ListChanges)
    with scenarios, test_tabs {
  set_time_limit(5m)
  play(() => answer_after(changes, digits_before: each(0, 2)))
}

test "a prompt stays even while the list is empty" with scenarios, test_tabs {
  play(() => answer_after(each([:remove_all], [:remove_all, :add(4)]), digits_before: each(0, 2)))
}

test "opening Practice afresh gives the new order" with scenarios, test_tabs {
  play(() => {
    (sue, ann) = knows_all_three()
    tab = ann.open_tab("/")
    sue.send(Server.produce.add(kiwis))
    wait(3s)
    if each(true, false) {
      tab.reload()
    } else {
      tab.click("My progress")
      if each(true, false) { tab.click("Practice") } else { tab.back() }
    }

    expect asked_on(tab) == "Kiwis"
  })
}

// ## Pressing twice

// Returns a point in the window. `across` and `down` are fractions of the target's size.
fn spot_in(tab: BrowserTab, target: Str, across: F64 = 0.5, down: F64 = 0.5) -> (F64, F64) {
  box = tab.bounding_box(target)
  (box.x + box.width * across, box.y + box.height * down)
}

// Presses whatever is at that point of the window by now.
fn press_at(tab: BrowserTab, spot: (F64, F64), by_finger: Bool) {
  page = tab.bounding_box(css("html"))
  (x, y) = (spot.0 - page.x, spot.1 - page.y)
  if by_finger {
    tab.finger_down(css("html"), x, y)
    tab.finger_up()
  } else {
    tab.point_at(css("html"), x, y)
    tab.pointer_down()
    tab.pointer_up()
  }
}

test "a code that's typed after a double click on Next item counts" with scenarios, test_tabs {
  play(() => {
    (_, ann) = (open_small_store(), joined("ann"))
    tab = ann.open_tab("/")
    press_keys(tab, "9\n")
    wait(2s)
    _ = tab.bounding_box("Next item")  // Only Chromium knows what the second click lands on.
    tab.double_click("Next item")
    press_keys(tab, "4048\n")
    expect outcomes(ann) == [("Bananas", :no_such_code), ("Limes", :right)]
  })
}

test "a second tap on Next item does nothing, but a later I don't know is a miss"
    with scenarios, test_tabs {
  play(() => {
    (_, ann) = (open_small_store(), joined("ann"))
    tab = ann.open_tab("/")
    tab.resize(390, 844)
    for key in ["9", "Enter"] { tab.tap(key) }
    wait(2s)
    spot = spot_in(tab, "Next item")
    press_at(tab, spot, by_finger: true)
    wait(600ms)
    press_at(tab, spot, by_finger: true)
    expect outcomes(ann) == [("Bananas", :no_such_code)]
    expect asked_on(tab) == "Limes" and tab.value("Code") == ""
    wait(2s)
    tab.tap("I don't know")
    expect outcomes(ann) == [("Bananas", :no_such_code), ("Limes", :passed)]
  })
}

const screen_sizes: List<(Int, Int)> = [(1_280, 800), (390, 844), (320, 500), (667, 320)]

type PressSeed = Int where 0 <= it < 24

test "a press that brings a new prompt can be repeated for a second, to no effect" (seed: PressSeed)
    with scenarios, test_tabs {
  set_time_limit(5m)
  play(() => {
    (sue, ann) = (open_small_store(), joined("ann"))
    (tab, (width, height)) = (ann.open_tab("/"), screen_sizes[seed % screen_sizes.size])
    tab.resize(width, height)

    // "I don't know" brings a prompt too, if it isn't counted.
    button = if seed % 3 == 2 { "I don't know" } else { "Next item" }
    press_keys(tab, if button == "Next item" { "9\n" } else { "9" })
    change_item(sue, "Lemons", it => { it.weekly_sales = 900 })
    wait(3s)
    before = outcomes(ann)

    var rng = random.new(seed)
    (by_finger, places) = (rng.below(2) == 0, [0.1, 0.5, 0.9])
    tab.hover(button)
    spot = spot_in(tab, button, places[rng.below(3)], places[rng.below(3)])
    press_at(tab, spot, by_finger)
    for _ in 0..=rng.below(2) {
      wait([0ms, 150ms, 450ms][rng.below(3)])
      press_at(tab, spot, by_finger)
      expect outcomes(ann) == before and asked_on(tab) == "Lemons"
      expect tab.is_focused("Code") and tab.value("Code") == ""
    }

    press_keys(tab, "4053\n")
    expect outcomes(ann) == before + [("Lemons", :right)]
  })
}

test "the keypad works at once after Next item" with scenarios, test_tabs {
  play(() => {
    (_, ann) = (open_small_store(), joined("ann"))
    tab = ann.open_tab("/")
    tab.resize(390, 844)
    keys = ["4", "0", "4", "8", "Enter"].map(key => spot_in(tab, key))
    press_keys(tab, "9\n")
    wait(2s)
    tab.tap("Next item")
    for key in keys { press_at(tab, key, by_finger: true) }
    expect outcomes(ann) == [("Bananas", :no_such_code), ("Limes", :right)]
  })
}

// ## Checks

fn figures_on(tab: BrowserTab) -> List<Text> { tab.texts(css(".shares strong, .counts small")) }

test "a check is marked, and passing it raises the kept share" with scenarios, test_tabs {
  play(() => {
    (_, ann) = first_day()
    go_to(2, "09:00")
    tab = ann.open_tab("/")
    expect figures_on(tab) == ["90%", "0%", "You know 3 of 4 items.", "3 checks due"]
    expect asked_on(tab) == "Bananas" and tab.is_visible("Check")
    expect tab.has_text(css(".kept-meaning"), "A code is kept once")
    ring_up(tab, "4011")
    expect tab.is_visible("Check passed. You've kept Bananas!")
    expect tab.texts(css(".receipt li b"))[..2] == ["check passed", "learned"]
    ring_up(tab, "4048")
    expect figures_on(tab) == ["90%", "75%", "You know 3 of 4 items.", "1 check due"]
    ring_up(tab, "4053")
    expect figures_on(tab) == ["90%", "90%", "You know 3 of 4 items.", "No checks due"]
    expect asked_on(tab) == "Kiwis" and tab.count(css("#check")) == 0
    expect tab.count(css(".caught-up")) == 0
  })
}

test "a cashier is caught up only while nothing is unknown or due" with scenarios, test_tabs {
  play(() => {
    (sue, ann) = first_day()
    _ = type_codes(ann, ["4030", "4030"])
    tab = ann.open_tab("/")
    expect tab.texts(css(".caught-up")) == ["You're caught up. Next check: Mar 2, 2027, 5:00 AM"]
    go_to(2, "05:00")
    expect becomes_true(15s, () => tab.is_visible("4 checks due"))
    expect tab.count(css(".caught-up")) == 0
    for name in ["Bananas", "Limes", "Lemons", "Kiwis"] {
      change_item(sue, name, it => { it.weekly_sales = 0 })
    }

    expect becomes_true(15s, () => tab.texts(css(".caught-up")) == ["You're caught up."])
  })
}

test "a check that falls due doesn't move a phone's keypad" with scenarios, test_tabs {
  play(() => {
    (_, ann) = first_day()
    _ = type_codes(ann, ["4030", "4030"])
    tab = ann.open_tab("/")
    tab.resize(each(320, 360), 740)
    keypad = tab.bounding_box(css(".keypad"))
    go_to(2, "05:00")
    expect becomes_true(15s, () => tab.is_visible("4 checks due"))
    expect tab.bounding_box(css(".keypad")) == keypad
  })
}

test "a check that falls due comes after the prompt that's on the till" with scenarios, test_tabs {
  play(() => {
    (_, ann) = first_day()
    go_to(2, "04:59")
    tab = ann.open_tab("/")
    if each(true, false) { tab.type("Code", "40") }
    go_to(2, "05:01")
    expect becomes_true(15s, () => tab.is_visible("3 checks due"))
    expect asked_on(tab) == "Kiwis" and tab.count(css("#check")) == 0
    ring_up(tab, "4030")
    expect tab.is_visible("Kiwis: right.")
    expect asked_on(tab) == "Bananas" and tab.is_visible("Check")
  })
}

test "a prompt that a check waits behind outlasts a new name, but follows other tabs"
    with scenarios, test_tabs {
  play(() => {
    (sue, ann) = first_day()
    tab = ann.open_tab("/")
    go_to(2, "09:00")
    expect becomes_true(15s, () => tab.is_visible("3 checks due")) and asked_on(tab) == "Kiwis"
    if each(true, false) {
      change_item(sue, "Kiwis", it => { it.name = "Gold kiwis" })
      expect becomes_true(15s, () => tab.is_visible("Gold kiwis")) and asked_on(tab) == "Kiwis"
      ring_up(tab, "4030")
      expect tab.is_visible(not_counted) and asked_on(tab) == "Bananas"
    } else {
      _ = type_codes(ann, ["4011"])
      expect becomes_true(15s, () => asked_on(tab) == "Limes")
    }
  })
}

test "a check that falls due during a correction is asked next" with scenarios, test_tabs {
  play(() => {
    (_, ann) = first_day()
    tab = ann.open_tab("/")
    ring_up(tab, "1")
    go_to(2, "09:00")
    expect becomes_true(15s, () => tab.is_visible("3 checks due"))
    wait(2s)
    tab.click("Next item")
    expect asked_on(tab) == "Bananas"
  })
}
