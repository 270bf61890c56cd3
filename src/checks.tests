import test_tabs { css }
import time
import server/private_rows { Private }
import server/scenarios { TestClient, checkpoint, kill, move_clock, start }
import ../share/item { Code, Details }
import ../share/percent
import ./account { joined, signed_in }
import ./drill { Feedback, Prompt, prompt_of, type_codes }
import ./main { play }
import ./people { invited }
import ./produce { change_item, column, open_small_store }
import ./progress
import ./state { Answer, Item, State }
import ./learning

fn hour(number: Int) -> Moment { Moment.epoch() + 1h * number }

test "the waits are 20 hours, then 3, 7 and 21 days, and then 60 each time" {
  var wait = after_right_answer(none, hour(0))
  expect wait.ends == hour(20)
  for days in [3, 7, 21, 60, 60, 60] {
    passed_at = wait.ends
    wait = after_right_answer(wait, passed_at)
    expect wait.ends - passed_at == 24h * days
  }
}

test "an early answer moves nothing, even if the clock has been set back" {
  wait = after_right_answer(none, hour(0))
  expect after_right_answer(wait, each(hour(-100), hour(0), hour(12), hour(20) - 1us)) == wait
}

test "each check after the first can be passed 8 hours before its wait ends, and no sooner" {
  var wait = after_right_answer(after_right_answer(none, hour(0)), hour(20))
  for days in [7, 21, 60, 60] {
    due = wait.ends - 8h
    expect wait.falls_due() == due and after_right_answer(wait, due - 1us) == wait
    next = after_right_answer(wait, due)
    expect next.ends - due == 24h * days and after_right_answer(next, wait.ends) == next
    wait = next
  }
}

test "a late answer passes one check, and the next wait starts from it" {
  expect after_right_answer(after_right_answer(none, hour(0)), hour(9_000))
    == Wait { stage: :passed_once, ends: hour(9_072) }
}

test "an item is kept from its first pass until 7 days after its wait ends" {
  learned = after_right_answer(none, hour(0))
  expect not learned.is_kept(each(hour(0), hour(20), hour(100)))
  passed = after_right_answer(learned, hour(20))
  expect passed.is_kept(hour(20)) and passed.is_kept(hour(20 + 72 + 168) - 1us)
  expect not passed.is_kept(hour(20 + 72 + 168))
}

// ## Ann's days

// Day 1 is the day on which a scene starts, March 1.
fn time_on(day_number: Int, clock: Str) -> Moment {
  on_day_one = time.parse("2027-03-01T{clock}:00Z") else panic("that isn't a time")
  on_day_one + 24h * (day_number - 1)
}

// Sets the server's clock, apart from the few seconds that the scene's steps have taken.
pub fn go_to(day_number: Int, clock: Str) {
  move_clock(time_on(day_number, clock) - Moment.from_ms(checkpoint().at).round_down(1m))
}

// Returns Sue, a supervisor, and Ann, who has learned everything but kiwis at 09:00 on day 1.
pub fn first_day() -> (TestClient, TestClient) {
  (sue, ann) = (invited("sue", :supervisor).0, joined("ann"))
  sue.send(Server.produce.add(Details { name: "Kiwis", code: "4030", weekly_sales: 100 }))
  sue.send(Server.produce.add(Details { name: "Bananas", code: "4011", weekly_sales: 500 }))
  sue.send(Server.produce.add(Details { name: "Lemons", code: "4053", weekly_sales: 150 }))
  sue.send(Server.produce.add(Details { name: "Limes", code: "4048", weekly_sales: 250 }))
  _ = type_codes(ann, top_three + top_three)
  expect figures(ann) == "90% known, 0% kept, 0 due"
  (sue, ann)
}

pub const top_three: List<Code> = ["4011", "4048", "4053"]

fn figures(cashier: TestClient) -> Text {
  shown = cashier.send(Server.drill.current())
  known = percent.text(shown.coverage.known_sales, shown.coverage.all_sales)
  kept = percent.text(shown.retention.kept_sales, shown.coverage.all_sales)
  "{known} known, {kept} kept, {shown.retention.checks_due} due"
}

fn next_check(cashier: TestClient) -> Moment? {
  cashier.send(Server.drill.current()).retention.next_check?.round_down(1m)
}

fn asked(cashier: TestClient) -> Text {
  prompt = prompt_of(cashier)
  if prompt.is_check { "{prompt.name}, as a check" } else { prompt.name }
}

test "the first checks fall due 20 hours after the codes were learned" with scenarios {
  play(() => {
    (_, ann) = first_day()
    go_to(2, "04:59")
    expect figures(ann) == "90% known, 0% kept, 0 due" and asked(ann) == "Kiwis"
    go_to(2, "05:00")
    expect figures(ann) == "90% known, 0% kept, 3 due" and asked(ann) == "Bananas, as a check"
  })
}

test "each check that's passed raises the kept share, even after a restart" with scenarios {
  play(() => {
    (_, ann) = first_day()
    if each(false, true) {
      kill()
      start([])
    }

    go_to(2, "09:00")
    expect type_codes(ann, ["4011"]) == ["Bananas"] and figures(ann) == "90% known, 50% kept, 2 due"
    expect type_codes(ann, ["4048"]) == ["Limes"] and figures(ann) == "90% known, 75% kept, 1 due"
    expect type_codes(ann, ["4053"]) == ["Lemons"] and figures(ann) == "90% known, 90% kept, 0 due"
    expect asked(ann) == "Kiwis" and next_check(ann) == time_on(5, "01:00")
    go_to(5, "01:00")
    expect figures(ann) == "90% known, 90% kept, 3 due"
  })
}

test "a code lapses a week after its wait, and one late check brings it back" with scenarios {
  play(() => {
    (_, ann) = first_day()
    go_to(2, "09:00")
    _ = type_codes(ann, top_three)
    go_to(12, "08:59")
    expect figures(ann) == "90% known, 90% kept, 3 due"
    go_to(12, "09:00")
    expect figures(ann) == "90% known, 0% kept, 3 due"

    go_to(20, "09:00")
    call = Server.drill.answer(prompt_of(ann), "4011")
    first = ann.send(call)
    expect first.outcome is :remembered and ann.send(call) == Feedback { ..first, is_repeat: true }
    expect figures(ann) == "90% known, 50% kept, 2 due" and next_check(ann) == time_on(27, "01:00")
  })
}

test "a missed check makes the item unknown, and it starts over" with scenarios {
  play(() => {
    (_, ann) = first_day()
    go_to(2, "09:00")
    expect ann.send(Server.drill.answer(prompt_of(ann), "4048")).outcome == :charged_for("Limes")
    expect figures(ann) == "40% known, 0% kept, 2 due"
    expect type_codes(ann, ["4048", "4053", "4011", "4030", "4011", "4030"])
      == ["Limes", "Lemons", "Bananas", "Kiwis", "Bananas", "Kiwis"]
    expect figures(ann) == "100% known, 40% kept, 0 due" and next_check(ann) == time_on(3, "05:00")
  })
}

test "cramming keeps nothing, and puts off no check" with scenarios {
  play(() => {
    (_, ann) = first_day()
    _ = type_codes(ann, ["4030", "4030"])
    go_to(1, "21:00")
    for _ in 0..10 { _ = type_codes(ann, top_three + ["4030"]) }
    expect figures(ann) == "100% known, 0% kept, 0 due" and next_check(ann) == time_on(2, "05:00")
    go_to(2, "05:00")
    expect figures(ann) == "100% known, 0% kept, 4 due"
  })
}

test "a code that's changed and changed back is kept as it was" with scenarios {
  play(() => {
    (sue, ann) = first_day()
    go_to(2, "09:00")
    _ = type_codes(ann, ["4011"])
    change_item(sue, "Bananas", it => { it.code = "4186" })
    expect figures(ann) == "40% known, 0% kept, 2 due" and next_check(ann) is none
    change_item(sue, "Bananas", it => { it.code = "4011" })
    expect figures(ann) == "90% known, 50% kept, 2 due" and next_check(ann) == time_on(5, "01:00")
  })
}

test "an item isn't due while its count is 0" with scenarios {
  play(() => {
    (sue, ann) = first_day()
    go_to(2, "09:00")
    change_item(sue, "Bananas", it => { it.weekly_sales = 0 })
    change_item(sue, "Kiwis", it => { it.weekly_sales = 600 })
    expect figures(ann) == "40% known, 0% kept, 2 due" and asked(ann) == "Kiwis"
    kiwis = prompt_of(ann)
    change_item(sue, "Bananas", it => { it.weekly_sales = 700 })
    expect figures(ann) == "64.7% known, 0% kept, 3 due" and asked(ann) == "Bananas, as a check"

    // It was the list that put bananas first, and not the time.
    expect ann.send(Server.drill.answer(kiwis, "4030")) fails e and e.code == "not_due"
  })
}

test "a review passes a check if the wait has ended by then, even with a count of 0"
    with scenarios {
  play(() => {
    (sue, ann) = first_day()
    _ = type_codes(ann, ["4030", "4030"])
    if each(false, true) {
      change_item(sue, "Bananas", it => { it.weekly_sales = 0 })
    }

    review = prompt_of(ann)
    expect asked(ann) == "Bananas"
    go_to(2, "09:00")
    expect ann.send(Server.drill.answer(review, "4011")).outcome is :remembered
  })
}

test "a prompt still counts after a check falls due, unless the list has put another first"
    with scenarios {
  play(() => {
    (sue, ann) = first_day()
    go_to(2, "04:59")
    call = Server.drill.answer(prompt_of(ann), "4030")
    go_to(2, "05:01")
    if each(false, true) {
      sue.send(Server.produce.add(Details { name: "Kale", code: "4627", weekly_sales: 101 }))
      expect ann.send(call) fails e and e.code == "not_due"
    } else {
      sue.send(Server.produce.add(Details { name: "Kale", code: "4627", weekly_sales: 99 }))
      expect ann.send(call).outcome is :right and asked(ann) == "Bananas, as a check"
    }
  })
}

test "nobody can take a check early by forging its prompt" with scenarios {
  play(() => {
    (sue, ann) = first_day()
    bananas = produce.item_named(sue, "Bananas")
    until = each(none, some(time_on(1, "00:00")), some(time_on(9, "09:00")))
    forged = Prompt { number: 7, item_id: bananas.id, name: "Bananas", is_check: true, until }
    expect ann.send(Server.drill.answer(forged, "4011")) fails e and e.code == "not_due"
  })
}

// ## A shift early

// Returns Sue and Ann, who has learned the whole list at 09:00 on day 1, and passed a check on each
// item at 16:00 on day 2. So her waits end at 16:00 on day 5.
fn second_day() -> (TestClient, TestClient) {
  (sue, ann) = (open_small_store(), joined("ann"))
  _ = type_codes(ann, top_three + top_three)
  pass_all_three(ann, 2, "16:00")
  (sue, ann)
}

fn pass_all_three(ann: TestClient, day_number: Int, clock: Str) {
  go_to(day_number, clock)
  for position, name in ["Bananas", "Limes", "Lemons"] {
    expect asked(ann) == "{name}, as a check"
    expect ann.send(Server.drill.answer(prompt_of(ann), top_three[position])).outcome is :remembered
  }

  expect figures(ann) == "100% known, 100% kept, 0 due"
}

test "every screen has a check falling due 8 hours before its wait ends" with scenarios, test_tabs {
  play(() => {
    (sue, ann) = second_day()
    go_to(5, "07:59")
    expect ann.open_tab("/").texts(css(".caught-up"))
      == ["You're caught up. Next check: Mar 5, 2027, 8:00 AM"]
    (mine, team) = (ann.open_tab("/progress"), sue.open_tab("/team"))
    expect mine.texts(css(".stats dd"))[4..7]
      == ["0", "Caught up", "Next check: Mar 5, 2027, 8:00 AM"]
    expect column(mine, 5) == List.filled(3, "Mar 5, 2027, 8:00 AM") and column(team, 4) == ["0"]

    go_to(5, "08:00")
    mine.reload()
    team.reload()
    expect mine.texts(css(".stats dd"))[4] == "3" and not mine.is_visible("Caught up")
    expect column(mine, 5) == List.filled(3, "Mar 5, 2027, 8:00 AM Due")
      and column(team, 4) == ["3"]
    till = ann.open_tab("/")
    expect till.is_visible("3 checks due") and till.count(css(".caught-up")) == 0
    expect till.texts(css("#check, #prompt")) == ["Check", "Bananas"]
    till.type("Code", "4011")
    till.press("enter")
    expect till.is_visible("Check passed. You've kept Bananas!")
  })
}

test "a check that's taken early isn't asked again when its old wait ends" with scenarios {
  play(() => {
    (_, ann) = second_day()
    pass_all_three(ann, 5, "09:00")
    if each(false, true) {
      kill()
      start([])
    }

    expect next_check(ann) == time_on(12, "01:00")
    go_to(5, "16:00")
    for code in top_three {
      expect figures(ann) == "100% known, 100% kept, 0 due" and not prompt_of(ann).is_check
      expect ann.send(Server.drill.answer(prompt_of(ann), code)).outcome is :right
    }

    expect ann.send(Server.progress.mine()).items.map(it => it.check_at?.round_down(1m))
      == List.filled(3, some(time_on(12, "01:00")))
  })
}

test "each wait starts from the early answer, and is as long as ever" with scenarios {
  play(() => {
    (_, ann) = second_day()
    pass_all_three(ann, 5, "09:00")
    pass_all_three(ann, 12, "08:00")
    expect next_check(ann) == time_on(33, "00:00")

    // A session lasts 30 days.
    go_to(33, "07:00")
    ann_again = signed_in("ann")
    pass_all_three(ann_again, 33, "07:00")
    expect next_check(ann_again) == time_on(92, "23:00")
  })
}

test "an early miss is a miss" with scenarios {
  play(() => {
    (_, ann) = second_day()
    go_to(5, "09:00")
    expect ann.send(Server.drill.answer(prompt_of(ann), "4048")).outcome == :charged_for("Limes")
    expect figures(ann) == "50% known, 50% kept, 2 due"
  })
}

test "a code lapses no sooner for having fallen due early" with scenarios, test_tabs {
  play(() => {
    (_, ann) = second_day()
    go_to(12, "15:59")
    expect figures(ann) == "100% known, 100% kept, 3 due"
    go_to(12, "16:00")
    expect figures(ann) == "100% known, 0% kept, 3 due"

    // The checks fell due at 08:00 on day 5.
    expect ann.open_tab("/").has_text(css(".kept-meaning"), "due for a week and 8 hours")
  })
}

test "a prompt still counts after a check falls due early" with scenarios {
  play(() => {
    (sue, ann) = second_day()
    sue.send(Server.produce.add(Details { name: "Kiwis", code: "4030", weekly_sales: 400 }))
    go_to(5, "07:59")
    kiwis = prompt_of(ann)
    go_to(5, "08:01")
    expect kiwis.name == "Kiwis" and ann.send(Server.drill.answer(kiwis, "4030")).outcome is :right
    expect asked(ann) == "Bananas, as a check"
  })
}

test "an item with a count of 0 doesn't fall due early either" with scenarios, test_tabs {
  play(() => {
    (sue, ann) = second_day()
    go_to(5, "09:00")
    change_item(sue, "Bananas", it => { it.weekly_sales = 0 })
    expect figures(ann) == "100% known, 100% kept, 2 due" and asked(ann) == "Limes, as a check"
    tab = ann.open_tab("/progress")
    expect column(tab, 1)[2] == "Bananas" and column(tab, 5)[2] == ""
  })
}

test "an answer that was saved before there was leeway passes its check too" {
  var db = State {}
  db.names.put("ann", "Ann")
  db.items.put("1", Item { name: "Bananas", code: "4011", weekly_sales: 500 })

  // These are the outcomes that she was told then.
  told: List<(Moment, learning.Outcome)> = [
    (time_on(1, "09:00"), :right),
    (time_on(1, "09:00"), :learned),
    (time_on(2, "16:00"), :remembered),
    (time_on(5, "09:00"), :right),
    (time_on(5, "16:00"), :remembered),
  ]

  for done, (at, outcome) in told {
    answer = Answer { item_id: "1", name: "Bananas", code: "4011", typed: "4011", outcome, at }
    db.answers.insert(("ann", done + 1), Private("ann", answer))
  }

  report = progress.report(db, private_rows.read_as("ann"), time_on(5, "17:00"))
  expect report.retention.kept_sales == 500 and report.retention.next_check == time_on(12, "01:00")
}
