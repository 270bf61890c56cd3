import tasks
import test_tabs { BrowserTab, css }
import server/scenarios { TestClient, anonymous, wait }
import ../share/percent
import ./account { joined }
import ./drill { knows_all_three }
import ./main { play }
import ./people { invited }

// Returns Sue, a supervisor, who has entered four items that sell 1,000 a week in all. They're
// entered in no order, so that a list which isn't sorted is noticed.
pub fn open_store() -> TestClient {
  sue = invited("sue", :supervisor).0
  sue.send(Server.produce.add(Details { name: "Limes", code: "4048", weekly_sales: 150 }))
  sue.send(Server.produce.add(Details { name: "Bananas", code: "4011", weekly_sales: 500 }))
  sue.send(Server.produce.add(Details { name: "Garlic", code: "4608", weekly_sales: 50 }))
  sue.send(Server.produce.add(Details { name: "Avocados", code: "4046", weekly_sales: 300 }))
  sue
}

// Returns Sue, who has entered three items that sell 1,000 a week in all.
pub fn open_small_store() -> TestClient {
  sue = invited("sue", :supervisor).0
  sue.send(Server.produce.add(Details { name: "Bananas", code: "4011", weekly_sales: 500 }))
  sue.send(Server.produce.add(Details { name: "Limes", code: "4048", weekly_sales: 300 }))
  sue.send(Server.produce.add(Details { name: "Lemons", code: "4053", weekly_sales: 200 }))
  sue
}

pub fn item_named(client: TestClient, name: Str) -> Listed {
  copy (client.send(Server.produce.list()).first_where(it => it.name == name)
    else panic("not listed"))
}

pub fn change_item(supervisor: TestClient, name: Str, change: fn(edit Details)) {
  item = item_named(supervisor, name)
  var details = item.details()
  change(edit details)
  _ = supervisor.send(Server.produce.update(item.id, Edit.of(item.details(), details)))
}

// Returns the texts in one column of the screen's table, counting from 1.
pub fn column(tab: BrowserTab, number: Int) -> List<Text> {
  tab.texts(css("tbody tr > :nth-child({number})"))
}

fn fill_in(tab: BrowserTab, name: Str, code: Str, weekly_sales: Str) {
  tab.type("Name", name)
  tab.type("Code", code)
  tab.type("Sold a week", weekly_sales)
}

test "a new store has no produce, and a visitor can't read the list" with scenarios, test_tabs {
  play(() => {
    expect invited("sue", :supervisor).0.open_tab("/produce").is_visible("No produce yet")
    expect anonymous().send(Server.produce.list()) fails e and e.kind is :signed_out
  })
}

test "the list has the best sellers first, with each one's share" with scenarios, test_tabs {
  play(() => {
    tab = open_store().open_tab("/produce")
    expect tab.is_visible("4 items, 1,000 sold a week")
    expect column(tab, 1) == ["Bananas", "Avocados", "Limes", "Garlic"]
    expect column(tab, 2) == ["4011", "4046", "4048", "4608"]
    expect column(tab, 3) == ["500", "300", "150", "50"]
    expect column(tab, 4) == ["50%", "30%", "15%", "5%"]
  })
}

test "a supervisor adds, edits and removes an item" with scenarios, test_tabs {
  play(() => {
    tab = open_store().open_tab("/produce")
    tab.click("Add an item")
    fill_in(tab, " Kale ", "0627", "200")
    tab.click("Add")
    expect tab.is_visible("Added Kale.") and tab.value("Name") == "" and tab.is_focused("Name")
    tab.click("Done")
    expect column(tab, 2) == ["4011", "4046", "0627", "4048", "4608"]

    tab.click("Edit Kale")
    fill_in(tab, "Curly kale", "4627", "0")
    expect tab.is_visible("Cashiers who know 0627 will have to learn the new code.")
    tab.click("Save")
    expect column(tab, 1).last() == "Curly kale" and column(tab, 2).last() == "4627"

    tab.click("Remove Limes")
    tab.click("Remove")
    expect column(tab, 1) == ["Bananas", "Avocados", "Garlic", "Curly kale"]
  })
}

test "a mistake in an item is explained, and nothing is saved" with scenarios, test_tabs {
  play(() => {
    sue = open_store()
    tab = sue.open_tab("/produce")
    tab.click("Add an item")
    for (name, code, weekly_sales, reason) in [
      ("Kale", "4011", "5", "4011 is already the code for Bananas."),
      (" bananas", "4627", "5", "Bananas is already on the list."),
      ("Kale", "46x7", "5", "Enter a code of 1 to 8 digits."),
      ("Kale", "4627", "-5", "Enter a whole number from 0 to 1,000,000."),
    ] {
      fill_in(tab, name, code, weekly_sales)
      tab.click("Add")
      expect tab.is_visible(reason)
    }

    expect sue.send(Server.produce.list()).size == 4
  })
}

test "a name that only has a second space is already on the list" with scenarios {
  play(() => {
    sue = open_store()
    sue.send(Server.produce.add(Details { name: "Gala apples", code: "4135", weekly_sales: 9 }))
    twin = Details { name: "Gala  apples", code: "4173", weekly_sales: 9 }
    expect sue.send(Server.produce.add(twin)) fails e
      and e.message == "Gala apples is already on the list."
  })
}

test "an item is added once, whatever the network does" with scenarios, test_tabs {
  play(() => {
    sue = open_store()
    tab = sue.open_tab("/produce")
    tab.click("Add an item")
    fill_in(tab, "Kale", "4627", "20")
    tab.set_network(each(:lost_request(1), :lost_reply(1)))
    tab.click("Add")
    wait(45s)
    expect sue.send(Server.produce.list()).size == 5 and tab.value("Name") == ""
  })
}

test "a screen that's out of date can't overwrite or remove an item" with scenarios {
  play(() => {
    sue = open_store()
    seen = item_named(sue, "Limes")
    change_item(sue, "Limes", it => { it.code = "4305" })
    change = Edit.of(seen.details(), Details { ..seen.details(), weekly_sales: 1 })
    expect sue.send(Server.produce.update(seen.id, change)) fails e
      and e.code == "changed_elsewhere"
    expect sue.send(Server.produce.remove(Seen.of(seen))) fails e and e.code == "changed_elsewhere"

    sue.send(Server.produce.remove(Seen.of(item_named(sue, "Limes"))))
    expect sue.send(Server.produce.update(seen.id, change)) fails e
      and e.message == "Someone has removed that item."
  })
}

test "of several items that are given one code at once, only one gets it" with scenarios {
  play(() => {
    sue = open_store()
    replies = tasks.map_index(4, i => {
      sue.post_call(Server.produce.add(Details { name: "Kale {i}", code: "4627", weekly_sales: 1 }))
    })

    expect replies.count(reply => reply.status() == 200) == 1
    expect sue.send(Server.produce.list()).size == 5
  })
}

test "a cashier can't change the list" with scenarios, test_tabs {
  play(() => {
    (limes, ann) = (item_named(open_store(), "Limes"), joined("ann"))
    kale = Details { name: "Kale", code: "4627", weekly_sales: 1 }
    expect ann.open_tab("/produce").is_visible("This screen is for supervisors.")
    expect ann.send(Server.produce.add(kale)) fails e and e.kind is :forbidden
    expect ann.send(Server.produce.update(limes.id, Edit.of(limes.details(), kale))) fails e
      and e.kind is :forbidden
    expect ann.send(Server.produce.remove(Seen.of(limes))) fails e and e.kind is :forbidden
  })
}

// ## Pasting a list

fn coverage_of(cashier: TestClient) -> Text {
  shown = cashier.send(Server.drill.current()).coverage
  percent.text(shown.known_sales, shown.all_sales)
}

test "a new store starts from the common produce" with scenarios, test_tabs {
  play(() => {
    tab = invited("sue", :supervisor).0.open_tab("/produce")
    tab.click("Start from common produce")
    expect tab.is_visible("36 new, 0 changed, 0 the same")
    tab.click("Save list")
    expect tab.has_text(css("hgroup"), "36 items") and column(tab, 1)[0] == "Bananas"
  })
}

test "a pasted list adds items, and can swap two items' codes" with scenarios, test_tabs {
  play(() => {
    sue = open_store()
    (limes, tab) = (item_named(sue, "Limes"), sue.open_tab("/produce/import"))
    tab.type(css("textarea"), "Kale,4627,20\nLIMES,4608,900\nGarlic,4048,50\nBananas,4011,500")
    expect tab.is_visible("1 new, 2 changed, 1 the same")
    expect column(tab, 2) == ["4627", "4048 → 4608", "4608 → 4048"]
    expect column(tab, 3) == ["20", "150 → 900", "50"]
    tab.click("Yes, change 2 codes")
    tab.click("Save list")
    expect column(tab, 1) == ["Limes", "Bananas", "Avocados", "Garlic", "Kale"]
    expect column(tab, 2) == ["4608", "4011", "4046", "4048", "4627"]

    // It's still the same item, so it keeps the cashiers' answers.
    expect item_named(sue, "Limes").id == limes.id
  })
}

test "a pasted list with a mistake in it can't be saved" with scenarios, test_tabs {
  play(() => {
    tab = open_store().open_tab("/produce/import")
    tab.type(css("textarea"), "Kale,4011,20\nFigs,4266\nkale,4627,5")
    expect tab.texts(css(".alert li")) == [
      "Line 2 needs three things: a name, a code and a count.",
      "kale is listed twice.",
      "Bananas and Kale would both have the code 4011.",
    ]
    expect tab.is_disabled("Save list")
  })
}

test "a paste is stopped once if the list has changed since its preview" with scenarios, test_tabs {
  play(() => {
    sue = open_store()
    tab = sue.open_tab("/produce/import")
    tab.type(css("textarea"), "Limes,4048,900")
    change_item(sue, "Limes", it => { it.code = "4305" })
    tab.click("Save list")
    expect item_named(sue, "Limes").code == "4305" and column(tab, 2) == ["4305 → 4048"]
    wait(2s)
    tab.click("Yes, change 1 code")
    tab.click("Save list")
    expect item_named(sue, "Limes").weekly_sales == 900
  })
}

test "the server refuses a whole paste that clashes, is stale, or is a cashier's" with scenarios {
  play(() => {
    (sue, ann) = (open_store(), joined("ann"))
    items = sue.send(Server.produce.list())
    kale = Details { name: "Kale", code: "4627", weekly_sales: 1 }
    figs = Details { name: "Figs", code: "4011", weekly_sales: 1 }
    expect sue.send(Server.produce.import_rows(Seen.of(items), [kale, figs])) fails e
      and e.message == "Bananas and Figs would both have the code 4011."
    expect sue.send(Server.produce.import_rows(Seen.of(items.reversed()), [kale])) fails e
      and e.code == "changed_elsewhere"
    expect ann.send(Server.produce.import_rows(Seen.of(items), [kale])) fails e
      and e.kind is :forbidden
    expect sue.send(Server.produce.list()) == items
  })
}

test "a paste with its counts before its codes can't be saved unconfirmed"
    with scenarios, test_tabs {
  play(() => {
    (sue, ann) = knows_all_three()
    tab = sue.open_tab("/produce/import")
    tab.type(css("textarea"), "Bananas, 600, 4011\nLimes, 350, 4048\nLemons, 150, 4053")
    expect tab.is_disabled("Save list") and coverage_of(ann) == "100%"
    expect tab.is_visible("3 codes change. Cashiers will have to learn those again.")

    tab.type(css("textarea"), "Bananas, 4011, 600\nKiwis, 4030, 400")
    expect tab.count(test_tabs.role(:checkbox)) == 0
    tab.click("Save list")
    expect coverage_of(ann) == "73.3%"
  })
}

test "a paste has to be confirmed again once its code changes are different ones"
    with scenarios, test_tabs {
  play(() => {
    (sue, ann) = knows_all_three()
    tab = sue.open_tab("/produce/import")
    tab.type(css("textarea"), "Bananas, 94011, 500")
    expect tab.is_disabled("Save list")
    expect tab.is_visible("1 code changes. Cashiers will have to learn it again.")
    tab.click("Yes, change 1 code")
    expect tab.is_enabled("Save list")
    for text in ["Bananas, 1,850", "Bananas, 94011, 500"] {
      tab.type(css("textarea"), text)
      expect tab.is_disabled("Save list") and not tab.is_checked("Yes, change 1 code")
    }

    tab.click("Yes, change 1 code")
    expect coverage_of(ann) == "100%"
    tab.click("Save list")
    expect item_named(sue, "Bananas").code == "94011" and coverage_of(ann) == "50%"
  })
}

test "a confirmation outlasts a new count, but not someone else's new code"
    with scenarios, test_tabs {
  play(() => {
    sue = open_small_store()
    tab = sue.open_tab("/produce/import")
    tab.type(css("textarea"), "Limes, 4305, 300\nBananas, 94011, 5")
    tab.click("Yes, change 2 codes")
    for key in ["backspace", "6"] { tab.press_in(css("textarea"), key) }
    expect column(tab, 3) == ["300", "500 → 6"] and tab.is_enabled("Save list")

    change_item(sue, "Limes", it => { it.code = "4306" })
    wait(3s)
    expect column(tab, 2) == ["4306 → 4305", "4011 → 94011"]
    expect tab.is_disabled("Save list") and not tab.is_checked("Yes, change 2 codes")
  })
}

test "a confirmation doesn't come back after a reload or Back" with scenarios, test_tabs {
  play(() => {
    tab = open_small_store().open_tab("/produce/import")
    tab.type(css("textarea"), "Limes, 4305, 300")
    tab.click("Yes, change 1 code")
    if each(true, false) {
      tab.reload()
    } else {
      tab.click("Team")
      tab.back()
    }

    expect tab.screen().contains("You had typed: “Limes, 4305, 300”")
    tab.paste(css("textarea"), "Limes, 4305, 300")
    expect tab.is_disabled("Save list") and not tab.is_checked("Yes, change 1 code")
  })
}

test "the server refuses a paste unless each of its code changes is confirmed" with scenarios {
  play(() => {
    sue = open_small_store()
    items = sue.send(Server.produce.list())
    rows = items[..2].map(it => Details { ..it.details(), code: "9{it.code}" })
    bananas = CodeChange { item_id: items[0].id, was: "4011", now: "94011" }
    limes = CodeChange { item_id: items[1].id, was: "4048", now: "94048" }
    wrong: List<List<CodeChange>> = [
      [],
      [bananas],
      [bananas, CodeChange { ..limes, now: "1" }],
      [bananas, CodeChange { ..limes, was: "1" }],
    ]

    for confirmed in wrong {
      expect sue.send(Server.produce.import_rows(Seen.of(items), rows, confirmed)) fails e
        and e.message.contains("Confirm")
    }

    expect sue.send(Server.produce.list()) == items
    sue.send(Server.produce.import_rows(Seen.of(items), rows, [limes, bananas]))
    expect sue.send(Server.produce.list()).map(it => it.code) == ["94011", "94048", "4053"]
  })
}

test "the list fills up at its limit" with scenarios {
  set_time_limit(2m)
  play(() => {
    sue = open_store()
    rows = List.filled_by(max_items - 4, i => Details {
      name: "Item {i}",
      code: "{10_000 + i}",
      weekly_sales: 1,
    })

    sue.send(Server.produce.import_rows(Seen.of(sue.send(Server.produce.list())), rows))
    full = Seen.of(sue.send(Server.produce.list()))
    kale = Details { name: "Kale", code: "4627", weekly_sales: 1 }
    expect sue.send(Server.produce.add(kale)) fails e and e.message.contains("The list is full")
    expect sue.send(Server.produce.import_rows(full, [kale])) fails e
      and e.message.contains("2,000 items")
    sue.send(Server.produce.import_rows(full, rows.map(it => Details { ..it, weekly_sales: 2 })))
  })
}
