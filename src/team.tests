import test_tabs { css }
import server/scenarios { TestClient, becomes_true }
import ../share/item { WeeklySales }
import ./account { joined }
import ./checks { first_day, go_to, top_three }
import ./drill { top_three_twice, type_codes }
import ./main { play }
import ./people { invited }
import ./produce { change_item, column, open_store }

// In `open_store`, Ann knows only bananas, and takes avocados for garlic. Bo knows everything but
// garlic, and Cy hasn't started. Returns Ann.
pub fn hire_team() -> TestClient {
  (_, ann, bo) = (joined("cy"), joined("ann"), joined("bo"))
  _ = type_codes(ann, ["4011", "4608", "4048", "4011"])
  _ = type_codes(bo, top_three_twice)
  ann
}

test "a supervisor sees each cashier's coverage, and what's worth teaching"
    with scenarios, test_tabs {
  play(() => {
    (sue, _) = (open_store(), hire_team())
    tab = sue.open_tab("/team")
    expect tab.texts(css(".stats dd")) == ["48.3%", "0%", "1 of 3", "1"]
    expect column(tab, 1) == ["bo", "ann", "cy"]
    expect column(tab, 2) == ["95%", "50%", "0%"]
    expect column(tab, 5) == ["3 of 4", "1 of 4", "0 of 4"]
    expect column(tab, 6) == ["6", "4", "0"]
    expect column(tab, 7)[2] == "Never"
    expect tab.attribute(css("tr:first-child .bar > span"), "style")?.contains(" 95%") == true

    // Two cashiers would miss 300 avocados each, which is more than one would miss of bananas.
    expect tab.texts(css(".gaps .item-label")) == ["Avocados", "Bananas", "Limes", "Garlic"]
    expect tab.texts(css(".gaps p")) == [
      "30% of sales, known by 1 of 3", "Lately rung up as Garlic", "50% of sales, known by 2 of 3",
      "15% of sales, known by 1 of 3", "5% of sales, known by 0 of 3",
    ]

    tab.click("ann")
    expect tab.is_visible("500 of 1,000 sales a week")
  })
}

test "a supervisor sees each cashier's kept share and checks due, and sorts by them"
    with scenarios, test_tabs {
  play(() => {
    ((sue, ann), bo) = (first_day(), joined("bo"))
    go_to(2, "09:00")
    _ = type_codes(ann, top_three)
    tab = sue.open_tab("/team")
    expect tab.texts(css(".stats dd"))[..2] == ["45%", "45%"]
    expect tab.has_text(css(".kept-meaning"), "A code is kept once")

    // Bo learns everything, and then passes one check. Cy doesn't start.
    _ = joined("cy")
    _ = type_codes(bo, top_three + top_three + ["4030", "4030"])
    go_to(3, "09:00")
    _ = type_codes(bo, ["4011"])
    tab.reload()
    expect tab.texts(css(".stats dd"))[..2] == ["63.3%", "46.6%"]
    expect column(tab, 1) == ["bo", "ann", "cy"]
    expect column(tab, 3) == ["50%", "90%", "0%"] and column(tab, 4) == ["3", "0", "0"]
    tab.click("Kept share")
    expect column(tab, 1) == ["cy", "bo", "ann"]
    tab.click("Checks due")
    expect column(tab, 1) == ["ann", "cy", "bo"]
  })
}

test "the team is the cashiers who are working, and follows their answers"
    with scenarios, test_tabs {
  play(() => {
    sue = open_store()
    _ = type_codes(sue, top_three_twice)
    sue.send(Server.people.invite("di", "di@example.com", :cashier))
    tab = sue.open_tab("/team")
    expect tab.is_visible("No cashiers yet")

    (ann, ann_id) = invited("ann")
    _ = type_codes(ann, top_three_twice)
    expect becomes_true(15s, () => column(tab, 2) == ["95%"])
    sue.send(Server.people.set_disabled(ann_id, true))
    expect becomes_true(15s, () => tab.is_visible("No cashiers yet"))
  })
}

test "exactly 90% counts as 90% or more, and just under doesn't" with scenarios, test_tabs {
  play(() => {
    (sue, _) = (open_store(), hire_team())
    change_item(sue, "Bananas", it => { it.weekly_sales = 450 })

    // Bo knows 900 sales, and garlic is the rest.
    (garlic_sales, ready) = each((100, "1 of 3"), (101, "0 of 3"))
    change_item(sue, "Garlic", it => { it.weekly_sales = WeeklySales(garlic_sales) })
    expect sue.open_tab("/team").texts(css(".stats dd"))[2] == ready
  })
}

test "a cashier can't see the team" with scenarios, test_tabs {
  play(() => {
    (_, ann) = (open_store(), hire_team())
    expect ann.send(Server.team.overview()) fails e and e.kind is :forbidden
    expect ann.open_tab("/").texts(css("nav a")) == ["Practice", "My progress"]
    expect not ann.open_tab("/team").has_text(css("body"), "95%")
  })
}
