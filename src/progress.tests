import test_tabs { css }
import server/scenarios { anonymous, becomes_true, wait }
import ./account { joined }
import ./checks { first_day, go_to }
import ./drill { top_three_twice, type_codes }
import ./main { play }
import ./people { id_of, invited }
import ./produce { change_item, column, open_store }

test "a cashier sees their figures, and where they stand on each item" with scenarios, test_tabs {
  play(() => {
    (_, ann) = (open_store(), joined("ann"))

    // Bananas are right twice, avocados wrong and then right, and limes right and then wrong.
    _ = type_codes(ann, ["4011", "4608", "4048", "4011", "4046", "4011"])
    wait(2h)
    tab = ann.open_tab("/")
    tab.click("My progress")
    expect tab.texts(css(".stats dd")) == [
      "50%",
      "500 of 1,000 sales a week",
      "0%",
      "0 of 1,000 sales a week",
      "0",
      "Next check: Mar 2, 2027, 5:00 AM",
      "1 of 4",
      "100%",
      "with 3 more items",
      "6",
      "Last practiced 2 hours ago",
    ]
    expect column(tab, 1) == ["Bananas", "Avocados", "Limes", "Garlic"]
    expect column(tab, 2) == ["4011", "4046", "4048", "4608"]
    expect column(tab, 3) == ["Known", "Right once", "Missed", "Not tried"]
    expect column(tab, 6) == ["", "Garlic", "Bananas", ""]
    expect column(tab, 7) == ["50%", "30%", "15%", "5%"]
    expect tab.texts(css(".legend li"))
      == ["Known 50%", "Right once 30%", "Missed 15%", "Not tried 5%"]
    for (standing, width) in [("known", 50), ("halfway", 30), ("missed", 15), ("untried", 5)] {
      style = tab.attribute(css(".strip .is-{standing}"), "style") else ""
      expect style.contains(" {width}%")
    }
  })
}

test "a cashier and their supervisor see what's kept, and when each check is due"
    with scenarios, test_tabs {
  play(() => {
    (sue, ann) = first_day()
    go_to(2, "09:00")
    _ = type_codes(ann, ["4011"])
    change_item(sue, "Lemons", it => { it.weekly_sales = 0 })
    tab = if each(true, false) {
      ann.open_tab("/progress")
    } else {
      sue.open_tab("/team/{id_of(sue, "ann")}")
    }

    expect tab.texts(css(".stats dd"))[..6]
      == ["88.2%", "750 of 850 sales a week", "58.8%", "500 of 850 sales a week", "1", "3 of 4"]
    expect tab.has_text(css(".kept-meaning"), "A code is kept once")
    expect column(tab, 1) == ["Bananas", "Limes", "Kiwis", "Lemons"]
    expect column(tab, 4) == ["Yes", "No", "", "No"]
    expect column(tab, 5) == ["Mar 5, 2027, 1:00 AM", "Mar 2, 2027, 5:00 AM Due", "", ""]

    _ = type_codes(ann, ["4048", "4030", "4030"])
    expect becomes_true(15s, () => tab.is_visible("Caught up"))
    expect tab.is_visible("Next check: Mar 3, 2027, 5:00 AM")
  })
}

test "what's within reach is the three best sellers that aren't known" with scenarios, test_tabs {
  play(() => {
    (_, tab) = (open_store(), joined("ann").open_tab("/progress"))
    expect tab.texts(css(".stats dd")) == [
      "0%",
      "0 of 1,000 sales a week",
      "0%",
      "0 of 1,000 sales a week",
      "0",
      "0 of 4",
      "95%",
      "with 3 more items",
      "0",
    ]
  })
}

test "a report makes sense with no produce, and with no sales" with scenarios, test_tabs {
  play(() => {
    ann = joined("ann")
    expect ann.open_tab("/progress").is_visible("There's no produce on the list yet.")
    sue = open_store()
    _ = type_codes(ann, top_three_twice)
    for name in ["Bananas", "Avocados", "Limes", "Garlic"] {
      change_item(sue, name, it => { it.weekly_sales = 0 })
    }

    tab = ann.open_tab("/progress")
    expect tab.texts(css(".stats dd"))[..6]
      == ["–", "0 of 0 sales a week", "–", "0 of 0 sales a week", "0", "3 of 4"]
    tab.click("Practice")
    expect tab.is_visible("There are no sales counts yet.")
  })
}

test "only a cashier and the supervisors can see that cashier's results" with scenarios, test_tabs {
  play(() => {
    (sue, (ann, ann_id), bo) = (open_store(), invited("ann"), joined("bo"))
    _ = type_codes(ann, top_three_twice)
    anns = Server.progress.of_cashier(ann_id)
    expect sue.send(anns).coverage.known_sales == 950 and ann.send(anns) == sue.send(anns)
    expect bo.send(anns) fails e and e.kind is :forbidden
    expect anonymous().send(anns) fails e and e.kind is :signed_out
    expect bo.open_tab("/team/{ann_id}").is_visible("You can only see your own results.")
    expect sue.open_tab("/team/{ann_id}").is_visible("950 of 1,000 sales a week")
    expect sue.open_tab("/team/nobody").is_visible("There's no such cashier.")
  })
}
