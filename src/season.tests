import random { Rng }
import tasks
import test_tabs { BrowserTab, css }
import server/scenarios { TestClient, becomes_true, kill, start, wait }
import ./account { joined, signed_in }
import ./checks { first_day, go_to }
import ./drill { prompt_of, type_codes }
import ./main { play }
import ./produce { change_item, column, item_named, open_store }
import ./team { hire_team }

fn sales(client: TestClient) -> List<Text> {
  client.send(Server.produce.list()).map(it => "{it.name} {it.weekly_sales}")
}

test "new counts change everyone's coverage and practice order" with scenarios, test_tabs {
  play(() => {
    (sue, ann) = (open_store(), hire_team())
    (office, till) = (sue.open_tab("/produce"), ann.open_tab("/"))
    expect prompt_of(ann).name == "Avocados"
    office.click("New season")
    office.type("Season", "Winter")
    office.type("Bananas sold a week", "200")
    office.press("enter")
    expect office.is_focused("Avocados sold a week")
    office.type("Garlic sold a week", "1350")

    // Of 2,000 sales, Ann will know 200 and Bo 650.
    expect office.is_visible(
      "2 counts changed. Average coverage goes from 48.3% to 14.1%. Average kept share goes from 0% to 0%."
    )
    expect column(office, 4) == ["10%", "15%", "7.5%", "67.5%"]
    expect office.texts(css(".place")) == ["3", "2", "4", "1"]
    expect office.texts(css("td .badge")) == ["down 2", "down 1", "up 3"]
    expect sales(sue)[0] == "Bananas 500"

    office.click("Save counts")
    expect column(office, 1) == ["Garlic", "Avocados", "Bananas", "Limes"]
    expect becomes_true(15s, () => till.is_visible("10% of produce sales you could ring up"))
    expect till.texts(css(".to-learn .item-label")) == ["Garlic", "Avocados", "Limes"]
    expect till.has_text(css(".season-note"), "Winter")
    expect till.texts(css("#prompt")) == ["Avocados"]
    till.reload()
    expect till.texts(css("#prompt")) == ["Garlic"]

    kill()
    start([])
    expect sue.send(Server.team.overview()).cashiers.map(it => it.known_sales) == [650, 200, 0]
    expect prompt_of(ann).number == 5
  })
}

test "a season's preview has the average kept share that its save gives" with scenarios, test_tabs {
  play(() => {
    ((sue, ann), _) = (first_day(), joined("bo"))
    go_to(2, "09:00")
    _ = type_codes(ann, ["4011", "4048"])
    tab = sue.open_tab("/produce/season")
    expect tab.has_text(css(".kept-meaning"), "A code is kept once")
    tab.type("Bananas sold a week", "0")
    tab.type("Kiwis sold a week", "600")
    expect tab.has_text(css("footer"), "Average coverage goes from 45% to 20%.")
    expect tab.has_text(css("footer"), "Average kept share goes from 37.5% to 12.5%.")
    tab.click("Save counts")
    tab.click("Team")
    expect tab.texts(css(".stats dd"))[..2] == ["20%", "12.5%"]
  })
}

test "one count that doesn't fit keeps them all from being saved" with scenarios, test_tabs {
  play(() => {
    sue = open_store()
    tab = sue.open_tab("/produce/season")
    tab.type("Bananas sold a week", "200")
    tab.type("Limes sold a week", "-1")
    tab.click("Save counts")
    expect tab.is_visible("Enter a whole number from 0 to 1,000,000.")
    tab.type("Search", "garlic")
    expect tab.is_visible("The count for Limes needs a whole number, up to 1,000,000.")
    expect sales(sue)[0] == "Bananas 500"
  })
}

test "two supervisors who count different items keep both counts" with scenarios, test_tabs {
  play(() => {
    sue = open_store()
    tab = signed_in("admin").open_tab("/produce/season")
    tab.type("Bananas sold a week", "200")
    change_item(sue, "Limes", it => { it.weekly_sales = 700 })
    sue.send(Server.produce.add(item.Details { name: "Kale", code: "4627", weekly_sales: 5 }))
    tab.click("Save counts")
    expect tab.address() == "/produce/season" and tab.value("Limes sold a week") == "700"
    tab.click("Save counts")
    expect sales(sue) == ["Limes 700", "Avocados 300", "Bananas 200", "Garlic 50", "Kale 5"]
  })
}

// The 36 common items take two pages of a table: bananas are on the first, and kale on the second.
fn open_big_store() -> TestClient {
  admin = signed_in("admin")
  tab = admin.open_tab("/produce/import?common=true")
  tab.click("Save list")
  tab.close()
  admin
}

test "the message from an earlier save doesn't hide Save counts" with scenarios, test_tabs {
  play(() => {
    tab = signed_in("admin").open_tab("/produce/import?common=true")
    (width, height) = each((1_280, 800), (740, 360), (360, 740))
    tab.resize(width, height)
    tab.click("Save list")
    tab.click("New season")
    message = tab.bounding_box(css("[data-kind=success]"))
    expect message.y >= 0.0
      and message.y + message.height < tab.bounding_box(css("form > footer")).y
  })
}

test "counts on every page of the table are still there after a reload" with scenarios, test_tabs {
  play(() => {
    admin = open_big_store()
    tab = admin.open_tab("/produce/season")
    tab.type("Season", "Winter")
    tab.click("Next page")
    tab.type("Kale sold a week", "999")
    tab.click("Previous page")
    tab.reload()
    tab.click("Save counts")
    expect item_named(admin, "Kale").weekly_sales == 999
  })
}

test "counts that were canceled or saved don't come back" with scenarios, test_tabs {
  play(() => {
    sue = open_store()
    tab = sue.open_tab("/produce/season")
    tab.type("Bananas sold a week", "200")
    tab.click(each("Cancel", "Save counts"))
    change_item(sue, "Bananas", it => { it.weekly_sales = 600 })
    wait(2s)
    tab.click("New season")
    expect tab.value("Bananas sold a week") == "600" and not tab.screen().contains("200")
  })
}

test "a count that someone else has changed is named, even on another page"
    with scenarios, test_tabs {
  play(() => {
    admin = open_big_store()
    tab = admin.open_tab("/produce/season")
    tab.click("Next page")
    tab.type("Kale sold a week", "999")
    tab.click("Previous page")
    change_item(admin, "Kale", it => { it.weekly_sales = 21 })
    wait(2s)
    if each(false, true) { tab.press_in("Season", "enter") } else { tab.click("Save counts") }
    expect tab.screen().lines().any(line => line.contains("Kale") and line.contains("“21”"))
    tab.click("Keep mine")
    tab.click("Save counts")
    expect item_named(admin, "Kale").weekly_sales == 999
  })
}

test "a season can still be saved once an item that it counted is removed"
    with scenarios, test_tabs {
  play(() => {
    sue = open_store()
    tab = sue.open_tab("/produce/season")
    tab.type("Bananas sold a week", "200")
    tab.type("Limes sold a week", "777")
    sue.send(Server.produce.remove(calls.Seen.of(item_named(sue, "Limes"))))
    wait(2s)
    tab.click("Save counts")
    if tab.is_visible("Keep mine") { tab.click("Keep mine") }
    wait(2s)
    tab.click("Save counts")
    expect sales(sue) == ["Avocados 300", "Bananas 200", "Garlic 50"]
  })
}

test "a removal before the first count is entered doesn't stop the save" with scenarios, test_tabs {
  play(() => {
    sue = open_store()
    tab = sue.open_tab("/produce/season")
    sue.send(Server.produce.remove(calls.Seen.of(item_named(sue, "Limes"))))
    wait(3s)  // The form asks for news every two seconds.
    tab.type("Bananas sold a week", "200")
    tab.click("Save counts")
    expect sales(sue) == ["Avocados 300", "Bananas 200", "Garlic 50"]
  })
}

test "counts are refused if they're stale, incomplete, or from a cashier" with scenarios {
  play(() => {
    (sue, ann) = (open_store(), hire_team())
    seen = sue.send(Server.season.counts())
    zeroed = Counts { ..seen, lines: seen.lines.map(it => Count { ..it, weekly_sales: 0 }) }
    expect ann.send(Server.season.save(Edit.of(seen, zeroed))) fails e and e.kind is :forbidden
    partial = Counts { ..seen, lines: zeroed.lines[1..] }
    expect sue.send(Server.season.save(Edit.of(seen, partial))) fails e and e.kind is :invalid
    change_item(sue, "Limes", it => { it.weekly_sales = 1 })
    expect sue.send(Server.season.save(Edit.of(seen, zeroed))) fails e
      and e.code == "changed_elsewhere"
    expect sales(sue) == ["Bananas 500", "Avocados 300", "Garlic 50", "Limes 1"]
  })
}

test "cashiers are told when a count last changed, wherever it was changed"
    with scenarios, test_tabs {
  play(() => {
    (sue, ann) = (open_store(), hire_team())
    wait(3h)
    change_item(sue, "Limes", it => { it.name = "Key limes" })
    expect ann.open_tab("/").is_visible("Sales counts updated 3 hours ago")
    change_item(sue, "Garlic", it => { it.weekly_sales = 60 })
    wait(2h)
    expect ann.open_tab("/").is_visible("Sales counts updated 2 hours ago")
  })
}

// Both of these give every item a count of `count`.
fn season_call(sue: TestClient, count: WeeklySales) -> calls.ExportCall<Counts> {
  seen = sue.send(Server.season.counts())
  lines = seen.lines.map(it => Count { ..it, weekly_sales: count })
  Server.season.save(Edit.of(seen, Counts { ..seen, lines }))
}

fn paste_call(sue: TestClient, count: WeeklySales) -> calls.ExportCall<()> {
  items = sue.send(Server.produce.list())
  rows = items.map(it => item.Details { ..it.details(), weekly_sales: count })
  Server.produce.import_rows(calls.Seen.of(items), rows)
}

fn counts_of(client: TestClient) -> List<Int> {
  client.send(Server.produce.list()).map(it => it.weekly_sales)
}

test "of two seasons and a paste that are saved at once, one is kept whole" with scenarios {
  play(() => {
    (sue, admin) = (open_store(), signed_in("admin"))
    (first, second, third) = (season_call(sue, 0), season_call(admin, 1), paste_call(sue, 2))
    simulate(only: [], () => {
      statuses = tasks.map_index(3, i => match i {
        0 => sue.post_call(first).status()
        1 => admin.post_call(second).status()
        else => sue.post_call(third).status()
      })

      expect statuses.sorted() == [200, 400, 400]
      kept = statuses.find(200) else never
      expect counts_of(sue) == [kept; 4]
    })
  })
}

test "new counts are saved together or not at all, if the server crashes or its disk fails"
    with scenarios {
  play(() => {
    (sue, is_paste) = (open_store(), each(false, true))
    (season, paste) = (season_call(sue, 7), paste_call(sue, 7))
    reply = simulate(() => if is_paste { sue.post_call(paste) } else { sue.post_call(season) })
    (saved, was_confirmed) = (counts_of(sue), reply.end is :status(200))
    expect saved == [7, 7, 7, 7] or (saved == [500, 300, 150, 50] and not was_confirmed)
  })
}

// ## Going down the counts with Enter

// `tab.type` replaces what's in a field, which a person's keys only do if it's selected.
pub fn press_keys(tab: BrowserTab, keys: Str) {
  for key in keys.chars {
    tab.press(if key == '\n' { "enter" } else { "{key}" })
  }
}

fn select_count(tab: BrowserTab, name: Str) {
  tab.click("{name} sold a week")
  tab.press("ctrl+a")
}

test "a count that's typed after Enter replaces the next row's" with scenarios, test_tabs {
  play(() => {
    admin = open_big_store()
    (tab, before) = (admin.open_tab("/produce/season"), counts_by_name(admin))
    tab.type("Season", "Winter")
    select_count(tab, "Bananas")
    press_keys(tab, "1500\n650\n\n480\n")
    select_count(tab, "Jalapeño peppers")
    press_keys(tab, "85\n75")
    select_count(tab, "Yellow peaches")
    press_keys(tab, "5\n7")
    expect counts_by_name(admin) == before

    tab.click("Save counts")
    var wanted = copy before
    for (name, count) in [
      ("Bananas", 1_500),
      ("Hass avocados", 650),
      ("Roma tomatoes", 560),
      ("Limes", 480),
      ("Jalapeño peppers", 85),
      ("Iceberg lettuce", 75),
      ("Yellow peaches", 7),
    ] {
      wanted[name] = count
    }

    expect counts_by_name(admin) == wanted
  })
}

// Returns the names on every page of the table, and leaves it at the page that has row `first`.
fn names_in_order(tab: BrowserTab, first: Int) -> List<Text> {
  names = column(tab, 1)
  if not tab.is_enabled("Next page") { return names }
  tab.click("Next page")
  rest = column(tab, 1)
  if first < names.size { tab.click("Previous page") }
  names + rest
}

const enters: List<Text> = ["enter", "enter", "shift+enter"]

type ColumnSeed = Int where 0 <= it < 32

test "going down the counts saves just what was typed, in any order or search" (seed: ColumnSeed)
    with scenarios, test_tabs {
  set_time_limit(5m)
  play(() => {
    admin = open_big_store()
    tab = admin.open_tab("/produce/season")
    saved = counts_by_name(admin)
    var rng = random.new(seed), wanted = copy saved
    heading = ["Item", "Was"][rng.below(2)]
    for _ in 0..rng.below(3) { tab.click(heading) }

    // Each search's rows, and a row that's near the end of a page or of them all.
    (search, near) = [("", 24), ("", 35), ("e", 24), ("apples", 2), ("kale", 0)][rng.below(5)]
    tab.type("Search", search)
    tab.press(enters[rng.below(enters.size)])
    wait(1s)
    var row = max(0, near - rng.below(4))
    names = names_in_order(tab, row)
    select_count(tab, names[row])
    for _ in 0..6 {
      if rng.below(4) > 0 {
        count = rng.below(1_000)
        press_keys(tab, "{count}")
        wanted[names[row]] = count
      }

      tab.press(enters[rng.below(enters.size)])
      row = min(row + 1, names.size - 1)
      expect tab.is_focused("{names[row]} sold a week") and counts_by_name(admin) == saved
    }

    tab.click("Save counts")
    expect counts_by_name(admin) == wanted
  })
}

test "a count stays selected if someone else changes it before it's typed over"
    with scenarios, test_tabs {
  play(() => {
    sue = open_store()
    tab = sue.open_tab("/produce/season")
    select_count(tab, "Bananas")
    press_keys(tab, "400\n")
    count = WeeklySales(each(301, 900, 1))
    change_item(sue, "Avocados", it => { it.weekly_sales = count })
    expect becomes_true(15s, () => tab.value("Avocados sold a week") == "{count}")
    press_keys(tab, "650")
    expect tab.value("Avocados sold a week") == "650"
  })
}

// ## A sitting at the form

type Sitting {
  admin: TestClient,
  tab: BrowserTab,
  wanted: Map<Text, Int>,  // the count that each item should end up with, by its name
  entered: Map<Text, Int> = Map(),
  theirs: (Text, Int)? = none,  // an item that someone else has counted meanwhile, and their count
  rng: Rng,
}

fn counts_by_name(client: TestClient) -> Map<Text, Int> {
  Map.of(client.send(Server.produce.list()), it => (it.name, Int(it.weekly_sales)))
}

fn Sitting.any_of(edit self, names: [Text]) -> Text { names[@rng.below(names.size)] }

// If someone else's change moves the focused row off the page, Chromium drops keys until a click.
fn Sitting.fill_in(self, field: Str, text: Str) {
  @tab.click(field)
  @tab.type(field, text)
  expect @tab.value(field) == text
}

fn Sitting.enter_a_count(edit self) {
  in_view = @tab.texts(css("tbody .item-label"))
  if in_view.is_empty() { return }
  (name, count) = (@any_of(in_view), 2_000 + @rng.below(1_000))
  @fill_in("{name} sold a week", "{count}")
  @wanted[name] = count
  @entered[name] = count
}

fn Sitting.show_other_rows(edit self) {
  search = if @rng.below(3) == 0 { @any_of(@wanted.keys()) } else { "" }
  @fill_in("Search", search)
  wait(1s)
  turn = if @tab.is_disabled("Next page") { "Previous page" } else { "Next page" }
  if @tab.is_enabled(turn) { @tab.click(turn) }
}

fn Sitting.leave_and_return(edit self) {
  match @rng.below(4) {
    0 => @tab.reload()
    1 => {
      @tab.click("Team")
      @tab.back()
    }
    2 => {
      @tab.click("Produce")
      @tab.click("New season")
    }
    else => {
      @tab.close()
      @tab = @admin.open_tab("/produce/season")
    }
  }
}

const newcomer = item.Details { name: "Figs", code: "4266", weekly_sales: 1_500 }

// Someone else recounts an item or replaces it, and often one that this sitting has counted.
fn Sitting.change_elsewhere(edit self) {
  names = if @entered.is_empty() or @rng.below(3) == 0 { @wanted.keys() } else { @entered.keys() }
  name = @any_of(names)
  if @rng.below(2) == 0 {
    count = WeeklySales([1, 5_000][@rng.below(2)])
    change_item(@admin, name, it => { it.weekly_sales = count })
    @theirs = (name, count)
  } else {
    @admin.send(Server.produce.remove(calls.Seen.of(item_named(@admin, name))))
    @admin.send(Server.produce.add(newcomer))
    _ = @wanted.swap_remove(name)
    @theirs = (newcomer.name, newcomer.weekly_sales)
  }

  (changed, count) = copy @theirs else never
  @wanted[changed] = count
}

// A save may be stopped once, and may ask about a count that both people have set. It has to show
// the other's, unless that came with a new item, where the supervisor has typed over it.
fn Sitting.save(edit self) {
  @tab.click("Save counts")
  if @tab.is_visible("Keep mine") {
    (name, theirs) = copy @theirs else panic("nobody else has set a count")
    expect @entered.has(name)
    expect name == newcomer.name
      or @tab.screen().lines().any(it => it.contains(name) and it.contains("“{theirs}”"))
    keeps_mine = @rng.below(2) == 0
    @tab.click(if keeps_mine { "Keep mine" } else { "Use theirs" })
    @wanted[name] = if keeps_mine { @entered.get(name) else never } else { theirs }
  }

  wait(1s)
  if @tab.address() == "/produce/season" { @tab.click("Save counts") }
  expect @tab.is_visible("The new counts are saved.")
}

// A sitting takes a few seconds.
type SittingSeed = Int where 0 <= it < 48

test "every count that's entered is saved, whatever happens meanwhile" (seed: SittingSeed)
    with scenarios, test_tabs {
  set_time_limit(5m)
  play(() => {
    admin = open_big_store()
    var sitting = Sitting {
      admin: copy admin,
      tab: admin.open_tab("/produce/season"),
      wanted: counts_by_name(admin),
      rng: random.new(seed),
    }

    interrupted_at = sitting.rng.below(10)
    for step in 0..8 {
      match sitting.rng.below(4) {
        0 => sitting.show_other_rows()
        1 => sitting.leave_and_return()
        else => sitting.enter_a_count()
      }

      if step == interrupted_at { sitting.change_elsewhere() }
      wait(3s)
    }

    sitting.save()
    saved = counts_by_name(admin)
    for name, count in sitting.wanted { expect saved.get(name) == count }
  })
}
