// Names that a cashier couldn't tell apart, or couldn't see.
import calls { CallError, Edit, Seen }
import test_tabs { css }
import server/scenarios { TestClient, anonymous, checkpoint, kill, start, wait }
import ../share/item { Code, Details, ItemName, name_key }
import ./account { mailed_code, signed_in }
import ./main { play, play_on_files }
import ./produce { change_item, column, item_named, open_small_store }
import ./reset
import ./season { Count, Counts }
import ./progress

fn add(supervisor: TestClient, name: ItemName) {
  supervisor.send(Server.produce.add(Details { name, code: "4417", weekly_sales: 5 }))
}

fn rename(supervisor: TestClient, was: Str, name: ItemName) {
  change_item(supervisor, was, it => { it.name = name })
}

fn paste(supervisor: TestClient, row: Details) {
  supervisor.send(Server.produce.import_rows(Seen.of(supervisor.send(Server.produce.list())), [
    row,
  ]))
}

test "straight and curly quotes make the same name" with scenarios {
  play(() => {
    sue = open_small_store()
    pears = Details { name: "D'Anjou pears", code: "4416", weekly_sales: 50 }
    sue.send(Server.produce.add(pears))
    sue.send(Server.produce.add(Details { name: `Pumpkins 10"`, code: "4735", weekly_sales: 20 }))
    twins: List<(ItemName, Text)> = [
      ("D’Anjou pears", pears.name),
      ("Pumpkins 10”", `Pumpkins 10"`),
    ]
    for (name, listed) in twins {
      expect add(sue, name) fails e and e.message == "{listed} is already on the list."
      expect rename(sue, "Limes", name) fails e and e.message == "{listed} is already on the list."
    }

    paste(sue, Details { ..pears, name: "D’Anjou pears", weekly_sales: 80 })
    expect item_named(sue, pears.name).weekly_sales == 80
    expect sue.send(Server.produce.list()).size == 5
  })
}

test "a name of only a zero-width space is refused, as a blank one is" with scenarios, test_tabs {
  play(() => {
    sue = open_small_store()
    (items, tab) = (sue.send(Server.produce.list()), sue.open_tab("/produce"))
    tab.click("Add an item")
    for (field, text) in [("Name", "\u{200b}"), ("Code", "4417"), ("Sold a week", "5")] {
      tab.type(field, text)
    }

    tab.click("Add")
    expect tab.is_visible("Enter a name of up to 60 characters.")
    tab.click("Done")
    tab.click("Paste a list")
    tab.type(css("textarea"), "\u{200b}, 4417, 5")
    expect tab.texts(css(".alert li")) == ["Line 1 needs a name of up to 60 characters."]

    expect rename(sue, "Limes", "\u{200b}") fails e and e.kind is :invalid
    expect paste(sue, Details { name: "\u{200b}", code: "4417", weekly_sales: 5 }) fails e
      and e.kind is :invalid
    expect sue.send(Server.produce.list()) == items
  })
}

// Each list has ways to write one thing. The first are the ways to write nothing.
const spellings: List<List<Text>> = [
  ["\u{200b}", "\u{ad}", "\u{feff}", "\u{2060}", "\u{200d}", "\u{200e}", "\u{3164}", "\u{fe0f}"],
  ["'", "‘", "’"],
  [`"`, "“", "”"],
  ["a", "A"],
]

// These draw nothing either.
const blanks: List<Text> = [" ", "\t", "\u{a0}", "\u{3000}", "\u{2800}", "\u{1}", "\u{7f}"]

data Piece { thing: Int, first: u8, second: u8 } where 0 <= thing < 4
type Pieces = List<Piece> where it.size <= 8

fn spelled(pieces: [Piece], choice: fn(Piece) -> Int) -> Text {
  parts = pieces.map(it => spellings[it.thing][choice(it) % spellings[it.thing].size])
  "Pears {parts.join("")}"
}

// The forms, the paste and the store's index all go by this key.
test "however a name is spelled, it has one key" (pieces: Pieces) {
  expect name_key(spelled(pieces, it => it.first)) == name_key(spelled(pieces, it => it.second))
}

type Picks = List<u8> where it.size <= 8

test "a name is saved only if something in it can be seen" (picks: Picks) with scenarios {
  play(() => {
    (sue, unseen) = (open_small_store(), spellings[0] + blanks)
    text = picks.map(it => unseen[it % unseen.size]).join("")
    if ItemName.of(text) is some(name) {
      expect add(sue, name) fails e and e.kind is :invalid
      expect rename(sue, "Limes", name) fails e and e.kind is :invalid
      expect paste(sue, Details { name, code: "4417", weekly_sales: 5 }) fails e
        and e.kind is :invalid
    }

    add(sue, ItemName.of("{text}{each("梨", "🍐")}") else never)
  })
}

// ## A store that already has such names

// The build of 3a77c35 saved this store. It has D'Anjou pears 4416 (50 a week), D’Anjou pears 4417
// (30) and an item named only U+200B, 4418 (20). Ann has learned all three, in six answers.
const state_0: [u8] = embed "old_store/state.0"
const state_1: [u8] = embed "old_store/state.1"
const state_end: [u8] = embed "old_store/state.end"

fn play_in_old_store(scene: fn()) {
  play_on_files(
    [("data/state.0", state_0), ("data/state.1", state_1), ("data/state.end", state_end)],
    scene,
  )
}

// A scene can't check a password that was hashed outside it, so they choose theirs again.
fn returning(name: Str) -> TestClient {
  since = checkpoint()
  anonymous().send(Server.reset.send_link("{name}@example.com"))
  anonymous().send(Server.reset.set_password(mailed_code(name, since), "a-password"))
  signed_in(name)
}

fn known_by(cashier: TestClient) -> List<Text> {
  cashier.send(Server.progress.mine()).items.filter(it => it.standing is :known).map(it => it.name)
}

test "an old store starts, and its look-alikes can be renamed or removed"
    with scenarios, test_tabs {
  play_in_old_store(() => {
    (admin, ann) = (returning("admin"), returning("ann"))
    expect known_by(ann) == ["D'Anjou pears", "D’Anjou pears", "\u{200b}"]
    expect ann.send(Server.progress.mine()).answered == 6

    tab = admin.open_tab("/produce")
    tab.click(css("tbody tr:nth-child(2) button:first-child"))
    tab.type("Name", "Red Anjou pears")
    tab.click("Save")
    expect known_by(ann) == ["D'Anjou pears", "Red Anjou pears", "\u{200b}"]
    wait(2s)
    tab.click(css("tbody tr:nth-child(3) button:last-child"))
    tab.click(css("dialog button", text: "Remove"))
    expect column(tab, 1) == ["D'Anjou pears", "Red Anjou pears"]

    kill()
    start([])
    expect known_by(ann) == ["D'Anjou pears", "Red Anjou pears"]
  })
}

test "an old store's look-alikes don't stop other changes, and a paste never guesses between them"
    with scenarios {
  play_in_old_store(() => {
    admin = returning("admin")
    change_item(admin, "D’Anjou pears", it => { it.weekly_sales = 31 })
    counts = admin.send(Server.season.counts())
    lines = counts.lines.map(it => Count { ..it, weekly_sales: it.weekly_sales + 100 })
    _ = admin.send(Server.season.save(Edit.of(counts, Counts { ..counts, lines })))
    paste(admin, Details { name: "Kale", code: "4627", weekly_sales: 1 })

    (name, code) = each(("D'Anjou pears", "4416"), ("D’Anjou pears", "4417"))
    row = Details {
      name: ItemName.of(name) else never,
      code: Code.of(code) else never,
      weekly_sales: 9,
    }

    expect paste(admin, row) fails e and e.message.contains("more than one item")
    expect paste(admin, Details { ..row, name: "Figs" }) fails e
      and e.message == "{name} and Figs would both have the code {code}."
    expect rename(admin, "Kale", row.name) fails e and e.message.contains("already on the list")
    expect admin.send(Server.produce.list()).map(it => it.weekly_sales) == [150, 131, 120, 1]
  })
}
