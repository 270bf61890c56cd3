// Plays long random days on the server and on the plain model in model.tests, and compares what
// each screen is sent.
import calls { Edit, Seen }
import random { Rng }
import server/scenarios { TestClient, checkpoint, kill, move_clock, start }
import ../share/import_plan { CodeChange }
import ../share/item { Code, Details, ItemName, WeeklySales }
import ./account { joined, signed_in }
import ./drill { Feedback, Prompt, prompt_of }
import ./learning { Retention }
import ./main { play }
import ./model { Model, Stocked }
import ./produce { item_named, open_store }
import ./season { Count, Counts }
import ./progress
import ./team

// There are few of each, so that names and codes clash, counts tie, and old answers match again.
const names: List<ItemName> = [
  "Bananas", " bananas", "Avocados", "LIMES", "Garlic", "figs ", "Kale",
  "Red yams", "red  yams", "Red\u{a0}yams", "Red\tyams", "\u{200b}Red y\u{ad}ams", "Redyams",
  "D'Anjou", "D’Anjou", "d‘anjou", `"Cuties"`, "“Cuties”", "'Cuties'", "\u{200b}",
  "\u{ad} \u{200b}",
]

const codes: List<Code> = ["4011", "04011", "4046", "4048", "4608", "4266", "4627", "1", "2", "3"]
const counts: List<WeeklySales> = [0, 150, 300, 450, 1_000_000]

const cashier_names: List<Text> = ["ann", "bo"]

type Day { sue: TestClient, cashiers: List<TestClient>, model: Model, rng: Rng, began: Moment }

fn Day.any_count(edit self) -> WeeklySales { counts[@rng.below(counts.size)] }
fn Day.any_code(edit self) -> Code { codes[@rng.below(codes.size)] }
fn Day.any_item(edit self) -> Stocked? { @model.stock.get(@rng.below(max(1, @model.stock.size))) }

fn Day.any_details(edit self) -> Details {
  name = names[@rng.below(names.size)]
  Details { name, code: @any_code(), weekly_sales: @any_count() }
}

// Each item swaps between two codes, so that old answers come to match again.
fn other_code(code: Str) -> Code {
  Code.of(if code.starts_with("9") { "{code[1..]}" } else { "9{code}" }) else never
}

// A refusal has to be one that's explained to the supervisor, and not a broken rule.
fn is_saved(send: fn() fails calls.CallError) -> Bool {
  send() catch refusal {
    expect refusal.kind is :invalid
    return false
  }

  true
}

// ## A supervisor's steps

fn Day.add(edit self) {
  details = @any_details()
  expect is_saved(() => @sue.send(Server.produce.add(details))) == @model.add(details)
}

fn Day.update(edit self) {
  it = @any_item() else return
  details = match @rng.below(5) {
    0 => Details { ..it.details, name: @any_details().name }
    1 => Details { ..it.details, weekly_sales: @any_count() }
    2 => @any_details()
    else => Details { ..it.details, code: other_code(it.details.code) }
  }

  call = Server.produce.update(item_named(@sue, it.details.name).id, Edit.of(it.details, details))
  expect is_saved(() => { _ = @sue.send(call) }) == @model.update(it.serial, details)
}

fn Day.remove(edit self) {
  it = @any_item() else return
  @sue.send(Server.produce.remove(Seen.of(item_named(@sue, it.details.name))))
  @model.remove(it.serial)
}

// Rows that are made up mostly clash, so a paste also lists items with their own codes, or with
// each other's.
fn Day.paste(edit self) {
  var rows = List<Details>()
  for it in copy @model.stock {
    if @rng.below(2) == 0 {
      rows.push(Details { ..it.details, weekly_sales: @any_count() })
    }
  }

  if rows.size >= 2 and @rng.below(3) == 0 {
    (rows[0].code, rows[1].code) = (copy rows[1].code, copy rows[0].code)
  }

  for _ in 0..@rng.below(3) { rows.push(@any_details()) }
  changes = @model.recoded_by(rows)
    .map(((it, now)) => CodeChange { item_id: item_named(@sue, it.name).id, was: it.code, now })
  seen = Seen.of(@sue.send(Server.produce.list()))
  is_confirmed = @rng.below(4) > 0
  call = Server.produce.import_rows(seen, rows, if is_confirmed { changes } else { [] })
  expect is_saved(() => @sue.send(call)) == @model.paste(rows, is_confirmed)
}

fn Day.save_season(edit self) {
  for at in 0..@model.stock.size { @model.stock[at].details.weekly_sales = @any_count() }
  (seen, items) = (@sue.send(Server.season.counts()), @sue.send(Server.produce.list()))
  lines = seen.lines.map(line => {
    name = items.first_where(it => it.id == line.item_id)?.name
    counted = @model.stock.first_where(it => it.details.name == name) else never
    Count { ..line, weekly_sales: counted.details.weekly_sales }
  })

  entered = Counts { season: "Winter", lines }
  expect @sue.send(Server.season.save(Edit.of(seen, entered))) == entered
  expect @sue.send(Server.season.counts()) == entered
}

fn Day.change_list(edit self) {
  match @rng.below(9) {
    0 | 1 => @add()
    2 => @remove()
    3 | 4 => @paste()
    5 => @save_season()
    else => @update()
  }
}

// ## Time

// Several of these reach a check or the end of a wait exactly, or fall an hour short of that. The
// scene's own steps take far less than an hour in all.
const gaps: List<Int> = [
  1, 1, 12, 19, 20, 20, 63, 64, 71, 72, 159, 160, 167, 168, 239, 240, 504, 1_440,
]

fn Day.pass_time(edit self) {
  hours = gaps[@rng.below(gaps.size)]
  move_clock(1h * hours)
  @model.hour += hours

  // A session lasts 30 days.
  if @model.hour / 720 != (@model.hour - hours) / 720 {
    (@sue, @cashiers) = (signed_in("sue"), cashier_names.map(name => signed_in(name)))
  }
}

fn Day.hour_of(self, at: Moment?) -> Int? { ((try at) - @began) / 1h }

fn Day.in_hours(self, it: Retention) -> (Int, Int, Int?) {
  (it.kept_sales, it.checks_due, @hour_of(it.next_check))
}

// ## A cashier's steps

// Time may pass or the list may change between reading a prompt and answering it, and an answer may
// be sent again.
fn Day.practice(edit self, who: Int) {
  read = @model.next(who) else return
  (prompt, stock) = (prompt_of(@cashiers[who]), copy @model.stock)
  typed: Code? = match @rng.below(12) {
    0 => none
    1 => @any_item()?.details.code
    2 => other_code(read.details.code)
    else => read.details.code
  }

  if @rng.below(10) == 0 { @change_list() }
  next = @model.next(who)
  if next?.serial != read.serial or next?.details.name != read.details.name {
    expect @cashiers[who].send(Server.drill.answer(prompt, typed)) fails e and e.code == "not_due"
    return
  }

  asked = next else never
  if @model.stock == stock and @rng.below(10) == 0 { @pass_time() }
  expect @cashiers[who].send(Server.drill.answer(prompt, typed)) == @model.answer(who, asked, typed)
  if @rng.below(10) == 0 {
    index = @rng.below(@model.histories[who].size)
    again = Server.drill.answer(Prompt { ..prompt, number: index + 1 }, read.details.code)
    expect @cashiers[who].send(again)
      == Feedback { ..@model.histories[who][index].told, is_repeat: true }
  }
}

// ## What the screens are sent

fn Day.check_practice(self, who: Int) {
  shown = @cashiers[who].send(Server.drill.current())
  expect shown.coverage == @model.coverage(who)
  expect shown.prompt.map(it => (it.number, it.name, it.is_check)) == @model.next(who)
    .map(it => (@model.histories[who].size + 1, it.details.name, @model.is_due(who, it)))
  expect @in_hours(shown.retention) == @model.retention(who)
  expect shown.receipt == @model.receipt(who)

  var to_learn = @model.unknown(who)
  to_learn.truncate(5)
  expect shown.to_learn.size == to_learn.size
  for position, it in to_learn {
    line = shown.to_learn[position]
    expect line.name == it.details.name and line.weekly_sales == it.details.weekly_sales
    expect line.streak == if @model.standing(who, it) is :halfway { 1 } else { 0 }
  }
}

fn Day.check_progress(self, who: Int) {
  shown = @cashiers[who].send(Server.progress.mine())
  expect shown.name == cashier_names[who] and shown.answered == @model.histories[who].size
  expect shown.coverage == @model.coverage(who)
  expect shown.items.map(it => (it.name, it.code, it.weekly_sales)) == @listing()
  expect @in_hours(shown.retention) == @model.retention(who)
  expect shown.items.map(it => (it.is_kept, @hour_of(it.check_at), it.is_due))
    == @model.by_sales()
      .map(it => (@model.keeps(who, it), @model.check_hour(who, it), @model.is_due(who, it)))
  expect shown.items.map(it => (it.standing, it.rung_up_as))
    == @model.by_sales().map(it => (@model.standing(who, it), @model.rung_up_as(who, it)))
}

fn Day.check_team(self) {
  shown = @sue.send(Server.team.overview())
  expect shown.cashiers.map(it => (it.name, it.known_sales, it.known_items, it.answered))
    == [0, 1].sorted_by(who => -@model.coverage(who).known_sales).map(who => {
      covered = @model.coverage(who)
      (cashier_names[who], covered.known_sales, covered.known_items, @model.histories[who].size)
    })

  for who, name in cashier_names {
    (kept_sales, checks_due, _) = @model.retention(who)
    expect shown.cashiers.any(
      it => (it.name, it.kept_sales, it.checks_due) == (name, kept_sales, checks_due)
    )
  }

  expect shown.items.map(it => (it.name, it.code, it.weekly_sales)) == @listing()
  for position, it in @model.by_sales() {
    expect shown.items[position].known_by == [0, 1].count(who => @model.knows(who, it))
    expect shown.items[position].kept_by == [0, 1].count(who => @model.keeps(who, it))

    // NOTES.md doesn't say which is shown if two cashiers make different mistakes.
    mix_ups = [0, 1].filter_map(who => @model.rung_up_as(who, it))
    expect if shown.items[position].rung_up_as is some(other) {
      mix_ups.has(other)
    } else {
      mix_ups.is_empty()
    }
  }
}

fn Day.listing(self) -> List<(Text, Text, Int)> {
  @model.by_sales().map(it => (it.details.name, it.details.code, it.details.weekly_sales))
}

test "every screen agrees with a plain model, as time and the list change" (seed: u8)
    with scenarios {
  set_time_limit(5m)
  play(() => {
    var day = Day {
      sue: open_store(),
      cashiers: cashier_names.map(name => joined(name)),
      model: Model {},
      rng: random.new(seed),
      began: Moment.from_ms(checkpoint().at),
    }

    for it in day.sue.send(Server.produce.list()) { expect day.model.add(it.details()) }

    // On a quiet day there's time to learn everything, and to review it.
    steps_per_change = if seed % 2 == 0 { 3 } else { 15 }
    for step in 0..60 {
      who = day.rng.below(2)
      day.practice(who)
      if day.rng.below(steps_per_change) == 0 { day.change_list() }
      if day.rng.below(8) == 0 { day.pass_time() }
      if step == 30 {
        kill()
        start([])
      }

      day.check_practice(who)
      day.check_progress(1 - who)
      if step % 3 == 0 { day.check_team() }
    }
  })
}
