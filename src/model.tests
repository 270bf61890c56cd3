// A plain model of the whole drill, written from SPEC.md and NOTES.md. It keeps its own list and
// every answer, and calls none of the server's code. results.tests compares the two.
import ../share/item { Code, Details }
import ./drill { Feedback, ReceiptLine }
import ./learning { Coverage, Outcome, Standing }

// `serial` stands for the server's id, and is never used twice.
pub data Stocked { serial: Int, details: Details }
pub data Typed { serial: Int, code: Code?, hour: Int, told: Feedback }

pub data Model {
  stock: List<Stocked> = [],
  serials: Int = 0,
  hour: Int = 0,                            // Time passes in whole hours.
  histories: List<List<Typed>> = [[], []],  // one for each cashier, with the oldest answer first
}

// ## The produce list

// The words that a cashier would read. A zero-width space and a soft hyphen aren't drawn, and
// a curly quote reads as a straight one.
fn as_read(name: Str) -> List<Text> {
  drawn = name.replace("\u{200b}", "").replace("\u{ad}", "").replace("\u{a0}", " ")
  straight = drawn.replace("‘", "'").replace("’", "'").replace("“", `"`).replace("”", `"`)
  straight.words().list().map(word => word.lower_ascii())
}

fn is_same_name(a: Str, b: Str) -> Bool { as_read(a) == as_read(b) }

fn has_clash(stock: [Stocked]) -> Bool {
  stock.any(
    a => stock.any(
      b => a.serial != b.serial
        and (a.details.code == b.details.code or is_same_name(a.details.name, b.details.name))
    )
  )
}

fn trimmed(details: Details) -> Details {
  Details { ..details, name: item.ItemName.of("{details.name.trim()}") else never }
}

pub fn Model.by_sales(self) -> List<Stocked> {
  @stock.sorted_by(it => (-it.details.weekly_sales, it.details.name.lower_ascii()))
}

// Returns false, and changes nothing, if two items would share a name or a code, or one would have
// no name to read.
fn Model.restock(edit self, take stock: List<Stocked>) -> Bool {
  if has_clash(stock) or stock.any(it => as_read(it.details.name).is_empty()) { return false }
  @stock = stock
  true
}

fn Model.new_item(edit self, details: Details) -> Stocked {
  @serials += 1
  Stocked { serial: @serials, details: trimmed(details) }
}

pub fn Model.add(edit self, details: Details) -> Bool {
  added = @new_item(details)
  @restock(@stock + [added])
}

pub fn Model.update(edit self, serial: Int, details: Details) -> Bool {
  updated = Stocked { serial, details: trimmed(details) }
  @restock(@stock.filter(it => it.serial != serial) + [updated])
}

pub fn Model.remove(edit self, serial: Int) { @stock.retain(it => it.serial != serial) }

// The items that a paste would give another code, each with that code.
pub fn Model.recoded_by(self, rows: [Details]) -> List<(Details, Code)> {
  @stock.flat_map(
    it => rows
      .filter(row => is_same_name(row.name, it.details.name) and row.code != it.details.code)
      .map(row => (it.details, row.code))
  )
}

pub fn Model.paste(edit self, rows: [Details], is_confirmed: Bool) -> Bool {
  if not is_confirmed and not @recoded_by(rows).is_empty() { return false }
  var stock = copy @stock
  for row in rows {
    if rows.count(other => is_same_name(other.name, row.name)) > 1 { return false }
    if stock.find_where(it => is_same_name(it.details.name, row.name)) is some(at) {
      stock[at].details.code = row.code
      stock[at].details.weekly_sales = row.weekly_sales
    } else {
      stock.push(@new_item(row))
    }
  }

  @restock(stock)
}

// ## Practice

// The newest comes first.
fn Model.last_two(self, who: Int, it: Stocked) -> List<Code?> {
  codes = @histories[who].filter(typed => typed.serial == it.serial).map(typed => copy typed.code)
  codes[max(0, codes.size - 2)..].reversed()
}

pub fn Model.knows(self, who: Int, it: Stocked) -> Bool {
  @last_two(who, it).count(code => code == it.details.code) == 2
}

pub fn Model.standing(self, who: Int, it: Stocked) -> Standing {
  if @knows(who, it) { return :known }
  last = @last_two(who, it).first() else return :untried
  if last == it.details.code { :halfway } else { :missed }
}

pub fn Model.coverage(self, who: Int) -> Coverage {
  known = @stock.filter(it => @knows(who, it))
  Coverage {
    known_sales: known.sum(it => it.details.weekly_sales),
    all_sales: @stock.sum(it => it.details.weekly_sales),
    known_items: known.size,
    all_items: @stock.size,
  }
}

pub fn Model.unknown(self, who: Int) -> List<Stocked> {
  @by_sales().filter(it => not @knows(who, it))
}

// A check can be taken a shift early, unless that would keep a code within 20 hours of learning it.
fn due_hour(ends: Int, passed: Int) -> Int {
  if passed == 0 { ends } else { ends - 8 }
}

// Returns the hour at which a known item's wait ends, and how many checks it has passed.
fn Model.wait(self, who: Int, it: Stocked) -> (Int, Int)? {
  answers = @histories[who].filter(typed => typed.serial == it.serial)
  last_miss = answers.find_last_where(typed => typed.code != it.details.code) else -1
  run = answers[last_miss + 1..]
  var ends = (try run.get(1)).hour + 20, passed = 0
  for typed in run[2..] {
    if typed.hour >= due_hour(ends, passed) {
      ends = typed.hour + 24 * ([3, 7, 21].get(passed) else 60)
      passed += 1
    }
  }

  (ends, passed)
}

pub fn Model.check_hour(self, who: Int, it: Stocked) -> Int? {
  (ends, passed) = try @wait(who, it)
  if it.details.weekly_sales == 0 { none } else { due_hour(ends, passed) }
}

pub fn Model.is_due(self, who: Int, it: Stocked) -> Bool {
  @check_hour(who, it) is some(hour) and hour <= @hour
}

pub fn Model.keeps(self, who: Int, it: Stocked) -> Bool {
  @wait(who, it) is some((ends, passed)) and passed > 0 and @hour - ends < 7 * 24
}

// The kept sales, how many checks are due, and the hour at which the next one will be.
pub fn Model.retention(self, who: Int) -> (Int, Int, Int?) {
  waiting = @stock.filter(it => not @is_due(who, it))
  (
    @stock.filter(it => @keeps(who, it)).sum(it => it.details.weekly_sales),
    @stock.size - waiting.size,
    waiting.filter_map(it => @check_hour(who, it)).min(),
  )
}

pub fn Model.next(self, who: Int) -> Stocked? {
  history = @histories[who]
  wanted = @by_sales().filter(it => not @knows(who, it) or @is_due(who, it))
  just_asked = history[max(0, history.size - 2)..].map(it => it.serial)
  if wanted.first_where(it => not just_asked.has(it.serial)) is some(best) { return best }
  choices = if wanted.is_empty() { @by_sales() } else { wanted }
  choices.min_by(it => history.find_last_where(typed => typed.serial == it.serial) else -1)
}

fn Model.rings_up(self, code: Code?) -> Text? {
  @stock.first_where(it => code == it.details.code)?.details.name
}

pub fn Model.rung_up_as(self, who: Int, it: Stocked) -> Text? {
  wrong = @last_two(who, it).filter(code => code != it.details.code)
  wrong.filter_map(code => @rings_up(code)).first()
}

// Answers a prompt, and returns what the cashier is told.
pub fn Model.answer(edit self, who: Int, asked: Stocked, code: Code?) -> Feedback {
  outcome: Outcome = if code is none {
    :passed
  } else if code == asked.details.code
      and @wait(who, asked) is some((ends, passed))
      and @hour >= due_hour(ends, passed) {
    :remembered
  } else if code == asked.details.code {
    if @standing(who, asked) is :halfway { :learned } else { :right }
  } else if @rings_up(code) is some(other) {
    :charged_for(other)
  } else {
    :no_such_code
  }

  Details { name, code: right_code, .. } = asked.details
  told = Feedback { name, code: right_code, typed: code, outcome, is_repeat: false }
  @histories[who].push(Typed { serial: asked.serial, code, hour: @hour, told })
  told
}

pub fn Model.receipt(self, who: Int) -> List<ReceiptLine> {
  var lines = List<ReceiptLine>()
  for index, typed in reverse @histories[who] {
    lines.push(ReceiptLine {
      number: index + 1,
      name: typed.told.name,
      outcome: typed.told.outcome,
    })
  }

  lines.truncate(5)
  lines
}
