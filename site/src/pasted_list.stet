// Reads the rows that a supervisor pastes from a spreadsheet, or types with commas between them.
import csv
import unicode
import ../../share/item { Code, Details, ItemName, WeeklySales, is_visible }

pub data Pasted { rows: List<Details> = [], problems: List<Text> = [] }

type BadRow { reason: Text }

// Where each thing is among a line's three cells. A heading can give another order.
type Column = Int where 0 <= it < 3
data Columns { name: Column = 0, code: Column = 1, count: Column = 2 }

pub fn read(text: Str) -> Pasted {
  var pasted = Pasted {}, columns = Columns {}, is_first = true
  for index, line in text.lines() {
    if line.is_blank() { continue }
    heading = if is_first { read_heading(line) } else { none }
    is_first = false
    if heading is some(named) {
      columns = named
      continue
    }

    row = read_row(line, columns) catch bad {
      pasted.problems.push("Line {index + 1} {bad.reason}.")
      continue
    }

    pasted.rows.push(row)
  }

  pasted
}

// Codes and counts look alike, so a line is only a heading if it says which is which.
fn read_heading(line: Str) -> Columns? {
  if line.bytes.any(byte => byte.is_digit()) { return none }
  cells = cells_of(line) catch _ { return none }
  name = try only_column_with(cells, ["name", "names"])
  code = try only_column_with(cells, ["code", "codes", "plu"])
  if name == code { return none }
  Columns { name, code, count: 3 - name - code }
}

fn only_column_with(cells: [Text; 3], words: [Str]) -> Column? {
  all: List<Column> = [0, 1, 2]
  [only] = all.filter(column => has_any_word(cells[column], words)) else return none
  only
}

fn has_any_word(cell: Str, words: [Str]) -> Bool {
  lowered = cell.lower_ascii()
  unicode.split_where(lowered, c => not unicode.is_letter(c)).any(word => words.has(word))
}

fn read_row(line: Str, columns: Columns) -> Details {
  cells = cells_of(line)
  Details {
    name: read_name(cells[columns.name])
      else fail BadRow { reason: "needs a name of up to 60 characters" },
    code: Code.of(cells[columns.code]) else fail BadRow { reason: "needs a code of 1 to 8 digits" },
    weekly_sales: read_count(cells[columns.count])
      else fail BadRow { reason: "needs a whole count from 0 to 1,000,000" },
  }
}

// A name may have a comma or a semicolon in it, so the separator is whichever gives three cells.
fn cells_of(line: Str) -> [Text; 3] {
  separators: List<csv.Separator> = if line.has('\t') { ['\t'] } else { [';', ','] }
  var reason = "needs three things: a name, a code and a count"
  for separator in separators {
    if not line.has(separator) { continue }

    // A name such as Pumpkins 10" is copied or typed as it is. Semicolons are tried first, so they
    // have to be strict, or they would split a name that's quoted between commas.
    quotes: csv.QuoteMode = if separator == ';' { :strict } else { :allow_stray }
    repaired = csv.repair(line, separator, csv.Leniency { quotes })
    rows = csv.rows(repaired, separator) catch _ {
      reason = "has a quotation mark out of place"
      continue
    }

    [first, second, third] =
      (rows.first() else []).map(cell => Text(unicode.trim(cell))) else continue
    return [first, second, third]
  }

  fail BadRow { reason }
}

fn read_name(cell: Str) -> ItemName? {
  if is_visible(cell) { ItemName.of(Text(cell)) } else { none }
}

// A spreadsheet may write 1200 as 1,200. Any other comma could be a decimal one, so it's refused.
fn read_count(cell: Str) -> WeeklySales? {
  count = try cell.replace(",", "").to_int()
  if cell.has(',') and cell != count.with_commas() { return none }
  WeeklySales.of(count)
}
