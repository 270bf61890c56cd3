// Reads the rows that a supervisor pastes from a spreadsheet, or types with commas between them.
import csv
import unicode
import ../../share/item { Code, Details, ItemName, WeeklySales }

pub data Pasted { rows: List<Details> = [], problems: List<Text> = [] }

type BadRow { reason: Text }

pub fn read(text: Str) -> Pasted {
  var pasted = Pasted {}, is_first = true
  for index, line in text.lines() {
    if line.is_blank() { continue }
    is_heading = is_first
      and not line.bytes.any(byte => byte.is_digit())
      and line.lower_ascii().contains("name")
    is_first = false
    if is_heading { continue }
    row = read_row(line) catch bad {
      pasted.problems.push("Line {index + 1} {bad.reason}.")
      continue
    }

    pasted.rows.push(row)
  }

  pasted
}

fn read_row(line: Str) -> Details {
  [name, code, count] = cells_of(line).map(cell => Text(unicode.trim(cell)))
    else fail BadRow { reason: "needs three things: a name, a code and a count" }

  Details {
    name: ItemName.of(name) else fail BadRow { reason: "needs a name of up to 60 characters" },
    code: Code.of(code) else fail BadRow { reason: "needs a code of 1 to 8 digits" },
    weekly_sales: read_count(count)
      else fail BadRow { reason: "needs a whole count from 0 to 1,000,000" },
  }
}

fn cells_of(line: Str) -> List<Text> {
  separator: csv.Separator = if line.has('\t') { '\t' } else if line.has(';') { ';' } else { ',' }
  rows = csv.rows(line, separator) catch _ {
    fail BadRow { reason: "has a quotation mark out of place" }
  }

  rows.first() else []
}

// A spreadsheet may write 1200 as 1,200. Any other comma could be a decimal one, so it's refused.
fn read_count(cell: Str) -> WeeklySales? {
  count = try cell.replace(",", "").to_int()
  if cell.has(',') and cell != count.with_commas() { return none }
  WeeklySales.of(count)
}
