test "rows are read from a spreadsheet or with commas, and a heading is skipped" {
  gala = Details { name: "Apples, Gala", code: "0413", weekly_sales: 1_200 }
  text = each(
    "Name\tCode\tSold\r\nApples, Gala\t0413\t1,200\r\n",
    "\n\"Apples, Gala\", 0413, 1200",
    "Apples, Gala;0413;1200",
  )
  expect read(text) == Pasted { rows: [gala] }
}

test "each line that can't be read is named, and never guessed at" {
  expect read(
    "Kale\n\nFigs,4266,1,200\n,4266,1\nFigs,4x,1\nFigs\t4266\t1,5\n\"Figs,4266,1"
  ).problems
    == [
      "Line 1 needs three things: a name, a code and a count.",
      "Line 3 needs three things: a name, a code and a count.",
      "Line 4 needs a name of up to 60 characters.",
      "Line 5 needs a code of 1 to 8 digits.",
      "Line 6 needs a whole count from 0 to 1,000,000.",
      "Line 7 has a quotation mark out of place.",
    ]
}

test "a heading that puts the counts before the codes doesn't swap them" {
  expect read("Name\tSold a week\tCode\nBananas\t1850\t4011").rows
    == [Details { name: "Bananas", code: "4011", weekly_sales: 1_850 }]
}

test "a first item that lacks its code and count isn't taken for a heading" {
  expect read("Ornamental corn\t\t\nKale\t4627\t5").problems
    == ["Line 1 needs a code of 1 to 8 digits."]
}

test "a heading that doesn't say which column has the codes is refused" {
  heading = each("Name,Sold,Number", "Name,Sold by code,Code", "Code name,Sold,Number")
  expect read("{heading}\nKale,20,4627").problems == ["Line 1 needs a code of 1 to 8 digits."]
}

test "a name may have a semicolon or an inch mark in it" {
  expect read(`"Apples; red",4016,5`).rows.map(it => it.name) == ["Apples; red"]
  expect read("Pumpkins 10\"\t4735\t5").rows.map(it => it.name) == [`Pumpkins 10"`]
}

// ## Any sheet

// Some of these look like a heading, or like more than one cell.
const names: List<ItemName> = [
  "Kale", "Ornamental corn", "No name plums", "Code 7", "Apples, Gala", "Apples; red",
  "Figs; black, ripe; loose", `Pumpkins 10"`, `"Cuties" mandarins`,
]

const headings: List<[Str; 3]> = [["Name", "Code", "Sold a week"], ["ITEM_NAME", "PLU", "Units"]]

const orders: List<[Int; 3]> = [[0, 1, 2], [0, 2, 1], [1, 0, 2], [1, 2, 0], [2, 0, 1], [2, 1, 0]]

data SheetRow { name: u8, code: u16, weekly_sales: WeeklySales }

fn SheetRow.details(self) -> Details {
  code = Code.of("{@code}") else never
  Details { name: names[@name % names.size], code, weekly_sales: @weekly_sales }
}

fn cells(row: Details) -> List<Text> { [row.name, row.code, "{row.weekly_sales}"] }

fn written(sheet: [List<Text>], separator: csv.Separator) -> Text {
  var writer = csv.Writer.for_programs(separator)
  for row in sheet { writer.write_row(row) }
  writer.take_text()
}

test "a sheet is read as its heading says, in any order of columns" (drawn: List<SheetRow>) {
  (heading, order) = (headings[each(0..headings.size)], orders[each(0..orders.size)])
  rows = drawn.map(it => it.details())
  sheet = [heading.map(it => Text(it))] + rows.map(it => cells(it))
  text = written(sheet.map(row => order.map(column => row[column])), each('\t', ';', ','))
  expect read(text) == Pasted { rows }
}

test "with no heading, every line is read or complained of" (drawn: List<(SheetRow, Bool)>) {
  sheet = drawn.map(((row, is_whole)) => if is_whole {
    cells(row.details())
  } else {
    [row.details().name, "", ""]
  })

  pasted = read(written(sheet, each('\t', ';', ',')))
  expect pasted.rows == drawn.filter(it => it.1).map(it => it.0.details())
  expect pasted.problems.size == drawn.count(it => not it.1)
}

test "cells that are copied with no quoting are read as they are" (drawn: List<SheetRow>) {
  rows = drawn.map(it => it.details())
  expect read(rows.map(it => cells(it).join("\t")).join("\n")) == Pasted { rows }
}
