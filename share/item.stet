// A loose fruit or vegetable, as a supervisor enters it. A form shows the message that follows each
// `where`.
import fields
import unicode

pub const max_code_size = 8

// Every screen works with the whole list. There are about 1,500 standard produce codes in all.
pub const max_items = 2_000

// A saved name may be invisible, so a new one also has to pass `is_visible`.
pub type ItemName = Text
  where not unicode.trim(it).is_empty() and it.char_count() <= 60,
    "Enter a name of up to 60 characters."

// A code is text, since 0411 and 411 are different keys to press.
pub type Code = Text
  where 1 <= it.size <= max_code_size and it.bytes.all(byte => byte.is_digit()),
    "Enter a code of 1 to 8 digits."

pub type WeeklySales = Int where 0 <= it <= 1_000_000, "Enter a whole number from 0 to 1,000,000."

// What a supervisor types in for an item.
pub data Details { name: ItemName, code: Code, weekly_sales: WeeklySales }

// An item on the store's list.
pub data Listed { key id: Text, name: ItemName, code: Code, weekly_sales: WeeklySales }

pub Listed is fields.Fields

pub fn Listed.details(self) -> Details {
  Details { name: @name, code: @code, weekly_sales: @weekly_sales }
}

// Names with the same key are one item's. A page draws a run of spaces as one, and doesn't draw
// some characters at all, and a curly quote passes for a straight one, so a cashier couldn't tell
// such names apart.
pub fn name_key(name: Str) -> Text {
  drawn = unicode.split_where(name, unicode.is_default_ignorable).join("")
  straight = drawn.replace("‘", "'").replace("’", "'").replace("“", `"`).replace("”", `"`)
  unicode.name_key(unicode.words(straight).join(" "))
}

pub fn is_visible(name: Str) -> Bool { not unicode.trim_where(name, draws_nothing).is_empty() }

const blank_braille: Char = '\u{2800}'

fn draws_nothing(c: Char) -> Bool {
  unicode.is_default_ignorable(c)
    or c == blank_braille
    or unicode.category(c) is :space_separator | :line_separator | :paragraph_separator | :control
      | :format
}

// The best seller comes first, and items that sell equally well are in order of name.
pub fn sort_by_sales(edit items: List<Listed>) {
  items.sort_by(it => (-it.weekly_sales, unicode.name_key(it.name)))
}

expect Code.of("0411") is not none and Code.of("94011") is not none
expect Code.of(each("", "40 11", "-411", "4.11", "٤٠١١", "123456789")) is none
expect ItemName.of(each("", " ", "\u{a0}")) is none
