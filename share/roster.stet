// Reads a class list that was typed, or pasted from a spreadsheet. The page uses this for its
// preview, and the server for what it saves.
import csv
import email { Email }
import unicode
import ./limits { Name, Number }

pub const max_students = 200

pub data Line { name: Name, email: Text?, number: Number? }
pub data Unreadable { message: Text }

// Each line has a name, and may have an email address and a calculator's number, in any order.
pub fn read(text: Str) -> List<Line> fails Unreadable {
  separator: csv.Separator = if text.has('\t') { '\t' } else { ',' }
  strict = escape_ordinary_quotes(with_line_feeds(text), separator)
  rows = csv.rows(strict, separator) catch error {
    fail Unreadable { message: "Check the quotation marks on line {error.line}." }
  }

  var lines = List<Line>()
  for row in rows {
    cells = row.map(cell => Text(unicode.trim(cell))).filter(cell => not cell.is_empty())

    // A line is skipped only if it's blank or is nothing but titles, so no student can be on it.
    if cells.all(is_title) { continue }
    if row.any(cell => cell.has('\n')) {
      fail problem(cells, "has quotation marks that run on to the next line")
    }

    if lines.size == max_students {
      fail Unreadable { message: "Add up to {max_students} students at a time." }
    }

    lines.push(read_line(cells))
  }

  lines
}

// CR LF comes before CR, so that it's one break. A word processor may use any of the last five.
const other_line_breaks: List<Text> = [
  "\r\n",
  "\r",
  "\u{b}",
  "\u{c}",
  "\u{85}",
  "\u{2028}",
  "\u{2029}",
]

// Makes every line break an LF, so that the rest of the reader can't treat two kinds differently.
fn with_line_feeds(text: Str) -> Text {
  var plain = Text(text)
  for line_break in other_line_breaks { plain = plain.replace(line_break, "\n") }
  plain
}

// Quotation marks are ordinary characters in a cell that doesn't begin with one, spaces aside, so
// this writes such a cell as CSV would. csv's `:allow_bare` won't do, since it also takes some
// cells that begin with a space and a quotation mark.
fn escape_ordinary_quotes(text: Str, separator: csv.Separator) -> Text {
  var escaped = "", start = 0, is_in_quotes = false
  for end in 0..=text.size {
    if end < text.size and text[end] != separator and text[end] != '\n' { continue }

    // This is a whole cell, unless a quoted one has a separator or a line break in it.
    piece = text[start..end]
    if is_in_quotes or unicode.trim(piece).starts_with("\"") {
      if piece.bytes.count(byte => byte == '"') % 2 == 1 { is_in_quotes = not is_in_quotes }
      escaped.add(piece)
    } else if piece.has('"') {
      escaped.add("\"{piece.replace("\"", "\"\"")}\"")
    } else {
      escaped.add(piece)
    }

    if end < text.size { escaped.add(text[end..end + 1]) }
    start = end + 1
  }

  escaped
}

const titles: List<Text> = [
  "name", "student", "student name", "first name", "last name", "full name",
  "email", "e-mail", "email address",
  "calculator", "calculator number", "calculator #", "number", "#",
]

// Whether this is a column's title. A spreadsheet may have wrapped it onto two lines.
fn is_title(cell: Text) -> Bool { titles.has(cell.lower_ascii().replace("\n", " ")) }

fn read_line(cells: [Text]) -> Line {
  var names = List<Text>(), address: Text? = none, number: Number? = none
  for cell in cells {
    if cell.has('@') {
      if address is not none { fail problem(cells, "has two email addresses") }
      address = "{Email.read(cell) else fail problem(cells, "has a mistake in its email address")}"
    } else if limits.read_any_number(cell) is some(written) {
      if number is not none { fail problem(cells, "has two numbers") }
      number = Number.of(written) else fail problem(cells, "needs a number from 1 to 999999")
    } else if is_title(cell) {
      fail problem(cells, "has “{cell}” in it. Take out that column, or the line if it's a heading")
    } else if cell.bytes.any(byte => byte.is_digit()) {
      fail problem(cells, "needs a comma between the name and the number")
    } else {
      names.push(cell)  // A first and a last name may have a column each.
    }
  }

  name = Name.of(names.join(" ")) else fail problem(cells, "needs a name of up to 100 characters")
  Line { name, email: address, number }
}

fn problem(cells: [Text], reason: Str) -> Unreadable {
  Unreadable { message: "The line “{cells.join(", ").first_bytes(120)}” {reason}." }
}
