const ana = Line { name: "Ana Díaz", email: "ana@example.com", number: 12 }

test "a line's cells may come in any order, typed or from a spreadsheet" {
  text = each(
    "Ana Díaz, ana@example.com, 12",
    "#012,ANA@example.com,Ana Díaz\r\n",
    "First name\tLast name\tEmail\tCalculator\nAna\tDíaz\tana@example.com\t12\n\t\t\t\n",
  )
  expect read(text) == [ana]
}

test "only the name is needed, and blank lines are skipped" {
  expect read(" \n").is_empty()
  expect read("Bo\n\n\"Lee, Cy\", 7") == [
    Line { name: "Bo", email: none, number: none },
    Line { name: "Lee, Cy", email: none, number: 7 },
  ]
}

test "a line that can't be read is quoted, with the reason" {
  (line, reason) = each(
    ("Bo, 1, 2", "has two numbers"),
    ("Bo, 0", "needs a number from 1 to 999999"),
    ("Bo Lee 14", "needs a comma between the name and the number"),
    ("Bo, bo@", "has a mistake in its email address"),
    ("Bo, a@example.com, b@example.com", "has two email addresses"),
    ("bo@example.com, 3", "needs a name of up to 100 characters"),
  )
  expect read("Ana\n{line}") fails e and e.message == "The line “{line}” {reason}."
}

test "a student isn't taken for a heading, or for part of the line above" {
  (text, quoted) = each(
    ("Ana\tStudent\tana@example.com\t12\nCy\tAide\tcy@example.com\t14", "Ana, Student"),
    ("Kim, Name\nBo", "Kim, Name"),
    ("Ana\t\"\nBo\t\"", "Ana, Bo"),
    ("Ana\t\"\rBo\t\"", "Ana, Bo"),
  )
  expect read(text) fails e and e.message.starts_with("The line “{quoted}")
}

test "a nickname is kept as it was typed" {
  text = "Ana Díaz, 41\nRobert \"Bobby\" Lee, 42".replace(",", each(",", "\t"))
  expect read(text) == [
    Line { name: "Ana Díaz", email: none, number: 41 },
    Line { name: `Robert "Bobby" Lee`, email: none, number: 42 },
  ]
}

test "a cell that begins with a quotation mark is read as CSV, or stops the list" {
  expect read(`"Lee, Robert ""Bobby""",44`)
    == [Line { name: `Lee, Robert "Bobby"`, email: none, number: 44 }]
  expect read("Eve, \"\nFay, \"") fails e and e.message == "Check the quotation marks on line 1."
  expect read("Bo \"B\" Lee\n\"Cy\" Lee") fails e
    and e.message == "Check the quotation marks on line 2."
}

test "a heading is skipped wherever it is, but one that might be a student is refused" {
  text = "Full name\t\"Calculator\nnumber\"\nAna\t12\nStudent\t#\nBo\t13"
  expect read(text).map(line => line.name) == ["Ana", "Bo"]
  expect read("Name, Notes\nAna") fails e
    and e.message
      == "The line “Name, Notes” has “Name” in it. Take out that column, or the line if it's a heading."
}

test "a word processor's soft line break ends a line" {
  soft = each("\u{2028}", "\u{2029}", "\u{85}", "\u{b}", "\u{c}")
  expect read("Ivy Lee{soft}Jo Chan{soft}Kim Diaz").map(line => line.name)
    == ["Ivy Lee", "Jo Chan", "Kim Diaz"]
  expect read("Ivy Lee, 31{soft}Jo Chan, 32").map(line => line.number) == [31, 32]
  expect read("\"Ivy{soft}Lee\"") fails e and e.message.contains("run on to the next line")
}

test "a list has up to 200 students" {
  expect read("Ana\n".repeat(200)).size == 200
  expect read("Ana\n".repeat(201)) fails e and e.message.contains("up to 200")
}

test "no text makes the reader panic" (text: Text) {
  _ = read(text) catch e {
    expect not e.message.is_empty()
    return
  }
}

// ## Lists that are made from known students

const names: List<Text> = ["Ana Díaz", "Bo", "Cy Student", "Di"]
const headings: List<Text> = ["", "Name", "First name,Last name,Email,Calculator"]
const line_ends: List<Text> = ["\n", "\r\n", "\r"]

// What else a spreadsheet's row may have in it.
const strays: List<Text> = [
  "", "Student", "name", "EMAIL", "Calculator", "Aide", "\"", "\"x", "x\"",
]

type Stray = Int where 0 <= it < strays.size
data Pasted { has_email: Bool, has_number: Bool, stray: Stray, is_stray_first: Bool }
type PastedRows = List<Pasted> where it.size <= names.size

fn student_in(at: Size, row: Pasted) -> Line {
  Line {
    name: names[at],
    email: if row.has_email { some("s{at}@example.com") } else { none },
    number: if row.has_number { Number.of(at + 1) } else { none },
  }
}

fn text_of(rows: [Pasted]) -> Text {
  var text = ""
  for at, row in rows {
    Line { name, email: address, number } = student_in(at, row)
    cells = "{name},{address else ""},{number.map(it => "{it}") else ""}"
    stray = strays[row.stray]
    text.add(if row.is_stray_first { "{stray},{cells}\n" } else { "{cells},{stray}\n" })
  }

  text
}

test "every student on a list is read, on a line of her own, or the list is refused" (
  rows: PastedRows,
) {
  for heading in headings {
    typed = "{heading}\n{text_of(rows)}"
    with_commas = line_ends.map(line_end => typed.replace("\n", line_end))
    for text in with_commas + with_commas.map(it => it.replace(",", "\t")) {
      lines = read(text) catch _ {
        expect rows.any(row => strays[row.stray] != "")
        continue
      }

      expect lines.size == rows.size
      for at, line in lines {
        student = student_in(at, rows[at])
        expect line.name.contains(student.name) and Line { ..line, name: student.name } == student
      }
    }
  }
}

// ## Quotation marks

const spaces: List<Text> = ["", " ", "  ", "\u{a0}", " \u{2003}", "\u{feff}"]
const name_parts: List<Text> = ["\"", "\"\"", " \"", "\" ", " Lee", "é"]

type Space = Int where 0 <= it < spaces.size
type NamePart = Int where 0 <= it < name_parts.size
type NameParts = List<NamePart> where it.size <= 4

// A spreadsheet puts quotation marks around such a name, and doubles those in it. A person doesn't.
data Nicknamed { parts: NameParts, indent: Space, is_from_sheet: Bool, is_number_first: Bool }

type NicknamedRows = List<Nicknamed> where it.size <= 4

fn nicknamed_name(row: Nicknamed) -> Text {
  "Bo{row.parts.map(part => name_parts[part]).join("")}".trim()
}

fn nicknamed_lines(rows: [Nicknamed], separator: Str) -> List<Text> {
  rows.map(row => {
    name = nicknamed_name(row)
    doubled = name.replace("\"", "\"\"")
    cell = if row.is_from_sheet { "\"{doubled}\"" } else { "{spaces[row.indent]}{name}" }
    if row.is_number_first { "7{separator}{cell}" } else { "{cell}{separator}7" }
  })
}

test "a name is read as it was typed, wherever else it has quotation marks" (rows: NicknamedRows) {
  for separator in [",", "\t"] {
    for line_end in line_ends {
      expect read(nicknamed_lines(rows, separator).join(line_end))
        == rows.map(row => Line { name: nicknamed_name(row), email: none, number: 7 })
    }
  }
}

test "a cell that begins with a quotation mark is refused, unless a spreadsheet could have written it" (
  above: NicknamedRows,
  below: NicknamedRows,
  indent: Space,
) {
  for cell in [`"`, `"x`, `"Bobby" Lee`, `"Bobby"`] {
    if cell == `"Bobby"` and indent == 0 { continue }
    for separator in [",", "\t"] {
      eve = "Eve{separator}{spaces[indent]}{cell}"
      lines = nicknamed_lines(above, separator) + [eve] + nicknamed_lines(below, separator)
      expect read(lines.join("\n")) fails _
    }
  }
}

// ## Line breaks

// These come from Unicode's tables and not from the reader: all white space but tabs and spaces.
fn line_breaks() -> List<Text> {
  var found: List<Text> = ["\r\n"]
  for code in 0..0xd800 {
    char = Char.of(code) else continue
    if char.is_space() and char != '\t' and unicode.category(char) is not :space_separator {
      found.push("{char}")
    }
  }

  found
}

const every_break: List<Text> = line_breaks()

expect every_break.size == 8

// Between them, these make good lines, bad ones, and quoted cells that go over two lines.
const fragments: List<Text> = [
  "Ivy Lee", "", "Jo, 7", "Kim\tkim@example.com", "Name", "\"Calculator", "number\"", "\"Ivy",
  "Lee\", 8", "Bo \"B\" Lee", "\"Cy\" Lee", "Di 9",
]

type Fragment = Int where 0 <= it < fragments.size
type Break = Int where 0 <= it < every_break.size
type BrokenLines = List<(Fragment, Break)> where it.size <= 6

type Outcome = added(List<Line>) | refused(Text)

fn outcome(text: Str) -> Outcome {
  :added(read(text) catch e { return :refused(e.message) })
}

fn expect_same_as_plain(lines: [(Fragment, Break)]) {
  var plain = "", pasted = ""
  for (fragment, kind) in lines {
    plain.add("{fragments[fragment]}\n")
    pasted.add(fragments[fragment])

    // An LF straight after a CR would be part of the same break.
    is_joined = pasted.ends_with("\r") and every_break[kind] == "\n"
    pasted.add(if is_joined { "\r\n" } else { every_break[kind] })
  }

  expect outcome(pasted) == outcome(plain)
}

test "any two lines are read the same way, whichever line breaks end them" {
  (first, second) = (each(0..fragments.size), each(0..fragments.size))
  for one in 0..every_break.size {
    for other in 0..every_break.size { expect_same_as_plain([(first, one), (second, other)]) }
  }
}

test "a list is read or refused the same way, whichever line breaks it has" (lines: BrokenLines) {
  expect_same_as_plain(lines)
}
