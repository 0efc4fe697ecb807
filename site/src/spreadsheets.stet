// Gives a teacher a file to open in a spreadsheet. app.stet claims that nothing else does.
import browser
import csv

pub fn download(file_name: Str, rows: [List<Text>]) {
  Files.download(File([text_of(rows)], file_name))
}

fn text_of(rows: [List<Text>]) -> Text {
  // Without a byte-order mark, Excel garbles a name such as Ana Díaz.
  claim result.starts_with("\u{feff}")

  var sheet = csv.Writer.for_people(',')
  for row in rows { sheet.write_row(row) }
  "\u{feff}{sheet.take_text()}"
}
