// The calculators that have gone missing.
import calls
import icons { Icon }
import locale
import extra/data_table { Column, actions_column, column }
import widgets/dialog
import widgets/toasts
import ../../src/missing { MissingCalculator, Named }
import ./layout { Shell }
import ./parts { Tag, with_classes }
import ./spreadsheets

view MissingScreen() at "/missing" in Shell {
  live entries = await Server.missing.list()

  <title>"Missing calculators"</title>
  <header>
    <hgroup>
      <h1>"Missing calculators"</h1>
      <p>
        "{@entries.size.with_noun("calculator is", "calculators are")} missing. Reports are from the latest check."
      </p>
    </hgroup>
    <button on.click={spreadsheets.download("missing-calculators.csv", sheet_rows(@entries))}>
      <Icon name={icons.download}/>
      "Download"
    </button>
  </header>
  <MissingTable entries={@entries}/>
}

view MissingTable(entries: List<MissingCalculator>) {
  live columns: List<Column> = [
    column("number", "Calculator", sortable: false, width: 104),
    column("since", "Missing since", sortable: false, width: 168),
    column("borrower", "Last borrower", has_data: false),
    column("holder", "Reported by", has_data: false),
    actions_column("Mark as found", width: 104),
  ]

  // It isn't in pages, so that all of it is printed.
  live table = data_table.table(entries, entry => "{entry.number}", @columns, is_paged: false)

  <data_table.Table
    table={@table}
    label="Missing calculators"
    class="missing"
    empty="A calculator is listed here when its loan ends as lost, or when you accept its chain."
  >
    view cell(entry, field) {
      match field {
        "number" => <Tag number={entry.number}/>
        "since" => "{locale.moment_date(entry.since)}"
        "borrower" => if entry.last_borrower is some(student) { <StudentLink student={student}/> }
        "holder" => for student in entry.holders { <StudentLink student={student}/> }
        else => <FoundButton key={entry.number} entry={entry}/>
      }
    }
  </data_table.Table>
}

view StudentLink(student: Named) {
  <div class="named"><a href="/students/{student.id}">{student.name}</a> " ({student.class})"</div>
}

view FoundButton(entry: MissingCalculator) {
  live decision = calls.deciding_on(entry)

  fn mark_found() {
    number = entry.number
    detail = "It leaves the missing list, and can be lent again."
    if await dialog.confirm("Has #{number} been found?", detail, accept: "Yes, found") {
      await Server.missing.mark_found(@decision.seen)
      toasts.show("#{number} is no longer missing.", kind: :success)
    }
  }

  <button class="small" aria-label="Found: #{entry.number}" on.click={await mark_found()}>
    "Found"
  </button>
}

fn sheet_rows(entries: [MissingCalculator]) -> List<List<Text>> {
  var rows = List<List<Text>>()
  rows.push(["Calculator", "Missing since", "Last borrower", "Class", "Reported by"])
  for entry in entries {
    day = locale.local_date(entry.since) else panic("a browser knows its own time zone")
    rows.push([
      "{entry.number}",
      "{day}",
      entry.last_borrower?.name else "",
      entry.last_borrower?.class else "",
      with_classes(entry.holders),
    ])
  }

  rows
}
