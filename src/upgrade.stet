// Brings data up to date that was saved before there was a missing list.
import server/private_rows { Private }
import server/rules
import ../share/limits { Number }
import ./rows { Loss }
import ./state { State, database }

// main calls this before it serves anyone.
pub fn start_missing_list() {
  database.change(rules.no_caller(), (db, _) => list_earlier_losses(edit db))
}

// This happens only once. Found writes no history, so a second time would undo it.
fn list_earlier_losses(edit db: State) {
  if db.has_missing_list { return }
  db.has_missing_list = true

  var latest = Map<Number, (Text, Loss?)>()
  for ((student_id, line_id), stored) in db.history.all().to_list() {
    entry = stored.read(private_rows.read_as(stored.owner)) else panic("a row's owner can read it")

    // A line's id sorts after those of all earlier ones, even if the clock went back.
    if latest.get(entry.number) is some((other_id, _)) and other_id > line_id { continue }
    loss = Loss { since: entry.at, borrower_id: student_id, revision: line_id }
    latest[entry.number] = (line_id, if entry.change is :ended(:lost) { some(loss) } else { none })
  }

  for number, (_, found) in latest {
    if found is some(loss) { db.missing.put(number, Private(rows.teachers_only, loss)) }
  }
}
