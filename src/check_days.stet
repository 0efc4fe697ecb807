// Starting and closing the department's check.
import calls
import server/backend { Staff, Tx }
import ../share/limits { Name }
import ./rows { CheckDay }
import ./state { State }

// Returns the latest check, if that's the one that the caller's screen shows.
pub fn current(db: State, shown_id: Int) -> CheckDay {
  day = db.check_day else fail calls.invalid("No check has been started.")
  if day.id != shown_id {
    fail calls.invalid("A new check has started. Please look again.")
  }

  day
}

// `after_id` is the check that the teacher was looking at. Without it, a second teacher who pressed
// Start a little later would wipe out the first reports.
export mutation start(_: Staff, edit db: State, edit tx: Tx, after_id: Int?, title: Name) {
  if db.check_day?.id != after_id {
    fail calls.invalid("Someone has already started a new check.")
  }

  db.reports.clear()
  db.check_day = CheckDay { id: (after_id else 0) + 1, title, started: tx.now, is_open: true }
}

export mutation set_open(_: Staff, edit db: State, id: Int, is_open: Bool) {
  db.check_day = CheckDay { ..current(db, id), is_open }
}
