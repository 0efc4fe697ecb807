// What a teacher sees of the latest check.
import server/backend { Staff }
import ./access
import ./borrowers { Borrower }
import ./missing { MissingCalculator }
import ./mixups { Mixups }
import ./rows { CheckDay }
import ./state { State }

// `turned_up` has the missing calculators that students have reported.
pub data Board {
  check_day: CheckDay?,
  students: List<Borrower>,
  mixups: Mixups,
  turned_up: List<MissingCalculator>,
}

export query show(staff: Staff, db: State) -> Board {
  viewer = access.teacher(staff)
  Board {
    check_day: db.check_day,
    students: borrowers.all(db, viewer),
    mixups: mixups.find(db, viewer),
    turned_up: missing.turned_up(db, viewer),
  }
}
