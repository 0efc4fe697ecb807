// The list of calculators that have gone missing.
import calls { Seen }
import fields
import server/backend { Staff }
import server/private_rows { Private }
import ../share/limits { Number }
import ./access { Viewer }
import ./borrowers { Borrower }
import ./facts
import ./rows { Loss }
import ./state { State }

// A student as an entry names her. Her own loan and report are left out, so they don't stop Found.
pub data Named { key id: Text, name: Text, class_id: Text, class: Text }

// An entry on the list. `holders` are the students who have reported it in the latest check.
pub data MissingCalculator {
  key number: Number,
  since: Moment,
  last_borrower: Named?,
  holders: List<Named>,
  revision: Text,
}

pub MissingCalculator is fields.Fields

fn Named.new(student: Borrower) -> Named {
  Named { id: student.id, name: student.name, class_id: student.class_id, class: student.class }
}

// Returns none if this calculator isn't missing.
pub fn one(db: State, viewer: Viewer, number: Number) -> MissingCalculator? {
  loss = try viewer.loss(db, number)
  MissingCalculator {
    number,
    since: loss.since,
    last_borrower: loss.borrower_id.map(id => Named(borrowers.one(db, viewer, id))),
    holders: borrowers.holding(db, viewer, number).map(student => Named(student)),
    revision: loss.revision,
  }
}

// The lowest number comes first.
export query list(staff: Staff, db: State) -> List<MissingCalculator> {
  viewer = access.teacher(staff)
  db.missing.all().keys().filter_map(number => one(db, viewer, number))
}

pub fn turned_up(db: State, viewer: Viewer) -> List<MissingCalculator> {
  db.missing.all()
    .keys()
    .filter(number => db.reports.count_by(it => it.found, number) > 0)
    .filter_map(number => one(db, viewer, number))
}

export mutation mark_found(staff: Staff, edit db: State, seen: Seen<MissingCalculator>) {
  // It takes that one calculator off the list, and changes nothing else.
  claim if succeeds {
    facts.is_missing(old db, seen.value.number) and not facts.is_missing(db, seen.value.number)
  }

  claim db.missing.differs_only_at((old db).missing, seen.value.number)
  claim identical(db, State { ..old db, missing: db.missing })
  claim if fails { identical(db, old db) }

  number = seen.value.number
  current = one(db, access.teacher(staff), number)
    else fail calls.invalid("#{number} is no longer on the missing list.")
  seen.check_unchanged(
    current,
    message: "The entry for #{number} has changed since you saw it, so it's still missing. Please look again.",
  )
  db.missing.remove(number)
}

// The calculators that she lost stay on the list, with their dates.
pub fn forget_borrower(edit db: State, viewer: Viewer, student_id: Str) {
  for number in db.missing.all_with_key(it => it.borrower, student_id).keys() {
    loss = viewer.loss(db, number) else panic("only a teacher removes a student")
    db.missing.put(number, Private(rows.teachers_only, Loss { ..loss, borrower_id: none }))
  }
}
