// Who is on each class's list.
import calls { Edit, Seen }
import email { Email }
import server/backend { Staff, Tx }
import server/private_rows { Private }
import ../share/limits { Name, Number }
import ../share/roster
import ./access { Viewer }
import ./borrowers { Borrower }
import ./facts
import ./ledger
import ./missing
import ./names
import ./rows { CheckDay, Entry, Student }
import ./state { State }

pub data Details { name: Name, email: Text?, class_id: Text }

// What removing a student would erase. Her history only grows, so its size shows any change.
pub data Snapshot { key id: Text, details: Details, found: Number?, history_size: Int }

pub data StudentFile {
  student: Borrower,
  check_day: CheckDay?,
  history: List<Entry>,
  snapshot: Snapshot,
}

fn Details.new(student: Student) -> Details {
  Details { name: student.name, email: student.email, class_id: student.class_id }
}

pub fn snapshot_of(db: State, viewer: Viewer, id: Str) -> Snapshot {
  Snapshot {
    id,
    details: Details(viewer.student(db, id)),
    found: viewer.report(db, id)?.found,
    history_size: db.history.count_under(id),
  }
}

export query one(staff: Staff, db: State, id: Text) -> StudentFile {
  viewer = access.teacher(staff)
  StudentFile {
    student: borrowers.one(db, viewer, id),
    check_day: db.check_day,
    history: viewer.history(db, id),
    snapshot: snapshot_of(db, viewer, id),
  }
}

// Adds everyone on a pasted list and lends them their calculators, or else adds nobody.
export mutation add(staff: Staff, edit db: State, edit tx: Tx, class_id: Text, list: Text) -> Int {
  viewer = access.teacher(staff)
  lines = roster.read(list) catch problem { fail calls.invalid(problem.message) }
  if lines.is_empty() { fail calls.invalid("Enter at least one student.") }
  var taken = name_keys_in(db, viewer, class_id)
  for line in lines {
    id = tx.new_id()
    save(edit db, staff, id, Student { name: line.name, email: line.email, class_id }, edit taken)
    if line.number is some(number) { ledger.lend(edit db, edit tx, viewer, id, number) }
  }

  lines.size
}

export mutation update(staff: Staff, edit db: State, id: Text, change: Edit<Details>) -> Details {
  viewer = access.teacher(staff)
  was = Details(viewer.student(db, id))
  typed = change.over(was)
  address = typed.email.map(text => read_email(text))
  student = Student { name: typed.name, email: address, class_id: typed.class_id }

  // Older data may have twins, whose addresses can still be corrected.
  is_as_listed = typed.name == was.name and typed.class_id == was.class_id
  var taken = if is_as_listed {
    Set<Text>()
  } else {
    name_keys_in(db, viewer, typed.class_id, except: id)
  }

  save(edit db, staff, id, student, edit taken)
  Details { ..typed, email: address }
}

export mutation remove(staff: Staff, edit db: State, seen: Seen<Snapshot>) {
  (viewer, id) = (access.teacher(staff), seen.value.id)
  seen.check_unchanged(snapshot_of(db, viewer, id))
  forget(edit db, viewer, id)
}

// Removes a student and everything that's saved about her, apart from her account.
pub fn forget(edit db: State, viewer: Viewer, id: Str) {
  // She doesn't take a missing calculator away with her.
  claim if viewer.is_teacher
      and facts.found_by(old db, id) is some(number)
      and facts.is_missing(old db, number) {
    fails
  }

  // No calculator leaves the missing list, even one that she lost.
  claim every number: Number {
    if facts.is_missing(old db, number) { facts.is_missing(db, number) }
  }

  student = borrowers.one(db, viewer, id)
  if student.issued is some(number) {
    fail calls.invalid("{student.name} still has #{number} on loan. End that loan first.")
  }

  if student.found is some(number) and borrowers.of_number(db, viewer, number) is some(owner) {
    fail calls.invalid(
      "{student.name} has {owner.name}'s calculator, #{number}. Get that back first."
    )
  }

  if student.found is some(number) and db.missing.has(number) {
    fail calls.invalid("{student.name} has the missing calculator #{number}. Get that back first.")
  }

  missing.forget_borrower(edit db, viewer, id)
  db.students.remove(id)
  db.reports.remove(id)
  _ = db.history.remove_range(:under(id))
}

fn read_email(text: Str) -> Text {
  address =
    Email.read(text.trim()) else fail calls.invalid("That isn't an email address.", field: "email")
  "{address}"
}

fn name_keys_in(db: State, viewer: Viewer, class_id: Str, except: Text? = none) -> Set<Text> {
  ids = db.students.all_with_key(it => it.class, class_id).keys().filter(id => except != id)
  Set.of(ids.map(id => names.key(viewer.student(db, id).name)))
}

// `taken` has the keys of the names that she can't have, and gains hers.
fn save(edit db: State, staff: Staff, id: Str, student: Student, edit taken: Set<Text>) {
  (viewer, class) = (access.teacher(staff), access.class(db, staff, student.class_id))
  if student.email is some(address)
      and db.students.find(it => it.email, address) is some((other_id, _))
      and other_id != id {
    other = borrowers.one(db, viewer, other_id)
    fail calls.invalid("{address} already belongs to {other.name} ({other.class}).")
  }

  // This also catches a list that's pasted twice.
  if not taken.add(names.key(student.name)) {
    fail calls.invalid(
      "{student.name} is already in {class.name}. If there are two, add an initial."
    )
  }

  db.students.put(id, Private(id, student))
}
