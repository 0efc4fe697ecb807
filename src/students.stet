// Who is on each class's list.
import calls { Edit, Seen }
import email { Email }
import server/backend { Staff, Tx }
import server/private_rows { Private }
import ../share/limits { Name, Number }
import ../share/roster
import ./access { Viewer }
import ./borrowers { Borrower }
import ./facts
import ./ledger
import ./missing
import ./names { TakenNames }
import ./rows { CheckDay, Class, Entry, Student }
import ./state { State }

pub data Details { name: Name, email: Text?, class_id: Text }

// What removing a student would erase. Her history only grows, so its size shows any change.
pub data Snapshot { key id: Text, details: Details, found: Number?, history_size: Int }

pub data StudentFile {
  student: Borrower,
  check_day: CheckDay?,
  history: List<Entry>,
  snapshot: Snapshot,
}

fn Details.new(student: Student) -> Details {
  Details { name: student.name, email: student.email, class_id: student.class_id }
}

pub fn snapshot_of(db: State, viewer: Viewer, id: Str) -> Snapshot {
  Snapshot {
    id,
    details: Details(viewer.student(db, id)),
    found: viewer.report(db, id)?.found,
    history_size: db.history.count_under(id),
  }
}

export query one(staff: Staff, db: State, id: Text) -> StudentFile {
  viewer = access.teacher(staff)
  StudentFile {
    student: borrowers.one(db, viewer, id),
    check_day: db.check_day,
    history: viewer.history(db, id),
    snapshot: snapshot_of(db, viewer, id),
  }
}

// Adds everyone on a pasted list and lends them their calculators, or else adds nobody.
export mutation add(staff: Staff, edit db: State, edit tx: Tx, class_id: Text, list: Text) -> Int {
  viewer = access.teacher(staff)
  lines = roster.read(list) catch problem { fail calls.invalid(problem.message) }
  if lines.is_empty() { fail calls.invalid("Enter at least one student.") }
  class = access.class(db, staff, class_id)

  // Reading the class again for each line would be slow, so its names are read once and added to.
  var taken = names_in(db, viewer, class_id)
  for line in lines {
    id = tx.new_id()
    check_address_is_free(db, viewer, id, line.email)
    check_name_is_free(line.name, taken, class)
    taken.add(line.name)
    db.students.put(id, Private(id, Student { name: line.name, email: line.email, class_id }))
    if line.number is some(number) { ledger.lend(edit db, edit tx, viewer, id, number) }
  }

  lines.size
}

export mutation update(staff: Staff, edit db: State, id: Text, change: Edit<Details>) -> Details {
  viewer = access.teacher(staff)
  was = Details(viewer.student(db, id))
  Details { name, email: typed_address, class_id } = change.over(was)
  address = typed_address.map(text => read_email(text))
  class = access.class(db, staff, class_id)
  check_address_is_free(db, viewer, id, address)

  // A name that stays as it is may be an old twin's (names.stet).
  if name != was.name or class_id != was.class_id {
    check_name_is_free(name, names_in(db, viewer, class_id, except: id), class)
  }

  db.students.put(id, Private(id, Student { name, email: address, class_id }))
  Details { name, email: address, class_id }
}

export mutation remove(staff: Staff, edit db: State, seen: Seen<Snapshot>) {
  (viewer, id) = (access.teacher(staff), seen.value.id)
  seen.check_unchanged(snapshot_of(db, viewer, id))
  forget(edit db, viewer, id)
}

// Removes a student and everything that's saved about her, apart from her account.
pub fn forget(edit db: State, viewer: Viewer, id: Str) {
  // She doesn't take a missing calculator away with her.
  claim if viewer.is_teacher
      and facts.found_by(old db, id) is some(number)
      and facts.is_missing(old db, number) {
    fails
  }

  // No calculator leaves the missing list, even one that she lost.
  claim every number: Number {
    if facts.is_missing(old db, number) { facts.is_missing(db, number) }
  }

  student = borrowers.one(db, viewer, id)
  if student.issued is some(number) {
    fail calls.invalid("{student.name} still has #{number} on loan. End that loan first.")
  }

  if student.found is some(number) and borrowers.of_number(db, viewer, number) is some(owner) {
    fail calls.invalid(
      "{student.name} has {owner.name}'s calculator, #{number}. Get that back first."
    )
  }

  if student.found is some(number) and db.missing.has(number) {
    fail calls.invalid("{student.name} has the missing calculator #{number}. Get that back first.")
  }

  missing.forget_borrower(edit db, viewer, id)
  db.students.remove(id)
  db.reports.remove(id)
  _ = db.history.remove_range(:under(id))
}

fn read_email(text: Str) -> Text {
  address =
    Email.read(text.trim()) else fail calls.invalid("That isn't an email address.", field: "email")
  "{address}"
}

fn check_address_is_free(db: State, viewer: Viewer, id: Str, email: Text?) {
  if email is some(address)
      and db.students.find(it => it.email, address) is some((other_id, _))
      and other_id != id {
    other = borrowers.one(db, viewer, other_id)
    fail calls.invalid("{address} already belongs to {other.name} ({other.class}).")
  }
}

fn names_in(db: State, viewer: Viewer, class_id: Str, except: Text? = none) -> TakenNames {
  ids = db.students.all_with_key(it => it.class, class_id).keys().filter(id => except != id)
  TakenNames(ids.map(id => viewer.student(db, id).name))
}

// This also catches a list that's pasted twice.
fn check_name_is_free(name: Str, taken: TakenNames, class: Class) {
  if taken.has(name) {
    fail calls.invalid("{name} is already in {class.name}. If there are two, add an initial.")
  }
}
