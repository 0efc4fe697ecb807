// The department's classes.
import calls { Edit, Seen }
import extra/text_order
import server/backend { Staff, Tx }
import ../share/limits { Name, Room }
import ./access
import ./borrowers { Borrower }
import ./names { TakenNames }
import ./rows { Class }
import ./state { State }
import ./students { Snapshot }

pub data Details { name: Name, teacher: Name, room: Room }
pub data ListedClass { key id: Text, details: Details, student_count: Int, loan_count: Int }

// What deleting a class would erase.
pub data ClassFile { listed: ListedClass, students: List<Snapshot> }

fn Details.new(class: Class) -> Details {
  Details { name: class.name, teacher: class.teacher, room: class.room }
}

fn student_ids(db: State, id: Str) -> List<Text> {
  db.students.all_with_key(it => it.class, id).keys()
}

fn listed(db: State, staff: Staff, id: Str) -> ListedClass {
  ids = student_ids(db, id)
  ListedClass {
    id,
    details: Details(access.class(db, staff, id)),
    student_count: ids.size,
    loan_count: ids.count(student_id => db.loans.has(student_id)),
  }
}

fn file_of(db: State, staff: Staff, id: Str) -> ClassFile {
  viewer = access.teacher(staff)
  ClassFile {
    listed: listed(db, staff, id),
    students: student_ids(db, id).map(student_id => students.snapshot_of(db, viewer, student_id)),
  }
}

export query list(staff: Staff, db: State) -> List<ListedClass> {
  var found = db.classes.all().keys().map(id => listed(db, staff, id))
  text_order.sort_by(edit found, class => class.details.name)
  found
}

export query one(staff: Staff, db: State, id: Text) -> ClassFile { file_of(db, staff, id) }

export query students_of(staff: Staff, db: State, id: Text) -> List<Borrower> {
  borrowers.several(db, access.teacher(staff), student_ids(db, id))
}

export mutation add(_: Staff, edit db: State, edit tx: Tx, details: Details) -> Text {
  id = tx.new_id()
  check_name_is_free(details.name, class_names(db))
  save(edit db, id, details)
  id
}

export mutation update(staff: Staff, edit db: State, id: Text, change: Edit<Details>) -> Details {
  was = Details(access.class(db, staff, id))
  details = change.over(was)

  // A name that stays as it is may be an old twin's (names.stet).
  if details.name != was.name {
    check_name_is_free(details.name, class_names(db, except: id))
  }

  save(edit db, id, details)
  details
}

export mutation delete(staff: Staff, edit db: State, seen: Seen<ClassFile>) {
  id = seen.value.listed.id
  seen.check_unchanged(file_of(db, staff, id))
  for student_id in student_ids(db, id) {
    students.forget(edit db, access.teacher(staff), student_id)
  }

  db.classes.remove(id)
}

fn save(edit db: State, id: Str, details: Details) {
  db.classes.put(id, Class { name: details.name, teacher: details.teacher, room: details.room })
}

fn class_names(db: State, except: Text? = none) -> TakenNames {
  others = db.classes.all().to_list().filter(((id, _)) => except != id)
  TakenNames(others.map(((_, class)) => class.name))
}

// A teacher finds a student by the name of her class, so no two classes share one.
fn check_name_is_free(name: Str, taken: TakenNames) {
  if taken.has(name) {
    fail calls.invalid("Another class has that name. Try adding the period.", field: "name")
  }
}
