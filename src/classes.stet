// The department's classes.
import calls { Edit }
import unicode
import server/backend { Staff, Tx }
import ../share/limits { Name, Room }
import ./access
import ./rows { Class }
import ./state { State }

pub data Details { name: Name, teacher: Name, room: Room }
pub data ListedClass { key id: Text, details: Details }

fn Details.new(class: Class) -> Details {
  Details { name: class.name, teacher: class.teacher, room: class.room }
}

export query list(_: Staff, db: State) -> List<ListedClass> {
  db.classes.all().map(row => ListedClass { id: row.key(), details: Details(row.value()) })
}

export mutation add(_: Staff, edit db: State, edit tx: Tx, details: Details) -> Text {
  id = tx.new_id()
  save(edit db, id, details)
  id
}

export mutation update(staff: Staff, edit db: State, id: Text, change: Edit<Details>) -> Details {
  details = change.over(Details(access.class(db, staff, id)))
  save(edit db, id, details)
  details
}

// A teacher finds a student by the name of her class, so no two classes share one.
fn save(edit db: State, id: Str, details: Details) {
  Details { name, teacher, room } = details
  for row in db.classes.all() {
    if row.key() != id and unicode.name_key(row.value().name) == unicode.name_key(name) {
      fail calls.invalid("Another class has that name. Try adding the period.", field: "name")
    }
  }

  db.classes.put(id, Class { name, teacher, room })
}
