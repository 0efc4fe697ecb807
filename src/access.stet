// Who may see what. Queries and mutations get their rows from these functions.
import calls
import server/backend { Staff }
import ./state { Class, State }

pub fn class(db: State, _: Staff, id: Str) -> Class {
  db.classes.get(id) else fail calls.not_found("That class has been deleted.")
}
