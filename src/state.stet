// What the server saves, and the rules that every change has to follow.
import server/members
import server/saved_state
import server/store
import ../share/limits { Name, Room }
import ./roles { Role }

// `teacher` is a name to show, as the students would say it. It gives nobody any rights.
pub data Class { name: Name, teacher: Name, room: Room }

pub type State {
  pub names: store.Table<Text, Name> = store.Table(),     // by account id
  pub classes: store.Table<Text, Class> = store.Table(),  // by id
}

pub State is store.Tables

pub const database = saved_state.Database<State>.new()

// Users sign in with an email address that they've shown is theirs. Their session is in a cookie.
pub const store_options: saved_state.Options = saved_state.Options {
  members: members.Options {
    token_transport: :cookie,
    names: :confirmed_emails,
    // This lets one department head remove another who has left.
    top_role: Role.head.rank(),
  },
}

pub State is saved_state.Stored {
  keeps_members = true
  keeps_jobs = true
  staff_role = Role.teacher.rank()  // The lowest rank for an export that takes `Staff`.

  // This runs after every change. If a rule is broken, nothing is saved.
  fn rules(before: State, after: State, edit tx: saved_state.Tx) {
    State { names, classes } = after
    is_teacher = tx.role >= Role.teacher.rank()

    only_own_name = names.all_changes(before.names, (id, _, _) => id == tx.user_id)
    tx.guard_rule("only a teacher can set someone else's name", only_own_name or is_teacher)

    lists_are_untouched = classes.all_changes(before.classes, (_, _, _) => false)
    kept_lists = tx.keeps_rule("only teachers change the lists", is_teacher or lists_are_untouched)
    proved require kept_lists
  }
}
