// These tests break each rule in state.stet on purpose. The mutations never do, so nothing else
// would notice if a rule were weakened or removed.

const algebra = Class { name: "Algebra", teacher: "Ms. Rivera", room: "" }

// Returns the name of the rule that an edit breaks, or "" if it's allowed.
fn broken_rule(user_id: Str, make_edit: fn(edit State)) -> Text {
  before = State {}
  role = if user_id == "teacher" { Role.teacher } else { Role.student }
  var after = copy before, tx = saved_state.fake_tx(user_id, Moment.epoch(), role.rank())
  make_edit(edit after)
  saved_state.run_rules(before, after, edit tx)
  if tx.broken_rule is some(rule) { "{rule.text()}" } else { "" }
}

test "only a teacher can set someone else's name" {
  expect broken_rule(each("ann", "teacher"), db => db.names.put("ann", "Ann")) == ""
  expect broken_rule("bo", db => db.names.put("ann", "Ann")).contains("someone else's name")
}

test "only teachers change the lists" {
  expect broken_rule("teacher", db => db.classes.put("new", algebra)) == ""
  expect broken_rule("ann", db => db.classes.put("new", algebra)).contains("only teachers")
}
