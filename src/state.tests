// These tests break each rule in state.stet on purpose. The mutations never do, so nothing else
// would notice if a rule were weakened or removed.
import ./rows { LoanChange }

const algebra = Class { name: "Algebra", teacher: "Ms. Rivera", room: "" }
const art = Class { ..algebra, name: "Art" }
const march_check = CheckDay { id: 1, title: "March", started: Moment.epoch(), is_open: true }

// Ann, Bo and Cy have 1, 2 and 3 on loan, and Di has no loan. Ann's account is "user-ann".
fn sample_state() -> State {
  var db = State { check_day: march_check }
  db.classes.put("algebra", algebra)
  for i, id in ["ann", "bo", "cy", "di"] {
    db.accounts.put("user-{id}", Account { name: "Someone", email: "{id}@example.com" })
    enroll(edit db, id, "algebra")
    if id != "di" { lend(edit db, id, i + 1) }
  }

  db
}

fn enroll(edit db: State, id: Str, class_id: Str) { enroll_as(edit db, id, id, class_id) }

fn enroll_as(edit db: State, id: Str, name: Str, class_id: Str) {
  db.students.put(id, Private(id, Student {
    name: Text(name),
    email: "{id}@example.com",
    class_id,
  }))
}

fn lend(edit db: State, id: Str, number: Int) {
  set_loan(edit db, id, number)
  add_entry(edit db, id, number, :lent)
}

fn set_loan(edit db: State, id: Str, number: Int?) {
  match number {
    some(lent) => db.loans.put(id, Private(id, Loan { number: lent, since: Moment.epoch() }))
    none => db.loans.remove(id)
  }
}

fn entry(id: Str, number: Int, change: LoanChange) -> Private<Entry> {
  Private(id, Entry { at: Moment.epoch(), teacher: "Ms. Rivera", number, change })
}

fn add_entry(edit db: State, id: Str, number: Int, change: LoanChange) {
  db.history.put((id, "{db.history.count_under(id)}"), entry(id, number, change))
}

fn report(edit db: State, id: Str, number: Int?) {
  db.reports.put(id, Private(id, Report {
    found: number,
    at: Moment.epoch(),
    teacher: none,
    revision: "1",
  }))
}

// Returns the name of the rule that an edit breaks, or "" if it's allowed.
fn broken_rule(who: Str, make_edit: fn(edit State)) -> Text {
  broken_rule_from(sample_state(), who, make_edit)
}

fn broken_rule_from(before: State, who: Str, make_edit: fn(edit State)) -> Text {
  role = if who == "teacher" { Role.teacher } else { Role.student }
  user_id: Text = if who == "server" { "" } else { "user-{who}" }
  var after = copy before, tx = saved_state.fake_tx(user_id, Moment.epoch(), role.rank())
  make_edit(edit after)
  saved_state.run_rules(before, after, edit tx)
  if tx.broken_rule is some(rule) { "{rule.text()}" } else { "" }
}

test "only a teacher can change someone else's account" {
  expect broken_rule(each("ann", "teacher"), db => db.accounts.remove("user-ann")) == ""
  expect broken_rule("bo", db => db.accounts.remove("user-ann")).contains("someone else's account")
}

test "an account keeps its email address" {
  anns = Account { name: "Ann", email: "ann@example.com" }
  expect broken_rule("ann", db => db.accounts.put("user-ann", anns)) == ""
  expect broken_rule("bo", db => db.accounts.put("user-bo", anns)).contains("keeps its email")
}

test "only teachers change the lists" {
  (who, rule) = each(("teacher", ""), ("di", "only teachers change the lists"))
  expect broken_rule(who, db => db.classes.put("new", art)) == rule
  expect broken_rule(who, db => enroll(edit db, "ed", "algebra")) == rule
  expect broken_rule(who, db => lend(edit db, "di", 4)) == rule
  expect broken_rule(who, db => db.check_day = none) == rule

  // Not even a teacher can add a line by itself.
  expect broken_rule(who, db => add_entry(edit db, "di", 4, :lent))
    == if who == "teacher" { false_line } else { rule }
}

test "every change to a loan is in the history, which isn't rewritten" {
  expect broken_rule("teacher", db => db.loans.remove("ann")).contains("is in the history")
  expect broken_rule("teacher", db => db.history.put(("ann", "0"), entry("ann", 9, :lent)))
    .contains("rewritten")
  expect broken_rule("teacher", db => db.history.remove(("ann", "0"))).contains("rewritten")
}

const false_line = "a line of history says what happened"

test "of all the lines that could be written for a change, only the true one is saved" {
  var swapped = sample_state()
  report(edit swapped, "ann", 2)
  report(edit swapped, "bo", 1)
  (id, new_loan, true_number, true_change) = each<(Text, Int?, Int, LoanChange)>(
    ("di", 4, 4, :lent),
    ("cy", none, 3, :ended(:lost)),
    ("ann", 2, 2, :reassigned(1)),
  )
  changes: List<LoanChange> = [
    :lent, :ended(:lost), :passed_on, :reassigned(1), :reassigned(2), :reassigned(3),
  ]
  for number in 1..=4 {
    for change in changes {
      broken = broken_rule_from(swapped, "teacher", db => {
        if id == "ann" { reassign(edit db, "bo", 2, 1) }
        set_loan(edit db, id, new_loan)
        add_entry(edit db, id, number, change)
        if id == "cy" { list_as_missing(edit db, 3, "cy") }
      })

      expect broken == if (number, change) == (true_number, true_change) { "" } else { false_line }
    }
  }
}

test "a change is written once, for its own student's eyes, and only if it happened" {
  twice = broken_rule("teacher", db => {
    lend(edit db, "di", 4)
    add_entry(edit db, "di", 4, :lent)
  })

  expect twice.contains("is in the history")

  for_another = broken_rule("teacher", db => {
    set_loan(edit db, "di", 4)
    db.history.put(("di", "0"), entry("ann", 4, :lent))
  })

  expect for_another == false_line

  change = each(LoanChange.lent, LoanChange.reassigned(1), LoanChange.ended(:returned))
  expect broken_rule("teacher", db => add_entry(edit db, "ann", 1, change)) == false_line
}

test "every student is in a class, and every loan is a student's" {
  expect broken_rule("teacher", db => enroll(edit db, "ed", "art")).contains("in a class")
  expect broken_rule("teacher", db => db.classes.remove("algebra")).contains("in a class")
  expect broken_rule("teacher", db => lend(edit db, "nobody", 4)).contains("a student's")
  expect broken_rule("teacher", db => db.students.remove("ann")).contains("a student's")
  expect broken_rule("teacher", db => db.students.remove("di")) == ""
}

test "a loan or a report can't be saved so that another student could open it" {
  loan_for_ann = broken_rule("teacher", db => {
    lend(edit db, "di", 4)
    db.loans.put("di", Private("ann", Loan { number: 4, since: Moment.epoch() }))
  })

  expect loan_for_ann == "every loan is a student's"

  answer = Report { found: 4, at: Moment.epoch(), teacher: none, revision: "1" }
  expect broken_rule("teacher", db => db.reports.put("di", Private("ann", answer)))
    == "every report is a student's"
}

test "a student's history may go when she's removed, but can't be edited even then" {
  var returned = sample_state()
  set_loan(edit returned, "ann", none)
  is_edited = each(false, true)
  broken = broken_rule_from(returned, "teacher", db => {
    db.students.remove("ann")
    db.history.remove(("ann", "0"))
    if is_edited { add_entry(edit db, "ann", 9, :lent) }
  })

  expect broken == if is_edited { "the history isn't rewritten" } else { "" }
}

test "no calculator is on loan to two students" {
  anns = Loan { number: 1, since: Moment.epoch() }
  expect sample_state().loans.has_conflict("di", Private("di", anns))
}

test "a student changes only her own report, during a check" {
  expect broken_rule(each("ann", "teacher"), db => report(edit db, "ann", 2)) == ""
  expect broken_rule(each("bo", "stranger"), db => report(edit db, "ann", 2)).contains("her own")

  var closed = sample_state()
  closed.check_day = CheckDay { ..march_check, is_open: false }
  expect broken_rule_from(closed, "ann", db => report(edit db, "ann", 2)).contains("during a check")
}

test "every report is a student's" {
  expect broken_rule("teacher", db => report(edit db, "nobody", 2)).contains("every report")
  var reported = sample_state()
  report(edit reported, "di", 9)
  expect broken_rule_from(reported, "teacher", db => db.students.remove("di"))
    .contains("every report")
}

test "calculators are reassigned only in whole circles" {
  var swapped = sample_state()
  expect broken_rule_from(swapped, "teacher", swap_ann_and_bo).contains("whole circles")
  report(edit swapped, "ann", 2)
  report(edit swapped, "bo", 1)
  expect broken_rule_from(swapped, "teacher", swap_ann_and_bo) == ""

  half_done = broken_rule_from(swapped, "teacher", db => {
    swap_ann_and_bo(edit db)
    db.loans.remove("bo")
  })

  expect half_done.contains("whole circles")

  report(edit swapped, "cy", 1)
  expect broken_rule_from(swapped, "teacher", swap_ann_and_bo).contains("whole circles")
}

test "a circle can't be reassigned the wrong way round" {
  var circle = sample_state()
  for (id, number) in [("ann", 2), ("bo", 3), ("cy", 1)] { report(edit circle, id, number) }
  backward = broken_rule_from(circle, "teacher", db => {
    reassign(edit db, "ann", 1, 3)
    reassign(edit db, "bo", 2, 1)
    reassign(edit db, "cy", 3, 2)
  })

  expect backward.contains("whole circles")
}

test "a student who had no loan can't close a circle" {
  var chain = sample_state()
  report(edit chain, "ann", 2)
  report(edit chain, "di", 1)
  passed_along = broken_rule_from(chain, "teacher", db => {
    set_loan(edit db, "bo", none)
    add_entry(edit db, "bo", 2, :ended(:mistake))
    reassign(edit db, "ann", 1, 2)
    lend(edit db, "di", 1)
  })

  expect passed_along.contains("whole circles")
}

// Ann has reported Bo's 2, Bo has reported Cy's 3, and Cy has reported none.
fn state_with_chain() -> State {
  var db = sample_state()
  for (id, found) in [("ann", some(2)), ("bo", some(3)), ("cy", none)] {
    report(edit db, id, found)
  }

  db
}

fn accept_chain(edit db: State, skipped: Int?, cys_line: LoanChange = :passed_on) {
  if skipped != 0 { list_as_missing(edit db, 1, "ann") }
  if skipped != 1 { reassign(edit db, "ann", 1, 2) }
  if skipped != 2 { reassign(edit db, "bo", 2, 3) }
  if skipped != 3 { end_loan(edit db, "cy", 3, cys_line) }
}

test "a chain is saved whole, or not at all" {
  skipped = each<Int?>(none, 0, 1, 2, 3)
  broken = broken_rule_from(state_with_chain(), "teacher", db => accept_chain(edit db, skipped))

  // The store checks its unique index apart from the rules. That stops Cy from keeping his loan.
  var after = state_with_chain()
  accept_chain(edit after, skipped)
  is_lent_twice = after.loans.count_by(it => it.number, 3) > 1
  expect (broken == "" and not is_lent_twice) == (skipped is none)
}

test "a chain isn't saved over a report that bears on it" {
  var chain = state_with_chain()
  (id, number) = each(("di", 1), ("di", 2), ("di", 3), ("cy", 9), ("bo", 9))
  report(edit chain, id, number)
  expect broken_rule_from(chain, "teacher", db => accept_chain(edit db, none))
    .contains("whole circles or chains")
}

test "a calculator that's passed on isn't written down as returned, lost or a wrong number" {
  line = LoanChange.ended(rows.Ending.all[each(0..3)])
  broken = broken_rule_from(state_with_chain(), "teacher", db => {
    accept_chain(edit db, none, cys_line: line)
  })

  expect broken == false_line
}

test "a missing calculator goes straight on loan only to a student who has reported it" {
  var before = state_with_losses()
  has_reported = each(false, true)
  if has_reported { report(edit before, "di", 9) }
  broken = broken_rule_from(before, "teacher", db => {
    db.missing.remove(9)
    lend(edit db, "di", 9)
  })

  expect (broken == "") == has_reported
}

fn swap_ann_and_bo(edit db: State) {
  reassign(edit db, "ann", 1, 2)
  reassign(edit db, "bo", 2, 1)
}

fn reassign(edit db: State, id: Str, earlier: Int, number: Int) {
  set_loan(edit db, id, number)
  add_entry(edit db, id, number, :reassigned(earlier))
}

fn list_as_missing(edit db: State, number: Number, borrower_id: Text?) {
  loss = Loss { since: Moment.epoch(), borrower_id, revision: "1" }
  db.missing.put(number, Private(rows.teachers_only, loss))
}

fn end_loan(edit db: State, id: Str, number: Int, change: LoanChange) {
  set_loan(edit db, id, none)
  add_entry(edit db, id, number, change)
}

// Di has lost 8 and 9.
fn state_with_losses() -> State {
  var db = sample_state()
  for number in [8, 9] { list_as_missing(edit db, number, "di") }
  db
}

test "only teachers change the missing list" {
  (who, rule) = each(("teacher", ""), ("di", "only teachers change the missing list"))
  expect broken_rule_from(state_with_losses(), who, db => db.missing.remove(9)) == rule
}

test "a calculator whose loan ends goes on the missing list just when it's lost" {
  (ending, is_listed) = (rows.Ending.all[each(0..3)], each(false, true))
  broken = broken_rule("teacher", db => {
    end_loan(edit db, "cy", 3, :ended(ending))
    if is_listed { list_as_missing(edit db, 3, "cy") }
  })

  expect broken == if is_listed == (ending is :lost) { "" } else { false_line }
}

test "a missing calculator doesn't drop out of sight along with some other change" {
  other_change = each(0..4)
  broken = broken_rule_from(state_with_losses(), "teacher", db => {
    db.missing.remove(9)
    match other_change {
      0 => db.missing.remove(8)
      1 => db.check_day = CheckDay { ..march_check, id: 2 }
      2 => report(edit db, "ann", 1)
      else => enroll(edit db, "ed", "algebra")
    }
  })

  expect broken == "no calculator drops out of sight"
}

test "an entry on the missing list is made by a loss, and keeps its date" {
  rule = "the missing list says who lost what"
  expect broken_rule("teacher", db => list_as_missing(edit db, 9, "di")) == rule
  expect broken_rule_from(state_with_losses(), "teacher", db => list_as_missing(edit db, 9, "ann"))
    == rule

  blamed_on_ann = broken_rule("teacher", db => {
    end_loan(edit db, "cy", 3, :ended(:lost))
    list_as_missing(edit db, 3, "ann")
  })

  expect blamed_on_ann == rule

  redated = Private(rows.teachers_only, Loss {
    since: Moment.epoch() + 1h,
    borrower_id: none,
    revision: "1",
  })

  expect broken_rule_from(state_with_losses(), "teacher", db => db.missing.put(9, redated)) == rule
}

test "no calculator is both on loan and missing" {
  var reported = state_with_losses()
  report(edit reported, "di", 9)
  expect broken_rule_from(reported, "teacher", db => lend(edit db, "di", 9))
    == "no calculator is both on loan and missing"
}

test "the missing list doesn't name a removed student, and no student can open it" {
  rule = "a last borrower is a student"
  expect broken_rule_from(state_with_losses(), "teacher", db => db.students.remove("di")) == rule

  for_cy = broken_rule("teacher", db => {
    end_loan(edit db, "cy", 3, :ended(:lost))
    db.missing.put(3, Private("cy", Loss {
      since: Moment.epoch(),
      borrower_id: "cy",
      revision: "1",
    }))
  })

  expect for_cy == rule
}

test "only the server starts the missing list, and only once" {
  rule = "the missing list is started only once"
  (who, expected) = each(("server", ""), ("teacher", rule), ("ann", rule))
  starting = broken_rule(who, db => {
    db.has_missing_list = true
    list_as_missing(edit db, 9, "di")
  })

  expect starting == expected

  var started = sample_state()
  started.has_missing_list = true
  expect broken_rule_from(started, who, db => db.has_missing_list = false) == rule
  expect broken_rule_from(started, "server", db => list_as_missing(edit db, 9, "di"))
    == "only teachers change the missing list"
}

test "no change gives a student a classmate's name, but twins that are already saved may stay" {
  var saved = sample_state()
  saved.classes.put("art", art)
  enroll_as(edit saved, "ann", "Ann Lee", "algebra")
  enroll_as(edit saved, "twin", "Ann  Lee", "algebra")
  enroll_as(edit saved, "artist", "Ann Lee", "art")

  twinned = "no student is given a classmate's name"
  (id, name, class_id, rule) = each(
    ("new", "Ann\u{a0}Lee", "algebra", twinned),
    ("bo", "ann lee", "algebra", twinned),
    ("twin", "Ann   Lee", "algebra", twinned),
    ("twin", "Ann  Lee", "art", twinned),
    ("twin", "Ann B. Lee", "algebra", ""),
    ("new", "bo", "art", ""),
  )
  expect broken_rule_from(saved, "teacher", db => enroll_as(edit db, id, name, class_id)) == rule

  without_email = Private("twin", Student { name: "Ann  Lee", email: none, class_id: "algebra" })
  expect broken_rule_from(saved, "teacher", db => db.students.put("twin", without_email)) == ""
}

test "no change gives a class another's name, but twins that are already saved may stay" {
  var saved = sample_state()
  saved.classes.put("art", Class { ..art, name: "Art 1" })
  saved.classes.put("twin", Class { ..art, name: "Art  1" })

  twinned = "no class is given another's name"
  (id, name, rule) = each(
    ("new", "Art\u{a0}1", twinned),
    ("algebra", "Art   1", twinned),
    ("twin", "Art 1", twinned),
    ("twin", "Art  1", ""),
    ("twin", "Art 2", ""),
  )
  class = Class { ..art, name, room: "114" }
  expect broken_rule_from(saved, "teacher", db => db.classes.put(id, class)) == rule
}
