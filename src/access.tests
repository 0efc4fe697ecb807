import calls { Seen }
import server/access_test { Customer }
import server/scenarios { TestClient, anonymous }
import server/two_worlds
import ./account { joined, signed_in }
import ./check_days
import ./loans
import ./main { play }
import ./missing { MissingCalculator }
import ./mixups { Acceptance }
import ./people { invited }
import ./reports
import ./reset
import ./settling
import ./students
import ./school { add_class, end_loan, named, school_during_check }

// This fails if a user can see or change what's another's, or use what's only for staff. It finds
// each export by itself.
test "each route keeps users apart" with scenarios {
  set_time_limit(5m)
  access_test.run(during_a_check, set_up_users, [
    :shared("/_calls/account/join"),
    :shared("/_calls/reset/*"),
  ])
}

// The test above lets a `:shared` route send anything. This one plays a scene twice, changing only
// a secret, and fails if any route then sends an outsider something different.
test "only staff can tell what a member's email address is" with scenarios {
  set_time_limit(5m)
  two_worlds.run(play, worlds => {
    (admin, (bo, _)) = (signed_in("admin"), invited("bo"))
    _ = worlds.secretly_either(
      owner: admin,
      outsiders: [bo, anonymous()],
      () => admin.post_call(Server.people.invite("Ann", "ann@example.com", :student)),
      () => admin.post_call(Server.people.invite("Ann", "amy@example.com", :student)),
    )
    for outsider in [bo, anonymous()] { try_deciding(outsider) }
  })
}

test "nothing that a student is sent depends on another's report" with scenarios {
  set_time_limit(5m)
  two_worlds.run(play, worlds => {
    (_, ann, bo) = (school_during_check("Bo 12"), joined("ann"), invited("bo").0)

    // In the second world, Ann's report puts Bo's in conflict.
    _ = worlds.secretly_either(
      owner: ann,
      outsiders: [bo],
      () => ann.post_call(Server.reports.send(1, 11)),
      () => ann.post_call(Server.reports.send(1, 12)),
    )
    try_deciding(bo)
  })
}

test "nothing that a student is sent depends on another's loan" with scenarios {
  set_time_limit(5m)
  two_worlds.run(play, worlds => {
    (teacher, bo) = (school_during_check(""), invited("bo").0)
    gus = named(teacher, "Gus").id
    _ = worlds.secretly(
      owner: teacher,
      outsiders: [bo],
      () => teacher.post_call(Server.loans.lend(gus, 20)),
    )
    bo.send(Server.reports.send(1, 20))
    try_deciding(bo)
  })
}

test "nothing that a student is sent depends on the missing list" with scenarios {
  set_time_limit(5m)
  two_worlds.run(play, worlds => {
    (teacher, bo, cy) = (school_during_check(""), invited("bo").0, invited("cy").0)
    end_loan(teacher, "Cy", :lost)
    bo.send(Server.reports.send(1, 13))
    entry = Seen.of(teacher.send(Server.missing.list())[0])
    _ = worlds.secretly(
      owner: teacher,
      outsiders: [bo, cy],
      () => teacher.post_call(Server.missing.mark_found(entry)),
    )
    cy.send(Server.reports.send(1, 13))
    for outsider in [bo, cy] { try_deciding(outsider) }
  })
}

// two_worlds can't make up the arguments for these calls by itself.
fn try_deciding(outsider: TestClient) {
  shown = loans.ShownLoan { student_id: "someone", number: 11 }
  expect outsider.send(Server.loans.end(Seen.of([shown]), :returned)) fails _
  expect outsider.send(Server.check_days.set_open(1, false)) fails _
  expect outsider.send(Server.reports.record(1, "someone", 11)) fails _
  expect outsider.send(Server.settling.accept(Seen.of([]))) fails _
  expect outsider.send(Server.settling.accept_all([])) fails _
  chain = Acceptance { links: [], history_sizes: [], is_last_missing: true }
  expect outsider.send(Server.settling.accept_chain(Seen.of(chain))) fails _
  expect outsider.send(Server.settling.hand_back(Seen.of([]))) fails _
  entry = MissingCalculator {
    number: 13,
    since: Moment.epoch(),
    last_borrower: none,
    holders: [],
    revision: "",
  }

  expect outsider.send(Server.missing.mark_found(Seen.of(entry))) fails _
  details = students.Details { name: "Cy", email: none, class_id: "some class" }
  snapshot = students.Snapshot { id: "someone", details, found: 13, history_size: 2 }
  expect outsider.send(Server.students.remove(Seen.of(snapshot))) fails _
  expect outsider.send(Server.reset.set_password("a-guess", "a-password")) fails _
}

const only_for_teachers = """
  board/* check_days/* classes/* loans/* lookup/* missing/* people/* reports/record settling/*
  students/*
  """

// List what a lower role may use after `except`, so that a route that's added later is refused too.
const only_for_admins = """
  /_calls/people/* except /_calls/people/list /_calls/people/invite /_calls/people/withdraw
  /_calls/people/set_disabled
  """

fn during_a_check(scene: fn()) {
  play(() => {
    signed_in("admin").send(Server.check_days.start(none, "March check"))
    scene()
  })
}

// This is called for each of two users, on one server. If the test can't make an export work, it
// prints a line to add here, and a release waits for that.
fn set_up_users(name: Str) -> Customer {
  (user, signed_out, admin) = (joined(name), joined("old-{name}"), signed_in("admin"))
  expect signed_out.post("/_calls/sign_out", "").status() == 204
  ((clerk, _), (leaver, leaver_id)) =
    (invited("clerk-{name}", :teacher), invited("left-{name}", :teacher))
  number = if name == access_test.names[0] { 4011 } else { 4012 }
  _ = add_class(
    admin,
    "Class of {name}",
    "Teacher of {name}",
    "",
    "{name}, {name}@example.com, {number}",
  )
  for is_open in [false, true] { admin.send(Server.check_days.set_open(1, is_open)) }
  user.send(Server.reports.send(1, number))
  Customer {
    people: [user],
    staff: [copy admin, copy clerk],  // They may see every user's data.
    staff_only: only_for_teachers.words().list().map(route => "/_calls/{route}"),
    refused: [(signed_out, "/_calls/account/me"), (clerk, only_for_admins)],
    leavers: [(leaver, admin.new_call(Server.people.set_disabled(leaver_id, true)))],
  }
}
