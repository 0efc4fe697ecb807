import server/scenarios { anonymous }
import ./account { joined }
import ./loans
import ./main { play }
import ./school { named, school_before_check, school_during_check }

with scenarios

test "each student's status follows from the loans and the reports" {
  play(() => {
    teacher = school_during_check("Ann 11, Bo 13, Cy none, Di 14, Ed 14")
    expect teacher.send(Server.loans.list()).map(it => it.status)
      == [:has_own, :mixed_up, :empty_handed, :conflict, :conflict, :waiting, :no_loan]
  })
}

test "a student reports only while a check is open, but a teacher can afterward" {
  play(() => {
    (teacher, ann) = (school_before_check(), joined("Ann"))
    expect ann.send(Server.reports.send(1, 12)) fails e
      and e.message == "No check has been started."
    teacher.send(Server.check_days.start(none, "March check"))
    ann.send(Server.reports.send(1, 12))
    teacher.send(Server.check_days.set_open(1, false))
    expect ann.send(Server.reports.send(1, 13)) fails e and e.message.contains("has closed")
    expect named(teacher, "Ann").found == 12

    school.record(teacher, "Ann 11")
    expect named(teacher, "Ann").found == 11
  })
}

test "a new check starts with no reports, and screens that show the old one can't change it" {
  play(() => {
    (teacher, ann) = (school_during_check("Ann 12"), joined("ann"))
    teacher.send(Server.check_days.start(1, "April check"))
    expect ann.send(Server.reports.send(1, 13)) fails e and e.message.contains("A new check")
    expect teacher.send(Server.check_days.set_open(1, false)) fails e
      and e.message.contains("A new check")
    expect named(teacher, "Ann").status is :waiting

    ann.send(Server.reports.send(2, 11))
    expect teacher.send(Server.check_days.start(1, "April check")) fails e
      and e.message.contains("already started")
    expect named(teacher, "Ann").status is :has_own
  })
}

test "a stranger can't report, and a student can't report for another" {
  play(() => {
    teacher = school_during_check("")
    expect anonymous().send(Server.reports.send(1, 11)) fails e and e.kind is :signed_out
    expect joined("mal").send(Server.reports.send(1, 11)) fails e
      and e.message.contains("aren't on a class list")
    for_ann = Server.reports.record(1, named(teacher, "Ann").id, 11)
    expect joined("bo").send(for_ann) fails e and e.kind is :forbidden
    expect teacher.send(Server.loans.list()).all(it => it.found is none)
  })
}
