import sim
import tasks
import test_tabs { css }
import server/scenarios { checkpoint, wait }
import ./main { play }
import ./people { invited }
import ./school { first_loans, loan_list, named, school_before_check, school_during_check }
import ./students

with scenarios

test "a calculator can be lent again once it's returned, and nobody borrows two" {
  play(() => {
    teacher = school_before_check()
    (ann, gus) = (named(teacher, "Ann").id, named(teacher, "Gus").id)
    expect teacher.send(Server.loans.lend(gus, 11)) fails e and e.message.contains("on loan to Ann")
    expect teacher.send(Server.loans.lend(ann, 20)) fails e
      and e.message == "Ann already has #11 on loan."
    teacher.send(Server.loans.end(Seen.of([ShownLoan { student_id: ann, number: 11 }]), :returned))
    teacher.send(Server.loans.lend(gus, 11))
    expect loan_list(teacher) == "Bo 12, Cy 13, Di 14, Ed 15, Flo 16, Gus 11"
  })
}

test "a line of history says which teacher made the change, and when" {
  play(() => {
    (head, (rivera, _)) = (school_before_check(), invited("rivera", :teacher))
    gus = named(head, "Gus").id
    wait(3h)
    earliest = checkpoint().at
    rivera.send(Server.loans.lend(gus, 20))
    expect head.send(Server.students.one(gus)).history is [line]
      and line.teacher == "rivera"
      and earliest <= line.at.ms() <= checkpoint().at
  })
}

test "no loan is ended if one of them isn't as the teacher saw it" {
  play(() => {
    teacher = school_before_check()
    shown = ["Ann", "Bo"].map(name => ShownLoan { student_id: named(teacher, name).id, number: 11 })
    expect teacher.send(Server.loans.end(Seen.of(shown), :returned)) fails e
      and e.message.contains("none was ended")
    expect loan_list(teacher) == first_loans
  })
}

// Each seed runs the calls in another order.
test "of three loans of one calculator that are made at once, one is saved" (_seed: sim.Seed) {
  play(() => {
    teacher = school_before_check()
    _ = teacher.send(Server.students.add(named(teacher, "Gus").class_id, "Hal\nIvy"))
    ids = ["Gus", "Hal", "Ivy"].map(name => named(teacher, name).id)
    replies = simulate(
      only: [],
      () => tasks.map_index(3, i => teacher.post_call(Server.loans.lend(ids[i], 20))),
    )
    expect replies.count(reply => reply.status() == 200) == 1
    expect replies.count(reply => reply.contains("already on loan")) == 2
  })
}

test "a returned calculator is in nobody's bag, but correcting a mistake leaves the reports" {
  play(() => {
    teacher = school_during_check("Bo 11, Gus none")
    doubts = [ShownReport { student_id: named(teacher, "Bo").id, found: 11 }].list()
    anns = Seen.of([ShownLoan { student_id: named(teacher, "Ann").id, number: 11, doubts }].list())
    expect teacher.send(Server.loans.end(anns, :lost)) fails e
      and e.message == "#11 isn't lost. Bo (Period 1) has reported it."

    ending = each(Ending.returned, Ending.mistake)
    teacher.send(Server.loans.end(anns, ending))
    expect (named(teacher, "Bo").found == 11) == (ending is :mistake)

    teacher.send(Server.loans.lend(named(teacher, "Gus").id, 20))
    expect named(teacher, "Gus").status is :waiting
  })
}

test "a doubt stops a return, though an earlier calculator in it would clear that report" {
  play(() => {
    teacher = school_during_check("Di 11")
    (ann, di) = (named(teacher, "Ann").id, named(teacher, "Di").id)
    shown: List<ShownLoan> = [
      ShownLoan {
        student_id: ann,
        number: 11,
        doubts: [ShownReport { student_id: di, found: 11 }],
      },
      ShownLoan { student_id: di, number: 14 },
    ]
    expect teacher.send(Server.loans.end(Seen.of(shown), :returned)) fails e
      and e.message.starts_with("A new report puts #14 in doubt")
    expect loan_list(teacher) == first_loans and named(teacher, "Di").found == 11
  })
}

test "the loan list shows each loan and report, and a teacher lends from it" with test_tabs {
  play(() => {
    tab = school_during_check("Ann 11, Bo 13, Cy none").open_tab("/loans")
    tab.type("Lend to Gus", "20")
    tab.click("Save the loan to Gus")
    expect tab.texts(css("tbody td:nth-child(5)"))
      == ["#11", "#12", "#13", "#14", "#15", "#16", "#20"]
    expect tab.texts(css("tbody td:nth-child(6)"))[..3] == ["#11", "#13", ""]
    expect tab.texts(css(".student-status"))[..4]
      == ["Has their own", "Has another", "Has none", "Not reported"]
  })
}
