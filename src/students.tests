import test_tabs { css }
import server/scenarios { TestClient }
import ./account { joined }
import ./main { play }
import ./own_loans
import ./reports
import ./school {
  first_loans, loan_list, move, named, record, school_before_check, school_during_check,
}
import ./loans

with scenarios

fn as_seen(teacher: TestClient, name: Str) -> Seen<Snapshot> {
  Seen.of(teacher.send(Server.students.one(named(teacher, name).id)).snapshot)
}

test "a list with one bad line adds nobody, and says why" {
  play(() => {
    teacher = school_before_check()
    class_id = named(teacher, "Ann").class_id
    refusals: [(Str, Str)] = [
      ("Ivy, 14", "#14 is already on loan to Di (Period 2)."),
      ("Ivy, 20", "#20 is already on loan to Hal (Period 1)."),
      ("Ivy, DI@example.com", "di@example.com already belongs to Di (Period 2)."),
      ("ann", "ann is already in Period 1. If there are two, add an initial."),
      ("Ivy, 1, 2", "The line “Ivy, 1, 2” has two numbers."),
    ]
    for (line, message) in refusals {
      expect teacher.send(Server.students.add(class_id, "Hal, 20\n{line}")) fails e
        and e.message == message
    }

    expect teacher.send(Server.students.add("no-class", "Hal")) fails e and e.kind is :not_found
    expect loan_list(teacher) == first_loans
  })
}

test "a list's first fault is the one that's told: line by line, its address, name and number" {
  play(() => {
    teacher = school_during_check("")
    class_id = named(teacher, "Ann").class_id
    refusals: [(Str, Str)] = [
      ("Ann, bo@example.com, 14", "bo@example.com already belongs to Bo (Period 1)."),
      ("Ann, 14", "Ann is already in Period 1. If there are two, add an initial."),
      ("Ivy, 14\nAnn", "#14 is already on loan to Di (Period 2)."),
    ]
    for (list, message) in refusals {
      expect teacher.send(Server.students.add(class_id, list)) fails e and e.message == message
    }
  })
}

test "a pasted number may have a # and zeros before it, and is refused if it's out of range" {
  play(() => {
    teacher = school_during_check("")
    class_id = named(teacher, "Ann").class_id
    for line in ["Ivy, #0", "Ivy, #1000000"] {
      expect teacher.send(Server.students.add(class_id, line)) fails e
        and e.message == "The line “{line}” needs a number from 1 to 999999."
    }

    _ = teacher.send(Server.students.add(class_id, "Ivy, #021"))
    expect named(teacher, "Ivy").issued == 21
  })
}

test "a student who moves to another class keeps her loan" {
  play(() => {
    teacher = school_before_check()
    ann = named(teacher, "Ann")
    before = Details { name: "Ann", email: ann.email, class_id: ann.class_id }
    moved = Details {
      name: "Ann",
      email: "Ann2@Example.com",
      class_id: named(teacher, "Di").class_id,
    }

    _ = teacher.send(Server.students.update(ann.id, Edit.of(before, moved)))
    after = named(teacher, "Ann")
    expect after.class == "Period 2" and after.email == "ann2@example.com" and after.issued == 11

    // A form that was opened before the move can't undo it.
    expect teacher.send(Server.students.update(ann.id, Edit.of(before, Details {
      ..before,
      name: "Anne",
    }))) fails _
  })
}

test "a student can't be removed while she has a loan" {
  play(() => {
    teacher = school_before_check()
    expect teacher.send(Server.students.remove(as_seen(teacher, "Ann"))) fails e
      and e.message == "Ann still has #11 on loan. End that loan first."
    teacher.send(Server.students.remove(as_seen(teacher, "Gus")))
    expect teacher.send(Server.loans.list()).size == 6
  })
}

test "a student who is removed keeps her account, which then shows nothing" {
  play(() => {
    (teacher, hal) = (school_during_check(""), joined("hal"))
    _ = teacher.send(Server.students.add(named(teacher, "Ann").class_id, "Hal, hal@example.com"))
    hal.send(Server.reports.send(1, 99))
    teacher.send(Server.students.remove(as_seen(teacher, "Hal")))
    expect hal.send(Server.own_loans.show()) == :unlisted("hal@example.com")
    expect hal.send(Server.reports.send(1, 99)) fails e and e.kind is :forbidden
  })
}

test "a student can't be removed while she has someone else's calculator" {
  play(() => {
    teacher = school_during_check("Gus 11")
    expect teacher.send(Server.students.remove(as_seen(teacher, "Gus"))) fails e
      and e.message.contains("Gus has Ann's calculator, #11.")
    record(teacher, "Gus none")
    teacher.send(Server.students.remove(as_seen(teacher, "Gus")))
  })
}

test "a teacher writes off a calculator and lends another, and the history says so" with test_tabs {
  play(() => {
    tab = school_during_check("Ann 11").open_tab("/loans")
    tab.click("Ann")
    tab.click("Lost")
    tab.click("End the loan")
    tab.type("Calculator to lend", "12")
    tab.click("Lend")
    expect tab.is_visible("#12 is already on loan to Bo (Period 1).")

    tab.type("Calculator to lend", "20")
    tab.click("Lend")
    expect tab.texts(css(".tag")) == ["#20"] and tab.is_visible("Not reported")
    expect tab.texts(css(".history span"))
      == ["Borrowed #20", "#11 was written off as lost", "Borrowed #11"]
  })
}

test "a teacher moves a student to another class, and then removes him" with test_tabs {
  play(() => {
    tab = school_before_check().open_tab("/loans")
    expect tab.is_visible("7 students, and 6 calculators on loan")
    tab.click("Gus")
    tab.click("Edit student")
    tab.type("Class", "Period 1")
    tab.click("Save")
    expect tab.is_visible("Period 1 · Ms. Rivera, room 114 · No email")

    tab.click("Remove student")
    tab.click("Remove")
    expect tab.texts(css("tbody a")) == ["Ann", "Bo", "Cy"]
  })
}

test "a student isn't removed if a colleague has just moved him to her class" with test_tabs {
  play(() => {
    teacher = school_before_check()
    tab = teacher.open_tab("/students/{named(teacher, "Gus").id}")
    tab.click("Remove student")
    move(teacher, "Gus", named(teacher, "Ann").class_id)
    tab.click("Remove")
    expect teacher.send(Server.loans.list()).any(student => student.name == "Gus")
    expect tab.has_text(css("body"), "has changed")
  })
}

test "the history says how a loan ended" with test_tabs {
  play(() => {
    (button, entry) =
      each(("Returned", "Returned #11"), ("Wrong number", "#11 had been listed by mistake"))
    teacher = school_before_check()
    tab = teacher.open_tab("/students/{named(teacher, "Ann").id}")
    tab.click(button)
    tab.click("End the loan")
    expect tab.texts(css(".history span")) == [Text(entry), "Borrowed #11"]
  })
}
