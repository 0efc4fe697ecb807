import calls { Seen }
import test_tabs { css }
import server/scenarios { becomes_true }
import ./account { joined }
import ./check_days
import ./classes
import ./loans { ShownLoan }
import ./main { play }
import ./reports
import ./school {
  accept_first_circle, add_class, end_loan, move, named, record, school_before_check,
  school_during_check,
}

with scenarios

test "a teacher starts a check, watches the reports come in, and closes it" with test_tabs {
  play(() => {
    (tab, ann) = (school_before_check().open_tab("/"), joined("ann"))
    tab.click("Start a check")
    tab.click("Start")
    expect tab.is_visible("Mar 1 check") and tab.is_visible("0 of 6 reported")

    ann.send(Server.reports.send(1, 11))
    expect becomes_true(10s, () => tab.is_visible("1 of 6 reported"))
    tab.click("Close check")
    expect tab.is_visible("Closed")
    expect ann.send(Server.reports.send(1, 12)) fails e and e.message.contains("has closed")
  })
}

test "the totals count each status, for the department or for one class" with test_tabs {
  play(() => {
    tab = school_during_check("Ann 11, Bo 14, Cy 14, Di 14, Ed 99, Gus 12").open_tab("/check")
    expect tab.is_visible("6 of 7 reported")
    expect tab.texts(css(".progress dt"))
      == ["Has their own", "Has another", "In conflict", "Has none", "Not reported"]
    expect tab.texts(css(".progress dd")) == ["1", "2", "3", "0", "1"]
    tab.type("Class", "Period 1")
    expect tab.texts(css(".progress dd")) == ["1", "0", "2", "0", "0"]
  })
}

test "the board shows every class once the chosen one has nobody in it" with test_tabs {
  play(() => {
    teacher = school_during_check("Ann 12, Bo 11")
    _ = add_class(teacher, "Period 3", "Ms. Rivera", "", "Hal")
    tab = teacher.open_tab("/check")
    tab.type("Class", "Period 3")
    move(teacher, "Hal", named(teacher, "Ann").class_id)
    expect becomes_true(10s, () => tab.is_visible("2 of 6 reported"))
    expect tab.is_visible("A straight swap")
  })
}

type Fate = stays | is_emptied | is_deleted | is_refilled

test "whatever becomes of the chosen class, the board shows what its filter says" with test_tabs {
  (fate, is_bookmarked) = (Fate.all[each(0..Fate.all.size)], each(false, true))
  play(() => {
    teacher = school_during_check("Ann 12, Bo 11")
    class_id = add_class(teacher, "Period 3", "Ms. Rivera", "", "Hal, 20")
    tab = teacher.open_tab("/check")
    tab.type("Class", "Period 3")
    bookmark = tab.address()
    if is_bookmarked { tab.visit("/account") }

    if fate is not :stays { move(teacher, "Hal", named(teacher, "Ann").class_id) }
    scenarios.wait(3s)
    if fate is :is_refilled { move(teacher, "Di", class_id) }
    if fate is :is_deleted {
      teacher.send(Server.classes.delete(Seen.of(teacher.send(Server.classes.one(class_id)))))
    }

    scenarios.wait(3s)
    if is_bookmarked { tab.visit(bookmark) }

    chosen = tab.value("Class")
    expect chosen == class_id or (chosen == "" and fate is not :stays)
    (total, counts) = if chosen == "" { ("2 of 7", "1 0 0 5") } else { ("0 of 1", "0 0 0 1") }
    expect tab.is_visible("{total} reported")
    expect tab.texts(css("[role=tab] .badge")).join(" ") == counts
  })
}

test "a teacher reports for those who haven't" with test_tabs {
  play(() => {
    teacher = school_during_check("Ann 11, Cy 13, Ed 15")
    tab = teacher.open_tab("/check?show=waiting")
    expect tab.texts(css(".waiting h3, .waiting li > div"))
      == ["Period 1", "Bo", "Period 2", "Di", "Flo"]

    tab.click("Record for Bo")
    tab.click("Their own, #12")
    tab.click("Record for Di")
    tab.click("They have none")
    tab.click("Record for Flo")
    tab.type("Number on the calculator", "14")
    tab.click("Save")
    expect tab.is_visible("Everyone who has a loan has reported.")
    expect ["Bo", "Di", "Flo"].map(name => named(teacher, name).found else 0) == [12, 0, 14]
  })
}

test "the Record dialog doesn't call a calculator hers once it has been reassigned" with test_tabs {
  play(() => {
    teacher = school_during_check("Ann 12, Bo 11")
    tab = teacher.open_tab("/students/{named(teacher, "Ann").id}")
    tab.click("Record for Ann")
    accept_first_circle(teacher)
    expect becomes_true(10s, () => tab.is_visible("Their own, #12"))
  })
}

test "whatever becomes of her loan, the Record dialog offers only the one that she has now"
    with test_tabs {
  (is_on_board, had_one, new_loan) =
    (each(false, true), each(false, true), each<Int?>(none, 11, 20))
  play(() => {
    teacher = school_during_check("Ann 13, Bo 13")
    ann = named(teacher, "Ann").id
    ending = Server.loans.end(Seen.of([ShownLoan { student_id: ann, number: 11 }]), :mistake)
    if not had_one { teacher.send(ending) }
    tab = teacher.open_tab(if is_on_board { "/check?show=conflicts" } else { "/students/{ann}" })
    tab.click("Record for Ann")
    if had_one { teacher.send(ending) }
    if new_loan is some(number) { teacher.send(Server.loans.lend(ann, number)) }
    scenarios.wait(3s)

    offered = tab.texts(css("dialog button")).filter(label => label.starts_with("Their own"))
    number = new_loan else {
      expect offered.is_empty()
      return
    }

    expect offered == ["Their own, #{number}"]
    tab.click(offered[0])
    expect named(teacher, "Ann").status is :has_own
  })
}

test "a teacher who is slow to start a new check doesn't wipe out a colleague's" with test_tabs {
  play(() => {
    teacher = school_during_check("")
    tab = teacher.open_tab("/check")
    tab.click("More")
    tab.click("Start a new check…")
    teacher.send(Server.check_days.start(1, "April check"))
    scenarios.wait(10s)
    tab.click("Start")
    expect tab.is_visible("Someone has already started a new check.")
  })
}

test "a student who opens a teacher's screen is refused" with test_tabs {
  play(() => {
    _ = school_during_check("Bo 11")
    tab = joined("ann")
      .open_tab(each("/check", "/loans", "/missing", "/classes", "/people", "/whose?number=12"))
    expect tab.is_visible("You don't have permission to do that.")
    expect not tab.received_text().contains("bo@example.com")
  })
}

test "the board says which missing calculators have turned up, and who has them" with test_tabs {
  play(() => {
    teacher = school_during_check("")
    _ = add_class(teacher, "Period 3", "Ms. Rivera", "", "Hal")
    for name in ["Cy", "Ed", "Flo"] { end_loan(teacher, name, :lost) }
    tab = teacher.open_tab("/check?show=chains")
    expect not tab.has_text(css("main"), "turned up")

    record(teacher, "Di 13, Gus 16, Hal 16, Ann 99")
    tab.reload()
    dis = "Di (Period 2) has the missing #13."
    disputed = "Gus (Period 2) and Hal (Period 3) have each reported the missing #16."
    expect tab.texts(css(".turned-up :is(strong, p)"))
      == ["2 missing calculators have turned up", dis, disputed]
    expect tab.texts(css(".ask p")) == [
      "They reported #99, which isn't on loan to anyone. Have them read it again.",
      "They have the missing #13. They can keep it, or hand it in.",
    ]

    tab.type("Class", "Period 1")
    expect tab.texts(css(".turned-up :is(strong, p)"))
      == ["A missing calculator has turned up", dis]
    tab.type("Class", "Period 3")
    expect tab.texts(css(".turned-up p")) == [disputed]
  })
}
