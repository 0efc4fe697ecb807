// These read the mix-ups off a teacher's screen, and settle them there.
import test_tabs { BrowserTab, css }
import server/scenarios { becomes_true, wait }
import ./account { joined }
import ./loans
import ./main { play }
import ./school { end_loan, first_loans, loan_list, named, record, school_during_check }

with scenarios

const accept_anns = "Accept as the new assignment: Ann"

// Returns the handovers on the screen, as in "Ann #12 Bo".
fn handovers(tab: BrowserTab) -> List<Text> {
  tab.texts(css(".handovers strong, .handovers .tag")).chunks(3).map(parts => parts.join(" "))
}

test "a teacher accepts a circle, and its students see their new loans" with test_tabs {
  play(() => {
    teacher = school_during_check("Ann 14, Di 12, Bo 11")
    (tab, anns) = (teacher.open_tab("/check"), joined("ann").open_tab("/"))
    expect handovers(tab) == ["Ann #14 Di", "Di #12 Bo", "Bo #11 Ann"]
    expect tab.texts(css(".ring .spot")) == ["A", "#14", "D", "#12", "B", "#11"]
    expect tab.is_visible("Ms. Rivera, room 114") and tab.is_visible("Mr. Okafor")

    tab.click(accept_anns)
    expect tab.is_visible("Ann keeps #14. Di keeps #12. Bo keeps #11.")
    tab.set_network(each(:ok, :lost_reply(1)))
    tab.click("Reassign")
    wait(45s)
    expect handovers(tab).is_empty() and not tab.has_text(css("body"), "has changed")
    expect loan_list(teacher) == "Ann 14, Bo 11, Cy 13, Di 12, Ed 15, Flo 16"
    expect anns.is_visible("#14 is yours")
      and anns.has_text(css("main"), "Recorded by Department head")
    expect anns.texts(css(".history span")) == ["Kept #14 in place of #11", "Borrowed #11"]
  })
}

test "a circle of six is drawn, and one of seven is only listed" with test_tabs {
  (last_answers, size, drawings) = each(("Flo 11", 6, 1), ("Flo 17, Gus 11", 7, 0))
  play(() => {
    teacher = school_during_check("Ann 12, Bo 13, Cy 14, Di 15, Ed 16")
    if size == 7 {
      teacher.send(Server.loans.lend(named(teacher, "Gus").id, 17))
    }

    record(teacher, last_answers)
    tab = teacher.open_tab("/check")
    expect tab.texts(css(".circle h3")) == ["A circle of {size}"]
    expect handovers(tab).size == size and tab.count(css(".ring")) == drawings
  })
}

test "a teacher records that a circle has swapped back" with test_tabs {
  play(() => {
    teacher = school_during_check("Ann 12, Bo 11")
    tab = teacher.open_tab("/check")
    tab.click("They've swapped back: Ann")
    expect tab.is_visible("Ann has #11. Bo has #12.")
    tab.click("Yes, they do")
    expect handovers(tab).is_empty() and loan_list(teacher) == first_loans
    expect named(teacher, "Ann").status is :has_own
  })
}

test "the question is withdrawn if its circle breaks before the teacher answers" with test_tabs {
  play(() => {
    teacher = school_during_check("Ann 12, Bo 11")
    tab = teacher.open_tab("/check")
    tab.click(accept_anns)
    record(teacher, each("Bo none", "Cy 11"))
    expect becomes_true(10s, () => not tab.is_visible("Reassign"))
    expect tab.has_text(css("body"), "This page changed before you could answer")
  })
}

test "a circle that grows before the teacher answers isn't accepted unseen" with test_tabs {
  play(() => {
    teacher = school_during_check("Ann 12, Bo 11")
    tab = teacher.open_tab("/check")
    tab.click(accept_anns)
    tab.hide()
    record(teacher, "Bo 13, Cy 11")
    tab.show()
    tab.click("Reassign")
    expect tab.has_text(css("body"), "A report or a loan has changed since you saw this mix-up")
    expect loan_list(teacher) == first_loans and handovers(tab).size == 3
  })
}

test "a class's mix-ups include those that reach into another class" with test_tabs {
  play(() => {
    tab = school_during_check("Ann 12, Bo 11, Cy 14, Di 13").open_tab("/check")
    expect handovers(tab).size == 4
    tab.type("Class", "Period 2")
    expect handovers(tab) == ["Cy #14 Di", "Di #13 Cy"]
  })
}

test "a chain names whom to ask, and her answer closes the circle" with test_tabs {
  play(() => {
    tab = school_during_check("Ann 12, Bo 14").open_tab("/check?show=chains")
    expect tab.texts(css("[role=tab] .badge")) == ["0", "1", "0", "4"]
    expect tab.is_visible("Nobody has reported Ann's #11") and tab.is_visible("Ask Di")
    expect tab.is_visible("They haven't reported. If they have #11, this becomes a circle.")
    expect handovers(tab) == ["Ann #12 Bo", "Bo #14 Di"]

    tab.click("Record for Di")
    tab.type("Number on the calculator", "11")
    tab.click("Save")
    expect tab.texts(css("[role=tab] .badge")) == ["1", "0", "0", "3"]
  })
}

test "each kind of chain says what's missing and whom to ask" with test_tabs {
  play(() => {
    (answers, title, asked, advice) = each(
      ("Ann 12, Bo none", "Nobody has reported Ann's #11", "Ask Ann", "where #11 was last seen"),
      ("Ann 12, Bo 99", "Nobody has reported Ann's #11", "Ask Bo", "#99, which isn't on loan"),
      ("Ann 12, Bo 13, Cy 13", "Nobody has reported Ann's #11", "Ask Bo", "#13, and so did"),
      ("Ann none, Bo 11, Cy 11", "There's a conflict over Ann's #11", "Ask Ann", "their own back"),
      ("Gus 12", "Gus has a calculator, but no loan", "Ask Bo", "someone else has theirs"),
    )
    tab = school_during_check(answers).open_tab("/check?show=chains")
    expect tab.texts(css(".chain h3, .ask strong")) == [Text(title), Text(asked)]
    expect tab.has_text(css(".ask"), advice)
  })
}

test "a chain that can't be accepted still says that its last student has a missing calculator"
    with test_tabs {
  play(() => {
    teacher = school_during_check("")
    end_loan(teacher, "Cy", :lost)
    record(teacher, "Ann 12, Bo 13, Di 11, Ed 11")
    tab = teacher.open_tab("/check?show=chains")
    expect tab.texts(css(".chain h3, .ask strong"))
      == ["There's a conflict over Ann's #11", "Ask Bo"]
    expect tab.has_text(css(".ask"), "They have the missing #13.")
    expect tab.texts(css(".chain button")) == ["Record"]
  })
}

test "once a chain's calculators are handed over, only the missing one is left" with test_tabs {
  play(() => {
    tab = school_during_check("Ann 12, Bo 13, Cy none").open_tab("/check?show=chains")
    tab.click("These have been handed over: Ann")
    expect tab.is_visible("Bo has #12. Cy has #13.")
    tab.click("Yes, they do")
    expect handovers(tab).is_empty() and tab.is_visible("Nobody has reported Ann's #11")
  })
}

test "a conflict keeps its number out of a circle until a teacher corrects it" with test_tabs {
  play(() => {
    tab = school_during_check("Ann 12, Bo 11, Di 11").open_tab("/check?show=conflicts")
    expect tab.texts(css("[role=tab] .badge")) == ["0", "1", "1", "3"]
    expect tab.texts(css(".conflict h3, .conflict strong"))
      == ["2 students have reported #11", "Bo", "Di"]
    expect tab.is_visible("It's on loan to Ann (Period 1).")

    tab.click("Record for Di")
    tab.click("Their own, #14")
    expect tab.texts(css("[role=tab] .badge")) == ["1", "0", "0", "3"]
  })
}

test "a class sees a conflict over its calculator, though others have reported it" with test_tabs {
  play(() => {
    tab = school_during_check("Di 11, Gus 11, Ed 16, Flo 16").open_tab("/check?show=conflicts")
    expect tab.texts(css(".conflict .tag")) == ["#11", "#16"]
    tab.type("Class", "Period 1")
    expect tab.texts(css(".conflict .tag, .conflict li > .muted"))
      == ["#11", "Borrowed #14", "No loan"]
  })
}
