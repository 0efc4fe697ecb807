import test_tabs { css }
import server/scenarios
import ./account { joined, signed_in }
import ./loans
import ./lookup
import ./main { play }
import ./school { add_class, first_loans, loan_list, move, named, school_before_check }

const period_1 = Details { name: "Period 1", teacher: "Ms. Rivera", room: "114" }

test "a teacher adds a class, pastes in its students and renames it" with scenarios, test_tabs {
  play(() => {
    tab = signed_in("admin").open_tab("/classes")
    tab.click("Add a class")
    tab.type("Class name", "Period 1")
    tab.type("Teacher", "Ms. Rivera")
    tab.click("Add class")

    tab.click("Add students")
    tab.type("Name, email, calculator number", "Bo 12")
    expect tab.has_text(css("dialog"), "needs a comma between the name and the number")
    tab.type("Name, email, calculator number", "Bo, 12\nCy\nAnn, ann@example.com, 11")
    expect tab.texts(css(".preview span")) == ["Bo", "#12", "Cy", "Ann", "#11"]
    tab.click("Add to the class")
    expect tab.texts(css("tbody .tag")) == ["#11", "#12"]

    tab.click("Edit class")
    tab.type("Class name", "Period 2")
    tab.click("Save")
    tab.click("Classes")
    expect tab.texts(css(".tile h2, .tile .badge")) == ["Period 2", "3 students", "2 on loan"]
  })
}

test "a list with a nickname is added, but not one with ditto marks" with scenarios, test_tabs {
  play(() => {
    teacher = school_before_check()
    tab = teacher.open_tab("/classes/{named(teacher, "Ann").class_id}")
    tab.click("Add students")
    tab.type("Name, email, calculator number", "Eve, \"\nFay, \"")
    tab.click("Add to the class")
    expect tab.has_text(css("dialog"), "Check the quotation marks on line 1.")
    expect teacher.send(Server.loans.list()).size == 7

    list = "Ana Díaz, 41\nRobert \"Bobby\" Lee, 42".replace(",", each(",", "\t"))
    tab.type("Name, email, calculator number", list)
    expect tab.texts(css(".preview span")) == ["Ana Díaz", "#41", `Robert "Bobby" Lee`, "#42"]
    tab.click("Add to the class")
    expect loan_list(teacher) == "Ana Díaz 41, {first_loans}, Robert \"Bobby\" Lee 42"
  })
}

test "a list with soft line breaks is previewed and added a student to a line"
    with scenarios, test_tabs {
  play(() => {
    teacher = school_before_check()
    tab = teacher.open_tab("/classes/{named(teacher, "Ann").class_id}")
    tab.click("Add students")
    tab.type("Name, email, calculator number", "\"Ivy\u{2028}Lee\"")
    tab.click("Add to the class")
    expect tab.has_text(css("dialog"), "has quotation marks that run on to the next line")

    tab.type("Name, email, calculator number", "Ivy Lee\u{2028}Jo Chan\u{2028}Kim Diaz")
    expect tab.texts(css(".preview span")) == ["Ivy Lee", "Jo Chan", "Kim Diaz"]
    tab.click("Add to the class")
    expect tab.texts(css("tbody a")) == ["Ann", "Bo", "Cy", "Ivy Lee", "Jo Chan", "Kim Diaz"]

    list = "Ivy Lee, 31\u{b}Jo Chan, 32"
    expect teacher.send(Server.students.add(named(teacher, "Di").class_id, list)) == 2
    expect loan_list(teacher) == "{first_loans}, Ivy Lee 31, Jo Chan 32"
  })
}

test "a class can be deleted once its calculators are back" with scenarios, test_tabs {
  play(() => {
    teacher = school_before_check()
    tab = teacher.open_tab("/classes/{named(teacher, "Di").class_id}")
    tab.click("Delete class")
    tab.click("Delete")
    expect tab.has_text(css("body"), "Flo still has #16 on loan. End that loan first.")
    expect named(teacher, "Gus").class == "Period 2"

    tab.click(css("thead input[type=checkbox]"))
    tab.click("Mark as returned")
    expect tab.is_visible("Mark 3 calculators as returned?")
    tab.click("Yes, returned")
    expect loan_list(teacher) == "Ann 11, Bo 12, Cy 13"

    tab.click("Delete class")
    tab.click("Delete")
    expect tab.texts(css(".tile h2")) == ["Period 1"]
    expect teacher.send(Server.lookup.find("14"))?.history.size == 0
  })
}

test "deleting a class doesn't take a student who has just been moved into it"
    with scenarios, test_tabs {
  play(() => {
    teacher = school_before_check()
    class_id = add_class(teacher, "Period 3", "Ms. Rivera", "", "Hal")
    tab = teacher.open_tab("/classes/{class_id}")
    tab.click("Delete class")
    move(teacher, "Hal", named(teacher, "Ann").class_id)
    move(teacher, "Gus", class_id)
    tab.click("Delete")
    expect teacher.send(Server.loans.list()).any(student => student.name == "Gus")
    expect tab.has_text(css("body"), "has changed")
  })
}

test "two classes can't share a name, and a student can't add one" with scenarios {
  play(() => {
    teacher = signed_in("admin")
    expect joined("ann").send(Server.classes.add(period_1)) fails e and e.kind is :forbidden
    _ = teacher.send(Server.classes.add(period_1))
    expect teacher.send(Server.classes.add(Details { ..period_1, name: "period 1 " })) fails e
      and e.message.contains("Another class has that name")
  })
}
