// A return mustn't pass over a ticked student who has a calculator on loan.
import test_tabs { BrowserTab, css }
import server/scenarios { wait }
import ./loans
import ./main { play }
import ./school { all_records, checked_school, end_loan, first_loans, loan_list, named }

with scenarios, test_tabs

fn tick(tab: BrowserTab, names: [Text]) {
  for name in names { tab.click("Select {name}") }
}

fn says_a_loan_has_changed(tab: BrowserTab) -> Bool {
  tab.has_text(css("body"), "A loan has changed") and tab.count(css("dialog")) == 0
}

test "a loan since the tick stops a return, and ticking afresh takes it in" {
  play(() => {
    teacher = checked_school("")
    tab = teacher.open_tab("/loans")
    tick(tab, ["Di", "Gus"])
    teacher.send(Server.loans.lend(named(teacher, "Gus").id, 21))
    wait(3s)
    expect tab.is_visible("#21")
    before = all_records(teacher)
    tab.click("Mark as returned")
    expect says_a_loan_has_changed(tab) and all_records(teacher) == before

    tick(tab, ["Di", "Gus"])
    tab.click("Mark as returned")
    expect tab.is_visible("Mark 2 calculators as returned?")
    tab.click("Yes, returned")
    expect loan_list(teacher) == "Ann 11, Bo 12, Cy 13, Ed 15, Flo 16"
  })
}

test "a ticked student who is lent one from his row isn't said to have none" {
  play(() => {
    teacher = checked_school("")
    tab = teacher.open_tab("/classes/{named(teacher, "Gus").class_id}")
    tick(tab, ["Gus"])
    tab.type("Lend to Gus", "21")
    tab.click("Save the loan to Gus")
    tab.click("Mark as returned")
    expect says_a_loan_has_changed(tab) and not tab.has_text(css("body"), "None of those")
    expect loan_list(teacher) == "{first_loans}, Gus 21"
  })
}

test "a ticked student who still has no loan is passed over" {
  play(() => {
    teacher = checked_school("")
    tab = teacher.open_tab("/classes/{named(teacher, "Gus").class_id}")
    tick(tab, ["Gus"])
    tab.click("Mark as returned")
    expect tab.is_visible("None of those students has a calculator on loan.")

    tick(tab, ["Di"])
    tab.click("Mark as returned")
    expect tab.is_visible("Mark 1 calculator as returned?")
    tab.click("Yes, returned")
    expect loan_list(teacher) == "Ann 11, Bo 12, Cy 13, Ed 15, Flo 16"
  })
}

test "a new loan isn't skipped by leaving out the calculator that it replaced" {
  play(() => {
    teacher = checked_school("Bo 14")
    tab = teacher.open_tab("/loans")
    tick(tab, ["Di", "Ed"])
    end_loan(teacher, "Di", :mistake)
    teacher.send(Server.loans.lend(named(teacher, "Di").id, 21))
    wait(3s)
    tab.click("Mark as returned")
    expect says_a_loan_has_changed(tab)
  })
}
