// Accepts chains on a teacher's screen.
import calls { Seen }
import test_tabs { BrowserTab, css }
import server/scenarios { TestClient, wait }
import ./account { joined }
import ./main { play }
import ./missing
import ./school {
  chain_of, first_loans, loan_list, missing_list, named, record, school_during_check,
}
import ./settling
import ./students

with scenarios, test_tabs

const anns_chain = "Ann 12, Bo 13, Cy none"
const chains = "/check?show=chains"

// Opens the question about the chain that begins with this student, and returns what it says.
fn ask(tab: BrowserTab, name: Str) -> List<Text> {
  tab.click("Accept this chain: {name}")
  tab.texts(css("dialog :is(li, p)"))
}

fn latest_line(teacher: TestClient, name: Str) -> Text {
  teacher.open_tab("/students/{named(teacher, name).id}").texts(css(".history span"))[0]
}

fn is_refused(tab: BrowserTab) -> Bool { tab.has_text(css("body"), "so nothing was saved") }

// Ann's #11 has gone missing.
fn after_anns_chain() -> TestClient {
  teacher = school_during_check(anns_chain)
  teacher.send(Server.settling.accept_chain(chain_of(teacher, "Ann")))
  teacher
}

test "the question spells out a chain, and accepting it clears it from the board" {
  play(() => {
    teacher = school_during_check(anns_chain)
    (tab, cys) = (teacher.open_tab(chains), joined("cy").open_tab("/"))
    tab.type("Class", each("All classes", "Period 1"))
    expect ask(tab, "Ann") == [
      "Ann keeps #12.",
      "Bo keeps #13.",
      "Cy is left with none.",
      "#11 goes missing.",
      "The check is still waiting for 3 students.",
    ]

    tab.set_network(each(:ok, :lost_reply(1)))
    tab.click("Accept")
    wait(45s)
    expect tab.count(css(".chain")) == 0 and not is_refused(tab)
    expect ["Ann", "Bo", "Cy"].map(name => latest_line(teacher, name))
      == ["Kept #12 in place of #11", "Kept #13 in place of #12", "#13 was passed on"]
    expect missing_list(teacher) == "11 Ann (Period 1)"
    expect cys.is_visible("#13 was passed on") and cys.is_visible("You have no calculator on loan.")
  })
}

test "the question's count of those who are waiting follows the check, and the rest stays" {
  play(() => {
    teacher = school_during_check("{anns_chain}, Di 15, Ed 14")
    tab = teacher.open_tab(chains)
    question = ask(tab, "Ann")
    expect question[4..] == ["The check is still waiting for 1 student."]
    record(teacher, "Flo 16")
    wait(5s)
    expect tab.texts(css("dialog :is(li, p)"))
      == question[..4].list() + ["The check isn't waiting for anyone."]
  })
}

test "a report that comes in while the question is open stops it only if it bears on the chain" {
  (answers, is_stopped) =
    each(("Di 11", true), ("Bo 14, Bo 13", true), ("Di 14", false), ("Di 11, Di 14", false))
  play(() => {
    teacher = school_during_check(anns_chain)
    tab = teacher.open_tab(chains)
    question = ask(tab, "Ann")
    for answer in answers.split(',') {
      record(teacher, answer)
      wait(5s)
    }

    expect tab.texts(css("dialog li")) == question[..3]
    tab.click("Accept")
    expect is_refused(tab) == is_stopped
    expect (loan_list(teacher), missing_list(teacher))
      == if is_stopped {
        (first_loans, "")
      } else {
        ("Ann 12, Bo 13, Di 14, Ed 15, Flo 16", "11 Ann (Period 1)")
      }
  })
}

test "a student keeps a missing calculator, and her own takes its place on the list" {
  play(() => {
    teacher = after_anns_chain()
    record(teacher, "Di 11, Ed 15, Flo 16")
    tab = teacher.open_tab(chains)
    expect tab.is_visible("Di (Period 2) has the missing #11.")
    expect teacher.send(Server.missing.list())[0].holders.map(it => it.name) == ["Di"]
    expect ask(tab, "Di") == [
      "Di keeps #11.",
      "#14 goes missing.",
      "#11 stops being missing.",
      "The check isn't waiting for anyone.",
    ]

    tab.click("Accept")
    expect named(teacher, "Di").issued == 11 and missing_list(teacher) == "14 Di (Period 2)"
    expect not tab.has_text(css("main"), "turned up")
  })
}

test "once a colleague has marked its number Found, a chain has to be asked about again" {
  play(() => {
    teacher = after_anns_chain()
    record(teacher, "Gus 11")
    gus = Seen.of(teacher.send(Server.students.one(named(teacher, "Gus").id)).snapshot)
    expect teacher.send(Server.students.remove(gus)) fails e and e.message.contains("missing")

    tab = teacher.open_tab(chains)
    expect ask(tab, "Gus")[..3]
      == ["Gus keeps #11.", "Nothing goes missing.", "#11 stops being missing."]
    teacher.send(Server.missing.mark_found(Seen.of(teacher.send(Server.missing.list())[0])))
    wait(each(0s, 5s))
    tab.click("Accept")
    expect is_refused(tab) and named(teacher, "Gus").found == 11

    wait(5s)
    expect ask(tab, "Gus")[2] == "#11 is neither on loan nor missing, so it may be misread."
    tab.click("Accept")
    expect latest_line(teacher, "Gus") == "Borrowed #11" and missing_list(teacher) == ""
  })
}

test "the question warns of a number that may be misread, and Cancel changes nothing" {
  play(() => {
    teacher = school_during_check("Gus 11, Ann 99")
    tab = teacher.open_tab(chains)
    expect ask(tab, "Gus") == [
      "Gus keeps #11.",
      "Ann keeps #99.",
      "Nothing goes missing.",
      "#99 is neither on loan nor missing, so it may be misread.",
      "The check is still waiting for 5 students.",
    ]

    tab.click("Cancel")
    expect loan_list(teacher) == first_loans
    _ = ask(tab, "Gus")
    tab.click("Accept")
    expect ["Gus", "Ann"].map(name => latest_line(teacher, name))
      == ["Borrowed #11", "Kept #99 in place of #11"]
  })
}

test "a chain of one who has none is written off" {
  play(() => {
    teacher = school_during_check("Cy none")
    tab = teacher.open_tab(chains)
    expect ask(tab, "Cy")[..2] == ["Cy is left with none.", "#13 goes missing."]
    tab.click("Accept")
    expect latest_line(teacher, "Cy") == "#13 was written off as lost"
  })
}

test "a chain that can't be accepted has no button for that" {
  answers = each("Ann 12", "Ann 12, Bo 13, Cy 13", "Ann 12, Bo none, Cy 11, Di 11")
  play(() => {
    tab = school_during_check(answers).open_tab(chains)
    expect tab.count(css(".chain")) == 1 and not tab.is_visible("Accept this chain: Ann")
  })
}
