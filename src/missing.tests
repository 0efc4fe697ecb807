import test_tabs { css }
import server/scenarios { TestClient, checkpoint, kill, start, wait }
import ./check_days
import ./classes
import ./loans
import ./lookup
import ./main { play }
import ./school {
  add_class, all_records, chain_of, end_loan, missing_list, move, named, record, remove_student,
  school_during_check,
}
import ./settling
import ./students

with scenarios

fn first_entry(teacher: TestClient) -> Seen<MissingCalculator> {
  Seen.of(teacher.send(Server.missing.list())[0])
}

fn delete_class(teacher: TestClient, id: Str) {
  teacher.send(Server.classes.delete(Seen.of(teacher.send(Server.classes.one(id)))))
}

test "only a lost calculator joins the list, which is in number order" {
  play(() => {
    teacher = school_during_check("")
    teacher.send(Server.loans.lend(named(teacher, "Gus").id, 9))
    end_loan(teacher, "Ann", :returned)
    end_loan(teacher, "Bo", :mistake)
    wait(3h)
    earliest = checkpoint().at
    for name in ["Di", "Gus", "Cy"] { end_loan(teacher, name, :lost) }
    expect missing_list(teacher) == "9 Gus (Period 2), 13 Cy (Period 1), 14 Di (Period 2)"
    expect earliest <= first_entry(teacher).value.since.ms() <= checkpoint().at
  })
}

test "a missing calculator outlasts its borrower, a check and a restart, and is lent once found" {
  play(() => {
    teacher = school_during_check("Cy none")
    if each(false, true) {
      teacher.send(Server.settling.accept_chain(chain_of(teacher, "Cy")))
    } else {
      end_loan(teacher, "Cy", :lost)
    }

    since = first_entry(teacher).value.since
    wait(3h)
    remove_student(teacher, "Cy")
    teacher.send(Server.check_days.start(1, "April check"))
    kill()
    start([])
    expect missing_list(teacher) == "13 nobody" and first_entry(teacher).value.since == since
    expect teacher.send(Server.lookup.find("13"))?.missing_since == since

    gus = named(teacher, "Gus")
    expect teacher.send(Server.loans.lend(gus.id, 13)) fails e
      and e.message.starts_with("#13 is missing.")
    expect teacher.send(Server.students.add(gus.class_id, "Hal, 20\nIvy, 13")) fails e
      and e.message.starts_with("#13 is missing.")
    expect teacher.send(Server.loans.list()).size == 6

    teacher.send(Server.missing.mark_found(first_entry(teacher)))
    teacher.send(Server.loans.lend(gus.id, 13))
    expect missing_list(teacher) == "" and named(teacher, "Gus").issued == 13
  })
}

test "an entry follows its last borrower to another class, and stays when that's deleted" {
  play(() => {
    teacher = school_during_check("")
    class_id = add_class(teacher, "Period 3", "Ms. Rivera", "", "Hal")
    for name in ["Bo", "Cy"] { end_loan(teacher, name, :lost) }
    move(teacher, "Cy", class_id)
    expect missing_list(teacher) == "12 Bo (Period 1), 13 Cy (Period 3)"
    delete_class(teacher, class_id)
    expect missing_list(teacher) == "12 Bo (Period 1), 13 nobody"
  })
}

test "a student who has a missing calculator can't be removed, and nor can her class" {
  play(() => {
    teacher = school_during_check("")
    class_id = add_class(teacher, "Period 3", "Ms. Rivera", "", "Hal")
    end_loan(teacher, "Cy", :lost)
    record(teacher, "Hal 13")
    refusal = "Hal has the missing calculator #13. Get that back first."
    expect remove_student(teacher, "Hal") fails e and e.message == refusal
    expect delete_class(teacher, class_id) fails e and e.message == refusal

    teacher.send(Server.missing.mark_found(first_entry(teacher)))
    delete_class(teacher, class_id)
  })
}

test "Found changes no loan, history or report, and no other entry" {
  play(() => {
    teacher = school_during_check("")
    for name in ["Bo", "Cy"] { end_loan(teacher, name, :lost) }
    record(teacher, "Di 12, Bo none")
    before = all_records(teacher)
    teacher.send(Server.missing.mark_found(first_entry(teacher)))
    expect all_records(teacher) == before
    expect missing_list(teacher) == "13 Cy (Period 1)"
  })
}

type Change = is_found | is_lost_again | is_reported | loses_its_borrower | nothing_in_it

test "Found is refused just when its entry has changed" {
  change = Change.all[each(0..Change.all.size)]
  play(() => {
    teacher = school_during_check("")
    end_loan(teacher, "Cy", :lost)
    (seen, cy) = (first_entry(teacher), named(teacher, "Cy").id)
    match change {
      :is_found => teacher.send(Server.missing.mark_found(seen))
      :is_lost_again => {
        teacher.send(Server.missing.mark_found(seen))
        teacher.send(Server.loans.lend(cy, 13))
        end_loan(teacher, "Cy", :lost)
      }
      :is_reported => record(teacher, "Di 13")
      :loses_its_borrower => remove_student(teacher, "Cy")
      :nothing_in_it => {
        teacher.send(Server.loans.lend(cy, 20))
        record(teacher, "Cy 11")
        end_loan(teacher, "Flo", :lost)
      }
    }

    before = missing_list(teacher)
    if change is :nothing_in_it {
      teacher.send(Server.missing.mark_found(seen))
      expect missing_list(teacher) == "16 Flo (Period 2)"
    } else {
      expect teacher.send(Server.missing.mark_found(seen)) fails e and e.message.contains("#13")
      expect missing_list(teacher) == before
    }
  })
}

test "a teacher reads the list, and marks a calculator Found" with test_tabs {
  set_time_limit(2m)
  play(() => {
    teacher = school_during_check("")
    tab = teacher.open_tab("/check")
    tab.click("Missing")
    expect tab.has_text(css("main"), "0 calculators are missing")

    teacher.send(Server.loans.lend(named(teacher, "Gus").id, 9))
    for name in ["Di", "Gus"] { end_loan(teacher, name, :lost) }
    wait(48h)
    end_loan(teacher, "Cy", :lost)
    remove_student(teacher, "Gus")
    record(teacher, "Ed 13, Ann 13, Bo 14")
    tab.reload()
    expect tab.texts(css("tbody td")).chunks(5).map(cells => cells.join(" | ")) == [
      "#9 | Mar 1, 2027 |  |  | Found",
      "#13 | Mar 3, 2027 | Cy (Period 1) | Ann (Period 1) Ed (Period 2) | Found",
      "#14 | Mar 1, 2027 | Di (Period 2) | Bo (Period 1) | Found",
    ]

    tab.click("Found: #13")
    tab.click("Yes, found")
    expect tab.texts(css("tbody .tag")) == ["#9", "#14"]
  })
}

test "Found isn't saved if a student reports it while the question is open" with test_tabs {
  set_time_limit(2m)
  play(() => {
    teacher = school_during_check("")
    end_loan(teacher, "Cy", :lost)
    tab = teacher.open_tab("/missing")
    tab.click("Found: #13")
    record(teacher, "Di 13")
    wait(each(0s, 5s))
    tab.click("Yes, found")
    expect missing_list(teacher) == "13 Cy (Period 1)" and tab.has_text(css("body"), "changed")
  })
}
