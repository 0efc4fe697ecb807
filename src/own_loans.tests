import test_tabs { css }
import server/scenarios { becomes_true, wait }
import ./account { joined }
import ./check_days
import ./main { play }
import ./school { end_loan, named, school_before_check, school_during_check }
import ./students

with scenarios

test "a student reports on the keypad, and changes her answer" with test_tabs {
  play(() => {
    (teacher, tab) = (school_during_check(""), joined("ann").open_tab("/"))
    tab.click("Send")
    expect tab.is_visible("Type the number that's on your calculator, such as 42.")

    for key in ["1", "9", "Erase", "2", "Send"] { tab.click(key) }
    expect tab.is_visible("You have #12, which isn't on loan to you")
    expect named(teacher, "Ann").found == 12 and tab.is_visible("Sent now")

    tab.click("Change my answer")
    tab.click("I don't have one")
    expect tab.is_visible("Your teacher will see whether someone else has yours.")

    tab.click("Change my answer")
    tab.type("Number on your calculator", "#011")
    tab.click("Send")
    expect tab.is_visible("#11 is yours")
  })
}

test "a student sees her own loan, and the keypad comes and goes with the check" with test_tabs {
  play(() => {
    (teacher, tab) = (school_before_check(), joined("bo").open_tab("/"))
    expect tab.is_visible("Period 1 · Ms. Rivera, room 114")
    expect tab.texts(css(".tag")) == ["#12"] and tab.texts(css(".history span")) == ["Borrowed #12"]
    expect not tab.is_visible("Send") and not tab.is_visible("Loan list")

    teacher.send(Server.check_days.start(none, "March check"))
    expect becomes_true(10s, () => tab.is_visible("Send"))
    teacher.send(Server.check_days.set_open(1, false))
    expect becomes_true(10s, () => not tab.is_visible("Send"))
  })
}

test "someone who joins before she's listed gets her loan once she is" with test_tabs {
  play(() => {
    (teacher, tab) = (school_before_check(), joined("Hal").open_tab("/"))
    expect tab.is_visible("You aren't on a class list yet") and tab.is_visible("hal@example.com")
    _ = teacher.send(
      Server.students.add(named(teacher, "Ann").class_id, "Hal, HAL@example.com, 20")
    )
    expect becomes_true(10s, () => tab.texts(css(".tag")) == ["#20"])
  })
}

test "a report arrives even if the network drops it or its reply" with test_tabs {
  play(() => {
    (teacher, tab) = (school_during_check(""), joined("ann").open_tab("/"))
    tab.type("Number on your calculator", "11")
    tab.set_network(each(:lost_request(1), :lost_reply(1)))
    tab.click("Send")
    wait(45s)
    expect tab.is_visible("#11 is yours") and named(teacher, "Ann").status is :has_own
  })
}

test "reporting a missing number looks like reporting any other that isn't hers" with test_tabs {
  play(() => {
    (teacher, tab) = (school_during_check(""), joined("di").open_tab("/"))
    end_loan(teacher, "Ann", :lost)
    var screens = List<Text>()
    for number in ["11", "99", "12"] {
      tab.type("Number on your calculator", number)
      tab.click("Send")
      screens.push(tab.screen().replace("#{number}", "that number"))
      tab.click("Change my answer")
    }

    expect screens[0].contains("that number") and screens.all(screen => screen == screens[0])
  })
}
