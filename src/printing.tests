// Paper has no buttons, so it has to say in words what was chosen with them. These tests need
// Chromium, for its print styles.
import calls { Seen }
import test_tabs { css }
import server/scenarios
import ./loans { ShownLoan }
import ./main { play }
import ./school { add_class, move, named, school_during_check }

with scenarios, test_tabs

test "whichever class and list are chosen, the printed board names those and no others" {
  set_time_limit(2m)
  play(() => {
    tab = school_during_check("Ann 12, Bo 11, Di 99, Ed 16, Flo 16").open_tab("/check")
    for class in ["Period 1", "Period 2", "All classes"] {
      tab.type("Class", class)
      for list in ["Chains", "Conflicts", "Waiting", "Circles"] {
        tab.click(css("[role=tab]", showing: list))
        tab.set_printing(true)
        expect tab.texts(css("h2", showing: " · ")) == ["{class} · {list}"]
        tab.set_printing(false)
        expect not tab.is_visible("{class} · {list}")
      }
    }
  })
}

test "Accept all comes above the circles, but not on paper" {
  set_time_limit(2m)
  play(() => {
    tab = school_during_check("Ann 12, Bo 11, Ed 16, Flo 15").open_tab("/check")
    expect tab.texts(css("[role=tabpanel] :is(h3, .accept-all)"))
      == ["Accept all", "A straight swap", "A straight swap"]
    tab.set_printing(true)
    expect not tab.is_visible("Accept all") and tab.count(css(".circle")) == 2
  })
}

test "a board that has fallen back to all classes is printed as that" {
  set_time_limit(2m)
  play(() => {
    teacher = school_during_check("")
    class_id = add_class(teacher, "Period 3", "Ms. Rivera", "", "Hal")
    move(teacher, "Hal", named(teacher, "Ann").class_id)
    tab = teacher.open_tab("/check?class={class_id}")
    tab.set_printing(true)
    expect tab.is_visible("All classes · Circles")
  })
}

test "a printed loan list says how it's filtered, and what its columns are" {
  set_time_limit(2m)
  play(() => {
    tab = school_during_check("Ann 12, Di 14").open_tab("/loans")
    choices: [(Str, Str, Str)] = [
      ("Class", "Period 2", "Class: Period 2"),
      ("Latest check", "Has their own", "Class: Period 2 · Latest check: Has their own"),
      ("Class", "Period 1", "Class: Period 1, Period 2 · Latest check: Has their own"),
      ("Latest check", "Has their own", "Class: Period 1, Period 2"),
    ]
    for (filter, choice, printed) in choices {
      tab.click(css("button[aria-label^=Filter]", showing: filter))
      tab.click(css("label", showing: choice))
      tab.press("escape")
      tab.set_printing(true)
      expect tab.is_visible(printed)
      expect tab.has_text(css("thead"), "On loan") and tab.has_text(css("thead"), "In their bag")
      tab.set_printing(false)
    }
  })
}

test "a printed list of people says how it's filtered" {
  set_time_limit(2m)
  play(() => {
    tab = school_during_check("").open_tab("/people")
    tab.click("Filter by Role")
    tab.click(css("label", showing: "Teacher"))
    tab.press("escape")
    tab.set_printing(true)
    expect tab.is_visible("Role: Teacher")
  })
}

test "all of a long missing list is printed, in number order" {
  set_time_limit(2m)
  play(() => {
    teacher = school_during_check("")
    lines = List.filled_by(150, i => "{Char(u8(65 + i / 26))}{Char(u8(97 + i % 26))}, {17 + i}")
    _ = add_class(teacher, "Period 3", "Ms. Rivera", "", lines.join("\n"))
    all = teacher.send(Server.loans.list())
      .filter_map(it => some(ShownLoan { student_id: it.id, number: try it.issued }))
    teacher.send(Server.loans.end(Seen.of(all), :lost))

    tab = teacher.open_tab("/missing")
    tab.set_printing(true)
    expect tab.texts(css("tbody .tag")) == List.filled_by(156, i => "#{11 + i}")
    expect tab.has_text(css("thead"), "Missing since") and not tab.is_visible("Found: #11")
  })
}
