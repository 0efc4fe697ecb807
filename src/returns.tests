// A calculator mustn't be recorded as returned while it's in someone's bag.
import test_tabs { css }
import server/scenarios
import ./main { play }
import ./school { checked_school, named }

with scenarios

test "the question names a calculator that another student has reported" with test_tabs {
  play(() => {
    teacher = checked_school("Ann 14, Di 11, Bo 12")
    tab = teacher.open_tab("/classes/{named(teacher, "Ann").class_id}")
    tab.click(css("thead input[type=checkbox]"))
    tab.click("Mark as returned")
    expect tab.has_text(css("dialog"), "Di (Period 2) has reported it.")
  })
}
