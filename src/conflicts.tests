// What the board says of a number that two students have reported.
import test_tabs { css }
import server/scenarios
import ./main { play }
import ./school { school_during_check }

with scenarios

test "a conflict keeps its number out of a circle until a teacher corrects it" with test_tabs {
  play(() => {
    tab = school_during_check("Ann 12, Bo 11, Di 11").open_tab("/check?show=conflicts")
    expect tab.texts(css("[role=tab] .badge")) == ["0", "1", "1", "3"]
    expect tab.texts(css(".conflict h3, .conflict strong"))
      == ["2 students have reported #11", "Bo", "Di"]
    expect tab.is_visible("It's on loan to Ann (Period 1).")

    tab.click("Record for Di")
    tab.click("Their own, #14")
    expect tab.texts(css("[role=tab] .badge")) == ["1", "0", "0", "3"]
  })
}

test "a class sees a conflict over its calculator, though others have reported it" with test_tabs {
  play(() => {
    tab = school_during_check("Di 11, Gus 11, Ed 16, Flo 16").open_tab("/check?show=conflicts")
    expect tab.texts(css(".conflict .tag")) == ["#11", "#16"]
    tab.type("Class", "Period 1")
    expect tab.texts(css(".conflict .tag, .conflict li > .muted"))
      == ["#11", "Borrowed #14", "No loan"]
  })
}
