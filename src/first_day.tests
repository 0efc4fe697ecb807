// Follows "A first check day" in README.md, step by step.
import test_tabs { css }
import server/scenarios
import ./account { signed_in }
import ./main { play }
import ./school { handovers }

const class_list = """
  Ann, ann@example.com, 11
  Bo, bo@example.com, 12
  Cy, cy@example.com, 13
  Di, di@example.com, 14
  """

test "a newcomer's first check day goes as README.md says" with scenarios, test_tabs {
  play(() => {
    tab = signed_in("admin").open_tab("/")
    for label in ["Classes", "Add a class"] { tab.click(label) }
    tab.type("Class name", "Period 1")
    tab.type("Teacher", "Ms. Rivera")
    for label in ["Add class", "Add students"] { tab.click(label) }
    tab.type("Name, email, calculator number", class_list)
    for label in ["Add to the class", "Check day", "Start a check", "Start"] { tab.click(label) }

    tab.click(css("[role=tab]", showing: "Waiting"))
    for (name, number) in [("Ann", "12"), ("Bo", "13"), ("Cy", "11"), ("Di", "14")] {
      tab.click("Record for {name}")
      tab.type("Number on the calculator", number)
      tab.click("Save")
    }

    tab.click(css("[role=tab]", showing: "Circles"))
    expect tab.texts(css(".circle h3")) == ["A circle of 3"]
    expect handovers(tab) == ["Ann #12 Bo", "Bo #13 Cy", "Cy #11 Ann"]

    for label in ["Accept as the new assignment: Ann", "Reassign", "Loan list"] { tab.click(label) }
    expect tab.texts(css("tbody a, tbody td:nth-child(5)")).join(" ")
      == "Ann #12 Bo #13 Cy #11 Di #14"
  })
}
