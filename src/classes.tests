import test_tabs { css }
import server/scenarios
import ./account { joined, signed_in }
import ./main { play }

const period_1 = Details { name: "Period 1", teacher: "Ms. Rivera", room: "114" }

test "a teacher adds a class and renames it" with scenarios, test_tabs {
  play(() => {
    tab = signed_in("admin").open_tab("/")
    tab.click("Add a class")
    tab.type("Class name", "Period 1")
    tab.type("Teacher", "Ms. Rivera")
    tab.click("Add class")
    tab.click("Edit class")
    tab.type("Class name", "Period 2")
    tab.click("Save")
    expect tab.texts(css(".tiles h2")) == ["Period 2"]
  })
}

test "two classes can't share a name, and a student can't add one" with scenarios {
  play(() => {
    teacher = signed_in("admin")
    expect joined("ann").send(Server.classes.add(period_1)) fails e and e.kind is :forbidden
    _ = teacher.send(Server.classes.add(period_1))
    expect teacher.send(Server.classes.add(Details { ..period_1, name: "period 1 " })) fails e
      and e.message.contains("Another class has that name")
  })
}
