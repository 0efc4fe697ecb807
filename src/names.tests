// Two classmates, or two classes, mustn't have names that read the same.
import calls { Edit }
import sim
import tasks
import server/scenarios { TestClient }
import ./classes
import ./main { play }
import ./school { edit_student, move, named, school_during_check }
import ./students

with scenarios

test "any run of white space counts as one space, and a space still counts" {
  for code in 0..0xd800 {
    space = Char.of(code) else continue
    if not space.is_space() { continue }
    for gap in ["{space}", " {space}", "{space}{space} "] {
      expect key("{gap}Ann{gap}B.{gap}Lee{gap}") == key("ann b. lee")
    }
  }

  expect key("AnnLee") != key("Ann Lee") and key("An nLee") != key("Ann Lee")
}

fn rename(teacher: TestClient, from: Str, to: Str) {
  edit_student(teacher, from, it => students.Details { ..it, name: Text(to) })
}

fn class_called(name: Str) -> classes.Details {
  classes.Details { name: Text(name), teacher: "Mr. Okafor", room: "" }
}

test "a classmate's twin can't be added, made by renaming or moved in" {
  twin = each("Ann  Lee", "Ann\u{a0}Lee")
  play(() => {
    teacher = school_during_check("")
    (first, second) = (named(teacher, "Ann").class_id, named(teacher, "Di").class_id)
    _ = teacher.send(Server.students.add(first, "Ann Lee"))
    refusal = "{twin} is already in Period 1. If there are two, add an initial."
    expect teacher.send(Server.students.add(first, twin)) fails e and e.message == refusal
    expect rename(teacher, "Bo", twin) fails e and e.message == refusal

    _ = teacher.send(Server.students.add(second, twin))
    expect move(teacher, twin, first) fails e and e.message == refusal
    expect teacher.send(Server.students.add(first, "Jo Chan\nJo  Chan")) fails e
      and e.message.starts_with("Jo  Chan is already in Period 1.")

    _ = teacher.send(Server.students.add(first, "AnnLee"))
    expect teacher.send(Server.classes.students_of(first)).map(it => it.name).sorted()
      == ["Ann", "Ann Lee", "AnnLee", "Bo", "Cy"]
  })
}

test "a student who is moved and renamed at once is compared with her new classmates" {
  play(() => {
    teacher = school_during_check("")
    (bo, class_id) = (named(teacher, "Bo"), named(teacher, "Di").class_id)
    expect edit_student(teacher, "Bo", it => students.Details {
      ..it,
      name: "di",
      class_id,
    }) fails e and e.message == "di is already in Period 2. If there are two, add an initial."

    edit_student(teacher, "Bo", it => students.Details { ..it, name: "Ann", class_id })
    moved = teacher.send(Server.students.one(bo.id)).student
    expect moved.name == "Ann" and moved.class == "Period 2" and moved.issued == 12

    rename(teacher, "Cy", "CY")
    expect named(teacher, "CY").issued == 13
  })
}

test "a class's twin can't be added, or made by renaming" {
  play(() => {
    teacher = school_during_check("")
    twin = class_called("Period  1")
    refusal = "Another class has that name. Try adding the period."
    expect teacher.send(Server.classes.add(twin)) fails e and e.message == refusal

    renaming = Edit.of(class_called("Period 2"), twin)
    expect teacher.send(Server.classes.update(named(teacher, "Di").class_id, renaming)) fails e
      and e.message == refusal
  })
}

test "a student or a class isn't its own twin" {
  play(() => {
    teacher = school_during_check("")
    for (from, to) in [("Ann", "Ann  Lee"), ("Ann  Lee", "Ann Lee")] { rename(teacher, from, to) }
    renaming = Edit.of(class_called("Period 2"), class_called("Period  2"))
    _ = teacher.send(Server.classes.update(named(teacher, "Di").class_id, renaming))
    expect named(teacher, "Ann Lee").issued == 11 and named(teacher, "Di").class == "Period  2"
  })
}

// Each seed runs the calls in another order.
test "of three twins who are added at once, one is saved" (_seed: sim.Seed) {
  play(() => {
    teacher = school_during_check("")
    class_id = named(teacher, "Ann").class_id
    twins = ["Jo Chan", "Jo  Chan", "Jo\u{a0}Chan"]
    replies = simulate(
      only: [],
      () => tasks.map_index(3, i => teacher.post_call(Server.students.add(class_id, twins[i]))),
    )
    expect replies.count(reply => reply.status() == 200) == 1
    expect replies.count(reply => reply.contains("is already in Period 1")) == 2
  })
}
