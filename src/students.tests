import server/scenarios
import ./main { play }
import ./school { checked_school, first_loans, loan_list, named, record, small_school }
import ./loans

with scenarios

test "a list with one bad line adds nobody, and says why" {
  play(() => {
    teacher = small_school()
    class_id = named(teacher, "Ann").class_id
    refusals: [(Str, Str)] = [
      ("Ivy, 14", "#14 is already on loan to Di (Period 2)."),
      ("Ivy, 20", "#20 is already on loan to Hal (Period 1)."),
      ("Ivy, DI@example.com", "di@example.com already belongs to Di (Period 2)."),
      ("ann", "ann is already in Period 1. If there are two, add an initial."),
      ("Ivy, 1, 2", "The line “Ivy, 1, 2” has two numbers."),
    ]
    for (line, message) in refusals {
      expect teacher.send(Server.students.add(class_id, "Hal, 20\n{line}")) fails e
        and e.message == message
    }

    expect teacher.send(Server.students.add("no-class", "Hal")) fails e and e.kind is :not_found
    expect loan_list(teacher) == first_loans
  })
}

test "a student who moves to another class keeps her loan" {
  play(() => {
    teacher = small_school()
    ann = named(teacher, "Ann")
    before = Details { name: "Ann", email: ann.email, class_id: ann.class_id }
    moved = Details {
      name: "Ann",
      email: "Ann2@Example.com",
      class_id: named(teacher, "Di").class_id,
    }

    _ = teacher.send(Server.students.update(ann.id, Edit.of(before, moved)))
    after = named(teacher, "Ann")
    expect after.class == "Period 2" and after.email == "ann2@example.com" and after.issued == 11

    // A form that was opened before the move can't undo it.
    expect teacher.send(Server.students.update(ann.id, Edit.of(before, Details {
      ..before,
      name: "Anne",
    }))) fails _
  })
}

test "a student can't be removed while she has a loan" {
  play(() => {
    teacher = small_school()
    expect teacher.send(Server.students.remove(named(teacher, "Ann").id)) fails e
      and e.message == "Ann still has #11 on loan. End that loan first."
    teacher.send(Server.students.remove(named(teacher, "Gus").id))
    expect teacher.send(Server.loans.list()).size == 6
  })
}

test "a student can't be removed while she has someone else's calculator" {
  play(() => {
    teacher = checked_school("Gus 11")
    removal = Server.students.remove(named(teacher, "Gus").id)
    expect teacher.send(removal) fails e and e.message.contains("Gus has Ann's calculator, #11.")
    record(teacher, "Gus none")
    teacher.send(removal)
  })
}
