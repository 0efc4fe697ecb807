// A small department for scenes to start from.
import server/scenarios { TestClient }
import ./account { signed_in }
import ./borrowers { Borrower }
import ./classes
import ./loans
import ./students

// Ann, Bo and Cy are in Period 1, and Di, Ed and Flo in Period 2. They have 11 to 16 on loan, in
// that order. Gus is in Period 2 too, with no loan and no email address. Returns their teacher.
pub fn small_school() -> TestClient {
  teacher = signed_in("admin")
  _ = add_class(
    teacher,
    "Period 1",
    "Ms. Rivera",
    "114",
    "Ann, ann@example.com, 11\nBo, bo@example.com, 12\nCy, cy@example.com, 13",
  )
  _ = add_class(
    teacher,
    "Period 2",
    "Mr. Okafor",
    "",
    "Gus\nFlo, flo@example.com, 16\nDi, di@example.com, 14\nEd, ed@example.com, 15",
  )
  teacher
}

pub fn add_class(client: TestClient, name: Str, teacher: Str, room: Str, list: Str) -> Text {
  id = client.send(Server.classes.add(classes.Details { name, teacher, room }))
  _ = client.send(Server.students.add(id, list))
  id
}

pub fn named(teacher: TestClient, name: Str) -> Borrower {
  everyone = teacher.send(Server.loans.list())
  everyone.first_where(it => it.name == name) else panic("they aren't listed")
}

// Returns the loan list in a line, such as "Ann 11, Bo 12". It leaves out those with no loan.
pub fn loan_list(teacher: TestClient) -> Text {
  teacher.send(Server.loans.list()).filter_map(it => some("{it.name} {try it.issued}")).join(", ")
}

pub const first_loans = "Ann 11, Bo 12, Cy 13, Di 14, Ed 15, Flo 16"
