// The whole department's loan list.
import icons { Icon }
import ../../src/borrowers { Borrower }
import ../../src/loans
import ./layout { Shell }
import ./loan_table { LoanTable }
import ./spreadsheets
import ./status

view LoansScreen() at "/loans" in Shell {
  live students = await Server.loans.list()
  live on_loan = @students.count(student => student.issued is not none)

  <title>"Loan list"</title>
  <header>
    <hgroup>
      <h1>"Loan list"</h1>
      <p>
        "{@students.size.with_noun("student", "students")}, and {@on_loan.with_noun("calculator", "calculators")} on loan"
      </p>
    </hgroup>
    <button on.click={spreadsheets.download("calculator-loans.csv", sheet_rows(@students))}>
      <Icon name={icons.download}/>
      "Download"
    </button>
  </header>
  <LoanTable
    students={@students}
    is_one_class={false}
    empty="Students are listed here once you've added them to a class."
  />
}

fn sheet_rows(students: [Borrower]) -> List<List<Text>> {
  var rows = List<List<Text>>()
  rows.push(["Student", "Email", "Class", "On loan", "In their bag", "Latest check"])
  for student in students {
    rows.push([
      student.name,
      student.email else "",
      student.class,
      student.issued.map(number => "{number}") else "",
      student.found.map(number => "{number}") else "",
      status.label(student.status),
    ])
  }

  rows
}
