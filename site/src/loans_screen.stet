// The whole department's loan list.
import browser
import csv
import icons { Icon }
import ../../src/borrowers { Borrower }
import ../../src/loans
import ./layout { Shell }
import ./loan_table { LoanTable }
import ./status

view LoansScreen() at "/loans" in Shell {
  live students = await Server.loans.list()
  live on_loan = @students.count(student => student.issued is not none)

  <title>"Loan list"</title>
  <header>
    <hgroup>
      <h1>"Loan list"</h1>
      <p>
        "{@students.size.with_noun("student", "students")}, and {@on_loan.with_noun("calculator", "calculators")} on loan"
      </p>
    </hgroup>
    <button on.click={Files.download(File([spreadsheet(@students)], "calculator-loans.csv"))}>
      <Icon name={icons.download}/>
      "Download"
    </button>
  </header>
  <LoanTable
    students={@students}
    is_one_class={false}
    empty="Students are listed here once you've added them to a class."
  />
}

fn spreadsheet(students: [Borrower]) -> Text {
  var sheet = csv.Writer.for_people(',')
  sheet.write_row(["Student", "Email", "Class", "On loan", "In their bag", "Latest check"])
  for student in students {
    sheet.write_row([
      student.name,
      student.email else "",
      student.class,
      student.issued.map(number => "{number}") else "",
      student.found.map(number => "{number}") else "",
      status.label(student.status),
    ])
  }

  sheet.take_text()
}
