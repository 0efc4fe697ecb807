// The whole department's loan list.
import ../../src/loans
import ./layout { Shell }
import ./loan_table { LoanTable }

view LoansScreen() at "/loans" in Shell {
  live students = await Server.loans.list()
  live on_loan = @students.count(student => student.issued is not none)

  <title>"Loan list"</title>
  <header>
    <hgroup>
      <h1>"Loan list"</h1>
      <p>
        "{@students.size.with_noun("student", "students")}, and {@on_loan.with_noun("calculator", "calculators")} on loan"
      </p>
    </hgroup>
  </header>
  <LoanTable
    students={@students}
    is_one_class={false}
    empty="Students are listed here once you've added them to a class."
  />
}
