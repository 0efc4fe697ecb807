// The question before a return, when some of its calculators are in doubt.
import widgets/dialog { AlertDialog }
import ../../src/borrowers { Borrower }
import ../../src/loans { Return, ShownLoan }
import ./parts { Tag }

pub fn is_in_doubt(asked: Return) -> Bool { not asked.doubters.is_empty() }

// `returns` mustn't follow later reports, since the server takes the teacher to have read them.
pub view DoubtDialog(returns: List<Return>, on.choose: List<ShownLoan>, on.close) {
  live doubted = returns.filter(is_in_doubt)
  live others = returns.filter(it => not is_in_doubt(it)).map(it => it.loan)

  <AlertDialog aria-label="Calculators in doubt" class="roomy" on.close={on.close()}>
    <h2>"{@doubted.size.with_noun("calculator is", "calculators are")} in doubt"</h2>
    <p class="muted">
      "Returning a calculator clears the reports of it. One that you leave out stays on loan."
    </p>
    <ul class="list doubts">
      for asked in @doubted key asked.loan.student_id {
        <li>
          <Tag number={asked.loan.number}/>
          <ul>
            // The borrower comes last, or "it" would seem to mean the number that she has reported.
            for student in asked.doubters.sorted_by(it => it.found != asked.loan.number) {
              <li>{report_by(student, asked.loan.number)}</li>
            }
          </ul>
        </li>
      }
    </ul>
    <footer>
      <button autofocus on.click={on.close()}>"Cancel"</button>
      <button on.click={on.choose(returns.map(it => it.loan))}>
        if @doubted is [only] {
          "I have #{only.loan.number} in my hand"
        } else {
          "I have these {@doubted.size} in my hand"
        }
        if not @others.is_empty() { " too" }
      </button>
      if not @others.is_empty() {
        <button class="primary" on.click={on.choose(@others)}>
          if @others.size == 1 {
            "Return only the other one"
          } else {
            "Return only the other {@others.size}"
          }
        </button>
      }
    </footer>
  </AlertDialog>
}

fn report_by(student: Borrower, number: Int) -> Text {
  what = match student.found {
    some(found) => if found == number { "it" } else { "#{found}" }
    none => "having none"
  }

  "{student.name} ({student.class}) has reported {what}."
}
