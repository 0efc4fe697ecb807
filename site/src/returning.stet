// Returning calculators, from a loan table or a student's page: the question, and then the call.
import calls { Seen }
import widgets/dialog { AlertDialog }
import ../../src/borrowers { Borrower }
import ../../src/loans { Return, ShownLoan }
import ./parts { Tag }

// A view that has one of these also draws a DoubtQuestion for it. `on.answer` is sent as soon as
// the teacher has agreed, and `on.returned` once the loans have ended, with how many they were.
pub helper return_flow(on.answer, on.returned: Int) {
  // This mustn't follow later reports, since the server takes the teacher to have read it.
  pub var doubtful: List<Return>? = none

  // `question` and `accept` are the wording for when no calculator is in doubt.
  pub fn ask(returns: List<Return>, question: Str, accept: Str) {
    if returns.any(is_in_doubt) {
      @doubtful = returns
    } else if await dialog.confirm(question, accept: accept) {
      await take_back(returns.map(it => it.loan))
    }
  }

  pub fn cancel() { @doubtful = none }

  pub fn take_back(chosen: List<ShownLoan>) {
    @doubtful = none
    on.answer()

    // allow(unchecked-edit): these are the loans that the question named, with their doubts.
    await Server.loans.end(Seen.of(chosen), :returned)
    await on.returned(chosen.size)
  }
}

fn is_in_doubt(asked: Return) -> Bool { not asked.doubters.is_empty() }

pub view DoubtQuestion(flow: return_flow) {
  if flow.doubtful is some(returns) {
    <DoubtDialog
      returns={returns}
      on.choose={await flow.take_back(value)}
      on.close={flow.cancel()}
    />
  }
}

view DoubtDialog(returns: List<Return>, on.choose: List<ShownLoan>, on.close) {
  live doubted = returns.filter(is_in_doubt)
  live others = returns.filter(it => not is_in_doubt(it)).map(it => it.loan)

  <AlertDialog aria-label="Calculators in doubt" class="roomy" on.close={on.close()}>
    <h2>"{@doubted.size.with_noun("calculator is", "calculators are")} in doubt"</h2>
    <p class="muted">
      "Returning a calculator clears the reports of it. One that you leave out stays on loan."
    </p>
    <ul class="list doubts">
      for asked in @doubted key asked.loan.student_id {
        <li>
          <Tag number={asked.loan.number}/>
          <ul>
            // The borrower comes last, or "it" would seem to mean the number that she has reported.
            for student in asked.doubters.sorted_by(it => it.found != asked.loan.number) {
              <li>{report_by(student, asked.loan.number)}</li>
            }
          </ul>
        </li>
      }
    </ul>
    <footer>
      <button autofocus on.click={on.close()}>"Cancel"</button>
      <button on.click={on.choose(returns.map(it => it.loan))}>
        if @doubted is [only] {
          "I have #{only.loan.number} in my hand"
        } else {
          "I have these {@doubted.size} in my hand"
        }
        if not @others.is_empty() { " too" }
      </button>
      if not @others.is_empty() {
        <button class="primary" on.click={on.choose(@others)}>
          if @others.size == 1 {
            "Return only the other one"
          } else {
            "Return only the other {@others.size}"
          }
        </button>
      }
    </footer>
  </AlertDialog>
}

fn report_by(student: Borrower, number: Int) -> Text {
  what = match student.found {
    some(found) => if found == number { "it" } else { "#{found}" }
    none => "having none"
  }

  "{student.name} ({student.class}) has reported {what}."
}
