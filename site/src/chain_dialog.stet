// The question before a chain is accepted.
import calls { Seen }
import widgets/dialog { AlertDialog }
import widgets/toasts
import ../../src/borrowers { Borrower }
import ../../src/mixups { Acceptance }
import ../../src/settling

// A chain as it was when the teacher asked. This mustn't follow later changes, since the server
// takes her to have read it.
pub data ChainQuestion { students: List<Borrower>, acceptance: Acceptance }

pub fn accept(question: ChainQuestion) {
  // allow(unchecked-edit): this is the chain that the question spelled out.
  await Server.settling.accept_chain(Seen.of(question.acceptance))
  toasts.show("The chain was accepted.", kind: :success)
}

// `waiting_count` is for the whole check, since any of those students may have the calculator.
pub view ChainDialog(question: ChainQuestion, waiting_count: Int, on.accept, on.close) {
  live first = question.students[0]
  live last = question.students[question.students.size - 1]
  live is_last_missing = question.acceptance.is_last_missing

  <AlertDialog aria-label="Accept this chain?" class="roomy" on.close={on.close()}>
    <h2>"Accept this chain?"</h2>
    <ul class="outcomes">
      for student in question.students {
        <li>
          if student.found is some(number) {
            "{student.name} keeps #{number}."
          } else {
            "{student.name} is left with none."
          }
        </li>
      }
    </ul>
    if @first.issued is some(number) {
      <p><strong>"#{number} goes missing."</strong></p>
    } else {
      <p>"Nothing goes missing."</p>
    }
    if @last.found is some(number) {
      if @is_last_missing {
        <p><strong>"#{number} stops being missing."</strong></p>
      } else {
        <p class="alert warning">
          "#{number} is neither on loan nor missing, so it may be misread."
        </p>
      }
    }
    <p>
      if waiting_count == 0 {
        "The check isn't waiting for anyone."
      } else {
        "The check is still waiting for {waiting_count.with_noun("student", "students")}."
      }
    </p>
    <footer>
      <button autofocus on.click={on.close()}>"Cancel"</button>
      <button class="primary" on.click={on.accept()}>"Accept"</button>
    </footer>
  </AlertDialog>
}
