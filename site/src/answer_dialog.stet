// Lets a teacher report for a student. A screen draws one AnswerDialog for all of its buttons,
// since an answer often removes the card that its button is on.
import router
import widgets/dialog { Dialog }
import ../../share/limits { Number }
import ../../src/borrowers { Borrower }
import ../../src/reports
import ./layout { Field }

// Only her id is kept, since her loan may change while the dialog is open.
var asked_id: Text? = none

// Otherwise a dialog that was left by the Back button would open on the next screen that has one.
task close_on_leaving {
  restart on router.url

  @asked_id = none
}

pub view RecordButton(student: Borrower) {
  <button class="small" aria-label="Record for {student.name}" on.click={@asked_id = student.id}>
    "Record"
  </button>
}

pub view AnswerDialog(check_id: Int, students: [Borrower]) {
  if students.first_where(it => it.id == @asked_id) is some(student) {
    <AnswerForm key={student.id} check_id={check_id} student={student}/>
  }
}

view AnswerForm(check_id: Int, student: Borrower) {
  fn save(found: Number?) {
    await Server.reports.record(check_id, student.id, found)
    if @asked_id == student.id { @asked_id = none }
  }

  <Dialog aria-label="Record an answer" on.close={@asked_id = none}>
    <form data-never-store="" on.submit={await save(form)}>
      <h2>"Which calculator does {student.name} have?"</h2>
      <Field
        label="Number on the calculator"
        name="found"
        type="number"
        autocomplete="off"
        required
        autofocus
      />
      <div class="row">
        if student.issued is some(own) {
          <button type="button" on.click={await save(own)}>"Their own, #{own}"</button>
        }
        <button type="button" on.click={await save(none)}>"They have none"</button>
      </div>
      <footer>
        <button type="button" on.click={@asked_id = none}>"Cancel"</button>
        <button class="primary">"Save"</button>
      </footer>
    </form>
  </Dialog>
}
