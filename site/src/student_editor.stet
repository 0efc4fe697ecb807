// The dialog that corrects a student's details, or moves her to another class.
import editing { Draft }
import widgets/dialog { Dialog }
import ../../src/borrowers { Borrower }
import ../../src/classes
import ../../src/students { Details }
import ./layout { Field }

pub view StudentEditor(student: Borrower, on.close) {
  live choices = Server.classes.list()
  var draft =
    Draft.of(Details { name: student.name, email: student.email, class_id: student.class_id })

  <Dialog aria-label="Edit this student" on.close={on.close()}>
    <form
      edits={edit @draft}
      key={student.id}
      on.submit={
        await Server.students.update(student.id, form)
        on.close()
      }
    >
      <h2>"Edit this student"</h2>
      <Field label="Name" value={edit @draft.name} required/>
      <Field label="Email that they sign in with" type="email" value={edit @draft.email}/>
      <label>
        "Class"
        <select value={edit @draft.class_id}>
          for class in @choices else [] { <option value={class.id}>{class.details.name}</option> }
        </select>
      </label>
      <footer>
        <button type="button" on.click={on.close()}>"Cancel"</button>
        <button class="primary">"Save"</button>
      </footer>
    </form>
  </Dialog>
}
