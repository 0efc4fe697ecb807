// The dialogs that add a class and edit one.
import editing { Draft }
import router
import widgets/dialog { Dialog }
import ../../src/classes { Details, ListedClass }
import ./layout { Field }

pub view NewClassDialog(on.close) {
  var draft = Draft<Details>.blank()

  <Dialog aria-label="New class" on.close={on.close()}>
    <form
      edits={edit @draft}
      key={1}
      on.submit={
        id = await Server.classes.add(form)
        router.push("/classes/{id}")
      }
    >
      <h2>"New class"</h2>
      <ClassFields draft={edit @draft}/>
      <footer>
        <button type="button" on.click={on.close()}>"Cancel"</button>
        <button class="primary">"Add class"</button>
      </footer>
    </form>
  </Dialog>
}

pub view ClassEditor(listed: ListedClass, on.close) {
  var draft = Draft.of(listed.details)

  <Dialog aria-label="Edit this class" on.close={on.close()}>
    <form
      edits={edit @draft}
      key={listed.id}
      on.submit={
        await Server.classes.update(listed.id, form)
        on.close()
      }
    >
      <h2>"Edit this class"</h2>
      <ClassFields draft={edit @draft}/>
      <footer>
        <button type="button" on.click={on.close()}>"Cancel"</button>
        <button class="primary">"Save"</button>
      </footer>
    </form>
  </Dialog>
}

view ClassFields(edit draft: Draft<Details>) {
  <Field label="Class name" value={edit @draft.name} placeholder="Algebra 1, period 2" required/>
  <Field label="Teacher" value={edit @draft.teacher} placeholder="Ms. Rivera" required/>
  <Field label="Room (optional)" value={edit @draft.room} placeholder="114"/>
}
