// One student, as a teacher sees her.
import calls
import router
import widgets/dialog
import ../../src/borrowers { Borrower }
import ../../src/loans { Ending, ShownLoan }
import ../../src/rows { CheckDay }
import ../../src/students { Snapshot }
import ./answer_dialog { AnswerDialog, RecordButton }
import ./history_list { HistoryRow }
import ./layout { Field, Shell }
import ./parts { Tag, whereabouts }
import ./returning { DoubtQuestion, return_flow }
import ./status { StatusLabel }
import ./student_editor { StudentEditor }

view StudentScreen(id: Text) at "/students/{id}" in Shell {
  live file = await Server.students.one(id)

  <title>{@file.student.name}</title>
  <Heading student={@file.student} snapshot={@file.snapshot}/>
  <div class="tiles large">
    <LoanCard student={@file.student}/>
    if @file.check_day is some(day) { <ReportCard student={@file.student} day={day}/> }
  </div>
  <section>
    <h2>"History"</h2>
    if @file.history.is_empty() {
      <p class="muted">"They haven't borrowed a calculator yet."</p>
    }
    <ul class="list history">
      for i, entry in @file.history key i { <HistoryRow entry={entry}/> }
    </ul>
  </section>
}

view Heading(student: Borrower, snapshot: Snapshot) {
  live decision = calls.deciding_on(snapshot)
  var is_editing = false

  fn remove() {
    detail = "Their history goes too. This can't be undone."
    if await dialog.confirm(
      "Remove {student.name}?",
      detail,
      accept: "Remove",
      is_destructive: true,
    ) {
      await Server.students.remove(@decision.seen)
      router.replace("/classes/{student.class_id}")
    }
  }

  <header>
    <hgroup>
      <h1>{student.name}</h1>
      <p>
        <a href="/classes/{student.class_id}">{student.class}</a>
        " · {whereabouts(student.teacher, student.room)} · {student.email else "No email"}"
      </p>
    </hgroup>
    <div class="row">
      <button class="ghost" on.click={await remove()}>"Remove student"</button>
      <button on.click={@is_editing = true}>"Edit student"</button>
    </div>
  </header>
  if @is_editing {
    <StudentEditor student={student} on.close={@is_editing = false}/>
  }
}

view LoanCard(student: Borrower) {
  <div class="card stack">
    <h2>"On loan"</h2>
    if student.issued is some(number) {
      <p class="huge"><Tag number={number}/></p>
      <EndButtons loan={ShownLoan { student_id: student.id, number }}/>
    } else {
      <form on.submit={await Server.loans.lend(student.id, form)}>
        <Field label="Calculator to lend" name="number" type="number" autocomplete="off" required/>
        <button class="primary">"Lend"</button>
      </form>
    }
  </div>
}

view EndButtons(loan: ShownLoan) {
  live decision = calls.deciding_on([loan].list())
  live flow = return_flow()  // There's no message afterward, since her history shows the return.

  // There are no ticks to check, so this asks only for the doubts. If the loan has changed, the
  // return itself is refused.
  fn mark_returned() {
    shown = [loan].list()
    returns = await Server.loans.with_doubts(shown)
    await @flow.ask(returns, "Do you have #{shown[0].number} back?", "End the loan")
  }

  fn end(ending: Ending, question: Str) {
    if await dialog.confirm(question, accept: "End the loan") {
      await Server.loans.end(@decision.seen, ending)
    }
  }

  <div class="row">
    <button class="small" on.click={await mark_returned()}>"Returned"</button>
    <button class="small" on.click={await end(:lost, "Write off #{loan.number} as lost?")}>
      "Lost"
    </button>
    <button class="small" on.click={await end(:mistake, "Was #{loan.number} listed by mistake?")}>
      "Wrong number"
    </button>
  </div>
  <DoubtQuestion flow={@flow}/>
}

view ReportCard(student: Borrower, day: CheckDay) {
  <div class="card stack">
    <h2>"In their bag ({day.title})"</h2>
    <p class="huge">
      if student.found is some(number) {
        <Tag number={number}/>
      } else {
        <span class="muted">"–"</span>
      }
    </p>
    <div class="row"><RecordButton student={student}/><StatusLabel status={student.status}/></div>
    <AnswerDialog check_id={day.id} students={[student]}/>
  </div>
}
