// A student's only screen: her loan, the check and her history.
import icons { Icon }
import locale
import widgets/relative_time { RelativeTime }
import ../../src/own_loans { Enrollment, OwnLoan, OwnReport, Standing }
import ../../src/reports
import ../../src/rows { CheckDay }
import ./history_list { HistoryRow }
import ./keypad { Keypad }
import ./parts { Tag, whereabouts }

pub view StudentHome(standing: Standing) {
  <title>"Your calculator"</title>
  match standing {
    :enrolled(me) => <Enrolled me={me}/>
    :unlisted(email) => <div class="empty">
      <Icon name={icons.calculator}/>
      <h1>"You aren't on a class list yet"</h1>
      <p>
        "Ask your teacher to add "
        <strong>{email}</strong>
        ". Your calculator will then show up here."
      </p>
      <p>"If you're a teacher, ask your department head to give you that role."</p>
    </div>
  }
}

view Enrolled(me: Enrollment) {
  <div class="centered stack">
    <hgroup>
      <h1>{me.name}</h1>
      <p>"{me.class} · {whereabouts(me.teacher, me.room)}"</p>
    </hgroup>
    <div class="columns">
      if me.check_day is some(day) and (day.is_open or me.report is not none) {
        <Check key={day.id} day={day} loan={me.loan} report={me.report}/>
      }
      <div class="stack">
        <LoanCard loan={me.loan}/>
        if not me.history.is_empty() {
          <section class="card stack">
            <h2>"Your history"</h2>
            <ul class="list history">
              for i, entry in me.history key i { <HistoryRow entry={entry}/> }
            </ul>
          </section>
        }
      </div>
    </div>
  </div>
}

view LoanCard(loan: OwnLoan?) {
  <section class="card stack own-loan">
    <h2>"On loan to you"</h2>
    if loan is some(current) {
      <p class="huge"><Tag number={current.number}/></p>
      <p class="muted">"Yours since {locale.moment_date(current.since)}"</p>
    } else {
      <p class="muted">"You have no calculator on loan."</p>
    }
  </section>
}

view Check(day: CheckDay, loan: OwnLoan?, report: OwnReport?) {
  var is_changing = false

  <section class="card stack">
    <p>
      <span class="badge" class.primary={day.is_open}>
        {day.title} if not day.is_open { " (closed)" }
      </span>
    </p>
    if report is some(sent) and not (@is_changing and day.is_open) {
      <Outcome issued={loan?.number} report={sent}/>
      if day.is_open {
        <p><button on.click={@is_changing = true}>"Change my answer"</button></p>
      }
    } else {
      <hgroup>
        <h2>"Which calculator is in your bag?"</h2>
        <p>"Take it out and read its number, even if you're sure that it's yours."</p>
      </hgroup>
      <Keypad
        on.report={
          await Server.reports.send(day.id, value)
          @is_changing = false
        }
      />
      if report is not none {
        <button class="ghost" on.click={@is_changing = false}>"Keep my answer"</button>
      }
    }
  </section>
}

view Outcome(issued: Int?, report: OwnReport) {
  live is_fine = report.found == issued

  <div class="outcome" class.fine={@is_fine} role="status">
    <Icon name={if @is_fine { icons.circle_check } else { icons.shuffle }}/>
    match (report.found, @is_fine) {
      (some(found), true) => { <h2>"#{found} is yours"</h2> <p>"You're all set."</p> }
      (some(found), false) => {
        <h2>"You have #{found}, which isn't on loan to you"</h2>
        <p>
          "That happens a lot. Hold on to it, and your teacher will tell you whether to swap it or keep it."
        </p>
      }
      (none, true) => { <h2>"You have no calculator"</h2> <p>"You're all set."</p> }
      (none, false) => {
        <h2>"You have no calculator"</h2> <p>
          "Your teacher will see whether someone else has yours."
        </p>
      }
    }
  </div>
  <p class="muted">
    if report.teacher is some(teacher) { "Recorded by {teacher} " } else { "Sent " }
    <RelativeTime at={report.at} is_past={true}/>
  </p>
}
