// Looks up a calculator by its number.
import locale
import ../../src/lookup { Calculator }
import ./handovers { Who }
import ./history_list { HistoryRow }
import ./layout { Shell }

view LookupScreen(edit number: Text = "") at "/whose" in Shell {
  live found = await Server.lookup.find(@number)

  <title>"Whose calculator is this?"</title>
  <div class="centered stack">
    <hgroup>
      <h1>"Whose calculator is this?"</h1>
      <p>"Found one under a desk? Type the number that's on it."</p>
    </hgroup>
    <input
      class="display lookup"
      aria-label="Calculator number"
      value={edit @number}
      inputmode="numeric"
      autocomplete="off"
      placeholder="#"
      autofocus
    />
    if @found is some(calculator) {
      <Answer calculator={calculator}/>
    } else if not @number.is_blank() {
      <p class="muted">"A calculator's number is from 1 to 999999."</p>
    }
  </div>
}

view Answer(calculator: Calculator) {
  if calculator.missing_since is some(since) {
    <div class="alert warning">
      <p>
        "#{calculator.number} has been missing since {locale.moment_date(since)}. If you have it, mark it Found on "
        <a href="/missing">"the missing list"</a>
        "."
      </p>
    </div>
  }
  <div class="columns">
    <div class="card stack owner">
      <h2>"#{calculator.number} is on loan to"</h2>
      if calculator.owner is some(owner) {
        <Who student={owner}/>
      } else {
        <p class="muted">"Nobody"</p>
      }
    </div>
    <div class="card stack holders">
      <h2>"In the latest check, it was reported by"</h2>
      if calculator.holders.is_empty() { <p class="muted">"Nobody"</p> }
      for holder in calculator.holders { <Who student={holder}/> }
    </div>
  </div>
  if not calculator.history.is_empty() {
    <h2>"Its history"</h2>
    <ul class="list history">
      for i, past in calculator.history key i {
        <HistoryRow entry={past.entry}>
          <a href="/students/{past.student.id}">{past.student.name}</a>
        </HistoryRow>
      }
    </ul>
  }
}
