// The changes to a student's loans, or to a calculator's.
import locale
import ../../src/rows { Entry }

fn describe(entry: Entry) -> Text {
  number = entry.number
  match entry.change {
    :lent => "Borrowed #{number}"
    :reassigned(earlier) => "Kept #{number} in place of #{earlier}"
    :ended(:returned) => "Returned #{number}"
    :ended(:lost) => "#{number} was written off as lost"
    :ended(:mistake) => "#{number} had been listed by mistake"
    :passed_on => "#{number} was passed on"
  }
}

// `children` says whose loan it was, where that isn't plain.
pub view HistoryRow(entry: Entry, children: view()) {
  <li>
    <div>
      <span>{describe(entry)}</span>
      <small>"{locale.moment_date(entry.at)} · recorded by {entry.teacher}"</small>
    </div>
    children()
  </li>
}
