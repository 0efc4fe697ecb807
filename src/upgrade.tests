// test/old_losses.py starts the built server on a folder that the earlier program saved.
import ./rows { Entry, LoanChange }

// A line of history. Its time is in hours, and needn't rise, since a clock can go back.
data Line { student_id: Text, number: Number, change: LoanChange, hour: Int }

fn saved_earlier(lines: [Line]) -> State {
  var db = State {}
  for at, line in lines {
    Line { student_id, number, change, hour } = line
    entry = Entry { at: Moment.epoch() + 1h * hour, teacher: "Ms. Rivera", number, change }
    db.history.put((student_id, at.zero_pad(6)), Private(student_id, entry))
  }

  db
}

// Returns each entry's number, last borrower and date.
fn listed(db: State) -> List<(Number, Text?, Moment)> {
  db.missing.all().to_list().map(((number, stored)) => {
    loss = stored.read(private_rows.read_as(rows.teachers_only)) else panic("it's the teachers'")
    (number, loss.borrower_id, loss.since)
  })
}

type Few = Int where 1 <= it <= 3

test "the list starts with just the numbers whose latest line is a loss" (
  drawn: List<(Few, Few, Few, Few)>,
) {
  changes: List<LoanChange> = [:lent, :ended(:lost), :ended(:returned)]
  lines = drawn.map(((who, number, kind, hour)) => {
    Line { student_id: "student {who}", number, change: changes[kind - 1], hour }
  })

  var db = saved_earlier(lines), expected = List<(Number, Text?, Moment)>()
  for number in 1..=3 {
    if lines.last_where(it => it.number == number) is some(line) and line.change is :ended(:lost) {
      expected.push((number, line.student_id, Moment.epoch() + 1h * line.hour))
    }
  }

  list_earlier_losses(edit db)
  expect listed(db) == expected
}

test "a calculator that has been found isn't listed again at the next start" {
  var db = saved_earlier([Line { student_id: "cy", number: 13, change: :ended(:lost), hour: 1 }])
  list_earlier_losses(edit db)
  expect db.missing.has(13)
  db.missing.remove(13)
  list_earlier_losses(edit db)
  expect listed(db).is_empty()
}
