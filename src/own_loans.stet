// All that a student is shown. None of it depends on any other student's rows.
import server/backend { User }
import ../share/limits { Number }
import ./access
import ./account
import ./rows { CheckDay, Entry }
import ./state { State }

pub data OwnLoan { number: Number, since: Moment }
pub data OwnReport { found: Number?, at: Moment, teacher: Text? }

pub data Enrollment {
  name: Text,
  class: Text,
  teacher: Text,
  room: Text,
  loan: OwnLoan?,
  check_day: CheckDay?,
  report: OwnReport?,
  history: List<Entry>,
}

pub type Standing = enrolled(Enrollment) | unlisted(email: Text)

export query show(user: User, db: State) -> Standing {
  viewer = access.own_rows(db, user)
  id = viewer.student_id else return :unlisted(account.of(db, user.id).email)
  class = viewer.class_of(db, id)
  :enrolled(Enrollment {
    name: viewer.student(db, id).name,
    class: class.name,
    teacher: class.teacher,
    room: class.room,
    loan: viewer.loan(db, id).map(it => OwnLoan { number: it.number, since: it.since }),
    check_day: db.check_day,
    report: viewer.report(db, id)
      .map(it => OwnReport { found: it.found, at: it.at, teacher: it.teacher }),
    history: viewer.history(db, id),
  })
}
