// The rows that the server saves, and their indexes. A Private row's owner is its student's id,
// except on the missing list.
import json { Json }
import server/private_rows { Private }
import server/store
import ../share/limits { Name, Number, Room }

// `email` is the confirmed address that they sign in with, in lower case.
pub data Account { name: Name, email: Text }

// `teacher` is a name to show, as the students would say it. It gives nobody any rights.
pub data Class { name: Name, teacher: Name, room: Room }

// A line on a class list. Whoever signs in with `email` is this student. If she has none, her
// teacher reports for her.
pub data Student { name: Name, email: Text?, class_id: Text }

pub data StudentIndexes { email: store.Index<Text>, class: store.Index<Text> }

pub StudentIndexes is store.Indexes<Text, Private<Student>> {
  fn add_keys(edit self, _id: Text, stored: Private<Student>) {
    student = copy stored.read_for_index(@class)
    @class.add(student.class_id)
    if student.email is some(email) { @email.add_unique(email) }
  }
}

pub data Loan { number: Number, since: Moment }

pub data LoanIndexes { number: store.Index<Int> }

pub LoanIndexes is store.Indexes<Text, Private<Loan>> {
  fn add_keys(edit self, _id: Text, stored: Private<Loan>) {
    number = stored.read_for_index(@number).number
    @number.add_unique(number)  // No calculator is on loan to two students.
  }
}

pub type Ending = returned | lost | mistake

// `passed_on` isn't an Ending, since it can only come of accepting a chain.
pub type LoanChange = lent | reassigned(instead_of: Number) | ended(Ending) | passed_on

// A line of a student's history. `teacher` is the name of whoever made the change.
pub data Entry { at: Moment, teacher: Text, number: Number, change: LoanChange }

pub Entry is Json  // Its student is sent all of it.

pub data EntryIndexes { number: store.Index<Int> }

pub EntryIndexes is store.Indexes<(Text, Text), Private<Entry>> {
  fn add_keys(edit self, _key: (Text, Text), stored: Private<Entry>) {
    number = stored.read_for_index(@number).number
    @number.add(number)
  }
}

// Checks are numbered from 1, by `id`.
pub data CheckDay { id: Int, title: Name, started: Moment, is_open: Bool }

pub CheckDay is Json  // Every student is sent all of it.

// What's in a student's bag. `found` is none if she has no calculator, and `teacher` is the name of
// whoever reported for her. Every change gets a new `revision`, even a change back.
pub data Report { found: Number?, at: Moment, teacher: Text?, revision: Text }

pub data ReportIndexes { found: store.Index<Int> }

pub ReportIndexes is store.Indexes<Text, Private<Report>> {
  fn add_keys(edit self, _id: Text, stored: Private<Report>) {
    report = copy stored.read_for_index(@found)
    if report.found is some(number) { @found.add(number) }
  }
}

// Why a calculator is on the missing list. `borrower_id` is none once its last borrower has been
// removed. One that's found and lost again gets a new `revision`.
pub data Loss { since: Moment, borrower_id: Text?, revision: Text }

// The owner of every Loss. It's no student's id, so not even the last borrower can open one.
pub const teachers_only = "teachers"

pub data LossIndexes { borrower: store.Index<Text> }

pub LossIndexes is store.Indexes<Number, Private<Loss>> {
  fn add_keys(edit self, _number: Number, stored: Private<Loss>) {
    loss = copy stored.read_for_index(@borrower)
    if loss.borrower_id is some(id) { @borrower.add(id) }
  }
}
