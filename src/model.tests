// A plain model of a check day, written from NOTES.md. It shares no code with the server.
import ./rows { Ending, LoanChange }

// With so few students and numbers, two steps often concern the same one.
pub type Who = ann | bo | cy | di
pub type Tag = Int where 1 <= it <= 4

// `accept`, `accept_chain` and `hand_back` are about the mix-up that the teacher last looked at.
// For a return or Found, she has been shown the doubts and the missing list that there were then,
// and for `accept_all`, the circles.
pub type Step =
  | record(Who, Tag?)
  | bo_reports(Tag?)
  | accept
  | accept_all
  | accept_chain
  | hand_back
  | mark_found(Tag)
  | lend(Who, Tag)
  | end(Who, Tag, Ending)
  | start_check
  | set_open(Bool)

// What a teacher can see of one student. The newest of her history comes first. `lost` has the
// missing calculators that she was the last to borrow.
pub data Row {
  loan: Int?,
  found: Int?,
  is_late: Bool,
  history: List<(Int, LoanChange)>,
  lost: List<Int>,
}

data Student {
  loan: Int? = none,
  found: Int? = none,
  has_reported: Bool = false,
  report_changes: Int = 0,
}

// A calculator, and a report that puts it in doubt.
data Doubt { number: Int, who: Who, found: Int? }

// `when` is how long the history was, which tells two losses of one calculator apart.
data Loss { number: Int, who: Who, when: Int }

pub type Model {
  students: List<Student> = List.filled(4, Student {}),
  history: List<(Who, Int, LoanChange)> = [],
  missing: List<Loss> = [],
  is_open: Bool = true,
  shows_latest_check: Bool = true,
  seen: List<(Who, Student)> = [],
  seen_circles: List<List<(Who, Student)>> = [],
  seen_doubts: List<Doubt> = [],
  seen_history_size: Int = 0,
  seen_entries: List<(Loss, List<Who>)> = [],
}

pub fn Model.new() -> Model { Model {} }

pub fn Model.rows(self) -> List<Row> {
  Who.all.map(who => {
    Student { loan, found, has_reported, .. } = @students[Int(who)]
    history = @history.filter(line => line.0 == who).map(line => (line.1, line.2)).reversed()
    lost = @missing.filter(it => it.who == who).map(it => it.number).sorted()
    Row { loan, found, is_late: loan is not none and not has_reported, history, lost }
  })
}

// Everyone's screen is brought up to date, and the teacher looks at these students' mix-up.
pub fn Model.look_at(edit self, mixup: [Who]) {
  @shows_latest_check = true
  @seen = mixup.map(who => (who, @students[Int(who)]))
  @seen_circles = @circles()
  @seen_doubts = @doubts()
  @seen_history_size = @history.size
  @seen_entries = @entries()
}

// Takes the step, or returns false if it has to be refused.
pub fn Model.apply(edit self, step: Step) -> Bool {
  if not @allows(step) { return false }
  match step {
    :record(who, found) => @report(who, found)
    :bo_reports(found) => @report(:bo, found)
    :accept => @reassign(copy @seen)
    :accept_all => for circle in copy @seen_circles {
      if @is_circle(circle) { @reassign(circle) }
    }
    :accept_chain => for at, (who, student) in copy @seen {
      @students[Int(who)].loan = student.found
      @history.push(match (student.loan, student.found) {
        (some(had), some(has)) => (who, has, :reassigned(had))
        (none, some(has)) => (who, has, :lent)
        (some(had), none) => (who, had, if at == 0 { :ended(:lost) } else { :passed_on })
        (none, none) => panic("she isn't in a chain")
      })

      @missing.retain(it => it.number != student.found)
      if at == 0 and student.loan is some(number) { @lose(who, number) }
    }
    :mark_found(number) => @missing.retain(it => it.number != number)
    :hand_back => {
      is_circle = @is_circle(@seen)
      for at, (who, student) in copy @seen {
        @report(who, if at == 0 and not is_circle { none } else { student.loan })
      }
    }
    :lend(who, number) => {
      @history.push((who, number, :lent))
      edit student = @students[Int(who)]
      student.loan = number
      if student.found is none { student.clear_report() }
    }
    :end(who, number, ending) => {
      @history.push((who, number, :ended(ending)))
      @students[Int(who)].loan = none
      if ending is :lost { @lose(who, number) }
      for edit student in @students {
        if student.found == number and ending is not :mistake { student.clear_report() }
      }
    }
    :start_check => {
      for edit student in @students { student.clear_report() }
      @is_open = true
      @shows_latest_check = false
    }
    :set_open(is_open) => @is_open = is_open
  }

  true
}

pub fn Model.allows(self, step: Step) -> Bool {
  match step {
    :record(_, _) | :start_check | :set_open(_) => @shows_latest_check
    :bo_reports(_) => @shows_latest_check and @is_open
    :accept => @is_circle(@seen)
    :accept_all => true
    :accept_chain => @sees_chain_to_accept()
    :mark_found(number) => @entries().any(it => it.0.number == number and @seen_entries.has(it))
    :hand_back => @is_circle(@seen) or @sees_empty_handed_chain()
    :lend(who, number) => @students[Int(who)].loan is none
      and @students.all(it => it.loan != number)
      and not @is_missing(number)
    :end(who, number, ending) => {
      student = @students[Int(who)]
      another_has_it = @reporters(number) > Int(student.found == number)
      student.loan == number and match ending {
        :returned => @doubts().all(doubt => doubt.number != number or @seen_doubts.has(doubt))
        :lost => not another_has_it
        :mistake => true
      }
    }
  }
}

// A student who has reported anything but her own puts both calculators in doubt.
fn Model.doubts(self) -> List<Doubt> {
  Who.all.flat_map(who => {
    Student { loan, found, has_reported, .. } = @students[Int(who)]
    numbers: List<Int?> = if has_reported and found != loan { [loan, found] } else { [] }
    numbers.filter_map(number => some(Doubt { number: try number, who, found }))
  })
}

fn Model.is_missing(self, number: Int?) -> Bool { @missing.any(it => it.number == number) }

fn Model.lose(edit self, who: Who, number: Int) {
  @missing.push(Loss { number, who, when: @history.size })
}

// Returns the missing list, with those who have reported each calculator.
fn Model.entries(self) -> List<(Loss, List<Who>)> {
  @missing.map(loss => (loss, Who.all.filter(who => @students[Int(who)].found == loss.number)))
}

fn Model.reporters(self, number: Int?) -> Int {
  @students.count(student => number is not none and student.found == number)
}

// Returns the first and the last student of a seen mix-up, if its handovers are as they were.
fn Model.unchanged_ends(self, mixup: [(Who, Student)]) -> (Student, Student)? {
  for at, (who, student) in mixup {
    if @students[Int(who)] != student or (at > 0 and @reporters(student.loan) != 1) { return none }
  }

  ((try mixup.first()).1, (try mixup.last()).1)
}

fn Model.is_circle(self, mixup: [(Who, Student)]) -> Bool {
  (first, last) = @unchanged_ends(mixup) else return false
  last.found == first.loan and @reporters(first.loan) == 1
}

// From each student, this follows the reports through those who come after her in `Who`.
fn Model.circles(self) -> List<List<(Who, Student)>> {
  Who.all.filter_map(first => {
    var trail: List<(Who, Student)> = [(first, @students[Int(first)])]
    for _ in Who.all {
      found = try (try trail.last()).1.found
      next = try Who.all[Int(first) + 1..].first_where(who => @students[Int(who)].loan == found)
      trail.push((next, @students[Int(next)]))
      if @is_circle(trail) { return some(trail) }
    }

    none
  })
}

fn Model.reassign(edit self, circle: [(Who, Student)]) {
  for (who, student) in circle {
    (some(had), some(has)) = (student.loan, student.found) else panic("a circle has no gaps")
    @students[Int(who)].loan = has
    @history.push((who, has, :reassigned(had)))
  }
}

fn Model.sees_empty_handed_chain(self) -> Bool {
  (first, last) = @unchanged_ends(@seen) else return false
  last.has_reported and last.found is none and @reporters(first.loan) != 1
}

fn Model.sees_chain_to_accept(self) -> Bool {
  (first, last) = @unchanged_ends(@seen) else return false
  has_new_loan = @history[@seen_history_size..].any(line => @seen.any(it => it.0 == line.0))
  has_stray = @reporters(last.found) == 1 and @students.all(it => it.loan != last.found)
  was_missing = @seen_entries.any(it => it.0.number == last.found)
  not has_new_loan
    and @reporters(first.loan) == 0
    and (has_stray or (last.has_reported and last.found is none))
    and @is_missing(last.found) == was_missing
}

fn Model.report(edit self, who: Who, found: Int?) {
  edit student = @students[Int(who)]
  if student.has_reported and student.found == found { return }
  student.found = found
  student.has_reported = true
  student.report_changes += 1
}

fn Student.clear_report(edit self) {
  @found = none
  @has_reported = false
}
