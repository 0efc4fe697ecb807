// The tests behind `State.rules` and `State.invariants`. Each compares the State before a change
// with the State after it.
part of state

// main.stet claims that only the rules reach this.
fn inside<T: Copy + Owned>(stored: Private<T>) -> T {
  stored.read(private_rows.read_as(stored.owner)) else panic("a row's owner can read it")
}

fn addresses_are_kept(before: State, after: State) -> Bool {
  after.accounts.all_changes(before.accounts, (_, earlier, later) => {
    earlier is none or later is none or earlier?.email == later?.email
  })
}

fn lists_are_untouched(before: State, after: State) -> Bool {
  after.classes.all_changes(before.classes, (_, _, _) => false)
    and after.students.all_changes(before.students, (_, _, _) => false)
    and after.loans.all_changes(before.loans, (_, _, _) => false)
    and after.history.all_changes(before.history, (_, _, _) => false)
    and after.check_day == before.check_day
}

// A student is in a mix-up if her loan goes straight from one number to another, or if she gives or
// takes a calculator with no return or Found in between. She then ends up with just what she alone
// had reported. Her old one goes to another student, or goes missing if nobody had reported it.
fn only_whole_mixups(before: State, after: State) -> Bool {
  after.loans.all_changes(before.loans, (id, _, _) => {
    (had, has) = (before.number_on_loan(id), after.number_on_loan(id))
    gives = had is some(given) and (has is not none or after.is_on_loan(given))
    takes = has is some(taken) and (before.is_on_loan(taken) or before.missing.has(taken))
    if had == has or not (gives or takes) { return true }

    report = before.reports.get(id) else return false
    if inside(report).found != has { return false }
    if has is some(kept) and before.reporters_of(kept) != 1 { return false }
    number = had else return true
    after.is_on_loan(number) or (after.missing.has(number) and before.reporters_of(number) == 0)
  })
}

fn State.reporters_of(self, number: Int) -> Int { @reports.count_by(it => it.found, number) }

fn loans_are_recorded(before: State, after: State) -> Bool {
  after.loans.all_changes(before.loans, (id, _, _) => {
    after.history.count_under(id) == before.history.count_under(id) + 1
  })
}

fn State.number_on_loan(self, student_id: Str) -> Number? {
  inside(try @loans.get(student_id)).number
}

fn State.is_on_loan(self, number: Int) -> Bool { @loans.count_by(it => it.number, number) > 0 }

// Each new line says just what this change did to its student's loan.
fn new_lines_are_true(before: State, after: State) -> Bool {
  after.history.all_changes(before.history, ((id, _), earlier, later) => {
    (none, some(line)) = (earlier, later) else return true
    Entry { number, change, .. } = inside(line)
    (had, has) = (before.number_on_loan(id), after.number_on_loan(id))
    line.owner == id and match change {
      :lent => had is none and has == number
      :reassigned(instead_of) => had == instead_of and has == number and had != has
      :ended(ending) => had == number
        and has is none
        and not after.is_on_loan(number)
        and after.missing.has(number) == (ending is :lost)
      :passed_on => had == number and has is none and after.is_on_loan(number)
    }
  })
}

fn history_is_kept(before: State, after: State) -> Bool {
  after.history.all_changes(before.history, ((id, _), earlier, later) => {
    earlier is none or (later is none and not after.students.has(id))
  })
}

// A calculator that was on loan or missing is still one or the other, unless this change records it
// as returned, as a wrong number or as found.
fn none_drops_out_of_sight(before: State, after: State) -> Bool {
  after.loans.all_changes(before.loans, (id, _, _) => {
    number = before.number_on_loan(id) else return true
    after.is_on_loan(number) or after.missing.has(number) or after.has_just_given_back(id)
  })
    and after.missing.all_changes(before.missing, (number, _, _) => {
      after.is_on_loan(number) or after.missing.has(number) or is_only_found(before, after, number)
    })
}

fn State.has_just_given_back(self, student_id: Str) -> Bool {
  @history.all().under(student_id).reversed().limit(1).values() is [latest]
    and inside(latest).change is :ended(:returned | :mistake)
}

// Found takes one calculator off the missing list, and does nothing else.
fn is_only_found(before: State, after: State, number: Number) -> Bool {
  lists_are_untouched(before, after)
    and after.reports.all_changes(before.reports, (_, _, _) => false)
    and after.missing.all_changes(before.missing, (other, _, _) => other == number)
}

// An entry begins as its borrower's loan ends, and after that it can only lose her name.
fn losses_are_true(before: State, after: State, now: Moment) -> Bool {
  after.missing.all_changes(before.missing, (number, earlier, later) => {
    loss = inside(later else return true)
    if earlier is some(stored) { return loss == Loss { ..inside(stored), borrower_id: none } }
    loss.since == now and loss.borrower_id is some(id) and before.number_on_loan(id) == number
  })
}

fn adds_no_twin_student(before: State, after: State) -> Bool {
  var keys_by_class = Map<Text, List<Text>>()  // so that a pasted list reads its class only once
  after.students.all_changes(before.students, (_, earlier, later) => {
    Student { name, class_id, .. } = inside(later else return true)
    was = earlier.map(stored => inside(stored))
    if was?.name == name and was?.class_id == class_id { return true }

    if not keys_by_class.has(class_id) { keys_by_class[class_id] = after.name_keys_in(class_id) }
    key = names.key(name)
    keys_by_class.get(class_id)?.count(other => other == key) == 1
  })
}

fn State.name_keys_in(self, class_id: Str) -> List<Text> {
  @students.all_with_key(it => it.class, class_id).values().map(it => names.key(inside(it).name))
}

fn adds_no_twin_class(before: State, after: State) -> Bool {
  after.classes.all_changes(before.classes, (_, earlier, later) => {
    class = later else return true
    earlier?.name == class.name
      or after.classes.all().values().count(it => names.key(it.name) == names.key(class.name)) == 1
  })
}

fn students_have_classes(before: State, after: State) -> Bool {
  State { classes, students, .. } = after
  students.all_new_values(before.students, it => inside(it).class_id, id => classes.has(id))
    and classes.all_changes(before.classes, (id, _, _) => {
      classes.has(id) or students.count_by(it => it.class, id) == 0
    })
}

fn loans_have_students(before: State, after: State) -> Bool {
  State { students, loans, .. } = after
  loans.all_changes(
    before.loans,
    (id, _, loan) => loan is none or (loan?.owner == id and students.has(id)),
  ) and students.all_changes(before.students, (id, _, _) => students.has(id) or not loans.has(id))
}

fn reports_have_students(before: State, after: State) -> Bool {
  State { students, reports, .. } = after
  reports.all_changes(
    before.reports,
    (id, _, report) => report is none or (report?.owner == id and students.has(id)),
  ) and students.all_changes(before.students, (id, _, _) => students.has(id) or not reports.has(id))
}

fn none_is_both(before: State, after: State) -> Bool {
  State { loans, missing, .. } = after
  loans.all_new_values(before.loans, it => inside(it).number, number => not missing.has(number))
    and missing.all_changes(before.missing, (number, _, loss) => {
      loss is none or not after.is_on_loan(number)
    })
}

fn losses_have_students(before: State, after: State) -> Bool {
  State { students, missing, .. } = after
  missing.all_changes(before.missing, (_, _, later) => {
    stored = later else return true
    id = inside(stored).borrower_id
    stored.owner == rows.teachers_only
      and (id is none or (id is some(known) and students.has(known)))
  })
    and students.all_changes(before.students, (id, _, _) => {
      students.has(id) or missing.count_by(it => it.borrower, id) == 0
    })
}
