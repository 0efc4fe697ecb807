// What the server saves. rules.stet has the rules that every change has to follow.
part rules

import server/members
import server/private_rows { Private }
import server/saved_state
import server/store { InMemory, Table }
import ../share/limits { Number }
import ./facts
import ./names
import ./roles { Role }
import ./rows {
  Account, CheckDay, Class, Entry, EntryIndexes, Loan, LoanIndexes, Loss, LossIndexes, Report,
  ReportIndexes, Student, StudentIndexes,
}

pub type State {
  pub accounts: Table<Text, Account> = Table(),  // by user id
  pub classes: Table<Text, Class> = Table(),
  pub students: Table<Text, Private<Student>, InMemory, StudentIndexes> = Table(),

  // These are kept under the student's id, so she has at most one loan and one report.
  pub loans: Table<Text, Private<Loan>, InMemory, LoanIndexes> = Table(),
  pub history: Table<(Text, Text), Private<Entry>, InMemory, EntryIndexes> = Table(),
  pub reports: Table<Text, Private<Report>, InMemory, ReportIndexes> = Table(),

  pub check_day: CheckDay? = none,  // The latest, which all of the reports belong to.

  pub missing: Table<Number, Private<Loss>, InMemory, LossIndexes> = Table(),
  // It's false until upgrade.stet has added the earlier losses.
  pub has_missing_list: Bool = false,
}

pub State is store.Tables

pub const database = saved_state.Database<State>.new()

// Users sign in with an email address that they've shown is theirs. Their session is in a cookie.
pub const store_options: saved_state.Options = saved_state.Options {
  members: members.Options {
    token_transport: :cookie,
    names: :confirmed_emails,
    // This lets one department head remove another who has left.
    top_role: Role.head.rank(),
  },
}

pub State is saved_state.Stored {
  keeps_members = true
  keeps_jobs = true
  staff_role = Role.teacher.rank()  // The lowest rank for an export that takes `Staff`.

  // This runs after every change. If a rule is broken, nothing is saved.
  fn rules(before: State, after: State, edit tx: saved_state.Tx) {
    // A new table won't compile until it's listed here, as a reminder to give it a rule.
    State {
      accounts: _,
      classes: _,
      students: _,
      loans: _,
      history: _,
      reports,
      check_day,
      missing,
      has_missing_list,
    } = after

    is_teacher = tx.role >= Role.teacher.rank()

    tx.guard_rule(
      "only a teacher can change someone else's account",
      is_teacher or after.accounts.all_changes(before.accounts, (id, _, _) => id == tx.user_id),
    )

    // A student's address decides whose loans she sees.
    tx.guard_rule("an account keeps its email address", addresses_are_kept(before, after))

    kept_lists = tx.keeps_rule(
      "only teachers change the lists",
      is_teacher or lists_are_untouched(before, after),
    )
    proved require kept_lists

    // The list is started once, by the server itself.
    is_upgrade = tx.user_id == "" and has_missing_list and not before.has_missing_list
    tx.guard_rule(
      "the missing list is started only once",
      is_upgrade or has_missing_list == before.has_missing_list,
    )

    kept_missing = tx.keeps_rule(
      "only teachers change the missing list",
      is_teacher or is_upgrade or missing.all_changes(before.missing, (_, _, _) => false),
    )
    proved require kept_missing

    only_own_report = reports.all_changes(before.reports, (id, _, _) => {
      before.student_id_of(tx.user_id) == id and check_day?.is_open == true
    })

    kept_reports = tx.keeps_rule(
      "a student changes only her own report, during a check",
      is_teacher or only_own_report,
    )
    proved require kept_reports

    tx.guard_rule(
      "calculators are reassigned only in whole circles or chains",
      only_whole_mixups(before, after),
    )
    tx.guard_rule("every change to a loan is in the history", loans_are_recorded(before, after))
    tx.guard_rule("a line of history says what happened", new_lines_are_true(before, after))
    tx.guard_rule("the history isn't rewritten", history_is_kept(before, after))
    tx.guard_rule("no calculator drops out of sight", none_drops_out_of_sight(before, after))
    tx.guard_rule(
      "the missing list says who lost what",
      is_upgrade or losses_are_true(before, after, tx.now),
    )

    // These aren't invariants, since older data may have such twins.
    tx.guard_rule("no student is given a classmate's name", adds_no_twin_student(before, after))
    tx.guard_rule("no class is given another's name", adds_no_twin_class(before, after))
  }

  fn invariants(before: State, after: State, edit checks: saved_state.Checks) {
    checks.guard_rule("every student is in a class", students_have_classes(before, after))
    checks.guard_rule("every loan is a student's", loans_have_students(before, after))
    checks.guard_rule("every report is a student's", reports_have_students(before, after))
    checks.guard_rule("no calculator is both on loan and missing", none_is_both(before, after))
    checks.guard_rule("a last borrower is a student", losses_have_students(before, after))
  }
}

// Returns the id of the student whom this user signs in as, if any.
pub fn State.student_id_of(self, user_id: Str) -> Text? {
  // The rules and the code both call this, so only these claims would notice a mistake in it.
  claim if result is some(id) { facts.has_address_of(self, id, user_id) }
  claim if result is none {
    every id: Text { not facts.has_address_of(self, id, user_id) }
  }

  account = try @accounts.get(user_id)
  (id, _) = try @students.find(it => it.email, account.email)
  id
}
