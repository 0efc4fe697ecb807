// A table of students and their calculators, for one class or for the whole department.
import icons { Icon }
import extra/data_table { Column, DataTable, FilterOption, Query, column }
import widgets/toasts
import ../../src/borrowers { Borrower, Status }
import ../../src/loans { Tick }
import ./parts { Tag }
import ./printed_filters { PrintedFilters }
import ./returning { DoubtQuestion, return_flow }
import ./status { StatusLabel }
import ./tag_search { tag_search }

pub view LoanTable(students: List<Borrower>, is_one_class: Bool, empty: Str) {
  var query = Query {}
  live search = tag_search(students, @query)
  live columns: List<Column> = [
    column("student.name", "Student"),
    column("student.class", "Class", filter: not is_one_class, hidden: is_one_class),
    column("student.teacher", "Teacher", hidden: is_one_class, cell_class: "wide-only"),
    column("student.email", "Email", hidden: not is_one_class, cell_class: "wide-only"),
    column("student.issued", "On loan", also_shows: @search.also_shows),
    column("student.found", "In their bag"),
    column("student.status", "Latest check", options: Status.all.map(it => FilterOption {
      value: it.name,
      label: status.label(it),
    })),
  ]
  live table = data_table.table(
    @search.rows,
    row => row.student.id,
    @columns,
    @query,
    default_sort: "student.name",
    selectable: true,
    on.query: @query = value,
  )
  live flow = return_flow(
    on.answer: @table.clear_selection(),
    on.returned: toasts.show("{counted(value)} returned.", kind: :success),
  )

  // A tick may be long out of date, or be on a row with no loan. So the server checks the ticks
  // before any question is asked.
  fn mark_returned() {
    ticks = @table.rows_when_selected()
      .map(row => Tick { student_id: row.student.id, number: row.student.issued })
    returns = await Server.loans.ticked(ticks) catch refusal {
      // A tick keeps its row as it was, so only a new one takes in a new loan.
      if refusal.kind is :invalid { @table.clear_selection() }
      fail refusal
    }

    if returns.is_empty() {
      return toasts.show("None of those students has a calculator on loan.")
    }

    await @flow.ask(returns, "Mark {counted(returns.size)} as returned?", "Yes, returned")
  }

  <PrintedFilters table={@table}/>
  <DataTable table={@table} label="Loans" empty={empty}>
    view cell(row, field) {
      student = row.student
      match field {
        "student.name" => <a class="row-link" href="/students/{student.id}">{student.name}</a>
        "student.issued" => if student.issued is some(number) {
          <Tag number={number}/>
        } else {
          <LendField student={student}/>
        }
        "student.found" => if student.found is some(number) {
          if student.status is :has_own {
            <span class="muted">"#{number}"</span>
          } else {
            <Tag number={number}/>
          }
        }
        "student.status" => <StatusLabel status={student.status}/>
        else => "{@table.cell_text(row, field)}"
      }
    }
    view buttons() {
      if @table.selected.size > 0 {
        <button on.click={await mark_returned()}>"Mark as returned"</button>
      }
    }
  </DataTable>
  <DoubtQuestion flow={@flow}/>
}

fn counted(calculators: Int) -> Text { calculators.with_noun("calculator", "calculators") }

// With this a teacher can go down the list as she hands out calculators.
view LendField(student: Borrower) {
  <form class="lend" on.submit={await Server.loans.lend(student.id, form)}>
    <input
      name="number"
      aria-label="Lend to {student.name}"
      placeholder="Lend #"
      inputmode="numeric"
      autocomplete="off"
      required
    />
    <button class="icon small" aria-label="Save the loan to {student.name}">
      <Icon name={icons.check}/>
    </button>
  </form>
}
