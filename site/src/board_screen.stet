// The check as a teacher follows it: how far it has got, and what has to be untangled.
import widgets/tabs
import ../../src/board { Board }
import ../../src/borrowers { Borrower }
import ../../src/missing { MissingCalculator }
import ./answer_dialog { AnswerDialog }
import ./chain_card { ChainCard }
import ./check_header { CheckHeader, FirstSteps }
import ./circle_card { CircleCard }
import ./conflict_card { ConflictCard }
import ./layout { Shell }
import ./parts { by_class, with_classes }
import ./progress { Progress }
import ./settle { AcceptAllQuestion, Question, QuestionDialog }
import ./waiting_list { WaitingList }

table Topic | title: Str {
  circles   | "Circles"
  chains    | "Chains"
  conflicts | "Conflicts"
  waiting   | "Waiting"
}

const all_classes = "All classes"

view BoardScreen(edit show: Topic = :circles, edit class: Text = "") at "/check" in Shell {
  live latest = await Server.board.show()

  <title>"Check day"</title>
  if @latest.check_day is some(day) {
    <CheckHeader day={day}/>
    <Findings latest={@latest} chosen_class={edit @class} topic={edit @show}/>
    <AnswerDialog check_id={day.id} students={@latest.students}/>
  } else {
    <FirstSteps student_count={@latest.students.size}/>
  }
}

view ClassFilter(students: [Borrower], class_id: Text, on.choose: Text) {
  <select aria-label="Class" class="class-filter" value={class_id} on.change={on.choose(value)}>
    <option value="">{all_classes}</option>
    for classmates in by_class(students) key classmates[0].class_id {
      <option value={classmates[0].class_id}>{classmates[0].class}</option>
    }
  </select>
}

fn is_shown(student: Borrower, class_id: Str) -> Bool {
  class_id == "" or student.class_id == class_id
}

// A mix-up is shown whole if any of its students is in the class.
fn involves(students: [Borrower], class_id: Str) -> Bool {
  students.any(student => is_shown(student, class_id))
}

fn concerns(entry: MissingCalculator, class_id: Str) -> Bool {
  class_id == ""
    or entry.last_borrower?.class_id == class_id
    or entry.holders.any(student => student.class_id == class_id)
}

view TurnedUp(entries: [MissingCalculator]) {
  <div class="alert success turned-up">
    <div>
      <strong>
        if entries.size == 1 {
          "A missing calculator has turned up"
        } else {
          "{entries.size} missing calculators have turned up"
        }
      </strong>
      for entry in entries {
        verb = if entry.holders.size == 1 { "has" } else { "have each reported" }
        <p>"{with_classes(entry.holders)} {verb} the missing #{entry.number}."</p>
      }
    </div>
  </div>
}

view Findings(latest: Board, edit chosen_class: Text, edit topic: Topic) {
  // A class that has been emptied or deleted would hide every mix-up, so all are shown instead.
  live class_id = latest.students.first_where(it => it.class_id == @chosen_class)?.class_id else ""
  live students = latest.students.filter(student => is_shown(student, @class_id))
  live class_name =
    latest.students.first_where(it => it.class_id == @class_id)?.class else all_classes
  live waiting = @students.filter(student => student.status is :waiting)
  live circles = latest.mixups.circles.filter(it => involves(it.students, @class_id))
  live chains = latest.mixups.chains.filter(it => involves(it.students, @class_id))
  live conflicts = latest.mixups.conflicts.filter(
    it => involves(it.students, @class_id) or it.owner?.class_id == @class_id
  )

  live turned_up = latest.turned_up.filter(entry => concerns(entry, @class_id))

  live waiting_in_all = latest.students.count(student => student.status is :waiting)
  var question: Question? = none

  fn ask_about_all() {
    @question = :all_circles(AcceptAllQuestion {
      circles: @circles.map(circle => circle.links),
      outsider_count: @circles.sum(
        circle => circle.students.count(it => not is_shown(it, @class_id))
      ),
    })
  }

  fn count(of: Topic) -> Int {
    match of {
      :circles => @circles.size
      :chains => @chains.size
      :conflicts => @conflicts.size
      :waiting => @waiting.size
    }
  }

  fn is_missing(reported: Int?) -> Bool { latest.turned_up.any(it => it.number == reported) }

  <h2 class="print-only">"{@class_name} · {@topic.title}"</h2>
  <Progress students={@students}>
    <ClassFilter students={latest.students} class_id={@class_id} on.choose={@chosen_class = value}/>
  </Progress>
  if not @turned_up.is_empty() { <TurnedUp entries={@turned_up}/> }
  <tabs.Tabs
    id="findings"
    aria-label="Findings"
    items={Topic.all}
    selected={@topic}
    on.select={@topic = value}
  >
    view label(tab) { "{tab.title} " <span class="badge">"{count(tab)}"</span> }
  </tabs.Tabs>
  <tabs.Panel id="findings" class="stack">
    match @topic {
      :circles => {
        if @circles.is_empty() {
          <p class="empty">
            "No circles. One shows up when a group of students all have each other's calculators."
          </p>
        }
        if @circles.size >= 2 {
          <button class="accept-all" on.click={ask_about_all()}>"Accept all"</button>
        }
        for circle in @circles { <CircleCard circle={circle}/> }
      }
      :chains => {
        if @chains.is_empty() {
          <p class="empty">
            "No chains. One shows up when the trail ends at a calculator that nobody has reported."
          </p>
        }
        <div class="tiles large">
          for chain in @chains {
            <ChainCard
              chain={chain}
              is_last_missing={is_missing(chain.students.last()?.found)}
              on.accept={@question = :chain(value)}
            />
          }
        </div>
      }
      :conflicts => {
        if @conflicts.is_empty() {
          <p class="empty">
            "No conflicts. One shows up when two students report the same number."
          </p>
        }
        <div class="tiles large">
          for conflict in @conflicts { <ConflictCard conflict={conflict}/> }
        </div>
      }
      :waiting => <WaitingList students={@waiting}/>
    }
  </tabs.Panel>
  <QuestionDialog question={edit @question} waiting_count={@waiting_in_all}/>
}
