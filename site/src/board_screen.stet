// The check as a teacher follows it: how far it has got, and what has to be untangled.
import widgets/tabs
import ../../src/board { Board }
import ../../src/borrowers { Borrower }
import ../../src/missing { MissingCalculator }
import ../../src/mixups { Chain, Conflict }
import ./answer_dialog { AnswerDialog }
import ./chain_card { ChainCard }
import ./check_header { CheckHeader, FirstSteps }
import ./circle_card { CircleCard }
import ./conflict_card { ConflictCard }
import ./findings { Findings, all_classes }
import ./layout { Shell }
import ./parts { by_class, with_classes }
import ./progress { Progress }
import ./settle { AcceptAllQuestion, ChainQuestion, Question, QuestionDialog }
import ./waiting_list { WaitingList }

table Topic | title: Str {
  circles   | "Circles"
  chains    | "Chains"
  conflicts | "Conflicts"
  waiting   | "Waiting"
}

view BoardScreen(edit show: Topic = :circles, edit class: Text = "") at "/check" in Shell {
  live latest = await Server.board.show()

  <title>"Check day"</title>
  if @latest.check_day is some(day) {
    <CheckHeader day={day}/>
    <BoardBody latest={@latest} chosen_class={edit @class} topic={edit @show}/>
    <AnswerDialog check_id={day.id} students={@latest.students}/>
  } else {
    <FirstSteps student_count={@latest.students.size}/>
  }
}

view BoardBody(latest: Board, edit chosen_class: Text, edit topic: Topic) {
  live shown = Findings(latest, @chosen_class)
  live waiting_in_all = latest.students.count(student => student.status is :waiting)
  var question: Question? = none

  <h2 class="print-only">"{@shown.class_name} · {@topic.title}"</h2>
  <Progress students={@shown.students}>
    <ClassFilter
      students={latest.students}
      class_id={@shown.class_id}
      on.choose={@chosen_class = value}
    />
  </Progress>
  if not @shown.turned_up.is_empty() { <TurnedUp entries={@shown.turned_up}/> }
  <tabs.Tabs
    id="findings"
    aria-label="Findings"
    items={Topic.all}
    selected={@topic}
    on.select={@topic = value}
  >
    view label(tab) {
      "{tab.title} " <span class="badge">"{count(@shown, tab)}"</span>
    }
  </tabs.Tabs>
  <tabs.Panel id="findings" class="stack">
    match @topic {
      :circles => <CircleList shown={@shown} on.accept_all={@question = :all_circles(value)}/>
      :chains => <ChainList
        chains={@shown.chains}
        turned_up={latest.turned_up}
        on.accept={@question = :chain(value)}
      />
      :conflicts => <ConflictList conflicts={@shown.conflicts}/>
      :waiting => <WaitingList students={@shown.waiting}/>
    }
  </tabs.Panel>
  <QuestionDialog question={edit @question} waiting_count={@waiting_in_all}/>
}

fn count(shown: Findings, topic: Topic) -> Int {
  match topic {
    :circles => shown.circles.size
    :chains => shown.chains.size
    :conflicts => shown.conflicts.size
    :waiting => shown.waiting.size
  }
}

view ClassFilter(students: [Borrower], class_id: Text, on.choose: Text) {
  <select aria-label="Class" class="class-filter" value={class_id} on.change={on.choose(value)}>
    <option value="">{all_classes}</option>
    for classmates in by_class(students) key classmates[0].class_id {
      <option value={classmates[0].class_id}>{classmates[0].class}</option>
    }
  </select>
}

view TurnedUp(entries: [MissingCalculator]) {
  <div class="alert success turned-up">
    <div>
      <strong>
        if entries.size == 1 {
          "A missing calculator has turned up"
        } else {
          "{entries.size} missing calculators have turned up"
        }
      </strong>
      for entry in entries {
        verb = if entry.holders.size == 1 { "has" } else { "have each reported" }
        <p>"{with_classes(entry.holders)} {verb} the missing #{entry.number}."</p>
      }
    </div>
  </div>
}

view CircleList(shown: Findings, on.accept_all: AcceptAllQuestion) {
  fn ask_about_all() {
    circles = shown.circles.map(circle => circle.links)
    on.accept_all(AcceptAllQuestion { circles, outsider_count: shown.outsider_count() })
  }

  if shown.circles.is_empty() {
    <p class="empty">
      "No circles. One shows up when a group of students all have each other's calculators."
    </p>
  }
  if shown.circles.size >= 2 {
    <button class="accept-all" on.click={ask_about_all()}>"Accept all"</button>
  }
  for circle in shown.circles { <CircleCard circle={circle}/> }
}

// `turned_up` is for every class, since a chain may end outside the one that's shown.
view ChainList(chains: [Chain], turned_up: [MissingCalculator], on.accept: ChainQuestion) {
  if chains.is_empty() {
    <p class="empty">
      "No chains. One shows up when the trail ends at a calculator that nobody has reported."
    </p>
  }
  <div class="tiles large">
    for chain in chains {
      <ChainCard
        chain={chain}
        is_last_missing={turned_up.any(it => it.number == chain.students.last()?.found)}
        on.accept={on.accept(value)}
      />
    }
  </div>
}

view ConflictList(conflicts: [Conflict]) {
  if conflicts.is_empty() {
    <p class="empty">"No conflicts. One shows up when two students report the same number."</p>
  }
  <div class="tiles large">
    for conflict in conflicts { <ConflictCard conflict={conflict}/> }
  </div>
}
