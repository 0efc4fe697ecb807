// Takes the steps of model.tests on the real server, and compares the two.
import calls { Seen }
import server/scenarios { TestClient, kill, start }
import ./account { joined, signed_in }
import ./board
import ./check_days
import ./loans { ShownLoan, ShownReport }
import ./main { play }
import ./missing { MissingCalculator }
import ./mixups { Acceptance, Link }
import ./model { Model, Row, Step, Tag, Who }
import ./reports
import ./school { add_class }
import ./settling
import ./students

with scenarios

pub type Department {
  pub readonly model: Model,
  teacher: TestClient,
  bo: TestClient,
  ids: List<Text>,
  check_id: Int = 1,
  seen: Acceptance = Acceptance { links: [], history_sizes: [], is_last_missing: false },
  seen_circles: List<List<Link>> = [],
  seen_entries: List<MissingCalculator> = [],
  seen_doubts: Map<Int, List<ShownReport>> = Map(),  // by calculator
}

// Ann, Bo and Cy have 1, 2 and 3 on loan. Ann and Bo have swapped, and the teacher has seen that.
pub fn Department.new() -> Department {
  teacher = signed_in("admin")
  _ = add_class(teacher, "Algebra", "Ms. Rivera", "", "Ann\nBo, bo@example.com\nCy\nDi")
  teacher.send(Server.check_days.start(none, "A check"))
  ids = teacher.send(Server.loans.list()).map(student => student.id)
  var department = Department { model: Model(), teacher, bo: joined("bo"), ids }
  department.take_steps([:lend(:ann, 1), :lend(:bo, 2), :lend(:cy, 3)])
  department.pass_around([:ann, :bo])
  department
}

// Returns whether the server took the step. A 500 isn't a refusal, and fails the test.
pub fn Department.send(self, step: Step) -> Bool {
  reply = match step {
    :record(who, found) =>
      @teacher.post_call(Server.reports.record(@check_id, @ids[Int(who)], found))
    :bo_reports(found) => @bo.post_call(Server.reports.send(@check_id, found))
    :accept => @teacher.post_call(Server.settling.accept(Seen.of(@seen.links)))
    :accept_all => @teacher.post_call(Server.settling.accept_all(@seen_circles))
    :accept_chain => @teacher.post_call(Server.settling.accept_chain(Seen.of(@seen)))
    :hand_back => @teacher.post_call(Server.settling.hand_back(Seen.of(@seen.links)))
    :mark_found(number) => {
      entry = @seen_entries.first_where(it => it.number == number) else return false
      @teacher.post_call(Server.missing.mark_found(Seen.of(entry)))
    }
    :lend(who, number) => @teacher.post_call(Server.loans.lend(@ids[Int(who)], number))
    :end(who, number, ending) => {
      doubts = @seen_doubts.get(number) else []
      shown = ShownLoan { student_id: @ids[Int(who)], number, doubts }
      @teacher.post_call(Server.loans.end(Seen.of([shown]), ending))
    }
    :start_check => @teacher.post_call(Server.check_days.start(@check_id, "A check"))
    :set_open(is_open) => @teacher.post_call(Server.check_days.set_open(@check_id, is_open))
  }

  expect reply.status() is 200 | 400
  reply.status() == 200
}

pub fn Department.rows(self) -> List<Row> {
  entries = @teacher.send(Server.missing.list())
  @ids.map(id => {
    students.StudentFile { student, history, .. } = @teacher.send(Server.students.one(id))
    Row {
      loan: student.issued,
      found: student.found,
      is_late: student.status is :waiting,
      history: history.map(entry => (Int(entry.number), entry.change)),
      lost: entries.filter(it => it.last_borrower?.id == id).map(it => Int(it.number)),
    }
  })
}

pub fn Department.take_steps(edit self, steps: [Step]) {
  for step in steps { expect @send(step) == @model.apply(step) }
}

// The teacher looks at the circle or the chain that this student is in, if there's one, and at all
// of the circles and the missing list. She's told of the doubts about every calculator.
pub fn Department.look_at(edit self, who: Who) {
  shown = @teacher.send(Server.board.show())
  @check_id = shown.check_day?.id else panic("a check was started")
  @seen_circles = shown.mixups.circles.map(it => it.links)
  all = @seen_circles + shown.mixups.chains.map(it => it.links)
  links = all.first_where(them => them.any(it => it.student_id == @ids[Int(who)])) else []
  @seen_entries = @teacher.send(Server.missing.list())

  // This is made up even where the board doesn't offer it, as it might be for a straight call.
  @seen = Acceptance {
    links,
    history_sizes: links.map(it => @teacher.send(Server.students.one(it.student_id)).history.size),
    is_last_missing: @seen_entries.any(it => it.number == links.last()?.found),
  }

  mixup = links.filter_map(link => some(Who.all[try @ids.find(link.student_id)]))
  loans = [1, 2, 3, 4].map(number => ShownLoan { student_id: @ids[Int(who)], number })
  returns = @teacher.send(Server.loans.with_doubts(loans))
  @seen_doubts = Map.of(returns, it => (Int(it.loan.number), it.loan.doubts))
  @model.look_at(mixup)
  expect shown.mixups.chains.any(it => it.acceptance == @seen) == @model.allows(:accept_chain)
}

// Each of these students reports the next one's calculator, and the teacher looks at the result.
fn Department.pass_around(edit self, group: [Who]) {
  @look_at(group[0])
  loans = @model.rows().map(row => Tag.of(try row.loan))
  for at, who in group {
    @take_steps([:record(who, loans[Int(group[(at + 1) % group.size])])])
  }

  @look_at(group[0])
}

// If everyone has a loan once Di has been offered 4, this makes two circles.
pub fn Department.swap_in_pairs(edit self) {
  @take_steps([:lend(:di, 4)])
  @pass_around([:ann, :bo])
  @pass_around([:cy, :di])
}

// One student reports another's calculator, who reports this, and the teacher looks at the result.
fn Department.pass_along(edit self, first: Who, last: Who, found: Tag?) {
  @look_at(first)
  passed = @model.rows()[Int(last)].loan.map(number => Tag(number))
  @take_steps([:record(first, passed), :record(last, found)])
  @look_at(first)
}

// Steps at random seldom make a circle or a chain, so some of these make one on purpose.
type Event =
  | step(Step)
  | swap(Who, Who)
  | rotate(Who, Who, Who)
  | pairs(then: Step?)
  | chain(Who, Who, Tag?, then: Step?)
  | look(Who)
  | settle(Bool)
  | restart

type Events = List<Event> where it.size <= 24

test "the server agrees with the model, whatever happens on a check day" (events: Events) {
  set_time_limit(5m)
  play(() => {
    var department = Department()
    for event in events {
      match event {
        :step(step) => department.take_steps([step])
        :swap(a, b) => department.pass_around([a, b])
        :rotate(a, b, c) => department.pass_around([a, b, c])
        :pairs(then) => {
          department.swap_in_pairs()
          if then is some(step) { department.take_steps([step]) }
          department.take_steps([:accept_all])
        }
        :chain(first, last, found, then) => {
          department.pass_along(first, last, found)
          if then is some(step) { department.take_steps([step]) }
          department.take_steps([:accept_chain])
        }
        :look(who) => department.look_at(who)
        :settle(is_accepted) =>
          department.take_steps([if is_accepted { :accept } else { :hand_back }])
        :restart => {
          kill()
          start([])
        }
      }

      expect department.rows() == department.model.rows()
    }
  })
}

test "a circle from the last check isn't settled, though the same answers have come in again" {
  play(() => {
    var department = Department()
    last_time = copy department.seen
    department.take_steps([:start_check])
    department.pass_around([:ann, :bo])
    on_old_screen = Department { ..copy department, seen: last_time }
    expect not on_old_screen.send(:accept) and not on_old_screen.send(:hand_back)
    expect department.send(:accept)
  })
}
