// Calls that compete for one circle. The store makes one change at a time, so however they overlap,
// they have to end as they would in some order. The model says how each order ends.
import tasks
import server/scenarios
import ./department { Department }
import ./main { play }
import ./model { Model, Row, Step }

with scenarios

// Each of these bears on Ann and Bo's circle, or on the calculator that Ann has on loan.
const rivals: List<Step> = [
  :accept,
  :hand_back,
  :bo_reports(3),
  :record(:bo, 1),
  :record(:cy, 1),
  :end(:ann, 1, :returned),
  :lend(:di, 1),
  :start_check,
]

type Rival = Int where 0 <= it < rivals.size

test "any three rival calls end as the model says, in every order" {
  set_time_limit(5m)
  steps = [rivals[each(0..rivals.size)], rivals[each(0..rivals.size)], rivals[each(0..rivals.size)]]
  play(() => {
    var department = Department()
    department.take_steps(steps)
    expect department.rows() == department.model.rows()
  })
}

test "an acceptance and three rival calls at once end as they would in some order" (
  a: Rival,
  b: Rival,
  c: Rival,
) {
  set_time_limit(5m)
  steps: List<Step> = [:accept, rivals[a], rivals[b], rivals[c]]
  play(() => {
    department = Department()
    calls = simulate(only: [], () => tasks.map_index(4, i => (steps[i], department.send(steps[i]))))
    expect has_order(department.model, calls, department.rows())
  })
}

// Whether some order of these calls gives each the answer that it got, and leaves these rows.
fn has_order(model: Model, calls: [(Step, Bool)], rows: [Row]) -> Bool {
  if calls.is_empty() { return model.rows() == rows }
  for at, (step, was_taken) in calls {
    var next = copy model
    if next.apply(step) == was_taken
        and has_order(next, calls[..at].list() + calls[at + 1..], rows) {
      return true
    }
  }

  false
}
