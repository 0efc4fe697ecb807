// Calls that compete for circles or a chain. The store makes one change at a time, so however they
// overlap, they have to end as they would in some order. The model says how each order ends.
import sim
import tasks
import server/scenarios
import ./against_model { Department }
import ./main { play }
import ./model { Model, Row, Step }

with scenarios

type Race = for_circle | for_two_circles | for_chain

// The calls that compete. The first is the one that accepts.
fn Race.rivals(self) -> List<Step> {
  match self {
    // Each of these bears on Ann and Bo's circle, or on the calculator that Ann has on loan.
    :for_circle => [
      :accept,
      :hand_back,
      :bo_reports(3),
      :record(:bo, 1),
      :record(:cy, 1),
      :end(:ann, 1, :returned),
      :lend(:di, 1),
      :start_check,
    ]

    // Each of these bears on Ann and Bo's circle, or on Cy and Di's. `accept` is about the second.
    :for_two_circles => [
      :accept_all,
      :accept,
      :bo_reports(3),
      :record(:bo, 1),
      :end(:ann, 1, :returned),
      :start_check,
    ]

    // Each of these bears on the chain, or on a calculator at one of its ends.
    :for_chain => [
      :accept_chain,
      :mark_found(3),
      :bo_reports(4),
      :record(:bo, 3),
      :record(:di, 1),
      :end(:ann, 1, :lost),
      :lend(:di, 3),
    ]
  }
}

// Returns a department whose teacher has just seen what the calls compete for.
fn Race.set_up(self) -> Department {
  var department = Department()
  match self {
    :for_circle => {}
    :for_two_circles => department.swap_in_pairs()

    // Ann has Bo's 2, Bo has the missing 3, and nobody has reported Ann's 1.
    :for_chain => {
      department.take_steps([:end(:cy, 3, :lost), :record(:bo, 3)])
      department.look_at(:ann)
    }
  }

  expect department.model.allows(@rivals()[0])
  department
}

test "any three rival calls end as the model says, in every order" {
  set_time_limit(5m)
  race = each(Race.all)
  rivals = race.rivals()
  steps = [each(rivals), each(rivals), each(rivals)]
  play(() => {
    var department = race.set_up()
    department.take_steps(steps)
    expect department.rows() == department.model.rows()
  })
}

// There are too many of these to try them all, so each run draws its rivals and their timing.
test "an acceptance and three rival calls at once end as they would in some order" (
  _seed: sim.Seed,
) {
  set_time_limit(5m)
  race = each(Race.all)
  rivals = race.rivals()
  steps = [rivals[0], sim.one_of(rivals), sim.one_of(rivals), sim.one_of(rivals)]
  play(() => {
    department = race.set_up()
    calls = simulate(only: [], () => tasks.map_index(4, i => (steps[i], department.send(steps[i]))))
    expect has_order(department.model, calls, department.rows())
  })
}

// Whether some order of these calls gives each the answer that it got, and leaves these rows.
fn has_order(model: Model, calls: [(Step, Bool)], rows: [Row]) -> Bool {
  if calls.is_empty() { return model.rows() == rows }
  for at, (step, was_taken) in calls {
    var next = copy model
    if next.apply(step) == was_taken
        and has_order(next, calls[..at].list() + calls[at + 1..], rows) {
      return true
    }
  }

  false
}
