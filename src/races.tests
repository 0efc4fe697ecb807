// Calls that compete for circles or a chain. The store makes one change at a time, so however they
// overlap, they have to end as they would in some order. The model says how each order ends.
import tasks
import server/scenarios
import ./against_model { Department }
import ./main { play }
import ./model { Model, Row, Step }

with scenarios

// Each of these bears on Ann and Bo's circle, or on the calculator that Ann has on loan.
const rivals: List<Step> = [
  :accept,
  :hand_back,
  :bo_reports(3),
  :record(:bo, 1),
  :record(:cy, 1),
  :end(:ann, 1, :returned),
  :lend(:di, 1),
  :start_check,
]

type Rival = Int where 0 <= it < rivals.size

test "any three rival calls end as the model says, in every order" {
  set_time_limit(5m)
  steps = [rivals[each(0..rivals.size)], rivals[each(0..rivals.size)], rivals[each(0..rivals.size)]]
  play(() => {
    var department = Department()
    department.take_steps(steps)
    expect department.rows() == department.model.rows()
  })
}

test "an acceptance and three rival calls at once end as they would in some order" (
  a: Rival,
  b: Rival,
  c: Rival,
) {
  set_time_limit(5m)
  steps: List<Step> = [:accept, rivals[a], rivals[b], rivals[c]]
  play(() => {
    department = Department()
    calls = simulate(only: [], () => tasks.map_index(4, i => (steps[i], department.send(steps[i]))))
    expect has_order(department.model, calls, department.rows())
  })
}

// Each of these bears on Ann and Bo's circle, or on Cy and Di's. `accept` is about the second.
const pair_rivals: List<Step> = [
  :accept_all,
  :accept,
  :bo_reports(3),
  :record(:bo, 1),
  :end(:ann, 1, :returned),
  :start_check,
]

type PairRival = Int where 0 <= it < pair_rivals.size

fn with_pairs() -> Department {
  var department = Department()
  department.swap_in_pairs()
  department
}

test "any three calls that compete for two circles end as the model says, in every order" {
  set_time_limit(5m)
  count = pair_rivals.size
  steps = [each(0..count), each(0..count), each(0..count)].map(at => pair_rivals[at])
  play(() => {
    var department = with_pairs()
    department.take_steps(steps)
    expect department.rows() == department.model.rows()
  })
}

test "accepting all and three rival calls at once end as they would in some order" (
  a: PairRival,
  b: PairRival,
  c: PairRival,
) {
  set_time_limit(5m)
  steps: List<Step> = [:accept_all, pair_rivals[a], pair_rivals[b], pair_rivals[c]]
  play(() => {
    department = with_pairs()
    calls = simulate(only: [], () => tasks.map_index(4, i => (steps[i], department.send(steps[i]))))
    expect has_order(department.model, calls, department.rows())
  })
}

// Each of these bears on the chain in `with_chain`, or on a calculator at one of its ends.
const chain_rivals: List<Step> = [
  :accept_chain,
  :mark_found(3),
  :bo_reports(4),
  :record(:bo, 3),
  :record(:di, 1),
  :end(:ann, 1, :lost),
  :lend(:di, 3),
]

type ChainRival = Int where 0 <= it < chain_rivals.size

// Ann has Bo's 2, Bo has the missing 3, and nobody has reported Ann's 1. The teacher has seen that.
fn with_chain() -> Department {
  var department = Department()
  department.take_steps([:end(:cy, 3, :lost), :record(:bo, 3)])
  department.look_at(:ann)
  expect department.model.allows(:accept_chain)
  department
}

test "any three calls that compete for a chain end as the model says, in every order" {
  set_time_limit(5m)
  count = chain_rivals.size
  steps = [each(0..count), each(0..count), each(0..count)].map(at => chain_rivals[at])
  play(() => {
    var department = with_chain()
    department.take_steps(steps)
    expect department.rows() == department.model.rows()
  })
}

test "accepting a chain and three rival calls at once end as they would in some order" (
  a: ChainRival,
  b: ChainRival,
  c: ChainRival,
) {
  set_time_limit(5m)
  steps: List<Step> = [:accept_chain, chain_rivals[a], chain_rivals[b], chain_rivals[c]]
  play(() => {
    department = with_chain()
    calls = simulate(only: [], () => tasks.map_index(4, i => (steps[i], department.send(steps[i]))))
    expect has_order(department.model, calls, department.rows())
  })
}

// Whether some order of these calls gives each the answer that it got, and leaves these rows.
fn has_order(model: Model, calls: [(Step, Bool)], rows: [Row]) -> Bool {
  if calls.is_empty() { return model.rows() == rows }
  for at, (step, was_taken) in calls {
    var next = copy model
    if next.apply(step) == was_taken
        and has_order(next, calls[..at].list() + calls[at + 1..], rows) {
      return true
    }
  }

  false
}
