// Follows the mix-ups from student to student. Here a student is just the position of her bag in a
// list.
//
// A student hands the calculator in her bag to whoever it was issued to, unless two students have
// reported its number. Each then gives at most one calculator and gets at most one, so the
// handovers can only form circles and chains.
part tangle_terms
part proofs/tangle

import ../share/limits { Number }

// `found` is none if she hasn't reported, or has reported that she has no calculator.
pub data Bag { issued: Number?, found: Number?, has_reported: Bool }
  where has_reported or found is none

// Each student has the next one's calculator, and the last has the first's.
pub type Circle = List<Size>

// Why nobody can hand the first student of a chain her own calculator.
pub type ChainStart = unreported(Number) | disputed(Number) | no_loan

// Why the last student of a chain has nobody to hand a calculator to.
pub type ChainEnd = not_reported | empty_handed | not_on_loan(Number) | disputed(Number)

// Each student but the last has the next one's calculator.
pub data Chain { students: List<Size>, start: ChainStart, end: ChainEnd }

pub data Tangle { circles: List<Circle>, chains: List<Chain>, conflicts: Set<Number> }

pub fn untangle(bags: [Bag]) -> Tangle {
  // Whatever is listed as a circle is one, and none is missed.
  claim every circle in result.circles { is_circle(bags, circle) and starts_at_lowest(circle) }
  claim if is_each_issued_once(bags) {
    every circle: Circle {
      if is_circle(bags, circle) and starts_at_lowest(circle) { result.circles.has(circle) }
    }
  }

  // The same goes for chains.
  claim if is_each_issued_once(bags) {
    every chain in result.chains { is_chain(bags, chain) }
  }

  claim if is_each_issued_once(bags) {
    every chain: Chain {
      if is_chain(bags, chain) { result.chains.has(chain) }
    }
  }

  // However those are defined, a student who has another's calculator is never left out.
  claim every giver in 0..bags.size {
    if (any taker in 0..bags.size { should_hand(bags, giver, taker) }) {
      is_in_circle(result.circles, giver) or is_in_chain(result.chains, giver)
    }
  }

  // No student is in two mix-ups, or twice in one.
  claim has_nobody_twice(result.circles)
  claim are_separate(result.chains)
  claim every circle in result.circles {
    every chain in result.chains { are_apart(chain.students, circle) }
  }

  claim every number: Number { result.conflicts.has(number) == is_disputed(bags, number) }

  conflicts = disputed_numbers(bags)
  takers = find_takers(bags, conflicts)
  (circles, chains) = (find_circles(takers), find_chains(bags, takers, conflicts))
  prove every circle in circles {
    every chain in chains { are_apart(chain.students, circle) }
  } by {
    no_way_into_loop(takers, circle, chain.students)
  }

  prove every path: List<Size> {
    if is_dead_end(takers, path) and has_no_repeats(path) and path.size >= 2 {
      every student in path { is_in_chain(chains, student) }
    }
  } by {
    path_is_in_chain(takers, chains, path)
  }

  Tangle { circles, chains, conflicts }
}

fn disputed_numbers(bags: [Bag]) -> Set<Number> {
  claim every number: Number { result.has(number) == is_disputed(bags, number) }

  var reported = Set<Number>(), disputed = Set<Number>()
  for done, bag in bags {
    invariant every n: Number {
      reported.has(n) == (any a in 0..done { bags[a].found == n })
    }

    invariant every n: Number { disputed.has(n) == is_reported_twice(bags, done, n) }

    number = bag.found else continue
    if reported.has(number) { disputed.add(number) } else { reported.add(number) }
  }

  disputed
}

// Returns whom each student should hand her calculator to, if anyone.
fn find_takers(bags: [Bag], conflicts: Set<Number>) -> List<Size?> {
  proved require every number: Number { conflicts.has(number) == is_disputed(bags, number) }
  claim are_takers(bags, result)

  var borrowers = Map<Number, Size>()
  for student, bag in bags {
    invariant every number, other in borrowers { other < student and bags[other].issued == number }
    invariant every other in 0..student {
      if bags[other].issued is some(number) { borrowers.has(number) }
    }

    if bag.issued is some(number) { borrowers[number] = student }
  }

  bags.map(bag => {
    number = try bag.found
    if bag.issued == number or conflicts.has(number) { none } else { borrowers.get(number) }
  })
}

// Follows the handovers from `first`, until they stop or come back to her.
fn follow(takers: [Size?], first: Size) -> List<Size> {
  proved require is_one_to_one(takers) and first < takers.size
  claim is_path(takers, result) and result[0] == first and has_no_repeats(result)
  claim is_loop(takers, result) or is_dead_end(takers, result)

  var students: List<Size> = [first]
  for steps in 0..takers.size {
    invariant students.size == steps + 1 and students[0] == first

    next = takers[last_of(students)] else break
    if next == first { break }
    students.push(next)
  }

  // The loop can't run out, since that would take more students than there are.
  proof path_fits(takers, students)
  students
}

fn last_of(students: [Size]) -> Size { students[students.size - 1] }

fn find_circles(takers: [Size?]) -> List<Circle> {
  proved require is_one_to_one(takers)
  claim every circle in result { is_loop(takers, circle) and starts_at_lowest(circle) }
  claim every circle: Circle {
    if is_loop(takers, circle) and starts_at_lowest(circle) { result.has(circle) }
  }

  claim has_nobody_twice(result)
  claim every student in 0..takers.size {
    is_in_circle(result, student) or leads_to_dead_end(takers, student)
  }

  var circles = List<Circle>(), visited = Set<Size>()
  for first in 0..takers.size {
    invariant every student in 0..first { visited.has(student) }
    invariant is_closed(takers, visited)
    invariant every circle in circles {
      every student in circle { visited.has(student) }
    }

    invariant every student: Size {
      if visited.has(student) {
        is_in_circle(circles, student) or leads_to_dead_end(takers, student)
      }
    }

    invariant every circle: Circle {
      if is_loop(takers, circle) and starts_at_lowest(circle) {
        if circle[0] < first { circles.has(circle) } else { not visited.has(circle[0]) }
      }
    }

    if visited.has(first) { continue }
    students = follow(takers, first)
    proof loop_is_new(takers, students, visited)
    prove every circle: Circle {
      if is_loop(takers, circle) and starts_at_lowest(circle) {
        (if circle[0] == first { circle == students })
          and (if circle[0] > first { not students.has(circle[0]) })
      }
    } by {
      same_start_same_loop(takers, circle, students)
      no_way_into_loop(takers, circle, students)
    }

    visit(edit visited, students)
    if takers[last_of(students)] == first { circles.push(students) }
  }

  circles
}

fn visit(edit visited: Set<Size>, students: [Size]) {
  claim every student: Size {
    visited.has(student) == ((old visited).has(student) or students.has(student))
  }

  for student in students { visited.add(student) }
}

fn find_chains(bags: [Bag], takers: [Size?], conflicts: Set<Number>) -> List<Chain> {
  proved require are_takers(bags, takers) and is_one_to_one(takers)
  proved require every number: Number { conflicts.has(number) == is_disputed(bags, number) }
  claim every chain in result { is_whole_path(takers, chain.students) }
  claim are_separate(result)
  claim has_every_start(takers, result, takers.size)
  claim if is_each_issued_once(bags) {
    every chain in result { is_chain(bags, chain) }
  }

  claim if is_each_issued_once(bags) {
    every chain: Chain {
      if is_chain(bags, chain) { result.has(chain) }
    }
  }

  gets_one = all_takers(takers)
  var chains = List<Chain>()
  for first, bag in bags {
    invariant every chain in chains {
      is_whole_path(takers, chain.students) and chain.students[0] < first
    }

    invariant has_every_start(takers, chains, first)

    invariant if is_each_issued_once(bags) {
      every chain: Chain {
        if is_chain(bags, chain) and chain.students[0] < first { chains.has(chain) }
      }
    }

    if gets_one.has(first) or bag.found == bag.issued { continue }
    chain = chain_from(bags, takers, conflicts, first) else continue
    prove every earlier in chains { are_apart(chain.students, earlier.students) } by {
      whole_paths_are_apart(takers, chain.students, earlier.students)
    }

    chains.push(chain)
  }

  chains
}

fn all_takers(takers: [Size?]) -> Set<Size> {
  claim every student: Size { result.has(student) == is_handed_one(takers, student) }

  Set.of(takers.filter_map(taker => taker))
}

// Returns the only chain that can begin with `first`.
fn chain_from(bags: [Bag], takers: [Size?], conflicts: Set<Number>, first: Size) -> Chain? {
  proved require are_takers(bags, takers) and is_one_to_one(takers)
  proved require every number: Number { conflicts.has(number) == is_disputed(bags, number) }
  proved require first < bags.size and not is_handed_one(takers, first)
  proved require bags[first].found != bags[first].issued
  claim if result is some(chain) {
    is_whole_path(takers, chain.students)
      and chain.students[0] == first
      and has_no_repeats(chain.students)
  }

  claim if takers[first] is not none { result is not none }
  claim if is_each_issued_once(bags) and result is some(chain) { is_chain(bags, chain) }
  claim if is_each_issued_once(bags) {
    every chain: Chain {
      if is_chain(bags, chain) and chain.students[0] == first { result == chain }
    }
  }

  students = follow(takers, first)
  prove every chain: Chain {
    if is_each_issued_once(bags) and is_chain(bags, chain) and chain.students[0] == first {
      chain.students == students
    }
  } by {
    chain_is_whole_path(bags, takers, chain)
    same_start_same_path(takers, chain.students, students)
  }

  end = chain_end(bags[last_of(students)], conflicts)

  // By herself, such a student is only late, or is already shown in a conflict.
  if students.size == 1 and end is :not_reported | :disputed(_) { return none }
  Chain { students, start: chain_start(bags[first], conflicts), end }
}

fn chain_start(first: Bag, conflicts: Set<Number>) -> ChainStart {
  number = first.issued else return :no_loan
  if conflicts.has(number) { :disputed(number) } else { :unreported(number) }
}

fn chain_end(last: Bag, conflicts: Set<Number>) -> ChainEnd {
  if not last.has_reported { return :not_reported }
  number = last.found else return :empty_handed
  if conflicts.has(number) { :disputed(number) } else { :not_on_loan(number) }
}
