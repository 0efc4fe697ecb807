// Follows the mix-ups from student to student. Here a student is just the position of her bag in a
// list.
//
// A student hands the calculator in her bag to whoever it was issued to, unless two students have
// reported its number. Each then gives at most one calculator and gets at most one, so the
// handovers can only form circles and chains.
import ../share/limits { Number }

// `found` is none if she hasn't reported, or has reported that she has no calculator.
pub data Bag { issued: Number?, found: Number?, has_reported: Bool }
  where has_reported or found is none

// Each student has the next one's calculator, and the last has the first's.
pub type Circle = List<Size>

// Why nobody can hand the first student of a chain her own calculator.
pub type ChainStart = unreported(Number) | disputed(Number) | no_loan

// Why the last student of a chain has nobody to hand a calculator to.
pub type ChainEnd = not_reported | empty_handed | not_on_loan(Number) | disputed(Number)

// Each student but the last has the next one's calculator.
pub data Chain { students: List<Size>, start: ChainStart, end: ChainEnd }

pub data Tangle { circles: List<Circle>, chains: List<Chain>, conflicts: Set<Number> }

// Whether two of the first `count` students have reported this number.
spec fn is_reported_twice(bags: [Bag], count: Int, number: Number) -> Bool {
  require count <= bags.size

  any a in 0..count {
    any b in 0..a { bags[a].found == number and bags[b].found == number }
  }
}

spec fn is_disputed(bags: [Bag], number: Number) -> Bool {
  is_reported_twice(bags, bags.size, number)
}

spec fn should_hand(bags: [Bag], giver: Int, taker: Int) -> Bool {
  0 <= giver < bags.size
    and 0 <= taker < bags.size
    and giver != taker
    and bags[giver].found is some(number)
    and bags[taker].issued == number
    and not is_disputed(bags, number)
}

spec fn is_circle(bags: [Bag], students: [Size]) -> Bool {
  students.size >= 2
    and should_hand(bags, students[students.size - 1], students[0])
    and every i in 1..students.size { should_hand(bags, students[i - 1], students[i]) }
}

// No number may be issued twice. Each circle begins with its student who comes first in `bags`.
pub fn untangle(bags: [Bag]) -> Tangle {
  claim every circle in result.circles { is_circle(bags, circle) }
  claim every number: Number { result.conflicts.has(number) == is_disputed(bags, number) }

  conflicts = disputed_numbers(bags)
  takers = find_takers(bags, conflicts)
  Tangle { circles: find_circles(takers), chains: find_chains(bags, takers, conflicts), conflicts }
}

fn disputed_numbers(bags: [Bag]) -> Set<Number> {
  claim every number: Number { result.has(number) == is_disputed(bags, number) }

  var reported = Set<Number>(), disputed = Set<Number>()
  for done, bag in bags {
    invariant every n: Number {
      reported.has(n) == (any a in 0..done { bags[a].found == n })
    }

    invariant every n: Number { disputed.has(n) == is_reported_twice(bags, done, n) }

    number = bag.found else continue
    if reported.has(number) { disputed.add(number) } else { reported.add(number) }
  }

  disputed
}

// Returns whom each student should hand her calculator to, if anyone.
fn find_takers(bags: [Bag], conflicts: Set<Number>) -> List<Size?> {
  claim result.size == bags.size
  claim every giver in 0..bags.size {
    if result[giver] is some(taker) {
      taker < bags.size
        and taker != giver
        and bags[giver].found is some(number)
        and bags[taker].issued == number
        and not conflicts.has(number)
    }
  }

  var borrowers = Map<Number, Size>()
  for student, bag in bags {
    if bag.issued is some(number) { borrowers[number] = student }
  }

  bags.map(bag => {
    number = try bag.found
    if bag.issued == number or conflicts.has(number) { none } else { borrowers.get(number) }
  })
}

spec fn is_path(takers: [Size?], students: [Size]) -> Bool {
  students.size >= 1 and every i in 1..students.size {
    students[i - 1] < takers.size and takers[students[i - 1]] == students[i]
  }
}

spec fn is_loop(takers: [Size?], students: [Size]) -> Bool {
  is_path(takers, students)
    and last_of(students) < takers.size
    and takers[last_of(students)] == students[0]
}

// Follows the handovers from `first`, until they stop or come back to her.
fn follow(takers: [Size?], first: Size) -> List<Size> {
  claim is_path(takers, result) and result[0] == first

  var students: List<Size> = [first]
  for _ in takers {
    next = takers[last_of(students)] else break
    if next == first { break }
    students.push(next)
  }

  students
}

fn last_of(students: [Size]) -> Size { students[students.size - 1] }

fn find_circles(takers: [Size?]) -> List<Circle> {
  claim every circle in result { is_loop(takers, circle) }

  var circles = List<Circle>(), visited = Set<Size>()
  for first in 0..takers.size {
    if visited.has(first) { continue }
    students = follow(takers, first)
    for student in students { visited.add(student) }
    if takers[last_of(students)] == first { circles.push(students) }
  }

  circles
}

fn find_chains(bags: [Bag], takers: [Size?], conflicts: Set<Number>) -> List<Chain> {
  gets_one = Set.of(takers.filter_map(taker => taker))
  var chains = List<Chain>()
  for first, bag in bags {
    if gets_one.has(first) or bag.found == bag.issued { continue }
    students = follow(takers, first)
    end = chain_end(bags[last_of(students)], conflicts)

    // By herself, such a student is only late, or is already shown in a conflict.
    if students.size == 1 and end is :not_reported | :disputed(_) { continue }
    chains.push(Chain { students, start: chain_start(bag, conflicts), end })
  }

  chains
}

fn chain_start(first: Bag, conflicts: Set<Number>) -> ChainStart {
  number = first.issued else return :no_loan
  if conflicts.has(number) { :disputed(number) } else { :unreported(number) }
}

fn chain_end(last: Bag, conflicts: Set<Number>) -> ChainEnd {
  if not last.has_reported { return :not_reported }
  number = last.found else return :empty_handed
  if conflicts.has(number) { :disputed(number) } else { :not_on_loan(number) }
}
