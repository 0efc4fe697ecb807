fn has(issued: Number?, found: Number?) -> Bag { Bag { issued, found, has_reported: true } }
fn late(issued: Number?) -> Bag { Bag { issued, found: none, has_reported: false } }

test "there's nothing to untangle if everyone has her own, has no loan or is late" {
  nothing = Tangle { circles: [], chains: [], conflicts: Set() }
  expect untangle([]) == nothing
  expect untangle([has(1, 1), has(none, none), late(2), late(none)]) == nothing
}

test "circles are listed once each, in the order of the handovers" {
  tangle = untangle([has(1, 5), has(2, 4), has(3, 1), has(4, 2), has(5, 3)])
  expect tangle.circles == [[0, 4, 2], [1, 3]] and tangle.chains.is_empty()
}

test "a chain runs from the calculator that nobody has reported to the student to ask" {
  (last, end) = each(
    (late(3), ChainEnd.not_reported),
    (has(3, none), ChainEnd.empty_handed),
    (has(3, 99), ChainEnd.not_on_loan(99)),
  )
  expect untangle([has(2, 3), last, has(1, 2)]).chains
    == [Chain { students: [2, 0, 1], start: :unreported(1), end }]
}

test "a number that two students report breaks the circle that it would be in" {
  tangle = untangle([has(1, 2), has(2, 1), has(3, 1)])
  expect tangle.circles.is_empty() and tangle.conflicts == Set.of([Number(1)])
  expect tangle.chains == [Chain { students: [0, 1], start: :disputed(1), end: :disputed(1) }]
}

test "a number is in conflict even if one of the two is its borrower" {
  tangle = untangle([has(1, 1), has(2, 1)])
  expect tangle.conflicts.has(1) and tangle.chains.is_empty()
}

test "a circle can take in a whole school" {
  bags = List.filled_by(3_000, i => has(i + 1, (i + 1) % 3_000 + 1))
  expect untangle(bags).circles.map(circle => circle.size) == [3_000]
}

// ## A slow model, which shares no code with tangle.stet

fn reporters(bags: [Bag], number: Number?) -> Int {
  bags.count(bag => number is not none and bag.found == number)
}

fn slow_taker(bags: [Bag], giver: Size) -> Size? {
  found = bags[giver].found
  if reporters(bags, found) != 1 or found == bags[giver].issued { return none }
  bags.find_where(bag => bag.issued == found)
}

fn comes_back(bags: [Bag], student: Size) -> Bool {
  var at = student
  for _ in bags {
    at = slow_taker(bags, at) else return false
    if at == student { return true }
  }

  false
}

fn belongs_in_chain(bags: [Bag], student: Size) -> Bool {
  bag = bags[student]
  if bag.found == bag.issued or comes_back(bags, student) { return false }
  reporters(bags, bag.issued) == 1
    or reporters(bags, bag.found) == 1
    or (bag.has_reported and bag.found is none)
}

fn expect_right_chain(bags: [Bag], chain: Chain) {
  for i, student in chain.students {
    expect slow_taker(bags, student) == chain.students.get(i + 1)
  }

  (first, last) = (bags[chain.students[0]], bags[chain.students[chain.students.size - 1]])
  expect match chain.start {
    :unreported(number) => first.issued == number and reporters(bags, number) == 0
    :disputed(number) => first.issued == number and reporters(bags, number) > 1
    :no_loan => first.issued is none
  }

  expect match chain.end {
    :not_reported => not last.has_reported
    :empty_handed => last.has_reported and last.found is none
    :not_on_loan(number) => last.found == number and bags.all(bag => bag.issued != number)
    :disputed(number) => last.found == number and reporters(bags, number) > 1
  }
}

// Four students have the numbers 1 to 4 on loan, and a fifth has no loan. Each digit of `answers`,
// in base 7, is what one of them says.
fn class_of_five(answers: Int) -> List<Bag> {
  List.filled_by(5, student => {
    issued = if student < 4 { Number.of(student + 1) } else { none }
    answer = answers / 7.pow(student) % 7
    if answer == 6 { late(issued) } else { has(issued, Number.of(answer)) }
  })
}

test "whatever five students answer, each is in just the circle or chain that the model says" {
  for answers in 0..7.pow(5) {
    bags = class_of_five(answers)
    tangle = untangle(bags)
    for chain in tangle.chains { expect_right_chain(bags, chain) }
    for student in 0..bags.size {
      in_circles = tangle.circles.sum(circle => circle.count(it => it == student))
      in_chains = tangle.chains.sum(chain => chain.students.count(it => it == student))
      expect in_circles == Int(comes_back(bags, student))
      expect in_chains == Int(belongs_in_chain(bags, student))
    }
  }
}
