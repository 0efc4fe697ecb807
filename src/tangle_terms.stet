// What the claims in tangle.stet mean by a conflict, a circle and a chain. These share nothing with
// the search that they judge.
part of tangle

// Whether two of the first `count` students have reported this number.
spec fn is_reported_twice(bags: [Bag], count: Int, number: Number) -> Bool {
  require count <= bags.size

  any a in 0..count {
    any b in 0..a { bags[a].found == number and bags[b].found == number }
  }
}

pub spec fn is_disputed(bags: [Bag], number: Number) -> Bool {
  is_reported_twice(bags, bags.size, number)
}

pub spec fn should_hand(bags: [Bag], giver: Int, taker: Int) -> Bool {
  0 <= giver < bags.size
    and 0 <= taker < bags.size
    and bags[giver].found is some(number)
    and bags[giver].issued != number
    and bags[taker].issued == number
    and not is_disputed(bags, number)
}

pub spec fn is_circle(bags: [Bag], students: [Size]) -> Bool {
  students.size >= 2
    and should_hand(bags, students[students.size - 1], students[0])
    and every i in 1..students.size { should_hand(bags, students[i - 1], students[i]) }
}

// A circle could be written from any of its students. It's listed from the one who comes first.
pub spec fn starts_at_lowest(students: [Size]) -> Bool {
  every i in 1..students.size { students[0] < students[i] }
}

// Nobody can hand the first student of a chain her calculator, for the reason that it gives.
pub spec fn starts_chain(bags: [Bag], first: Bag, start: ChainStart) -> Bool {
  match start {
    :unreported(number) => first.issued == number and every bag in bags { bag.found != number }
    :disputed(number) => first.issued == number and is_disputed(bags, number)
    :no_loan => first.issued is none
  }
}

// Its last student has nobody to hand one to, for the reason that it gives.
pub spec fn ends_chain(bags: [Bag], last: Bag, end: ChainEnd) -> Bool {
  match end {
    :not_reported => not last.has_reported
    :empty_handed => last.has_reported and last.found is none
    :not_on_loan(number) => last.found == number
      and not is_disputed(bags, number)
      and every bag in bags { bag.issued != number }
    :disputed(number) => last.found == number and is_disputed(bags, number)
  }
}

// A student by herself is a chain only if she has no calculator, or one that isn't on loan.
pub spec fn is_chain(bags: [Bag], chain: Chain) -> Bool {
  Chain { students, start, end } = chain
  students.size >= 1
    and (every i in 0..students.size { students[i] < bags.size })
    and (every i in 1..students.size { should_hand(bags, students[i - 1], students[i]) })
    and starts_chain(bags, bags[students[0]], start)
    and ends_chain(bags, bags[students[students.size - 1]], end)
    and bags[students[0]].found != bags[students[0]].issued
    and (students.size >= 2 or end is :empty_handed | :not_on_loan(_))
}

// The store's unique index on loans sees to this.
pub spec fn is_each_issued_once(bags: [Bag]) -> Bool {
  every a in 0..bags.size {
    every b in 0..bags.size {
      a == b or bags[a].issued is none or bags[a].issued != bags[b].issued
    }
  }
}

spec fn has_no_repeats(students: [Size]) -> Bool {
  every i in 0..students.size {
    every j in 0..i { students[i] != students[j] }
  }
}

pub spec fn are_apart(these: [Size], those: [Size]) -> Bool {
  every i in 0..these.size {
    every j in 0..those.size { these[i] != those[j] }
  }
}

pub spec fn has_nobody_twice(groups: [List<Size>]) -> Bool {
  every a in 0..groups.size {
    has_no_repeats(groups[a]) and every b in 0..a { are_apart(groups[a], groups[b]) }
  }
}

pub spec fn are_separate(chains: [Chain]) -> Bool {
  every a in 0..chains.size {
    has_no_repeats(chains[a].students)
      and every b in 0..a { are_apart(chains[a].students, chains[b].students) }
  }
}

spec fn is_in_circle(circles: [Circle], student: Size) -> Bool {
  any circle in circles { circle.has(student) }
}

spec fn is_in_chain(chains: [Chain], student: Size) -> Bool {
  any chain in chains { chain.students.has(student) }
}
