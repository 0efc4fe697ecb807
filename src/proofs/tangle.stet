// Facts about paths, for the proofs in tangle.stet. `takers[giver]` is whom she hands hers to.
part of tangle

// These are the handovers that the bags call for.
spec fn are_takers(bags: [Bag], takers: [Size?]) -> Bool {
  takers.size == bags.size and every giver in 0..bags.size {
    if takers[giver] is some(taker) {
      should_hand(bags, giver, taker)
    } else {
      every other in 0..bags.size { not should_hand(bags, giver, other) }
    }
  }
}

// Nobody is handed two calculators.
spec fn is_one_to_one(takers: [Size?]) -> Bool {
  every a in 0..takers.size {
    if takers[a] is some(taker) {
      taker < takers.size and every b in 0..takers.size { a == b or takers[b] != taker }
    }
  }
}

spec fn is_path(takers: [Size?], students: [Size]) -> Bool {
  students.size >= 1
    and (every i in 0..students.size { students[i] < takers.size })
    and every i in 1..students.size { takers[students[i - 1]] == students[i] }
}

spec fn is_loop(takers: [Size?], students: [Size]) -> Bool {
  is_path(takers, students) and takers[students[students.size - 1]] == students[0]
}

spec fn is_dead_end(takers: [Size?], students: [Size]) -> Bool {
  is_path(takers, students) and takers[students[students.size - 1]] is none
}

spec fn is_handed_one(takers: [Size?], student: Size) -> Bool {
  any giver in 0..takers.size { takers[giver] == student }
}

// It can't be made longer at either end.
spec fn is_whole_path(takers: [Size?], students: [Size]) -> Bool {
  is_dead_end(takers, students) and not is_handed_one(takers, students[0])
}

spec fn leads_to_dead_end(takers: [Size?], student: Size) -> Bool {
  any path: List<Size> {
    is_dead_end(takers, path) and has_no_repeats(path) and path.has(student)
  }
}

// Each of the first `count` students begins a chain, if she gives a calculator and gets none.
spec fn has_every_start(takers: [Size?], chains: [Chain], count: Int) -> Bool {
  require count <= takers.size

  every first in 0..count {
    if takers[first] is not none and not is_handed_one(takers, first) {
      any chain in chains { chain.students.first() == first }
    }
  }
}

// No handover leads out of this set.
spec fn is_closed(takers: [Size?], students: Set<Size>) -> Bool {
  every giver in 0..takers.size {
    if students.has(giver) and takers[giver] is some(taker) { students.has(taker) }
  }
}

proof fn path_fits(takers: [Size?], path: [Size]) {
  require is_path(takers, path), has_no_repeats(path)
  claim path.size <= takers.size

  pigeonhole_in_range(path, student => student, 0, takers.size)
}

// If one of a loop's students had been visited, all those after her would be, round to its first.
proof fn loop_is_new(takers: [Size?], path: [Size], visited: Set<Size>) {
  require is_path(takers, path), is_closed(takers, visited), not visited.has(path[0])
  claim if is_loop(takers, path) {
    every i in 0..path.size { not visited.has(path[i]) }
  }

  if is_loop(takers, path) { unvisited_before(takers, path, visited, path.size - 1) }
}

proof fn unvisited_before(takers: [Size?], path: [Size], visited: Set<Size>, at: Int) {
  require is_path(takers, path), is_closed(takers, visited)
  require 0 <= at < path.size, not visited.has(path[at])
  claim every i in 0..=at { not visited.has(path[i]) }

  if at > 0 { unvisited_before(takers, path, visited, at - 1) }
}

proof fn same_start_same_loop(takers: [Size?], circle: [Size], path: [Size]) {
  require is_loop(takers, circle), starts_at_lowest(circle), has_no_repeats(path)
  require is_loop(takers, path) or is_dead_end(takers, path)
  claim if circle[0] == path[0] { circle == path }

  if circle[0] == path[0] {
    prove every i in 0..min(circle.size, path.size) { circle[i] == path[i] }
  }
}

// Each of a loop's students is already handed a calculator from inside it.
proof fn no_way_into_loop(takers: [Size?], circle: [Size], path: [Size]) {
  require is_one_to_one(takers), is_loop(takers, circle), is_path(takers, path)
  claim circle.has(path[0]) or are_apart(path, circle)

  if not circle.has(path[0]) {
    prove every i in 0..path.size {
      every j in 0..circle.size { path[i] != circle[j] }
    }
  }
}

proof fn chain_is_whole_path(bags: [Bag], takers: [Size?], chain: Chain) {
  require are_takers(bags, takers), is_each_issued_once(bags), is_chain(bags, chain)
  claim is_whole_path(takers, chain.students)
}

proof fn same_start_same_path(takers: [Size?], one: [Size], other: [Size]) {
  require is_dead_end(takers, one), is_dead_end(takers, other), one[0] == other[0]
  claim one == other

  prove every i in 0..min(one.size, other.size) { one[i] == other[i] }
}

// Where two paths first met, a student would be handed two calculators.
proof fn whole_paths_are_apart(takers: [Size?], one: [Size], other: [Size]) {
  require is_one_to_one(takers), is_whole_path(takers, one), is_whole_path(takers, other)
  require one[0] != other[0]
  claim are_apart(one, other)
}

// Going back from giver to giver has to stop, and a chain begins there.
proof fn path_is_in_chain(takers: [Size?], chains: [Chain], path: [Size]) {
  require is_dead_end(takers, path), has_no_repeats(path), path.size >= 2
  require has_every_start(takers, chains, takers.size)
  require every chain in chains { is_whole_path(takers, chain.students) }
  claim every student in path { is_in_chain(chains, student) }
  decreases max(takers.size - path.size, 0)

  if takers.find_where(taker => taker == path[0]) is some(giver) {
    longer = [giver] + path

    path_fits(takers, longer)
    path_is_in_chain(takers, chains, longer)
  } else if chains.first_where(chain => chain.students.first() == path[0]) is some(chain) {
    same_start_same_path(takers, chain.students, path)
  }
}
