// Carries what's proved about positions in a list of bags over to the saved rows.
part of mixups

// These are all the students, in the order of their ids.
spec fn is_everyone(db: State, links: [Link]) -> Bool {
  (every i in 0..links.size { facts.is_current(db, links[i]) })
    and (every id: Text {
      if facts.is_student(db, id) { facts.is_among(links, id) }
    })
    and every i in 0..links.size {
      every j in 0..i { links[j].student_id < links[i].student_id }
    }
}

spec fn are_their_bags(links: [Link], bags: [Bag]) -> Bool {
  bags.size == links.size and every i in 0..links.size {
    bags[i].issued == links[i].issued
      and bags[i].found == links[i].found
      and bags[i].has_reported == (links[i].revision is not none)
  }
}

spec fn are_at(links: [Link], places: [Size], chosen: [Link]) -> Bool {
  chosen.size == places.size
    and every i in 0..places.size { places[i] < links.size and chosen[i] == links[places[i]] }
}

spec fn shows(links: [Link], found: tangle.Chain, chain: Chain) -> Bool {
  are_at(links, found.students, chain.links)
    and chain.start == found.start
    and chain.end == found.end
}

spec fn place_of(links: List<Link>, student_id: Str) -> Size {
  require links.size <= 1 << 56
  claim if facts.is_among(links, student_id) {
    result < links.size and links[result].student_id == student_id
  }

  links.find_where(link => link.student_id == student_id) else 0
}

proof fn same_handover(db: State, links: [Link], bags: [Bag], giver: Size, taker: Size) {
  require is_everyone(db, links), are_their_bags(links, bags)
  require giver < links.size, taker < links.size
  claim tangle.should_hand(bags, giver, taker) == facts.should_hand(db, links[giver], links[taker])
}

proof fn same_circle(db: State, links: [Link], bags: [Bag], places: [Size], chosen: [Link]) {
  require is_everyone(db, links), are_their_bags(links, bags), are_at(links, places, chosen)
  claim facts.is_circle(db, chosen)
    == (tangle.is_circle(bags, places) and tangle.starts_at_lowest(places))

  if places.size >= 2 {
    same_handover(db, links, bags, places[places.size - 1], places[0])
    prove every i in 1..places.size {
      tangle.should_hand(bags, places[i - 1], places[i])
        == facts.should_hand(db, chosen[i - 1], chosen[i])
    }

    prove every i in 1..places.size {
      (places[0] < places[i]) == (chosen[0].student_id < chosen[i].student_id)
    }
  }
}

proof fn same_circles(
  db: State,
  links: List<Link>,
  bags: [Bag],
  found: [tangle.Circle],
  circles: [Circle],
) {
  require links.size <= 1 << 56
  require is_everyone(db, links), are_their_bags(links, bags)
  require circles.size == found.size
  require every i in 0..found.size { are_at(links, found[i], circles[i].links) }
  require every places in found {
    tangle.is_circle(bags, places) and tangle.starts_at_lowest(places)
  }

  require if facts.is_consistent(db) {
    every places: tangle.Circle {
      if tangle.is_circle(bags, places) and tangle.starts_at_lowest(places) { found.has(places) }
    }
  }

  claim every circle in circles { facts.is_circle(db, circle.links) }
  claim every chosen: List<Link> {
    if facts.is_consistent(db) and facts.is_circle(db, chosen) {
      any circle in circles { circle.links == chosen }
    }
  } by {
    places = chosen.map(link => place_of(links, link.student_id))
    same_circle(db, links, bags, places, chosen)
    prove found.has(places)
    prove every i in 0..found.size {
      if found[i] == places { circles[i].links == chosen }
    }
  }
}

proof fn same_dispute(db: State, links: [Link], bags: [Bag], number: Number) {
  require is_everyone(db, links), are_their_bags(links, bags)
  claim tangle.is_disputed(bags, number) == facts.is_disputed(db, number)
}

proof fn same_end(db: State, links: [Link], bags: [Bag], last: Size, end: ChainEnd) {
  require is_everyone(db, links), are_their_bags(links, bags), last < links.size
  claim tangle.ends_chain(bags, bags[last], end) == facts.ends_chain(db, links[last], end)
}

proof fn same_chain(db: State, links: [Link], bags: [Bag], chain: tangle.Chain, chosen: [Link]) {
  require is_everyone(db, links), are_their_bags(links, bags), are_at(links, chain.students, chosen)
  claim facts.is_chain(db, chosen, chain.start, chain.end) == tangle.is_chain(bags, chain)

  places = chain.students
  if places.size >= 1 {
    same_end(db, links, bags, places[places.size - 1], chain.end)
    prove every i in 1..places.size {
      tangle.should_hand(bags, places[i - 1], places[i])
        == facts.should_hand(db, chosen[i - 1], chosen[i])
    }
  }
}

proof fn same_chains(
  db: State,
  links: List<Link>,
  bags: [Bag],
  found: [tangle.Chain],
  chains: [Chain],
) {
  require links.size <= 1 << 56
  require is_everyone(db, links), are_their_bags(links, bags)
  require chains.size == found.size, every i in 0..found.size { shows(links, found[i], chains[i]) }
  require every chain in found { tangle.is_chain(bags, chain) }
  require every chain: tangle.Chain {
    if tangle.is_chain(bags, chain) { found.has(chain) }
  }

  claim are_the_chains(db, chains)

  prove every chosen: List<Link> {
    every start: ChainStart {
      every end: ChainEnd {
        if facts.is_chain(db, chosen, start, end) { has_chain(chains, chosen, start, end) }
      }
    }
  } by {
    wanted = tangle.Chain {
      students: chosen.map(link => place_of(links, link.student_id)),
      start,
      end,
    }

    same_chain(db, links, bags, wanted, chosen)
    prove found.has(wanted)
    prove every i in 0..found.size {
      if found[i] == wanted { chains[i].links == chosen }
    }
  }
}

proof fn stay_separate(
  db: State,
  links: [Link],
  found: tangle.Tangle,
  circles: [Circle],
  chains: [Chain],
) {
  require is_everyone(db, links),
    circles.size == found.circles.size,
    chains.size == found.chains.size
  require every i in 0..circles.size { are_at(links, found.circles[i], circles[i].links) }
  require every i in 0..chains.size { shows(links, found.chains[i], chains[i]) }
  require tangle.has_nobody_twice(found.circles), tangle.are_separate(found.chains)
  require every circle in found.circles {
    every chain in found.chains { tangle.are_apart(chain.students, circle) }
  }

  claim are_separate(circles, chains)
}
