// Facts about circles and chains, for the proofs in settling.stet.
part of settling

spec fn are_different(links: [Link]) -> Bool {
  every i in 0..links.size {
    every j in 0..i { links[i].student_id != links[j].student_id }
  }
}

spec fn can_be_settled(db: State, links: [Link]) -> Bool {
  facts.can_be_handed_back(db, links) or facts.can_be_accepted(db, links)
}

// If a student came twice, so would the one who hands her a calculator, and so on back to the
// first.
proof fn nobody_comes_twice(db: State, links: [Link]) {
  claim if can_be_settled(db, links) { are_different(links) }

  if can_be_settled(db, links) {
    prove every i in 1..links.size { links[i].student_id != links[0].student_id } by {
      prove facts.should_hand(db, links[i - 1], links[i]) and facts.is_current(db, links[i - 1])
    }

    prove every i in 0..links.size {
      every j in 0..i { links[i].student_id != links[j].student_id }
    }
  }
}

// A calculator that's handed back was reported only by the student before its borrower.
proof fn no_outsider_has_one(db: State, links: [Link]) {
  claim every at in 0..links.size {
    every id: Text {
      if facts.can_be_handed_back(db, links)
          and (at > 0 or facts.is_circle(db, links))
          and facts.is_student(db, id)
          and facts.found_by(db, id) == links[at].issued {
        is_among(links, id)
      }
    }
  }
}

// Each calculator in a chain goes to the student before its borrower, apart from the first one's.
proof fn chain_loses_nothing(before: State, after: State, links: [Link]) {
  require facts.is_consistent(before), facts.can_be_accepted(before, links)
  require identical(after.students, before.students), identical(after.reports, before.reports)
  require every link in links { loan_of(after, link.student_id) == link.found }
  require every id: Text {
    is_among(links, id) or identical(after.loans.row(id), before.loans.row(id))
  }

  require lists_its_ends(before, after, links)
  claim facts.is_accounted_for(before, after)

  prove every i in 1..links.size { loan_of(after, links[i - 1].student_id) == links[i].issued }
  prove every i in 0..links.size {
    every id: Text {
      if links[i].found is some(number) and loan_of(before, id) == number {
        i + 1 < links.size and links[i + 1].student_id == id
      }
    }
  }

  prove every i in 0..links.size { links[i].found is none or links[i].found != links[0].issued }
  prove facts.is_consistent(after)
}

// These students only trade among themselves: each takes a calculator that one of them gives.
spec fn is_exchange(db: State, links: [Link]) -> Bool {
  every link in links {
    facts.is_current(db, link)
      and facts.is_undisputed(db, link)
      and (any giver in links { giver.issued == link.found })
      and any taker in links { taker.found == link.issued }
  }
}

proof fn circle_is_exchange(db: State, links: [Link]) {
  require facts.is_circle(db, links)
  claim is_exchange(db, links)

  prove every i in 0..links.size {
    links[i].found == links[if i + 1 < links.size { i + 1 } else { 0 }].issued
      and links[i].issued == links[if i > 0 { i - 1 } else { links.size - 1 }].found
      and facts.is_undisputed(db, links[i])
  }
}

proof fn join_circles(db: State, circles: [List<Link>], links: [Link]) {
  require every circle in circles { facts.is_circle(db, circle) }
  require links == circles.flat_map(circle => circle)
  claim every circle in circles {
    every link in circle { links.has(link) }
  }

  claim every link in links {
    any circle in circles { circle.has(link) }
  }

  claim is_exchange(db, links)

  prove every circle in circles { is_exchange(db, circle) } by { circle_is_exchange(db, circle) }
}

proof fn circles_lose_nothing(before: State, after: State, links: [Link]) {
  require facts.is_consistent(before), is_exchange(before, links)
  require identical(after, State { ..before, loans: after.loans, history: after.history })
  require every link in links { loan_of(after, link.student_id) == link.found }
  require every id: Text {
    is_among(links, id) or identical(after.loans.row(id), before.loans.row(id))
  }

  claim facts.is_accounted_for(before, after)
}
