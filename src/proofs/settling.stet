// Facts about circles and chains, for the proofs in settling.stet.
part of settling

spec fn are_different(links: [Link]) -> Bool {
  every i in 0..links.size {
    every j in 0..i { links[i].student_id != links[j].student_id }
  }
}

// If a student came twice, so would the one who hands her a calculator, and so on back to the
// first.
proof fn nobody_comes_twice(db: State, links: [Link]) {
  claim if facts.can_be_handed_back(db, links) { are_different(links) }

  if facts.can_be_handed_back(db, links) {
    prove every i in 1..links.size { links[i].student_id != links[0].student_id } by {
      prove facts.should_hand(db, links[i - 1], links[i]) and facts.is_current(db, links[i - 1])
    }

    prove every i in 0..links.size {
      every j in 0..i { links[i].student_id != links[j].student_id }
    }
  }
}

// A calculator that's handed back was reported only by the student before its borrower.
proof fn no_outsider_has_one(db: State, links: [Link]) {
  claim every at in 0..links.size {
    every id: Text {
      if facts.can_be_handed_back(db, links)
          and (at > 0 or facts.is_circle(db, links))
          and facts.is_student(db, id)
          and facts.found_by(db, id) == links[at].issued {
        is_among(links, id)
      }
    }
  }
}
