// The circles, chains and conflicts among the saved reports, with the students who are in them.
part proofs/mixups

import ../share/limits { Number }
import ./access { Viewer }
import ./borrowers { Borrower }
import ./facts
import ./state { State }
import ./tangle { Bag, ChainEnd, ChainStart }

// One student's part in a circle or a chain. It has all that a decision about her rests on.
pub data Link { student_id: Text, issued: Number?, found: Number?, revision: Text? }

// Each student has the next one's calculator, and the last has the first's. `id` is the first's.
pub data Circle { key id: Text, students: List<Borrower>, links: List<Link> }

// All that accepting a chain rests on. A student's history grows with each change to her loan, so
// its size shows one that has changed back. The last number can't go missing while a report of it
// stands, so it can't have left the list and come back.
pub data Acceptance { links: List<Link>, history_sizes: List<Int>, is_last_missing: Bool }

// Each student but the last has the next one's calculator. `acceptance` is none if the chain can't
// be accepted.
pub data Chain {
  key id: Text,
  students: List<Borrower>,
  links: List<Link>,
  start: ChainStart,
  end: ChainEnd,
  acceptance: Acceptance?,
}

pub data Conflict { key number: Number, owner: Borrower?, students: List<Borrower> }

pub data Mixups { circles: List<Circle>, chains: List<Chain>, conflicts: List<Conflict> }

pub fn link_of(db: State, viewer: Viewer, student_id: Str) -> Link {
  (loan, report) = (viewer.loan(db, student_id), viewer.report(db, student_id))
  Link { student_id, issued: loan?.number, found: report?.found, revision: report?.revision }
}

fn bags_of(links: [Link]) -> List<Bag> {
  claim are_their_bags(links, result)

  var bags = List<Bag>()
  for link in links {
    bags.push(Bag {
      issued: link.issued,
      found: link.found,
      has_reported: link.revision is not none,
    })
  }

  bags
}

// These are in the order of their ids, so renaming a student doesn't change where a circle begins.
fn everyone(db: State, viewer: Viewer) -> List<Link> {
  proved require viewer.is_teacher
  claim is_everyone(db, result)

  db.students.all().keys().map(id => link_of(db, viewer, id))
}

pub fn find(db: State, viewer: Viewer) -> Mixups {
  proved require viewer.is_teacher
  claim if facts.is_consistent(db) { succeeds }

  // The circles are just those that the saved loans and reports make.
  claim if succeeds {
    every circle in result.circles { facts.is_circle(db, circle.links) }
  }

  claim if succeeds and facts.is_consistent(db) {
    every chosen: List<Link> {
      if facts.is_circle(db, chosen) {
        any circle in result.circles { circle.links == chosen }
      }
    }
  }

  // So are the chains and the conflicts.
  claim if succeeds and facts.is_consistent(db) { are_the_chains(db, result.chains) }
  claim if succeeds {
    every number: Number {
      (any conflict in result.conflicts { conflict.number == number })
        == facts.is_disputed(db, number)
    }
  }

  // No mix-up is listed twice, and each names the students and the numbers that are in its links.
  claim if succeeds { are_separate(result.circles, result.chains) }
  claim if succeeds {
    (every circle in result.circles { are_named(circle.links, circle.students) })
      and every chain in result.chains { are_named(chain.links, chain.students) }
  }

  links = everyone(db, viewer)
  bags = bags_of(links)
  prove if facts.is_consistent(db) { tangle.is_each_issued_once(bags) }
  found = tangle.untangle(bags)
  var circles = List<Circle>(), chains = List<Chain>()
  for places in found.circles { circles.push(circle_of(db, viewer, links, places)) }

  proof same_circles(db, links, bags, found.circles, circles)
  for chain in found.chains { chains.push(chain_of(db, viewer, links, chain)) }

  prove if facts.is_consistent(db) { are_the_chains(db, chains) } by {
    same_chains(db, links, bags, found.chains, chains)
  }

  prove every number: Number { found.conflicts.has(number) == facts.is_disputed(db, number) } by {
    same_dispute(db, links, bags, number)
  }

  proof stay_separate(db, links, found, circles, chains)
  conflicts = conflicts_over(db, viewer, found.conflicts)
  Mixups { circles, chains, conflicts }
}

fn circle_of(db: State, viewer: Viewer, all: [Link], places: [Size]) -> Circle {
  proved require viewer.is_teacher and is_everyone(db, all)
  claim succeeds and are_at(all, places, result.links) and are_named(result.links, result.students)

  links = places.map(at => all[at])
  Circle { id: links[0].student_id, students: students_of(db, viewer, links), links }
}

fn chain_of(db: State, viewer: Viewer, all: [Link], chain: tangle.Chain) -> Chain {
  proved require viewer.is_teacher and is_everyone(db, all)
  claim succeeds and shows(all, chain, result) and are_named(result.links, result.students)

  links = chain.students.map(at => all[at])
  Chain {
    id: links[0].student_id,
    students: students_of(db, viewer, links),
    links,
    start: chain.start,
    end: chain.end,
    acceptance: if can_accept(chain.start, chain.end) {
      some(acceptance_of(db, links))
    } else {
      none
    },
  }
}

pub table can_accept(start: ChainStart, end: ChainEnd) -> Bool {
  :disputed(_) | _                                => false
  _            | :empty_handed or :not_on_loan(_) => true
  _            | _                                => false
}

pub fn acceptance_of(db: State, links: [Link]) -> Acceptance {
  claim result.links == links and facts.is_as_seen(db, result)

  Acceptance {
    links,
    history_sizes: links.map(link => db.history.count_under(link.student_id)),
    is_last_missing: links.last()?.found is some(number) and db.missing.has(number),
  }
}

fn students_of(db: State, viewer: Viewer, links: [Link]) -> List<Borrower> {
  proved require viewer.is_teacher and every link in links { facts.is_current(db, link) }
  claim succeeds and are_named(links, result)

  links.map(link => borrowers.one(db, viewer, link.student_id))
}

fn conflicts_over(db: State, viewer: Viewer, numbers: Set<Number>) -> List<Conflict> {
  claim if viewer.is_teacher and facts.is_consistent(db) { succeeds }
  claim if succeeds {
    every number: Number {
      (any conflict in result { conflict.number == number }) == numbers.has(number)
    }
  }

  sorted = numbers.keys().sorted()
  var conflicts = List<Conflict>()
  for done, number in sorted {
    invariant conflicts.size == done and every i in 0..done { conflicts[i].number == sorted[i] }

    conflicts.push(conflict_over(db, viewer, number))
  }

  conflicts
}

fn conflict_over(db: State, viewer: Viewer, number: Number) -> Conflict {
  claim if viewer.is_teacher and facts.is_consistent(db) { succeeds }

  Conflict {
    number,
    owner: borrowers.of_number(db, viewer, number),
    students: borrowers.holding(db, viewer, number),
  }
}

// ## For the claims

pub spec fn are_the_chains(db: State, chains: [Chain]) -> Bool {
  (every chain in chains { facts.is_chain(db, chain.links, chain.start, chain.end) })
    and every links: List<Link> {
      every start: ChainStart {
        every end: ChainEnd {
          if facts.is_chain(db, links, start, end) { has_chain(chains, links, start, end) }
        }
      }
    }
}

pub spec fn has_chain(chains: [Chain], links: [Link], start: ChainStart, end: ChainEnd) -> Bool {
  any chain in chains {
    chain.links == links and chain.start == start and chain.end == end
  }
}

spec fn are_apart(these: [Link], those: [Link]) -> Bool {
  every i in 0..these.size {
    every j in 0..those.size { these[i].student_id != those[j].student_id }
  }
}

spec fn are_separate(circles: [Circle], chains: [Chain]) -> Bool {
  (every a in 0..circles.size {
    every b in 0..a { are_apart(circles[a].links, circles[b].links) }
  })
    and every a in 0..chains.size {
      (every b in 0..a { are_apart(chains[a].links, chains[b].links) })
        and every b in 0..circles.size { are_apart(chains[a].links, circles[b].links) }
    }
}

spec fn are_named(links: [Link], students: [Borrower]) -> Bool {
  students.size == links.size and every i in 0..links.size {
    students[i].id == links[i].student_id
      and students[i].issued == links[i].issued
      and students[i].found == links[i].found
  }
}
