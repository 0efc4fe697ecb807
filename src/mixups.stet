// The circles, chains and conflicts among the saved reports, with the students who are in them.
import ../share/limits { Number }
import ./access { Viewer }
import ./borrowers { Borrower }
import ./state { State }
import ./tangle { Bag, ChainEnd, ChainStart }

// One student's part in a circle or a chain. It has all that a decision about her rests on.
pub data Link { student_id: Text, issued: Number?, found: Number?, revision: Text? }

// Each student has the next one's calculator, and the last has the first's. `id` is the first's.
pub data Circle { key id: Text, students: List<Borrower>, links: List<Link> }

// Each student but the last has the next one's calculator.
pub data Chain {
  key id: Text,
  students: List<Borrower>,
  links: List<Link>,
  start: ChainStart,
  end: ChainEnd,
}

pub data Conflict { key number: Number, owner: Borrower?, students: List<Borrower> }

pub data Mixups { circles: List<Circle>, chains: List<Chain>, conflicts: List<Conflict> }

pub fn link_of(db: State, viewer: Viewer, student_id: Str) -> Link {
  (loan, report) = (viewer.loan(db, student_id), viewer.report(db, student_id))
  Link { student_id, issued: loan?.number, found: report?.found, revision: report?.revision }
}

fn Link.bag(self) -> Bag {
  Bag { issued: @issued, found: @found, has_reported: @revision is not none }
}

pub fn find(db: State, viewer: Viewer) -> Mixups {
  // These are in the order of their ids, so renaming a student doesn't change where a circle
  // begins.
  links = db.students.all().keys().map(id => link_of(db, viewer, id))
  found = tangle.untangle(links.map(link => link.bag()))
  Mixups {
    circles: found.circles.map(circle => Circle {
      id: links[circle[0]].student_id,
      students: circle.map(at => borrowers.one(db, viewer, links[at].student_id)),
      links: circle.map(at => links[at]),
    }),
    chains: found.chains.map(chain => Chain {
      id: links[chain.students[0]].student_id,
      students: chain.students.map(at => borrowers.one(db, viewer, links[at].student_id)),
      links: chain.students.map(at => links[at]),
      start: chain.start,
      end: chain.end,
    }),
    conflicts: found.conflicts.keys().sorted().map(number => Conflict {
      number,
      owner: borrowers.of_number(db, viewer, number),
      students: borrowers.holding(db, viewer, number),
    }),
  }
}
