// How many students have reported, and what they found.
import ../../src/borrowers { Borrower, Status }
import ./status { StatusLabel }

// A student with no loan and no calculator isn't counted.
const counted: List<Status> = [:has_own, :mixed_up, :conflict, :empty_handed, :waiting]

pub view Progress(students: [Borrower], children: view()) {
  fn count(wanted: Status) -> Int { students.count(student => student.status == wanted) }

  live total = students.size - count(:no_loan)

  <div class="card stack progress">
    <div class="row summary">
      <h2>"{@total - count(:waiting)} of {@total} reported"</h2> children()
    </div>
    <div class="bar" aria-hidden="true">
      for part in counted key part.name {
        if count(part) > 0 {
          <div class="is-{part.name}" style.flex-grow="{count(part)}"></div>
        }
      }
    </div>
    <dl>
      for part in counted key part.name {
        <div><dt><StatusLabel status={part}/></dt><dd>"{count(part)}"</dd></div>
      }
    </dl>
  </div>
}
