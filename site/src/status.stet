// How each status is worded and colored.
import ../../src/borrowers { Status }

pub table label(status: Status) -> Str {
  :has_own      => "Has their own"
  :mixed_up     => "Has another"
  :conflict     => "In conflict"
  :empty_handed => "Has none"
  :waiting      => "Not reported"
  :no_loan      => "No loan"
}

pub view StatusLabel(status: Status) {
  <span class="student-status is-{status.name}">{label(status)}</span>
}
