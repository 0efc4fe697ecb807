// A chain of handovers that doesn't close, and whom to ask about it.
import icons { Icon }
import ../../src/borrowers { Borrower }
import ../../src/mixups { Chain }
import ./answer_dialog { RecordButton }
import ./handovers { Handovers }
import ./parts { Tag, whereabouts }
import ./settle { ChainQuestion }

data Lead { student: Borrower, advice: Text }

fn Lead.new(student: Borrower, advice: Str) -> Lead { Lead { student, advice } }

// Returns the student who is likeliest to know more.
fn best_lead(chain: Chain, is_last_missing: Bool) -> Lead {
  (first, last) = (chain.students[0], chain.students[chain.students.size - 1])
  match (chain.start, chain.end) {
    (:unreported(number), :not_reported) =>
      Lead(last, "They haven't reported. If they have #{number}, this becomes a circle.")
    (_, :not_reported) =>
      Lead(last, "They haven't reported, and may not know that someone else has theirs.")
    (_, :not_on_loan(number)) if is_last_missing =>
      Lead(last, "They have the missing #{number}. They can keep it, or hand it in.")
    (_, :not_on_loan(number)) =>
      Lead(last, "They reported #{number}, which isn't on loan to anyone. Have them read it again.")
    (_, :disputed(number)) =>
      Lead(last, "They reported #{number}, and so did someone else. Have them read it again.")
    (:unreported(number), :empty_handed) => Lead(
      first,
      "{last.name} has no calculator, so the trail ends. Ask where #{number} was last seen.",
    )
    (_, :empty_handed) => Lead(last, "They have no calculator. See that they get their own back.")
  }
}

pub view ChainCard(chain: Chain, is_last_missing: Bool, on.accept: ChainQuestion) {
  live first = chain.students[0]
  live has_handovers = chain.students.size > 1
  live can_hand_back = @has_handovers and chain.end is :empty_handed

  <article class="card stack chain">
    <h3>
      match chain.start {
        :unreported(number) => {
          "Nobody has reported {@first.name}'s " <Tag number={number}/>
        }
        :disputed(number) => {
          "There's a conflict over {@first.name}'s " <Tag number={number}/>
        }
        :no_loan => "{@first.name} has a calculator, but no loan"
      }
    </h3>
    if @has_handovers { <Handovers students={chain.students}/> }
    <Ask lead={best_lead(chain, is_last_missing)}/>
    if chain.acceptance is not none or @can_hand_back {
      <div class="row">
        if chain.acceptance is some(acceptance) {
          <button
            aria-label="Accept this chain: {@first.name}"
            on.click={on.accept(ChainQuestion { students: chain.students, acceptance })}
          >
            "Accept this chain"
          </button>
        }
        if @can_hand_back {
          <button
            aria-label="These have been handed over: {@first.name}"
            on.click={settle.hand_back(chain.students[1..], chain.links)}
          >
            "These have been handed over"
          </button>
        }
      </div>
    }
  </article>
}

view Ask(lead: Lead) {
  live student = lead.student

  <div class="ask">
    <Icon name={icons.message_circle}/>
    <div>
      <strong>"Ask {@student.name}"</strong>
      <small>"{@student.class} · {whereabouts(@student.teacher, @student.room)}"</small>
      <p>{lead.advice}</p>
    </div>
    <RecordButton student={@student}/>
  </div>
}
