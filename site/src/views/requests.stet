// A card's requests, grouped into rounds, and the dialog that corrects one.
import icons { Icon }
import locale
import widgets/dialog
import ../desk
import ../rules/contract { Contract }
import ../rules/deliverable { Deliverable }
import ../rules/figures
import ../rules/order { Work }
import ../rules/refusal { Refusal }
import ../rules/rounds { Answers, Case, Request }
import ../rules/terms { Terms }
import ../words
import ./answers { AnswerFields, Form, VerdictPreview }
import ./marks { Stamp }

pub view Requests(card: Deliverable, contract: Contract) {
  var correcting: Size? = none
  live groups = card.grouped(contract.terms.included_rounds)

  if @groups.is_empty() { <p class="muted">"Nobody has asked for a change yet."</p> }

  // The rounds come first, in order, and then whatever used none.
  for verdict in @groups.keys().sorted_by(it => (it.round() is none, it.round() else 0))
      key verdict {
    indexes = @groups.get(verdict) else continue
    <div class="group {verdict.class().name}">
      <header>
        <Stamp verdict={verdict}/>
        <span class="about">
          if verdict.round() is none {
            "no round used"
          } else {
            versions = Set.of(indexes.map(at => card.requests[at].version).sorted())
            "on {locale.list(versions.map(it => "v{it}"))}"
          }
        </span>
        <strong class="spent">
          {words.hours(figures.requests_tally(contract, card.id, indexes).total())}
        </strong>
      </header>
      <ul>
        for index in indexes {
          note = card.requests[index].answers.note
          <li>
            <span>{note}</span>
            <button
              class="ghost icon small"
              aria-label="Correct: {note}"
              data-tip="Correct this"
              on.click={@correcting = index}
            >
              <Icon name={icons.pencil}/>
            </button>
          </li>
        }
      </ul>
    </div>
  }
  if @correcting is some(index) and index < card.requests.size {
    agreement = contract.ledger.agreement(Work { deliverable: card.id, request: index })
    <CorrectionDialog
      key={index}
      card={card}
      index={index}
      terms={Terms { ..contract.terms, rate: agreement?.rate else contract.terms.rate }}
      on.close={@correcting = none}
    />
  }
}

fn correct(id: Int, index: Size, seen: Request, answers: Answers) -> Bool {
  desk.change(contract => contract.change(id, card => {
    if card.requests.get(index) != seen { fail Refusal.outdated }
    card.correct(index, answers)
  }))
}

view CorrectionDialog(card: Deliverable, index: Size, terms: Terms, on.close) {
  var opened_with = card.requests[index]
  var entered = Form.of(@opened_with.answers)
  live cases = card.cases()

  fn submit() {
    answers = @entered.submit() else return
    if correct(card.id, index, @opened_with, answers) { on.close() }
  }

  <dialog.AlertDialog class="question" aria-label="Correct a change" on.close={on.close()}>
    <form on.submit={submit()}>
      <h2>"Correct the record"</h2>
      <p class="muted">"Its hours are classed again, and later rounds are renumbered to match."</p>
      <AnswerFields entered={edit @entered}/>
      <VerdictPreview
        case={@entered.answers()
          .map(it => Case { ..@cases[index], asker: it.asker, cause: it.cause })}
        earlier={@cases[..index]}
        terms={terms}
      />
      <footer>
        <button type="button" on.click={on.close()}>"Cancel"</button>
        <button class="primary">"Save"</button>
      </footer>
    </form>
  </dialog.AlertDialog>
}
