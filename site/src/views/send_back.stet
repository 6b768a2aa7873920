import widgets/dialog
import widgets/toasts
import ../desk
import ../dialogs { Question }
import ../rules/deliverable { Deliverable, Setback }
import ../rules/order { Entry }
import ../rules/refusal { Refusal }
import ../rules/rounds { Answers }
import ../rules/stage { Stage }
import ../rules/terms { LoggedHours, Terms }
import ../words
import ./answers { AnswerFields, Form, ReopenedAlert, VerdictPreview }

fn record(question: Question, setback: Setback, answers: Answers, hours: LoggedHours?) {
  today = desk.today()
  is_saved = desk.change(contract => {
    contract.change(question.card, card => card.send_back(setback, answers, today))
    if setback.to != setback.from { contract.place(question.card, question.before) }
    card = contract.deliverable(question.card) else fail Refusal.gone
    work = card.current_work()
    if hours is some(spent) { contract.log(Entry { work, date: today, hours: spent }) }
  })

  if not is_saved { return }
  dialogs.close_question()
  contract = desk.account?.contract else return
  card = contract.deliverable(question.card) else return
  dialogs.choose_work(card.current_work())
  verdict = card.verdict(card.requests.size - 1, contract.terms.included_rounds)
  toasts.show("{card.title}: {words.verdict_title(verdict)}, {verdict.class().name}.")
}

pub view SendBackDialog(question: Question, card: Deliverable, terms: Terms) {
  var entered = Form {}
  var to = question.to
  var version = card.version
  var hours: LoggedHours? = none

  live setback = Setback { from: question.from, to: @to, version: @version }
  live is_staying = @to == question.from

  fn submit() {
    answers = @entered.submit() else return
    record(question, @setback, answers, @hours)
  }

  <dialog.AlertDialog
    class="question"
    aria-label="Record a change"
    on.close={dialogs.close_question()}
  >
    <form on.submit={submit()}>
      <h2>
        if @is_staying { "A change to {card.title}" } else { "Why is {card.title} going back?" }
      </h2>
      <ReopenedAlert reopened={card.reopens(@setback)}/>
      <AnswerFields entered={edit @entered}/>
      <div class="fields">
        <label>
          "Goes to"
          <select value={edit @to}>
            for stage in Stage.all if stage != :approved and not question.from.is_before(stage) {
              <option value={stage.name}>
                if stage == question.from { "Stays in {stage.title}" } else { {stage.title} }
              </option>
            }
          </select>
        </label>
        if card.version > 0 {
          <label>
            "About version"
            <select value={edit @version}>
              for number in reverse 1..=card.version {
                <option value="{number}">"v{number}"</option>
              }
            </select>
          </label>
        }
        <label>
          "Hours spent so far"
          <input inputmode="decimal" placeholder="Optional" value={edit @hours}/>
        </label>
      </div>
      <VerdictPreview
        case={@entered.answers().map(answers => card.case_for(@setback, answers))}
        earlier={card.cases()}
        terms={terms}
      />
      <footer>
        <button type="button" on.click={dialogs.close_question()}>"Cancel"</button>
        <button class="primary">
          if @is_staying { "Record it" } else { "Send back" }
        </button>
      </footer>
    </form>
  </dialog.AlertDialog>
}
