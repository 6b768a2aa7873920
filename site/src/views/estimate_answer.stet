// The buttons that record what became of a Sent estimate.
import time { Date }
import widgets/dialog
import ../desk
import ../rules/estimate { Consent, Estimate, Outcome }
import ../words

fn record(position: Size, seen: Estimate, outcome: Outcome) -> ignorable Bool {
  desk.change(contract => contract.answer_estimate(position, seen, outcome))
}

pub view AnswerButtons(estimate: Estimate, position: Size) {
  var is_agreeing = false
  live number = words.estimate_number(position)

  <button aria-label="Withdraw {@number}" on.click={record(position, estimate, :withdrawn)}>
    "Withdraw"
  </button>
  <button aria-label="Mark as declined: {@number}" on.click={record(position, estimate, :declined)}>
    "Mark as declined"
  </button>
  <button class="primary" aria-label="Mark as agreed: {@number}" on.click={@is_agreeing = true}>
    "Mark as agreed"
  </button>
  if @is_agreeing {
    <AgreeDialog estimate={estimate} position={position} on.close={@is_agreeing = false}/>
  }
}

view AgreeDialog(estimate: Estimate, position: Size, on.close) {
  var opened_with = estimate
  var name = ""
  var date: Date? = desk.date

  fn submit() {
    consent = Consent { name: @name.trim(), date: @date else return }
    if record(position, @opened_with, :agreed(consent)) { on.close() }
  }

  <dialog.AlertDialog class="question" aria-label="Agree an estimate" on.close={on.close()}>
    <form on.submit={submit()}>
      <h2>
        "{words.estimate_number(position)} is agreed, for {words.money(@opened_with.total(), @opened_with.terms)}"
      </h2>
      <div class="fields">
        <label>
          "Who agreed?" <input required pattern=".*\\S.*" autofocus value={edit @name}/>
        </label>
        <label>"When?" <input required type="date" value={edit @date}/></label>
      </div>
      <footer>
        <button type="button" on.click={on.close()}>"Cancel"</button>
        <button class="primary">"Save"</button>
      </footer>
    </form>
  </dialog.AlertDialog>
}
