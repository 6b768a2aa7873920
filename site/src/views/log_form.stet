import time { Date }
import widgets/toasts
import ../desk
import ../rules/contract { Contract }
import ../rules/deliverable { Deliverable }
import ../rules/order { Entry, Work }
import ../rules/rounds { Class }
import ../rules/terms { LoggedHours }
import ../words

pub view LogForm(card: Deliverable, contract: Contract) {
  var request: Size? = card.current_work().request
  var hours: LoggedHours? = none
  var date: Date? = desk.date
  var note = ""

  live class = if @request is some(index) and index < card.requests.size {
    card.verdict(index, contract.terms.included_rounds).class()
  } else {
    Class.included
  }

  // The form offers the latest request, whenever one is recorded or undone here. Another tab's
  // mustn't change who pays for the hours that are being typed.
  task follow_the_latest_request {
    restart on card.requests.size

    is_gone = @request is some(index) and index >= card.requests.size
    if is_gone or not desk.was_changed_elsewhere { @request = card.current_work().request }
  }

  fn log() {
    entry = Entry {
      work: Work { deliverable: card.id, request: @request },
      date: @date else return,
      hours: @hours else return,
      note: @note.trim(),
    }

    if not desk.change(it => it.log(entry)) { return }
    (@hours, @note) = (none, "")
    toasts.show("Logged {words.hours(entry.hours)} as {@class.name}.")
  }

  <form on.submit={log()}>
    <label>
      "Spent on"
      <select value={edit @request}>
        <option value="">{words.work(card, none, contract.terms)}</option>
        for index in 0..card.requests.size {
          <option value="{index}">{words.work(card, index, contract.terms)}</option>
        }
      </select>
    </label>
    <p class="counts-as {@class.name}">"These hours will be " <strong>{@class.name}</strong>"."</p>
    <div class="fields">
      <label>"Hours" <input required inputmode="decimal" value={edit @hours}/></label>
      <label>"Date" <input required type="date" value={edit @date}/></label>
    </div>
    <div class="last">
      <label>"Note" <input placeholder="Optional" value={edit @note}/></label>
      <button>"Log hours"</button>
    </div>
  </form>
}
