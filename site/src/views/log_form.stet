import time { Date }
import widgets/toasts
import ../desk
import ../dialogs
import ../rules/contract { Contract }
import ../rules/deliverable { Deliverable }
import ../rules/figures
import ../rules/order { Entry, Work }
import ../rules/terms { Hours, LoggedHours }
import ../words

// Returns all that a card's hours can be spent on.
fn work_on(card: Deliverable) -> List<Work> {
  [Work { deliverable: card.id }] + card.requested_work()
}

pub view LogForm(card: Deliverable, contract: Contract) {
  var hours: LoggedHours? = none
  var date: Date? = desk.date
  var note = ""

  // Where there's a choice it has no default, since a wrong guess would cost somebody money.
  live choices = work_on(card)
  live choice: Size? = if card.requests.is_empty() {
    0
  } else {
    @choices.find_where(it => it == dialogs.chosen_work)
  }

  live would_hold: Hours = if @choice is some(at) and @hours is some(typed) {
    figures.would_hold(contract, @choices[at], typed)
  } else {
    0
  }

  // A request that's undone mustn't leave its place chosen for the next one.
  task forget_a_request_that_has_gone {
    restart on card.requests.size

    if not @choices.any(it => it == dialogs.chosen_work) { dialogs.choose_work(none) }
  }

  // Returns whether the hours were logged.
  fn log() -> Bool {
    entry = Entry {
      work: @choices[@choice else return false],
      date: @date else return false,
      hours: @hours else return false,
      note: @note.trim(),
    }

    held = figures.would_hold(contract, entry.work, entry.hours)
    if not desk.change(it => it.log(entry)) { return false }
    (@hours, @note) = (none, "")
    class = contract.class_of(entry.work) else panic("every logged hour has a class")
    logged = "Logged {words.hours(entry.hours)} as {class.name}"
    toasts.show(if held > 0 { "{logged}, with {words.hours(held)} held." } else { "{logged}." })
    true
  }

  // Until its form is reset, a browser marks the emptied Hours field as refused.
  <form on.submit={if log() { form.reset() }}>
    <label>
      "Spent on"
      <select
        required
        value={@choice}
        on.change={dialogs.choose_work(value.map(at => @choices[at]))}
      >
        if not card.requests.is_empty() { <option value=""></option> }
        for at, work in @choices key at {
          <option value="{at}">{words.work(card, work.request, contract.terms)}</option>
        }
      </select>
    </label>
    if @choice is some(at) and contract.class_of(@choices[at]) is some(class) {
      <p class="counts-as {class.name}">"These hours will be " <strong>{class.name}</strong>"."</p>
    } else {
      <p class="counts-as">"Choose what these hours were spent on."</p>
    }
    <div class="fields">
      <label>"Hours" <input required inputmode="decimal" value={edit @hours}/></label>
      <label>"Date" <input required type="date" value={edit @date}/></label>
    </div>
    <p class="would-hold held" role="status">
      if @would_hold > 0 {
        "{words.hours(@would_hold)} would be held, until the client agrees to more."
      }
    </p>
    <div class="last">
      <label>"Note" <input placeholder="Optional" value={edit @note}/></label>
      <button>"Log hours"</button>
    </div>
  </form>
}
