// The questions that every backward move asks, and the verdict that their answers lead to.
import icons { Icon }
import ../rules/rounds { Answers, Asker, Case, Cause, judge }
import ../rules/stage { Stage }
import ../rules/terms { Terms }
import ../words
import ./marks { Stamp }

// Answers that are still being filled in. Neither choice has a default, since a wrong guess would
// cost somebody money.
pub data Form {
  asker: Asker? = none,
  cause: Cause? = none,
  name: Text = "",
  note: Text = "",
  was_submitted: Bool = false,
}

pub fn Form.of(answers: Answers) -> Form {
  Form { asker: answers.asker, cause: answers.cause, name: answers.name, note: answers.note }
}

pub fn Form.answers(self) -> Answers? {
  Answers { asker: try @asker, cause: try @cause, name: @name.trim(), note: @note.trim() }
}

// Returns the answers if they're complete. The browser's own check lets a note of only spaces by.
pub fn Form.submit(edit self) -> Answers? {
  @was_submitted = true
  if @note.is_blank() { none } else { @answers() }
}

table asker_label(asker: Asker) -> Str {
  :client => "The client"
  :agency => "Our team"
}

table cause_label(cause: Cause) -> (Str, Str) {
  :feedback  => ("Feedback", "The work met the brief, but should be different.")
  :mistake   => ("Our mistake", "We got it wrong, or missed what we were told.")
  :new_scope => ("New scope", "The brief never asked for this.")
}

pub view AnswerFields(edit entered: Form) {
  <label>
    "What changed?"
    <textarea
      required
      autofocus
      rows="2"
      placeholder="The client may read this on a change order."
      value={edit @entered.note}
    ></textarea>
  </label>
  if @entered.was_submitted and @entered.note.is_blank() {
    <p class="danger" role="alert">"Say what changed."</p>
  }
  <fieldset class="choices">
    <legend>"Who asked?"</legend>
    for asker in Asker.all {
      <label class="choice">
        <input
          type="radio"
          name="asker"
          required
          checked={@entered.asker == asker}
          on.change={@entered.asker = asker}
        />
        <strong>{asker_label(asker)}</strong>
      </label>
    }
    <input aria-label="Their name" placeholder="Their name (optional)" value={edit @entered.name}/>
  </fieldset>
  <fieldset class="choices">
    <legend>"What kind of change is it?"</legend>
    for cause in Cause.all {
      (label, hint) = cause_label(cause)
      <label class="choice">
        <input
          type="radio"
          name="cause"
          required
          aria-label={label}
          checked={@entered.cause == cause}
          on.change={@entered.cause = cause}
        />
        <strong>{label}</strong>
        <small>{hint}</small>
      </label>
    }
  </fieldset>
}

pub view ReopenedAlert(reopened: [Stage]) {
  if not reopened.is_empty() {
    <p class="reopens billable" role="alert">
      <Icon name={icons.lock_open}/>
      "This reopens {words.reopened(reopened)}."
    </p>
  }
}

pub view VerdictPreview(case: Case?, earlier: [Case], terms: Terms) {
  <div role="status">
    if case is some(asked) {
      verdict = judge(asked, earlier, terms.included_rounds)
      <div class="verdict {verdict.class().name}">
        <header><h3>{verdict.class().title}</h3><Stamp verdict={verdict}/></header>
        <p>{words.explanation(verdict, asked, earlier, terms)}</p>
      </div>
    } else {
      <div class="verdict undecided">
        <p>"Say who asked and what kind of change it is, and you'll see who pays for it."</p>
      </div>
    }
  </div>
}
