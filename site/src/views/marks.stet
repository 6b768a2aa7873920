// The small marks that show hours and verdicts in the same way on every screen.
import ../rules/figures { Tally }
import ../rules/rounds { Class, Verdict }
import ../words

pub view Stamp(verdict: Verdict) {
  <span class="stamp {verdict.class().name}">{words.verdict_title(verdict)}</span>
}

// The figures that a bar shows are always beside it in words, so a screen reader skips it.
pub view HoursBar(tally: Tally) {
  <div class="hours-bar" aria-hidden="true">
    for class in Class.all if tally.of(class) > 0 {
      <span class={class.name} style.flex-grow="{tally.of(class).units}"></span>
    }
  </div>
}

// Draws a dot for each round that's included, and another for each one past those.
pub view RoundDots(used: Size, included: Size) {
  <span class="rounds">
    <span class="dots" aria-hidden="true">
      for index in 0..max(used, included) {
        <i
          class={if index < included { "included" } else { "billable" }}
          class.used={index < used}
        ></i>
      }
    </span>
    "{used} of {included.with_noun("round", "rounds")}"
  </span>
}
