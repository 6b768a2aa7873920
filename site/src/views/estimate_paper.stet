// An estimate, as the client sees it.
import ../estimate_text
import ../rules/estimate { Estimate }
import ../words
import ./paper { Lines, Paper, Signatures }

pub view EstimatePaper(estimate: Estimate, position: Size) {
  <Paper
    title="Estimate {words.estimate_number(position)}"
    seal={words.outcome_title(estimate.outcome)}
    is_accepted={estimate.outcome is :agreed(_)}
    terms={estimate.terms}
    date={estimate.date}
  >
    <p>{estimate_text.opening(estimate)}</p>
    <Lines lines={estimate_text.lines(estimate)} total={estimate.total()} terms={estimate.terms}/>
    if estimate.outcome is :agreed(consent) {
      <p class="consent">"{words.consent(consent)}."</p>
    } else if estimate.outcome == :sent {
      <Signatures label="Agreed for {estimate.terms.client}"/>
    }
  </Paper>
}
