// How hours, money and verdicts are put into words.
import locale
import time { Date }
import ./rules/deliverable { Deliverable }
import ./rules/estimate { Consent, Outcome }
import ./rules/rounds { Answers, Case, Verdict, rounds }
import ./rules/stage { Stage }
import ./rules/terms { Hours, Money, Terms }

pub fn hours(amount: Hours) -> Text { "{locale.number(amount, max_decimals: 2)} h" }

pub fn money(amount: Money, terms: Terms) -> Text { locale.money(amount, terms.currency.code) }

pub fn day(date: Date) -> Text { locale.date(date, :month_and_day) }

pub fn verdict_title(verdict: Verdict) -> Text {
  match verdict {
    :own_fix => "Our fix"
    :own_idea => "Our idea"
    :before_delivery => "Early feedback"
    :after_our_fix => "After our fix"
    :included_round(number) => "Round {number}"
    :extra_round(number) => "Extra round {number}"
    :reopened => "After approval"
    :new_scope => "New scope"
  }
}

// Names the approvals that a request went back on, as in "the signed-off concept".
pub fn reopened(stages: [Stage]) -> Text {
  locale.list(stages.map(stage => if stage == :approved {
    "the approved work"
  } else {
    "the signed-off {stage.name}"
  }))
}

// The line that a card and a history put under a request, if it went back on any.
pub fn reopening(stages: [Stage]) -> Text? {
  if stages.is_empty() { none } else { "Reopened {reopened(stages)}" }
}

// Says why the versions from `first` to `last` count as one, if there are several.
fn one_version(first: Size, last: Size) -> Text {
  fixes = locale.list(List.filled_by(last - first, at => "v{first + 1 + at}"))
  match last - first {
    0 => ""
    1 => "{fixes} only delivers our fix, so it counts as one version with v{first}. "
    else => "{fixes} only deliver our fixes, so they count as one version with v{first}. "
  }
}

// Says which round some feedback is in, and why.
fn round_for(case: Case, earlier: [Case]) -> Text {
  opened = rounds(earlier)
  at = case.round_among(opened) else {
    why = if case.is_old { "" } else { one_version(case.counts_as, case.version) }
    return "{why}This is the first feedback on v{case.version}, so it opens a round."
  }

  version = opened[at].version
  is_apart = case.is_old
    or (version == case.version and opened.count(it => it.counts_as == case.counts_as) > 1)
  why = if is_apart { "" } else { one_version(case.counts_as, max(version, case.version)) }
  "{why}This joins the round that v{version} already has, so it doesn't use another."
}

// Says why a request has its verdict, given the requests that came before it.
pub fn explanation(verdict: Verdict, case: Case, earlier: [Case], terms: Terms) -> Text {
  billed = "It's billable at {money(terms.rate, terms)} an hour."
  joins = round_for(case, earlier)
  as_approved = if case.counts_as_approved {
    one_version(case.counts_as, case.version)
  } else if case.reopened.is_empty() {
    "This follows feedback that went back on a sign-off. "
  } else {
    ""
  }

  match verdict {
    :own_fix => "We absorb the hours, and the client keeps their rounds."
    :own_idea => "The client didn't ask for this, so we absorb the hours and no round is used."
    :before_delivery => "Nothing has been delivered yet, so it's included and no round is used."
    :after_our_fix =>
      "Our fix reopened what the client had signed off, so this is included and no round is used."
    :included_round(number) => "{joins} It's {number} of the {terms.included_rounds} included."
    :extra_round(_) => "{joins} The contract includes {terms.included_rounds}. {billed}"
    :reopened =>
      "{as_approved}The client is changing what they approved. {billed} No round is used."
    :new_scope => "It's outside the brief. {billed} No round is used."
  }
}

pub fn asker(answers: Answers, terms: Terms) -> Text {
  side = if answers.asker == :client { terms.client } else { terms.agency }
  if answers.name.is_empty() { side } else { "{answers.name}, {side}" }
}

// Tells one step of a card's history.
pub fn step(card: Deliverable, at: Size, terms: Terms) -> Text {
  (from, to) = (card.stage_before(at), card.steps[at].stage)
  match card.steps[at].event {
    :started => "Briefed"
    :advanced => "Moved to {to.title}"
    :signed_off(stage) => "{stage.title} signed off"
    :delivered(version) => "v{version} delivered"
    :approved(version) => "v{version} approved"
    :requested(index) => {
      request = card.requests[index]
      move = if from == to { "Asked" } else { "Sent back to {to.title}" }
      about = if request.version > 0 { " on v{request.version}" } else { "" }
      "{move}{about} by {asker(request.answers, terms)}"
    }
  }
}

// Names what some hours were spent on: one of the card's requests, or else its first agreed work.
pub fn work(card: Deliverable, request: Size?, terms: Terms) -> Text {
  index = request else return "Agreed work"
  "{verdict_title(card.verdict(index, terms.included_rounds))}: {card.requests[index].answers.note}"
}

pub fn order_number(index: Size) -> Text { "CO-{(index + 1).zero_pad(3)}" }

pub fn estimate_number(index: Size) -> Text { "EST-{(index + 1).zero_pad(3)}" }

pub fn consent(given: Consent) -> Text {
  "Agreed by {given.name} on {locale.date(given.date, :long)}"
}

pub table outcome_title(outcome: Outcome) -> Str {
  :sent      => "Sent"
  :agreed(_) => "Agreed"
  :declined  => "Declined"
  :withdrawn => "Withdrawn"
}
