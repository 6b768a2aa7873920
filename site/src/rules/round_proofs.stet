// The brief's two rules about rounds, proved for every history of requests.
import ./deliverable { Deliverable }
import ./rounds { Case, is_open_for_a_fix, judge, rounds_of, standing_verdict }
import ./stage { Stage }

// A fix that clears no sign-off leaves the rounds just as they'd be without it, in any list of
// requests at all. One that does clear a sign-off also changes what later requests reopen.
pub proof fn a_fix_uses_no_round(before: [Case], fix: Case, after: [Case]) {
  require fix.cause == :mistake
  require not fix.reopened.has(:brief) and not fix.reopened.has(:concept)
  claim rounds_of(before + [fix] + after) == rounds_of(before + after)
  claim every stage in [Stage.brief, :concept] {
    is_open_for_a_fix(stage, before + [fix] + after) == is_open_for_a_fix(stage, before + after)
      and every deliveries: Size {
        standing_verdict(stage, deliveries, before + [fix] + after)
          == standing_verdict(stage, deliveries, before + after)
      }
  }

  if after.size > 0 { a_fix_uses_no_round(before, fix, after[..after.size - 1]) }
}

// As on any card, the old requests come first, and a version always counts as the same one.
pub spec fn are_one_cards(cases: [Case]) -> Bool {
  every later, case in cases {
    every earlier in 0..later {
      (cases[earlier].is_old or not case.is_old)
        and (cases[earlier].version != case.version or cases[earlier].counts_as == case.counts_as)
    }
  }
}

// A request's round number is its round's place among those of the whole history.
pub proof fn rounds_are_numbered_in_order(cases: [Case], at: Size, included_rounds: Size) {
  require are_one_cards(cases) and at < cases.size and cases[at].is_in_a_round(cases[..at])
  claim cases[at].round_among(rounds_of(cases)) is some(place)
    and judge(cases[at], cases[..at], included_rounds).round() == place + 1
    and rounds_of(cases)[place].counts_as == cases[at].counts_as

  if at < cases.size - 1 {
    rounds_are_numbered_in_order(cases[..cases.size - 1], at, included_rounds)
  }
}

proof fn no_version_has_two_rounds(cases: [Case]) {
  require cases.all(it => not it.is_old)
  claim rounds_of(cases).all_distinct(it => it.counts_as)

  if cases.size > 0 { no_version_has_two_rounds(cases[..cases.size - 1]) }
}

// Feedback on one version is in one round, and feedback on versions that don't count as one is in
// different rounds. Those that do count as one share theirs, unless old feedback has kept them
// apart.
pub proof fn one_version_is_one_round(card: Deliverable, a: Size, b: Size, included_rounds: Size) {
  spec cases = card.cases()

  require a < card.requests.size and card.verdict(a, included_rounds).round() is not none
  require b < card.requests.size and card.verdict(b, included_rounds).round() is not none

  spec is_one_round = card.verdict(a, included_rounds) == card.verdict(b, included_rounds)
  claim if card.requests[a].version == card.requests[b].version { is_one_round }
  claim if is_one_round { cases[a].counts_as == cases[b].counts_as }
  claim if cases[a].counts_as == cases[b].counts_as and card.requests.all(it => not it.is_old) {
    is_one_round
  }

  // Each one's number is its round's place in the same list.
  rounds_are_numbered_in_order(cases, a, included_rounds)
  rounds_are_numbered_in_order(cases, b, included_rounds)  // The same goes for the second.
  if card.requests.all(it => not it.is_old) { no_version_has_two_rounds(cases) }
}

// A card never counts a round that none of its requests is shown in.
pub proof fn every_round_has_feedback(cases: [Case], number: Size, included_rounds: Size) {
  require 1 <= number <= rounds_of(cases).size
  claim any at, case in cases { judge(case, cases[..at], included_rounds).round() == number }

  earlier = cases[..cases.size - 1]
  if number <= rounds_of(earlier).size {
    every_round_has_feedback(earlier, number, included_rounds)
  }
}
