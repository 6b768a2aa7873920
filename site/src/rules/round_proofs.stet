// The brief's two rules about rounds, proved for every history of requests.
import ./rounds { Request, is_open_for_a_fix, judge, rounds_of }
import ./stage { Stage }

// A fix that clears no sign-off leaves the rounds just as they'd be without it, in any list of
// requests at all. One that does clear a sign-off also changes what later requests reopen.
pub proof fn a_fix_uses_no_round(before: [Request], fix: Request, after: [Request]) {
  require fix.answers.cause == :mistake
  require not fix.reopened.has(:brief) and not fix.reopened.has(:concept)
  claim rounds_of(before + [fix] + after) == rounds_of(before + after)
  claim every stage in [Stage.brief, :concept] {
    is_open_for_a_fix(stage, before + [fix] + after) == is_open_for_a_fix(stage, before + after)
  }

  if after.size > 0 { a_fix_uses_no_round(before, fix, after[..after.size - 1]) }
}

// A request's round number is its version's place among the rounds of the whole history.
pub proof fn rounds_are_numbered_in_order(requests: [Request], at: Size, included_rounds: Size) {
  require at < requests.size and requests[at].is_in_a_round(requests[..at])
  claim judge(requests[at], requests[..at], included_rounds).round() is some(number)
    and 1 <= number <= rounds_of(requests).size
    and rounds_of(requests)[number - 1] == requests[at].version

  if at < requests.size - 1 {
    rounds_are_numbered_in_order(requests[..requests.size - 1], at, included_rounds)
  }
}

proof fn no_version_has_two_rounds(requests: [Request]) {
  claim every later in 0..rounds_of(requests).size {
    every earlier in 0..later { rounds_of(requests)[earlier] != rounds_of(requests)[later] }
  }

  if requests.size > 0 { no_version_has_two_rounds(requests[..requests.size - 1]) }
}

// Two pieces of feedback are in the same round exactly when they're about the same version.
pub proof fn one_version_is_one_round(
  requests: [Request],
  a: Size,
  b: Size,
  included_rounds: Size,
) {
  require a < requests.size and requests[a].is_in_a_round(requests[..a])
  require b < requests.size and requests[b].is_in_a_round(requests[..b])
  claim (judge(requests[a], requests[..a], included_rounds)
      == judge(requests[b], requests[..b], included_rounds))
    == (requests[a].version == requests[b].version)

  // Each one's number is its version's place in the same list, where no version is repeated.
  rounds_are_numbered_in_order(requests, a, included_rounds)
  rounds_are_numbered_in_order(requests, b, included_rounds)  // The same goes for the second.
  no_version_has_two_rounds(requests)
}

// A card never counts a round that none of its requests is shown in.
pub proof fn every_round_has_feedback(requests: [Request], number: Size, included_rounds: Size) {
  require 1 <= number <= rounds_of(requests).size
  claim any at, request in requests {
    judge(request, requests[..at], included_rounds).round() == number
  }

  earlier = requests[..requests.size - 1]
  if number <= rounds_of(earlier).size {
    every_round_has_feedback(earlier, number, included_rounds)
  }
}
