// Decides what each request for a change counts as. Only the facts about a request are stored. Its
// round and its verdict are worked out from them, so a corrected answer corrects all that follows.
import json { Json }
import ./stage { Stage }

pub type Asker = client | agency
pub type Cause = feedback | mistake | new_scope

// What an account manager is asked when work comes back.
pub data Answers { asker: Asker, cause: Cause, name: Text = "", note: Text }

pub data Request {
  answers: Answers,
  version: Size,  // The delivered version that it's about, or 0 if there hadn't been one.
  reopened: List<Stage> = [],  // The approvals that it goes back on.
  // Where it sent the card. Requests that were saved without this keep the verdicts that they had.
  to: Stage = :production,
}

pub Request is Json

// Who pays for an hour: the contract's fee, the agency, or the client on a change order.
pub table Class | title: Str {
  included      | "Included"
  absorbed      | "Absorbed"
  billable      | "Billable"
}

pub type Verdict =
  | own_fix
  | own_idea
  | before_delivery
  | after_our_fix
  | included_round(Int)
  | extra_round(Int)
  | reopened
  | new_scope

pub table Verdict.class(self) -> Class {
  :before_delivery or :after_our_fix or :included_round(_) => :included
  :own_fix or :own_idea                                    => :absorbed
  :extra_round(_) or :reopened or :new_scope               => :billable
}

pub fn Verdict.round(self) -> Int? {
  match self {
    :included_round(number) | :extra_round(number) => number
    else => none
  }
}

// Whether a fix has cleared a stage's sign-off, and nothing but fixes has gone back to it since.
pub spec fn is_open_for_a_fix(stage: Stage, requests: [Request]) -> Bool {
  last = requests.last() else return false
  was_open = is_open_for_a_fix(stage, requests[..requests.size - 1])
  if last.answers.cause == :mistake {
    was_open or last.reopened.has(stage)
  } else {
    was_open and stage.is_before(last.to)
  }
}

fn was_cleared_by_a_fix(stage: Stage, requests: [Request]) -> Bool {
  claim result == is_open_for_a_fix(stage, requests)

  for at, request in reverse requests {
    invariant is_open_for_a_fix(stage, requests) == is_open_for_a_fix(stage, requests[..at])

    if request.answers.cause == :mistake {
      if request.reopened.has(stage) { return true }
    } else if not stage.is_before(request.to) {
      return false
    }
  }

  false
}

// Whether this goes back to a stage that would still be signed off, but for the agency's own fix.
// It would have used no round then, so it mustn't use one now.
pub fn Request.follows_a_fix(self, earlier: [Request]) -> Bool {
  (@to == :brief and was_cleared_by_a_fix(:brief, earlier))
    or (@to.is_before(:production) and was_cleared_by_a_fix(:concept, earlier))
}

// Only the client's own feedback, on delivered work that they hadn't approved, is part of a round.
pub spec fn counts_toward_rounds(request: Request, earlier: [Request]) -> Bool {
  request.answers.asker == :client
    and request.answers.cause == :feedback
    and request.version > 0
    and request.reopened.is_empty()
    and not (request.to == :brief and is_open_for_a_fix(:brief, earlier))
    and not (request.to is :brief | :concept and is_open_for_a_fix(:concept, earlier))
}

pub fn Request.is_in_a_round(self, earlier: [Request]) -> Bool {
  claim result == counts_toward_rounds(self, earlier)

  @answers.asker == :client
    and @answers.cause == :feedback
    and @version > 0
    and @reopened.is_empty()
    and not @follows_a_fix(earlier)
}

// The rounds, as they build up one request at a time.
pub spec fn rounds_of(requests: [Request]) -> [Size] {
  last = requests.last() else return []
  earlier = requests[..requests.size - 1]
  before = rounds_of(earlier)
  if counts_toward_rounds(last, earlier) and not before.has(last.version) {
    before + [last.version]
  } else {
    before
  }
}

// Returns the version that each round is about, in the order that the rounds were opened.
pub fn rounds(requests: [Request]) -> List<Size> {
  // There's exactly one round for each version that has feedback, and there are no others.
  claim every later in 0..result.size {
    every earlier in 0..later { result[earlier] != result[later] }
  }

  claim every at, request in requests {
    if request.is_in_a_round(requests[..at]) { result.has(request.version) }
  }

  claim every version in result {
    any at, request in requests {
      request.is_in_a_round(requests[..at]) and request.version == version
    }
  }

  claim result == rounds_of(requests)

  var versions = List<Size>()
  for at, request in requests {
    if request.is_in_a_round(requests[..at]) and not versions.has(request.version) {
      versions.push(request.version)
    }
  }

  versions
}

// Judges a request, given those that came before it and how many rounds the contract includes.
pub fn judge(request: Request, earlier: [Request], included_rounds: Size) -> Verdict {
  spec answers = request.answers

  // The agency pays for its own mistakes and its own ideas, and for nothing else.
  claim (result.class() == :absorbed) == (answers.cause == :mistake or answers.asker == :agency)
  claim (result.round() is not none)
    == (answers.asker == :client
      and answers.cause == :feedback
      and request.version > 0
      and request.reopened.is_empty()
      and not request.follows_a_fix(earlier))

  // A client is charged only for new scope, for going back on an approval, or for a round too many.
  claim (result.class() == :billable)
    == (answers.asker == :client
      and answers.cause != :mistake
      and (answers.cause == :new_scope
        or not request.reopened.is_empty()
        or (result.round() else 0) > included_rounds))

  if request.answers.cause == :mistake { return :own_fix }
  if request.answers.asker == :agency { return :own_idea }
  if request.answers.cause == :new_scope { return :new_scope }
  if not request.reopened.is_empty() { return :reopened }
  if request.version == 0 { return :before_delivery }
  if request.follows_a_fix(earlier) { return :after_our_fix }

  opened = rounds(earlier)
  number = (opened.find(request.version) else opened.size) + 1
  if number <= included_rounds { :included_round(number) } else { :extra_round(number) }
}
