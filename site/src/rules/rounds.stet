// Decides what each request for a change counts as. Only the facts about a request are stored. Its
// round and its verdict are worked out from them, so a corrected answer corrects all that follows.
import json { Json }
import ./stage { Stage }

pub type Asker = client | agency
pub type Cause = feedback | mistake | new_scope

// What an account manager is asked when work comes back.
pub data Answers { asker: Asker, cause: Cause, name: Text = "", note: Text }

pub data Request {
  answers: Answers,
  version: Size,  // The delivered version that it's about, or 0 if there hadn't been one.
  reopened: List<Stage> = [],  // The approvals that it goes back on.
  // These two defaults mustn't change. See old_data.stet.
  to: Stage = :production,  // Where it sent the card.
  is_old: Bool = true,
}

pub Request is Json

// A request as it's judged, with what the card's history says of it.
pub data Case {
  asker: Asker,
  cause: Cause,
  version: Size,
  counts_as: Size,  // An earlier version, if this one and any between them only deliver fixes.
  to: Stage = :production,
  reopened: List<Stage> = [],
  counts_as_approved: Bool = false,
  deliveries: Size = 0,  // How many there had been when it came in.
  is_old: Bool = false,
}

pub fn Case.is_client_feedback(self) -> Bool { @asker == :client and @cause == :feedback }

// `version` is the one whose feedback opened the round.
pub data Round { version: Size, counts_as: Size }

// Who pays for an hour: the contract's fee, the agency, or the client on a change order.
pub table Class | title: Str {
  included      | "Included"
  absorbed      | "Absorbed"
  billable      | "Billable"
}

pub type Verdict =
  | own_fix
  | own_idea
  | before_delivery
  | after_our_fix
  | included_round(Int)
  | extra_round(Int)
  | reopened
  | new_scope

pub table Verdict.class(self) -> Class {
  :before_delivery or :after_our_fix or :included_round(_) => :included
  :own_fix or :own_idea                                    => :absorbed
  :extra_round(_) or :reopened or :new_scope               => :billable
}

pub fn Verdict.round(self) -> Int? {
  match self {
    :included_round(number) | :extra_round(number) => number
    else => none
  }
}

// Whether a fix has cleared a stage's sign-off, and nothing but fixes has gone back to it since.
pub spec fn is_open_for_a_fix(stage: Stage, cases: [Case]) -> Bool {
  last = cases.last() else return false
  was_open = is_open_for_a_fix(stage, cases[..cases.size - 1])
  if last.cause == :mistake {
    was_open or last.reopened.has(stage)
  } else {
    was_open and stage.is_before(last.to)
  }
}

fn was_cleared_by_a_fix(stage: Stage, cases: [Case]) -> Bool {
  claim result == is_open_for_a_fix(stage, cases)

  for at, case in reverse cases {
    invariant is_open_for_a_fix(stage, cases) == is_open_for_a_fix(stage, cases[..at])

    if case.cause == :mistake {
      if case.reopened.has(stage) { return true }
    } else if not stage.is_before(case.to) {
      return false
    }
  }

  false
}

// The verdict that the client's feedback has had from a stage's latest sign-off, since the latest
// of these deliveries. The sign-off has gone by then, but the rest of their feedback is judged
// alike.
pub spec fn standing_verdict(stage: Stage, deliveries: Size, cases: [Case]) -> Verdict? {
  claim result is none | some(:reopened) | some(:after_our_fix)

  last = cases.last() else return none
  earlier = cases[..cases.size - 1]
  if last.is_client_feedback() {
    if last.deliveries != deliveries { return none }
    if last.reopened.has(stage) { return :reopened }
    if Int(last.to) <= Int(stage) and is_open_for_a_fix(stage, earlier) { return :after_our_fix }
  } else if last.reopened.has(stage) {
    return none
  }

  standing_verdict(stage, deliveries, earlier)
}

// Returns the verdict that this takes from earlier feedback, on account of one stage's sign-off.
fn Case.inherited(self, stage: Stage, earlier: [Case]) -> Verdict? {
  claim result
    == if not @is_old and stage is :brief | :concept and Int(@to) <= Int(stage) {
      standing_verdict(stage, @deliveries, earlier)
    } else {
      none
    }

  if @is_old or stage.is_before(@to) or not stage.is_before(:production) { return none }
  for at, case in reverse earlier {
    invariant standing_verdict(stage, @deliveries, earlier)
      == standing_verdict(stage, @deliveries, earlier[..at])

    if case.is_client_feedback() {
      if case.deliveries != @deliveries { return none }
      if case.reopened.has(stage) { return :reopened }
      if not stage.is_before(case.to) and was_cleared_by_a_fix(stage, earlier[..at]) {
        return :after_our_fix
      }
    } else if case.reopened.has(stage) {
      return none  // The stage had been signed off again.
    }
  }

  none
}

// Whether this goes back to a stage that would still be signed off, but for the agency's own fix,
// or follows feedback that did. It would have used no round then, so it mustn't use one now.
fn Case.follows_a_fix(self, stage: Stage, earlier: [Case]) -> Bool {
  not stage.is_before(@to)
    and (was_cleared_by_a_fix(stage, earlier) or @inherited(stage, earlier) == :after_our_fix)
}

fn Case.is_after_a_fix(self, earlier: [Case]) -> Bool {
  @follows_a_fix(:brief, earlier) or @follows_a_fix(:concept, earlier)
}

// Whether this changes what the client approved at a stage.
pub fn Case.goes_back_on(self, stage: Stage, earlier: [Case]) -> Bool {
  @reopened.has(stage)
    or (stage == :approved and @counts_as_approved)
    or @inherited(stage, earlier) == :reopened
}

fn Case.is_after_approval(self, earlier: [Case]) -> Bool {
  not @reopened.is_empty()
    or @counts_as_approved
    or @inherited(:brief, earlier) == :reopened
    or @inherited(:concept, earlier) == :reopened
}

// Whether a sign-off that has been cleared still keeps this out of the rounds.
pub spec fn is_held_by(stage: Stage, case: Case, earlier: [Case]) -> Bool {
  Int(case.to) <= Int(stage)
    and (is_open_for_a_fix(stage, earlier)
      or (not case.is_old and standing_verdict(stage, case.deliveries, earlier) is not none))
}

// Only the client's own feedback, on delivered work that they hadn't approved, is part of a round.
pub spec fn counts_toward_rounds(case: Case, earlier: [Case]) -> Bool {
  case.asker == :client
    and case.cause == :feedback
    and case.version > 0
    and case.reopened.is_empty()
    and not case.counts_as_approved
    and not is_held_by(:brief, case, earlier)
    and not is_held_by(:concept, case, earlier)
}

pub fn Case.is_in_a_round(self, earlier: [Case]) -> Bool {
  claim result == counts_toward_rounds(self, earlier)

  @is_client_feedback()
    and @version > 0
    and not @is_after_approval(earlier)
    and not @is_after_a_fix(earlier)
}

// Returns the position of the round that this would join. Its own version's comes first, since old
// feedback may have given a fix's version a round to itself.
pub fn Case.round_among(self, opened: [Round]) -> Size? {
  if opened.find_where(it => it.version == @version) is some(own) { return own }
  if @is_old { none } else { opened.find_where(it => it.counts_as == @counts_as) }
}

// The rounds, as they build up one request at a time.
pub spec fn rounds_of(cases: [Case]) -> [Round] {
  claim result.size <= cases.size

  last = cases.last() else return []
  earlier = cases[..cases.size - 1]
  before = rounds_of(earlier)
  is_joining = any round in before {
    round.version == last.version or (not last.is_old and round.counts_as == last.counts_as)
  }

  if counts_toward_rounds(last, earlier) and not is_joining {
    before + [Round { version: last.version, counts_as: last.counts_as }]
  } else {
    before
  }
}

// Returns the rounds, in the order that they were opened.
pub fn rounds(cases: [Case]) -> List<Round> {
  // No version has two rounds, all feedback has one, and there are no others.
  claim every later in 0..result.size {
    every earlier in 0..later { result[earlier].version != result[later].version }
  }

  claim every at, case in cases {
    if case.is_in_a_round(cases[..at]) { case.round_among(result) is not none }
  }

  claim every round in result {
    any at, case in cases {
      case.is_in_a_round(cases[..at])
        and round == Round { version: case.version, counts_as: case.counts_as }
    }
  }

  claim result == rounds_of(cases)

  var opened = List<Round>()
  for at, case in cases {
    if case.is_in_a_round(cases[..at]) and case.round_among(opened) is none {
      opened.push(Round { version: case.version, counts_as: case.counts_as })
    }
  }

  opened
}

// Judges a request, given those that came before it and how many rounds the contract includes.
pub fn judge(case: Case, earlier: [Case], included_rounds: Size) -> Verdict {
  // The agency pays for its own mistakes and its own ideas, and for nothing else.
  claim (result.class() == :absorbed) == (case.cause == :mistake or case.asker == :agency)
  claim (result.round() is not none) == counts_toward_rounds(case, earlier)

  // A client is charged only for new scope, for going back on an approval, or for a round too many.
  claim (result.class() == :billable)
    == (case.asker == :client
      and case.cause != :mistake
      and (case.cause == :new_scope
        or Stage.all.any(stage => case.goes_back_on(stage, earlier))
        or (result.round() else 0) > included_rounds))

  if case.cause == :mistake { return :own_fix }
  if case.asker == :agency { return :own_idea }
  if case.cause == :new_scope { return :new_scope }
  if case.is_after_approval(earlier) { return :reopened }
  if case.version == 0 { return :before_delivery }
  if case.is_after_a_fix(earlier) { return :after_our_fix }

  opened = rounds(earlier)
  number = (case.round_among(opened) else opened.size) + 1
  if number <= included_rounds { :included_round(number) } else { :extra_round(number) }
}
