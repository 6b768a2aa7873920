// One card on the board, with all that has happened to it.
import json { Json }
import time { Date }
import ./cases { Progress, case_for, cases_of, fix_versions }
import ./history
import ./order { Work }
import ./refusal { Refusal }
import ./round_proofs
import ./rounds { Answers, Case, Request, Verdict, judge }
import ./stage { Stage }

pub type Event =
  | started
  | advanced
  | signed_off(Stage)
  | delivered(version: Size)
  | approved(version: Size)
  | requested(index: Size)

// One line of a history. `stage` is where the card was afterward.
pub data Step { date: Date, event: Event, stage: Stage }

// Where a card is sent back from and to, and the version that's being talked about. The two stages
// are the same for a request that comes in while the card stays where it is.
pub data Setback { from: Stage, to: Stage, version: Size }

pub type Deliverable {
  pub readonly key id: Int,
  pub readonly title: Text,
  pub readonly stage: Stage,
  pub readonly version: Size = 0,           // How many versions have been delivered.
  pub readonly approved_version: Size = 0,  // The latest one that was approved, or 0.
  pub readonly signed_off: List<Stage> = [],
  pub readonly requests: List<Request> = [],
  pub readonly steps: List<Step>,
}
  claim @approved_version <= @version
  claim if not @stage.is_before(:review) { @version > 0 }
  claim if @stage == :approved { @approved_version == @version }
  claim every request in @requests { request.version <= @version }
  // allow(slow-guard): a card has tens of requests at most.
  claim every later, request in @requests {
    every earlier in 0..later { @requests[earlier].is_old or not request.is_old }
  }
  claim every step in @steps {
    if step.event is :requested(index) { index < @requests.size }
  }
  claim every pub method {
    if (old self).follows_from_its_steps() { @follows_from_its_steps() }
  }

pub Deliverable is Json

// True of every card that's made here, however it's been moved and corrected. It isn't asked of a
// saved one, whose requests may be from before today's rules.
pub spec fn Deliverable.follows_from_its_steps(self) -> Bool {
  history.is_recorded(@steps, @requests)
    and @requests.all(it => not it.is_old)
    and @approved_version == history.approved_in(@steps)
    and every stage: Stage {
      @signed_off.has(stage) == (stage is :brief | :concept and history.is_signed_in(@steps, stage))
    }
}

pub fn Deliverable.new(id: Int, title: Str, today: Date) -> Deliverable {
  claim result.follows_from_its_steps()

  Deliverable {
    id,
    title,
    stage: :brief,
    steps: [Step { date: today, event: :started, stage: :brief }],
  }
}

pub fn Deliverable.rename(edit self, title: Str) { @title = title }

// Moves the card forward. A version is delivered whenever it reaches or passes client review.
pub fn Deliverable.advance(edit self, to: Stage, today: Date) {
  spec is_delivery = (old @stage).is_before(:review) and not to.is_before(:review)
  claim succeeds == (old @stage).is_before(to)
  claim if fails { identical(self, old self) } else { @stage == to }
  claim @version == old @version + (if is_delivery { 1 } else { 0 })
  claim identical(@requests, old @requests) and @id == old @id

  if not @stage.is_before(to) { fail Refusal.moved }
  if to.is_before(:review) {
    @steps.push(Step { date: today, event: :advanced, stage: to })
  } else if @stage.is_before(:review) {
    @version += 1
    @steps.push(Step { date: today, event: :delivered(@version), stage: :review })
  }

  if to == :approved {
    @approved_version = @version
    @steps.push(Step { date: today, event: :approved(@version), stage: to })
  }

  @stage = to
}

// A client can sign off the brief and the concept, once the card has got that far.
pub fn Deliverable.can_sign_off(self, stage: Stage) -> Bool {
  stage is :brief | :concept and not @stage.is_before(stage) and not @signed_off.has(stage)
}

// Records a sign-off. If the card is still in that stage, it moves on to the next.
pub fn Deliverable.sign_off(edit self, stage: Stage, today: Date) {
  claim if fails { identical(self, old self) } else { @signed_off == old @signed_off + [stage] }
  claim identical(@requests, old @requests) and @id == old @id

  if @signed_off.has(stage) { fail Refusal.already_signed }
  if not @can_sign_off(stage) { fail Refusal.moved }
  if @stage == stage {
    @stage = if stage == :brief { :concept } else { :production }
  }

  @signed_off.push(stage)
  @steps.push(Step { date: today, event: :signed_off(stage), stage: @stage })
}

// Returns the approvals that a setback would go back on. A version that was once approved stays
// approved, so further requests about it don't slip back into the included rounds.
pub fn Deliverable.reopens(self, setback: Setback) -> List<Stage> {
  claim every stage: Stage {
    result.has(stage)
      == ((@signed_off.has(stage) and Int(stage) >= Int(setback.to))
        or (stage == :approved and 1 <= setback.version <= @approved_version))
  }

  var stages = @signed_off.filter(stage => not stage.is_before(setback.to))
  if 1 <= setback.version <= @approved_version { stages.push(:approved) }
  stages
}

// Returns the request that a setback would record.
pub fn Deliverable.request_for(self, setback: Setback, answers: Answers) -> Request {
  claim result.answers == answers and result.version == setback.version and result.to == setback.to
  claim result.reopened == @reopens(setback) and not result.is_old

  Request {
    answers,
    version: setback.version,
    reopened: @reopens(setback),
    to: setback.to,
    is_old: false,
  }
}

// Returns how that request would be judged.
pub fn Deliverable.case_for(self, setback: Setback, answers: Answers) -> Case {
  progress = Progress { deliveries: @version, approved: @approved_version }
  case_for(@request_for(setback, answers), fix_versions(@steps, @requests), progress)
}

fn Deliverable.allows(self, setback: Setback) -> Bool {
  setback.from == @stage
    and not @stage.is_before(setback.to)
    and setback.to != :approved
    and min(@version, 1) <= setback.version <= @version
}

// This is the only way for a card to go backward, so none does without saying what changed and who
// asked.
pub fn Deliverable.send_back(edit self, setback: Setback, answers: Answers, today: Date) {
  claim succeeds == (old self).allows(setback)
  claim if fails {
    identical(self, old self)
  } else {
    @stage == setback.to and @requests == old @requests + [(old self).request_for(setback, answers)]
  }

  // Approved work never leaves its column unnoticed.
  claim if succeeds and old @stage == :approved {
    @requests[@requests.size - 1].reopened.has(:approved)
  }

  claim @id == old @id

  if not @allows(setback) { fail Refusal.moved }
  request = @request_for(setback, answers)
  @steps.push(Step { date: today, event: :requested(@requests.size), stage: setback.to })
  @requests.push(request)
  @signed_off.retain(stage => stage.is_before(setback.to))
  @stage = setback.to
}

// Corrects what was said about a request. What it was about, and what it reopened, stay the same.
pub fn Deliverable.correct(edit self, index: Size, answers: Answers) {
  claim succeeds == (index < old @requests.size)
  claim if fails { identical(self, old self) } else { @requests[index].answers == answers }
  claim identical(self, Deliverable { ..old self, requests: @requests })
  claim @requests.size == old @requests.size
  claim every at, was in old @requests {
    @requests[at] == if at == index { Request { ..was, answers } } else { was }
  }

  if index >= @requests.size { fail Refusal.gone }
  @requests[index].answers = answers

  // The card is now just as if these had been the answers from the start.
  prove if (old self).follows_from_its_steps() { history.is_recorded(@steps, @requests) } by {
    // No step reads a request's answers.
    history.answers_are_no_part_of_the_record(@steps, old @requests, @requests)
  }
}

pub fn Deliverable.cases(self) -> List<Case> { cases_of(@steps, @requests) }

pub fn Deliverable.verdict(self, index: Size, included_rounds: Size) -> Verdict {
  require index < @requests.size
  spec answers = @requests[index].answers

  // Whenever it was recorded or corrected, a fix is in no round and is never charged for.
  claim (result == :own_fix) == (answers.cause == :mistake)

  // The number on a request is one of the rounds that the card counts.
  claim if result.round() is some(number) {
    1 <= number <= @rounds_used() and (result.class() == :billable) == (number > included_rounds)
  } by {
    round_proofs.rounds_are_numbered_in_order(@cases(), index, included_rounds)
  }

  cases = @cases()
  judge(cases[index], cases[..index], included_rounds)
}

pub fn Deliverable.is_billable(self, index: Size, included_rounds: Size) -> Bool {
  index < @requests.size and @verdict(index, included_rounds).class() == :billable
}

// Returns the approvals that a request is judged to go back on, with those that it reopened first.
pub fn Deliverable.approvals_changed_by(self, index: Size) -> List<Stage> {
  cases = @cases()
  reopened = @requests[index].reopened
  reopened
    + Stage.all.filter(it => cases[index].goes_back_on(it, cases[..index]) and not reopened.has(it))
}

pub fn Deliverable.rounds_used(self) -> Size {
  claim result == rounds.rounds_of(@cases()).size

  // A client never uses more rounds than they've had versions to look at.
  claim result <= @version by {
    pigeonhole_in_range(rounds.rounds(@cases()), round => round.version, 1, @version + 1)
  }

  // The card counts just the rounds that it would have if its fixes had never happened, nor
  // the versions that only delivered them.
  claim if @follows_from_its_steps() {
    struck = history.without_fixes(@steps, @requests)
    result == history.rounds_in(struck, @requests, history.unasked_versions(struck)).size
  } by {
    history.fixes_change_no_round(@steps, @requests, @cases())
  }

  rounds.rounds(@cases()).size
}

pub fn Deliverable.requested_work(self) -> List<Work> {
  List.filled_by(@requests.size, at => Work { deliverable: @id, request: at })
}

// Returns the latest request, or the agreed work if there's been none.
pub fn Deliverable.current_work(self) -> Work {
  Work { deliverable: @id, request: if @requests.is_empty() { none } else { @requests.size - 1 } }
}

// Returns the latest request, while the card is still being reworked for it.
pub fn Deliverable.open_request(self) -> Size? {
  for step in reverse @steps {
    match step.event {
      :requested(index) => return index
      :delivered(_) | :approved(_) => return none
      else => {}
    }
  }

  none
}

// Whether ordinary feedback from the client would be billable, if it came now.
pub fn Deliverable.would_be_extra(self, included_rounds: Size) -> Bool {
  setback = Setback { from: @stage, to: @stage, version: @version }
  case = @case_for(setback, Answers { asker: :client, cause: :feedback, note: "" })
  judge(case, @cases(), included_rounds).class() == :billable
}

pub fn Deliverable.stage_before(self, step: Size) -> Stage {
  if step == 0 { :brief } else { @steps[step - 1].stage }
}

// Gathers the requests that have the same verdict, so that each round's feedback is together.
pub fn Deliverable.grouped(self, included_rounds: Size) -> Map<Verdict, List<Size>> {
  // Each request is listed once, under its own verdict, and no group is empty.
  claim every index in 0..@requests.size {
    result.get(@verdict(index, included_rounds)) is some(group) and group.has(index)
  }

  claim every verdict, group in result {
    not group.is_empty()
      and (every index in group {
        index < @requests.size and @verdict(index, included_rounds) == verdict
      })
      and every at in 1..group.size { group[at - 1] < group[at] }
  }

  var groups = Map<Verdict, List<Size>>()
  for index in 0..@requests.size {
    invariant every done in 0..index {
      groups.get(@verdict(done, included_rounds)) is some(group) and group.has(done)
    }

    invariant every verdict, group in groups {
      not group.is_empty()
        and (every done in group { done < index and @verdict(done, included_rounds) == verdict })
        and every at in 1..group.size { group[at - 1] < group[at] }
    }

    groups.get_or_insert(@verdict(index, included_rounds), []).push(index)
  }

  groups
}
