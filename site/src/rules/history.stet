// What a card's history says by itself, and the proof that its rounds owe nothing to any fix in it.
// None of this runs.
import ./cases { counts_as }
import ./deliverable { Step }
import ./rounds { Case, Request, is_open_for_a_fix, rounds_of, standing_verdict }
import ./stage { Stage }

// Whether a stage has been signed off, and nothing has gone back to it since.
pub spec fn is_signed_in(steps: [Step], stage: Stage) -> Bool {
  last = steps.last() else return false
  was_signed = is_signed_in(steps[..steps.size - 1], stage)
  match last.event {
    :signed_off(signed) => was_signed or signed == stage
    :requested(_) => was_signed and Int(stage) < Int(last.stage)
    else => was_signed
  }
}

// The latest version that was approved, or 0.
pub spec fn approved_in(steps: [Step]) -> Size {
  last = steps.last() else return 0
  if last.event is :approved(version) { version } else { approved_in(steps[..steps.size - 1]) }
}

// Whether going back to `to` about `version`, after these steps, goes back on a stage's approval.
pub spec fn reopens_in(steps: [Step], to: Stage, version: Int, stage: Stage) -> Bool {
  match stage {
    :brief | :concept => is_signed_in(steps, stage) and Int(stage) >= Int(to)
    :approved => 1 <= version <= approved_in(steps)
    else => false
  }
}

// The steps name each request once and in order, and each records just what it went back on.
pub spec fn is_recorded(steps: [Step], requests: [Request]) -> Bool {
  last = steps.last() else return requests.size == 0
  before = steps[..steps.size - 1]
  :requested(index) = last.event else return is_recorded(before, requests)
  request = requests.last() else return false
  index == requests.size - 1
    and request.to == last.stage
    and is_recorded(before, requests[..index])
    and every stage: Stage {
      request.reopened.has(stage) == reopens_in(before, last.stage, request.version, stage)
    }
}

// The history with every one of the agency's fixes struck out.
pub spec fn without_fixes(steps: [Step], requests: [Request]) -> [Step] {
  claim result.size <= steps.size

  last = steps.last() else return []
  before = without_fixes(steps[..steps.size - 1], requests)
  is_fix = last.event is :requested(index) and requests.get(index)?.answers.cause == :mistake
  if is_fix { before } else { before + [last] }
}

// Whether a version has been delivered, and nothing has sent the card back to be worked on since.
pub spec fn is_as_delivered(steps: [Step]) -> Bool {
  last = steps.last() else return false
  match last.event {
    :delivered(_) => true
    :requested(_) if Int(last.stage) <= Int(Stage.production) => false
    else => is_as_delivered(steps[..steps.size - 1])
  }
}

// The versions that no request led to. Once the fixes are struck out, these only delivered them.
pub spec fn unasked_versions(steps: [Step]) -> [Size] {
  claim result.size <= steps.size

  last = steps.last() else return []
  before = steps[..steps.size - 1]
  if last.event is :delivered(version) and is_as_delivered(before) {
    unasked_versions(before) + [version]
  } else {
    unasked_versions(before)
  }
}

// Whether the client's feedback has gone back on a sign-off, with no delivery or sign-off since.
pub spec fn is_disputed_in(steps: [Step], requests: [Request], stage: Stage) -> Bool {
  last = steps.last() else return false
  before = steps[..steps.size - 1]
  was_disputed = is_disputed_in(before, requests, stage)
  match last.event {
    :delivered(_) => false
    :signed_off(signed) => was_disputed and signed != stage
    :requested(index) => was_disputed
      or (requests.get(index)?.answers.asker == :client
        and requests.get(index)?.answers.cause == :feedback
        and reopens_in(before, last.stage, 0, stage))
    else => was_disputed
  }
}

// The version that each round is about, had the `unasked` ones never been delivered. This works out
// from the steps what each request reopens, and doesn't read what the request says of that.
pub spec fn rounds_in(steps: [Step], requests: [Request], unasked: [Size]) -> [Size] {
  last = steps.last() else return []
  before = steps[..steps.size - 1]
  opened = rounds_in(before, requests, unasked)
  :requested(index) = last.event else return opened
  request = requests.get(index) else return opened
  version = counts_as(request.version, unasked)
  opens_one = request.answers.asker == :client
    and request.answers.cause == :feedback
    and version > 0
    and not opened.has(version)
    and every stage: Stage {
      not reopens_in(before, last.stage, version, stage)
        and not (Int(stage) >= Int(last.stage) and is_disputed_in(before, requests, stage))
    }

  if opens_one { opened + [version] } else { opened }
}

pub spec fn deliveries_in(steps: [Step]) -> Int { steps.count(it => it.event is :delivered(_)) }

// The steps that came before a request.
pub spec fn steps_before(index: Size, steps: [Step]) -> [Step] {
  last = steps.last() else return []
  before = steps[..steps.size - 1]
  if last.event == :requested(index) { before } else { steps_before(index, before) }
}

// Whether a case is this request, as things stood after the steps before it.
pub spec fn is_case(case: Case, request: Request, before: [Step], fixes: [Size]) -> Bool {
  (case.asker, case.cause) == (request.answers.asker, request.answers.cause)
    and (case.version, case.to, case.is_old) == (request.version, request.to, request.is_old)
    and case.reopened == request.reopened
    and case.counts_as == counts_as(request.version, fixes)
    and case.counts_as_approved
      == (not request.is_old and 1 <= case.counts_as <= approved_in(before))
    and case.deliveries == deliveries_in(before)
}

pub spec fn are_cases(cases: [Case], steps: [Step], requests: [Request], fixes: [Size]) -> Bool {
  cases.size <= requests.size
    and every at, case in cases { is_case(case, requests[at], steps_before(at, steps), fixes) }
}

// A card's rounds are just those of its history without the fixes, or their versions.
pub proof fn fixes_change_no_round(steps: [Step], requests: [Request], cases: [Case]) {
  spec struck = without_fixes(steps, requests)

  require is_recorded(steps, requests) and requests.all(it => not it.is_old)
  require cases.size == requests.size
    and are_cases(cases, steps, requests, unasked_versions(struck))

  claim rounds_of(cases).size == rounds_in(struck, requests, unasked_versions(struck)).size

  holds_so_far(steps, requests, cases, unasked_versions(struck))
}

proof fn holds_so_far(steps: [Step], requests: [Request], cases: [Case], fixes: [Size]) {
  require are_cases(cases, steps, requests, fixes) and is_recorded(steps, requests[..cases.size])
  require requests.all(it => not it.is_old)

  spec struck = without_fixes(steps, requests)
  claim rounds_of(cases).map(it => it.counts_as) == rounds_in(struck, requests, fixes)
  claim every round in rounds_of(cases) { round.counts_as == counts_as(round.version, fixes) }
  claim approved_in(struck) == approved_in(steps)
  claim every stage in [Stage.brief, :concept] {
    is_signed_in(struck, stage) == (is_signed_in(steps, stage) or is_open_for_a_fix(stage, cases))
  }

  spec deliveries = deliveries_in(steps)
  claim every case in cases { case.deliveries <= deliveries }
  claim every stage in [Stage.brief, :concept] {
    is_disputed_in(struck, requests, stage)
      == (not is_signed_in(steps, stage) and standing_verdict(stage, deliveries, cases) is not none)
  }

  last = steps.last() else return
  count = if last.event is :requested(_) { cases.size - 1 } else { cases.size }
  holds_so_far(steps[..steps.size - 1], requests, cases[..count], fixes)
}

// What a request reopened doesn't depend on anyone's answers, so correcting those keeps the record.
pub proof fn answers_are_no_part_of_the_record(steps: [Step], was: [Request], now: [Request]) {
  require is_recorded(steps, was) and now.size == was.size
  require every at, request in was { now[at] == Request { ..request, answers: now[at].answers } }
  claim is_recorded(steps, now)

  last = steps.last() else return
  count = if last.event is :requested(_) { was.size - 1 } else { was.size }
  answers_are_no_part_of_the_record(steps[..steps.size - 1], was[..count], now[..count])
}

pub proof fn strikes_the_same_fixes(steps: [Step], was: [Request], now: [Request]) {
  require now.size == was.size
  require every at, request in was { now[at].answers.cause == request.answers.cause }
  claim without_fixes(steps, now) == without_fixes(steps, was)

  if steps.size > 0 { strikes_the_same_fixes(steps[..steps.size - 1], was, now) }
}

pub proof fn has_a_step_for(index: Size, steps: [Step], requests: [Request]) {
  claim if is_recorded(steps, requests) and index < requests.size {
    steps.any(step => step.event == :requested(index))
  }

  last = steps.last() else return
  count = if last.event is :requested(_) { max(requests.size - 1, 0) } else { requests.size }
  has_a_step_for(index, steps[..steps.size - 1], requests[..count])
}
