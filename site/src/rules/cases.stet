// Reads what a card's history says of each of its requests, so that they can be judged.
import ./deliverable { Step }
import ./history
import ./rounds { Case, Request }

// Returns the versions for which nothing but the agency's fixes sent the card back to be worked on.
pub fn fix_versions(steps: [Step], requests: [Request]) -> List<Size> {
  require every step in steps {
    if step.event is :requested(index) { index < requests.size }
  }

  claim result == history.unasked_versions(history.without_fixes(steps, requests))

  var versions = List<Size>(), has_only_fixes = false
  for at, step in steps {
    invariant has_only_fixes
      == history.is_as_delivered(history.without_fixes(steps[..at], requests))

    match step.event {
      :delivered(version) => {
        if has_only_fixes { versions.push(version) }
        has_only_fixes = true
      }
      :requested(index) => if step.stage.is_before(:review)
          and requests[index].answers.cause != :mistake {
        has_only_fixes = false
      }
      else => {}
    }
  }

  versions
}

// Returns the latest version, up to this one, that did more than deliver a fix.
pub fn counts_as(version: Size, fixes: [Size]) -> Size {
  claim min(version, 1) <= result <= version and (result <= 1 or not fixes.has(result))
  claim every skipped in result + 1..=version { fixes.has(skipped) }

  var first = version
  while first > 1 and fixes.has(first) { first -= 1 }
  first
}

// How far a card had got at some moment. `approved` is the latest version that was, or 0.
pub data Progress { deliveries: Size = 0, approved: Size = 0 }

spec fn is_progress(progress: Progress, steps: [Step]) -> Bool {
  progress.deliveries == history.deliveries_in(steps)
    and progress.approved == history.approved_in(steps)
}

pub fn case_for(request: Request, fixes: [Size], progress: Progress) -> Case {
  first = counts_as(request.version, fixes)
  Case {
    asker: request.answers.asker,
    cause: request.answers.cause,
    version: request.version,
    counts_as: first,
    to: request.to,
    reopened: request.reopened,
    counts_as_approved: not request.is_old and 1 <= first <= progress.approved,
    deliveries: progress.deliveries,
    is_old: request.is_old,
  }
}

pub fn cases_of(steps: [Step], requests: [Request]) -> List<Case> {
  require every step in steps {
    if step.event is :requested(index) { index < requests.size }
  }

  claim result.size == requests.size
  claim history.are_cases(result, steps, requests, fix_versions(steps, requests))

  fixes = fix_versions(steps, requests)
  var progress = Progress {}, progress_at = List.filled(requests.size, Progress {})
  for at, step in steps {
    invariant is_progress(progress, steps[..at]) and progress_at.size == requests.size
    invariant every index, then in progress_at {
      is_progress(then, history.steps_before(index, steps[..at]))
    }

    match step.event {
      :delivered(_) => progress.deliveries += 1
      :approved(version) => progress.approved = version
      :requested(index) => progress_at[index] = progress
      else => {}
    }
  }

  List.filled_by(requests.size, at => case_for(requests[at], fixes, progress_at[at]))
}
