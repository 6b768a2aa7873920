import json
import ./examples { day, feedback, mistake, new_scope }

fn poster_in(stage: Stage) -> Deliverable {
  var poster = Deliverable(1, "Poster", day(1))
  poster.advance(stage, day(2))
  poster
}

fn Deliverable.back_to(edit self, to: Stage, answers: Answers) -> Verdict {
  @send_back(Setback { from: @stage, to, version: @version }, answers, day(3))
  @verdict(@requests.size - 1, 2)
}

test "each trip to client review delivers a version" {
  var poster = poster_in(:review)
  expect poster.back_to(:production, feedback) == :included_round(1)
  expect poster.back_to(:concept, feedback) == :included_round(1)
  poster.advance(:review, day(4))
  expect poster.version == 2
  expect poster.back_to(:review, feedback) == :included_round(2)
  expect poster.rounds_used() == 2
}

test "skipping client review still delivers the version that's approved" {
  expect poster_in(:approved).steps.map(it => it.event) == [:started, :delivered(1), :approved(1)]
}

test "going back into client review doesn't deliver anything" {
  var poster = poster_in(:approved)
  expect poster.back_to(:review, mistake) == :own_fix
  poster.advance(:approved, day(4))
  expect poster.version == 1
}

test "a sign-off is reopened only by going back to its stage or before it" {
  var poster = poster_in(:concept)
  poster.sign_off(:concept, day(2))
  poster.sign_off(:brief, day(2))
  expect poster.stage == :production
  poster.advance(:review, day(2))
  expect poster.back_to(:production, feedback) == :included_round(1)
  expect poster.back_to(:concept, feedback) == :reopened
  expect poster.requests[1].reopened == [:concept]
  expect poster.signed_off == [:brief]
}

test "all feedback on an approved version is extra, but the next version has its rounds" {
  var poster = poster_in(:approved)
  expect poster.back_to(:production, mistake) == :own_fix
  expect poster.back_to(:production, feedback) == :reopened
  poster.advance(:review, day(4))
  expect poster.back_to(:production, feedback) == :included_round(1)
}

test "finding that a request was a mistake gives the round back" {
  var poster = poster_in(:review)
  _ = poster.back_to(:production, feedback)
  poster.advance(:review, day(4))
  expect poster.back_to(:production, feedback) == :included_round(2)
  poster.correct(0, mistake)
  expect poster.verdict(1, 2) == :included_round(1)
}

// The concept is signed off, v1 is delivered, and the card goes back to the concept.
fn sent_back_to_the_concept(answers: Answers) -> Deliverable {
  var poster = poster_in(:concept)
  poster.sign_off(:concept, day(2))
  poster.advance(:review, day(2))
  _ = poster.back_to(:concept, answers)
  poster
}

test "feedback on a stage that our fix reopened uses no round, as it wouldn't have without the fix" {
  var poster = sent_back_to_the_concept(mistake)
  expect poster.back_to(:concept, feedback) == :after_our_fix
  expect poster.rounds_used() == 0
  expect poster.back_to(:brief, feedback) == :after_our_fix
  poster.advance(:review, day(4))
  expect poster.back_to(:concept, feedback) == :included_round(1)
}

test "a stage that's signed off again after our fix is reopened like any other" {
  var poster = sent_back_to_the_concept(mistake)
  poster.sign_off(:concept, day(4))
  expect poster.back_to(:production, feedback) == :included_round(1)
  expect poster.back_to(:concept, feedback) == :reopened
}

test "a request that turns out to be our fix gives back the round that followed from it" {
  var poster = sent_back_to_the_concept(new_scope)
  expect poster.back_to(:concept, feedback) == :included_round(1)
  poster.correct(0, mistake)
  expect poster.verdict(1, 2) == :after_our_fix and poster.rounds_used() == 0
}

test "a verdict stands for feedback to that stage or before it, until it's signed off again" {
  var poster = sent_back_to_the_concept(feedback)
  expect poster.back_to(:brief, feedback) == :reopened
  poster.advance(:production, day(4))
  expect poster.back_to(:production, feedback) == :included_round(1)
  expect poster.back_to(:concept, feedback) == :reopened
  poster.sign_off(:concept, day(4))
  _ = poster.back_to(:concept, mistake)
  expect poster.back_to(:concept, feedback) == :after_our_fix
}

test "a note that goes back on another approval is After approval, and leaves our fix to us" {
  var poster = sent_back_to_the_concept(mistake)
  poster.sign_off(:brief, day(4))
  if each(false, true) { expect poster.back_to(:concept, feedback) == :after_our_fix }
  expect poster.back_to(:brief, feedback) == :reopened
  expect poster.back_to(:brief, feedback) == :reopened
  poster.advance(:concept, day(4))
  expect poster.back_to(:concept, feedback) == :after_our_fix
}

test "a second note that was saved as a round stays one, and a third is judged with the first" {
  var poster = sent_back_to_the_concept(feedback)
  _ = poster.back_to(:concept, feedback)
  poster = json.decode<Deliverable>(json.encode(poster).replace(`,"is_old":false`, ""))
  expect poster.back_to(:concept, feedback) == :reopened
  expect poster.verdict(1, 2) == :included_round(1)
}

test "requests that were saved without their stage keep their verdicts, which may have been billed" {
  var poster = sent_back_to_the_concept(mistake)
  _ = poster.back_to(:concept, feedback)
  saved = json.encode(poster).replace(`,"to":"concept","is_old":false`, "")
  expect json.decode<Deliverable>(saved).verdict(1, 0) == :extra_round(1)
}

test "late feedback joins the round that old feedback opened on the version that fixed it" {
  var poster = poster_in(:review)
  _ = poster.back_to(:production, mistake)
  poster.advance(:review, day(4))
  _ = poster.back_to(:review, feedback)
  poster = json.decode<Deliverable>(json.encode(poster).replace(`,"is_old":false`, ""))
  poster.send_back(Setback { from: :review, to: :review, version: 1 }, feedback, day(5))
  expect poster.verdict(2, 2) == :included_round(1) and poster.rounds_used() == 1
}

test "moves that make no sense are refused" {
  var poster = poster_in(:review)
  expect poster.advance(:concept, day(3)) fails Refusal.moved
  expect poster.sign_off(:production, day(3)) fails Refusal.moved
  for setback in [
    Setback { from: :approved, to: :brief, version: 1 },
    Setback { from: :review, to: :approved, version: 1 },
    Setback { from: :review, to: :brief, version: 0 },
    Setback { from: :review, to: :brief, version: 2 },
  ] {
    expect poster.send_back(setback, feedback, day(3)) fails Refusal.moved
  }
}
