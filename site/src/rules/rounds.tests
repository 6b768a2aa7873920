fn request(asker: Asker, cause: Cause, version: Size, reopened: List<Stage> = []) -> Case {
  Case { asker, cause, version, counts_as: version, reopened }
}

fn feedback(version: Size) -> Case { request(:client, :feedback, version) }

fn verdicts(requests: [Case], included_rounds: Size) -> List<Verdict> {
  List.filled_by(requests.size, at => judge(requests[at], requests[..at], included_rounds))
}

test "rounds are included until the contract's are used up" {
  expect verdicts([feedback(1), feedback(2), feedback(3)], 2)
    == [:included_round(1), :included_round(2), :extra_round(3)]
  expect verdicts([feedback(1)], 0) == [:extra_round(1)]
}

test "feedback on one version is one round, even if some of it comes late" {
  requests = [feedback(1), feedback(1), feedback(2), feedback(1), feedback(2)]
  expect rounds(requests).map(it => it.version) == [1, 2]
  expect verdicts(requests, 1) == [
    :included_round(1), :included_round(1), :extra_round(2), :included_round(1), :extra_round(2),
  ]
}

test "a mistake is the agency's own fix, whoever finds it and however late" (
  asker: Asker,
  reopened: List<Stage>,
) {
  requests = [request(asker, :mistake, 1, reopened), feedback(2)]
  expect verdicts(requests, 1) == [:own_fix, :included_round(1)]
}

test "nothing but feedback on a delivered version uses a round" {
  requests = [
    feedback(0),
    request(:agency, :feedback, 1),
    request(:agency, :new_scope, 1),
    request(:client, :new_scope, 1),
    request(:client, :feedback, 1, [:concept]),
  ]
  expect rounds(requests).is_empty()
  found = verdicts(requests, 2)
  expect found == [:before_delivery, :own_idea, :own_idea, :new_scope, :reopened]
  expect found.map(it => it.class()) == [:included, :absorbed, :absorbed, :billable, :billable]
}
