import ./vote { Phase }

// With so few values, generated votes often meet at one position.
type Few = Int where 1 <= it <= 3
data SmallVote { phase: Phase, view: Few, position: Few, request: Few }

fn votes_of(small_votes: [SmallVote]) -> List<Vote> {
  small_votes.map(small => Vote {
    phase: small.phase,
    view: small.view,
    position: small.position,
    request: "r{small.request}",
  })
}

test "a report keeps the latest vote to commit, and the latest vote for each request" {
  cast = [(Phase.commit, 0, "x"), (:commit, 1, "y"), (:prepare, 2, "x"), (:propose, 3, "x")]
  votes = cast.map(((phase, view, request)) => Vote { phase, view, position: 1, request })
  expected = [votes[1], Vote { ..votes[3], phase: :prepare }]
  expect Report.of(votes).votes() == expected
  expect Report.of(votes.reversed()).votes() == expected
}

test "a report's votes make the same report again" (small_votes: List<SmallVote>) {
  report = Report.of(votes_of(small_votes))
  expect Report.of(report.votes()) == report
}
