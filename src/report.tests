import ./vote { Phase }

// With so few values, generated votes often meet at one position.
type Few = Int where 1 <= it <= 3
data SmallVote { phase: Phase, view: Few, position: Few, request: Few }

fn votes_of(small_votes: [SmallVote]) -> List<Vote> {
  small_votes.map(small => Vote {
    phase: small.phase,
    view: small.view,
    position: small.position,
    request: "r{small.request}",
  })
}

test "a report keeps the latest vote to commit, and the latest vote for each request" {
  cast = [(Phase.commit, 0, "x"), (:commit, 1, "y"), (:prepare, 2, "x"), (:propose, 3, "x")]
  votes = cast.map(((phase, view, request)) => Vote { phase, view, position: 1, request })
  expected = [votes[1], Vote { ..votes[3], phase: :prepare }]
  expect Report.of(votes).votes() == expected
  expect Report.of(votes.reversed()).votes() == expected
}

test "a report's votes make the same report again" (small_votes: List<SmallVote>) {
  report = Report.of(votes_of(small_votes))
  expect Report.of(report.votes()) == report
}

test "an honest report admits all of its member's votes" (small_votes: List<SmallVote>) {
  var honest = List<Vote>()
  for vote in votes_of(small_votes) {
    is_second_story = honest.any(earlier => {
      (earlier.view, earlier.position) == (vote.view, vote.position)
        and earlier.request != vote.request
    })

    if not is_second_story { honest.push(vote) }
  }

  report = Report.of(honest)
  expect honest.all(vote => report.admits(vote))
}

test "a report doesn't admit a vote that it leaves out, backdates or plays down" {
  cast = Vote { phase: :commit, view: 1, position: 1, request: "x" }
  reported = each(
    Vote { ..cast, position: 2 },
    Vote { ..cast, request: "y" },
    Vote { ..cast, view: 0 },
    Vote { ..cast, phase: :prepare },
  )
  expect not Report.of([reported]).admits(cast)
}
