fn advance(edit round: Round) -> Stage {
  _ = round.try_prepare()
  _ = round.try_commit()
  round.stage()
}

test "each phase ends with the vote that makes more than two thirds" {
  (members, callers_needed) = each((4, 2), (5, 3), (6, 4), (7, 4), (64, 42))
  var round = Round(members)
  expect round.back("x")
  for member in 1..=callers_needed {
    expect advance(edit round) == :proposed
    expect round.count_vote(member, :prepare, "x") is none
  }

  for member in 1..=callers_needed {
    expect advance(edit round) == :prepared
    expect round.count_vote(member, :commit, "x") is none
  }

  expect advance(edit round) == :committed
}

test "a repeated vote counts once, and a leader's proposal is its vote to prepare" {
  var round = Round(4)
  expect round.back("x")
  for phase in [Phase.propose, :prepare, :prepare] {
    expect round.count_vote(1, phase, "x") is none
  }

  expect advance(edit round) == :proposed

  expect round.count_vote(2, :prepare, "x") is none
  for _ in 0..3 { expect round.count_vote(2, :commit, "x") is none }
  expect advance(edit round) == :prepared
}

test "a vote for another request doesn't count, and can't be changed to match" {
  var round = Round(4)
  expect round.back("x")
  expect round.count_vote(1, :propose, "x") is none
  expect round.count_vote(2, :prepare, "y") is none
  expect round.count_vote(2, each(Phase.all), "x") == "y"
  expect advance(edit round) == :proposed
}

test "a request that's only been named isn't a vote, though it binds the member" {
  var round = Round(4)
  expect round.back("x")
  for member in 1..4 { expect round.witness(member, each(Phase.all), "x") is none }
  expect advance(edit round) == :proposed
  expect round.witness(1, :prepare, "y") == "x"
  expect round.count_vote(1, :prepare, "y") == "x"
}

test "votes to commit do nothing until the replica has prepared" {
  var round = Round(4)
  for member in 1..4 { expect round.count_vote(member, :commit, "x") is none }
  expect advance(edit round) == :unproposed
  expect round.back("x")
  expect not round.back("y")
  expect advance(edit round) == :proposed
}
