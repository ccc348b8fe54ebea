type Millis = Int where 0 <= it <= 5_000
data Step { pause: Millis, busy: Millis }

test "a member waits once it's a second ahead of its share, and nobody else does" {
  start = Clock.monotonic()
  var shares = TimeShares(4)
  shares.charge(3, start, 1s)
  expect shares.delay(3, start) == 0s

  shares.charge(3, start + 1s, 2s)
  expect shares.delay(3, start + 3s) == 5s
  expect shares.delay(3, start + 8s) == 0s
  expect shares.delay(2, start + 3s) == 0s
}

test "a member that keeps to its share never waits" (members: GroupSize, steps: List<Step>) {
  var shares = TimeShares(members), now = Clock.monotonic()
  for step in steps {
    expect shares.delay(1, now) == 0s
    shares.charge(1, now, step.busy * 1ms)
    now += (step.busy * members + step.pause) * 1ms
  }
}

// A long silence beforehand earns it no more than the allowance.
test "in no stretch of time does a member get more than its share, a second and one message" (
  members: GroupSize,
  steps: List<Step>,
) {
  var shares = TimeShares(members), now = Clock.monotonic()
  var handled = List<(MonotonicTime, Duration)>()
  for step in steps {
    now += step.pause * 1ms
    now += shares.delay(1, now)

    var used = 0s
    for (started, busy) in handled.reversed() {
      used += busy
      expect (used - 1s) * members <= now - started
    }

    shares.charge(1, now, step.busy * 1ms)
    handled.push((now, step.busy * 1ms))
    now += step.busy * 1ms
  }
}
