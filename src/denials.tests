import ./script { new_replica, replica_after, send }

fn orders_of(lines: [Text]) -> List<List<Text>> {
  if lines.is_empty() { return [[]] }
  var orders = List<List<Text>>()
  for index, first in lines {
    var others = copy lines
    others.remove(index)
    for rest in orders_of(others) { orders.push([first] + rest) }
  }

  orders
}

// What CONTRADICTIONS gives once member 3 has sent these lines.
fn listed_after(lines: [Text]) -> Text {
  var replica = new_replica()
  for line in lines { expect not send(edit replica, 3, line).starts_with("ERR") }
  send(edit replica, 1, "CONTRADICTIONS")
}

fn expect_in_every_order(lines: [Text], expected: Str) {
  for order in orders_of(lines) { expect (order, listed_after(order)) == (order, expected) }
}

test "a member who holds up a plan with a vote that its earlier report hid is listed" {
  _ = replica_after("""
    2 REPORT 1 -> WAIT view
    3 REPORT 1 -> OK reported
    2 PLAN 1 -> OK accepted
    1 REPORT 2 -> WAIT view
    2 REPORT 2 COMMIT 0 1 pay-bob -> OK reported
    3 PLAN 2 -> WAIT unsupported 1
    3 CONTRADICTIONS -> OK 1 | 1 2 denies 1 COMMIT 0 1 pay-bob
    """)
}

test "a reported vote to commit is listed as one, if an earlier report hides it or plays it down" {
  expect_in_every_order(
    [each("REPORT 1", "REPORT 1 PREPARE 0 1 x"), "REPORT 2 COMMIT 0 1 x"],
    "OK 1\n1 3 denies 1 COMMIT 0 1 x",
  )
}

test "a denial names the report that hides the vote, and not one from before the vote" {
  expect_in_every_order(
    ["REPORT 1 COMMIT 0 1 x", "REPORT 2 COMMIT 0 1 x", "REPORT 5 COMMIT 0 1 x PREPARE 1 2 y"],
    "OK 1\n1 3 denies 2 PREPARE 1 2 y",
  )
}

test "a reported vote binds its member even if a later vote in that report replaces it" {
  expect_in_every_order(
    ["REPORT 1", "REPORT 2 PREPARE 1 1 x", "REPORT 3 PREPARE 0 1 x PREPARE 1 1 x"],
    "OK 1\n1 3 denies 1 PREPARE 0 1 x",
  )
  expect_in_every_order(
    ["REPORT 1 PREPARE 0 1 x", "REPORT 2 COMMIT 0 1 x COMMIT 1 1 x"],
    "OK 1\n1 3 denies 1 COMMIT 0 1 x",
  )
}

test "a vote binds its member even if only a rewording of a report names it" {
  expect_in_every_order(
    ["REPORT 1", "REPORT 2 COMMIT 1 1 x", "REPORT 2 COMMIT 0 1 x COMMIT 1 1 x"],
    "OK 1\n1 3 denies 1 COMMIT 0 1 x",
  )
}

test "an honest member's reports list nothing" {
  expect_in_every_order(
    [
      "REPORT 1 COMMIT 0 1 x",
      "REPORT 2 PREPARE 0 1 x COMMIT 1 1 y",
      "REPORT 3 PREPARE 0 1 x COMMIT 2 1 y PREPARE 2 2 z",
    ],
    "OK 0",
  )
}

test "a reported vote to commit binds its member, but doesn't help to commit" {
  _ = replica_after("""
    1 PROPOSE 0 1 x -> OK proposed
    2 PREPARE 0 1 x -> OK prepared
    3 REPORT 1 -> WAIT view
    3 REPORT 2 COMMIT 0 1 x -> WAIT view
    1 COMMIT 0 1 x -> OK prepared
    1 LOG -> OK 0
    1 CONTRADICTIONS -> OK 1 | 1 3 denies 1 COMMIT 0 1 x
    """)
}
