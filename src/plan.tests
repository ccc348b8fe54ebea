import ./vote { Phase, Vote }

// A report of one vote at position 1.
fn voted(phase: Phase, view: View, request: Request) -> Report {
  Report.of([Vote { phase, view, position: 1, request }])
}

fn nothing() -> Report { Report {} }

fn verdict(plan: List<Request>, reports: List<Report>) -> Verdict { check(4, plan, [], reports) }

test "a plan needs reports from a quorum" {
  expect verdict([], [nothing(), nothing()]) == :too_few_reports
  expect verdict([], [nothing(), nothing(), nothing()]) == :accepted
}

test "where nobody prepared, a plan may leave a gap, but may not invent a request" {
  reports: List<Report> = [voted(:prepare, 0, "x"), voted(:prepare, 0, "x"), nothing()]
  expect verdict([no_op], reports) == :accepted
  expect verdict([each("x", "y")], reports) == :unsupported(1)
}

test "a request that may have committed has to be carried over" {
  reports: List<Report> = [voted(:commit, 0, "x"), voted(:prepare, 0, "x"), nothing()]
  expect verdict(["x"], reports) == :accepted
  expect verdict([], reports) == :unsupported(1)
  expect verdict([each(no_op, "y")], reports) == :unsupported(1)
  expect verdict([no_op, "x"], reports) == :unsupported(1)
}

test "one liar's word neither gets a request into a plan, nor blocks the plan for good" {
  lie = voted(:commit, each(0, 9), "y")
  honest = voted(:commit, 0, "x")
  expect verdict(["y"], [lie, honest, honest, nothing()]) == :unsupported(1)
  expect verdict(["x"], [lie, honest, honest]) == :unsupported(1)
  expect verdict(["x"], [lie, honest, honest, nothing()]) == :accepted
  expect verdict(["y"], [lie, nothing(), nothing(), nothing()]) == :unsupported(1)
  expect verdict([], [lie, nothing(), nothing(), nothing()]) == :accepted
}

test "a request from a later view replaces one from an earlier view" {
  reports: List<Report> = [voted(:commit, 0, "x"), voted(:commit, 1, "y"), voted(:prepare, 1, "y")]
  expect verdict(["y"], reports) == :accepted
  expect verdict(["x"], reports) == :unsupported(1)
}

test "a vote from an earlier view doesn't vouch for a request in a later one" {
  reports: List<Report> = [voted(:commit, 1, "x"), voted(:commit, 2, "y"), voted(:prepare, 0, "y")]
  expect verdict(["y"], reports) == :unsupported(1)
}

test "a plan can't drop or move a committed request, even if every caller agrees to it" {
  reports: List<Report> = [nothing(), nothing(), nothing()]
  expect check(4, each<List<Request>>([], [no_op], ["y", "x"]), [(1, "x")], reports) == :drops(1)
}

test "the last position is checked too" {
  last = Report.of([Vote { phase: :commit, view: 0, position: max_position, request: "x" }])
  expect verdict([], [last, last, last]) == :unsupported(max_position)
  expect verdict(List.filled(max_position - 1, no_op) + ["x"], [last, last, last]) == :accepted
}
