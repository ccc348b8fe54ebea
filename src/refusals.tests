import sim
import ./script { new_replica, send }

const length = 200

fn everywhere(prefix: Str) -> Text { List.filled_by(length, i => " {prefix} {i + 1} a").join("") }

// Member 3's long lines of each kind. Those for view 5 are one report in three wordings, and the
// last of them mixes votes that are new with votes that only add to what's kept.
fn long_lines() -> List<Text> {
  needed = everywhere("COMMIT 4")
  mixed = List.filled_by(length, i => " PREPARE 2 {i + 1} a COMMIT 3 {i + 1} a").join("")
  [
    "REPORT 5{needed}",
    "REPORT 5{everywhere("PREPARE 3")}{needed}",
    "REPORT 5{mixed}{needed}",
    "PLAN 8{" a".repeat(length)}",
    "PLAN 9{" a".repeat(length)}",
    "DECIDED 1{" a".repeat(length)}",
  ]
}

// Time is simulated here, so the memory that a line asks for stands in for its work.
fn work_for(edit replica: Replica, line: Str) -> Int {
  sim.bytes_allocated(() => { _ = send(edit replica, 3, line) })
}

test "wherever the quota runs out, a line is little more work than if the quota covered it" {
  set_time_limit(120s)
  var roomy = new_replica(), tight = new_replica()
  tight.quota = each(0..=10) * length / 2
  for line in long_lines() {
    expect work_for(edit tight, line) <= 3 * work_for(edit roomy, line)
  }
}
