// Data that earlier builds saved has to go on opening.
import server/scenarios { power_loss, start }
import ./main { send, sign_in, with_server_on }

with scenarios

const old_files = embed "../old_data/"

fn old_file(path: Str) -> [u8] {
  (old_files.first_where(file => file.0 == path) else panic("it isn't in old_data/")).1
}

// Starts a replica on one of the folders in old_data/.
fn with_data_from(build: Str, scenario: fn()) {
  (first, second) = (old_file("{build}/state.0"), old_file("{build}/state.1"))
  with_server_on([("data/state.0", first), ("data/state.1", second)], scenario)
}

// The first build saved these files. It committed x, and then kept these and listed nobody:
//   1 REPORT 1 COMMIT 0 1 x
//   1 REPORT 2 COMMIT 0 1 x COMMIT 0 2 y
//   2 REPORT 1 COMMIT 0 1 x
//   2 REPORT 2 COMMIT 0 1 x PREPARE 0 2 y PREPARE 1 2 y
//   3 REPORT 2 COMMIT 0 1 x
test "the first build's data opens, and its reports bind their members" {
  with_data_from("1_first_build", () => {
    sign_in("a", 3)
    expect send("a", "LOG") == "OK 1\n1 x"
    expect send("a", "CONTRADICTIONS")
      == "OK 2\n1 2 denies 1 PREPARE 0 2 y\n2 1 denies 1 COMMIT 0 2 y"
    expect send("a", "REPORT 1 PREPARE 0 1 x") == "ERR stale"
    expect send("a", "CONTRADICTIONS 2") == "OK 1\n3 3 denies 1 COMMIT 0 1 x"
  })
}

// The last build without DECIDED saved these files. It committed x at position 1, listed member 1
// for proposing y there too, and backed y at position 2.
test "data from before DECIDED opens, and the replica catches up from there" {
  with_data_from("2_no_decided", () => {
    for member in 2..=3 { sign_in("{member}", member) }
    expect send("2", "DECIDED 1 x\nDECIDED 2 z") == "OK committed\nWAIT quorum"
    expect send("3", "DECIDED 2 z\nDECIDED 2 y") == "OK committed\nERR contradiction"

    power_loss()
    start([])
    sign_in("a", 1)
    expect send("a", "LOG") == "OK 2\n1 x\n2 z"
    expect send("a", "CONTRADICTIONS") == "OK 2\n1 1 votes 0 1 x y\n2 3 decides 2 z y"
    expect send("a", "FOLLOW 2")
      == "OK following\nSAY 3 PREPARE 0 2 y\nSAY 4 DECIDED 1 x\nSAY 5 DECIDED 2 z"
  })
}

// The last build with one request in each DECIDED saved these files. Members 2 and 3 had decided a
// at position 1, member 1 had decided x there, and member 2 had decided b at position 2.
test "data from before the longer DECIDED opens, and a line goes on from its votes" {
  with_data_from("3_short_decided", () => {
    for member in 1..=3 { sign_in("{member}", member) }
    expect send("3", "DECIDED 1 a b") == "OK committed"
    expect send("1", "DECIDED 1 a b") == "ERR contradiction"
    expect send("2", "LOG\nDISSENT") == "OK 2\n1 a\n2 b\nOK 1\n1 1 x"
    expect send("2", "FOLLOW") == "OK following\nSAY 1 DECIDED 1 a\nSAY 2 DECIDED 2 b"
  })
}

// A build with the longer DECIDED saved these files. It committed x at position 1, members 2 and 3
// decided a and b at the next two, and member 2 reported for view 1.
test "data with both kinds of log entry opens, and the next plan has to keep them" {
  with_data_from("4_long_decided", () => {
    for member in 2..=3 { sign_in("{member}", member) }
    expect send("3", "LOG") == "OK 3\n1 x\n2 a\n3 b"
    expect send("3", "REPORT 1") == "OK reported"
    expect send("2", "PLAN 1 x a") == "ERR drops 3"
    expect send("2", "CONTRADICTIONS") == "OK 0"
    expect send("2", "FOLLOW 3") == "OK following\nSAY 4 DECIDED 3 b\nSAY 5 REPORT 1 COMMIT 0 1 x"
  })
}
