// Real replicas make up a group with as many liars as it can survive, on a network that loses and
// reorders messages. A liar leads every view, and they all tell each replica whatever they like.
//
// Each replica numbers the group in its own way. It's member 0, the liars are the members from 1
// on, and the other replicas follow. The group uses just the views that a liar leads.
import random
import ./group { GroupSize, Member, View }
import ./protocol
import ./replica { force_move, Replica, settled_request }
import ./script { new_replica, send }
import ./vote { Position, Request }

const turns = 6
const positions = 2

// A line on its way to a replica. `sender` is in that replica's numbering.
data Packet { receiver: Int, sender: Member, line: Text }

type Cluster {
  members: GroupSize,
  liars: Size,
  rng: random.Rng,
  replicas: List<Replica>,
  posted: List<Int>,                 // How much of each replica's outbox is on the network.
  history: List<Text> = ["x", "y"],  // What the liars tell most replicas, in most views.
  in_flight: List<Packet> = [],
  sends_decided: Bool = false,  // The replicas never say DECIDED unless the liars begin.
}

fn Cluster.new(members: GroupSize, liars: Size, seed: Int) -> Cluster {
  replicas = List.filled_by(members - liars, _ => new_replica(members))
  posted = List.filled(replicas.size, 0)
  Cluster { members, liars, rng: random.new(u64(seed)), replicas, posted }
}

fn Cluster.post_broadcasts(edit self, from: Int) {
  while protocol.broadcast_after(@replicas[from], @posted[from]) is some(said) {
    @posted[from] += 1
    line = said.words().list()[2..].join(" ")
    for step in 1..@replicas.size {
      receiver = (from + step) % @replicas.size
      @in_flight.push(Packet { receiver, sender: @members - step, line })
    }
  }
}

// Delivers packets in a random order. A few are lost, and a few may be left for a later view.
fn Cluster.run_network(edit self) {
  while not @in_flight.is_empty() and @rng.below(11 * @replicas.size * @replicas.size) > 0 {
    packet = @in_flight.swap_remove(@rng.below(@in_flight.size))
    if @rng.below(15) > 0 { @deliver(packet) }
  }
}

fn Cluster.deliver(edit self, packet: Packet) {
  _ = send(edit @replicas[packet.receiver], packet.sender, packet.line)
  @post_broadcasts(packet.receiver)
}

fn Cluster.lie(edit self, liar: Member, receiver: Int, line: Str) {
  @in_flight.push(Packet { receiver, sender: liar, line })
}

fn Cluster.any_request(edit self) -> Text { ["x", "y", "-"][@rng.below(3)] }

// The liars mostly keep to one history, or else little would ever commit.
fn Cluster.lead(edit self, leader: Member, view: View) {
  if @rng.below(3) == 0 { @history = List.filled_by(positions, _ => @any_request()) }
  planned = if @rng.below(4) == 0 { @rng.below(positions) } else { positions }
  for receiver in 0..@replicas.size {
    var told = copy @history
    if @rng.below(4) == 0 { told[@rng.below(positions)] = @any_request() }
    if view > 0 { @lie_about_past(leader, receiver, view, told[..planned]) }

    for index, request in told {
      is_urged = @rng.below(2) == 0
      for liar in 1..=@liars {
        phase = if liar == leader { "PROPOSE" } else { "PREPARE" }
        @lie(liar, receiver, "{phase} {view} {index + 1} {request}")
        if is_urged { @lie(liar, receiver, "COMMIT {view} {index + 1} {request}") }
        if @sends_decided and @rng.below(3) == 0 {
          @lie(liar, receiver, "DECIDED {index + 1} {request}")
        }
      }
    }
  }
}

// Sends a plan, and from every liar a report that's made up to suit it.
fn Cluster.lie_about_past(edit self, leader: Member, receiver: Int, view: View, requests: [Text]) {
  var report = "REPORT {view}"
  for index, request in requests {
    if request != "-" {
      report.add(" COMMIT {@rng.below(view)} {index + 1} {request}")
    }
  }

  for liar in 1..=@liars { @lie(liar, receiver, report) }
  @lie(leader, receiver, "PLAN {view} {requests.join(" ")}")
}

// A replica has no timer, so this stands in for one of them losing patience.
fn Cluster.time_out(edit self, view: View) {
  index = @rng.below(@replicas.size)
  force_move(edit @replicas[index], view)
  @post_broadcasts(index)
}

fn Cluster.play_turn(edit self, turn: Int) {
  leader = 1 + turn % @liars
  view = turn * (@members - 1) + leader - 1
  if view > 0 { @time_out(view) }
  @lead(leader, view)
  @run_network()
}

fn Cluster.logs_agree(self) -> Bool {
  var committed = Map<Position, Request>()
  for replica in @replicas {
    for (position, entry) in replica.log.all().to_list() {
      if committed.get_or_insert(position, entry.request) != entry.request { return false }
    }
  }

  true
}

fn Cluster.expect_safe(self) {
  expect @logs_agree()
  for position in 1..=positions {
    expect Set.of(@replicas.filter_map(replica => settled_request(replica, position))).size <= 1
  }

  for replica in @replicas {
    var backed = Map<(View, Position), Request>()
    for message in replica.outbox.all().values() {
      :vote(vote) = message else continue
      expect backed.get_or_insert((vote.view, vote.position), vote.request) == vote.request
    }

    expect replica.evidence.listed.all().values().all(listed => 1 <= listed.member <= @liars)
    expect replica.dissent.all().keys().all(member => 1 <= member <= @liars)
  }
}

// Whether one replica committed a request only after another had, in an earlier view.
fn Cluster.has_carried_over(self) -> Bool {
  for position in 1..=positions {
    views = @replicas.filter_map(replica => replica.log.get(position)?.view)
    if views.min() != views.max() { return true }
  }

  false
}

// Returns how many of the runs had to carry a request over to a new leader.
fn run_clusters(members: GroupSize, liars: Size, runs: Size) -> Int {
  var carried_over = 0
  for seed in 0..runs {
    var cluster = Cluster(members, liars, seed)
    for turn in 0..turns {
      cluster.play_turn(turn)
      cluster.expect_safe()
    }

    if cluster.has_carried_over() { carried_over += 1 }
  }

  carried_over
}

// The runs would show little if no request had to survive a change of leader.
test "honest replicas never commit different requests, and never accuse each other" {
  set_time_limit(120s)
  expect run_clusters(4, liars: 1, runs: 400) >= 50
}

test "nor do they in a group with members to spare" {
  set_time_limit(120s)
  expect run_clusters(each(5, 6), liars: 1, runs: 300) >= 25
}

test "nor do they against two liars" {
  set_time_limit(120s)
  expect run_clusters(7, liars: 2, runs: 200) >= 25
}

test "nor do they against three liars" {
  set_time_limit(120s)
  expect run_clusters(10, liars: 3, runs: 100) >= 12
}

// The runs would show little if no replica had to catch up.
test "nor do they settle on different requests, or dissent, when the liars send DECIDED too" {
  set_time_limit(120s)
  (members, liars, runs) = each((4, 1, 300), (5, 1, 150), (7, 2, 100), (10, 3, 50))
  var caught_up = 0
  for seed in 0..runs {
    var cluster = Cluster(members, liars, seed)
    cluster.sends_decided = true
    for turn in 0..turns {
      cluster.play_turn(turn)
      cluster.expect_safe()
    }

    entries = cluster.replicas.flat_map(replica => replica.log.all().values())
    if entries.any(entry => entry.view is none) { caught_up += 1 }
  }

  expect caught_up >= runs / 10
}

test "a replica that the leader lies to at every position still ends up with the others' log" {
  set_time_limit(120s)
  var cluster = Cluster(4, liars: 1, seed: 0)
  for position in 1..=300 {
    for receiver in 0..3 {
      request = if receiver == position % 3 { "lie" } else { "request-{position}" }
      for verb in ["PROPOSE 0", "COMMIT 0", "DECIDED"] {
        cluster.lie(1, receiver, "{verb} {position} {request}")
      }
    }
  }

  while not cluster.in_flight.is_empty() {
    cluster.deliver(cluster.in_flight.swap_remove(cluster.rng.below(cluster.in_flight.size)))
  }

  log = "OK 300" + List.filled_by(300, i => "\n{i + 1} request-{i + 1}").join("")
  for index, first_lie in [3, 1, 2] {
    expect send(edit cluster.replicas[index], 1, "LOG") == log
    expect send(edit cluster.replicas[index], 1, "DISSENT") == "OK 1\n1 {first_lie} lie"
  }
}

// If this failed, the liars above would be too feeble to show anything.
test "one liar too many does split the replicas" {
  (members, liars) = each((4, 2), (7, 3))
  for seed in 0..200 {
    var cluster = Cluster(members, liars, seed)
    for turn in 0..turns { cluster.play_turn(turn) }
    if not cluster.logs_agree() { return }
  }

  panic("the replicas always agreed")
}
