// Three real replicas and one liar make a group of four, on a network that loses and reorders
// messages. The liar leads every view, and tells each replica whatever it likes.
//
// Each replica numbers the group in its own way. It's member 0, the liar is member 1, and the other
// two follow. Member 1 leads every third view, so the group uses just those.
import random
import ./protocol
import ./script { new_replica, send }

const liar = 1
const views_per_turn = 3
const positions = 2

// A line on its way to a replica. `sender` is in that replica's numbering.
data Packet { receiver: Int, sender: Member, line: Text }

type Cluster {
  rng: random.Rng,
  replicas: List<Replica> = List.filled_by(3, _ => new_replica()),
  history: List<Text> = ["x", "y"],  // What the liar tells most replicas, in most views.
  in_flight: List<Packet> = [],
  posted: List<Int> = [0, 0, 0],  // How much of each replica's outbox is on the network.
}

fn Cluster.post_broadcasts(edit self, from: Int) {
  while protocol.broadcast_after(@replicas[from], @posted[from]) is some(said) {
    @posted[from] += 1
    line = said.words().list()[2..].join(" ")
    @in_flight.push(Packet { receiver: (from + 1) % 3, sender: 3, line })
    @in_flight.push(Packet { receiver: (from + 2) % 3, sender: 2, line })
  }
}

// Delivers packets in a random order. A few are lost, and a few may be left for a later view.
fn Cluster.run_network(edit self) {
  while not @in_flight.is_empty() and @rng.below(100) > 0 {
    packet = @in_flight.swap_remove(@rng.below(@in_flight.size))
    if @rng.below(15) == 0 { continue }
    _ = send(edit @replicas[packet.receiver], packet.sender, packet.line)
    @post_broadcasts(packet.receiver)
  }
}

fn Cluster.lie(edit self, receiver: Int, line: Str) {
  @in_flight.push(Packet { receiver, sender: liar, line })
}

fn Cluster.any_request(edit self) -> Text { ["x", "y", "-"][@rng.below(3)] }

// The liar mostly keeps to one history, or else little would ever commit.
fn Cluster.lead(edit self, view: View) {
  if @rng.below(3) == 0 { @history = List.filled_by(positions, _ => @any_request()) }
  planned = if @rng.below(4) == 0 { @rng.below(positions) } else { positions }
  for receiver in 0..3 {
    var told = copy @history
    if @rng.below(4) == 0 { told[@rng.below(positions)] = @any_request() }
    if view > 0 { @lie_about_past(receiver, view, told[..planned]) }

    for index, request in told {
      @lie(receiver, "PROPOSE {view} {index + 1} {request}")
      if @rng.below(2) == 0 { @lie(receiver, "COMMIT {view} {index + 1} {request}") }
    }
  }
}

// Sends a plan, with a report that's made up to suit it.
fn Cluster.lie_about_past(edit self, receiver: Int, view: View, requests: [Text]) {
  var report = "REPORT {view}"
  for index, request in requests {
    if request != "-" {
      report.add(" COMMIT {@rng.below(view)} {index + 1} {request}")
    }
  }

  @lie(receiver, report)
  @lie(receiver, "PLAN {view} {requests.join(" ")}")
}

// A replica has no timer, so this stands in for one of the three losing patience.
fn Cluster.time_out(edit self, view: View) {
  index = @rng.below(3)
  @replicas[index].move_to(view)
  @post_broadcasts(index)
}

fn Cluster.expect_safe(self) {
  var decided = Map<Position, Request>()
  for replica in @replicas {
    for (position, decision) in replica.log.all().to_list() {
      expect decided.get_or_insert(position, decision.request) == decision.request
    }

    var backed = Map<(View, Position), Request>()
    for message in replica.outbox.all().values() {
      :vote(vote) = message else continue
      expect backed.get_or_insert((vote.view, vote.position), vote.request) == vote.request
    }

    expect replica.evidence.listed.all().values().all(listed => listed.member == liar)
  }
}

// Whether one replica committed a request only after another had, in an earlier view.
fn Cluster.has_carried_over(self) -> Bool {
  for position in 1..=positions {
    views = @replicas.filter_map(replica => replica.log.get(position)?.view)
    if views.min() != views.max() { return true }
  }

  false
}

test "honest replicas never commit different requests, and never accuse each other" {
  set_time_limit(120s)
  var carried_over = 0
  for seed in 0..400 {
    var cluster = Cluster { rng: random.new(u64(seed)) }
    for view in 0..6 * views_per_turn by views_per_turn {
      if view > 0 { cluster.time_out(view) }
      cluster.lead(view)
      cluster.run_network()
      cluster.expect_safe()
    }

    if cluster.has_carried_over() { carried_over += 1 }
  }

  // The runs would show little if no request had to survive a change of leader.
  expect carried_over >= 50
}
