// A slow, plain monitor that's written from SPEC.md and NOTES.md, and calls none of the real rules.
// It keeps every sample, delta and evaluation, and works everything out again when it's asked.
import ./monitor { Monitor, PeerStatus, Sample }
import ./roster { Agreement, Interface, Roster }
import ./routers { sample }

// acme has interfaces 0 and 1, and bolt has 2. Any other is unlisted.
pub table Peer | hundredths: Int | indexes: [u32] {
  acme         | 200             | [0, 1]
  bolt         | 125             | [2]
}

pub fn two_peers() -> Roster {
  acme = [Interface { router: 1, index: 0 }, Interface { router: 1, index: 1 }]
  Roster {
    peers: [
      Agreement { name: "acme", limit: 2, interfaces: copy acme },
      Agreement { name: "bolt", limit: 1.25, interfaces: [Interface { router: 1, index: 2 }] },
    ],
  }
}

data Entry { hour: Int, index: u32, inbound: i128, outbound: i128 }
data Evaluation { peer: Peer, was_over: Bool }

pub data Model {
  hour: Int = 0,
  seen: List<Sample> = [],
  entries: List<Entry> = [],
  evaluations: List<Evaluation> = [],
}

fn difference(new_count: u64, old_count: u64) -> i128 {
  (i128(new_count) - old_count + (i128(1) << 64)) % (i128(1) << 64)
}

pub fn Model.record(edit self, arrival: Sample) {
  earlier = @seen.filter(each => each.interface == arrival.interface).map(each => each.reading)
  @seen.push(arrival)
  next = arrival.reading
  last = earlier.sorted_by(each => (~each.epoch, ~each.sequence)).first() else return
  if next.epoch < last.epoch or (next.epoch == last.epoch and next.sequence <= last.sequence) {
    return
  }

  is_same_boot = next.epoch == last.epoch
  @entries.push(Entry {
    hour: @hour,
    index: arrival.interface.index,
    inbound: difference(next.inbound, if is_same_boot { last.inbound } else { 0 }),
    outbound: difference(next.outbound, if is_same_boot { last.outbound } else { 0 }),
  })
}

fn Model.totals(self, peer: Peer, last_hour: Int) -> (i128, i128) {
  entries =
    @entries.filter(each => peer.indexes.has(each.index) and last_hour - each.hour < 30 * 24)
  (entries.sum(each => each.inbound), entries.sum(each => each.outbound))
}

pub fn Model.advance(edit self, hour: Int) {
  if hour <= @hour { return }
  @hour = hour
  for peer in Peer.all {
    (inbound, outbound) = @totals(peer, hour - 1)
    was_over = max(inbound, outbound) * 100 > min(inbound, outbound) * peer.hundredths
    @evaluations.push(Evaluation { peer, was_over })
  }
}

pub fn Model.agrees_with(self, statuses: [PeerStatus]) -> Bool {
  statuses.size == 2 and Peer.all.all(peer => {
    status = statuses[Int(peer)]
    (inbound, outbound) = @totals(peer, @hour)
    latest = @evaluations.filter(each => each.peer == peer)
    is_breach = latest.size >= 721 and latest.last_items(721).all(each => each.was_over)
    status.name == peer.name
      and "{status.in_bytes}/{status.out_bytes}" == "{inbound}/{outbound}"
      and status.breach == is_breach
  })
}

type Few = u8 where it < 4

// The long ones are just under a window, so that a few short steps cross its edge.
table Span      | hours: Int {
  hour          | 1
  half_window   | 360
  almost_window | 719
}

type Step =
  | arrive(index: Few, epoch: Few, sequence: u8, inbound: u64, outbound: u64)
  | run(Span)
  | skip(Span)
  | turn_clock_back(Span)

type Steps = List<Step> where it.size <= 24

test "the monitor agrees with the model" (steps: Steps) {
  var real = Monitor.new(), model = Model {}, clock = 100_000
  _ = real.set_roster(two_peers())
  first_steps: List<Step> = [:run(:hour), :arrive(0, 0, 0, 0, 0), :arrive(2, 0, 0, 0, 0)]
  for step in first_steps + steps {
    var hours = List<Int>()
    match step {
      :arrive(index, epoch, sequence, inbound, outbound) => {
        arrival = sample(index, epoch, sequence, inbound, outbound)
        _ = real.record(arrival, Moment.epoch())
        model.record(arrival)
      }
      :run(span) => hours = List.filled_by(span.hours, passed => clock + passed + 1)
      :skip(span) => hours = [clock + span.hours]
      :turn_clock_back(span) => hours = [clock - span.hours]
    }

    for hour in hours {
      _ = real.advance(hour)
      model.advance(hour)
      clock = hour
    }

    expect real.report(:all) is some(report) and model.agrees_with(report.peers)
  }
}
