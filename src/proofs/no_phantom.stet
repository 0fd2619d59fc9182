// Describes what really happens at a router, and proves that no way of delivering its readings
// makes a Meter count more than that. The server doesn't call any of this.
part of counters

// The bytes that have really passed in one direction, ever, and how many of them passed before the
// current boot.
pub data Flow { total: i128, before_boot: i128 } where 0 <= before_boot <= total

// A reading, with the truth behind it, and whether the interface moved to another peer or came back
// to the roster just before it arrived.
pub data Snapshot { reading: Reading, inbound: Flow, outbound: Flow, follows_move: Bool }

spec fn shows(count: u64, flow: Flow) -> Bool {
  count == (flow.total - flow.before_boot).floor_mod(1 << 64)
}

spec fn continues(earlier: Flow, later: Flow, is_same_boot: Bool) -> Bool {
  if is_same_boot {
    later.before_boot == earlier.before_boot and later.total >= earlier.total
  } else {
    later.before_boot >= earlier.total
  }
}

// Whether two snapshots can be of the same interface, if `a` was taken first.
spec fn can_precede(a: Snapshot, b: Snapshot) -> Bool {
  is_same_boot = a.reading.epoch == b.reading.epoch
  continues(a.inbound, b.inbound, is_same_boot) and continues(a.outbound, b.outbound, is_same_boot)
}

spec fn was_taken_before(a: Reading, b: Reading) -> Bool {
  a.epoch < b.epoch or (a.epoch == b.epoch and a.sequence < b.sequence)
}

// `arrivals` may be in any order, with any gaps and repeats. What's counted, for all of its peers
// together, is at most what passed between the first reading to arrive and one of the others.
pub fn counts_no_phantom_bytes(arrivals: [Snapshot]) -> ProofOnly<Bool> {
  proved require arrivals.size > 0
  proved require every a in arrivals {
    shows(a.reading.inbound, a.inbound) and shows(a.reading.outbound, a.outbound)
  }

  proved require every a in arrivals {
    every b in arrivals {
      if was_taken_before(a.reading, b.reading) { can_precede(a, b) }
    }
  }

  claim result

  first = arrivals[0]
  var meter = Meter.new()
  _ = meter.read(first.reading)
  spec var inbound = 0
  spec var outbound = 0
  spec var newest = 0
  for index, arrival in arrivals {
    invariant 0 <= newest < arrivals.size and meter.newest == arrivals[newest].reading
    invariant inbound <= arrivals[newest].inbound.total - first.inbound.total
    invariant outbound <= arrivals[newest].outbound.total - first.outbound.total

    if arrival.follows_move { meter = meter.interrupted() }
    step = meter.read(arrival.reading)
    if step is not :stale {
      spec newest = index
    }

    if step.delta() is some(delta) {
      spec inbound += delta.inbound
      spec outbound += delta.outbound
    }
  }

  proof_only(
    any last in arrivals {
      inbound <= last.inbound.total - first.inbound.total
        and outbound <= last.outbound.total - first.outbound.total
    }
  )
}
