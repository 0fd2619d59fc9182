// Turns one interface's successive counter readings into byte deltas.
must not panic

part proofs/no_phantom

import bytes { Bytes }

// An interface's counters at one moment. The epoch grows at each boot, and the sequence number
// grows with each reading of one boot.
pub data Reading { epoch: u64, sequence: u64, inbound: u64, outbound: u64 }

pub data Delta { inbound: u64 = 0, outbound: u64 = 0 }

// What a reading meant.
pub type Step =
  | baseline  // It's the first, and there's no telling how long its counters have been running.
  | stale     // It's a duplicate, or older than one that was already taken.
  | counted(delta: Delta, inbound_wrapped: Bool, outbound_wrapped: Bool)
  | reset(delta: Delta)

pub fn Step.delta(self) -> Delta? {
  match self {
    :baseline | :stale => none
    :counted(delta, _, _) | :reset(delta) => delta
  }
}

pub type Meter { pub readonly newest: Reading? = none }

pub Meter is Bytes

pub fn Meter.new() -> Meter { Meter {} }

pub fn Meter.read(edit self, reading: Reading) -> Step {
  claim @newest == if result is :stale { old @newest } else { reading }
  claim follows_rule(old @newest, reading, result)

  last = @newest else {
    @newest = reading
    return :baseline
  }

  if (reading.epoch, reading.sequence) <= (last.epoch, last.sequence) { return :stale }
  @newest = reading
  if reading.epoch != last.epoch {
    return :reset(Delta { inbound: reading.inbound, outbound: reading.outbound })
  }

  delta = Delta {
    inbound: reading.inbound -% last.inbound,
    outbound: reading.outbound -% last.outbound,
  }

  :counted(delta, reading.inbound < last.inbound, reading.outbound < last.outbound)
}

spec fn modulo_2_64(n: Int) -> Int { n.floor_mod(1 << 64) }

// The spec's rule for two successive readings.
pub spec fn follows_rule(previous: Reading?, next: Reading, step: Step) -> Bool {
  last = previous else return step is :baseline
  if next.epoch > last.epoch {
    step is :reset(delta) and delta.inbound == next.inbound and delta.outbound == next.outbound
  } else if next.epoch == last.epoch and next.sequence > last.sequence {
    step is :counted(delta, _, _)
      and delta.inbound == modulo_2_64(next.inbound - last.inbound)
      and delta.outbound == modulo_2_64(next.outbound - last.outbound)
  } else {
    step is :stale
  }
}
