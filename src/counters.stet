// Turns one interface's successive counter readings into byte deltas.
must not panic

part proofs/no_phantom

import bytes { Bytes }

// An interface's counters at one moment. The epoch grows at each boot, and the sequence number
// grows with each reading of one boot.
pub data Reading { epoch: u64, sequence: u64, inbound: u64, outbound: u64 }

pub data Delta { inbound: u64 = 0, outbound: u64 = 0 }

// What a reading meant.
pub type Step =
  | baseline  // It's the first, or the first after an interruption.
  | stale     // It's a duplicate, or older than one that was already taken.
  | counted(delta: Delta, inbound_wrapped: Bool, outbound_wrapped: Bool)
  | reset(delta: Delta)

pub fn Step.delta(self) -> Delta? {
  // Other claims say what's added in terms of this, so it mustn't lose or invent a delta.
  claim (result is none) == (self is :baseline | :stale)
  claim if self is :counted(delta, _, _) | :reset(delta) { result == delta }

  match self {
    :baseline | :stale => none
    :counted(delta, _, _) | :reset(delta) => delta
  }
}

pub fn Step.is_notable(self) -> Bool {
  match self {
    :baseline | :reset(_) => true
    :stale => false
    :counted(_, inbound_wrapped, outbound_wrapped) => inbound_wrapped or outbound_wrapped
  }
}

pub type Meter { pub readonly newest: Reading? = none, pub readonly is_interrupted: Bool = false }

pub Meter is Bytes

pub fn Meter.new() -> Meter { Meter {} }

// Leaves out the bytes up to the next newer reading. Unlike a new Meter, this one still knows a
// duplicate or an older reading, which as a baseline would have bytes counted twice.
pub fn Meter.interrupted(self) -> Meter {
  claim result.newest == @newest and result.is_interrupted

  Meter { ..self, is_interrupted: true }
}

pub fn Meter.read(edit self, reading: Reading) -> Step {
  claim if result is :stale { self == old self } else { @newest == reading and not @is_interrupted }
  claim follows_rule(old self, reading, result)

  if @newest is some(newest)
      and (reading.epoch, reading.sequence) <= (newest.epoch, newest.sequence) {
    return :stale
  }

  baseline = if @is_interrupted { none } else { @newest }
  self = Meter { newest: reading, is_interrupted: false }
  last = baseline else return :baseline
  if reading.epoch != last.epoch {
    return :reset(Delta { inbound: reading.inbound, outbound: reading.outbound })
  }

  delta = Delta {
    inbound: reading.inbound -% last.inbound,
    outbound: reading.outbound -% last.outbound,
  }

  :counted(delta, reading.inbound < last.inbound, reading.outbound < last.outbound)
}

spec fn modulo_2_64(n: Int) -> Int { n.floor_mod(1 << 64) }

// Whether this reading would now be known for a duplicate or an older one.
pub spec fn Meter.has_passed(self, reading: Reading) -> Bool {
  @newest is some(newest) and not was_taken_before(newest, reading)
}

// The spec's rule for two successive readings.
pub spec fn follows_rule(meter: Meter, next: Reading, step: Step) -> Bool {
  last = meter.newest else return step is :baseline
  if next.epoch < last.epoch or (next.epoch == last.epoch and next.sequence <= last.sequence) {
    step is :stale
  } else if meter.is_interrupted {
    step is :baseline
  } else if next.epoch > last.epoch {
    step is :reset(delta) and delta.inbound == next.inbound and delta.outbound == next.outbound
  } else {
    step is :counted(delta, inbound_wrapped, outbound_wrapped)
      and delta.inbound == modulo_2_64(next.inbound - last.inbound)
      and delta.outbound == modulo_2_64(next.outbound - last.outbound)
      and inbound_wrapped == (last.inbound + delta.inbound >= 1 << 64)
      and outbound_wrapped == (last.outbound + delta.outbound >= 1 << 64)
  }
}
