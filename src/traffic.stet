// Byte totals in both directions, and whether they're too lopsided.
import bytes { Bytes }
import u128 { U128 }
import ./counters { Delta }
import ./roster { Limit, Ratio }

// The most deltas that a total can hold. That's 27 billion a second for thirty days.
pub const max_samples = 1 << 56

const highest_limit = Ratio.units(Int.max_value())

// The sum of `samples` deltas. Each is under 2^64, so a total stays under 2^120.
pub type Traffic {
  pub readonly samples: Size = 0,
  pub readonly inbound: U128 = u128.zero,
  pub readonly outbound: U128 = u128.zero,
} where can_be_sum(inbound, samples) and can_be_sum(outbound, samples)

pub Traffic is Bytes

fn can_be_sum(total: U128, samples: Size) -> Bool { total == u128.zero or total.high < samples }

pub fn Traffic.new() -> Traffic { Traffic {} }

pub fn Traffic.of(delta: Delta) -> Traffic {
  claim result.samples == 1
  claim result.inbound.value() == delta.inbound and result.outbound.value() == delta.outbound

  Traffic {
    samples: 1,
    inbound: U128 { low: delta.inbound },
    outbound: U128 { low: delta.outbound },
  }
}

pub fn Traffic.plus(self, other: Traffic) -> Traffic {
  require @samples + other.samples <= max_samples
  claim never panics
  claim result.samples == @samples + other.samples
  claim result.inbound.value() == @inbound.value() + other.inbound.value()
  claim result.outbound.value() == @outbound.value() + other.outbound.value()

  Traffic {
    samples: @samples + other.samples,
    inbound: @inbound.checked_add(other.inbound) else panic("a total is under 2^120"),
    outbound: @outbound.checked_add(other.outbound) else panic("a total is under 2^120"),
  }
}

// A limit's units are hundredths.
pub spec fn is_lopsided(inbound: Int, outbound: Int, limit: Limit) -> Bool {
  inbound * 100 > outbound * limit.units or outbound * 100 > inbound * limit.units
}

// A limit is exceeded if one direction carried more than that many times as much as the other.
// Limits are whole hundredths, so the highest one says exactly which were. It's under 1 if none
// was.
pub fn Traffic.highest_limit_exceeded(self) -> Ratio {
  claim never panics
  claim every limit: Limit {
    (limit <= result) == is_lopsided(@inbound.value(), @outbound.value(), limit)
  }

  // No limit is exceeded by even traffic, or by none at all.
  claim if @inbound == @outbound { result < 1 }

  (lighter, heavier) = if @inbound < @outbound {
    (@inbound, @outbound)
  } else {
    (@outbound, @inbound)
  }

  // The result's units are the most that keep `units * lighter` under `carried`.
  carried = heavier.checked_mul(U128 { low: 100 }) else panic("a total is under 2^120")
  just_under = carried.checked_sub(U128 { low: 1 }) else return 0
  (units, _) = just_under.divmod(lighter) else return highest_limit
  if units < U128 { low: u64(highest_limit.units) } {
    Ratio.units(Int(units.low))
  } else {
    highest_limit
  }
}

// Inbound over outbound, or none if nothing went out. It's rounded, so it's only for display.
pub fn Traffic.ratio(self) -> F64? {
  if @outbound == u128.zero { none } else { to_float(@inbound) / to_float(@outbound) }
}

fn to_float(n: U128) -> F64 { F64(n.high) * F64(2).powi(64) + F64(n.low) }
