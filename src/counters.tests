pub const top: u64 = 0xffff_ffff_ffff_ffff  // One more byte wraps a counter that's at this.
pub const terabyte: u64 = 1_000_000_000_000

fn reading(epoch: u64, sequence: u64, inbound: u64, outbound: u64 = 0) -> Reading {
  Reading { epoch, sequence, inbound, outbound }
}

fn meter_at(first: Reading) -> Meter {
  var meter = Meter.new()
  expect meter.read(first) is :baseline
  meter
}

test "the first reading only sets the baseline" {
  var meter = meter_at(reading(1, 1, terabyte, terabyte))
  expect meter.read(reading(1, 2, terabyte + 5, terabyte + 7))
    == :counted(Delta { inbound: 5, outbound: 7 }, false, false)
}

test "a counter that wraps adds what passed" {
  var meter = meter_at(reading(1, 1, top - 9, top))
  expect meter.read(reading(1, 2, 5, top)) == :counted(Delta { inbound: 15 }, true, false)
  expect meter.read(reading(1, 3, 5, 0)) == :counted(Delta { outbound: 1 }, false, true)
}

test "after a reboot the new count is added alone, whether it's lower or higher" {
  var meter = meter_at(reading(1, 900, 500, 500))
  expect meter.read(reading(2, 0, 30, 700)) == :reset(Delta { inbound: 30, outbound: 700 })
}

test "a duplicate or a late reading adds nothing, and leaves the baseline alone" {
  var meter = meter_at(reading(2, 5, 500))
  stale = each(reading(2, 5, 500), reading(2, 5, 999), reading(2, 4, 400), reading(1, 9, terabyte))
  expect meter.read(stale) is :stale
  expect meter.read(reading(2, 6, 501)).delta() == Delta { inbound: 1 }
}

data Interval { bytes: u64, begins_with_reboot: Bool }

test "in any order of arrival, no more is counted than passed, and in order it's exact" (
  intervals: List<Interval>,
  picks: List<u8>,
) {
  var taken: List<Reading> = [reading(0, 0, 0)], passed = i128(0)
  for interval in intervals {
    last = taken[taken.size - 1]
    passed += interval.bytes
    taken.push(
      if interval.begins_with_reboot {
        reading(last.epoch + 1, 0, interval.bytes)
      } else {
        reading(last.epoch, last.sequence + 1, last.inbound +% interval.bytes)
      }
    )
  }

  expect counted(taken) == passed
  expect counted(taken + taken) == passed
  expect counted(picks.map(pick => taken[Int(pick) % taken.size])) <= passed
}

fn counted(arrivals: [Reading]) -> i128 {
  var meter = Meter.new(), total = i128(0)
  for arrival in arrivals {
    if meter.read(arrival).delta() is some(delta) { total += delta.inbound }
  }

  total
}
