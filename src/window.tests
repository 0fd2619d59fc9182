import u128 { U128 }
import ./counters { top }

expect hour_of(Moment.from_seconds(7_199)) == 1 and hour_of(Moment.from_seconds(7_200)) == 2
expect hour_of(Moment.from_seconds(-1)) == -1

test "bytes count for 720 hours" {
  var window = Window.new()
  window.add(1_000, Delta { inbound: 5, outbound: 1 })
  window.add(1_000, Delta { inbound: 2 })
  window.add(1_001, Delta { inbound: 30 })
  expect window.total(1_719).inbound == U128 { low: 37 } and window.total(1_719).samples == 3
  expect window.total(1_720).inbound == U128 { low: 30 }
  expect window.total(1_721) == Traffic.new()
}

test "a window expires 720 hours after its last sample, even one of no bytes" {
  var window = Window.new()
  expect window.has_expired(1_000)
  window.add(1_000, Delta {})
  expect not window.has_expired(1_719) and window.has_expired(1_720)
}

test "a window never holds more than one bucket for each of its hours" {
  var window = Window.new()
  for hour in 0..2_000 {
    window.forget_expired(hour)
    for _ in 0..3 { window.add(hour, Delta { inbound: 1 }) }
  }

  expect window.buckets.size == 720
  expect window.total(1_999).inbound == U128 { low: 3 * 720 }
}

test "a month of the largest deltas, one a minute, adds up exactly" {
  var window = Window.new()
  for hour in 0..720 {
    for _ in 0..60 { window.add(hour, Delta { inbound: top }) }
  }

  expect "{window.total(719).inbound}" == "796899343984252629768000"
}
