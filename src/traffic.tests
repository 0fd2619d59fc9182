import ./counters { top }

fn traffic(inbound: u64, outbound: u64) -> Traffic { Traffic.of(Delta { inbound, outbound }) }

fn Traffic.exceeds(self, limit: Limit) -> Bool { limit <= @highest_limit_exceeded() }

test "a total goes past 64 bits" {
  total = traffic(top, 1).plus(traffic(top, 2)).plus(traffic(2, 3))
  expect "{total.inbound}" == "36893488147419103232" and "{total.outbound}" == "6"
  expect total.samples == 3
}

test "a ratio that's exactly at the limit doesn't exceed it, in either direction" {
  expect not traffic(150, 100).exceeds(1.5) and traffic(151, 100).exceeds(1.5)
  expect not traffic(100, 150).exceeds(1.5) and traffic(100, 151).exceeds(1.5)
}

test "one byte decides it, even where a float can't tell" {
  expect not traffic(top - 1, top / 2).exceeds(2)
  expect traffic(top, top / 2).exceeds(2)
}

test "one-way traffic exceeds any limit, and silence exceeds none" {
  expect traffic(1, 0).exceeds(1_000_000) and traffic(0, 1).exceeds(1_000_000)
  expect not Traffic.new().exceeds(1)
}

test "the highest limit that can be written is judged exactly" {
  most: Limit = 92_233_720_368_547_758.07
  expect not traffic(u64(most.units), 100).exceeds(most)
  expect traffic(u64(most.units) + 1, 100).exceeds(most)
  expect traffic(top, 1).exceeds(most) and traffic(0, 1).exceeds(most)
}

test "the largest totals can be judged" {
  most = U128 { high: u64(max_samples - 1), low: top }
  largest = Traffic { samples: max_samples, inbound: most, outbound: most.shr(2) }
  expect largest.exceeds(3) and not largest.exceeds(each(5, 1_000_000))
}

test "the ratio is inbound over outbound" {
  expect traffic(300, 200).ratio() == 1.5
  expect traffic(top, top).plus(traffic(top, 0)).ratio() == 2.0
  expect traffic(5, 0).ratio() is none
}
