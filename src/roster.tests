// Its interfaces are router 1's.
pub fn agreement(name: Name, indexes: [u32], limit: Limit = 2) -> Agreement {
  Agreement { name, limit, interfaces: indexes.map(index => Interface { router: 1, index }) }
}

pub fn renamed(name: Name, formerly: Name, indexes: [u32] = []) -> Agreement {
  Agreement { ..agreement(name, indexes), formerly }
}

fn is_accepted(peers: [Agreement]) -> Bool { Roster { peers: copy peers }.problem() is none }

fn reads(name: Str, limit: Str) -> Bool {
  peer = "\{\"name\":\"{name}\",\"limit\":{limit},\"interfaces\":[]}"
  json.try_decode<Roster>("\{\"peers\":[{peer}]}") is not none
}

test "no peer or interface may be listed twice" {
  expect is_accepted([agreement("acme", [1, 2]), agreement("bolt", [3])])
  expect not is_accepted([agreement("acme", [1]), agreement("acme", [2])])
  expect not is_accepted([agreement("acme", [1]), agreement("bolt", [1])])
  expect not is_accepted([agreement("acme", [1, 1])])
}

test "a roster may be as large as the quotas, and no larger" {
  peers = List.filled_by(1_001, i => agreement("as{i}", []))
  expect is_accepted(peers[..1_000]) and not is_accepted(peers)

  indexes = List.filled_by(10_001, i => u32(i))
  expect is_accepted([agreement("acme", indexes[..10_000])])
  expect not is_accepted([agreement("acme", indexes)])
}

test "a limit is at least 1, with at most two decimal places" {
  expect reads("acme", each("1", "1.5", "2.25", "1000"))
  expect not reads("acme", each("0.99", "-2", "1.005"))
}

test "a name is one word" {
  expect reads("AS64500.acme_net-1", "2")
  expect not reads(each("", "two words"), "2")
}

test "a former name may not be listed, or be given twice" {
  zenith = renamed("zenith", "acme")
  expect is_accepted([
    zenith,
    renamed("apex", "bolt"),
    agreement("crux", []),
    agreement("dash", []),
  ])
  expect not is_accepted([zenith, agreement("acme", [])])
  expect not is_accepted([agreement("acme", []), zenith])
  expect not is_accepted([renamed("zenith", "zenith")])
  expect not is_accepted([zenith, renamed("apex", "acme")])
  expect not is_accepted([zenith, renamed(each("acme", "apex"), "zenith")])
}
