import ./calendar { hour_at }
import ./counters { Delta, top }

const uplink = Interface { router: 1, index: 7 }

fn blank() -> Statement { Statement.new(Standing { limit: 2, is_breach: false }) }

fn counted(inbound: u64, outbound: u64) -> Step {
  :counted(Delta { inbound, outbound }, false, false)
}

test "a full statement has days and interfaces, and a brief one leaves them out" {
  var statement = blank()
  statement.add(hour_at("2027-01-30 10:40"), uplink, counted(3_000, 1_000))
  summary = `{"name":"acme","limit":2.00,"breach":false,"in_bytes":"3000","out_bytes":"1000",`
    + `"ratio":3,"over_limit":true,"hours_measured":1`
  expect json.encode(statement.in_brief("acme")) == summary + `}`
  expect json.encode(statement.in_full("acme"))
    == summary
      + `,"days":[{"day":"2027-01-30","in_bytes":"3000","out_bytes":"1000","hours_measured":1}],`
      + `"interfaces":[`
      + `{"router":1,"index":7,"in_bytes":"3000","out_bytes":"1000","wraps":0,"resets":0}]}`
}

test "a sample of no bytes measures its hour, and leaves the ratio null" {
  var statement = blank()
  statement.add(0, uplink, counted(0, 0))
  expect json.encode(statement.in_brief("acme"))
    .ends_with(`"ratio":null,"over_limit":false,"hours_measured":1}`)
}

test "an hour is measured once, in its own day" {
  var statement = blank()
  for minute in ["01 00:00", "01 23:00", "01 23:59", "02 00:00", "04 00:00"] {
    statement.add(hour_at("2027-01-{minute}"), uplink, counted(1, 0))
  }

  expect statement.day_lines().map(line => "{line.day} {line.in_bytes} {line.hours_measured}")
    == ["2027-01-01 3 2", "2027-01-02 1 1", "2027-01-04 1 1"]
  expect statement.summary("acme").hours_measured == 4
}

test "interfaces are in order of router and then index" {
  var statement = blank()
  for (router, index) in [(10, 1), (2, 10), (2, 9), (1, 11)] {
    statement.add(0, Interface { router: u32(router), index: u32(index) }, counted(1, 1))
  }

  expect statement.interface_lines().map(line => "{line.router}:{line.index}")
    == ["1:11", "2:9", "2:10", "10:1"]
}

test "a sample is one wrap, whichever counters wrapped" {
  var statement = blank()
  for (inbound, outbound) in [(true, false), (false, true), (true, true), (false, false)] {
    statement.add(0, uplink, :counted(Delta {}, inbound, outbound))
  }

  statement.add(0, uplink, :reset(Delta {}))
  expect statement.interface_lines().map(line => (line.wraps, line.resets)) == [(3, 1)]
}

test "totals pass 64 bits, and one byte beyond the limit is over it, in either direction" {
  is_inbound = each(true, false)
  var statement = blank()
  statement.add(0, uplink, counted(top, top))
  statement.add(24, uplink, if is_inbound { counted(top, 0) } else { counted(0, top) })
  even = statement.summary("acme")
  expect "{max(even.in_bytes, even.out_bytes)}" == "36893488147419103230" and not even.over_limit

  statement.add(24, uplink, if is_inbound { counted(1, 0) } else { counted(0, 1) })
  expect statement.summary("acme").over_limit
}
