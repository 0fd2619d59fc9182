import ./calendar { hour_at }
import ./counters { Delta }

const usual = Standing { limit: 2, is_breach: false }

fn Ledger.count(edit self, minute: Str, peer: Name, inbound: u64) {
  step: Step = :counted(Delta { inbound }, false, false)
  @add(hour_at(minute), peer, usual, Interface { router: 1, index: 7 }, step)
}

fn Ledger.ask(self, minute: Str, month: Str, peer: Name? = none) -> Statements? {
  @report(hour_at(minute), StatementQuery {
    month: YearMonth.parse(month) else panic("it's a month"),
    peer,
  })
}

fn inbound(statements: Statements?) -> List<Text> {
  (statements else panic("the month is kept")).peers.map(peer => {
    "{peer.summary.value.name} {peer.summary.value.in_bytes}"
  })
}

test "a month has its own samples, and its peers are in byte order" {
  var ledger = Ledger.new()
  for peer in ["as9", "as10", "Zeta", "_x"] { ledger.count("2027-12-31 23:59", peer, 1) }
  ledger.count("2028-01-01 00:00", "as9", 20)

  now = "2028-01-01 00:00"
  expect inbound(ledger.ask(now, "2027-12")) == ["Zeta 1", "_x 1", "as10 1", "as9 1"]
  expect inbound(ledger.ask(now, "2028-01")) == ["as9 20"]
  expect inbound(ledger.ask(now, "2027-12", "as9")) == ["as9 1"]
  expect ledger.ask(now, "2028-01", "as10") is none
}

test "the current month and the twelve final ones before it can be asked for" {
  months = ["2025-12", "2026-01", "2026-12", "2027-01", "2027-02"]
  expect months.map(month => Ledger.new().ask("2027-01-10 12:00", month)?.final)
    == [none, true, true, false, none]
}

test "older months are dropped, and not just hidden" {
  var ledger = Ledger.new()
  for month in 1..=3 { ledger.count("2027-0{month}-15 12:00", "acme", 1) }
  ledger.forget_expired(hour_at("2028-01-31 23:59"))
  expect ledger.months.size == 3
  ledger.forget_expired(hour_at("2028-03-01 00:00"))
  expect ledger.months.keys().map(month => "{month}") == ["2027-03"]
}

test "a new standing only reaches a statement that the current month already has" {
  var ledger = Ledger.new()
  ledger.count("2027-01-31 23:59", "acme", 1)
  ledger.count("2027-02-01 00:00", "acme", 1)
  now = "2027-02-01 00:00"
  for peer in ["acme", "bolt"] {
    ledger.set_standing(hour_at(now), peer, Standing { limit: 4, is_breach: true })
  }

  expect json.encode(ledger.ask(now, "2027-01")).contains(`"limit":2.00,"breach":false`)
  expect json.encode(ledger.ask(now, "2027-02")).contains(`"limit":4.00,"breach":true`)
  expect ledger.ask(now, "2027-02", "bolt") is none
}

// ## Renames

const in_march = "2027-03-05 10:00"

fn Ledger.rename_at(edit self, minute: Str, former: Name, name: Name) {
  expect not @would_merge(hour_at(minute), Rename { former, name })
  @rename(hour_at(minute), Rename { former, name })
}

// acme and bolt have statements for February and March, and then acme becomes zenith.
fn after_rename() -> Ledger {
  var ledger = Ledger.new()
  ledger.count("2027-02-10 10:00", "acme", 1)
  ledger.count("2027-02-10 10:00", "bolt", 2)
  ledger.count(in_march, "acme", 10)
  ledger.count(in_march, "bolt", 20)
  ledger.rename_at(in_march, "acme", "zenith")
  ledger
}

test "the month of a rename has one statement, under the new name" {
  var ledger = after_rename()
  ledger.count(in_march, "zenith", 100)
  expect inbound(ledger.ask(in_march, "2027-03")) == ["bolt 20", "zenith 110"]
  expect ledger.ask(in_march, "2027-03", "acme") is none
}

test "a final statement keeps its name, and is found by that or by its peer's present one" {
  var ledger = after_rename()
  expect inbound(ledger.ask(in_march, "2027-02")) == ["acme 1", "bolt 2"]
  expect inbound(ledger.ask(in_march, "2027-02", each("acme", "zenith"))) == ["acme 1"]

  in_april = "2027-04-01 00:00"
  ledger.rename_at(in_april, "zenith", "apex")
  expect inbound(ledger.ask(in_april, "2027-02", each("acme", "apex"))) == ["acme 1"]
  expect inbound(ledger.ask(in_april, "2027-03", each("zenith", "apex"))) == ["zenith 10"]
  expect ledger.ask(in_april, "2027-02", "zenith") is none
  expect ledger.ask(in_april, "2027-01", "apex") is none
}

test "a new peer with a name that was given up takes only its own statements when it's renamed" {
  var ledger = after_rename()
  ledger.count(in_march, "acme", 300)
  in_april = "2027-04-01 00:00"
  ledger.rename_at(in_april, "acme", "crux")
  expect inbound(ledger.ask(in_april, "2027-03", "crux")) == ["acme 300"]
  expect ledger.ask(in_april, "2027-02", "crux") is none
  expect inbound(ledger.ask(in_april, "2027-02", "zenith")) == ["acme 1"]
  expect ledger.would_merge(hour_at(in_april), Rename {
    former: each("crux", "zenith"),
    name: "acme",
  })
}

test "a peer can take back its former name, which no other peer can take" {
  var ledger = after_rename()
  expect ledger.would_merge(hour_at(in_march), Rename { former: "bolt", name: "acme" })

  ledger.rename_at(in_march, "zenith", "acme")
  expect inbound(ledger.ask(in_march, "2027-02", "acme")) == ["acme 1"]
  expect inbound(ledger.ask(in_march, "2027-03")) == ["acme 10", "bolt 20"]
  expect ledger.ask(in_march, each("2027-02", "2027-03"), "zenith") is none
  ledger.rename_at(in_march, "bolt", "zenith")
  expect inbound(ledger.ask(in_march, "2027-02", "zenith")) == ["bolt 2"]
}

test "a name is taken until the last statement that it finds is dropped" {
  var ledger = Ledger.new()
  ledger.count("2027-02-10 10:00", "acme", 1)
  ledger.rename_at(in_march, "acme", "zenith")
  rename = Rename { former: "bolt", name: each("acme", "zenith") }
  expect ledger.would_merge(hour_at("2028-02-29 23:59"), rename)
  expect not ledger.would_merge(hour_at("2028-03-01 00:00"), rename)

  ledger.forget_expired(hour_at("2028-02-29 23:59"))
  expect ledger.owners.size == 1
  ledger.forget_expired(hour_at("2028-03-01 00:00"))
  expect ledger.owners.is_empty()
}
