// Monthly statements.
import server/scenarios { power_loss, send_sigterm, start, wait }
import ../counters { top }
import ../main {
  acme_alone, acme_at_4, ask, days, go_to, interface_a, interface_b, interfaces, listing,
  no_statement, peer_columns, restart_at, send, send_baseline, set_clock, skip_hour, statement,
  status, Stop, stop, totals, with_acme, write_roster,
}
import ../routers { sample }

with scenarios

// ## What's in one

test "a month is given by day and by interface, and once it's final the clock can't reopen it" {
  with_acme("2027-01-30 10:00", () => {
    var a = send_baseline(interface_a), b = send_baseline(interface_b)
    go_to("2027-01-30 10:10")
    b.add(500, 500)
    go_to("2027-01-30 10:40")
    a.add(3_000, 1_000)
    go_to("2027-01-31 23:59")
    a.add(1_500, 500)

    summary = `{"month":"2027-01","final":false,"peers":[{"name":"acme","limit":2.00,`
      + `"breach":false,"in_bytes":"5000","out_bytes":"2000","ratio":2.5,"over_limit":true,`
      + `"hours_measured":2`
    january = summary
      + `,"days":[{"day":"2027-01-30","in_bytes":"3500","out_bytes":"1500","hours_measured":1},`
      + `{"day":"2027-01-31","in_bytes":"1500","out_bytes":"500","hours_measured":1}],`
      + `"interfaces":[`
      + `{"router":1,"index":7,"in_bytes":"4500","out_bytes":"1500","wraps":0,"resets":0},`
      + `{"router":2,"index":3,"in_bytes":"500","out_bytes":"500","wraps":0,"resets":0}]}]}`
    expect statement("2027-01 acme") == january and statement("2027-01") == summary + `}]}`

    set_clock("2027-02-01 00:00")
    a.add(100, 400)
    final = january.replace(`"final":false`, `"final":true`)
    expect statement("2027-01 acme") == final
    expect peer_columns("2027-02", "in_bytes out_bytes ratio over_limit") == ["100 400 0.25 true"]

    go_to("2027-01-31 23:30")
    b.add(300, 0)
    expect statement("2027-01 acme") == final
    expect peer_columns("2027-02", "in_bytes out_bytes hours_measured over_limit")
      == ["400 400 1 false"]
    expect days("2027-02 acme") == ["2027-02-01 400 400 1"] and totals("acme") == "5400/2400"
  })
}

test "an interface that moves is in each peer's statement, with that peer's bytes" {
  with_acme("2027-03-05 10:00", () => {
    var a = send_baseline(interface_a)
    a.add(1_000, 1_000)
    restart_at("2027-03-05 14:00", [listing("acme", [interface_b]), listing("Zeta", [interface_a])])
    a.add(700, 700)
    a.add(200, 100)

    expect peer_columns("2027-03", "name in_bytes out_bytes over_limit")
      == ["Zeta 200 100 false", "acme 1000 1000 false"]
    expect interfaces("2027-03 Zeta") == ["1 7 200 100 0 0"]
    expect interfaces("2027-03 acme") == ["1 7 1000 1000 0 0"]
  })
}

test "a statement counts wraps and resets, and no duplicate" {
  with_acme("2027-03-05 09:00", () => {
    send(sample(7, 1, 0, top - 99, top - 49))
    go_to("2027-03-05 10:10")
    for _ in 0..2 { send(sample(7, 1, 1, 200, 50)) }
    go_to("2027-03-05 10:20")
    send(sample(7, 2, 0, 40, 10))
    for minute in ["11:10", "12:10"] {
      go_to("2027-03-05 {minute}")
      send(sample(7, 2, 1, 40, 10))
    }

    expect peer_columns("2027-03", "in_bytes out_bytes hours_measured") == ["340 110 2"]
    expect interfaces("2027-03 acme") == ["1 7 340 110 1 1"]
  })
}

test "traffic that's missed in an outage lands in the day that it's reported" {
  with_acme("2027-01-30 12:00", () => {
    var a = send_baseline(interface_a)
    a.add(30, 10)
    restart_at("2027-02-02 09:00", acme_alone)
    a.add(3_000, 1_000)
    expect days("2027-01 acme") == ["2027-01-30 30 10 1"]
    expect days("2027-02 acme") == ["2027-02-02 3000 1000 1"]
  })
}

test "a missing statement leaves the connection open, and a kept month may have no peers" {
  with_acme("2027-01-10 12:00", () => {
    for interface in [interface_a, interface_b] { _ = send_baseline(interface) }
    for words in ["2027-01 acme", "2027-01 nobody", "2027-02", "2025-12", "0000-01", "9999-12"] {
      reply = ask("statement {words}")
      expect reply.body.trim() == no_statement and not reply.is_closed()
    }

    expect ask("statement 2026-01").body.trim() == `{"month":"2026-01","final":true,"peers":[]}`
    expect ask("statement 2027-01").body.trim() == `{"month":"2027-01","final":false,"peers":[]}`
  })
}

// ## Final months

test "a final statement outlasts a later start's limit, and its peer, for twelve months" {
  set_time_limit(120s)
  with_acme("2027-01-01 00:00", () => {
    var a = send_baseline(interface_a)
    a.run_steady(743, 3_000, 1_000)
    a.add(3_000, 1_000)
    restart_at("2027-02-02 09:00", acme_at_4)
    expect status("acme").json_at("peers.0.breach") == "false"
    expect peer_columns("2027-01", "in_bytes out_bytes hours_measured limit breach over_limit")
      == ["2232000 744000 744 2.00 true true"]
    expect days("2027-01 acme")
      == List.filled_by(31, day => "2027-01-{(day + 1).zero_pad(2)} 72000 24000 24")
    expect statement("2027-02 acme") == no_statement

    january = [statement("2027-01"), statement("2027-01 acme")]
    expect every reply in january { reply.contains(`"final":true`) }
    restart_at("2027-02-03 09:00", [])
    expect status("acme").text_at("error") == "unknown_peer"
    go_to("2028-01-31 23:59")
    expect [statement("2027-01"), statement("2027-01 acme")] == january
    wait(1m)
    expect statement("2027-01") == no_statement and statement("2027-01 acme") == no_statement
  })
}

test "a start changes the limit of the current month, unless its clock is in a later one" {
  with_acme("2027-01-31 23:00", () => {
    var a = send_baseline(interface_a)
    a.add(3_000, 1_000)
    (minute, expected) = each(
      ("2026-12-15 12:00", "4.00 false"),
      ("2027-01-31 23:59", "4.00 false"),
      ("2027-02-01 00:00", "2.00 true"),
    )
    restart_at(minute, acme_at_4)
    expect peer_columns("2027-01", "limit over_limit") == [Text(expected)]
  })
}

// ## Failures

test "after any kind of stop, statements are back, and an hour isn't measured again" {
  with_acme("2027-01-31 23:00", () => {
    var a = send_baseline(interface_a)
    a.run_steady(1, 3_000, 1_000)
    a.add(30, 10)
    shown = [statement("2027-01 acme"), statement("2027-02 acme")]
    stop(each(Stop.all))
    start([])
    a.send_counts()
    expect [statement("2027-01 acme"), statement("2027-02 acme")] == shown
    a.add(1, 1)
    expect days("2027-02 acme") == ["2027-02-01 31 11 1"]
  })
}

test "whatever fails as a month ends, a shown statement stands and each byte is in just one" {
  with_acme("2027-01-31 23:00", () => {
    var a = send_baseline(interface_a)
    a.add(100, 10)
    shown = simulate(() => {
      a.add(200, 20)
      skip_hour()
      a.add(400, 40)
      statement("2027-01 acme")
    })

    power_loss()
    set_clock("2027-01-31 23:30")
    start([])
    a.send_counts()
    go_to("2027-02-01 09:00")
    wait(1m)
    a.add(800, 80)

    // A fault may have left the reply empty, or an error.
    if shown.contains(`"final":true`) { expect statement("2027-01 acme") == shown }
    inbound = ["2027-01", "2027-02"].flat_map(month => peer_columns(month, "in_bytes"))
    expect inbound.join("+") is "100+1400" | "300+1200" | "700+800"
    if shown.contains(`"in_bytes":"300"`) { expect inbound[0] != "100" }
  })
}

test "whatever fails during a later month's start, its limit doesn't reach back" {
  with_acme("2027-01-31 23:00", () => {
    var a = send_baseline(interface_a)
    a.add(3_000, 1_000)
    send_sigterm()
    set_clock("2027-02-02 09:00")
    write_roster(acme_at_4)
    simulate(() => start([]))

    power_loss()
    start([])
    expect status("acme").json_at("peers.0.limit") == "4.00"
    expect peer_columns("2027-01", "limit over_limit") == ["2.00 true"]
  })
}
