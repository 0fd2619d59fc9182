// Peers that are given a former name.
import server/scenarios {
  checkpoint, kill, power_loss, run_command, send_sigterm, set_disk_fault, start,
}
import ../main {
  acme_alone, arguments, began, breach_lines, expect_start_refused, february, go_to, interface_a,
  interface_b, interface_c, listing, no_statement, peer_columns, rename_lines, renamed_line,
  restart_at, send_baseline, set_clock, skip_hour, slip_line, standing, start_at, statement, status,
  the_rename, the_slip, totals, warnings, with_acme, with_beta_hidden, with_breach_in_march,
  with_traffic_in_march, write_roster,
}

with scenarios

// ## What carries over

test "a renamed peer goes on as it was, through a kill, a tidied roster and another rename" {
  with_traffic_in_march(a => {
    before = status("acme").body
    since = checkpoint()
    restart_at("2027-03-05 10:20", the_rename)
    expect rename_lines(since) == [renamed_line]
    expect totals("zenith") == "3000/1000"
    expect status("zenith").body == before.replace("acme", "zenith")
    expect status("zenith").text_at("peers.0.interfaces.0.last_heard").contains("03-05T10:10:")
    expect status("acme").text_at("error") == "unknown_peer"

    go_to("2027-03-05 10:40")
    a.add(500, 500)
    expect totals("zenith") == "3500/1500"
    expect peer_columns("2027-03", "name in_bytes out_bytes hours_measured")
      == ["zenith 3500 1500 1"]

    shown = [status("zenith").body, statement("2027-03 zenith")]
    go_to("2027-03-05 10:45")
    kill()
    start([])
    expect [status("zenith").body, statement("2027-03 zenith")] == shown
    restart_at("2027-03-05 10:50", [listing("zenith")])
    expect [status("zenith").body, statement("2027-03 zenith")] == shown

    peers = [listing("apex", formerly: "zenith"), listing("acme", [interface_c])]
    restart_at("2027-03-05 10:55", peers)
    expect totals("apex") == "3500/1500"
    expect peer_columns("2027-03 apex", "name in_bytes out_bytes") == ["apex 3500 1500"]
    expect totals("acme") == "0/0" and statement("2027-03 acme") == no_statement
    expect rename_lines(since) == [renamed_line, `info: peer renamed peer="apex" formerly="zenith"`]
  })
}

test "a flag and its count carry over to the new name, with no line in the log" {
  with_breach_in_march(_ => {
    since = checkpoint()
    restart_at("2027-03-31 05:30", the_rename)
    expect standing("zenith") == (725, true)
    go_to("2027-03-31 06:00")
    expect standing("zenith") == (726, true) and breach_lines(since).is_empty()
  })
}

test "a limit and interfaces that change along with the name follow the usual rules" {
  with_breach_in_march(b => {
    since = checkpoint()
    peers = [
      listing("zenith", [interface_a], limit: 4, formerly: "acme"),
      listing("beta", [interface_b]),
    ]
    restart_at("2027-03-31 05:30", peers)
    expect totals("zenith") == "2160000/720000" and standing("zenith") == (0, false)
    expect breach_lines(since) == [`info: breach ended peer="zenith"`]
    expect peer_columns("2027-03 zenith", "in_bytes out_bytes limit breach")
      == ["2178000 726000 4.00 false"]

    b.add(700, 700)
    expect totals("beta") == "0/0" and since.was_logged(`first sample peer="beta"`)
  })
}

test "a hidden peer is renamed, and a former name that nobody had does nothing" {
  with_traffic_in_march(a => {
    restart_at("2027-03-06 10:00", [])
    peers = [
      listing("zenith", [interface_a], formerly: "acme"),
      listing("beta", [interface_b], formerly: "nobody"),
    ]
    since = checkpoint()
    restart_at("2027-03-08 10:00", peers)
    expect rename_lines(since) == [renamed_line]
    expect totals("zenith") == "3000/1000" and totals("beta") == "0/0"
    a.add(700, 700)
    expect totals("zenith") == "3000/1000"
    a.add(1, 2)
    expect totals("zenith") == "3001/1002"
  })
}

test "the new name finds a final statement, which neither the rename nor a new acme changes" {
  with_acme("2027-02-28 23:00", () => {
    var a = send_baseline(interface_a)
    a.add(3_000, 1_000)
    final = february().map(reply => reply.replace(`"final":false`, `"final":true`))
    if each(true, false) { go_to("2027-03-01 00:00") }
    restart_at("2027-03-05 10:20", the_rename)
    a.add(30, 10)
    expect february() == final and statement("2027-02 zenith") == final[1]
    expect peer_columns("2027-03", "name in_bytes") == ["zenith 30"]

    peers = [listing("apex", formerly: "zenith"), listing("acme", [interface_c])]
    restart_at("2027-04-01 00:00", peers)
    var c = send_baseline(interface_c)
    c.add(70, 70)
    expect february() == final and statement("2027-02 apex") == final[1]
    expect peer_columns("2027-03 apex", "name in_bytes") == ["zenith 30"]
    expect statement("2027-03 acme") == no_statement
    expect peer_columns("2027-04", "name in_bytes") == ["acme 70"]
  })
}

test "a peer whose traffic expired while the collector was down isn't renamed" {
  with_traffic_in_march(_ => {
    restart_at("2027-03-06 10:00", [])
    since = checkpoint()
    restart_at("2027-04-04 10:00", the_rename)
    restart_at("2027-03-06 10:00", [listing("zenith", limit: 4, formerly: "acme")])
    expect totals("zenith") == "0/0" and rename_lines(since).is_empty()
    expect statement("2027-03 zenith") == no_statement
    expect peer_columns("2027-03 acme", "in_bytes") == ["3000"]
  })
}

// ## Refusals

test "a former name that's listed, shared or no name at all stops the start" {
  zenith = listing("zenith", formerly: "acme")
  refusals: List<(List<Text>, Text)> = [
    ([zenith, listing("acme", [])], "zenith is formerly acme, which is still listed"),
    ([listing("zenith", formerly: "zenith")], "zenith is formerly zenith, which is still listed"),
    ([zenith, listing("apex", [], formerly: "acme")], "two peers are formerly acme"),
    ([listing("zenith", formerly: "a b")], "formerly: must be 1 to 64 letters"),
  ]
  with_traffic_in_march(_ => {
    for (peers, reason) in refusals {
      send_sigterm()
      expect_start_refused(peers, reason)
      write_roster(acme_alone)
      start([])
      expect totals("acme") == "3000/1000"
    }
  })
}

test "a rename onto a peer that's still known stops the start, and changes nothing" {
  with_beta_hidden(() => {
    send_sigterm()
    expect_start_refused(
      [listing("beta", formerly: "acme")],
      "can't rename acme to beta, which is still known",
    )
    write_roster([listing("acme"), listing("beta", [interface_c])])
    start([])
    expect totals("acme") == "3000/1000" and totals("beta") == "70/70"
  })
}

test "a rename onto another peer's statements stops the start, whose clock expires nothing" {
  with_beta_hidden(() => {
    send_sigterm()
    set_clock("2028-03-31 23:00")
    expect_start_refused(
      [listing("beta", formerly: "acme")],
      "can't rename acme to beta, which has another peer's statements",
    )
    set_clock("2027-03-05 12:00")
    write_roster(acme_alone)
    start([])
    expect totals("acme") == "3000/1000"

    restart_at("2028-04-01 00:00", [listing("beta", formerly: "acme")])
    expect status("beta").text_at("peers.0.interfaces.0.last_heard").starts_with("2027-03-05")
  })
}

// ## A mistyped former name

test "a mistyped former name gets a warning, and can be put right by way of the old roster" {
  with_traffic_in_march(_ => {
    since = checkpoint()
    restart_at("2027-03-05 10:20", the_slip)
    expect totals("zenith") == "0/0" and warnings(since) == [slip_line]

    restart_at("2027-03-05 10:25", acme_alone)
    restart_at("2027-03-05 10:30", the_rename)
    expect totals("zenith") == "3000/1000"
    restart_at("2027-03-05 10:35", the_rename)
    restart_at("2027-03-05 10:40", [listing("zenith", limit: 4, formerly: "acme")])
    expect totals("zenith") == "3000/1000" and warnings(since) == [slip_line]
  })
}

test "a mistyped former name can be put right after a baseline, but not after a counted sample" {
  with_traffic_in_march(a => {
    restart_at("2027-03-05 10:20", the_slip)
    a.add(1, 1)
    is_counted = each(false, true)
    if is_counted { a.add(0, 0) }
    send_sigterm()
    expect_start_refused([listing("zenith", formerly: "acme")], "which is still known")

    start_at("2027-03-05 10:25", acme_alone)
    if is_counted {
      send_sigterm()
      expect_start_refused([listing("zenith", formerly: "acme")], "which is still known")
    } else {
      restart_at("2027-03-05 10:30", the_rename)
      expect totals("zenith") == "3000/1000"
    }
  })
}

test "whatever fails during a start with a mistyped former name, the warning is logged" {
  with_traffic_in_march(_ => {
    send_sigterm()
    write_roster(the_slip)
    since = checkpoint()
    simulate(() => start([]))

    power_loss()
    start([])
    expect totals("zenith") == "0/0" and since.log_lines().has(slip_line)
  })
}

// ## Failures

test "a flag's line that a crash held up comes before the rename's" {
  with_acme("2027-03-01 00:00", () => {
    var a = send_baseline(interface_a)
    a.run_steady(720, 3, 1)
    a.add(3, 1)
    since = checkpoint()
    set_disk_fault(:slow(3s))
    skip_hour()
    kill()
    set_disk_fault(:ok)
    expect since.log_lines().is_empty()

    write_roster([listing("zenith", limit: 4, formerly: "acme")])
    start([])
    expect since.log_lines().filter(line => line.contains("peer="))
      == [began, renamed_line, `info: breach ended peer="zenith"`]
  })
}

test "whatever fails during a rename, it happens once, is logged and loses nothing" {
  with_traffic_in_march(a => {
    before = [status("acme").body, statement("2027-03 acme")]
    send_sigterm()
    write_roster(the_rename)
    since = checkpoint()
    simulate(() => start([]))

    power_loss()
    start([])
    expect [status("zenith").body, statement("2027-03 zenith")]
      == before.map(reply => reply.replace("acme", "zenith"))
    a.add(500, 500)
    expect peer_columns("2027-03", "name in_bytes out_bytes") == ["zenith 3500 1500"]

    // A stop just after a line was written may repeat it.
    expect Set.of(rename_lines(since)).keys() == [renamed_line]
  })
}

test "whatever fails during a later month's rename, a clock that goes back splits no month" {
  with_acme("2027-02-28 23:00", () => {
    var a = send_baseline(interface_a)
    a.add(3_000, 1_000)
    send_sigterm()
    set_clock("2027-03-01 00:00")
    write_roster(the_rename)
    simulate(() => start([]))

    power_loss()
    set_clock("2027-02-28 23:30")
    start([])
    a.add(30, 10)
    months = ["2027-02", "2027-03"].filter(month => statement(month) != no_statement)
    expect months
      .map(month => peer_columns(month, "name in_bytes").join(" and "))
      .join(", ") is "zenith 3030" | "acme 3000, zenith 30"
    expect totals("zenith") == "3030/1010"
  })
}

test "a rename that can't be saved stops the start, and leaves the peer as it was" {
  with_traffic_in_march(_ => {
    send_sigterm()
    write_roster(the_rename)
    set_disk_fault(:full)
    since = checkpoint()
    expect run_command(arguments).exit_code == 1
    set_disk_fault(:ok)
    write_roster(acme_alone)
    start([])
    expect totals("acme") == "3000/1000" and rename_lines(since).is_empty()
  })
}
