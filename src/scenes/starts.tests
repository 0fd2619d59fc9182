// Taking up a roster, and starts that can't.
import server/scenarios { checkpoint, close, run_command, send_sigterm, set_disk_fault, start }
import ../main {
  acme_alone, acme_at_4, arguments, ask, breach_lines, expect_start_refused, interface_a,
  interface_b, listing, peer_columns, rename_lines, restart_at, saved_files, set_clock, standing,
  start_at, the_rename, totals, two_peers, warnings, with_beta_hidden, with_breach_in_march,
  with_machine, with_server, with_traffic_in_march, write_roster,
}

with scenarios

type Listener = samples | dashboard

// Expects a start with this roster to say that the port is in use, to save nothing and to log
// nothing about a peer.
fn expect_cannot_listen(minute: Str, peers: [Text], taken: Listener) {
  send_sigterm()
  set_clock(minute)
  write_roster(peers)
  saved = saved_files()
  match taken {
    :samples => scenarios.udp_listen_at("squatter", 9000)
    :dashboard => scenarios.listen_at("squatter", 8090)
  }

  result = run_command(arguments)
  close("squatter")
  expect result.exit_code == 1 and result.stderr.contains("in use") and result.stdout == ""
  expect not result.stderr.contains("peer=")
  expect saved_files() == saved
}

// ## The roster

test "a restart takes up a changed roster" {
  with_server(() => {
    write_roster(two_peers(second: "crux"))
    start([])
    expect ask("status bolt").text_at("error") == "unknown_peer"
    expect ask("status crux").text_at("peers.0.in_bytes") == "0"
  })
}

test "a roster that gives an interface to two peers stops the start" {
  with_machine(() => {
    expect_start_refused(two_peers(second_index: 1), "interface 1 of router 1 is listed twice")
  })
}

test "a changed roster that can't be saved stops the start" {
  with_server(() => {
    send_sigterm()
    write_roster(two_peers(second: "crux"))
    set_disk_fault(:full)
    since = checkpoint()
    expect run_command(arguments).exit_code == 1
    expect not since.output().contains("listening")
  })
}

// ## A port that's in use

test "a start that can't listen renames no peer and moves no interface" {
  with_traffic_in_march(a => {
    moved = [listing("acme", [interface_b]), listing("beta", [interface_a])]
    since = checkpoint()
    expect_cannot_listen("2027-03-05 10:20", each(the_rename, moved), each(Listener.all))

    start_at("2027-03-05 10:30", acme_alone)
    expect totals("acme") == "3000/1000" and rename_lines(since).is_empty()
    a.add(500, 500)
    expect totals("acme") == "3500/1500" and peer_columns("2027-03", "name") == ["acme"]
  })
}

test "a start that can't listen ends no flag" {
  with_breach_in_march(_ => {
    since = checkpoint()
    expect_cannot_listen("2027-03-31 05:20", acme_at_4, each(Listener.all))
    start_at("2027-03-31 05:30", acme_alone)
    expect standing() == (725, true) and breach_lines(since).is_empty()
  })
}

test "a start that can't listen begins no hour, so its clock expires nothing" {
  with_traffic_in_march(_ => {
    expect_cannot_listen("2028-06-01 00:00", acme_alone, each(Listener.all))
    start_at("2027-03-05 10:30", acme_alone)
    expect totals("acme") == "3000/1000" and peer_columns("2027-03", "name") == ["acme"]
  })
}

test "a first start that can't listen lists no peer, so there's none to rename" {
  with_machine(acme_alone, () => {
    scenarios.udp_listen_at("squatter", 9000)
    expect run_command(arguments).exit_code == 1
    close("squatter")

    since = checkpoint()
    start_at("2027-03-05 10:20", the_rename)
    expect since.log_lines() == [`warn: neither name is known peer="zenith" formerly="acme"`]

    restarted = checkpoint()
    restart_at("2027-03-05 10:30", the_rename)
    expect warnings(restarted).is_empty() and rename_lines(restarted).is_empty()
  })
}

test "a refused start exits with 2 even if it couldn't have listened" {
  with_beta_hidden(() => {
    send_sigterm()
    scenarios.udp_listen_at("squatter", 9000)
    scenarios.listen_at("other squatter", 8090)
    expect_start_refused([listing("beta", formerly: "acme")], "can't rename acme to beta")
  })
}
