// Peers that leave the roster and return.
import server/scenarios { checkpoint }
import ../counters { terabyte }
import ../main {
  acme_alone, began, breach_lines, ended, Feed, go_to, interface_a, peer_columns, renamed_line,
  restart_at, standing, the_rename, totals, whole_log, with_breach_in_march,
}

with scenarios

// acme is taken out of the roster while it's flagged, and is listed again by a start at this time.
// Its last traffic expires on 30 April at 05:00.
fn with_acme_back_at(minute: Str, scene: fn(scenarios.Checkpoint)) {
  with_breach_in_march(_ => {
    restart_at("2027-03-31 05:30", [])
    go_to("2027-03-31 05:40")
    since = checkpoint()
    restart_at(minute, acme_alone)
    scene(since)
  })
}

test "a peer whose traffic expired while the collector was down returns as a new one" {
  with_acme_back_at("2027-04-30 05:10", since => {
    expect totals("acme") == "0/0" and standing() == (0, false)

    var a = Feed { interface: interface_a, sequence: 1_000, inbound: terabyte, outbound: terabyte }
    a.send_counts()
    a.add(30, 10)
    go_to("2027-04-30 06:00")
    expect standing() == (1, false)

    go_to("2027-05-01 00:00")
    expect peer_columns("2027-04", "name in_bytes out_bytes breach") == ["acme 30 10 false"]
    expect peer_columns("2027-03", "name in_bytes out_bytes breach") == ["acme 2178000 726000 true"]
    expect breach_lines(since).is_empty()
  })
}

test "a peer that returns just before its traffic expires gets its count and flag back" {
  with_acme_back_at("2027-04-30 04:55", since => {
    expect totals("acme") == "3000/1000" and standing() == (725, true)
    expect breach_lines(since) == [began]
  })
}

test "a peer that leaves and returns within the hour after its traffic expired is a new one" {
  with_breach_in_march(_ => {
    go_to("2027-04-30 05:10")
    expect totals("acme") == "0/0" and standing() == (725, true)
    restart_at("2027-04-30 05:20", [])
    since = checkpoint()
    restart_at("2027-04-30 05:30", acme_alone)
    expect standing() == (0, false) and breach_lines(since).is_empty()
  })
}

test "a flagged peer that returns under a new name has its flag logged again, after the rename" {
  with_breach_in_march(_ => {
    restart_at("2027-03-31 05:30", [])
    restart_at("2027-03-31 05:40", the_rename)
    expect totals("zenith") == "2160000/720000" and standing("zenith") == (725, true)
    expect whole_log().filter(line => line.contains("breach") or line.contains("renamed"))
      == [began, ended, renamed_line, `warn: breach began peer="zenith"`]
  })
}
