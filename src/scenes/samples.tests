// Which samples are counted, for how long, and what the log says of them.
import server/scenarios { checkpoint, move_clock, start, wait }
import ../counters { terabyte, top }
import ../main {
  interfaces, send, send_bytes, skip_hour, status, totals, two_peers, with_acme, with_server,
  write_roster,
}
import ../routers { datagram, sample }

with scenarios

// ## Counting

test "wraps, reboots, duplicates and late samples make no phantom terabyte" {
  with_server(() => {
    since = checkpoint()
    send(sample(1, 1, 10, top - 99, terabyte))
    expect totals("acme") == "0/0"

    send(sample(1, 1, 12, 200, terabyte + 100))
    send(sample(1, 1, 12, 200, terabyte + 100))
    send(sample(1, 1, 11, top - 50, terabyte + 50))
    expect totals("acme") == "300/100"

    send(sample(1, 2, 0, 40, 10))
    send(sample(1, 1, 13, 250, terabyte + 150))
    send(sample(1, 2, 1, 60, 20))
    expect totals("acme") == "360/120" and totals("bolt") == "0/0"
    expect status("acme").json_at("peers.0.ratio") == "3"

    expect since.log_lines().filter(line => line.contains("counter")) == [
      `info: counter wrapped peer="acme" router=1 index=1 epoch=1 direction=in bytes=300`,
      `info: counters reset peer="acme" router=1 index=1 epoch=2`,
    ]
  })
}

test "a sample that was sent before its interface was listed adds nothing when it comes again" {
  with_server(() => {
    send(sample(9, 1, 1, 0, 0))
    send(sample(9, 1, 2, terabyte, 0))
    write_roster(two_peers(second_index: 9))
    start([])

    send(sample(9, 1, 1, 0, 0))
    send(sample(9, 1, 3, terabyte + 10, 10))
    send(sample(9, 1, 4, terabyte + 15, 16))
    expect totals("bolt") == "5/6"
  })
}

test "each wrap is logged with its own peer, direction and bytes" {
  with_server(() => {
    since = checkpoint()
    send(sample(2, 7, 1, top - 9, top - 19))
    send(sample(2, 7, 2, top - 6, 5))
    send(sample(2, 7, 3, top - 6, top))
    send(sample(2, 7, 4, 30, 40))
    expect since.log_lines() == [
      `info: first sample peer="bolt" router=1 index=2 epoch=7`,
      `info: counter wrapped peer="bolt" router=1 index=2 epoch=7 direction=out bytes=25`,
      `info: counter wrapped peer="bolt" router=1 index=2 epoch=7 direction=in bytes=37`,
      `info: counter wrapped peer="bolt" router=1 index=2 epoch=7 direction=out bytes=41`,
    ]
  })
}

test "a count that falls within an epoch is a wrap, however far it falls" {
  with_acme("2027-03-05 10:00", () => {
    since = checkpoint()
    send(sample(7, 1, 1, 5_000, 5_000))
    send(sample(7, 1, 2, 8_000, 6_000))
    send(sample(7, 1, 3, 10, 6_000))
    expect totals("acme") == "18446744073709546626/1000"
    expect since.log_lines().filter(line => line.contains("counter")) == [
      `info: counter wrapped peer="acme" router=1 index=7 epoch=1 direction=in `
        + "bytes=18446744073709543626",
    ]
    expect interfaces("2027-03 acme") == ["1 7 18446744073709546626 1000 1 0"]
  })
}

test "an interface was last heard when its newest sample arrived" {
  last_heard = "peers.0.interfaces.0.last_heard"
  with_server(() => {
    send(sample(1, 2, 5, 0, 0))
    expect status("acme").is_time_near(last_heard, 0s)
    expect status("bolt").json_at(last_heard) == "null"

    move_clock(10m)
    send(each(sample(1, 2, 5, 0, 0), sample(1, 2, 4, 0, 0), sample(1, 1, 9, 0, 0)))
    expect status("acme").is_time_near(last_heard, -10m)

    send(sample(1, 2, 6, 0, 0))
    expect status("acme").is_time_near(last_heard, 0s)
  })
}

test "bytes leave the totals after thirty days, with no sample to prompt it" {
  with_server(() => {
    send(sample(1, 1, 0, 0, 0))
    send(sample(1, 1, 1, 5, 6))
    move_clock(719h)
    wait(3s)
    expect totals("acme") == "5/6"
    skip_hour()
    expect totals("acme") == "0/0"
  })
}

// ## Dropped samples

test "each dropped sample is logged with its reason" {
  with_server(() => {
    send(sample(1, 1, 5, 0, 0))
    since = checkpoint()
    send(sample(1, 1, 4, 0, 0))
    send(sample(9, 1, 0, 0, 0))
    send_bytes(datagram(sample(1, 1, 6, 0, 0), key: "not the operator's key"))
    expect since.log_lines().map(line => Text(line.cut_text(" from=").0)) == [
      `warn: dropped a sample reason=duplicate_or_older peer="acme" router=1 index=1 epoch=1`,
      `warn: dropped a sample reason=unlisted_interface router=1 index=9`,
      `warn: dropped a sample reason=bad_signature`,
    ]
  })
}

test "a forged, malformed or unlisted sample changes nothing, and can't flood the log" {
  with_server(() => {
    since = checkpoint()
    send(sample(1, 1, 0, 0, 0))
    for _ in 0..5 {
      send_bytes(datagram(sample(1, top, 0, terabyte, 0), key: "not the operator's key"))
      send_bytes("hello")
      send(sample(9, 1, 0, terabyte, 0))
    }

    send(sample(1, 1, 1, 5, 6))
    expect totals("acme") == "5/6"
    expect since.log_lines().count(line => line.contains("dropped")) == 3
  })
}

test "a datagram of any wrong size is logged as malformed, once a minute" {
  with_server(() => {
    since = checkpoint()
    junk = List.filled(each(75, 77, 9_001, 60_000, 65_507), u8('x'))
    for _ in 0..3 { send_bytes(junk) }
    wait(58s)
    send_bytes(junk)
    expect since.log_lines().size == 1

    wait(3s)
    send_bytes(junk)
    expect since.log_lines().size == 2
    expect since.log_lines()
      .all(line => line.starts_with("warn: dropped a sample reason=malformed"))
  })
}
