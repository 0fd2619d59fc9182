// When a peer is flagged, and how that is logged.
import server/scenarios { checkpoint, kill, move_clock, send_sigterm, set_disk_fault, start, wait }
import ../main {
  began, breach_lines, ended, listing, restart_at, restart_with_limit, send, send_baseline,
  skip_hour, standing, status, Stop, stop, totals, with_breach_in_march, with_server,
}
import ../routers { sample }

with scenarios

// Leaves acme one evaluation short of a breach.
fn run_to_brink_of_breach() {
  var feed = send_baseline()
  feed.run_steady(720, 3, 1)
  feed.add(3, 1)
}

// ## Evaluations

test "a month over the limit is flagged and logged, across a crash, until the traffic evens out" {
  with_server(() => {
    since = checkpoint()
    send(sample(1, 1, 0, 0, 0))
    for hour in 1..=721 {
      if hour == 721 { expect status("acme").json_at("peers.0.breach") == "false" }
      if hour == 400 {
        kill()
        start([])
      }

      send(sample(1, 1, u64(hour), u64(hour) * 3, u64(hour)))
      skip_hour()
    }

    flagged = status("acme")
    expect flagged.json_at("peers.0.breach") == "true"
    expect flagged.int_at("peers.0.hours_over_limit") == 721
    expect status("bolt").json_at("peers.0.breach") == "false"

    send(sample(1, 1, 800, 3_000, 3_000))
    skip_hour()
    expect status("acme").json_at("peers.0.breach") == "false"
    expect breach_lines(since) == [began, ended]
  })
}

test "two lopsided hours and then a silent router never make a flag" {
  with_server(() => {
    since = checkpoint()
    var feed = send_baseline()
    feed.run_steady(2, 3_000, 1_000)
    for _ in 2..=721 {
      expect standing() == (2, false)
      skip_hour()
    }

    expect standing() == (0, false)
    expect not since.was_logged("breach")
  })
}

test "the evaluation that ends an outage raises no flag, but one after a sample of no bytes does" {
  with_server(() => {
    var feed = send_baseline()
    feed.run_steady(720, 3_000, 1_000)
    feed.add(3_000, 1_000)
    expect standing() == (720, false)

    send_sigterm()
    move_clock(10h)
    start([])
    expect standing() == (720, false)

    feed.run_steady(1, 0, 0)
    expect standing() == (721, true)
  })
}

// ## Changed limits

test "a real breach outlasts a limit that's a little higher, and is back after a mistyped one" {
  with_server(() => {
    since = checkpoint()
    var feed = send_baseline()
    feed.run_steady(800, 3_000, 1_000)
    expect standing() == (800, true)
    restart_with_limit(1.5)
    expect standing() == (800, true)
    restart_with_limit(2.01)
    expect standing() == (721, true)
    feed.run_steady(1, 3_000, 1_000)
    expect standing() == (722, true) and breach_lines(since) == [began]

    restart_with_limit(20)
    expect standing() == (0, false) and breach_lines(since) == [began, ended]
    feed.run_steady(2, 3_000, 1_000)
    restart_with_limit(2)
    expect standing() == (721, true) and breach_lines(since) == [began, ended, began]
    restart_with_limit(3)
    expect standing() == (0, false)
  })
}

test "a lowered limit flags a peer that has been over it all month" {
  with_server(() => {
    since = checkpoint()
    var feed = send_baseline()
    feed.run_steady(800, 1_500, 1_000)
    expect standing() == (0, false)
    restart_with_limit(1.2)
    expect standing() == (721, true) and breach_lines(since) == [began]
  })
}

test "a raised limit keeps the evaluations since the latest one that's within it" {
  with_server(() => {
    var feed = send_baseline()
    feed.run_steady(1, 5_000, 2_000)
    feed.run_steady(4, 4_000, 1_000)
    expect standing() == (5, false)
    restart_with_limit(3)
    expect standing() == (3, false)
  })
}

test "a start takes up a raised limit before it begins its hour" {
  with_breach_in_march(_ => {
    since = checkpoint()
    restart_at("2027-03-31 06:10", [listing("acme", limit: 2.5)])
    expect totals("acme") == "2157000/719000" and standing() == (722, true)
    expect breach_lines(since).is_empty()
  })
}

test "a blind evaluation only ends the run for the limits that it's within" {
  with_server(() => {
    restart_with_limit(4)
    var feed = send_baseline()
    feed.run_steady(1, 9_000, 1_000)
    feed.run_steady(1, 3_000, 1_000)
    for _ in 2..720 { skip_hour() }
    expect standing() == (2, false)
    skip_hour()
    expect standing() == (0, false)
    restart_with_limit(2)
    expect standing() == (2, false)
  })
}

// ## Failures

test "a breach that begins while a sync fails is logged once the disk works" {
  with_server(() => {
    run_to_brink_of_breach()
    since = checkpoint()
    set_disk_fault(:error)
    skip_hour()
    set_disk_fault(:ok)
    wait(1m)
    expect status("acme").json_at("peers.0.breach") == "true"
    expect breach_lines(since) == [began]
  })
}

test "a breach that's being saved as the server stops is logged once" {
  set_time_limit(120s)
  with_server(() => {
    run_to_brink_of_breach()
    since = checkpoint()
    set_disk_fault(:slow(3s))
    skip_hour()
    stop(each(Stop.all))
    set_disk_fault(:ok)
    start([])
    expect status("acme").json_at("peers.0.breach") == "true"
    expect breach_lines(since) == [began]
  })
}
