// A clock that's behind the windows.
import time
import server/scenarios { checkpoint, move_clock, send_sigterm, set_disk_fault, start, wait }
import ../calendar { moment_at }
import ../main {
  acme_alone, clock_warnings, days, go_to, interface_a, peer_columns, send, send_baseline,
  set_clock, start_at, status, totals, with_acme, with_server,
}
import ../routers { sample }

with scenarios

test "a clock that's set back is logged, and loses no traffic" {
  with_server(() => {
    since = checkpoint()
    send(sample(1, 1, 0, 0, 0))
    send(sample(1, 1, 1, 10, 1))
    move_clock(-1_000h)
    wait(2s)
    expect since.was_logged("the clock is behind the windows")
    send(sample(1, 1, 2, 20, 2))

    move_clock(1_001h)
    wait(1m)
    expect totals("acme") == "20/2"
    expect status("acme").int_at("peers.0.hours_over_limit") == 1
  })
}

test "a clock that goes back into the previous hour gets a warning, until it has caught up" {
  with_acme("2027-03-31 23:00", () => {
    var a = send_baseline(interface_a)
    corrected = checkpoint()
    go_to("2027-04-01 00:05")
    go_to("2027-03-31 23:06")
    expect clock_warnings(corrected) == 1

    go_to("2027-03-31 23:11")
    a.add(3_000, 1_000)
    expect peer_columns("2027-04", "name in_bytes out_bytes") == ["acme 3000 1000"]

    send_sigterm()
    restarted = checkpoint()
    start_at("2027-03-31 23:16", acme_alone)
    expect clock_warnings(restarted) == 1

    set_clock("2027-03-31 23:59")
    wait(1m)
    midnight = checkpoint()
    wait(2m)
    expect clock_warnings(midnight) == 0
  })
}

test "the warning about the clock repeats every 30 seconds" {
  with_acme("2027-04-01 00:05", () => {
    since = checkpoint()
    set_clock(each("2027-03-31 23:06", "2027-03-31 22:06"))
    wait(29s)
    expect clock_warnings(since) == 1
    wait(41s)
    expect clock_warnings(since) == 3
  })
}

test "a clock that was in the previous hour is followed at once when it's set forward" {
  with_acme("2027-04-01 00:05", () => {
    go_to("2027-03-31 23:06")
    go_to("2027-04-01 01:00")
    expect status("acme").text_at("hour") == "2027-04-01T01:00:00.000Z"
  })
}

test "samples that arrive without a pause as an hour begins bring no warning about the clock" {
  with_acme("2027-03-05 10:59", () => {
    var a = send_baseline(interface_a)
    since = checkpoint()
    set_disk_fault(each(scenarios.DiskFault.ok, :slow(700ms)))
    move_clock(moment_at("2027-03-05 11:00") - 1s - 100ms * each(0..10) - Clock.now())
    while Clock.now() < moment_at("2027-03-05 11:00") + 1s { a.add(3, 1) }
    wait(5s)
    expect days("2027-03 acme") == ["2027-03-05 {a.inbound} {a.outbound} 2"]
    expect clock_warnings(since) == 0
  })
}

type Minute = u8 where it < 59
type Hours = u8 where it < 4
data Setting { hour: Hours, minute: Minute, is_restart: Bool }
type Settings = List<Setting> where it.size <= 4

test "however the clock is set, there's a warning just if it's before the windows' hour" (
  settings: Settings,
) {
  set_time_limit(120s)
  with_acme("2027-03-31 23:00", () => {
    for setting in settings {
      hour = moment_at("2027-03-31 22:00") + 1h * Int(setting.hour)
      if setting.is_restart { send_sigterm() }
      move_clock(hour + 1m * Int(setting.minute) - Clock.now())
      since = checkpoint()
      if setting.is_restart { start([]) } else { wait(31s) }

      windows = time.parse(status("acme").text_at("hour")) else panic("it's a time")
      expect (clock_warnings(since) > 0) == (hour < windows)
    }
  })
}
