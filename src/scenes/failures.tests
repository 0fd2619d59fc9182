// Stops and bad disks lose nothing that was shown, count nothing twice, and don't cost a sample its
// line in the log.
import server/scenarios { checkpoint, kill, move_clock, power_loss, set_disk_fault, start, wait }
import ../counters { terabyte, top }
import ../main { send, skip_hour, status, Stop, stop, totals, with_server }
import ../monitor { Sample }
import ../routers { sample }

with scenarios

// A baseline, a wrap, a reboot and one more, and the totals after each.
const history: List<(Sample, Text)> = [
  (sample(1, 1, 0, top - 9, terabyte), "0/0"),
  (sample(1, 1, 1, 90, terabyte + 10), "100/10"),
  (sample(1, 2, 0, 200, 20), "300/30"),
  (sample(1, 2, 1, 600, 60), "700/70"),
]

// ## Stops

test "after any kind of stop, the totals are back and replayed samples add nothing" {
  with_server(() => {
    for (contents, _) in history[..3] { send(contents) }
    shown = status("acme").body
    stop(each(Stop.all))
    start([])
    expect status("acme").body == shown
    for (contents, _) in history { send(contents) }
    expect totals("acme") == "700/70"
  })
}

test "whatever fails, nothing that was shown is lost and nothing is counted twice" {
  with_server(() => {
    for (contents, _) in history[..2] { send(contents) }
    shown = simulate(() => {
      send(history[2].0)
      reply = status("acme")
      skip_hour()
      send(history[3].0)
      reply.body.contains(`"in_bytes":"300"`)  // A fault may leave it empty.
    })

    power_loss()
    start([])
    expect history[(if shown { 2 } else { 1 })..].any(((_, total)) => total == totals("acme"))

    for (contents, _) in history { send(contents) }
    expect totals("acme") == "700/70"
  })
}

test "whatever fails, a wrap or a reset is logged just if it was counted" {
  with_server(() => {
    send(history[0].0)
    since = checkpoint()
    simulate(() => {
      for (contents, _) in history[1..3] { send(contents) }
    })

    start([])
    wait(5s)
    wrapped = if since.was_logged("counter wrapped") { 1 } else { 0 }
    reset = if since.was_logged("counters reset") { 1 } else { 0 }
    expect totals("acme") == "{100 * wrapped + 200 * reset}/{10 * wrapped + 20 * reset}"
  })
}

// ## Bad disks

test "a wrap is logged once, whichever sync fails, and not again after a restart" {
  with_server(() => {
    send(history[0].0)
    since = checkpoint()
    set_disk_fault(:error_after(each(0, 1)))
    send(history[1].0)
    wait(5s)
    set_disk_fault(:ok)
    wait(1m)
    expect since.log_lines().count(line => line.contains("counter wrapped")) == 1

    kill()
    start([])
    expect totals("acme") == "100/10"
    expect since.log_lines().count(line => line.contains("counter wrapped")) == 1
  })
}

test "on a full disk queries go on, and the next sample makes up for those that weren't saved" {
  with_server(() => {
    since = checkpoint()
    send(sample(1, 1, 0, 0, 0))
    send(sample(1, 1, 1, 10, 1))
    set_disk_fault(:full)
    send(sample(1, 1, 2, 20, 2))
    skip_hour()
    wait(1m)
    expect totals("acme") == "10/1"
    expect since.was_logged("reason=not_saved")

    set_disk_fault(:ok)
    wait(1m)
    send(sample(1, 1, 3, 30, 3))
    expect totals("acme") == "30/3"
  })
}

test "a start on a full disk still answers with what was saved" {
  with_server(() => {
    for (contents, _) in history { send(contents) }
    stop(each(Stop.kill, :sigterm))
    set_disk_fault(:full)
    move_clock(1h)
    start([])
    expect totals("acme") == "700/70"
  })
}

test "samples that wait for a slow disk are each counted and logged as their own" {
  with_server(() => {
    send(sample(1, 1, 0, top, 0))
    send(sample(2, 1, 0, 0, 0))
    since = checkpoint()
    set_disk_fault(:slow(2s))
    send(sample(2, 1, 1, 7, 8))
    send(sample(9, 1, 0, 0, 0))
    send(sample(1, 1, 1, 4, 3))
    send(sample(2, 2, 0, 10, 20))
    set_disk_fault(:ok)
    wait(10s)
    expect totals("acme") == "5/3" and totals("bolt") == "17/28"
    expect since.log_lines() == [
      `warn: dropped a sample reason=unlisted_interface router=1 index=9`,
      `info: counter wrapped peer="acme" router=1 index=1 epoch=1 direction=in bytes=5`,
      `info: counters reset peer="bolt" router=1 index=2 epoch=2`,
    ]
  })
}

test "a sample that can't be synced is never shown" {
  with_server(() => {
    for (contents, _) in history[..2] { send(contents) }
    set_disk_fault(:error)
    send(history[2].0)
    expect status("acme").text_at("error") == "unavailable"
  })
}
