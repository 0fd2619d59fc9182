import concurrency_check { Call, Timing }
import system { FakeDisk, FakeLog }
import ./calendar { month_of }
import ./model { Model, two_peers }
import ./roster { Limit }
import ./routers { sample }

with Fs, Disk, FileInfo, FileControl = FakeDisk.new(), Log = FakeLog.new()
with Engine = state_machine.new()

fn run(folder: Path, roster: Roster, serve: concurrent fn() fails error.Error) {
  open(folder, () => start(roster, serve))
}

// ## Time and the log
// `keep_time` doesn't run in these, so only a start or a sample can begin an hour.

// Starts again on the saved state, expects acme to have this inbound total, and stops.
fn restart(roster: Roster, inbound: Str) {
  with Engine = state_machine.new() {
    run("data", roster, () => { expect acme_inbound() == inbound })
  }
}

fn is_on_time() -> Bool { catch_up() == hour_of(Clock.now()) }

fn breach_lines() -> List<Text> {
  _ = tasks.sleep(1ms)  // The log has a task of its own.
  Log.lines.filter(line => line.contains("breach"))
}

fn acme_inbound() -> Text {
  "{(report(:one("acme")) else panic("acme is listed")).peers[0].in_bytes}"
}

// acme sends a sample each hour, with three bytes in for each one out, for this many evaluations.
fn run_lopsided(evaluations: u64) {
  _ = record([sample(0, 1, 0, 0, 0), sample(0, 1, 1, 3, 1)])
  for sequence in 2..evaluations + 2 {
    _ = tasks.sleep(1h)
    _ = record([sample(0, 1, sequence, 3 * sequence, sequence)])
  }
}

fn two_peers_with_acme_at(limit: Limit) -> Roster {
  var roster = two_peers()
  roster.peers[0].limit = limit
  roster
}

test "the first sample of an hour counts in that hour, for all of its thirty days" {
  run("data", two_peers(), () => {
    _ = record([sample(0, 1, 0, 0, 0)])
    _ = tasks.sleep(1h)
    _ = record([sample(0, 1, 1, 5, 5)])

    _ = tasks.sleep(719h)
    expect is_on_time() and acme_inbound() == "5"
    _ = tasks.sleep(1h)
    expect is_on_time() and acme_inbound() == "0"
  })
}

test "a start brings the windows up to date before it serves" {
  run("data", two_peers(), () => run_lopsided(0))
  _ = tasks.sleep(719h)
  restart(two_peers(), inbound: "3")
  _ = tasks.sleep(1h)
  restart(two_peers(), inbound: "0")
}

test "a breach that begins or ends on a sample's arrival is logged" {
  run("data", two_peers(), () => {
    run_lopsided(720)
    expect breach_lines().is_empty()

    // This evens out the traffic, but only after the hour's evaluation.
    _ = tasks.sleep(1h)
    _ = record([sample(0, 2, 0, 0, 2_000)])
    expect breach_lines() == [`warn: breach began peer="acme"`]

    _ = tasks.sleep(1h)
    _ = record([sample(0, 2, 1, 0, 2_000)])
    expect breach_lines() == [`warn: breach began peer="acme"`, `info: breach ended peer="acme"`]
  })
}

test "a flag that a raised limit clears is logged, and one that stays isn't logged again" {
  run("data", two_peers(), () => run_lopsided(721))

  restart(two_peers_with_acme_at(1.5), inbound: "2160")
  expect breach_lines() == [`warn: breach began peer="acme"`]

  restart(two_peers_with_acme_at(4), inbound: "2160")
  expect breach_lines() == [`warn: breach began peer="acme"`, `info: breach ended peer="acme"`]
}

test "a start logs no breach for a peer that returns after its traffic has expired" {
  run("data", two_peers(), () => run_lopsided(721))
  with Engine = state_machine.new() {
    run("data", Roster { peers: [] }, () => {})
  }

  expect breach_lines().size == 2

  _ = tasks.sleep(60 * 24h)
  restart(two_peers(), inbound: "0")
  expect breach_lines().size == 2
}

// Starts again, and expects a line just if the dashboard's flag for acme differs from the log's.
fn expect_start_logged(roster: Roster) {
  earlier = breach_lines()
  was_flagged = earlier.last() is some(line) and line.contains("began")
  with Engine = state_machine.new() {
    run("data", roster, () => {
      is_flagged = report(:one("acme")) is some(shown) and shown.peers[0].breach
      line = if is_flagged {
        `warn: breach began peer="acme"`
      } else {
        `info: breach ended peer="acme"`
      }

      expect breach_lines()[earlier.size..]
        == if is_flagged == was_flagged { [] } else { [Text(line)] }
    })
  }
}

test "whatever has changed meanwhile, a start logs just how the dashboard's flags differ" {
  set_time_limit(120s)
  run("data", two_peers(), () => run_lopsided(each(720, 721)))
  bolt_alone = Roster { peers: two_peers().peers.filter(each => each.name == "bolt") }
  rosters = [two_peers(), bolt_alone, two_peers_with_acme_at(4)]
  expect_start_logged(rosters[each(0..2)])
  _ = tasks.sleep(each(0h, 1h, 721h))
  expect_start_logged(rosters[each(0..3)])
}

test "peers whose flags change in the same hour are all logged" {
  run("data", two_peers(), () => {
    _ = record([sample(0, 1, 0, 0, 0), sample(2, 1, 0, 0, 0)])
    for n in u64(1)..=721 {
      _ = record([sample(2, 1, n, 0, n), sample(0, 1, n, 3 * n, n)])
      _ = tasks.sleep(1h)
      expect is_on_time()
    }
  })

  expect breach_lines() == [`warn: breach began peer="acme"`, `warn: breach began peer="bolt"`]
}

// ## Concurrent callers

type Request = send(Sample) | ask | ask_statement
type Response = took(added_bytes: Bool) | reported(Report) | stated(Statements?)

fn acme_this_month() -> StatementQuery {
  StatementQuery { month: month_of(hour_of(Clock.now())), peer: "acme" }
}

fn perform(request: Request) -> Response? {
  match request {
    :send(arrival) => Response.took(record([arrival])[0]?.step.delta() is not none)
    :ask => Response.reported(report(:all) else panic("there's always a report of all peers"))
    :ask_statement => Response.stated(statements(acme_this_month()))
  } catch _ {
    return none
  }
}

// A caller doesn't learn just when its sample arrived, so only whether one has is compared.
fn undated(take seen: Report) -> Report {
  for edit peer in seen.peers {
    for edit interface in peer.interfaces {
      if interface.last_heard is not none { interface.last_heard = Moment.epoch() }
    }
  }

  seen
}

fn fits(edit expected: Model, call: Call<Request, Response>) -> Bool {
  match call.request {
    :send(arrival) => call.result == :took(expected.record(arrival, Moment.epoch()))
    :ask => call.result is some(:reported(seen)) and expected.agrees_with(undated(seen).peers)
    :ask_statement => call.result is some(:stated(seen)) and expected.has_same_bytes("acme", seen)
  }
}

// The senders race with the same interface's samples, through a wrap and a reboot.
fn callers() -> List<List<Request>> {
  before_wrap = sample(0, 1, 1, 0xffff_ffff_ffff_fff0, 0)
  after_wrap = sample(0, 1, 2, 100, 20)
  after_reboot = sample(0, 2, 0, 7, 3_000)
  [
    [:send(before_wrap), :send(after_reboot), :ask],
    [:send(after_wrap), :send(after_wrap), :send(sample(2, 1, 1, 5, 5))],
    [:send(sample(2, 1, 2, 55, 9)), :send(after_reboot), :ask],
    [:ask, :ask, :ask],
    [:ask_statement, :ask_statement, :ask_statement],
  ]
}

test "concurrent samples and queries match some sequential order" {
  pace = Timing { gaps: [0s, 1ms, 5ms], cancel_one_in: 8, cancel_within: 2ms }
  simulate(only: [], () => {
    with Engine = state_machine.new() {
      run("data", two_peers(), () => {
        calls = concurrency_check.merge(tasks.map(callers(), requests => {
          requests.map(request => concurrency_check.call_or_unknown(request, pace, perform))
        }))

        expect calls.count(call => call.result is not none) > 0
        expect concurrency_check.find_violation(Model.new(), calls, fits) is none
      })
    }
  })
}
