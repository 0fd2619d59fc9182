import concurrency_check { Call, Timing }
import system { FakeDisk, FakeLog }
import ./model { Model, two_peers }
import ./routers { sample }

with Fs, Disk, FileInfo, FileControl = FakeDisk.new(), Log = FakeLog.new()
with Engine = state_machine.new()

// ## Time and the log
// `keep_time` doesn't run in these, so only a start or a sample can begin an hour.

// Starts again on the saved state, expects acme to have this inbound total, and stops.
fn restart(roster: Roster, inbound: Str) {
  with Engine = state_machine.new() {
    run("data", roster, () => { expect acme_inbound() == inbound })
  }
}

fn breach_lines() -> List<Text> { Log.lines.filter(line => line.contains("breach")) }

fn acme_inbound() -> Text {
  "{(report(:one("acme")) else panic("acme is listed")).peers[0].in_bytes}"
}

// acme sends a sample each hour, with three bytes in for each one out, for this many evaluations.
fn run_lopsided(evaluations: u64) {
  _ = record([sample(0, 1, 0, 0, 0), sample(0, 1, 1, 3, 1)])
  for sequence in 2..evaluations + 2 {
    _ = tasks.sleep(1h)
    _ = record([sample(0, 1, sequence, 3 * sequence, sequence)])
  }
}

test "the first sample of an hour counts in that hour, for all of its thirty days" {
  run("data", two_peers(), () => {
    _ = record([sample(0, 1, 0, 0, 0)])
    _ = tasks.sleep(1h)
    _ = record([sample(0, 1, 1, 5, 5)])

    _ = tasks.sleep(719h)
    expect catch_up() and acme_inbound() == "5"
    _ = tasks.sleep(1h)
    expect catch_up() and acme_inbound() == "0"
  })
}

test "a start brings the windows up to date before it serves" {
  run("data", two_peers(), () => run_lopsided(0))
  _ = tasks.sleep(719h)
  restart(two_peers(), inbound: "3")
  _ = tasks.sleep(1h)
  restart(two_peers(), inbound: "0")
}

test "a breach that begins or ends on a sample's arrival is logged" {
  run("data", two_peers(), () => {
    run_lopsided(720)
    expect breach_lines().is_empty()

    // This evens out the traffic, but only after the hour's evaluation.
    _ = tasks.sleep(1h)
    _ = record([sample(0, 2, 0, 0, 2_000)])
    expect breach_lines() == [`warn: breach began peer="acme"`]

    _ = tasks.sleep(1h)
    _ = record([sample(0, 2, 1, 0, 2_000)])
    expect breach_lines() == [`warn: breach began peer="acme"`, `info: breach ended peer="acme"`]
  })
}

test "a flag that a raised limit clears is logged, and one that stays isn't logged again" {
  run("data", two_peers(), () => run_lopsided(721))

  var roster = two_peers()
  roster.peers[0].limit = 1.5
  restart(roster, inbound: "2160")
  expect breach_lines() == [`warn: breach began peer="acme"`]

  roster.peers[0].limit = 4
  restart(roster, inbound: "2160")
  expect breach_lines() == [`warn: breach began peer="acme"`, `info: breach ended peer="acme"`]
}

// ## Concurrent callers

type Request = send(Sample) | ask
type Response = took(added_bytes: Bool) | reported(Report)

fn perform(request: Request) -> Response? {
  match request {
    :send(arrival) => Response.took(record([arrival])[0]?.step.delta() is not none)
    :ask => Response.reported(report(:all) else panic("there's always a report of all peers"))
  } catch _ {
    return none
  }
}

fn fits(edit expected: Model, call: Call<Request, Response>) -> Bool {
  match call.request {
    :send(arrival) => {
      entries = expected.entries.size
      expected.record(arrival)
      call.result == :took(expected.entries.size > entries)
    }
    :ask => call.result is some(:reported(seen)) and expected.agrees_with(seen.peers)
  }
}

// The senders race with the same interface's samples, through a wrap and a reboot.
fn callers() -> List<List<Request>> {
  before_wrap = sample(0, 1, 1, 0xffff_ffff_ffff_fff0, 0)
  after_wrap = sample(0, 1, 2, 100, 20)
  after_reboot = sample(0, 2, 0, 7, 3_000)
  [
    [:send(before_wrap), :send(after_reboot), :ask],
    [:send(after_wrap), :send(after_wrap), :send(sample(2, 1, 1, 5, 5))],
    [:send(sample(2, 1, 2, 55, 9)), :send(after_reboot), :ask],
    [:ask, :ask, :ask],
  ]
}

test "concurrent samples and queries match some sequential order" {
  pace = Timing { gaps: [0s, 1ms, 5ms], cancel_one_in: 8, cancel_within: 2ms }
  simulate(only: [], () => {
    with Engine = state_machine.new() {
      run("data", two_peers(), () => {
        calls = concurrency_check.merge(tasks.map(callers(), requests => {
          requests.map(request => concurrency_check.call_or_unknown(request, pace, perform))
        }))

        expect calls.count(call => call.result is not none) > 0
        expect concurrency_check.find_violation(Model {}, calls, fits) is none
      })
    }
  })
}
