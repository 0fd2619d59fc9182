import concurrency_check { Call, Timing }
import system { FakeDisk }
import ./model { Model, two_peers }
import ./routers { sample }

with Fs, Disk, FileInfo, FileControl = FakeDisk.new()

type Request = send(Sample) | ask
type Response = took(added_bytes: Bool) | reported(Report)

fn perform(request: Request) -> Response? {
  match request {
    :send(arrival) => Response.took(record([arrival])[0]?.step.delta() is not none)
    :ask => Response.reported(report(:all) else panic("there's always a report of all peers"))
  } catch _ {
    return none
  }
}

fn fits(edit expected: Model, call: Call<Request, Response>) -> Bool {
  match call.request {
    :send(arrival) => {
      entries = expected.entries.size
      expected.record(arrival)
      call.result == :took(expected.entries.size > entries)
    }
    :ask => call.result is some(:reported(seen)) and expected.agrees_with(seen.peers)
  }
}

// The senders race with the same interface's samples, through a wrap and a reboot.
fn callers() -> List<List<Request>> {
  before_wrap = sample(0, 1, 1, 0xffff_ffff_ffff_fff0, 0)
  after_wrap = sample(0, 1, 2, 100, 20)
  after_reboot = sample(0, 2, 0, 7, 3_000)
  [
    [:send(before_wrap), :send(after_reboot), :ask],
    [:send(after_wrap), :send(after_wrap), :send(sample(2, 1, 1, 5, 5))],
    [:send(sample(2, 1, 2, 55, 9)), :send(after_reboot), :ask],
    [:ask, :ask, :ask],
  ]
}

test "concurrent samples and queries match some sequential order" {
  pace = Timing { gaps: [0s, 1ms, 5ms], cancel_one_in: 8, cancel_within: 2ms }
  simulate(only: [], () => {
    with Engine = state_machine.new() {
      run("data", two_peers(), () => {
        calls = concurrency_check.merge(tasks.map(callers(), requests => {
          requests.map(request => concurrency_check.call_or_unknown(request, pace, perform))
        }))

        expect calls.count(call => call.result is not none) > 0
        expect concurrency_check.find_violation(Model {}, calls, fits) is none
      })
    }
  })
}
