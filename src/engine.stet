// Runs commands one at a time, saves each, and brings the state back after a restart. It also has
// the loops that watch the clock and write the log.
import error
import logging
import tasks
import server/config
import server/state_machine
import ./commands { Answer, Command, Finding, Question, Refusal }
import ./ledger { StatementQuery, Statements }
import ./monitor { Merge, Monitor, Query, Recorded, Report, Sample }
import ./peer_log
import ./roster { Roster }
import ./window { Hour, hour_of }

pub shared port Engine = state_machine.Machine<Monitor, Command, Question, Answer, Refusal, Finding>

// Loads the state from `folder`, and keeps it while `body` runs. That alone changes nothing.
pub fn open(folder: Path, body: concurrent fn() fails error.Error) {
  state_machine.run(
    Engine,
    folder,
    Monitor.new,
    execute: commands.carry_out,
    look_up: commands.look_up,
    precheck: commands.precheck,
    serve: body,
  )
}

// Fails if a start with this roster would be refused, and changes nothing either way.
pub fn check_start(roster: Roster) {
  finding = state_machine.look_up(Engine, :merge(roster, hour_of(Clock.now())))
  :merge(found) = finding else panic("a finding matches its question")
  if found is some(merge) { fail refusal_of(merge) }
}

// Takes up the roster, brings the state up to date, and keeps its log while `serve` runs.
pub fn start(roster: Roster, serve: concurrent fn() fails error.Error) {
  _ = execute(:start(roster, hour_of(Clock.now())))

  // If the roster hasn't changed, that was skipped, so that a full disk can't stop the start. The
  // hour then has to be begun by itself. It may also have ended while a new roster was being saved.
  if catch_up() is some(windows) { _ = warn_if_behind(windows) }
  tasks.cancel_when(() => serve(), keep_log)
}

fn refusal_of(merge: Merge) -> error.Error { config.exit_error(2, merge.text()) }

fn execute(take command: Command) -> Answer {
  state_machine.execute(Engine, command) catch Refusal(refusal) {
    match refusal {
      :unchanged(hour) => Answer { hour }
      :merge(merge) => fail refusal_of(merge)
    }
  }
}

// Returns what became of each sample, once that's on disk.
pub fn record(take samples: List<Sample>) -> List<Recorded?> {
  execute(:record(Clock.now(), samples)).recorded
}

pub fn report(query: Query) -> Report? {
  :status(found) =
    state_machine.look_up(Engine, :status(query)) else panic("a finding matches its question")
  found
}

pub fn statements(query: StatementQuery) -> Statements? {
  finding = state_machine.look_up(Engine, :statements(query))
  :statements(found) = take finding else panic("a finding matches its question")
  found
}

// ## The clock

// Moves the windows to the current hour, and returns theirs. If it can't, it logs why.
fn catch_up() -> Hour? {
  answer = execute(:advance(hour_of(Clock.now()))) catch e {
    if not tasks.is_canceled() { logging.error("can't begin a new hour", [("reason", "{e}")]) }
    return none
  }

  answer.hour
}

// It reads the clock afresh, since a sample may have begun the windows' hour a moment ago.
fn warn_if_behind(windows: Hour) -> Bool {
  if hour_of(Clock.now()) >= windows { return false }
  logging.warn("the clock is behind the windows", [("hour", "{window.start_of(windows)}")])
  true
}

// Keeps the windows moving even when no samples arrive. It polls, since the date may jump.
pub fn keep_time() {
  var pause = 1s, quiet_until = Clock.monotonic()
  while tasks.sleep(pause) is :woke {
    caught_up = catch_up()
    pause = if caught_up is none { 30s } else { 1s }
    if caught_up is some(windows) and Clock.monotonic() >= quiet_until and warn_if_behind(windows) {
      quiet_until = Clock.monotonic() + 30s
    }
  }
}

// ## The log

// Empties the outbox into the log after each command, and once more as the server stops.
fn keep_log() {
  var next_number = 0
  while not tasks.is_canceled() {
    state_machine.on_change().watch(watch => {
      _ = if flush_outbox(edit next_number) { watch.wait() } else { tasks.sleep(1s) }
    })
  }

  _ = as_cleanup(() => flush_outbox(edit next_number))
}

// Logs the entries from `next_number` on. Returns false if the disk's trouble leaves more to do.
fn flush_outbox(edit next_number: Int) -> Bool {
  finding = state_machine.look_up(Engine, :unlogged) catch _ { return false }
  :unlogged(entries) = finding else panic("a finding matches its question")
  last = entries.last() else return true
  peer_log.write(entries.filter(entry => entry.number >= next_number))
  next_number = last.number + 1
  _ = execute(:logged(next_number)) catch _ { return false }
  true
}
