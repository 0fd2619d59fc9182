// Runs the Monitor's changes one at a time, saves each, and brings the state back after a restart.
import bytes { Bytes }
import error
import logging
import tasks
import server/state_machine
import ./monitor { Monitor, Query, Report }
import ./roster { Roster }
import ./window { Hour, hour_of }

pub type Command = set_roster(Roster) | advance(Hour)

pub Command is Bytes

pub data Answer {}

// The refusal of a command that would change nothing. It then needs no room on the disk.
pub data Unchanged {}

pub shared port Engine = state_machine.Machine<Monitor, Command, Query, Answer, Unchanged, Report?>

fn precheck(state: Monitor, command: Command) {
  match command {
    :set_roster(roster) => if roster == state.roster { fail Unchanged {} }
    :advance(hour) => if hour <= state.hour { fail Unchanged {} }
  }
}

fn apply(edit state: Monitor, command: Command) -> Answer fails Unchanged {
  match command {
    :set_roster(roster) => state.set_roster(roster)
    :advance(hour) => state.advance(hour)
  }

  Answer {}
}

// Loads the state from `folder`, brings it up to date, and keeps it while `serve` runs.
pub fn run(folder: Path, roster: Roster, serve: concurrent fn() fails error.Error) {
  state_machine.run(
    Engine,
    folder,
    Monitor.new,
    execute: apply,
    look_up: Monitor.report,
    precheck: precheck,
    serve: () => {
      _ = state_machine.execute(Engine, :set_roster(roster)) catch Unchanged(_) {}
      _ = catch_up()
      serve()
    },
  )
}

pub fn report(query: Query) -> Report? { state_machine.look_up(Engine, query) }

// Moves the windows to the current hour. Returns false if that couldn't be saved.
fn catch_up() -> Bool {
  _ = state_machine.execute(Engine, :advance(hour_of(Clock.now()))) catch e {
    if e is error.Error(failure) and not tasks.is_canceled() {
      logging.error("can't begin a new hour", [("reason", "{failure}")])
      return false
    }
  }

  true
}

// Keeps the windows moving even when no samples arrive. It polls, since the date may jump.
pub fn keep_time() {
  var pause = 1s
  while tasks.sleep(pause) is :woke {
    pause = if catch_up() { 1s } else { 30s }
  }
}
