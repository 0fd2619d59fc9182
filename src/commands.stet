// What each command does to the state, and what each question finds in it. Nothing here waits or
// reads the clock, since a restart runs the same commands again.
import bytes { Bytes }
import time { YearMonth }
import ./calendar { month_of }
import ./ledger { age, StatementQuery, Statements }
import ./monitor {
  are_changes_of, BreachChange, has_gained, has_kept_histories, has_stated, Merge, Monitor, Query,
  Recorded, Report, Sample,
}
import ./outbox { Activity, Entry, Notable, Renaming }
import ./roster { has_unique_names, Interface, Name, Roster }
import ./window { Hour, hour_of }

pub type Command =
  | set_roster(Roster)  // Earlier builds saved this in place of `start`.
  | start(roster: Roster, hour: Hour)
  | advance(Hour)
  | record(arrived: Moment, samples: List<Sample>)
  | logged(before_number: Int)

pub Command is Bytes

// `hour` is the windows' hour afterward, and `recorded` has an item for each sample in the command.
pub data Answer { hour: Hour, recorded: List<Recorded?> = [] }

pub type Refusal =
  | unchanged(Hour)  // A command that would change nothing then needs no room on the disk.
  | merge(Merge)

pub type Question = status(Query) | statements(StatementQuery) | merge(Roster, Hour) | unlogged
pub type Finding = status(Report?) | statements(Statements?) | merge(Merge?) | unlogged(List<Entry>)

pub fn look_up(state: Monitor, question: Question) -> Finding {
  match question {
    :status(query) => :status(state.report(query))
    :statements(query) => :statements(state.statements(query))
    :merge(roster, hour) => {
      _ = state.renames_due(roster, hour) catch merge { return :merge(merge) }
      :merge(none)
    }
    :unlogged => :unlogged(state.outbox.entries)
  }
}

pub fn precheck(state: Monitor, command: Command) {
  claim fails == match command {
    :set_roster(roster) => state.roster == roster
    :start(roster, hour) => state.roster == roster or state.would_merge_any(roster, hour)
    :advance(hour) => state.hour >= hour
    :record(_, _) | :logged(_) => false
  }

  match command {
    :set_roster(roster) | :start(roster, _) if roster == state.roster =>
      fail Refusal.unchanged(state.hour)
    :start(roster, hour) => _ = state.renames_due(roster, hour) catch e { fail Refusal.merge(e) }
    :advance(hour) => if hour <= state.hour { fail Refusal.unchanged(state.hour) }
    :set_roster(_) | :record(_, _) | :logged(_) => {}
  }
}

// No peer's statement for this month changes until it's dropped.
spec fn keeps_month(before: Monitor, after: Monitor, month: YearMonth) -> Bool {
  every name: Name {
    age(month, after.hour) > 12
      or identical(after.ledger.get(month, name), before.ledger.get(month, name))
  }
}

// A month that was final stays so, and is kept as it was.
spec fn keeps_final_statements(before: Monitor, after: Monitor) -> Bool {
  every month: YearMonth {
    if month < month_of(before.hour) {
      month < month_of(after.hour) and keeps_month(before, after, month)
    }
  }
}

// Nothing leaves the outbox until it has been logged.
spec fn keeps_unlogged(before: Monitor, after: Monitor, command: Command) -> Bool {
  every entry in before.outbox.entries {
    after.outbox.entries.has(entry) or (command is :logged(number) and entry.number < number)
  }
}

// A start makes its renames, takes up its roster and begins its hour, all in one command. The
// renames go by what has expired or is final in that hour, so no crash may come in between.
pub fn carry_out(edit state: Monitor, command: Command) -> Answer {
  spec before = old state

  claim fails == (command is :start(roster, hour) and before.would_merge_any(roster, hour))
  claim if fails { identical(state, before) }
  claim keeps_final_statements(before, state)
  claim if before.ledger.is_balanced() { state.ledger.is_balanced() }
  claim keeps_unlogged(before, state, command)

  // Only a start renames anyone.
  claim if command is not :start(_, _) {
    succeeds
      and has_gained(before, state, result.recorded)
      and has_stated(before, state, result.recorded)
      and are_changes_of(state.outbox.changes_since(before.outbox), before, state)
  }

  claim if succeeds and command is :start(roster, hour) {
    state.roster == roster and state.hour == max(hour, before.hour)
  }

  // A start loses no peer's traffic, and joins no two.
  claim if succeeds and command is :start(roster, _) and roster.has_clear_renames() {
    has_kept_histories(before, state, roster.renames())
  }

  // A peer that returns after its traffic has expired inherits no count, and so no flag.
  claim if succeeds
      and command is :start(roster, hour)
      and roster.has_clear_renames()
      and has_unique_names(roster.peers) {
    every agreement in roster.peers {
      if before.is_new(agreement, hour) { state.has_no_count(agreement.name) }
    }
  }

  // A start leaves no former name to be renamed again, whatever the next start's clock says.
  claim if succeeds and command is :start(roster, _) and roster.has_clear_renames() {
    every rename in roster.renames() {
      every next: Hour { not state.is_known(rename.former, next) }
    }
  }

  // A start in a later month leaves the month that it finds as it is, names and all.
  claim if command is :start(_, hour) and month_of(hour) > month_of(before.hour) {
    keeps_month(before, state, month_of(before.hour))
  }

  proof if command is :start(_, hour) {
    calendar.months_follow_hours(before.hour, max(hour, before.hour))
  }

  :start(roster, hour) = command else return apply(edit state, command)
  unmatched = state.unmatched_renames(roster, hour)
  renames = state.rename_peers(roster, hour) catch e { fail Refusal.merge(e) }
  spec renamed = state
  spec due = renames
  state.outbox.add(:renaming(Renaming { made: renames, unmatched }))
  _ = apply(edit state, command)
  spec listed = state
  answer = apply(edit state, :advance(hour))
  proof if roster.has_clear_renames() {
    monitor.start_keeps_histories(before, renamed, state, due, roster, hour)
  }

  proof if roster.has_clear_renames() and has_unique_names(roster.peers) {
    monitor.start_gives_new_peers_no_count(before, renamed, listed, state, due, hour)
  }

  answer
}

// This is all of a command but its renames, so each peer has the same name before and after.
fn apply(edit state: Monitor, command: Command) -> Answer {
  spec before = old state

  claim succeeds and result.hour == state.hour

  // Whatever the command, no flag changes unreported, and only a sample's delta adds to a total.
  claim succeeds and are_changes_of(state.outbox.changes_since(before.outbox), before, state)
  claim succeeds and has_gained(before, state, result.recorded)

  // Each delta is in one statement, whose days and interfaces go on adding up.
  claim succeeds and has_stated(before, state, result.recorded)
  claim if before.ledger.is_balanced() { state.ledger.is_balanced() }

  claim keeps_final_statements(before, state)

  // Nor does a start in a later month change the month that it finds.
  claim if command is :start(_, hour) and month_of(hour) > month_of(before.hour) {
    identical(state.ledger, before.ledger)
  }

  // The hour that a sample counts in is the one when it arrived, unless the clock has gone back.
  claim succeeds and match command {
    :set_roster(roster) | :start(roster, _) =>
      state.roster == roster and state.hour == before.hour and result.recorded.is_empty()
    :advance(hour) => state.roster == before.roster
      and state.hour == max(before.hour, hour)
      and result.recorded.is_empty()
    :record(arrived, samples) =>
      state.hour == max(before.hour, hour_of(arrived)) and result.recorded.size == samples.size
    :logged(_) => state.hour == before.hour and result.recorded.is_empty()
  }

  claim if command is :start(roster, hour) and has_unique_names(roster.peers) {
    monitor.lists_unknown_afresh(before, state, hour)
  }

  claim if command is :advance(hour) { monitor.has_kept_counts_down(before, state, hour) }

  // No sample in a batch is skipped, or taken for another peer's.
  claim if command is :record(_, samples) {
    succeeds and result.recorded.size == samples.size and every at, sample in samples {
      result.recorded[at]?.peer == before.peer_of(sample.interface)
    }
  }

  claim keeps_unlogged(before, state, command)

  var changes = List<BreachChange>(), notable = List<Notable>(), recorded = List<Recorded?>()
  match command {
    :set_roster(roster) => changes = state.set_roster(roster, state.hour)
    :start(roster, hour) => changes = state.set_roster(roster, hour)
    :advance(hour) => changes = state.advance(hour)
    :record(arrived, samples) => {
      changes = state.advance(hour_of(arrived))
      for at, sample in samples {
        invariant recorded.size == at and every done in 0..at {
          recorded[done]?.peer == before.peer_of(samples[done].interface)
        }

        invariant every interface: Interface {
          state.peer_of(interface) == before.peer_of(interface)
        }

        invariant state.hour == max(before.hour, hour_of(arrived))
        invariant has_gained(before, state, recorded)
        invariant has_stated(before, state, recorded)
        invariant if before.ledger.is_balanced() { state.ledger.is_balanced() }

        outcome = state.record(sample, arrived)
        if outcome is some(taken) and taken.step.is_notable() {
          notable.push(Notable { sample, recorded: taken })
        }

        recorded.push(outcome)
      }
    }
    :logged(number) => state.outbox.forget_before(number)
  }

  proof calendar.months_follow_hours(before.hour, state.hour)
  state.outbox.add(:activity(Activity { changes, samples: notable }))
  Answer { hour: state.hour, recorded }
}
