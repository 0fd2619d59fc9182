// What each command does to the state, and what each question finds in it. Nothing here waits or
// reads the clock, since a restart runs the same commands again.
import bytes { Bytes }
import time { YearMonth }
import ./calendar { month_of }
import ./ledger { age, StatementQuery, Statements }
import ./monitor {
  are_changes_of, has_gained, has_kept_histories, has_stated, Merge, Monitor, Query, Recorded,
  Report, Sample,
}
import ./outbox { Activity, Entry, Notable, Renaming }
import ./roster { has_unique_names, Interface, Name, Roster }
import ./window { Hour, hour_of }

pub type Command =
  | start(roster: Roster, hour: Hour)
  | advance(Hour)
  | record(arrived: Moment, samples: List<Sample>)
  | logged(before_number: Int)
  | set_roster(Roster)  // Nothing sends this, but it may be in a log that an earlier build left.

pub Command is Bytes

// `hour` is the windows' hour afterward, and `recorded` has an item for each sample in the command.
pub data Answer { hour: Hour, recorded: List<Recorded?> = [] }

pub type Refusal =
  | unchanged(Hour)  // A command that would change nothing then needs no room on the disk.
  | merge(Merge)

pub type Question = status(Query) | statements(StatementQuery) | merge(Roster, Hour) | unlogged
pub type Finding = status(Report?) | statements(Statements?) | merge(Merge?) | unlogged(List<Entry>)

pub fn look_up(state: Monitor, question: Question) -> Finding {
  match question {
    :status(query) => :status(state.report(query))
    :statements(query) => :statements(state.statements(query))
    :merge(roster, hour) => {
      _ = state.renames_due(roster, hour) catch merge { return :merge(merge) }
      :merge(none)
    }
    :unlogged => :unlogged(state.outbox.entries)
  }
}

// Refuses a command before it's saved. One that's run again from the log doesn't come here.
pub fn precheck(state: Monitor, command: Command) {
  claim fails == match command {
    :start(roster, hour) => state.roster == roster or state.would_merge_any(roster, hour)
    :advance(hour) => state.hour >= hour
    else => false
  }

  match command {
    :start(roster, _) if roster == state.roster => fail Refusal.unchanged(state.hour)
    :start(roster, hour) => _ = state.renames_due(roster, hour) catch e { fail Refusal.merge(e) }
    :advance(hour) if hour <= state.hour => fail Refusal.unchanged(state.hour)
    else => {}
  }
}

pub fn carry_out(edit state: Monitor, command: Command) -> Answer {
  spec before = old state

  claim fails == (command is :start(roster, hour) and before.would_merge_any(roster, hour))
  claim if fails { identical(state, before) } else { result.hour == state.hour }
  claim keeps_final_statements(before, state)
  claim if before.ledger.is_balanced() { state.ledger.is_balanced() }
  claim keeps_unlogged(before, state, command)

  // Only a start renames anyone.
  claim if command is not :start(_, _) { succeeds and accounts_for(before, state, result.recorded) }

  claim if succeeds and command is not :record(_, _) { result.recorded.is_empty() }
  claim if succeeds {
    match command {
      :start(roster, hour) => was_started(before, state, roster, hour)
      :advance(hour) => state.roster == before.roster
        and state.hour == max(before.hour, hour)
        and monitor.has_kept_counts_down(before, state, hour)
      :record(arrived, samples) => was_recorded(before, state, arrived, samples, result.recorded)
      else => state.hour == before.hour
    }
  }

  var recorded = List<Recorded?>()
  match command {
    :start(roster, hour) => start(edit state, roster, hour) catch e { fail Refusal.merge(e) }
    :advance(hour) => begin_hour(edit state, hour)
    :record(arrived, samples) => recorded = record_batch(edit state, arrived, samples)
    :logged(number) => state.outbox.forget_before(number)
    :set_roster(roster) => take_up_roster(edit state, roster, state.hour)
  }

  proof calendar.months_follow_hours(before.hour, state.hour)
  Answer { hour: state.hour, recorded }
}

// Makes the roster's renames, takes it up and begins the hour, or fails with a Merge. The renames
// go by what has expired or is final in that hour, so it's all one command, which no crash can
// split.
pub fn start(edit state: Monitor, roster: Roster, now: Hour) {
  spec before = old state

  claim if succeeds { was_started(before, state, roster, now) }
  claim keeps_final_statements(before, state)

  proof calendar.months_follow_hours(before.hour, max(now, before.hour))
  unmatched = state.unmatched_renames(roster, now)
  made = state.rename_peers(roster, now)
  spec renamed = state
  spec due = made
  state.outbox.add(:renaming(Renaming { made, unmatched }))
  take_up_roster(edit state, roster, now)
  spec listed = state
  begin_hour(edit state, now)
  proof if roster.has_clear_renames() {
    monitor.start_keeps_histories(before, renamed, state, due, roster, now)
  }

  proof if roster.has_clear_renames() and has_unique_names(roster.peers) {
    monitor.start_gives_new_peers_no_count(before, renamed, listed, state, due, now)
  }
}

fn take_up_roster(edit state: Monitor, roster: Roster, now: Hour) {
  claim state.roster == roster and state.hour == old state.hour
  claim monitor.keeps_unexpired(old state, state, now) and has_stated(old state, state, [])
  claim reports_changes(old state, state)
  claim if has_unique_names(roster.peers) { monitor.lists_unknown_afresh(old state, state, now) }

  changes = state.set_roster(roster, now)
  state.outbox.add(:activity(Activity { changes }))
}

fn begin_hour(edit state: Monitor, hour: Hour) {
  claim state.roster == old state.roster and state.hour == max(old state.hour, hour)
  claim accounts_for(old state, state, [])

  changes = state.advance(hour)
  state.outbox.add(:activity(Activity { changes }))
}

// Begins the hour that the samples arrived in, and returns what became of each.
fn record_batch(edit state: Monitor, arrived: Moment, samples: [Sample]) -> List<Recorded?> {
  spec before = old state

  claim accounts_for(before, state, result)

  changes = state.advance(hour_of(arrived))
  var notable = List<Notable>(), recorded = List<Recorded?>()
  for at, sample in samples {
    invariant recorded.size == at and every done in 0..at {
      recorded[done]?.peer == before.peer_of(samples[done].interface)
    }

    invariant every interface: Interface { state.peer_of(interface) == before.peer_of(interface) }
    invariant state.hour == max(before.hour, hour_of(arrived))
    invariant has_gained(before, state, recorded)
    invariant has_stated(before, state, recorded)
    invariant if before.ledger.is_balanced() { state.ledger.is_balanced() }

    outcome = state.record(sample, arrived)
    if outcome is some(taken) and taken.step.is_notable() {
      notable.push(Notable { sample, recorded: taken })
    }

    recorded.push(outcome)
  }

  state.outbox.add(:activity(Activity { changes, samples: notable }))
  recorded
}

// ## Terms for the claims

spec fn was_started(before: Monitor, after: Monitor, roster: Roster, now: Hour) -> Bool {
  opaque

  after.roster == roster
    and after.hour == max(now, before.hour)
    // A start in a later month leaves the month that it finds as it is, names and all.
    and (month_of(now) <= month_of(before.hour)
      or keeps_month(before, after, month_of(before.hour)))
    and if roster.has_clear_renames() {
      has_kept_histories(before, after, roster.renames())
        and knows_no_former_name(after, roster)
        and if has_unique_names(roster.peers) { gives_new_peers_no_count(before, after, now) }
    }
}

// No peer is left to be renamed again, whatever the next start's clock says.
spec fn knows_no_former_name(state: Monitor, roster: Roster) -> Bool {
  every rename in roster.renames() {
    every next: Hour { not state.is_known(rename.former, next) }
  }
}

// A peer that returns after its traffic has expired inherits no count, and so no flag.
spec fn gives_new_peers_no_count(before: Monitor, after: Monitor, now: Hour) -> Bool {
  every agreement in after.roster.peers {
    if before.is_new(agreement, now) { after.has_no_count(agreement.name) }
  }
}

// The samples count in the hour when they arrived, unless the clock has gone back. None is skipped,
// or taken for another peer's.
spec fn was_recorded(
  before: Monitor,
  after: Monitor,
  arrived: Moment,
  samples: [Sample],
  recorded: [Recorded?],
) -> Bool {
  after.hour == max(before.hour, hour_of(arrived))
    and recorded.size == samples.size
    and every at, sample in samples { recorded[at]?.peer == before.peer_of(sample.interface) }
}

// Just these samples' deltas were added to the totals, each is in one statement, and no flag has
// changed unreported.
spec fn accounts_for(before: Monitor, after: Monitor, recorded: [Recorded?]) -> Bool {
  has_gained(before, after, recorded)
    and has_stated(before, after, recorded)
    and reports_changes(before, after)
}

// The outbox has gained each flag that changed, and no other.
spec fn reports_changes(before: Monitor, after: Monitor) -> Bool {
  are_changes_of(after.outbox.changes_since(before.outbox), before, after)
}

// No peer's statement for this month changes until it's dropped.
spec fn keeps_month(before: Monitor, after: Monitor, month: YearMonth) -> Bool {
  every name: Name {
    age(month, after.hour) > 12
      or identical(after.ledger.get(month, name), before.ledger.get(month, name))
  }
}

// A month that was final stays so, and is kept as it was.
spec fn keeps_final_statements(before: Monitor, after: Monitor) -> Bool {
  every month: YearMonth {
    if month < month_of(before.hour) {
      month < month_of(after.hour) and keeps_month(before, after, month)
    }
  }
}

// Nothing leaves the outbox until it has been logged.
spec fn keeps_unlogged(before: Monitor, after: Monitor, command: Command) -> Bool {
  every entry in before.outbox.entries {
    after.outbox.entries.has(entry) or (command is :logged(number) and entry.number < number)
  }
}
