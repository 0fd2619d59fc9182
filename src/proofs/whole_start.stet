// Proves what a whole start does to renamed and new peers. The server doesn't call any of this.
part of monitor

// In the later state's window and month, `later` has just the totals that `earlier` had.
spec fn carries_totals(before: Monitor, earlier: Name, after: Monitor, later: Name) -> Bool {
  opaque

  every measure: Measure {
    after.counted_since(later, after.hour - 720, measure)
        == before.counted_since(earlier, after.hour - 720, measure)
      and after.ledger.total(month_of(after.hour), later, measure)
        == before.ledger.total(month_of(after.hour), earlier, measure)
  }
}

spec fn carries_all_totals(before: Monitor, after: Monitor) -> Bool {
  every name: Name { carries_totals(before, name, after, name) }
}

// Each peer that was known has just its own traffic, under its new name if it has one.
pub spec fn has_kept_histories(before: Monitor, after: Monitor, renames: [Rename]) -> Bool {
  every earlier: Name {
    every later: Name {
      if before.is_known(earlier, after.hour) and becomes(renames, earlier, later) {
        carries_totals(before, earlier, after, later)
      }
    }
  }
}

// `renamed` is the state between a start's renames and the rest of it.
pub proof fn start_keeps_histories(
  before: Monitor,
  renamed: Monitor,
  after: Monitor,
  due: [Rename],
  roster: Roster,
  now: Hour,
) {
  require roster.has_clear_renames() and before.are_due(due, roster, now)
  require after.hour == max(now, before.hour) and after.roster == roster
  require have_moved(before, renamed, due, month_of(after.hour))
  require carries_all_totals(renamed, after)
  claim has_kept_histories(before, after, roster.renames())
  claim every rename in roster.renames() {
    every next: Hour { not after.is_known(rename.former, next) }
  }

  prove every rename in due { carries_totals(before, rename.former, after, rename.name) }
  prove every name: Name {
    if not due.any(rename => rename.former == name or rename.name == name) {
      carries_totals(before, name, after, name)
    }
  }

  prove every name: Name {
    before.is_known(name, after.hour) == before.is_known(name, now)
  }

  prove every rename in roster.renames() {
    if before.is_known(rename.former, now) {
      carries_totals(before, rename.former, after, rename.name)
    }
  }

  prove every name: Name {
    if before.is_known(name, now) and every rename in roster.renames() { rename.former != name } {
      not due.any(rename => rename.former == name or rename.name == name)
    }
  }

  prove every rename in roster.renames() { not after.roster.lists(rename.former) }
  prove every rename in roster.renames() { roster.lists(rename.name) }
  prove every rename in roster.renames() {
    renamed.counted_since(rename.former, after.hour - 720, :samples) <= 0
  }

  prove every name: Name {
    after.counted_since(name, after.hour - 720, :samples)
      == renamed.counted_since(name, after.hour - 720, :samples)
  } by {
    prove carries_totals(renamed, name, after, name)
  }

  prove every name: Name {
    every start: Int {
      if start >= after.hour - 720 {
        after.counted_since(name, start, :samples)
          <= after.counted_since(name, after.hour - 720, :samples)
      }
    }
  }
}

// Each listed peer that wasn't known before has no count.
pub spec fn lists_unknown_afresh(before: Monitor, after: Monitor, now: Hour) -> Bool {
  every agreement in after.roster.peers {
    if not before.is_known(agreement.name, now) { after.has_no_count(agreement.name) }
  }
}

// No count has grown, unless this hour has begun and the one before it was measured.
pub spec fn has_kept_counts_down(before: Monitor, after: Monitor, now: Hour) -> Bool {
  if now > before.hour {
    spares_unmeasured(before, after, now - 1)
  } else {
    identical(after.peers, before.peers)
  }
}

// `renamed` is the state after a start's renames, and `listed` is the one before its new hour.
pub proof fn start_gives_new_peers_no_count(
  before: Monitor,
  renamed: Monitor,
  listed: Monitor,
  after: Monitor,
  due: [Rename],
  now: Hour,
) {
  spec roster = after.roster

  require roster.has_clear_renames() and has_unique_names(roster.peers)
  require before.are_due(due, roster, now) and lists_no_others(before, renamed, due)
  require have_moved(before, renamed, due, month_of(max(now, before.hour)))
  require renamed.hour == before.hour and listed.hour == before.hour and listed.roster == roster
  require keeps_unexpired(renamed, listed, now) and lists_unknown_afresh(renamed, listed, now)
  require has_kept_counts_down(listed, after, now)

  claim every agreement in roster.peers {
    if before.is_new(agreement, now) { after.has_no_count(agreement.name) }
  }

  prove every agreement in roster.peers {
    if before.is_new(agreement, now) { after.has_no_count(agreement.name) }
  } by {
    spec name = agreement.name
    if before.is_new(agreement, now) {
      prove roster.lists(name)
      prove not due.any(rename => rename.former == name or rename.name == name)
      prove listed.has_no_count(name)
      prove listed.counted_since(name, max(now, before.hour) - 720, :samples) <= 0
      prove if now > listed.hour { not listed.was_measured(name, now - 1) }
    }
  }
}
