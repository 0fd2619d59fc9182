// Gives a peer's history its new name, just before a start takes up the roster. `now` is that
// start's hour, which the windows may not have reached yet.
part of monitor

pub type MergeReason = still_known | has_statements

// A rename that's refused, since its new name is another peer's.
pub data Merge { rename: Rename, reason: MergeReason }

pub Merge is Shown {
  fn text(self) -> LogLine {
    why: LogLine = match @reason {
      :still_known => "is still known as a peer of its own"
      :has_statements => "has another peer's statements"
    }

    "can't rename {@rename.former} to {@rename.name}, which {why}"
  }
}

// The renames that are still to be made. It fails if any of them would merge two peers.
pub fn Monitor.renames_due(self, roster: Roster, now: Hour) -> List<Rename> {
  claim fails == @would_merge_any(roster, now)
  claim if succeeds { @are_due(result, roster, now) }

  known = @known_names(now)
  due = roster.renames().filter(rename => known.has(rename.former))
  for rename in due {
    if known.has(rename.name) { fail Merge { rename, reason: :still_known } }
    if @ledger.would_merge(max(now, @hour), rename) {
      fail Merge { rename, reason: :has_statements }
    }
  }

  due
}

// The renames that find no peer under either name.
pub fn Monitor.unmatched_renames(self, roster: Roster, now: Hour) -> List<Rename> {
  known = @known_names(now)
  roster.renames().filter(rename => not known.has(rename.former) and not known.has(rename.name))
}

// Makes every rename that's due and returns them, or fails and makes none.
pub fn Monitor.rename_peers(edit self, roster: Roster, now: Hour) -> List<Rename> {
  spec before = old self
  spec month = month_of(max(now, before.hour))

  claim fails == before.would_merge_any(roster, now)
  claim if succeeds { before.are_due(result, roster, now) } else { identical(self, before) }
  claim if succeeds and result.is_empty() { identical(self, before) }
  claim if succeeds and roster.has_clear_renames() {
    have_moved(before, self, result, month)
      and have_kept_links(before, self, result)
      and have_kept_owners(before.ledger, @ledger, result, month)
  }

  claim leaves_other_months(before.ledger, @ledger, month)
  claim if before.ledger.is_balanced() { @ledger.is_balanced() }
  claim @hour == before.hour and @outbox == before.outbox and identical(@unlisted, before.unlisted)
  claim if succeeds { lists_no_others(before, self, result) }

  due = @renames_due(roster, now)
  for at, rename in due {
    invariant if at == 0 { identical(self, before) }
    invariant @hour == before.hour
      and @outbox == before.outbox
      and identical(@unlisted, before.unlisted)
    invariant leaves_other_months(before.ledger, @ledger, month)
    invariant lists_no_others(before, self, due[..at])
    invariant if before.ledger.is_balanced() { @ledger.is_balanced() }
    invariant if roster.has_clear_renames() { have_moved(before, self, due[..at], month) }
    invariant if roster.has_clear_renames() { have_kept_links(before, self, due[..at]) }
    invariant if roster.has_clear_renames() {
      have_kept_owners(before.ledger, @ledger, due[..at], month)
    }

    @rename(rename, now)
    prove if roster.has_clear_renames() {
      rename.former != rename.name and every done in due[..at] {
        done.former != rename.former
          and done.name != rename.name
          and done.former != rename.name
          and done.name != rename.former
      }
    }
  }

  due
}

// Anything that the new name still has in `peers` has expired, and is dropped.
fn Monitor.rename(edit self, rename: Rename, now: Hour) {
  spec before = old self
  spec month = month_of(max(now, before.hour))

  claim before.peers.has(rename.former)
  claim if rename.former != rename.name and before.ledger.get(month, rename.name) is none {
    have_moved(before, self, [rename], month)
  }

  claim have_kept_links(before, self, [rename])
  claim have_kept_owners(before.ledger, @ledger, [rename], month)
  claim leaves_other_months(before.ledger, @ledger, month)
  claim if before.ledger.is_balanced() { @ledger.is_balanced() }
  claim @hour == before.hour and @outbox == before.outbox and identical(@unlisted, before.unlisted)
  claim every name: Name {
    if @roster.lists(name) {
      name == rename.name or (name != rename.former and before.roster.lists(name))
    }
  }

  peer = @peers.swap_remove(rename.former) else panic("a known peer has a window")
  @peers[rename.name] = peer
  for edit agreement in @roster.peers {
    if agreement.name == rename.former { agreement.name = rename.name }
  }

  for _, edit link in @links {
    if link.peer == rename.former { link.peer = rename.name }
  }

  @ledger.rename(max(now, @hour), rename)
}

// ## Terms for the claims

pub spec fn Monitor.would_merge_any(self, roster: Roster, now: Hour) -> Bool {
  any rename in roster.renames() {
    @is_known(rename.former, now)
      and (@is_known(rename.name, now) or @ledger.would_merge(max(now, @hour), rename))
  }
}

// These are just the roster's renames whose former name is known, and each new name is free.
pub spec fn Monitor.are_due(self, renames: [Rename], roster: Roster, now: Hour) -> Bool {
  every rename: Rename {
    renames.has(rename) == (roster.renames().has(rename) and @is_known(rename.former, now))
  }
    and every rename in renames {
      not @is_known(rename.name, now) and @ledger.is_free_for(max(now, @hour), rename)
    }
}

// `later` is the name that these renames give to the peer that was `earlier`.
spec fn becomes(renames: [Rename], earlier: Name, later: Name) -> Bool {
  any rename in renames { rename.former == earlier and rename.name == later }
    or (later == earlier and every rename in renames { rename.former != earlier })
}

// Each renamed peer's window, count and statement for this month have moved whole to its new name,
// and every other peer's are untouched.
spec fn have_moved(before: Monitor, after: Monitor, renames: [Rename], month: YearMonth) -> Bool {
  every rename in renames {
    after.peers.get(rename.name) == before.peers.get(rename.former)
      and not after.peers.has(rename.former)
      and identical(after.ledger.get(month, rename.name), before.ledger.get(month, rename.former))
      and after.ledger.get(month, rename.former) is none
  }
    and every name: Name {
      if not renames.any(rename => rename.former == name or rename.name == name) {
        after.peers.get(name) == before.peers.get(name)
          and identical(after.ledger.get(month, name), before.ledger.get(month, name))
      }
    }
}

// Each interface is still its peer's, with the same baseline and `last_heard`.
spec fn have_kept_links(before: Monitor, after: Monitor, renames: [Rename]) -> Bool {
  every interface: Interface {
    match before.links.get(interface) {
      none => not after.links.has(interface)
      some(earlier) => after.links.get(interface) is some(link)
        and link == Link { ..earlier, peer: link.peer }
        and becomes(renames, earlier.peer, link.peer)
    }
  }
}

// Only a new name has joined the roster.
spec fn lists_no_others(before: Monitor, after: Monitor, renames: [Rename]) -> Bool {
  every name: Name {
    if after.roster.lists(name) {
      before.roster.lists(name) or renames.any(rename => rename.name == name)
    }
  }
}

// Each statement for any month but this one is still its peer's.
spec fn have_kept_owners(
  before: Ledger,
  after: Ledger,
  renames: [Rename],
  current: YearMonth,
) -> Bool {
  every month: YearMonth {
    every name: Name {
      if month != current and before.get(month, name) is not none {
        becomes(renames, before.owner(month, name), after.owner(month, name))
      }
    }
  }
}

// No statement for any month but this one was made, changed or lost.
pub spec fn leaves_other_months(before: Ledger, after: Ledger, current: YearMonth) -> Bool {
  every month: YearMonth {
    every name: Name {
      if month != current { identical(after.get(month, name), before.get(month, name)) }
    }
  }
}
