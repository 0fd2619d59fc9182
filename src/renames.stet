// Gives a peer's history its new name, just before a start takes up the roster. `now` is that
// start's hour, which the windows may not have reached yet.
part of monitor

pub type MergeReason = still_known | has_statements

// A rename that's refused, since its new name is another peer's.
pub data Merge { rename: Rename, reason: MergeReason }

pub Merge is Shown {
  fn text(self) -> LogLine {
    why: LogLine = match @reason {
      :still_known => "is still known as a peer of its own"
      :has_statements => "has another peer's statements"
    }

    "can't rename {@rename.former} to {@rename.name}, which {why}"
  }
}

// The peer is listed, or is hidden with traffic that hasn't expired.
fn Monitor.knows(self, name: Name, now: Hour) -> Bool {
  @roster.peers.any(agreement => agreement.name == name)
    or (@peers.get(name) is some(peer) and peer.window.total(max(now, @hour)).samples > 0)
}

spec fn Monitor.would_merge(self, rename: Rename, now: Hour) -> Bool {
  @knows(rename.former, now)
    and (@knows(rename.name, now) or @ledger.would_merge(max(now, @hour), rename))
}

pub spec fn Monitor.would_merge_any(self, roster: Roster, now: Hour) -> Bool {
  roster.renames().any(rename => @would_merge(rename, now))
}

// The renames that are still to be made. It fails if any of them would merge two peers.
pub fn Monitor.renames_due(self, roster: Roster, now: Hour) -> List<Rename> {
  due = roster.renames().filter(rename => @knows(rename.former, now))
  for rename in due {
    if @knows(rename.name, now) { fail Merge { rename, reason: :still_known } }
    if @ledger.would_merge(max(now, @hour), rename) {
      fail Merge { rename, reason: :has_statements }
    }
  }

  due
}

// Makes every rename that's due and returns them, or fails and makes none.
pub fn Monitor.rename_peers(edit self, roster: Roster, now: Hour) -> List<Rename> {
  due = @renames_due(roster, now)
  for rename in due { @rename(rename, now) }
  due
}

// Anything that the new name still has in `peers` has expired, and is dropped.
fn Monitor.rename(edit self, rename: Rename, now: Hour) {
  peer = @peers.swap_remove(rename.former) else panic("a known peer has a window")
  @peers[rename.name] = peer
  for edit agreement in @roster.peers {
    if agreement.name == rename.former { agreement.name = rename.name }
  }

  for _, edit link in @links {
    if link.peer == rename.former { link.peer = rename.name }
  }

  @ledger.rename(max(now, @hour), rename)
}
