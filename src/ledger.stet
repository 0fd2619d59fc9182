// Every peer's statements, for the current month and the twelve before it.
import bytes { Bytes }
import json { Json }
import time { YearMonth }
import ./calendar { month_of }
import ./counters { Step }
import ./roster { Interface, Name, Rename }
import ./statement { PeerStatement, Standing, Statement, was_added }
import ./window { Hour, Measure }

const final_months_kept = 12

// It has no clock of its own. Each method is given the windows' hour, which never goes back, and
// only writes in that hour's month.
pub type Ledger {
  months: Map<YearMonth, Map<Name, Statement>> = Map(),
  // A final statement keeps the name that its peer had then. If the peer has been renamed since,
  // this has its present name.
  owners: Map<(YearMonth, Name), Name> = Map(),
}

pub Ledger is Bytes

pub fn Ledger.new() -> Ledger {
  claim result.is_balanced()

  Ledger {}
}

// How many months before the current one this is.
pub spec fn age(month: YearMonth, now: Hour) -> Int {
  (month_of(now).year - month.year) * 12 + month_of(now).month - month.month
}

pub spec fn Ledger.get(self, month: YearMonth, peer: Name) -> Statement? {
  if @months.get(month) is some(statements) { statements.get(peer) } else { none }
}

pub spec fn Ledger.total(self, month: YearMonth, peer: Name, measure: Measure) -> Int {
  if @get(month, peer) is some(found) { found.total(measure) } else { 0 }
}

pub spec fn Ledger.is_balanced(self) -> Bool {
  every month: YearMonth {
    every peer: Name {
      if @get(month, peer) is some(found) { found.is_balanced() }
    }
  }
}

// No statement but this peer's for the current month was made, changed or lost.
pub spec fn leaves_others(before: Ledger, after: Ledger, now: Hour, peer: Name) -> Bool {
  every month: YearMonth {
    every name: Name {
      if month != month_of(now) or name != peer {
        identical(after.get(month, name), before.get(month, name))
      }
    }
  }
}

// The sample went in this peer's statement for the current month, which has this standing now.
pub spec fn was_entered(
  before: Ledger,
  after: Ledger,
  now: Hour,
  peer: Name,
  standing: Standing,
  interface: Interface,
  step: Step,
) -> Bool {
  opaque

  earlier = before.get(month_of(now), peer) else Statement.new(standing)
  leaves_others(before, after, now, peer)
    and after.get(month_of(now), peer) is some(later)
    and later.standing == standing
    and was_added(earlier, later, now, interface, step)
}

// Takes in a sample that was counted for this peer.
pub fn Ledger.add(
  edit self,
  now: Hour,
  peer: Name,
  standing: Standing,
  interface: Interface,
  step: Step,
) {
  claim was_entered(old self, self, now, peer, standing, interface, step)
  claim if (old self).is_balanced() { @is_balanced() }

  edit statements = @months.get_or_insert(month_of(now), Map())
  edit statement = statements.get_or_insert(peer, Statement.new(standing))
  statement.standing = standing
  statement.add(now, interface, step)
}

// Does nothing for a peer that has no statement yet this month.
pub fn Ledger.set_standing(edit self, now: Hour, peer: Name, standing: Standing) {
  claim leaves_others(old self, self, now, peer)
  claim match (old self).get(month_of(now), peer) {
    none => @get(month_of(now), peer) is none
    some(earlier) => @get(month_of(now), peer) is some(later)
      and later.standing == standing
      and later.has_traffic_of(earlier)
  }

  edit statements = @months.get(month_of(now)) else return
  edit statement = statements.get(peer) else return
  statement.standing = standing
}

pub fn Ledger.forget_expired(edit self, now: Hour) {
  claim every month: YearMonth {
    every name: Name {
      if age(month, now) <= 12 { @owner(month, name) == (old self).owner(month, name) }
    }
  }

  claim every month: YearMonth {
    every peer: Name {
      if age(month, now) <= 12 {
        identical(@get(month, peer), (old self).get(month, peer))
      } else {
        @get(month, peer) is none
      }
    }
  }

  @months.retain((month, _) => not has_expired(month, now))
  @owners.retain(((month, _), _) => not has_expired(month, now))
}

fn has_expired(month: YearMonth, now: Hour) -> Bool {
  month.months_until(month_of(now)) > final_months_kept
}

// ## Renames

// The present name of the peer whose statement bears this name.
pub fn Ledger.owner(self, month: YearMonth, name: Name) -> Name {
  @owners.get((month, name)) else name
}

// No kept statement belongs to the new name, and any that bears it is a final one of the same
// peer's.
pub spec fn Ledger.is_free_for(self, now: Hour, rename: Rename) -> Bool {
  @get(month_of(now), rename.name) is none and every month: YearMonth {
    every name: Name {
      if age(month, now) <= 12 and @get(month, name) is not none {
        if name == rename.name {
          @owner(month, name) == rename.former
        } else {
          @owner(month, name) != rename.name
        }
      }
    }
  }
}

// Whether the new name finds a kept statement that isn't the renamed peer's own.
pub fn Ledger.would_merge(self, now: Hour, rename: Rename) -> Bool {
  claim result or @is_free_for(now, rename)

  @owners.any(((month, _), owner) => owner == rename.name and not has_expired(month, now))
    or @months.any((month, statements) => {
      statements.has(rename.name)
        and not has_expired(month, now)
        and (month == month_of(now) or @owner(month, rename.name) != rename.former)
    })
}

// The current month's statement takes the new name, and the final ones only change their owner.
pub fn Ledger.rename(edit self, now: Hour, rename: Rename) {
  spec before = old self
  spec current = month_of(now)

  claim every month: YearMonth {
    every name: Name {
      if month != current or (name != rename.former and name != rename.name) {
        identical(@get(month, name), before.get(month, name))
      }
    }
  }

  claim identical(
    @get(current, rename.name),
    before.get(current, rename.former) else before.get(current, rename.name),
  )
  claim rename.former == rename.name or @get(current, rename.former) is none
  claim every month: YearMonth {
    every name: Name {
      if month != current and @get(month, name) is not none {
        @owner(month, name)
          == if before.owner(month, name) == rename.former {
            rename.name
          } else {
            before.owner(month, name)
          }
      }
    }
  }

  claim if before.is_balanced() { @is_balanced() }

  for _, edit owner in @owners {
    if owner == rename.former { owner = rename.name }
  }

  spec passed_on = @owners
  prove every key: (YearMonth, Name) {
    passed_on.get(key)
      == if before.owners.get(key) == rename.former { rename.name } else { before.owners.get(key) }
  }

  for month, statements in @months {
    invariant every done: YearMonth {
      every name: Name {
        @owners.get((done, name))
          == if name == rename.former
              and done != current
              and not _rest.has(done)
              and before.get(done, name) is not none {
                passed_on.get((done, name)) else rename.name
              } else {
                passed_on.get((done, name))
              }
      }
    }

    if month != month_of(now) and statements.has(rename.former) {
      _ = @owners.get_or_insert((month, rename.former), rename.name)
    }
  }

  edit statements = @months.get(month_of(now)) else return
  statements[rename.name] = statements.swap_remove(rename.former) else return
}

// The name on the statement that a query for this peer finds. One that bears the very name comes
// first, so that no rename changes the reply for a final one.
fn Ledger.name_in(self, month: YearMonth, peer: Name) -> Name {
  claim if @get(month, peer) is not none { result == peer }
  claim result == peer or @owner(month, result) == peer
  claim every name: Name {
    if @get(month, peer) is none and @owner(month, name) == peer { @owner(month, result) == peer }
  }

  if @months.get(month) is some(statements) and statements.has(peer) { return peer }
  for (its_month, name), owner in @owners {
    if its_month == month and owner == peer { return name }
  }

  peer
}

// ## Reports

// With no `peer`, it asks for every peer's statement in brief.
pub data StatementQuery { month: YearMonth, peer: Name? = none }

pub data Statements is Json { month: YearMonth, final: Bool, peers: List<PeerStatement> }

// Returns none for a month that isn't kept, or a peer that has no statement in it.
pub fn Ledger.report(self, now: Hour, query: StatementQuery) -> Statements? {
  claim (result is not none)
    == (0 <= age(query.month, now) <= 12
      and if query.peer is some(peer) {
        @get(query.month, @name_in(query.month, peer)) is not none
      } else {
        true
      })

  claim if result is some(shown) {
    shown.month == query.month and shown.final == (age(query.month, now) > 0)
  }

  claim if result is some(shown) and query.peer is some(peer) {
    shown.peers.size == 1
      and shown.peers[0].summary.value.name == @name_in(query.month, peer)
      and if @is_balanced() { shown.peers[0].adds_up() } else { true }
  }

  claim if result is some(shown) {
    every peer in shown.peers { @backs(query.month, peer) }
  }

  if not (0 <= query.month.months_until(month_of(now)) <= final_months_kept) { return none }

  peers: List<PeerStatement> = match query.peer {
    some(peer) => {
      name = @name_in(query.month, peer)
      [(try (try @months.get(query.month)).get(name)).in_full(name)]
    }
    none => @briefs(query.month)
  }

  Statements { month: query.month, final: query.month < month_of(now), peers }
}

// What's shown is from that peer's own statement for the month.
spec fn Ledger.backs(self, month: YearMonth, shown: PeerStatement) -> Bool {
  @get(month, shown.summary.value.name) is some(found)
    and found.is_summed_up_by(shown.summary.value)
}

fn Ledger.briefs(self, month: YearMonth) -> List<PeerStatement> {
  claim every peer in result { @backs(month, peer) }

  statements = @months.get(month) else return []
  var peers = statements.map((name, statement) => statement.in_brief(name))
  peers.sort_by(peer => peer.summary.value.name[..])
  peers
}
