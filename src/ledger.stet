// Every peer's statements, for the current month and the twelve before it.
import bytes { Bytes }
import json { Json }
import time { YearMonth }
import ./calendar { month_of }
import ./counters { Step }
import ./roster { Interface, Name }
import ./statement { PeerStatement, Standing, Statement }
import ./window { Hour }

const final_months_kept = 12

// It has no clock of its own. Each method is given the windows' hour, which never goes back, and
// only writes in that hour's month.
pub type Ledger { months: Map<YearMonth, Map<Name, Statement>> = Map() }

pub Ledger is Bytes

pub fn Ledger.new() -> Ledger { Ledger {} }

// Takes in a sample that was counted for this peer.
pub fn Ledger.add(
  edit self,
  now: Hour,
  peer: Name,
  standing: Standing,
  interface: Interface,
  step: Step,
) {
  edit statements = @months.get_or_insert(month_of(now), Map())
  edit statement = statements.get_or_insert(peer, Statement.new(standing))
  statement.standing = standing
  statement.add(now, interface, step)
}

// Does nothing for a peer that has no statement yet this month.
pub fn Ledger.set_standing(edit self, now: Hour, peer: Name, standing: Standing) {
  edit statements = @months.get(month_of(now)) else return
  edit statement = statements.get(peer) else return
  statement.standing = standing
}

fn is_kept(month: YearMonth, now: Hour) -> Bool {
  0 <= month.months_until(month_of(now)) <= final_months_kept
}

pub fn Ledger.forget_expired(edit self, now: Hour) {
  @months.retain((month, _) => is_kept(month, now))
}

// ## Reports

// With no `peer`, it asks for every peer's statement in brief.
pub data StatementQuery { month: YearMonth, peer: Name? = none }

pub data Statements is Json { month: YearMonth, final: Bool, peers: List<PeerStatement> }

// Returns none for a month that isn't kept, or a peer that has no statement in it.
pub fn Ledger.report(self, now: Hour, query: StatementQuery) -> Statements? {
  if not is_kept(query.month, now) { return none }

  peers: List<PeerStatement> = match query.peer {
    some(name) => [(try (try @months.get(query.month)).get(name)).in_full(name)]
    none => @briefs(query.month)
  }

  Statements { month: query.month, final: query.month < month_of(now), peers }
}

fn Ledger.briefs(self, month: YearMonth) -> List<PeerStatement> {
  statements = @months.get(month) else return []
  var peers = statements.map((name, statement) => statement.in_brief(name))
  peers.sort_by(peer => peer.summary.value.name[..])
  peers
}
