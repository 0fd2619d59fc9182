// The operator's list of peers: each one's ratio limit, and the interfaces that face it.
import bytes { Bytes }
import json { Json }
import settings

pub const max_peers = 1_000
pub const max_interfaces = 10_000

const name_bytes = ascii_set_where(c => c is 'a'..='z' | 'A'..='Z' | '0'..='9' | '-' | '_' | '.')

pub type Name = Text
  where 1 <= it.size <= 64 and it.bytes.all(byte => name_bytes.has(byte)),
    "must be 1 to 64 letters, digits, hyphens, underscores or dots"

// How many times as much as the other one direction may carry.
pub type Ratio = Decimal(2)
pub type Limit = Ratio where it >= 1

pub data Interface { router: u32, index: u32 }
pub data Agreement { name: Name, formerly: Name? = none, limit: Limit, interfaces: List<Interface> }
pub data Roster is Json, Bytes { peers: List<Agreement> }

pub data Rename { former: Name, name: Name }

// Each `formerly`, whether or not there's still a peer of that name.
pub fn Roster.renames(self) -> List<Rename> {
  claim every rename: Rename {
    result.has(rename)
      == @peers.any(peer => peer.name == rename.name and peer.formerly == rename.former)
  }

  @peers.filter_map(peer => Rename { former: try peer.formerly, name: peer.name })
}

pub spec fn Roster.lists(self, name: Name) -> Bool { @peers.any(peer => peer.name == name) }

pub spec fn Roster.gives(self, interface: Interface, name: Name) -> Bool {
  @peers.any(peer => peer.name == name and peer.interfaces.has(interface))
}

pub spec fn has_unique_names(peers: [Agreement]) -> Bool {
  every later in 0..peers.size {
    every earlier in 0..later { peers[earlier].name != peers[later].name }
  }
}

spec fn shares_no_interface(peers: [Agreement]) -> Bool {
  every later in 0..peers.size {
    every earlier in 0..later {
      every interface in peers[earlier].interfaces { not peers[later].interfaces.has(interface) }
    }
  }
}

// No former name is listed, and each goes with just one new name.
pub spec fn Roster.has_clear_renames(self) -> Bool {
  every rename in @renames() {
    not @lists(rename.former) and every other in @renames() {
      (other.former == rename.former) == (other.name == rename.name)
    }
  }
}

// Returns what's wrong with the roster as a whole, if anything is.
fn Roster.problem(self) -> LogLine? {
  claim if result is none { has_unique_names(@peers) and shares_no_interface(@peers) }
  claim if result is none { @has_clear_renames() }

  if @peers.size > max_peers { return "there are over {max_peers} peers" }

  var names = Set<Name>(), interfaces = Set<Interface>()
  for at, peer in @peers {
    invariant every done in @peers[..at] {
      names.has(done.name) and every interface in done.interfaces { interfaces.has(interface) }
    }

    invariant has_unique_names(@peers[..at]) and shares_no_interface(@peers[..at])

    if not names.add(peer.name) { return "the peer {peer.name} is listed twice" }
    spec taken = interfaces
    for position, interface in peer.interfaces {
      invariant every each in taken { interfaces.has(each) }
      invariant every each in peer.interfaces[..position] {
        interfaces.has(each) and not taken.has(each)
      }

      if not interfaces.add(interface) {
        return "interface {interface.index} of router {interface.router} is listed twice"
      }
    }
  }

  if interfaces.size > max_interfaces { return "there are over {max_interfaces} interfaces" }
  @problem_with_former_names(names)
}

fn Roster.problem_with_former_names(self, listed: Set<Name>) -> LogLine? {
  claim if result is none {
    every rename in @renames() {
      not listed.has(rename.former) and every other in @renames() {
        if other.former == rename.former { other == rename }
      }
    }
  }

  renames = @renames()
  var former_names = Set<Name>()
  for at, rename in renames {
    invariant every done in renames[..at] {
      former_names.has(done.former)
        and not listed.has(done.former)
        and every other in renames[..at] {
          if other.former == done.former { other == done }
        }
    }

    if listed.has(rename.former) {
      return "the peer {rename.name} is formerly {rename.former}, which is still listed"
    }

    if not former_names.add(rename.former) { return "two peers are formerly {rename.former}" }
  }

  none
}

pub fn load(file: Path) -> Roster {
  claim if succeeds {
    has_unique_names(result.peers)
      and shares_no_interface(result.peers)
      and result.has_clear_renames()
  }

  roster = settings.json_file<Roster>(file)
  if roster.problem() is some(problem) { fail settings.invalid("--peers", problem) }
  roster
}
