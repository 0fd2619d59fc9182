// The operator's list of peers: each one's ratio limit, and the interfaces that face it.
import bytes { Bytes }
import json { Json }
import settings

pub const max_peers = 1_000
pub const max_interfaces = 10_000

const name_bytes = ascii_set_where(c => c is 'a'..='z' | 'A'..='Z' | '0'..='9' | '-' | '_' | '.')

pub type Name = Text
  where 1 <= it.size <= 64 and it.bytes.all(byte => name_bytes.has(byte)),
    "must be 1 to 64 letters, digits, hyphens, underscores or dots"

// How many times as much as the other one direction may carry.
pub type Ratio = Decimal(2)
pub type Limit = Ratio where it >= 1

pub data Interface { router: u32, index: u32 }
pub data Agreement { name: Name, limit: Limit, interfaces: List<Interface> }
pub data Roster is Json, Bytes { peers: List<Agreement> }

// Returns what's wrong with the roster as a whole, if anything is.
fn Roster.problem(self) -> LogLine? {
  if @peers.size > max_peers { return "there are over {max_peers} peers" }

  var names = Set<Name>(), interfaces = Set<Interface>()
  for peer in @peers {
    if not names.add(peer.name) { return "the peer {peer.name} is listed twice" }
    for interface in peer.interfaces {
      if not interfaces.add(interface) {
        return "interface {interface.index} of router {interface.router} is listed twice"
      }
    }
  }

  if interfaces.size > max_interfaces { return "there are over {max_interfaces} interfaces" }
  none
}

pub fn load(file: Path) -> Roster {
  roster = settings.json_file<Roster>(file)
  if roster.problem() is some(problem) { fail settings.invalid("--peers", problem) }
  roster
}
