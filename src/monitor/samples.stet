// Records a sample.
part of monitor

pub data Sample { interface: Interface, reading: Reading }

pub data Recorded { peer: Name, step: Step }

// A router may number its interfaces afresh without end, so only this many are remembered just for
// having sent a sample.
const max_unlisted = 10 * roster.max_interfaces

// Returns none if the sample's interface isn't in the roster.
pub fn Monitor.record(edit self, sample: Sample, arrived: Moment) -> Recorded? {
  spec before = old self

  // The sample is compared with the newest one from its own interface.
  claim match before.links.get(sample.interface) {
    none => result is none
    some(link) => result is some(recorded)
      and recorded.peer == link.peer
      and counters.follows_rule(link.meter, sample.reading, recorded.step)
  }

  // Listed or not, no sample that has been seen can be taken for a new one later.
  claim if before.has_room_for(sample.interface) {
    @meter(sample.interface).has_passed(sample.reading)
  }

  claim every interface: Interface {
    @newest(interface)
      == if interface == sample.interface
          and before.has_room_for(interface)
          and not before.meter(interface).has_passed(sample.reading) {
            sample.reading
          } else {
            before.newest(interface)
          }
  }

  claim @unlisted.size <= max(before.unlisted.size, 100_000)

  // An unlisted sample is only remembered, a duplicate or older one leaves no trace, and any other
  // is when its interface was last heard.
  claim match result {
    none => self == Monitor { ..before, unlisted: @unlisted }
    some(recorded) if recorded.step is :stale => self == before
    some(recorded) => @links.get(sample.interface) is some(link)
      and link.peer == recorded.peer
      and link.last_heard == arrived
      and not link.meter.is_interrupted
  }

  claim every other: Interface {
    other == sample.interface or @links.get(other) == before.links.get(other)
  }

  // Its delta goes to that peer, in the current hour, and nothing else is added anywhere.
  claim every name: Name {
    every hour: Int {
      every measure: Measure {
        @counted_since(name, hour, measure)
          == before.counted_since(name, hour, measure)
            + if @hour > hour { added(result, name, measure) } else { 0 }
      }
    }
  }

  // A counted sample goes in that peer's statement too, and no other sample is in any.
  claim if result is some(recorded) and recorded.step.delta() is not none {
    @peers.get(recorded.peer) is some(peer)
      and ledger.was_entered(
        before.ledger,
        @ledger,
        @hour,
        recorded.peer,
        peer.standing(),
        sample.interface,
        recorded.step,
      )
  } else {
    identical(@ledger, before.ledger)
  }

  claim has_stated(before, self, [result])
  claim if before.ledger.is_balanced() { @ledger.is_balanced() }

  // Only an evaluation can change a flag.
  claim @hour == before.hour and @roster == before.roster and @outbox == before.outbox
  claim every name: Name { @peers.get(name)?.streak == before.peers.get(name)?.streak }

  edit link = @links.get(sample.interface) else {
    if @unlisted.has(sample.interface) or @unlisted.size < max_unlisted {
      _ = @unlisted.get_or_insert(sample.interface, Meter.new()).read(sample.reading)
    }

    return none
  }

  step = link.meter.read(sample.reading)
  if step is not :stale { link.last_heard = arrived }
  if step.delta() is some(delta) {
    edit peer = @peers.get(link.peer) else panic("a link's peer is in the roster")
    peer.window.add(@hour, delta)
    @ledger.add(@hour, link.peer, peer.standing(), sample.interface, step)
  }

  Recorded { peer: link.peer, step }
}

// ## Terms for the claims

pub spec fn Monitor.peer_of(self, interface: Interface) -> Name? { @links.get(interface)?.peer }

spec fn Monitor.has_room_for(self, interface: Interface) -> Bool {
  @links.has(interface) or @unlisted.has(interface) or @unlisted.size < 100_000
}
