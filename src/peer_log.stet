// The log's lines about peers: first samples, wraps, resets and breach changes.
import logging
import ./monitor { Sample }
import ./outbox { Entry, Notable }
import ./roster { Interface, Name }

pub type Fields = List<(LogLine, LogLine)>

pub fn interface_fields(interface: Interface) -> Fields {
  [("router", "{interface.router}"), ("index", "{interface.index}")]
}

pub fn sample_fields(sample: Sample, peer: Name) -> Fields {
  var fields: Fields = [("peer", "{peer}")]
  fields.append(interface_fields(sample.interface))
  fields.push(("epoch", "{sample.reading.epoch}"))
  fields
}

pub fn write(entries: [Entry]) {
  for entry in entries {
    for change in entry.changes {
      if change.is_breach {
        logging.warn("breach began", [("peer", "{change.peer}")])
      } else {
        logging.info("breach ended", [("peer", "{change.peer}")])
      }
    }

    for notable in entry.samples { log_sample(notable) }
  }
}

fn log_sample(notable: Notable) {
  fields = sample_fields(notable.sample, notable.recorded.peer)
  match notable.recorded.step {
    :baseline => logging.info("first sample", fields)
    :stale => panic("a stale sample isn't notable")
    :reset(_) => logging.info("counters reset", fields)
    :counted(delta, inbound_wrapped, outbound_wrapped) => {
      if inbound_wrapped { log_wrap(fields, "in", delta.inbound) }
      if outbound_wrapped { log_wrap(fields, "out", delta.outbound) }
    }
  }
}

fn log_wrap(take fields: Fields, direction: LogLine, bytes: u64) {
  fields.append([("direction", direction), ("bytes", "{bytes}")])
  logging.info("counter wrapped", fields)
}
