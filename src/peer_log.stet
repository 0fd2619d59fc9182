// The log's lines about peers: first samples, wraps, resets, renames and breach changes.
import logging
import ./monitor { BreachChange, Sample }
import ./outbox { Activity, Entry, Notable, Renaming }
import ./roster { Interface, Name, Rename }

pub type Fields = List<(LogLine, LogLine)>

pub fn interface_fields(interface: Interface) -> Fields {
  [("router", "{interface.router}"), ("index", "{interface.index}")]
}

pub fn sample_fields(sample: Sample, peer: Name) -> Fields {
  var fields: Fields = [("peer", "{peer}")]
  fields.append(interface_fields(sample.interface))
  fields.push(("epoch", "{sample.reading.epoch}"))
  fields
}

fn rename_fields(rename: Rename) -> Fields {
  [("peer", "{rename.name}"), ("formerly", "{rename.former}")]
}

// A rename's line comes after those that were held up under the former name.
pub fn write(take entries: List<Entry>) {
  var gathered = Activity {}
  for entry in take entries {
    match take entry.news {
      :activity(activity) => {
        gathered.changes.append(activity.changes)
        gathered.samples.append(activity.samples)
      }
      :renaming(renaming) => {
        write_activity(gathered)
        gathered = Activity {}
        write_renaming(renaming)
      }
    }
  }

  write_activity(gathered)
}

fn write_renaming(renaming: Renaming) {
  for rename in renaming.made { logging.info("peer renamed", rename_fields(rename)) }
  for rename in renaming.unmatched { logging.warn("neither name is known", rename_fields(rename)) }
}

fn write_activity(activity: Activity) {
  for change in net_changes(activity.changes) {
    if change.is_breach {
      logging.warn("breach began", [("peer", "{change.peer}")])
    } else {
      logging.info("breach ended", [("peer", "{change.peer}")])
    }
  }

  for notable in activity.samples { log_sample(notable) }
}

// Leaves out each change that a later one undid. A start takes up the roster before the hour, and
// in between, a peer may have a flag that expired long ago.
fn net_changes(changes: [BreachChange]) -> List<BreachChange> {
  var net = List<BreachChange>()
  for change in changes {
    match net.find(BreachChange { ..change, is_breach: not change.is_breach }) {
      some(undone) => _ = net.remove(undone)
      none => net.push(change)
    }
  }

  net
}

fn log_sample(notable: Notable) {
  fields = sample_fields(notable.sample, notable.recorded.peer)
  match notable.recorded.step {
    :baseline => logging.info("first sample", fields)
    :stale => panic("a stale sample isn't notable")
    :reset(_) => logging.info("counters reset", fields)
    :counted(delta, inbound_wrapped, outbound_wrapped) => {
      if inbound_wrapped { log_wrap(fields, "in", delta.inbound) }
      if outbound_wrapped { log_wrap(fields, "out", delta.outbound) }
    }
  }
}

fn log_wrap(take fields: Fields, direction: LogLine, bytes: u64) {
  fields.append([("direction", direction), ("bytes", "{bytes}")])
  logging.info("counter wrapped", fields)
}
