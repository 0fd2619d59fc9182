// What the log has yet to be told. It's saved with the state, because a command can take effect
// without its caller ever getting an answer, as when a sync fails or the server stops.
import bytes { Bytes }
import ./monitor { BreachChange, Recorded, Sample }
import ./roster { Rename }

// A sample that was a baseline, or showed a wrap or a reset.
pub data Notable { sample: Sample, recorded: Recorded }

// What one change to the state did that's worth logging. Later ones have higher numbers.
pub data Entry {
  number: Int,
  renames: List<Rename> = [],
  unmatched: List<Rename> = [],  // Neither name was known, so the former one may be mistyped.
  changes: List<BreachChange>,
  samples: List<Notable>,
}

pub type Outbox { pub readonly entries: List<Entry> = [], next_number: Int = 0 }

pub Outbox is Bytes

pub fn Outbox.new() -> Outbox { Outbox {} }

// The changes of flag in the one entry, if any, that has been added since `before`.
pub spec fn Outbox.changes_since(self, before: Outbox) -> List<BreachChange> {
  if @entries.size > before.entries.size { @entries[@entries.size - 1].changes } else { [] }
}

pub fn Outbox.add(edit self, take changes: List<BreachChange>, take samples: List<Notable>) {
  claim @changes_since(old self) == changes
  claim every entry in old @entries { @entries.has(entry) }

  if changes.is_empty() and samples.is_empty() { return }
  @entries.push(Entry { number: @next_number, changes, samples })
  @next_number += 1
}

pub fn Outbox.add_renames(edit self, take renames: List<Rename>, take unmatched: List<Rename>) {
  claim every entry in old @entries { @entries.has(entry) }
  claim renames.is_empty() or @entries.last()?.renames == renames
  claim unmatched.is_empty() or @entries.last()?.unmatched == unmatched

  if renames.is_empty() and unmatched.is_empty() { return }
  @entries.push(Entry { number: @next_number, renames, unmatched, changes: [], samples: [] })
  @next_number += 1
}

pub fn Outbox.forget_before(edit self, number: Int) {
  claim @entries.size <= old @entries.size
  claim every entry in old @entries { entry.number < number or @entries.has(entry) }

  @entries.retain(entry => entry.number >= number)
}
