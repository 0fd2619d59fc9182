// What the log has yet to be told. It's saved with the state, because a command can take effect
// without its caller ever getting an answer, as when a sync fails or the server stops.
import bytes { Bytes }
import ./monitor { BreachChange, Recorded, Sample }
import ./roster { Rename }

// A sample that was a baseline, or showed a wrap or a reset.
pub data Notable { sample: Sample, recorded: Recorded }

// What a new roster, a new hour or a batch of samples did that's worth logging.
pub data Activity { changes: List<BreachChange> = [], samples: List<Notable> = [] }

// What came of a roster's former names.
pub data Renaming {
  made: List<Rename>,
  unmatched: List<Rename>,  // Neither name was known, so the former one may be mistyped.
}

pub type News = activity(Activity) | renaming(Renaming)

fn News.is_empty(self) -> Bool {
  // The claim on `add` lets off whatever this calls empty.
  claim result
    == (self == :activity(Activity {}) or self == :renaming(Renaming { made: [], unmatched: [] }))

  match self {
    :activity(activity) => activity.changes.is_empty() and activity.samples.is_empty()
    :renaming(renaming) => renaming.made.is_empty() and renaming.unmatched.is_empty()
  }
}

// Later entries have higher numbers.
pub data Entry { number: Int, news: News }

pub type Outbox { pub readonly entries: List<Entry> = [], next_number: Int = 0 }

pub Outbox is Bytes { is_saved = true }

pub fn Outbox.new() -> Outbox { Outbox {} }

pub fn Outbox.add(edit self, take news: News) {
  claim @changes_since(old self) == changes_in(news)
  claim news.is_empty() or @entries.last()?.news == news
  claim every entry in old @entries { @entries.has(entry) }

  if news.is_empty() { return }
  @entries.push(Entry { number: @next_number, news })
  @next_number += 1
}

pub fn Outbox.forget_before(edit self, number: Int) {
  claim @entries.size <= old @entries.size
  claim every entry in old @entries { entry.number < number or @entries.has(entry) }

  @entries.retain(entry => entry.number >= number)
}

// ## Entries that earlier builds saved

pub Entry is Bytes {
  version = 2

  fn upgrade(take old: EntryV1) -> Entry {
    news: News = if old.renames.is_empty() and old.unmatched.is_empty() {
      :activity(Activity { changes: old.changes, samples: old.samples })
    } else {
      :renaming(Renaming { made: old.renames, unmatched: old.unmatched })
    }

    Entry { number: old.number, news }
  }
}

// It has either `renames` and `unmatched`, or `changes` and `samples`, and never both pairs.
data EntryV1 {
  number: Int,
  renames: List<Rename> = [],
  unmatched: List<Rename> = [],
  changes: List<BreachChange>,
  samples: List<Notable>,
}

pub EntryV1 is Bytes

// ## Terms for the claims

spec fn changes_in(news: News) -> List<BreachChange> {
  if news is :activity(activity) { activity.changes } else { [] }
}

// The changes of flag in all of the entries that have been added since `before`.
pub spec fn Outbox.changes_since(self, before: Outbox) -> List<BreachChange> {
  @entries[min(before.entries.size, @entries.size)..].flat_map(entry => changes_in(entry.news))
}
