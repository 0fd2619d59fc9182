// Decides when a peer has been over its limit for long enough to be flagged.
part proofs/whole_window

import bytes { Bytes }
import ./roster { Limit }
import ./traffic { is_lopsided, Traffic }
import ./window { window_hours }

// `length` is how many evaluations in a row, up to the latest, have exceeded `limit`.
pub type Streak { pub readonly limit: Limit, pub readonly length: Size = 0 }

pub Streak is Bytes

pub fn Streak.new(limit: Limit) -> Streak { Streak { limit } }

// Evaluations are at least an hour apart, so it takes 721 to span thirty days. That's also one more
// than any single hour's traffic is part of.
pub fn Streak.is_breach(self) -> Bool { @length > window_hours }

pub fn Streak.evaluate(edit self, total: Traffic) {
  @length = if total.exceeds(@limit) { @length + 1 } else { 0 }
}

// Whatever exceeded a limit also exceeded a lower one, but maybe not a higher one.
pub fn Streak.set_limit(edit self, limit: Limit) {
  if limit > @limit { @length = 0 }
  @limit = limit
}
