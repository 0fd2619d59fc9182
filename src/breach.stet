// Decides when a peer has been over its limit for long enough to be flagged.
part proofs/whole_window

import bytes { Bytes }
import ./roster { Limit }
import ./traffic { is_lopsided, Traffic }
import ./window { window_hours }

// It's blind if no sample was counted for the peer in the hour that had just ended.
pub data Evaluation { total: Traffic, is_blind: Bool }

// `length` is how many evaluations that weren't blind have been made since the last one, blind or
// not, that was within `limit`.
pub type Streak { pub readonly limit: Limit, pub readonly length: Size = 0 }

pub Streak is Bytes

pub fn Streak.new(limit: Limit) -> Streak { Streak { limit } }

// Evaluations are at least an hour apart, so it takes 721 to span thirty days. That's also one more
// than any single hour's traffic is part of.
pub fn Streak.is_breach(self) -> Bool { @length > window_hours }

// What one evaluation does to a count.
pub spec fn next_count(count: Int, was_over: Bool, is_blind: Bool) -> Int {
  if not was_over { 0 } else if is_blind { count } else { count + 1 }
}

pub fn Streak.evaluate(edit self, evaluation: Evaluation) {
  if not evaluation.total.exceeds(@limit) {
    @length = 0
  } else if not evaluation.is_blind {
    @length += 1
  }
}

// Whatever exceeded a limit also exceeded a lower one, but maybe not a higher one.
pub fn Streak.set_limit(edit self, limit: Limit) {
  if limit > @limit { @length = 0 }
  @limit = limit
}
