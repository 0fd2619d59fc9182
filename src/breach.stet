// Decides when a peer has been over its limit for long enough to be flagged.
part proofs/whole_window

import bytes { Bytes }
import ./roster { Limit, Ratio }
import ./traffic { is_lopsided, Traffic }
import ./window { window_hours }

// Evaluations are at least an hour apart, so it takes 721 to span thirty days. That's also one more
// than any single hour's traffic is part of.
const breach_length = window_hours + 1

// It's blind if no sample was counted for the peer in the hour that had just ended.
pub data Evaluation { total: Traffic, is_blind: Bool }

// `length` is how many evaluations that weren't blind have been made since the last one, blind or
// not, that was within `limit`. A change of limit can only bring back 721 of them.
pub type Streak {
  pub readonly limit: Limit,
  pub readonly length: Size = 0,
  // An item for each of the latest evaluations that weren't blind, oldest first. It's the highest
  // limit that was exceeded by that evaluation, and by each blind one before the next item.
  exceeded: List<Ratio> = [],
}
  claim @exceeded.size <= 721
  claim @exceeded.is_empty() or min(@length, 721) == run_over(@exceeded, @limit)

pub Streak is Bytes

// How many of the last items in a row exceeded this limit.
fn run_over(exceeded: [Ratio], limit: Limit) -> Size {
  match exceeded.find_last_where(highest => highest < limit) {
    some(within) => exceeded.size - 1 - within
    none => exceeded.size
  }
}

// The count, up to 721, that the peer would have under this limit.
pub spec fn Streak.count_under(self, limit: Limit) -> Int {
  if not @exceeded.is_empty() { return run_over(@exceeded, limit) }
  if limit <= @limit { min(@length, 721) } else { 0 }
}

// An earlier build saved the count alone. All that's known of the evaluations in it is that they
// exceeded the saved limit.
fn Streak.fill_in_saved_count(edit self) {
  claim @limit == old @limit and @length == old @length
  claim every limit: Limit { run_over(@exceeded, limit) == (old self).count_under(limit) }

  if @exceeded.is_empty() {
    @exceeded = List.filled(min(@length, breach_length), Ratio(@limit))
  }
}

pub fn Streak.new(limit: Limit) -> Streak { Streak { limit } }

pub fn Streak.is_breach(self) -> Bool { @length >= breach_length }

// What one evaluation does to a count.
spec fn next_count(count: Int, was_over: Bool, is_blind: Bool) -> Int {
  if not was_over { 0 } else if is_blind { count } else { count + 1 }
}

// These totals were judged once, by the peer's limit and by any other that it may be given.
pub spec fn was_evaluated(
  before: Streak,
  after: Streak,
  inbound: Int,
  outbound: Int,
  is_blind: Bool,
) -> Bool {
  after.limit == before.limit
    and after.length
      == next_count(before.length, is_lopsided(inbound, outbound, before.limit), is_blind)
    and every limit: Limit {
      after.count_under(limit) == min(
        next_count(before.count_under(limit), is_lopsided(inbound, outbound, limit), is_blind),
        721,
      )
    }
}

pub fn Streak.evaluate(edit self, evaluation: Evaluation) {
  spec total = evaluation.total

  claim was_evaluated(
    old self,
    self,
    total.inbound.value(),
    total.outbound.value(),
    evaluation.is_blind,
  )

  @fill_in_saved_count()
  highest = evaluation.total.highest_limit_exceeded()
  if not evaluation.is_blind {
    if @exceeded.size == breach_length { _ = @exceeded.remove(0) }
    @exceeded.push(highest)
    @length += 1
  } else if not @exceeded.is_empty() {
    last = @exceeded.size - 1
    @exceeded[last] = min(@exceeded[last], highest)
  }

  if highest < @limit { @length = 0 }
}

// The past was judged again by this limit, and none of it was forgotten. Only a higher limit can
// shorten a count.
pub spec fn was_rejudged(before: Streak, after: Streak, limit: Limit) -> Bool {
  after.limit == limit
    and every other: Limit { after.count_under(other) == before.count_under(other) }
    and after.length
      == if limit <= before.limit and before.length > 721 {
        before.length
      } else {
        before.count_under(limit)
      }
}

pub fn Streak.set_limit(edit self, limit: Limit) {
  claim was_rejudged(old self, self, limit)

  @fill_in_saved_count()
  run = run_over(@exceeded, limit)
  @length = if limit > @limit { run } else { max(@length, run) }
  @limit = limit
}
