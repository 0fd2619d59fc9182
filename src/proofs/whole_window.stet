// Proves the rule for breaches over a peer's whole history. The server doesn't call any of this.
part of breach

pub type Event = evaluated(Evaluation) | limit_changed(Limit)

spec fn was_over(evaluation: Evaluation, limit: Limit) -> Bool {
  is_lopsided(evaluation.total.inbound.value(), evaluation.total.outbound.value(), limit)
}

// How many evaluations that weren't blind have been made since the last that was within the limit.
spec fn count_since_within(evaluations: [Evaluation], limit: Limit) -> Int {
  claim result >= 0

  last = evaluations.last() else return 0
  if not was_over(last, limit) { return 0 }
  count_since_within(evaluations[..evaluations.size - 1], limit) + if last.is_blind { 0 } else { 1 }
}

// A lower limit never has a lower count.
proof fn lower_counts_no_less(evaluations: [Evaluation], lower: Limit, higher: Limit) {
  require lower <= higher
  claim count_since_within(evaluations, lower) >= count_since_within(evaluations, higher)

  if evaluations.size > 0 {
    lower_counts_no_less(evaluations[..evaluations.size - 1], lower, higher)
  }
}

// However its limit has changed, a peer is flagged exactly when that count is 721 or more for the
// limit that it has now. The count that it shows is exact up to there, and is never too high.
pub fn is_judged_by_latest_limit(first_limit: Limit, events: [Event]) -> ProofOnly<Bool> {
  claim result

  var streak = Streak.new(first_limit), limit = first_limit, evaluations = List<Evaluation>()
  for event in events {
    invariant streak.limit == limit and streak.length <= count_since_within(evaluations, limit)
    invariant every other: Limit {
      streak.count_under(other) == min(count_since_within(evaluations, other), 721)
    }

    match event {
      :evaluated(evaluation) => {
        streak.evaluate(evaluation)
        evaluations.push(evaluation)
      }
      :limit_changed(next) => {
        proof lower_counts_no_less(evaluations, min(next, limit), limit)
        streak.set_limit(next)
        limit = next
      }
    }
  }

  spec count = count_since_within(evaluations, limit)
  proof_only(streak.is_breach() == (count >= 721) and min(count, 721) <= streak.length <= count)
}
