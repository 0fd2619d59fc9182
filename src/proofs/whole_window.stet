// Proves the rule for breaches over a peer's whole history. The server doesn't call any of this.
part of breach

pub type Event = evaluated(Traffic) | limit_changed(Limit)

spec fn were_all_over(totals: [Traffic], count: Int, limit: Limit) -> Bool {
  0 <= count <= totals.size and every index in (totals.size - count)..totals.size {
    is_lopsided(totals[index].inbound.value(), totals[index].outbound.value(), limit)
  }
}

// However its limit has changed, a peer is flagged only if the last 721 evaluations all exceeded
// the limit that it has now.
pub fn is_never_flagged_unfairly(first_limit: Limit, events: [Event]) -> ProofOnly<Bool> {
  claim result

  var streak = Streak.new(first_limit), limit = first_limit, totals = List<Traffic>()
  for event in events {
    invariant streak.limit == limit and were_all_over(totals, streak.length, limit)

    match event {
      :evaluated(total) => {
        streak.evaluate(total)
        totals.push(total)
      }
      :limit_changed(next) => {
        streak.set_limit(next)
        limit = next
      }
    }
  }

  proof_only(if streak.is_breach() { were_all_over(totals, 721, limit) })
}

// Under one limit, it's flagged exactly when they did.
pub fn is_flagged_after(limit: Limit, totals: [Traffic]) -> Bool {
  claim result == were_all_over(totals, 721, limit)

  var streak = Streak.new(limit)
  for index, total in totals {
    invariant streak.limit == limit and were_all_over(totals[..index], streak.length, limit)
    invariant not were_all_over(totals[..index], streak.length + 1, limit)

    streak.evaluate(total)
  }

  streak.is_breach()
}
