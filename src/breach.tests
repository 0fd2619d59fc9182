import ./counters { Delta }

fn ratio_of(inbound: u64, is_blind: Bool = false) -> Evaluation {
  Evaluation { total: Traffic.of(Delta { inbound, outbound: 1 }), is_blind }
}

fn Streak.evaluate_times(edit self, count: Int, evaluation: Evaluation) {
  for _ in 0..count { @evaluate(evaluation) }
}

test "it takes 721 evaluations in a row, and one within the limit ends it" {
  var streak = Streak.new(2)
  streak.evaluate_times(720, ratio_of(3))
  expect not streak.is_breach()
  streak.evaluate(ratio_of(3))
  expect streak.is_breach()

  streak.evaluate(ratio_of(2))
  expect not streak.is_breach()
  streak.evaluate_times(720, ratio_of(3))
  expect not streak.is_breach()
}

test "a blind evaluation leaves the count and the flag alone, unless it's within the limit" {
  var streak = Streak.new(2)
  count = each(720, 721)
  streak.evaluate_times(count, ratio_of(3))
  streak.evaluate(ratio_of(3, is_blind: true))
  expect streak.length == count and streak.is_breach() == (count == 721)

  streak.evaluate(ratio_of(2, is_blind: true))
  expect streak.length == 0 and not streak.is_breach()
}

test "raising the limit brings back at most 721, and keeping or lowering it shortens no count" {
  var streak = Streak.new(2)
  streak.evaluate_times(100, ratio_of(2))
  streak.evaluate_times(800, ratio_of(3))
  streak.set_limit(each(2, 1.5))
  expect streak.length == 800
  streak.set_limit(2.99)
  expect streak.length == 721 and streak.is_breach()
  streak.set_limit(3)
  expect streak.length == 0
}

test "a month of blind evaluations pushes out none of the others" {
  var streak = Streak.new(4)
  streak.evaluate_times(721, ratio_of(3))
  streak.evaluate_times(800, ratio_of(5, is_blind: true))
  streak.set_limit(2)
  expect streak.length == 721
}

test "a count that was saved without ratios exceeds just its own limit and lower ones" {
  length = each(0, 5, 721)
  later = each(0, 3)
  var streak = Streak { limit: 2, length }
  streak.evaluate_times(later, ratio_of(3))
  streak.set_limit(2.01)
  expect streak.length == later
  streak.set_limit(each(2, 1))
  expect streak.length == min(length + later, 721)
}
