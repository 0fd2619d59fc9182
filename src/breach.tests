import ./counters { Delta }

fn ratio_of(inbound: u64) -> Traffic { Traffic.of(Delta { inbound, outbound: 1 }) }

fn Streak.evaluate_times(edit self, count: Int, total: Traffic) {
  for _ in 0..count { @evaluate(total) }
}

test "it takes 721 evaluations in a row, and one within the limit ends it" {
  var streak = Streak.new(2)
  streak.evaluate_times(720, ratio_of(3))
  expect not streak.is_breach()
  streak.evaluate(ratio_of(3))
  expect streak.is_breach()

  streak.evaluate(ratio_of(2))
  expect not streak.is_breach()
  streak.evaluate_times(720, ratio_of(3))
  expect not streak.is_breach()
}

test "raising the limit starts the count again, and keeping or lowering it doesn't" {
  var streak = Streak.new(2)
  streak.evaluate_times(721, ratio_of(3))
  streak.set_limit(each(2, 1.5))
  expect streak.is_breach()
  streak.set_limit(2.5)
  expect streak.length == 0
}
