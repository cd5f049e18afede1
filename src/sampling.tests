fn step(
  size: Count,
  sampled: Count,
  verified: Count,
  failed: Count,
  plan: Plan = Plan {},
  unreachable: Count = 0,
) -> Step {
  plan.next_step(Tally { size, sampled, verified, failed, unreachable })
}

test "the first sample is a tenth, rounded up, and at least three" {
  for (size, expected) in [(1, 1), (2, 2), (3, 3), (30, 3), (31, 4), (100, 10), (5000, 500)] {
    expect step(size, sampled: 0, verified: 0, failed: 0) == :draw(expected)
  }
}

test "a clean sample passes once it's all checked" {
  expect step(40, sampled: 4, verified: 3, failed: 0) == :wait
  expect step(40, sampled: 4, verified: 4, failed: 0) == :pass
}

test "one failure widens the sample, and a second rejects the batch" {
  expect step(40, sampled: 4, verified: 0, failed: 1) == :draw(4)
  expect step(40, sampled: 8, verified: 6, failed: 1) == :wait
  expect step(40, sampled: 8, verified: 7, failed: 1) == :pass
  expect step(40, sampled: 8, verified: 0, failed: 2) == :reject
}

test "a lenient plan widens again, as far as the batch goes" {
  plan = Plan { reject_at: 5 }
  expect step(10, sampled: 6, verified: 0, failed: 2, plan) == :draw(3)
  expect step(10, sampled: 9, verified: 0, failed: 3, plan) == :draw(1)
  expect step(10, sampled: 10, verified: 6, failed: 4, plan) == :pass
}

test "a batch that has wholly failed is rejected, even below the limit" {
  expect step(1, sampled: 1, verified: 0, failed: 1) == :reject
}

test "an unreachable household is replaced by one more, and isn't a failure" {
  strict = Plan { reject_at: 1 }
  expect step(40, sampled: 4, verified: 3, failed: 0, strict, unreachable: 1) == :draw(1)
  expect step(40, sampled: 5, verified: 3, failed: 0, strict, unreachable: 1) == :wait
  expect step(40, sampled: 5, verified: 4, failed: 0, strict, unreachable: 1) == :pass
  expect step(3, sampled: 3, verified: 2, failed: 0, strict, unreachable: 1) == :pass
}

test "as many unreachable households as the first sample draw the whole batch" {
  expect step(40, sampled: 6, verified: 0, failed: 0, unreachable: 3) == :draw(1)
  expect step(40, sampled: 7, verified: 3, failed: 0, unreachable: 4) == :draw(33)

  // It's still the first sample that counts once a failure has widened it.
  expect step(40, sampled: 11, verified: 0, failed: 1, unreachable: 4) == :draw(29)
}

test "a batch with nothing left to verify is rejected" {
  expect step(1, sampled: 1, verified: 0, failed: 0, unreachable: 1) == :reject
  expect step(40, sampled: 40, verified: 0, failed: 1, unreachable: 38) == :wait
  expect step(40, sampled: 40, verified: 0, failed: 1, unreachable: 39) == :reject
  expect step(40, sampled: 40, verified: 1, failed: 1, unreachable: 38) == :pass
}

test "a draw has no repeats, and only candidates" (size: u8, count: u8) {
  candidates = List.filled_by(Int(size) + count, at => at * 7)
  drawn = draw(candidates, count)
  expect drawn.size == count and Set.of(drawn).size == count
  expect drawn.all(id => candidates.has(id))
}

// Each count is 2000 on average, give or take 37, so the bounds are eight deviations out.
test "every interview is as likely to be drawn" {
  var times = List.filled(6, 0)
  for _ in 0..6000 {
    for at in draw([0, 1, 2, 3, 4, 5], 2) { times[at] += 1 }
  }

  expect times.all(count => 1700 < count < 2300)
}
