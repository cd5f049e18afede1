// The rules of spot checking: how much of a batch is sampled, which interviews are drawn, and when
// the batch passes or is rejected.
import json { Json }
import sql { Row }

pub const max_batch_size = 5000

pub type Count = Int where 0 <= it <= max_batch_size
pub type Percent = Int where 1 <= it <= 100
pub type FailureLimit = Int where 1 <= it <= max_batch_size

// With a sample of one, a batch could pass on any number of failures and a single success.
pub type MinSample = Int where 2 <= it <= max_batch_size

pub type ClearAfter = Int where 1 <= it <= 5000

// A survey's sampling plan. A batch is rejected at its `reject_at`th failure, and a watch on an
// interviewer ends once `clear_after` of their interviews have been verified.
pub data Plan is Json, Row {
  sample_percent: Percent = 10,
  min_sample: MinSample = 3,
  reject_at: FailureLimit = 2,
  clear_after: ClearAfter = 30,
}

// How far the checking of one batch has come.
pub data Tally { size: Count, sampled: Count, verified: Count, failed: Count, unreachable: Count }
  where size >= 1 and verified + failed + unreachable <= sampled <= size

pub type Step = draw(Int) | wait | pass | reject

// The first sample is the plan's share of the batch, rounded up, and each failure adds as many
// again. Each unreachable household adds one, until there are as many as the first sample had. Then
// the whole batch is sampled, so that invented households can't escape by never answering.
fn Plan.sample_size(self, size: Count, failed: Count, unreachable: Count) -> Int {
  spec is_suspect = unreachable >= @min_sample and unreachable * 100 >= size * @sample_percent

  claim result <= size
  claim result >= min(size, @min_sample * (1 + failed) + unreachable)
  claim result == size or (result - unreachable) * 100 >= size * @sample_percent * (1 + failed)
  claim if is_suspect { result == size }

  // Checkers aren't sent to more households than the plan asks, apart from rounding.
  claim is_suspect
    or result - unreachable <= @min_sample * (1 + failed)
    or (result - unreachable) * 100 < (size * @sample_percent + 100) * (1 + failed)

  first = max((size * @sample_percent).ceil_div(100), @min_sample)
  if unreachable >= first { size } else { min(first * (1 + failed) + unreachable, size) }
}

// Says what happens to a batch next. It's asked on delivery, and again after each check.
pub fn Plan.next_step(self, tally: Tally) -> Step {
  // A batch is rejected exactly when its failures reach the plan's limit, or all of it has failed
  // or is unreachable.
  claim (result is :reject)
    == (tally.failed >= @reject_at or tally.failed + tally.unreachable == tally.size)

  // A batch passes only on a fully checked sample that's as large as the plan asks.
  claim if result is :pass {
    tally.verified + tally.failed + tally.unreachable == tally.sampled
      and tally.sampled >= min(tally.size, @min_sample)
      and tally.sampled * 100 >= tally.size * @sample_percent
  }

  // Nobody is paid for a batch with nothing verified.
  claim if result is :pass { tally.verified >= 1 }

  // Nobody is paid for unchecked work unless checkers reached as many households as the plan asks,
  // and verified more than half of the whole sample.
  claim if result is :pass and tally.sampled < tally.size {
    tally.verified + tally.failed >= @min_sample * (1 + tally.failed)
      and (tally.verified + tally.failed) * 100 >= tally.size * @sample_percent * (1 + tally.failed)
      and tally.verified * 2 > tally.sampled
  }

  // A batch never gets stuck: it waits only for an open check, and draws only what's there.
  claim if result is :wait {
    tally.verified + tally.failed + tally.unreachable < tally.sampled
  }

  claim if result is :draw(count) { 1 <= count <= tally.size - tally.sampled }

  // A draw brings the sample to exactly the plan's size, which the two proofs below start from.
  claim if result is :draw(count) {
    tally.sampled + count == @sample_size(tally.size, tally.failed, tally.unreachable)
  }

  unconfirmed = tally.failed + tally.unreachable
  if tally.failed >= @reject_at or unconfirmed == tally.size { return :reject }

  wanted = @sample_size(tally.size, tally.failed, tally.unreachable)
  if tally.sampled < wanted { return :draw(wanted - tally.sampled) }
  if tally.verified + unconfirmed < tally.sampled { :wait } else { :pass }
}

// A new failure rejects the batch or widens its sample, unless all of the batch is in it already.
pub proof fn failure_has_an_effect(plan: Plan, after: Tally) {
  require after.failed >= 1 and after.sampled < after.size
  require after.sampled == plan.sample_size(after.size, after.failed - 1, after.unreachable)

  claim plan.next_step(after) is :reject | :draw(_)
}

// If any of the batch is left, a new unreachable result draws one more. The one that makes them as
// many as the first sample draws all the rest.
pub proof fn unreachable_is_replaced(plan: Plan, after: Tally) {
  require after.unreachable >= 1 and after.sampled < after.size and after.failed < plan.reject_at
  require after.sampled == plan.sample_size(after.size, after.failed, after.unreachable - 1)

  claim plan.next_step(after)
    == if after.unreachable < plan.sample_size(after.size, 0, 0) {
      Step.draw(1)
    } else {
      Step.draw(after.size - after.sampled)
    }
}

// Picks `count` of the candidates, each as likely as any other. It uses the system's randomness and
// not a seed, so that nobody can work out the sample from what they delivered.
pub fn draw(take candidates: List<Int>, count: Int) -> List<Int> {
  require 0 <= count <= candidates.size

  // The sample is the size that was asked for, and no interview is drawn twice or from elsewhere.
  claim result.size == count
  claim every id in result {
    result.count(each => each == id) <= (old candidates).count(each => each == id)
  }

  // It rolls once for each pick, among all that are left, and the rolls alone decide the sample.
  claim Random.below.calls.size == count
  claim every at, call in Random.below.calls { call.args.n == (old candidates).size - at }
  claim result == picked(old candidates, Random.below.calls.map(call => call.result else 0))

  var pool = candidates
  for at in 0..count {
    invariant is_permutation(pool, old candidates)
    invariant Random.below.calls.size == at
    invariant pool == shuffled(old candidates, Random.below.calls.map(call => call.result else 0))

    pool.swap(at, at + Random.below(pool.size - at))
  }

  pool.truncate(count)
  pool
}

// The candidates, after each roll has swapped one of those that are left toward the front.
spec fn shuffled(candidates: [Int], rolls: [Int]) -> [Int] {
  claim result.size == candidates.size

  roll = rolls.last() else return candidates
  at = rolls.size - 1
  before = shuffled(candidates, rolls[..at])
  if 0 <= roll < before.size - at { before.swapped(at, at + roll) } else { before }
}

spec fn picked(candidates: [Int], rolls: [Int]) -> [Int] {
  shuffled(candidates, rolls).first_items(rolls.size)
}

spec fn can_be_rolled(rolls: [Int], size: Int) -> Bool {
  rolls.size <= size and every at, roll in rolls { 0 <= roll < size - at }
}

// Different rolls give different samples. There are as many ways to roll as there are samples in
// order, so each of those comes from exactly one, and is as likely as any other.
pub proof fn draw_is_fair(candidates: [Int], rolls: [Int], others: [Int]) {
  require candidates.all_distinct(id => id) and rolls.size == others.size
  require can_be_rolled(rolls, candidates.size) and can_be_rolled(others, candidates.size)

  claim if picked(candidates, rolls) == picked(candidates, others) { rolls == others }

  if rolls.size > 0 {
    at = rolls.size - 1
    draw_is_fair(candidates, rolls[..at], others[..at])
    stay_distinct(candidates, rolls[..at])
  }
}

proof fn stay_distinct(candidates: [Int], rolls: [Int]) {
  require candidates.all_distinct(id => id)

  claim shuffled(candidates, rolls).all_distinct(id => id)

  if rolls.size > 0 { stay_distinct(candidates, rolls[..rolls.size - 1]) }
}
