// Returns what's still to verify after each event, under a `clear_after` of 30.
fn follow(events: [Event]) -> List<Int> {
  var left: Count = 0, seen = List<Int>()
  for event in events {
    left = still_to_verify(30, left, event)
    seen.push(left)
  }

  seen
}

fn clean(verified: Count) -> Event { :batch_passed(verified, 0) }

test "a batch that passes starts no watch, even with a failure" {
  expect follow([clean(3), :batch_passed(5, 1)]) == [0, 0]
}

test "clean batches end a watch at zero or below, and earn nothing toward the next" {
  expect follow([:batch_rejected, clean(18), clean(11), clean(1)]) == [30, 12, 1, 0]
  expect follow([:watch_started, clean(5000), clean(20), :batch_rejected]) == [30, 0, 0, 30]
}

test "a failure, a rejection or a manager puts the number back" {
  setback = each(Event.batch_passed(4999, 1), Event.batch_rejected, Event.watch_started)
  expect follow([:batch_rejected, clean(29), setback, clean(29)]) == [30, 1, 30, 1]
}
