// The rules of watching an interviewer: when a watch starts, and how trust is earned back. All that
// they need to remember is how many interviews are still to verify, which is 0 if there's no watch.
import ./sampling { ClearAfter, Count }

// What can happen to an interviewer. A check of an undecided batch isn't one of these.
pub type Event = watch_started | batch_rejected | batch_passed(verified: Count, failed: Count)

// Returns how many interviews are still to verify after the event.
pub fn still_to_verify(clear_after: ClearAfter, before: Count, event: Event) -> Count {
  // A rejection always has its interviewer watched, and a batch that passes starts no watch.
  claim if event is :watch_started | :batch_rejected { result == clear_after }
  claim if event is :batch_passed(_, _) and before == 0 { result == 0 }

  // Only a batch that passes with no failure brings a watch nearer to its end.
  claim if before > 0 and event is :batch_passed(verified, failed) {
    result == if failed > 0 { clear_after } else { max(before - verified, 0) }
  }

  match event {
    :watch_started | :batch_rejected => clear_after
    :batch_passed(_, _) if before == 0 => 0
    :batch_passed(_, failed) if failed > 0 => clear_after
    :batch_passed(verified, _) => max(before - verified, 0)
  }
}

// What's still to verify after all that has happened to an interviewer, in order.
spec fn left_after(clear_after: ClearAfter, history: [Event]) -> Count {
  latest = history.last() else return 0
  still_to_verify(clear_after, left_after(clear_after, history[..history.size - 1]), latest)
}

// How many interviews have been verified in the unbroken run of clean passes that ends the history.
spec fn clean_run(history: [Event]) -> Int {
  latest = history.last() else return 0
  match latest {
    :batch_passed(verified, failed) if failed == 0 =>
      clean_run(history[..history.size - 1]) + verified
    else => 0
  }
}

// Whatever has happened, a watch ends exactly when `clear_after` interviews have been verified, in
// batches that passed with no failure since it last started or its number went back.
pub proof fn trust_is_earned(clear_after: ClearAfter, history: [Event]) {
  require history.size > 0 and left_after(clear_after, history[..history.size - 1]) > 0

  claim (left_after(clear_after, history) == 0) == (clean_run(history) >= clear_after)

  watch_counts_the_run(clear_after, history[..history.size - 1])
}

proof fn watch_counts_the_run(clear_after: ClearAfter, history: [Event]) {
  claim if left_after(clear_after, history) > 0 {
    left_after(clear_after, history) == clear_after - clean_run(history)
  }

  if history.size > 0 {
    watch_counts_the_run(clear_after, history[..history.size - 1])
  }
}
