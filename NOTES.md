# Notes

## Open questions
None.

## Rules that must always hold
1. An interview fills at most one quota place, and a quota never holds more interviews than were ordered.
2. We pay for an interview only after its batch passes, only if it fills a place, and only once.
3. A batch passes only when every interview in its sample has a result. Every failure widens the sample or rejects the batch, unless there's nothing left to draw.
4. A contractor can't see the sample before it's checked, and never sees another contractor's interviews or rate.
5. A rejected interview's place goes to the earliest eligible surplus interview, or else reopens.
6. A check's result and a batch's decision are final, so what has become payable stays payable.
7. A quota that's behind is reported before fieldwork closes.
8. An interview whose household was unreachable is never paid for.
9. An interview that wasn't checked is paid for only if checkers reached as many of its batch's households as the plan asks, and verified more than half of the whole sample, counting the unreachable in it.
10. No reply to a contractor depends on a check of an undecided batch, or on what another contractor's references are.
11. If an interviewer was watched at any time while a batch of theirs was being checked, none of that batch is paid for without being verified.
12. A watch ends only when `clear_after` interviews have been verified, in batches that passed with no failure since it last started or its number went back.
13. A watch never takes back what's payable, and never changes the sample of another contractor's batch.
14. A contractor's list of interviewers has only their own, and counts only their own work, even where another contractor uses the same code.
15. Nobody else's work makes an on-time delivery late, and a delivery that finishes arriving at or after the close is never taken.
16. A manager can always end a token, other than the first manager's, however it's being used.
17. An ended token can't give anyone access, take it away or set a rate.

## Other rules
- Each survey has its own plan. By default the first sample is 10% of the batch and at least 3, each failure widens it by as many again, and the second failure rejects the batch.
- A batch is one interviewer's part of a delivery, and is judged on its own checks, even under a watch. Failures don't add up across batches.
- An unreachable household isn't a failure, and doesn't count toward `reject_at`. One more of the batch's interviews is drawn in its stead, if any is left.
- Once a batch has as many unreachable results as its first sample had interviews, all the rest of it is drawn.
- An interview that has failed or is unreachable keeps its standing until its batch is decided, so that a contractor learns nothing early. It's then rejected, even if the batch passes.
- A batch in which every interview has failed or is unreachable is rejected, even if that's fewer failures than the plan's limit.
- When a batch is rejected, its remaining checks are withdrawn, and recording one gets 409.
- Sending a check's result again is harmless. Sending a different result gets 409.
- An interviewer is one contractor's code in one survey.
- A watch starts when one of the interviewer's batches is rejected, when a manager starts it, or when a contractor first delivers under that code while any of their interviewers in the survey is watched. It can start after fieldwork closes. A batch that passes with a failure starts none.
- All that a watched interviewer delivers is drawn. When a watch starts, so is the rest of each of their batches that's being checked. Those batches stay drawn in full after it ends.
- A watch starts with the plan's `clear_after` still to verify, which is from 1 to 5,000, and 30 by default. When a batch of theirs passes with no failure, its verified interviews come off that number, even those verified before the watch. At zero the watch ends, and nobody can end it by hand.
- The number goes back to `clear_after` when a batch of theirs passes with a failure or is rejected, or a manager starts the watch again. Only decisions count, in the order in which they're made.
- No field or refusal tells a contractor of a watch. So a contractor who filters interviewers by `watched` gets 403, whether or not anyone is watched.
- In a contractor's list of interviewers, `verified`, `failed` and `unreachable` count only decided batches. In a manager's, they count every result so far. `?failed=` goes by the figure that the caller is shown.
- Starting a watch gets 404 if that contractor has delivered nothing under that code in the survey, and 400 if it isn't a well-formed code.
- A survey from before watches has a `clear_after` of 30. Its earlier work counts in the record and its codes aren't new, but its earlier rejections start no watch.
- A surplus interview isn't paid for until it moves up. Any for that quota that hasn't been rejected is eligible, from any contractor, whether its batch has passed or is still being checked.
- "Earliest" is the order in which deliveries were accepted, and then the order within a delivery.
- A delivery is taken if its last byte arrives from `opens_at` until just before `closes_at`, however long it then waits. That time is its `delivered_at`, which needn't be in the order of acceptance.
- Checks, decisions and moving up go on after the close. So does accepting the deliveries that are still waiting, which can fill a quota that was just reported as `missed`.
- A quota is at risk when its passed interviews are behind an even pace from the opening of fieldwork to its close.
- A reference is unique among one contractor's interviews in one survey, including those that were rejected. The same reference from two contractors is two interviews.
- A delivery is refused whole if any interview has no quota, or repeats one of that contractor's references.
- References and interviewers are codes of 1 to 64 ASCII letters, digits, hyphens, underscores or dots, compared without regard to case.
- Regions and household types are the manager's own names, of up to 100 characters. They're compared without regard to case, outer spaces, or how a macron was typed.
- A contractor's load isn't limited, so many large deliveries at once can delay other requests.
- Once a manager's token has been ended or replaced, a request made with it gets 401 rather than changing an account, a token or a contract, even if it began earlier. Any other request that's under way may still finish, as may a delivery that's waiting its turn.
- An `opens_at` or `closes_at` whose year in UTC is outside 1 to 9999 gets 400, naming the field. A survey that was already stored with one still works, and shows it as it is.
- A survey's dates, plan and quotas can't be changed once it's ordered, and nor can a rate. None can be deleted, even if it was a mistake. A plan's `min_sample` is at least 2.
- Payable totals are all that has been earned so far. The service doesn't record payments or add GST.
- A survey has up to 1,000 quotas of up to 100,000 places. A delivery has up to 5,000 interviews, and a contract up to 200,000. A rate is from $0.01 to $10,000.
