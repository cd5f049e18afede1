# Notes

## Open questions
None.

## Rules that must always hold
1. An interview fills at most one quota place, and a quota never holds more interviews than were ordered.
2. We pay for an interview only after its batch passes, only if it fills a place, only once, and never if its household was unreachable.
3. A batch passes only when every interview in its sample has a result. Every failure widens the sample or rejects the batch, unless there's nothing left to draw.
4. A contractor can't see the sample before it's checked, and no reply to them depends on a check of an undecided batch. So an interview that has failed or is unreachable keeps its standing until its batch is decided.
5. A contractor never sees another's interviews, interviewers or rate, and no reply to them depends on another's references. Their lines count only their own work, even where another uses the same code.
6. A rejected interview's place goes to the earliest eligible surplus interview, or else reopens. Any for that quota is eligible, from any contractor, whether its batch has passed or is still being checked. "Earliest" is the order in which deliveries were accepted, and then the order within a delivery.
7. A check's result and a batch's decision are final, so what has become payable stays payable, even once a watch starts.
8. A quota that's behind is reported before fieldwork closes.
9. An interview that wasn't checked is paid for only if checkers reached as many of its batch's households as the plan asks, and verified more than half of the whole sample, counting the unreachable in it.
10. If an interviewer was watched at any time while a batch of theirs was being checked, none of that batch is paid for without being verified, even after the watch ends. A watch never changes the sample of another contractor's batch.
11. A watch ends only when `clear_after` interviews have been verified, in batches that passed with no failure since it last started or its number went back. Nobody can end it by hand. The number goes back to `clear_after` when a batch of theirs passes with a failure or is rejected, or a manager starts the watch again. Only decisions count, in the order in which they're made.
12. A delivery is on time if its last byte arrives from `opens_at` until just before `closes_at`, and no other is ever taken. Nobody else's work makes an on-time delivery late.
13. A manager can always end a token, other than the first manager's, however it's being used. An ended token can't give anyone access, take it away or set a rate, so such a request gets 401 even if it began earlier. Any other request that's under way may still finish, as may a delivery that's waiting its turn.

## Other rules
- A batch is judged on its own checks, even under a watch, so failures don't add up across batches. An unreachable household isn't a failure, and doesn't count toward `reject_at`.
- Sending a check's result again is harmless, and sending a different one gets 409. When a batch is rejected, its remaining checks are withdrawn, and recording one gets 409 too.
- A delivery is refused whole if any interview has no quota, or repeats one of that contractor's references in the survey, even one that was rejected. The same reference from two contractors is two interviews.
- References and interviewers are codes of 1 to 64 ASCII letters, digits, hyphens, underscores or dots, compared without regard to case.
- Regions and household types are the manager's own names, of up to 100 characters. They're compared without regard to case, outer spaces, or how a macron was typed.
- Starting a watch gets 404 if that contractor has delivered nothing under that code in the survey, and 400 if it isn't a well-formed code.
- A contractor who filters interviewers by `watched` gets 403, whether or not anyone is watched.
- An `opens_at` or `closes_at` whose year in UTC is outside 1 to 9999 gets 400, naming the field.
- Payable totals are all that has been earned so far. The service doesn't record payments or add GST.
- A survey has up to 1,000 quotas of up to 100,000 places. A delivery has up to 5,000 interviews, and a contract up to 200,000. A rate is from $0.01 to $10,000.
