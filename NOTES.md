# Notes

## Open questions
SPEC.md is silent on these. Each says what the service does until the owner decides.

- **How large is a sample, and how many failures reject a batch?** Each survey has its own plan. By default the sample is 10% of the batch and at least 3, each failure widens it by as many again, and the second failure rejects the batch.
- **Is a batch a whole delivery, or one interviewer's part of it?** It's one interviewer's part, so one interviewer's failures never reject a colleague's work.
- **Is a surplus interview paid for?** No, even if its batch passed. It becomes payable if it moves up into a place.
- **Which surplus interviews are eligible to move up?** Those for the same quota that haven't been rejected, from any contractor, whether their batch has passed or is still being checked.
- **Can two contractors use the same reference?** Not in one survey, since that could count and pay for one interview twice. So contractors need references that don't clash, and one can learn that a reference is taken.
- **When is a quota at risk?** When its passed interviews are behind an even pace from the opening of fieldwork to its close.
- **What if a checker can't reach a household?** There's no third result. The batch waits until the check is recorded as verified or failed.

## Rules that must always hold
1. An interview fills at most one quota place, and a quota never holds more interviews than were ordered.
2. We pay for an interview only after its batch passes, only if it fills a place, and only once.
3. A batch passes only when its whole sample has been checked. Every failure widens the sample or rejects the batch, unless there's nothing left to draw.
4. A contractor can't see the sample before it's checked, and never sees another contractor's interviews or rate.
5. A rejected interview's place goes to the earliest eligible surplus interview, or else reopens.
6. A check's result and a batch's decision are final, so what has become payable stays payable.
7. A quota that's behind is reported before fieldwork closes.
