# Notes

## Open questions
SPEC.md is silent on these. Each says what the service does until the owner decides.

- **How large is a sample, and how many failures reject a batch?** Each survey has its own plan. By default the sample is 10% of the batch and at least 3, each failure widens it by as many again, and the second failure rejects the batch.
- **Is a batch a whole delivery, or one interviewer's part of it?** It's one interviewer's part, so one interviewer's failures never reject a colleague's work.
- **Should failures add up across an interviewer's batches?** They don't, and the contractor chooses the batches and the interviewers' codes. So 100 interviews that are sent one at a time all have to be checked, and if 50 fail, the other 50 are still paid for. The alternatives are a least size for a batch, or a limit for each interviewer.
- **Is a surplus interview paid for?** No, even if its batch passed. It becomes payable if it moves up into a place.
- **Which surplus interviews are eligible to move up?** Those for the same quota that haven't been rejected, from any contractor, whether their batch has passed or is still being checked.
- **Can two contractors use the same reference?** Not in one survey, since that could count and pay for one interview twice. So contractors need references that don't clash, and one can learn that a reference is taken. A refused delivery tells them that at no cost, and they can take a rival's next references by delivering them first. The alternative is for each contractor to have references of their own.
- **When is a quota at risk?** When its passed interviews are behind an even pace from the opening of fieldwork to its close.
- **What if a checker can't reach a household?** There's no third result. The batch waits until the check is recorded as verified or failed. Until then it keeps its places, and even an interview that has failed can move up into one. So a rival's passed surplus goes unpaid, while the quota may be shown as `secure`. The alternative is to draw another interview in that one's stead.
- **Should one contractor's load be limited?** It isn't. Twenty of the largest deliveries at once make other surveys' requests wait for several seconds, and some of the twenty get 503.

## Rules that must always hold
1. An interview fills at most one quota place, and a quota never holds more interviews than were ordered.
2. We pay for an interview only after its batch passes, only if it fills a place, and only once.
3. A batch passes only when its whole sample has been checked. Every failure widens the sample or rejects the batch, unless there's nothing left to draw.
4. A contractor can't see the sample before it's checked, and never sees another contractor's interviews or rate.
5. A rejected interview's place goes to the earliest eligible surplus interview, or else reopens.
6. A check's result and a batch's decision are final, so what has become payable stays payable.
7. A quota that's behind is reported before fieldwork closes.

## Other rules
- An interview that fails its check keeps its standing until its batch is decided, so that a contractor learns nothing early. It's then rejected, even if the batch passes.
- A batch in which every interview fails is rejected, even if that's fewer failures than the plan's limit.
- When a batch is rejected, its remaining checks are withdrawn, and recording one gets 409.
- Sending a check's result again is harmless. Sending the other result gets 409.
- "Earliest" is the order in which deliveries were accepted, and then the order within a delivery.
- Deliveries are taken from `opens_at` until just before `closes_at`. Checks, decisions and moving up go on after the close.
- A delivery is refused whole if any interview has no quota, or repeats a reference. A rejected interview's reference stays taken.
- References and interviewers are codes of 1 to 64 ASCII letters, digits, hyphens, underscores or dots, compared without regard to case.
- Regions and household types are the manager's own names, of up to 100 characters. They're compared without regard to case, outer spaces, or how a macron was typed.
- Ending a token doesn't stop a request that's already under way with it.
- A survey's dates, plan and quotas can't be changed once it's ordered, and nor can a rate. None can be deleted, even if it was a mistake. A plan's `min_sample` is at least 2.
- Payable totals are all that has been earned so far. The service doesn't record payments or add GST.
- A survey has up to 1,000 quotas of up to 100,000 places. A delivery has up to 5,000 interviews, and a contract up to 200,000. A rate is from $0.01 to $10,000.
