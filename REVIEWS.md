# Reviews

## 2027-01-07, at 35bbac9

Two bugs, and five questions for the owner. I saw each on the built program, with Postgres 15 at its default settings.

### Bugs

**1. A delivery that arrives before the close is refused as late, if it has to wait for someone else's work.**
- Input: a survey with one quota of 100,000, and contractors Kea and Tui. Four seconds before `closes_at`, Kea sends eight deliveries at once, each of 5,000 interviews in batches of 20. Three seconds before it, Tui sends 20 interviews.
- Right answer: 201 for Tui, as when Kea sends nothing. NOTES.md says that deliveries are taken "until just before `closes_at`". It lets one contractor's load delay other requests, but not have them refused.
- What it did, in both runs: Tui waited about 3 s, and got 409 `closed`. So did six of Kea's eight. A retry is really late and the dates can't be changed, so that work can never be delivered or paid for. A rush at the deadline is enough, and a contractor could shut out a rival on purpose.
- A watch does it too. A manager started one on 200,000 undecided interviews, 6 s before the close. Another contractor's delivery, sent 5 s before the close, got 409 `closed` after 20 s.

**2. A manager's `GET /surveys/:id/interviewers?failed=true` can take hundreds of times as long as usual, early in a large survey.** This one is minor: the answer is right, and it passes within about a minute.
- Input: on an empty database, order a survey with 20 quotas and the default plan. Deliver 1,200 interviews in batches of 20, and fail one check in each of 10 batches. Wait until Postgres has analyzed `interviewer`, `batch` and `spot_check` by itself. At once order a second such survey, in which a new contractor delivers 5,000 interviews at a time, each under a new code. Ask for that list after each delivery.
- Right answer: an empty list, in about the 0.1 s that it takes a minute later. README.md says that the tests "check that earlier surveys don't slow a new one".
- What it did: it took 2.6 s with 5,000 interviewers, 10 s with 10,000, and 27 s with 15,000, against a limit of 30 s. With 4,000 interviewers of 5 interviews each it took 5 s, after a first survey of 600 with 3 failures and an `analyze` by hand. Several other histories and sizes weren't slow, and a contractor's list never was.

### For the owner to decide

The first four follow README.md or NOTES.md, but could cost you.
1. **Should a spare code escape a watch?** Kea delivered one interview under `spare`, and then had `iv7`'s 20 rejected. Kea's next 20, under `spare`, had a sample of 3 and earned $800, with 17 unchecked. So one early interview buys a way round every later watch.
2. **Should failures add up across batches?** One interviewer had one failure in each of ten batches of 20, which is 10 of 60 checks. All passed and no watch began. The contractor was owed $7,600, with 140 interviews unchecked.
3. **Should unreachable households count against an interviewer?** A batch with 19 of 20 unreachable passed and started no watch, and the next had a sample of 3. A watch ended on a batch with 70 of 100 unreachable. None of the unreachable was paid for.
4. **Should a mistyped rate be correctable before anything is delivered?** A rate of 4250, meant as 42.50, couldn't be replaced (409) or removed. Twenty interviews then showed as $85,000 owed.
5. **May a large watch hold up other surveys?** README.md says that its own survey's writes wait for it. With 17 of those waiting on one copy of the server, a delivery to another survey, and a read of that survey's quotas, each waited 19 s too.

### What else I tried, and found right
- A model of my own, on 40 random surveys of 200 steps with varied plans. It compared places, samples, decisions, watches, payables, progress counts, and each role's list of interviewers, filtered and paged.
- Two copies with ten callers at once, killing one every 4 s. Each retried delivery was taken once, no result was lost, and the payable total never fell.
- Most routes as a stranger, a contractor with no contract, a rival, the owner of the work, a checker and a manager.
- Odd names, macrons, codes such as `NULL`, dates from year 0 to 9999, rates, cursors and filters. A repeat of a delivery with 5,000 batches, and one idempotency key from two contractors.
- The upgrade from the build before watches, with 200,000 interviews in 20,000 batches. It took under 2 s, and the payable total was unchanged.
- The time of each fieldwork route, after about 30 random histories of earlier surveys.

## 2027-01-07, a second review, at 5193835

Two more bugs, both in ending someone's token, and three more questions. I saw each on the built program, with Postgres 15 at its default settings. The code hasn't changed, so the two bugs above are still open.

### Bugs

**1. A manager whose token is ended can give themselves a new one, and go on as a manager.**
- Input: add a second manager, Mere, and issue her token. She sends the headers of `POST /accounts/:id/token` for her own account, with `content-length: 2`, and holds back the body. The first manager sends `DELETE /accounts/:id/token` for her. Half a second later, she sends the body, `{}`.
- Right answer: after the 204, Mere has no token that works. Ending a token is the only way to remove someone. NOTES.md lets a request that's under way finish, but not hand back lasting access.
- What it did: the `DELETE` got 204, and her old token got 401, so she looked removed. Her held request then got 201 with a new token. A minute later she used that to give a contractor a rate of $10,000, which can't be changed.
- She needn't know when it's coming. A request could be held for 2 s, though not for 3 s. One loop that held each for 0.8 s, and sent the next with the token that it got, outlasted 20 of 20 `DELETE`s at random times. Each of those got 204.

**2. A checker's token can't be ended while it's busy recording results in several surveys.**
- Input: order eight surveys with the default plan and one quota of 100,000. In each, Kea delivers 30,000 interviews in batches of 20, at $40. With one checker's token, 16 callers, two for each survey, record the open checks as `verified`, one after another. After a second, a manager sends `DELETE /accounts/:id/token` for that checker.
- Right answer: 204 at once, and 401 for the checker's later requests, as happens when all 16 are in one survey. NOTES.md spares only a request that's already under way. A stolen token that's run by a script is when ending it matters most, since results are final.
- What it did: the `DELETE` waited 30 s and got 503, and the token still worked. It accepted 19,145 results that were sent after the `DELETE`, and the amount owed went from $165,600 to $5,304,000. Replacing the token by `POST` did the same.
- It takes less too. Three surveys were enough for the 503, each with one batch of 5,000 sampled at 100%, and four callers. Eight surveys with 5,000 interviews each, on the default plan, held the `DELETE` for 8 s in both runs, by when nearly all 6,000 checks were verified. Two or three surveys with batches of 20 didn't hold it up.

### For the owner to decide

These follow README.md or NOTES.md, but could cost you.
1. **Should work from before a watch be enough to end it?** `iv0` delivered a batch of 30 and then one of 20, and the 20 were rejected. The earlier 30 were drawn and verified, which ended the watch. So the first 20 that they delivered after being caught had a sample of 3, and 17 became payable unchecked.
2. **Should a manager see who recorded a result?** The database keeps the checker and the time, but no route shows them. After a token is misused, as in bug 2, finding which batches it passed takes SQL.
3. **Should a manager be able to end one contract?** No route does. The only way to stop a firm delivering to one survey is to end its token, which also shuts it out of its other surveys and its payable totals.

### What else I tried, and found right
- Upgrades from three earlier builds (27cce05, 36bdf14 and c99cefe), with two copies starting at once. The oldest had 200,000 interviews, and took 7 s. Payables, places, batches and open checks were unchanged, and a retry from before the upgrade got its first reply.
- A dump and a restore. Cutting every database connection about once a second under load, which lost and doubled nothing.
- Writing straight to the database to lose a watch's mark, pass or reject a batch, or delete or truncate checks. All that README.md rules out was refused.
- Misspelled and repeated fields, NUL, invalid UTF-8, dates with no zone, and fractions of a cent, which all got 400. A retry after the close and with a new token. A delivery that took 100 s to upload. README.md's example.
- Deliveries and watches in eight surveys at once, with no deadlock. Of 16 of the largest deliveries at once, seven got a 503 that said to check before trying again, which I count as the load that you chose not to limit.
- Each fieldwork list and filter, in a database that grew to 630,000 interviews, and in 41 runs that each began with a small earlier survey. No read took over 2 s but `?failed=true`, which is the first review's bug 2. That once slowed a contractor's list too, to 2 s.
