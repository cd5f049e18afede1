# Survey Fieldwork Acceptance

An HTTP service on Postgres that fills a survey's interview quotas from contractors' batches, and uses spot checks to decide what is accepted, paid for or reopened.

1. A **manager** orders a survey, with a quota for each region and household type, and gives contractors a rate.
2. A **contractor** delivers interview references. Each interviewer's part is a *batch*, and a secret sample is drawn from it. Each interview takes an open place in its quota, or else is surplus.
3. A **checker** records each sampled interview as verified, failed or unreachable. A failure widens the sample, and enough of them reject the batch. An unreachable interview isn't paid for, and another is drawn in its stead. A batch passes once its whole sample has a result.
4. A rejected interview's place goes to the earliest surplus interview for that quota, or else reopens. An interview is payable once its batch has passed and it holds a place.
5. An interviewer whose batch is rejected is *watched*, and all of their work is checked until enough of it has been verified.

NOTES.md has the rules in full.

## Running it

It needs Postgres 14 or later to be installed.

    stet build
    export ADMIN_TOKEN=$(openssl rand -hex 16)
    kit/bin/with-database tmp/main &

That serves http://127.0.0.1:8080, on a development database. In production, build it with `stet release`, and set DATABASE_URL, ADMIN_TOKEN, HOST, PORT, and HOSTS for the names that it answers to. It creates its own tables, and several copies can share them. Each opens up to SQL_POOL connections, or 16, and one more that's kept for ending or replacing a token. ADMIN_TOKEN is the first manager's only token. To replace it, change that setting and restart every copy.

To upgrade from a build that has no watches, stop every copy first. The new build migrates the database, which takes a few seconds for 200,000 interviews, and the old one won't start on it again.

On an empty database, this takes one interview from order to payment:

    call() { curl -s -H "Authorization: Bearer $1" -X "$2" "127.0.0.1:8080$3" ${4:+--json "$4"}; echo; }
    token() { call $ADMIN_TOKEN POST /accounts/$1/token | cut -d '"' -f 4; }

    call $ADMIN_TOKEN POST /accounts '{"name": "Kea Research", "role": "contractor"}'
    call $ADMIN_TOKEN POST /accounts '{"name": "Aroha", "role": "checker"}'
    KEA=$(token 2) AROHA=$(token 3)

    call $ADMIN_TOKEN POST /surveys '{"name": "Housing", "closes_at": "2030-06-30T17:00:00+12:00",
      "plan": {"sample_percent": 10, "min_sample": 3, "reject_at": 2, "clear_after": 30},
      "quotas": [{"region": "Otago", "household_type": "couple", "target": 1},
                 {"region": "Nelson", "household_type": "couple", "target": 20}]}'
    call $ADMIN_TOKEN POST /surveys/1/contracts '{"contractor_id": 2, "rate": 42.50}'

    call $KEA POST /surveys/1/batches '{"interviews": [
      {"reference": "K-0001", "interviewer": "iv7", "region": "Otago", "household_type": "couple"}]}'
    call $AROHA GET /checks
    call $AROHA PUT /checks/1 '{"state": "verified"}'

    call $ADMIN_TOKEN GET /surveys/1/payables                  # $42.50
    call $ADMIN_TOKEN GET '/surveys/1/progress?at_risk=true'   # Nelson is behind

## Routes

| Route | Who | What it does |
|-|-|-|
| `POST /accounts`, `GET /accounts` | Manager | Adds or lists accounts. A `role` is `manager`, `checker` or `contractor` |
| `POST /accounts/:id/token` | Manager | Issues a token, and ends the last one. `DELETE` just ends it. Neither waits for fieldwork. For the first manager, both get 409 |
| `POST /surveys` | Manager | Orders a survey. `opens_at` is now unless it's given, and `plan` is as above |
| `POST /surveys/:id/contracts` | Manager | Lets a contractor deliver, at a `rate` in NZD for each interview |
| `GET /surveys`, `GET /surveys/:id` | Everyone | Surveys. Contractors aren't shown the plan |
| `GET /surveys/:id/quotas` | Everyone | Each quota's `target`, and how many places are `open` |
| `POST /surveys/:id/batches` | Contractor | Delivers interviews, and returns a batch for each interviewer |
| `GET /surveys/:id/batches?status=`, `GET /batches/:id` | Everyone | Batches, which are `checking`, `passed` or `rejected` |
| `GET /batches/:id/interviews` | Everyone | Whether each is `placed`, `surplus` or `rejected`, and `is_payable` |
| `GET /batches/:id/sample` | Everyone | Its checks. A contractor sees those that were made, once the batch is decided |
| `GET /checks?survey_id=` | Checker | The checks that are still to be made. Here and in a sample, each has its `contractor_id` |
| `PUT /checks/:interview_id` | Checker | Records `verified`, `failed` or `unreachable` |
| `GET /surveys/:id/payables` | Manager, contractor | What each contractor is owed, and the total |
| `GET /surveys/:id/progress?at_risk=` | Manager | Each quota's counts and outlook |
| `GET /surveys/:id/interviewers?failed=&watched=` | Manager, contractor | A line for each interviewer, in the order of their first batches. `failed=true` keeps those whose `failed` is above 0, and `false` the others. Only a manager may use `watched` |
| `POST /surveys/:id/watches` | Manager | Starts or restarts a watch on a `contractor_id`'s `interviewer`, and returns their line |

A contractor only reaches the surveys that they have a contract for, and their own batches, interviewers and totals. A list with `items` has up to 500, and its `next` is the `?after=` for the following page. An error is `{"error": …}`, with a `code` or a `field` where one helps. To retry a write safely, send the same `idempotency-key` header.

In a progress report, `due` is how many interviews a quota needs by now, at an even pace from opening to close. `passed` and `checking` include surplus interviews, and leave out any that have failed a check or are unreachable.

| Outlook | At risk | Meaning |
|-|-|-|
| `secure` | No | Enough have passed to fill it |
| `on_track` | No | As many have passed as are due |
| `needs_checks` | Yes | It has what's due only if batches that are being checked pass |
| `behind` | Yes | It's short of what's due, even if they all pass |
| `missed` | Yes | Fieldwork has closed, and it can't be filled |

## The close of fieldwork

A delivery is on time if the server has read all of it before `closes_at`, by that copy's clock. It then waits its turn, even past the close, so a contractor's software should wait for the reply. An on-time delivery can still get 503, and sending it again after the close is late unless it was taken:
- It gives up after waiting 30 minutes. The largest deliveries take from 1 to 6 s each, and one survey's are taken one at a time.
- A copy holds deliveries in up to a quarter of its memory, and has at most three deliveries, results and watches under way for each MiB. Past that, a delivery isn't read until there's room, so it may be late, and it gets 503 after 30 s.
- One that's waiting is lost if its copy is stopped or the database goes down.

The server looks up a delivery's token before it reads the rest. That uses connections that no delivery, result or watch can hold, so keep SQL_POOL at 3 or more.

## Watches

An interviewer is one contractor's code in one survey. A watch starts when a batch of theirs is rejected, when a manager starts it, or when their code is new while another of that contractor's is watched. All that they have being checked is then drawn, and so is all that they deliver. It ends once the plan's `clear_after` interviews have been verified, in an unbroken run of batches that pass with no failure.

| In an interviewer's line | Is |
|-|-|
| `contractor_id`, `interviewer` | Who they are, with the code as it was first spelled |
| `interviews` | How many they've delivered |
| `checking`, `passed`, `rejected` | Their batches |
| `verified`, `failed`, `unreachable` | For a manager, every result so far. For a contractor, those of decided batches |
| `payable_unchecked` | Their payable interviews that were never drawn. Only a manager gets this |
| `is_watched`, `still_to_verify` | Their watch. The number is 0 if there's none. Only a manager gets these |

A watch has these limits:
- **The service can't tell when work is sent under a colleague's code.** That work gets the usual sample unless the colleague is watched too. The same goes for a spare code that the contractor delivered under before the watch.
- No field or refusal tells a contractor of a watch, but they can guess it from a rejection, from how long a batch takes, or from a decided batch's sample having all of it, which the counts in their list of interviewers can show too.
- Starting a watch on someone with a whole contract's 200,000 interviews being checked takes about 20 s. That survey's other deliveries and results wait for it. If 14 of those are waiting on one copy of the server, they hold its connections, and so it delays other surveys too.

## How far to trust it

A proof can't see what a SQL statement does. So each rule here is proved of the rows and counts that the code is given. That the right ones are read, and that the answer is saved, is only tested, unless it's under "Checked by the database" below.

**Proved**
- **Passing a batch.** It passes only when its whole sample has a result, and that sample is at least the plan's size. Unchecked interviews pass only if checkers reached as many households as the plan asks, and verified more than half of the sample, counting the unreachable in it.
- **Rejecting a batch.** It's rejected exactly when its failures reach the plan's limit, or all of it has failed or is unreachable.
- **Widening a sample.** While some of a batch is undrawn, a failure that doesn't reject it widens the sample, and an unreachable result draws one more. Once the unreachable are as many as the first sample, all the rest is drawn.
- **The random draw.** It has the size that was asked for, and takes no interview twice. Every sample is as likely as any other, if the system's random numbers are fair.
- **Watches.** A rejection or a manager starts a watch with `clear_after` interviews still to verify, and a batch that passes starts none. It ends exactly when that many have been verified, in batches that passed with no failure since it last started or its number went back. A batch counts when it's decided, so some of its checks may be from before the watch. That each decision is counted, and only once, is only tested.
- **Part of the sample's secrecy.** A contractor mustn't see the sample before it's checked. As a whole that's only tested, and these parts are proved:
  - When a contractor asks for a batch's sample, no check is read until that batch is found to be decided.
  - The reply to an accepted delivery is settled before its sample is drawn, or any watch is applied to it.
  - A list of interviewers asks only for the caller's own view of the checks. That a contractor's view leaves out undecided batches and withdrawn checks is only tested.
  - Just four other routes read checks, provided that src/access.stet offers no way to them but `checks` and `Turn.checks`. They are the two under `/checks`, the progress report, and starting a watch. That contractors can't call them is only tested.
- **A contractor's list of interviewers.** It has no `is_watched`, `still_to_verify` or `payable_unchecked`, and isn't given to a contractor who filters by `watched`. That its lines and figures are their own is only tested.
- **Quotas.** A delivered interview is matched to a quota of its own region and household type. It's refused for having no quota only if there's none.
- **Payment.** A contractor's amount is their rate times the number of their interviews that hold a place and whose batch has passed. The total is the sum of those amounts.
- **Quotas at risk.** While fieldwork is open, a quota is at risk exactly when the share of it that has passed is less than the share of the time that has gone. It's `behind` exactly when it would still be at risk if all that's being checked passed, and `secure` exactly when enough have passed to fill it. Its line counts only its own interviews, and `?at_risk=true` leaves out none that's at risk.

**Checked by the database** at every commit, whichever route or program wrote:
- A contractor delivers a reference once in a survey. Its interview belongs to its batch's contractor, stays in one batch and one quota, and is never deleted.
- A quota is never overfilled. Its places are held by its earliest interviews that haven't been rejected, and none is open while a surplus interview waits.
- A batch is rejected exactly when its failures reach its survey's limit, or all of it has failed or is unreachable. Otherwise its sample is exactly the plan's size for its interviews, failures and unreachable results, or all of it if it was watched, and it has passed exactly when all of that has a result.
- A batch is marked as watched if its interviewer is watched while it's being checked. It never loses that mark or changes its interviewer, so none of it is paid for without being verified. Only a watch on its own interviewer can mark it, so no watch changes another contractor's sample.
- When a batch is rejected, its interviewer is watched, with all of `clear_after` still to verify.
- An interview is rejected exactly when its batch is, or when its batch has passed and its own check failed or was unreachable. So neither of those is ever payable.
- A result, a decision, a rate, a survey's dates and plan, and a quota can't be changed or deleted, a decided batch gains no check, and an interview never goes back to surplus. So what's payable stays payable.

**Only tested**
- Signing in, who may call each route, the range of a survey's dates, retries after crashes, and that batches, references and codes from before an upgrade carry over.
- That a delivery is judged by when its last byte arrived, even behind others that hold every connection for 20 minutes.
- That a token is ended at once however it's being used, and that an ended manager's requests then change no account, token or contract. Code can't write those tables without first looking the token up again, but what that lookup does is only tested.
- That a batch is given to the interviewer with its code, and that a new code is watched.
- That no reply to a contractor depends on which interviews were drawn, on a check of an undecided batch, or on a rival's rate or references, and that a manager's watch changes none before a batch is decided. These tests play a scene in two worlds and compare the replies, but not how long they take. A contractor can guess that a very small batch is all sampled, and can work out the plan from their decided samples.
- That the server's own samples are fair, at first, when they widen and when an unreachable interview is replaced. That's counted over about a thousand batches, which would miss a slight bias.
- The payables and progress queries, the interviewers' watches, and their lines as a manager and each contractor get them, with and without `?failed=`, against a plain model that has two household types and runs beside another survey.

The tests also race two copies of the server, send the largest requests, rush the close, and check that earlier surveys don't slow a new one. They need `psql`.
