# Survey Fieldwork Acceptance

A statistics office orders household interviews from contractors, and can't check every one. This service takes their deliveries, draws a secret sample for checkers to verify, and uses the results to decide what is accepted and paid for. It also tells managers which quotas are at risk of going unfilled. It's an HTTP service, written in Stet, that keeps its data in Postgres.

1. A **manager** orders a survey, with a quota for each region and household type, and gives contractors a rate.
2. A **contractor** delivers interview references. Each interviewer's part is a *batch*, and a secret sample is drawn from it. Each interview takes an open place in its quota, or else is surplus.
3. A **checker** records each sampled interview as verified, failed or unreachable. A failure widens the sample, and enough of them reject the batch. An unreachable interview isn't paid for, and another is drawn in its stead. A batch passes once its whole sample has a result.
4. A rejected interview's place goes to the earliest surplus interview for that quota, or else reopens. An interview is payable once its batch has passed and it holds a place.
5. An interviewer whose batch is rejected is *watched*, and all of their work is checked until enough of it has been verified.

The rules that aren't on this page are in NOTES.md, and AGENTS.md is the place to start if you'll change the code.

## Trying it

You need Stet, Postgres 14 or later, openssl, and curl 7.82 or later, with port 8080 free. Paste this into bash, in the project's folder. It starts the server on a new, empty database, waits until it's listening, takes one interview from order to payment, and stops the server.

    stet build
    export ADMIN_TOKEN=$(openssl rand -hex 16)
    DATA=$(mktemp -d) kit/bin/with-database tmp/main > tmp/server.log 2>&1 &
    curl -s --retry 30 --retry-delay 1 --retry-connrefused -o /dev/null 127.0.0.1:8080/healthz

    call() { curl -sS -H "Authorization: Bearer $1" -X "$2" "127.0.0.1:8080$3" ${4:+--json "$4"}; echo; }
    token() { call $ADMIN_TOKEN POST /accounts/$1/token | cut -d '"' -f 4; }

    call $ADMIN_TOKEN POST /accounts '{"name": "Kea Research", "role": "contractor"}'
    call $ADMIN_TOKEN POST /accounts '{"name": "Aroha", "role": "checker"}'
    KEA=$(token 2) AROHA=$(token 3)

    call $ADMIN_TOKEN POST /surveys '{"name": "Housing", "closes_at": "2099-06-30T17:00:00+12:00",
      "quotas": [{"region": "Otago", "household_type": "couple", "target": 1},
                 {"region": "Nelson", "household_type": "couple", "target": 20}]}'
    call $ADMIN_TOKEN POST /surveys/1/contracts '{"contractor_id": 2, "rate": 42.50}'

    call $KEA POST /surveys/1/batches '{"interviews": [
      {"reference": "K-0001", "interviewer": "iv7", "region": "Otago", "household_type": "couple"}]}'
    call $AROHA GET /checks
    call $AROHA PUT /checks/1 '{"state": "verified"}'

    call $ADMIN_TOKEN GET /surveys/1/payables
    call $ADMIN_TOKEN GET '/surveys/1/progress?at_risk=true'

    kill $!

Each call prints its reply. The last three say that the batch has passed, that Kea is owed $42.50, and that Nelson's quota is behind:

    {"state":"verified","batch_id":1,"batch_status":"passed"}
    {"currency":"NZD","total":42.50,"contractors":[{"contractor_id":2,"rate":42.50,"interviews":1,"amount":42.50}]}
    {"closes_at":"2099-06-30T05:00:00.000Z","quotas":[{"region":"Nelson","household_type":"couple","target":20,"open":20,"surplus":0,"passed":0,"checking":0,"due":1,"outlook":"behind","is_at_risk":true}]}

If the server doesn't start, tmp/server.log says why.

## Using it

Every request has a bearer token. The first manager's is the setting ADMIN_TOKEN, and managers issue the rest.

| Route | Who | What it does |
|-|-|-|
| `POST /accounts`, `GET /accounts` | Manager | Adds or lists accounts. A `role` is `manager`, `checker` or `contractor` |
| `POST /accounts/:id/token` | Manager | Issues a token, and ends the last one. `DELETE` just ends it. Neither waits for fieldwork. For the first manager, both get 409 |
| `POST /surveys` | Manager | Orders a survey. It opens at once unless `opens_at` is given, and `plan` is optional |
| `POST /surveys/:id/contracts` | Manager | Lets a contractor deliver, at a `rate` in NZD for each interview |
| `GET /surveys`, `GET /surveys/:id` | Everyone | Surveys. Contractors aren't shown the plan |
| `GET /surveys/:id/quotas` | Everyone | Each quota's `target`, and how many places are `open` |
| `POST /surveys/:id/batches` | Contractor | Delivers interviews, and returns a batch for each interviewer |
| `GET /surveys/:id/batches?status=`, `GET /batches/:id` | Everyone | Batches, which are `checking`, `passed` or `rejected` |
| `GET /batches/:id/interviews` | Everyone | Whether each is `placed`, `surplus` or `rejected`, and `is_payable` |
| `GET /batches/:id/sample` | Everyone | Its checks. A contractor sees those that were made, once the batch is decided |
| `GET /checks?survey_id=` | Checker | The checks that are still to be made. Here and in a sample, each has its `contractor_id` |
| `PUT /checks/:interview_id` | Checker | Records `verified`, `failed` or `unreachable` |
| `GET /surveys/:id/payables` | Manager, contractor | What each contractor is owed, and the total |
| `GET /surveys/:id/progress?at_risk=` | Manager | Each quota's counts and outlook |
| `GET /surveys/:id/interviewers?failed=&watched=` | Manager, contractor | A line for each interviewer, in the order of their first batches. `failed=true` keeps those whose `failed`, as the caller is shown it, is above 0, and `false` keeps the others. Only a manager may use `watched` |
| `POST /surveys/:id/watches` | Manager | Starts or restarts a watch on a `contractor_id`'s `interviewer`, and returns their line |

A contractor only reaches the surveys that they have a contract for, and their own batches, interviewers and totals. A list with `items` has up to 500, and its `next` is the `?after=` for the following page. An error is `{"error": …}`, with a `code` or a `field` where one helps. To retry a write safely, send the same `idempotency-key` header.

### The sampling plan

Each survey has its own `plan`, and any field that's left out takes its default.

| Field | Default | Meaning |
|-|-|-|
| `sample_percent` | 10 | This share of a batch is in its first sample. Each failure widens the sample by as many again |
| `min_sample` | 3 | The first sample has at least this many, if the batch does. It can't be under 2 |
| `reject_at` | 2 | This many failures reject a batch |
| `clear_after` | 30 | This many verified interviews end a watch. It's from 1 to 5,000 |

### Quotas at risk

In a progress report, `due` is how many interviews a quota needs by now, at an even pace from opening to close. `passed` and `checking` include surplus interviews, and leave out any that have failed a check or are unreachable.

| Outlook | At risk | Meaning |
|-|-|-|
| `secure` | No | Enough have passed to fill it |
| `on_track` | No | As many have passed as are due |
| `needs_checks` | Yes | It has what's due only if batches that are being checked pass |
| `behind` | Yes | It's short of what's due, even if they all pass |
| `missed` | Yes | Fieldwork has closed, and it can't be filled |

### Watches

An interviewer is one contractor's code in one survey. A watch starts when a batch of theirs is rejected, when a manager starts it, or when their code is new while another of that contractor's is watched. All that they have being checked is then drawn, and so is all that they deliver. It ends once the plan's `clear_after` interviews have been verified, in an unbroken run of batches that pass with no failure. A watch can start even after fieldwork closes.

| In an interviewer's line | Is |
|-|-|
| `contractor_id`, `interviewer` | Who they are, with the code as it was first spelled |
| `interviews` | How many they've delivered |
| `checking`, `passed`, `rejected` | Their batches |
| `verified`, `failed`, `unreachable` | For a manager, every result so far. For a contractor, those of decided batches |
| `payable_unchecked` | Their payable interviews that were never drawn. Only a manager gets this |
| `is_watched`, `still_to_verify` | Their watch. The number is 0 if there's none. Only a manager gets these |

A watch has these limits:
- **The service can't tell when work is sent under a colleague's code.** That work gets the usual sample unless the colleague is watched too. The same goes for a spare code that the contractor delivered under before the watch.
- No field or refusal tells a contractor of a watch, but they can guess it from a rejection, from how long a batch takes, or from a decided batch's sample having all of it, which the counts in their list of interviewers can show too.
- Starting a watch on someone with a whole contract's 200,000 interviews being checked takes about 20 s. That survey's other deliveries and results wait for it. If 14 of those are waiting on one copy of the server, they hold its connections, and so it delays other surveys too.

### The close of fieldwork

A delivery is on time if the server has read all of it before `closes_at`, by its own clock, and that moment is its `delivered_at`. It then waits its turn, even past the close, so a contractor's software should wait for the reply. Deliveries needn't be accepted in the order of their `delivered_at`.

Checks and decisions go on after the close, and surplus interviews still move up. A delivery that was waiting can also fill a quota that was just reported as `missed`.

An on-time delivery can still get 503, and sending it again after the close is late unless it was taken:
- It gives up after waiting 30 minutes. The largest deliveries take from 1 to 6 s each, and one survey's are taken one at a time.
- A copy of the server holds deliveries in up to a quarter of its memory, and has at most three deliveries, results and watches under way for each MiB. Past that, a delivery isn't read until there's room, so it may be late, and it gets 503 after 30 s.
- One that's waiting is lost if its copy is stopped or the database goes down.

## Running it in production

Build it with `stet release`, and give it these settings. It creates its own tables, and several copies of the server can share them.

| Setting | Meaning |
|-|-|
| DATABASE_URL | This is the address of the Postgres database |
| ADMIN_TOKEN | This is the first manager's only token, and has at least 16 bytes. To replace it, change the setting and restart every copy |
| HOST, PORT | It listens here, or else on 127.0.0.1 and 8080 |
| HOSTS | These are the names that it answers to |
| SQL_POOL | Each copy opens up to this many connections, or 16, and one more that's kept for ending or replacing a token |

Keep SQL_POOL at 3 or more. The server looks up a delivery's token before it reads the rest, and that needs connections that no delivery, result or watch can hold.

A contractor's load isn't limited, so many large deliveries at once can delay other requests.

To upgrade from a build that has no watches, stop every copy first. The new build migrates the database, which takes a few seconds for 200,000 interviews, and the old one won't start on it again. Existing surveys get a `clear_after` of 30. Their earlier work counts in the interviewers' lines and its codes aren't new, but their earlier rejections start no watch.

## What is proved, and what is only tested

The rules are checked in three ways. Some are *proved*, which means that Stet has shown them to hold for every input. Some are *checked by the database*, which refuses any write that would break them. The rest are *only tested*, so they held in the cases that were tried.

`stet prove` runs the proofs, and `stet test --scripts` runs the tests, which need Python 3 and `psql`.

### Proved

The proofs cover the decisions that the server makes from the rows and counts that it has read. They can't see inside SQL. So it's only tested that the server reads the right rows and saves its answer, except where the database checks that too.

**Which batches pass**
- A batch passes only when its whole sample has a result, and that sample is at least the plan's size.
- Interviews that weren't checked pass only if checkers reached as many households as the plan asks, and verified more than half of the sample. The unreachable count as part of the sample.
- A batch is rejected exactly when its failures reach the plan's limit, or when all of it has failed or is unreachable.

**How a sample is drawn**
- A draw has the size that was asked for, and takes no interview twice. Every sample is as likely as any other, if the system's random numbers are fair.
- While some of a batch is undrawn, a failure that doesn't reject it widens the sample, and an unreachable result draws one more. Once the unreachable are as many as the first sample, all the rest is drawn.

**When a watch starts and ends**
- A rejection or a manager starts a watch, with `clear_after` interviews still to verify. A batch that passes starts none.
- A watch ends exactly when that many have been verified, in batches that passed with no failure since it last started or its number went back. A batch counts when it's decided, so some of its checks may be from before the watch. It's only tested that each decision is counted, and only once.

**Quotas and payment**
- A delivered interview is matched to a quota of its own region and household type. It's refused for having no quota only if there's none.
- A contractor's amount is their rate times the number of their interviews that hold a place and whose batch has passed. The total is the sum of those amounts.
- While fieldwork is open, a quota is at risk exactly when the share of it that has passed is less than the share of the time that has gone. It's `behind` exactly when it would still be at risk if all that's being checked passed, and `secure` exactly when enough have passed to fill it.
- In a progress report, a quota's line counts only its own interviews, and `?at_risk=true` leaves out no quota that's at risk.

**What a contractor can see**

A contractor mustn't see the sample before it's checked. That rule as a whole is only tested, and just these parts of it are proved.

| This is proved | This is only tested |
|-|-|
| When a contractor asks for a batch's sample, the server reads no check until it has found that the batch is decided. | |
| The reply to an accepted delivery is settled before its sample is drawn, and before any watch is applied to it. | |
| A list of interviewers asks the database only for the checks that its caller may see. | For a contractor, those leave out undecided batches and withdrawn checks. |
| Besides those three, just four routes read checks. They are the two under `/checks`, the progress report, and starting a watch. This assumes that the code has no way to the table of checks but the two that the proof follows, `checks` and `Turn.checks` in src/access.stet. | Contractors can't call those four routes. |

It's also proved that a contractor's list of interviewers has no `is_watched`, `still_to_verify` or `payable_unchecked`, and isn't given to a contractor who filters by `watched`. It's only tested that its lines and figures are their own.

### Checked by the database

The database checks these rules at every commit, whichever route or program wrote.
- A contractor delivers a reference once in a survey. Its interview belongs to its batch's contractor, stays in one batch and one quota, and is never deleted.
- A quota is never overfilled. Its places are held by its earliest interviews that haven't been rejected, and none is open while a surplus interview waits.
- A batch is rejected exactly when its failures reach its survey's limit, or all of it has failed or is unreachable. Otherwise its sample is exactly the plan's size for its interviews, failures and unreachable results, or all of it if it was watched, and it has passed exactly when all of that has a result.
- A batch is marked as watched if its interviewer is watched while it's being checked. It never loses that mark or changes its interviewer, so none of it is paid for without being verified. Only a watch on its own interviewer can mark it, so no watch changes another contractor's sample.
- When a batch is rejected, its interviewer is watched, with all of `clear_after` still to verify.
- An interview is rejected exactly when its batch is, or when its batch has passed and its own check failed or was unreachable. So neither of those is ever payable.
- A result, a decision, a rate, a survey's dates and plan, and a quota can't be changed or deleted, a decided batch gains no check, and an interview never goes back to surplus. So what's payable stays payable.

### Only tested

The tests check that:
- Signing in works, each route lets in only the right callers, and a survey's dates are held to their range.
- A request can be retried after a crash, and batches, references and codes carry over an upgrade.
- A delivery is judged by when its last byte arrived, even behind others that hold every connection for 20 minutes.
- A token is ended at once however it's being used, and an ended manager's requests then change no account, token or contract. Code that changes those without first looking the token up again doesn't compile, but what that lookup does is only tested.
- A batch is given to the interviewer with its code, and a new code is watched.
- No reply to a contractor depends on which interviews were drawn, on a check of an undecided batch, or on a rival's rate or references. A manager's watch changes no such reply before a batch is decided. These tests play the same fieldwork twice, with the secret changed, and compare the replies, but not how long they take. A contractor can still guess that a very small batch is all sampled, and can work out the plan from their decided samples.
- The server's own samples are fair, at first, when they widen and when an unreachable interview is replaced. That's counted over about a thousand batches, which would miss a slight bias.
- Payables, progress reports, watches and interviewers' lines agree with a simple, separate model of the rules. The lines are compared as a manager and each contractor get them, with and without `?failed=`. The model's survey has two household types, and runs beside another survey.

The tests also race two copies of the server, send the largest requests, rush the close, and check that earlier surveys don't slow a new one.
