# Discovery Requests Still Open

A law firm's HTTP service, on Postgres, that matches numbered document requests to responses,
objections and rolling productions, shows which are ready to raise with the court, and follows each
through a motion and the court's ruling.

## Running it
Postgres 14 or later has to be installed. This builds the service, and serves it on port 8080 with a
development database:

    export ADMIN_TOKEN=$(openssl rand -hex 16)
    stet run

`stet release` builds it for production, where `DATABASE_URL` names the database, and `HOST`, `PORT`
and `HOSTS` say where it listens and which names it answers to.

In another shell with the same `ADMIN_TOKEN`:

```sh
api() { path=$1; shift; curl -sS "${URL:-http://127.0.0.1:8080}$path" -H "Authorization: Bearer $ADMIN_TOKEN" "$@"; echo; }

api /cases --json '{"name": "Smith v. Acme", "time_zone": "America/Chicago",
  "rules": {"response_days": 30, "added_days": {"mail": 3},
            "rollover": "before_and_after_added_days", "holidays": ["2026-07-03"]}}'
api /cases/1/sets --json '{"code": "P1", "title": "First Requests to Acme",
  "requested_by": "us", "served_on": "2026-06-01", "served_by": "mail"}'
api /cases/1/sets/P1/requests --json '{"requests": [{"number": 1,
  "wording": "All documents about the recall.",
  "topics": [{"label": "a", "wording": "Test reports"}, {"label": "b", "wording": "Board minutes"}]}]}'

api /cases/1/entries --json '{"date": "2026-07-01", "event": {"kind": "objection",
  "about": [{"set": "P1", "request": 1, "topics": ["b"]}], "grounds": ["privilege"]}}'
api /cases/1/entries --json '{"date": "2026-07-02", "event": {"kind": "production",
  "deliveries": [{"pages": {"prefix": "ACME", "first": 1, "last": 250},
                  "about": [{"set": "P1", "request": 1, "topics": ["a"]}]}]}}'
api /cases/1/entries --json '{"date": "2026-07-10", "event": {"kind": "discussion",
  "about": [{"set": "P1", "request": 1, "topics": ["b"]}], "participants": "A. Ruiz, O. Berg"}}'

api /cases/1/deficiencies
```

That lists topic a as `promised`, with 250 pages so far and the stage `needs_discussion`, and topic
b as `withheld` and `ready`. Both were due on 2026-07-06.

## The API
Each call has a bearer token. An `attorney` reads everything and records discussions, a `clerk` also
enters everything else, and an `admin` also manages accounts. A write that's retried with the same
`Idempotency-Key` header isn't done twice, except that issuing a token always makes a new one.
The lists of accounts, cases and entries are paged by `after` and `limit`. An unknown filter is ignored, so
a misspelled one gets the whole list.

| Route | What it's for |
|-|-|
| `GET`, `POST /accounts` | The firm's people: `name`, `role` |
| `POST`, `DELETE /accounts/:id/token` | Issuing and revoking someone's token |
| `GET`, `POST /cases`, and `GET`, `PUT /cases/:id` | Cases and their deadline rules |
| `GET`, `POST /cases/:id/sets`, and `PUT …/sets/:code` | Sets that were served by `us` or `them` |
| `GET`, `POST …/sets/:code/requests` | A set's requests, with where each topic stands |
| `GET`, `PUT`, `DELETE …/requests/:number` | One request |
| `GET …/requests/:number/topics/:label/pages` | A topic's produced and recalled page ranges |
| `GET`, `POST /cases/:id/entries` | The docket: `date`, `event`, and an optional `note` |
| `POST /cases/:id/entries/:entry/void` | Voiding a mistake: `reason` |
| `GET /cases/:id/deficiencies` | Each topic that's withheld, or open and either late or with the court. Filters: `set`, `requested_by`, `stage` |

A set is `served_by` `hand`, `electronic`, `overnight` or `mail`, and `added_days` may give days for
the last three. `rollover` says when a period runs on past a weekend or a holiday: `off`,
`after_added_days` or `before_and_after_added_days`. No entry may be dated before the service of a set
that it cites, except to deliver pages. Such an entry gets 400 `before_service`, and a correction that
moves `served_on` past one gets 409. An entry whose `until` or `promised_by` is before its own date gets
400 `before_entry`.

In an event, `about` lists citations, and one with no `topics` is about the whole request.

| `kind` | Its fields |
|-|-|
| `response` | `about`, and an `answer` of `will_produce` (perhaps with `promised_by`), `complete` or `none_exist` |
| `objection` | `about`, `grounds`, and perhaps `is_withholding: false`. The grounds are `privilege`, `work_product`, `relevance`, `overbreadth`, `burden`, `vagueness`, `privacy` and `other` |
| `withdrawal` | `objection` (its entry's id), `about`, which may only name topics that the objection covers, or their whole request. It's also for one that's overruled |
| `narrowing` | `about`, and either `drops: true` or the new `scope`. With a `scope`, it may have `settles: true` |
| `extension` | `requests` (each a `set` and a `request`), `until` |
| `production` | `deliveries` (each `pages` and `about`), and perhaps `completes`, which cites what's now finished |
| `recall` | `pages`, a list of ranges |
| `acceptance` | `recall` (its entry's id), when that isn't contested |
| `discussion` | `about`, `participants` |
| `motion` | `about`, whichever side filed it |
| `ruling` | `motion` (its entry's id), `about`, which may only name topics that the motion covers, or their whole request, and an `outcome` of `granted` (with `comply_by`, and perhaps a `scope`), `denied` or `no_decision` |

A narrowing that `settles` is a *settlement*. It lifts from its topics every objection dated that day or
earlier, so the clerk needn't enter a withdrawal for each. As with a withdrawal, a topic that was called
finished while one of those stood is owed until it's called finished again, that day or later.

A correction of a request is refused whole, with 409 `cited` and an entry's id in the message, if it leaves
out a topic that an entry which isn't void names, or whose whole request such an entry cites. That includes
a topic that was added after the entry. An extension doesn't count, and a withdrawal or a ruling that cites
the whole request means only the topics of its objection or motion.

A correction *moves* a wording if one label loses it, by rewording or removal, and another gains exactly
that text. That's refused in the same way, if an entry that isn't void names either label. Topics may
always be added, reordered or otherwise reworded. **History follows the label,** so a topic that's relettered
and reworded at once isn't caught, and a new topic needs a new label.

A topic has the first `status` here that fits, and a `reason`.

| `status` | `reason` |
|-|-|
| `dropped` | `agreement` |
| `withheld` | `objection`, `pages_recalled` |
| `excused` | `motion_denied` |
| `satisfied` | `none_exist`, `fully_produced` |
| `promised` | `partly_produced`, `nothing_produced` (though called complete), `will_produce` |
| `unanswered` | `no_response` |

A topic that was called finished is reopened by what comes on a later day: a `will_produce`, the
lifting of an objection that withheld it, a motion's earliest grant for it, or a delivery for it while
`none_exist` stands. That grant also lifts the objections made by then. A denial excuses the topic,
unless it's dropped or a later recall withholds it. Of its grants and denials, the latest is in force.
A reopened topic only takes its `promised_by` from promises that are dated on or after its latest reopening.
NOTES.md has one exception, for an objection that's lifted from a topic which was already dropped or denied.

Clerks should know two things:
- **`denied` ends an earlier order,** even one on another motion. So enter a lost motion for sanctions as
  `no_decision`.
- A wider scope reopens nothing. A topic that was satisfied stays so, and shows the new scope.

Its `stage` is the first that fits:
1. `closed`, if it's dropped, satisfied or excused.
2. `before_court`, if a motion is pending, which it is until a ruling on it covers the topic.
3. While a grant is in force, `ordered` until its `comply_by` ends at the court, and then `order_overdue`.
4. `not_yet_due`, until its `deadline` ends at the court.
5. `ready`, if there has been a discussion on or after `discuss_from`, and otherwise `needs_discussion`.

A topic is *with the court* at the stages in 2 and 3, and then shows no `discuss_from` or `discussed_on`.
At any stage, it shows the lowest id among its pending motions as `motion`, and the `comply_by` of any
grant that's in force. NOTES.md has the finer rules.

A case holds up to 200 sets, 5,000 topics (50 in a request), 20,000 page ranges and 8 MB of events.

## What's proved, and what's tested
These words are used below:
- A topic is *owed* if it's withheld, promised or unanswered, and *late* once its deadline has passed.
- It's *called finished* by `complete`, `completes` or `none_exist`.
- A page is *in hand* once it's delivered. A recall keeps it back until it's delivered on a later day.
- A recall is *contested* until it's accepted.
- An *objection* is one that withholds. One with `is_withholding: false` counts for nothing here.

### Proved, from the docket's entries to the reports
These hold of the list of deficiencies and of each request's report, for any entries, requests and date.
Loading those is only tested. src/rules.stet states the rules.

A topic's status is the first of these that fits:
1. It's dropped if a narrowing drops it.
2. It's withheld if an objection to it hasn't been lifted, or a contested recall keeps back one of its
   pages. While a denial is in force, only a recall from a later day withholds it.
3. It's excused if a denial is in force.
4. It's satisfied if it was called finished, and nothing reopened it on a later day. Unless the answer was
   `none_exist`, it also needs pages in hand.
5. Otherwise it's promised or unanswered.

Lifting and reopening:
- An objection is only lifted from a topic by a withdrawal of it, a settlement, or a motion's earliest
  grant, which has to cover that topic. A settlement or a grant lifts no objection from a later day, and a
  narrowing without `settles` lifts none.
- A topic is only reopened by a promise, the lifting of an objection, a motion's earliest grant, or a
  delivery for it while `none_exist` stands.
- A topic is only satisfied if it was called finished on or after the day that each objection to it was
  lifted.

Promised dates, for a topic that isn't dropped and has no denial in force:
- A promise is *spent* if the topic was called finished that day or later, and was then reopened.
  `promised_by` is from the latest promise that gave a date and isn't spent, and is left out if there's none.

Deadlines and stages:
- A topic's deadline is the latest of its set's due date and the extensions that name its request.
- It's `closed` exactly when it isn't owed. It's `before_court`, `ordered`, `order_overdue` or `not_yet_due`
  exactly as the stages above say.
- It's only `ready` if it's owed and late, isn't with the court, and has been discussed. That discussion
  was on or after each `no_decision`, and each objection and recall that withholds the topic. If nothing
  withholds it, the discussion was after the deadline, and on or after each recall of a page that had been
  delivered for it.
- Its `motion` is the lowest that's pending for it, and its `comply_by` is that of the grant in force.
  A ruling only counts if both it and its motion cover the topic.
- Making or voiding an entry leaves `comply_by` where it was, unless that entry is a ruling or has one.

The list:
- It has every topic that's withheld, or is owed and either late or with the court, and no other. Given a
  `stage`, it has just those at that stage.
- Once a motion is first granted for a topic, the topic is on the list unless it was called finished that
  day or later, was denied on a later day, or was dropped, even before the grant.

### Proved of one step
Each of these is proved of one function. The code that calls it and makes the reply is only tested.
- A set's due date is exactly the day that the rules give, for each manner of service and kind of
  rollover, with weekends and holidays.
- A topic's produced pages are exactly those that were delivered for it and are in hand.
- A topic that's owed and not withheld is `unanswered` exactly when it has no pages in hand, was never
  promised, and hasn't been called finished since it was last reopened. Otherwise it's `promised`.
- A topic only has the reason `none_exist` if that was said on or after the day of each delivery for it.
- A topic that's owed and late, and isn't with the court, is `ready` exactly when it has been discussed on
  or after `discuss_from`.
- For a withheld topic, `discuss_from` is the day of the latest `no_decision`, or objection or recall that
  withholds it. For a promised or unanswered one, it's the latest of:
  - the day after its deadline
  - the day of a `no_decision`, a narrowing, a grant with a `scope`, or a recall of pages that it had
  - the day that a withdrawal lifted an objection from it
  - the day that it went from open to called finished, or back.
- A new withdrawal changes nothing about a topic that its objection didn't withhold, or had been lifted
  from by then. Nor does it change one that was dropped, or has a denial in force, except that a withdrawal
  which is dated before that may end its `promised_by`.
- A new narrowing, motion or ruling changes nothing about a topic that it doesn't cover.
- A correction of a request is refused if it leaves out a topic that a response, objection, narrowing,
  production, discussion or motion covers, or moves a wording from or to a label that an entry names. One
  that leaves nothing out and moves no wording isn't refused for its entries.
- Every route but `/healthz` asks for a token.
- Only a clerk or an admin may add an entry that isn't a discussion. Who has which role is only tested.

### Checked by the database
It refuses to delete an entry, or to change any of its columns, except to void it once.

### Only tested
- Saving entries and requests and loading them, which includes leaving out void entries, and reading a
  whole case as of one moment.
- Today's date at the court, and giving each set its own case's rules, and date and manner of service.
- The list's order, that it has no topic twice, its filters `set` and `requested_by`, and the JSON.
- Page totals and the printed ranges, `reason` (but for the rule above), `grounds`, `narrowed_to`,
  the `promised_by` of a topic that's dropped or denied, which discussion `discussed_on` shows, and a
  request's list of `entries`.
- Which other entries and corrections are refused, including those that would put an entry before service,
  an `until` or a `promised_by` that's before its entry, settlements with no scope, rulings that don't fit
  their motion, and voiding a motion that has a ruling.
- That a topic which no entry covers can be removed, and that a correction is checked against the request
  and the docket as they are when it's saved.
- That a narrowing which was saved without `settles` is read, and shown, as not settling.
- Checking a token, and that one which ends during a write stops it.

Random dockets, and every short run of steps around a ruling, a settlement or a promise, are compared with
a plain model, src/model.tests, on every field of every topic. Some go through the server, and are also
compared on refusals, corrections of service and of requests, voiding and the list. A settlement is also
compared with the narrowing and withdrawals that it stands in for, and a docket with the same one entered
in reverse.
Simulations have clerks race each other and a reader, admins revoke each other, and an entry made
during faults.
test/full_case.py and test/full_dispute.py fill cases to their limits.
