# Discovery Requests Still Open

In a lawsuit, each side asks the other for documents, and gets answers, objections and pages in
installments. This HTTP service keeps track of that for a law firm, in Postgres. Clerks enter what has
happened, and attorneys get a list of what's still owed, which shows what's ready to raise with the court.

- A *case* is one lawsuit, with its court's rules for deadlines.
- A *set* is the numbered *requests* that one side served together, so they share a due date.
- A *topic* is a part of a request that's tracked by itself. The clerk divides each request into topics,
  and gives each a label, such as `a`.
- The *docket* is a case's record of what has happened. Each *entry* in it has a date and an event, such as
  an objection. An entry is never changed. A mistaken one is *voided*, and then counts for nothing.

## Running it
Postgres 14 or later has to be installed. This builds the service, and serves it on port 8080 with a
development database:

    export ADMIN_TOKEN=$(openssl rand -hex 16)
    stet run

`stet release` builds it for production, where `DATABASE_URL` names the database, and `HOST`, `PORT`
and `HOSTS` say where it listens and which names it answers to.

Run this example in another shell, with the same `ADMIN_TOKEN`, while the database is still empty. It opens
a case, and adds a set whose one request has two topics. It then enters an objection to topic b, some pages
for topic a and a discussion of b, and asks for the list.

```sh
api() { path=$1; shift; curl -sS "${URL:-http://127.0.0.1:8080}$path" -H "Authorization: Bearer $ADMIN_TOKEN" "$@"; echo; }

api /cases --json '{"name": "Smith v. Acme", "time_zone": "America/Chicago",
  "rules": {"response_days": 30, "added_days": {"mail": 3},
            "rollover": "before_and_after_added_days", "holidays": ["2026-07-03"]}}'
api /cases/1/sets --json '{"code": "P1", "title": "First Requests to Acme",
  "requested_by": "us", "served_on": "2026-06-01", "served_by": "mail"}'
api /cases/1/sets/P1/requests --json '{"requests": [{"number": 1,
  "wording": "All documents about the recall.",
  "topics": [{"label": "a", "wording": "Test reports"}, {"label": "b", "wording": "Board minutes"}]}]}'

api /cases/1/entries --json '{"date": "2026-07-01", "event": {"kind": "objection",
  "about": [{"set": "P1", "request": 1, "topics": ["b"]}], "grounds": ["privilege"]}}'
api /cases/1/entries --json '{"date": "2026-07-02", "event": {"kind": "production",
  "deliveries": [{"pages": {"prefix": "ACME", "first": 1, "last": 250},
                  "about": [{"set": "P1", "request": 1, "topics": ["a"]}]}]}}'
api /cases/1/entries --json '{"date": "2026-07-10", "event": {"kind": "discussion",
  "about": [{"set": "P1", "request": 1, "topics": ["b"]}], "participants": "A. Ruiz, O. Berg"}}'

api /cases/1/deficiencies
```

Both topics were due on 2026-07-06. Topic a is listed as `promised`, with 250 pages so far, and its stage is
`needs_discussion`. Topic b is `withheld`, and is `ready` for a motion, since the sides have discussed it.

## The API
Each call has a bearer token. An `attorney` reads everything and records discussions, a `clerk` also
enters everything else, and an `admin` also manages accounts. A write that's retried with the same
`Idempotency-Key` header isn't done twice, except that issuing a token always makes a new one.

The lists of accounts, cases and entries come a page at a time, in the order of entry, and `limit` sets a
page's size, up to 100. If there's more, the reply has a `next`. Send that as `after` to get the next page.

| Route | What it's for |
|-|-|
| `GET`, `POST /accounts` | The firm's people: `name`, `role` |
| `POST`, `DELETE /accounts/:id/token` | Issuing and revoking someone's token |
| `GET`, `POST /cases`, and `GET`, `PUT /cases/:id` | Cases and their deadline rules |
| `GET`, `POST /cases/:id/sets`, and `PUT …/sets/:code` | Sets that were served by `us` or `them` |
| `GET`, `POST …/sets/:code/requests` | A set's requests, with where each topic stands |
| `GET`, `PUT`, `DELETE …/requests/:number` | One request |
| `GET …/requests/:number/topics/:label/pages` | A topic's produced and recalled page ranges |
| `GET`, `POST /cases/:id/entries` | The docket: `date`, `event`, and an optional `note` |
| `POST /cases/:id/entries/:entry/void` | Voiding a mistake: `reason` |
| `GET /cases/:id/deficiencies` | The list of deficiencies, with the filters `set`, `requested_by` and `stage` |

A set is `served_by` `hand`, `electronic`, `overnight` or `mail`, and `added_days` may give days for
the last three. `rollover` says when a period runs on past a weekend or a holiday: `off`,
`after_added_days` or `before_and_after_added_days`.

A case holds up to 200 sets, 5,000 topics (50 in a request), 20,000 page ranges and 8 MB of events.

### Entries
An event's `about` is a list of citations, and the entry *covers* the topics that they name. A citation with
no `topics` covers the whole request, including any topic that's added later. But a withdrawal or a ruling
only covers topics that its objection or motion does, and may name no others.

| `kind` | Its fields |
|-|-|
| `response` | `about`, and an `answer` of `will_produce` (perhaps with `promised_by`), `complete` or `none_exist` |
| `objection` | `about`, `grounds`, and perhaps `is_withholding: false`. The grounds are `privilege`, `work_product`, `relevance`, `overbreadth`, `burden`, `vagueness`, `privacy` and `other` |
| `withdrawal` | `objection` (its entry's id) and `about`. It's also for an objection that's overruled |
| `narrowing` | `about`, and either `drops: true` or the new `scope`. With a `scope`, it may have `settles: true`, which makes it a *settlement* |
| `extension` | `requests` (each a `set` and a `request`), `until` |
| `production` | `deliveries` (each `pages` and `about`), and perhaps `completes`, which cites what's now finished |
| `recall` | `pages`, a list of ranges |
| `acceptance` | `recall` (its entry's id), when that isn't contested |
| `discussion` | `about`, `participants` |
| `motion` | `about`, whichever side filed it |
| `ruling` | `motion` (its entry's id), `about`, and an `outcome` of `granted` (with `comply_by`, and perhaps a `scope`), `denied` or `no_decision` |

No entry may be dated before the service of a set that it cites, except to deliver pages. Such an entry gets
400 `before_service`, and a correction that moves `served_on` past one gets 409. An entry gets 400
`before_entry` if its `until` or `promised_by` is before its own date, or `before_ruling` if its `comply_by` is.

### Correcting a request
A correction is refused whole, with 409 `cited` and an entry's id in the message, in two cases:
- It leaves out a topic that an entry covers. An extension doesn't count for this.
- It *moves* a wording, and an entry names either label. That's when one label loses the wording, by
  rewording or removal, and another gains exactly that text.

Topics may always be added, reordered or otherwise reworded.

## Where a topic stands
These words are used below, and NOTES.md has the finer rules.
- A page is *in hand* once it's delivered. A recall keeps it back until it's delivered on a later day, and
  is *contested* until it's accepted.
- An objection *stands* until it's *lifted* from the topic. Only three things lift it: a withdrawal of it, a
  settlement, or a motion's earliest grant. The last two lift every objection dated that day or earlier,
  so the clerk needn't enter a withdrawal for each. An objection with `is_withholding: false` is only on
  record, and counts for nothing here.
- A topic is *called finished* by the answer `complete` or `none_exist`, or by a production's `completes`.
- After that, it's *reopened* if one of four things comes on a later day: a `will_produce`, the lifting of an
  objection, a motion's earliest grant, or a delivery for it while `none_exist` stands. It's then open until
  it's called finished again, that day or later.
- Of a topic's grants and denials, on all its motions, the latest is *in force*.
- A topic's *deadline* is the latest of its set's due date and the extensions that name its request. It's
  *late* once that day has ended at the court.

A topic has the first `status` here that fits, and a `reason`. It's *owed* if it's withheld, promised or
unanswered.

| `status` | When | `reason` |
|-|-|-|
| `dropped` | A narrowing drops it. | `agreement` |
| `withheld` | An objection stands, or a contested recall keeps back one of its pages. While a denial is in force, only a recall from a later day withholds it. | `objection`, `pages_recalled` |
| `excused` | A denial is in force. | `motion_denied` |
| `satisfied` | It was called finished, and hasn't been reopened since. Unless the answer was `none_exist`, it also needs pages in hand. | `none_exist`, `fully_produced` |
| `promised` | It has pages in hand, or was called finished with none and hasn't been reopened since, or was ever answered `will_produce`. | `partly_produced`, `nothing_produced`, `will_produce` |
| `unanswered` | None of those fits. | `no_response` |

Its `stage` is the first that fits:
1. It's `closed` if it isn't owed.
2. It's `before_court` if a motion is pending, which a motion is until a ruling on it covers the topic.
3. While a grant is in force, it's `ordered` until its `comply_by` ends at the court, and then `order_overdue`.
4. It's `not_yet_due` if it isn't late.
5. It's `ready` if there has been a discussion on or after its `discuss_from`, and otherwise `needs_discussion`.

A topic is *with the court* at the stages in 2 and 3, and then shows no `discuss_from` or `discussed_on`.
At any stage, it shows the lowest id among its pending motions as `motion`, and the `comply_by` of any
grant that's in force.

The list of deficiencies has each topic that's withheld, or is owed and either late or with the court.

## What clerks should know
- **`denied` ends an earlier order,** even one on another motion. So enter a lost motion for sanctions as
  `no_decision`, which leaves the order in force.
- **A wider scope reopens nothing.** A topic that was satisfied stays so, and shows the new scope.
- **History follows the label.** A topic that's relettered and reworded at once isn't caught, and a new
  topic needs a new label.
- **A promised date doesn't move the deadline.** If the other side agrees to it, enter an extension.
- **An unknown filter is ignored,** so a misspelled one gets the whole list.

## What's proved, and what's tested
`stet prove --thorough` checks the proofs, and `stet test --thorough --scripts` runs the tests. A numbered
rule here is one in NOTES.md.

These are proved of the list and of each request's report, for any entries, requests and date:
- A topic is dropped, withheld, excused, satisfied or owed exactly as described above, and rule 9 holds.
- Its `deadline`, `motion` and `comply_by` are right, and so are stages 1 to 4. Making or voiding an entry
  leaves `comply_by` alone, unless that entry is a ruling or has one.
- It's only `ready` if it's late and has been discussed. That was since any `no_decision`, and since all that
  withholds it, or if nothing does, since its deadline and any recall of pages that it had.
- Its `promised_by` is the one that NOTES.md gives, unless it's dropped or has a denial in force.
- The list has just the topics that it should, with or without a `stage`, and rule 11 holds.

Each of these is proved of one function. The code that calls it and makes the reply is only tested.
- A set's due date is exactly the day that the case's rules give.
- A topic's produced pages are exactly those that were delivered for it and are in hand.
- A topic is promised or unanswered exactly as the table says.
- An owed topic's `discuss_from` is the day that NOTES.md gives, and stage 5 goes by that.
- The reason is only `none_exist` if no pages were delivered for the topic after that was last said.
- A new withdrawal changes nothing about a topic that its objection didn't withhold, or had been lifted from
  by then. For one that's dropped or denied, it changes at most `promised_by`, as rule 17 allows.
- A new narrowing, motion or ruling changes nothing about a topic that it doesn't cover.
- A correction of a request is refused in the two cases above, where a withdrawal or a ruling only counts as
  covering a topic through its objection or motion. One that leaves nothing out and moves no wording isn't
  refused for its entries.
- Every route but `/healthz` asks for a token, and only a clerk or an admin may add an entry that isn't a
  discussion.

The database itself refuses to delete an entry, or to change one, except to void it once.

All the rest is only tested. That includes:
- Saving and loading, leaving out void entries, and reading a whole case as of one moment.
- Checking a token, who has which role, and what happens when people act at once or a part fails.
- Today's date at the court, and giving each set its own case's rules and its own service.
- Which other entries, corrections and voidings are refused, and that a topic which no entry covers can be removed.
- The list's order and its other filters, the JSON, page totals and ranges, the other reasons, `grounds`,
  `narrowed_to`, and which discussion `discussed_on` shows.

The tests also compare many small dockets with a plain model, and the scripts in test/ fill cases to their limits.
test/list_work.py counts the work that the list takes on many large dockets, and fails if one goes over its
recorded limit. That leaves out loading the docket and writing the reply.
