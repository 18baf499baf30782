# Notes
README.md explains the words that are used here, and has the main rules. Comments in the code, and
README.md, cite the first list by number.

## Rules that must always hold
1. Nothing is called ready for a motion until its deadline has passed and a discussion that counts
   is on record.
2. An extension moves only the requests that it names, and never makes one due sooner.
3. An objection to part of a request leaves the rest due.
4. Recalled pages don't count as produced, unless they're delivered again.
5. Nothing that's still owed drops off the list of deficiencies once its deadline has passed.
6. What a clerk entered on the docket is never lost or rewritten. A mistake is voided, and stays on
   record.
7. Only the firm's people see a case, and only its clerks change one, though an attorney may record
   a discussion. No write is saved after its caller's token was revoked or replaced.
8. A withdrawal changes nothing about a topic that its objection wasn't withholding.
9. A topic is never satisfied by an answer from before an objection that withheld it was lifted.
10. No new entry or correction puts an entry before the service of a request that it cites, except to
    deliver pages, even when two clerks act at once.
11. Once a motion is first granted for a topic, the topic stays on the list until it's called finished
    that day or later, is dropped, or is denied by a later ruling.
12. Only a ruling, or voiding one, moves `comply_by`.
13. A motion or a ruling changes nothing about a topic that it doesn't cover.
14. A narrowing settles nothing for a topic that it doesn't cover, and no objection from a later day.
15. A narrowing that doesn't say `settles` lifts no objection.
16. No correction removes a topic that a standing entry, other than an extension, covers, even when two
    clerks act at once.
17. A topic never shows a promised date that was given before it last went from finished to open. Where
    this and rule 8 clash, rule 8 wins: a withdrawal or a settlement that's dated on or after the topic's
    drop, or a denial that no grant has followed, leaves its `promised_by` alone. An earlier one may end it.

## Other rules

### Dates
- Results go by each entry's `date`, and not by the order of entry. Nothing may be dated after today at the
  court. An `until` or a `comply_by` is taken as it is, even on a weekend.
- Within a day, a grant beats a denial, and of two grants the later `comply_by` wins.
- `narrowed_to` is from the latest day on which a narrowing or a grant gave a scope, even if that grant is no
  longer in force. Within that day, a grant's scope beats a narrowing's, and among grants with a scope the
  later `comply_by` wins. Only a tie that's left goes by the order of entry, to the last entered.
- `promised_by` is from the latest promise that gave a date, or within a day, is the latest date. A promise
  doesn't count if the topic was called finished that day or later, and was then reopened, even once it's
  called finished again. Rule 17 has the exception.

### Discussions
- A withheld topic's `discuss_from` is the day of the latest `no_decision`, or objection or recall that
  withholds it. So objecting again, or recalling the same pages again, calls for a new discussion.
- Any other topic's `discuss_from` is the latest of these:
  - The day after its deadline.
  - The day of a `no_decision`, of a narrowing or a grant that gave a scope, or of a withdrawal that lifted an
    objection.
  - The day of a recall of pages that had been delivered for it by then, even if they came back.
  - The day that it last went from open to called finished, or back, however often that happens. Saying the
    same again moves nothing. An attorney who sees stalling can move anyway.
- A satisfied topic still shows `discussed_on` if a discussion counts, whatever motions it has had. A dropped
  or excused one doesn't, and no closed topic shows `discuss_from`.

### Lifting and reopening
- An objection is lifted once, on the date of the earliest entry that lifts it and isn't void. A later
  withdrawal of it is accepted, and moves nothing, as is a withdrawal of one that's only on record. A
  settlement that lifts nothing from a topic is an ordinary narrowing for it.
- A settled objection can still be voided. Voiding the settlement brings back those that nothing else has
  lifted.
- A motion's earliest grant reopens a topic even if it had no objection. Neither a grant nor a settlement
  ends a contested recall, and a settlement ends no motion and no order.
- A withdrawal or a settlement made while a denial is in force still lifts its objections, and so reopens
  the topic. That shows if a motion that was granted before the denial is granted again after it.
- `none_exist` stands until the topic is reopened, even if `complete` is said too.
- Nothing brings back a dropped topic, though a later scope is shown in `narrowed_to`. Neither a dropped
  topic nor one with a denial in force shows any `grounds`.

### Pages
- A Bates prefix names the same pages throughout a case, so a recall reaches every set.
- Each recalled range has to have at least one page that had been delivered by then.
- Each recall needs its own acceptance. Neither that nor a denial brings its pages back.
- A production may be voided though a recall names its pages. The recall stays, and applies again if the
  production is entered afresh.

### What's refused
- A withdrawal or a ruling is refused whole with 400 `unknown_entry`, unless it refers to an objection or a
  motion made by then. It gets 400 `not_objected_to` or `not_moved_on` if it cites a request, or names a
  topic, that this doesn't cover.
- A motion is accepted whatever its topics' stage, and may have any number of rulings.
- Moving a set's `served_on` later gets 409 `before_service`, and an entry's id in the message, if an entry
  that isn't void would then be before service. For a production, only its `completes` counts, both here and
  when it's entered. Keeping the date, or moving it earlier, is accepted.
- A request that any entry cites, even an extension, can't be deleted, nor an objection, recall or motion
  voided while an entry refers to it. Void that entry first.
- A topic is the smallest thing that can be objected to. For an objection to less, the clerk first splits
  the topic by correcting the request. If an entry covers it, one part has to keep its label.
- Whether a wording has moved goes by one correction alone, so a move that's made in two isn't caught. Nor
  is it a move to copy a wording to another label, if no label loses it.
- Correcting a case, a set or a request replaces it, with no history, and applies at once. That an entry
  isn't in the future, and that its recalled ranges were delivered, is only checked when it's made.
- An entry that's already on a docket stays, and counts, though it would now be refused for being before
  service, or for an `until` or a `promised_by` that's too early. A withdrawal that names a topic outside its
  objection counts for those that both cover.

### Access and limits
- Everyone in the firm sees every case. There are no ethical walls between cases.
- Revoking account 1's token doesn't end `ADMIN_TOKEN`. That takes a new setting and a restart.
- Void entries don't count toward a case's limits. If a page of the docket has dozens of very large ones,
  it gets 507, and has to be asked for with a smaller `limit`.
