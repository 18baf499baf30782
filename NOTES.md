# Notes

## Rules that must always hold
1. Nothing is called ready for a motion until its deadline has passed and a discussion that counts
   is on record.
2. An extension moves only the requests that it names, and never makes one due sooner.
3. An objection to part of a request leaves the rest due.
4. Recalled pages don't count as produced, unless they're delivered again.
5. Nothing that's still owed drops off the list of deficiencies once its deadline has passed.
6. What a clerk entered on the docket is never lost or rewritten. A mistake is voided, and stays on
   record.
7. Only the firm's people see a case, and only its clerks change one, though an attorney may record
   a discussion. No write is saved after its caller's token was revoked or replaced.
8. A withdrawal changes nothing about a topic that its objection wasn't withholding.
9. A topic is never satisfied by an answer from before an objection that withheld it was lifted.
10. No new entry or correction puts an entry before the service of a request that it cites, except to
    deliver pages, even when two clerks act at once.
11. Once a motion is first granted for a topic, the topic stays on the list until it's called finished
    that day or later, is dropped, or is denied by a later ruling.
12. Only a ruling, or voiding one, moves `comply_by`.
13. A motion or a ruling changes nothing about a topic that it doesn't cover.
14. A narrowing settles nothing for a topic that it doesn't cover, and no objection from a later day.
15. A narrowing that doesn't say `settles` lifts no objection, so a case with none that does keeps the
    reports that it had before there were settlements, but for `promised_by` and `narrowed_to`.
16. No correction removes a topic that a standing entry, other than an extension, covers, even when two
    clerks act at once.
17. A topic never shows a promised date that was given before it last went from finished to open. Where
    this and rule 8 clash, rule 8 wins: a withdrawal or a settlement that's dated on or after the topic's
    drop, or a denial that no grant has followed, leaves its `promised_by` alone. An earlier one may end it.

## Other rules
- A discussion doesn't count if it came before the deficiency. For a withheld topic, it has to be on
  or after the latest objection or recall that stands. For any other, it has to be after the
  deadline, and not before the topic was last narrowed or reopened, or had pages recalled or an
  objection lifted. A recall counts for that even if its pages came back, but not if they were only
  delivered for the topic afterward. Either way, it can't be from before a `no_decision` on the topic.
- Calling a topic finished moves `discuss_from` too, but only the first time, or the first since it
  was last reopened. A recall isn't a reopening. Nor is a narrowing that lifts no objection, or a
  `will_produce` for a topic that's open already.
- A fresh promise that reopens a topic calls for a fresh discussion, however often that happens. An
  attorney who sees stalling can move anyway.
- A promised date is shown, but doesn't move the deadline. If the other side agrees to it, the clerk
  enters an extension.
- `promised_by` is from the latest promise that gave a date, or within a day, is the latest date. Once a
  topic that was called finished is reopened, only promises from the day of its latest such reopening on
  count, even if it's called finished again. A recall or a new objection isn't a reopening.
- Pages alone leave a topic promised, until the responding side says that it has finished.
- A topic whose pages were recalled is withheld, until those pages are delivered again or the
  requesting side accepts the recall.
- Each recall needs its own acceptance. Recalling the same pages again calls for a new discussion, as
  a second objection does.
- A topic that the sides agreed to drop has a fifth status, `dropped`. It shows no `grounds` and no
  `discussed_on`. A later narrowing to a `scope` is shown in `narrowed_to`, but doesn't bring it back.
- Everyone in the firm sees every case. There are no ethical walls between cases.
- Results go by each entry's `date`, and not by the order of entry. Within one day, a recall comes
  after a delivery, and `complete` or `none_exist` comes after whatever reopens a topic.
- `narrowed_to` is from the latest day that has a scope. Within that day, a grant's scope beats a
  narrowing's, and among grants with a scope the later `comply_by` wins. A tie that's left goes to the last
  entered, as an exception to the rule above.
- A later `will_produce` reopens a topic that was called finished. It's then owed until it's called
  finished again, that day or later.
- While `none_exist` stands, a delivery for the topic on a later day reopens it in the same way. It
  stands until the topic is reopened, even if `complete` is said too. Further deliveries don't move
  `discuss_from`, and pages after a plain `complete` reopen nothing.
- Lifting an objection that withheld a topic reopens it. A `complete`, `completes` or `none_exist`
  from an earlier day no longer finishes it, and one from that day or later does. Until then it's
  `partly_produced` if it has pages in hand, else `will_produce` if that was ever answered, else
  `no_response`.
- `complete` with no pages in hand leaves a topic promised. Having nothing is said by `none_exist`.
- A standing objection withholds a topic even if pages were produced for it, or its scope was
  narrowed without `settles`. With `is_withholding: false`, it's only on record, and isn't an answer
  either.
- A settlement, which is a narrowing with `settles: true`, lifts every objection dated that day or
  earlier from the topics that it covers, whatever the grounds. A later objection or a contested recall
  still withholds them, and it ends no motion and no order. One that lifts an objection reopens the topic,
  so rule 9 has no exception.
- A settlement is accepted with nothing to settle. For a topic from which it lifts no objection, it's
  an ordinary narrowing, and reopens nothing.
- A settled objection can still be voided. Voiding the settlement brings back those that nothing else
  has lifted.
- A withdrawal affects only the topics that both it and its objection cover. It may cite a whole
  request, and then means those topics.
- A withdrawal that names, by label, a topic that its objection doesn't cover is refused whole, with
  400 `not_objected_to`, as is one that cites a request that its objection doesn't. Any that's
  already on a docket stays, and counts for the topics that both cover.
- An objection is lifted from a topic on the date of the earliest withdrawal, settlement or grant that
  lifts it and isn't void. A later withdrawal of it is accepted, and neither reopens that topic nor moves
  its `discuss_from`.
- Withdrawing an objection that's only on record is accepted, and moves nothing.
- A motion is accepted whatever its topics' stage. It's pending for a topic until a ruling on it covers
  that topic, and more rulings on it are accepted after that.
- A ruling covers the topics that both it and its motion cover. It may cite a whole request, and then
  means those topics. It's refused whole with 400 `unknown_entry` unless it names a motion made by then,
  and with 400 `not_moved_on` if it cites a request, or names a topic, that the motion doesn't cover.
- A grant whose `comply_by` is before its own date gets 400 `before_ruling`. That day is taken as it is,
  even on a weekend.
- Of a topic's grants and denials, on all its motions, the latest by date is in force. Within a day, a
  grant beats a denial, and the later `comply_by` wins. A `no_decision` leaves that in force.
- A motion's earliest grant for a topic lifts every objection to it dated that day or earlier, and
  reopens it even if there was none. Later grants on that motion lift and reopen nothing. A contested
  recall still withholds the topic, as does a later objection.
- Any grant's `scope` counts as a narrowing's does, even once that grant is no longer in force.
- While a denial is in force, no objection withholds the topic or shows in its `grounds`. Nor does a
  recall from that day or earlier withhold it, though those pages stay recalled. The topic is excused,
  whatever is answered or produced, unless it's dropped or a later recall withholds it.
- A withdrawal or a settlement made while a denial is in force still lifts its objections, and so reopens
  the topic. That shows if a motion that was granted before the denial is granted again after it.
- A satisfied topic still shows `discussed_on` if a discussion counts, whatever motions it has had.
- A topic is the smallest thing that can be objected to. For an objection to less, the clerk first
  splits the topic by correcting the request. If an entry covers it, one part has to keep its label.
- A citation of a whole request also covers topics that are added to it later.
- An extension's date is taken as it is, even on a weekend. With several, the latest date counts.
- An `until` or a `promised_by` may be the entry's own date. An entry with an earlier one that's already on
  a docket stays, and counts.
- A Bates prefix names the same pages throughout a case, so a recall reaches every set.
- Nothing may be dated after today at the court.
- An entry that's dated before the service of a request that it cites is refused whole, with 400
  `before_service`. That includes a production's `completes`, but earlier pages may be delivered for a
  later request. Any such entry that's already on a docket stays, and counts.
- A correction that moves a set's `served_on` later is refused whole, with 409 `before_service` and an
  entry's id in the message, if an entry that isn't void cites the set and is dated before the new day.
  A production counts only if its `completes` cites the set. Keeping the date, or moving it earlier,
  is accepted.
- Each recalled range has to have at least one page that had been delivered by then.
- A request that any entry cites, even an extension, can't be deleted, nor an objection, recall or motion
  voided while an entry refers to it. Void that entry first.
- Whether a wording has moved goes by one correction alone, so a move that's made in two isn't caught. Nor
  is it a move to copy a wording to another label, if no label loses it.
- Correcting a case, a set or a request replaces it, with no history, and applies at once. That an
  entry isn't in the future, and that its recalled ranges were delivered, is only checked when it's made.
- A production may be voided though a recall names its pages. The recall stays, and applies again if the
  production is entered afresh.
- Void entries don't count toward a case's limits. If a page of the docket has dozens of very large ones,
  it gets 507, and has to be asked for with a smaller `limit`.
- Revoking account 1's token doesn't end `ADMIN_TOKEN`. That takes a new setting and a restart.
