# Notes

## Open questions
1. Should a side be able to put a motion off by reopening a topic itself? Repeating `complete` no
   longer does, but `will_produce` and then `complete`, even on one day and with no pages, calls for a
   new discussion each time. The alternative is that a promise only moves `discuss_from` if the topic
   was satisfied.

## Rules that must always hold
1. Nothing is called ready for a motion until its deadline has passed and a discussion that counts
   is on record.
2. An extension moves only the requests that it names, and never makes one due sooner.
3. An objection to part of a request leaves the rest due.
4. Recalled pages don't count as produced, unless they're delivered again.
5. Nothing that's still owed drops off the list of deficiencies once its deadline has passed.
6. What a clerk entered on the docket is never lost or rewritten. A mistake is voided, and stays on
   record.
7. Only the firm's people see a case, and only its clerks change one, though an attorney may record
   a discussion. No write is saved after its caller's token was revoked or replaced.
8. A withdrawal changes nothing about a topic that its objection wasn't withholding.
9. A topic is never satisfied by an answer from before an objection that withheld it was lifted.
10. No new entry or correction puts an entry before the service of a request that it cites, except to
    deliver pages, even when two clerks act at once.

## Other rules
- A discussion doesn't count if it came before the deficiency. For a withheld topic, it has to be on
  or after the latest objection or recall that stands. For any other, it has to be after the
  deadline, and not before the topic was last narrowed or reopened, or had pages recalled or an
  objection lifted. A recall counts for that even if its pages came back, but not if they were only
  delivered for the topic afterward.
- Calling a topic finished moves `discuss_from` too, but only the first time, or the first since it
  was last reopened. A recall or a narrowing isn't a reopening. Nor is a `will_produce` for a topic
  that's open already.
- A promised date is shown, but doesn't move the deadline. If the other side agrees to it, the clerk
  enters an extension.
- Pages alone leave a topic promised, until the responding side says that it has finished.
- A topic whose pages were recalled is withheld, until those pages are delivered again or the
  requesting side accepts the recall.
- Each recall needs its own acceptance. Recalling the same pages again calls for a new discussion, as
  a second objection does.
- A topic that the sides agreed to drop has a fifth status, `dropped`. It shows no `grounds` and no
  `discussed_on`. A later narrowing to a `scope` is shown in `narrowed_to`, but doesn't bring it back.
- Everyone in the firm sees every case. There are no ethical walls between cases.
- Results go by each entry's `date`, and not by the order of entry. Within one day, a recall comes
  after a delivery, and `complete` or `none_exist` comes after whatever reopens a topic.
- A later `will_produce` reopens a topic that was called finished. It's then owed until it's called
  finished again, that day or later.
- While `none_exist` stands, a delivery for the topic on a later day reopens it in the same way. It
  stands until the topic is reopened, even if `complete` is said too. Further deliveries don't move
  `discuss_from`, and pages after a plain `complete` reopen nothing.
- Lifting an objection that withheld a topic reopens it. A `complete`, `completes` or `none_exist`
  from an earlier day no longer finishes it, and one from that day or later does. Until then it's
  `partly_produced` if it has pages in hand, else `will_produce` if that was ever answered, else
  `no_response`.
- `complete` with no pages in hand leaves a topic promised. Having nothing is said by `none_exist`.
- A standing objection withholds a topic even if pages were produced for it, or its scope was
  narrowed. With `is_withholding: false`, it's only on record, and isn't an answer either.
- A withdrawal affects only the topics that both it and its objection cover. It may cite a whole
  request, and then means those topics.
- A withdrawal that names, by label, a topic that its objection doesn't cover is refused whole, with
  400 `not_objected_to`, as is one that cites a request that its objection doesn't. Any that's
  already on a docket stays, and counts for the topics that both cover.
- An objection is lifted from a topic on the date of the earliest withdrawal that covers it and isn't
  void. A later withdrawal of it is accepted, and doesn't move that topic's `discuss_from`.
- Withdrawing an objection that's only on record is accepted, and moves nothing.
- A topic is the smallest thing that can be objected to. For an objection to less, the clerk first
  splits the topic by correcting the request.
- A citation of a whole request also covers topics that are added to it later.
- An extension's date is taken as it is, even on a weekend. With several, the latest date counts.
- A Bates prefix names the same pages throughout a case, so a recall reaches every set.
- Nothing may be dated after today at the court.
- An entry that's dated before the service of a request that it cites is refused whole, with 400
  `before_service`. That includes a production's `completes`, but earlier pages may be delivered for a
  later request. Any such entry that's already on a docket stays, and counts.
- A correction that moves a set's `served_on` later is refused whole, with 409 `before_service` and an
  entry's id in the message, if an entry that isn't void cites the set and is dated before the new day.
  A production counts only if its `completes` cites the set. Keeping the date, or moving it earlier,
  is accepted.
- Each recalled range has to have at least one page that had been delivered by then.
- A request or topic that an entry cites can't be removed, nor an objection or recall voided while
  an entry refers to it. Void that entry first.
- Correcting a case, a set or a request replaces it, with no history, and applies at once. That an
  entry isn't in the future, and that its recalled ranges were delivered, is only checked when it's made.
- A production may be voided though a recall names its pages. The recall stays, and applies again if the
  production is entered afresh.
- Void entries don't count toward a case's limits. If a page of the docket has dozens of very large ones,
  it gets 507, and has to be asked for with a smaller `limit`.
- Revoking account 1's token doesn't end `ADMIN_TOKEN`. That takes a new setting and a restart.
