# Reviews

## 2027-01-08, after settlements (5b4a0b6)
**No bug found.** All of this went through the server, under `stet run`:
- 4,000 random dockets, with every kind of entry, voiding and many same-day ties, against a new
  day-by-day model. The refusals, topics, page ranges and filtered lists all agreed.
- Odd text, dates, zones, ids and fields. Strangers, each role, and ids from another case.
- Repeated `Idempotency-Key`s, 200 rounds of six conflicting writes at once, and `kill -9` amid 1,500
  retried writes. Nothing was lost or entered twice.
- A case filled to 8 MB with 75,000 ordinary entries. Its list took 0.8 s, and 16 at once took 4 s.

### For the owner to decide
Each of these was seen. None is called a bug, since an owner could have wanted it, and README.md or
NOTES.md gives all but the last two. Dates are in 2026, and the request was due on 07-01.
1. **A settlement doesn't clear a topic that was already produced in full.** An objection on 06-20, pages
   with `completes` on 06-25 and a settlement on 07-15 leave it `promised`, `partly_produced` and on the
   list, until it's called finished again. The ticket opens with just such a topic. This is the open
   question in NOTES.md.
2. **A dropped topic stays off the list even if the court orders it produced.** Dropped on 06-25, and
   granted on 08-01 with `comply_by` 08-15, it's still `dropped` and `closed` after that day. A later
   settlement doesn't bring it back either. Only voiding the drop does.
3. **An agreement made after a denial isn't tracked.** After a denial on 08-01, a settlement on 08-05 and
   a promise to produce by 09-01, the topic is still `excused` and `closed`, with nothing produced.
4. **A topic that's added to a request can be closed from the start.** If the whole request had been
   produced and called complete, a new topic is at once `satisfied`, with those pages. If it had been
   dropped, the new one is `dropped`. That suits splitting a topic, but hides one that was overlooked.
5. **A bare `complete` discharges an order.** With pages from 06-25, a grant on 08-01 and `complete` on
   08-02, the topic is `fully_produced`, though no page came after the grant.
6. **A topic can be ready on the day that it's settled.** If the discussion that led to the settlement is
   from the same day, it counts, and an overdue topic is `ready` before they've had a day to produce.
7. **The other side can keep a topic from being ready.** A repeated objection, or a `will_produce` after
   a `complete`, sends it back to `needs_discussion` each time.
8. **A correction leaves no history.** A `PUT` of a case that leaves out `holidays` erases them, which
   moved a deadline from 07-02 to 07-01, and nothing shows what they were.
9. **Access is broad.** Every account reads every case. Revoking account 1's token gets 204, and
   `ADMIN_TOKEN` goes on working.
10. **A misspelled filter is ignored.** `deficiencies?stag=ready` gets 200 and the whole list, though a
    misspelled field in a body gets 400.
11. **A contrived case can time out.** It had 19,999 recalled ranges on each of 5,000 topics, and 8 MB of
    objections that each cited every request 20 times, with 20 grounds. Its list took 18 s in the
    development build, and six at once all got 504 after 30 s.
