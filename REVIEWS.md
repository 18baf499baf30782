# Reviews

## 2027-01-08, a second look (c34063b)
**Two bugs were found,** the second a small one. In each case below, set P1 was due on 07-01, its request 1
has topics a and b, and dates are in 2026.

### Bug 1: a correction can delete a topic that the court has ordered produced
**Input.** An objection on 06-20, a motion on 07-20, and its grant on 08-01 with `comply_by` 08-15, each
with `"about": [{"set": "P1", "request": 1}]`. Pages 1-9 with `completes` for a on 08-10. The list has just
b, as `order_overdue`. A clerk then corrects the request, and leaves b out:

    PUT /cases/1/sets/P1/requests/1
    {"wording": "w", "topics": [{"label": "a", "wording": "about a"}]}

**The right answer** is 409 `cited`, with b still on the list. That's what happens when the same three
entries say `"topics": ["a", "b"]`. Rule 11 in NOTES.md keeps a granted topic on the list until it's
called finished, dropped or denied, and rule 5 says that nothing which is still owed drops off. NOTES.md
also says that a topic which an entry cites can't be removed.

**The program** answers 204, and the list is empty. The request reads as wholly satisfied. Topic b and its
wording are gone, and the docket has no sign that it existed, or of who removed it.

### Bug 2: `narrowed_to` goes by the order of entry, and can be from the grant that lost
**Input.** A motion for a on 07-20, and two grants of it, both dated 08-01. The first that's entered has
`comply_by` 09-15 and the scope "2020 to 2024". The second has `comply_by` 08-15 and "2024 only".

**The right answer** is the same in either order of entry, since NOTES.md says that results go by each
entry's date, "and not by the order of entry". It also says that within a day the later `comply_by` wins,
so one would expect 09-15 with "2020 to 2024".

**The program** shows 09-15 with "2024 only", which neither grant ordered. Entered the other way round, it
shows 09-15 with "2020 to 2024". Two narrowings of one day also show whichever was entered last. If the
owner wants that for narrowings, NOTES.md has to say so.

### What else was tried
This was on the release build, which the last review didn't run. None of it showed another bug.
- 2,000 random dockets, each entered in two orders. Only `narrowed_to` differed, in 53 of them. The order
  of `grounds` and of page ranges, and a motion's id, weren't compared.
- Upgrades from five earlier builds, with 150 random dockets each. Every case, set and entry read back the
  same, and a retry across the upgrade wasn't done twice. Reports were the same from the last two builds.
  Some differed from the three older ones, whose rules have since changed, and I didn't trace those.
- Two copies on one database: 150 rounds of conflicting writes, one key used by two people and on both
  copies, and a token that was revoked on one copy while its request was being sent to the other.
- 1,500 retried writes while connections to the database were cut 340 times, and then an outage. Nothing
  was lost or entered twice, and the service came back by itself.
- 1,000 random deadline rules against another calendar, and a deadline and an order that ended today, in
  598 time zones, of which 109 were already in tomorrow.
- Misspelled, null and repeated fields deep in a body, and odd paging.
- Recalls and corrections on full dockets, which took under 0.2 s. The last review's contrived case (its
  item 11), built again, took 5 s, and six at once all got 200 in 13 s.

### For the owner to decide
Each of these was seen, and isn't in the last review's list. An owner could have wanted it.
1. **Denying any later motion ends an overdue order.** After a grant with `comply_by` 08-15, a second motion
   that's denied on 09-10 leaves the topic `excused`, with no `comply_by`. So a clerk mustn't enter a lost
   motion for sanctions as `denied`.
2. **Relettering topics moves their history.** After `none_exist` for a, a correction that inserts a new
   topic as a, and calls the old one b, gets 204. The new topic is `satisfied`, and the old `unanswered`.
3. **A wider scope doesn't reopen a topic.** One that was narrowed to "2024 only" and produced in full is
   still `satisfied` after a narrowing to "2020 to 2024", and shows that scope as `fully_produced`.
4. **Any later range that spans recalled pages brings them back.** Pages 1-3 were recalled. A later
   delivery entered as 1-900, about nothing, took their topic from `withheld` to `satisfied`.
5. **An extension that does nothing gets 201.** That's so for one dated 12-20 with `until` 2026-01-15, a
   likely slip for 2027, and for one that's agreed to shorten an earlier extension.
6. **`promised_by` can be stale.** A promise for 07-15 was kept. After a new one with no date on 10-01, the
   reopened topic still shows 07-15. A `promised_by` from before the request's service is accepted too.
7. **A case with 20,000 page ranges can't take a recall.** It gets 409 `case_full`, so the pages go on
   counting. A clerk who enters a range for each document gets there with 20,000 documents.
8. **An older copy ignores settlements, with no warning.** The build from before them (81985e2) runs beside
   this one, and starts after it. It shows a settled topic as `withheld`, and its docket omits `settles`.
9. **An admin can make entries in anyone's name,** by issuing that person a token and using it.
10. **Nothing removes a set or a case that was entered by mistake, or changes a person's role.**
11. **Many large reports at once take a lot of memory.** On a full case whose list takes 1.3 s, 16 at once
    all got 200, but 27 of 64 and 155 of 200 got 503 or 504. The process peaked at about 13 GB. Other
    cases still answered, in 3 s at worst.
12. **`/healthz` says `ok` while the database can't be reached,** and reports get 503.

## 2027-01-08, after settlements (5b4a0b6)
**No bug found.** All of this went through the server, under `stet run`:
- 4,000 random dockets, with every kind of entry, voiding and many same-day ties, against a new
  day-by-day model. The refusals, topics, page ranges and filtered lists all agreed.
- Odd text, dates, zones, ids and fields. Strangers, each role, and ids from another case.
- Repeated `Idempotency-Key`s, 200 rounds of six conflicting writes at once, and `kill -9` amid 1,500
  retried writes. Nothing was lost or entered twice.
- A case filled to 8 MB with 75,000 ordinary entries. Its list took 0.8 s, and 16 at once took 4 s.

### For the owner to decide
Each of these was seen. None is called a bug, since an owner could have wanted it, and README.md or
NOTES.md gives all but the last two. Dates are in 2026, and the request was due on 07-01.
1. **A settlement doesn't clear a topic that was already produced in full.** An objection on 06-20, pages
   with `completes` on 06-25 and a settlement on 07-15 leave it `promised`, `partly_produced` and on the
   list, until it's called finished again. The ticket opens with just such a topic. This is the open
   question in NOTES.md.
2. **A dropped topic stays off the list even if the court orders it produced.** Dropped on 06-25, and
   granted on 08-01 with `comply_by` 08-15, it's still `dropped` and `closed` after that day. A later
   settlement doesn't bring it back either. Only voiding the drop does.
3. **An agreement made after a denial isn't tracked.** After a denial on 08-01, a settlement on 08-05 and
   a promise to produce by 09-01, the topic is still `excused` and `closed`, with nothing produced.
4. **A topic that's added to a request can be closed from the start.** If the whole request had been
   produced and called complete, a new topic is at once `satisfied`, with those pages. If it had been
   dropped, the new one is `dropped`. That suits splitting a topic, but hides one that was overlooked.
5. **A bare `complete` discharges an order.** With pages from 06-25, a grant on 08-01 and `complete` on
   08-02, the topic is `fully_produced`, though no page came after the grant.
6. **A topic can be ready on the day that it's settled.** If the discussion that led to the settlement is
   from the same day, it counts, and an overdue topic is `ready` before they've had a day to produce.
7. **The other side can keep a topic from being ready.** A repeated objection, or a `will_produce` after
   a `complete`, sends it back to `needs_discussion` each time.
8. **A correction leaves no history.** A `PUT` of a case that leaves out `holidays` erases them, which
   moved a deadline from 07-02 to 07-01, and nothing shows what they were.
9. **Access is broad.** Every account reads every case. Revoking account 1's token gets 204, and
   `ADMIN_TOKEN` goes on working.
10. **A misspelled filter is ignored.** `deficiencies?stag=ready` gets 200 and the whole list, though a
    misspelled field in a body gets 400.
11. **A contrived case can time out.** It had 19,999 recalled ranges on each of 5,000 topics, and 8 MB of
    objections that each cited every request 20 times, with 20 grounds. Its list took 18 s in the
    development build, and six at once all got 504 after 30 s.
