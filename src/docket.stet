// A case's docket is the list of what has happened to its requests. An entry is never changed or
// deleted. A wrong one is voided, and then counts for nothing.
import error
import json { Json }
import sql { Row }
import time { Date }
import server/db { Page, Tx }
import server/http { Created }
import server/owned
import server/row
import server/verbs { Verbs }
import ./access { ClerkOnCase, Person, Reader, Recorder }
import ./bates { Numbering }
import ./calendar { EnteredDate }
import ./events { Citation, Event, Recall, Remark, Ruling, Withdrawal }
import ./pages { Span }
import ./requests
import ./sets { Code }

pub fn add_routes(edit router: http.Router<Person>) {
  router.query("GET /cases/:case_id/entries", list_entries)
  router.change("POST /cases/:case_id/entries", add_entry)
  router.change("POST /cases/:case_id/entries/:id/void", void_entry)
}

// A report reads all of a case's entries at once.
const max_bytes_in_case = 8_000_000
const max_page_ranges_in_case = 20_000

pub data Entry is Row { id: Int, date: Date, event: json.AsText<Event> }

// Returns the entries that aren't void, in the order that they were entered.
pub fn load(edit tx: Tx, reader: Reader) -> List<Entry> {
  tx.all<Entry>(
    "select id, date, event from {reader.entries()} where voided_at is null order by id"
  )
}

data Record is Json, Row {
  id: Int,
  date: Date,
  event: json.AsText<Event>,
  note: Text?,
  entered_by: Int,
  entered_at: Moment,
  voided_by: Int?,
  voided_at: Moment?,
  void_reason: Text?,
}

fn list_entries(reader: Reader, edit tx: Tx, paging: owned.Wanted<100>) -> Page<Record> {
  tx.page<Record>(reader.entries(), "id", paging.page())
}

// `date` is when it happened, which may be well before it's entered.
data NewEntry is Json { date: EnteredDate, event: Event, note: Remark? = none }
data Added is Json, Row { id: Int }

fn add_entry(recorder: Recorder, edit tx: Tx, new: NewEntry) -> Created<Added> {
  entries = recorder.entries_for(new.event)
  reader = recorder.reader
  reader.case.refuse_future(new.date, Clock.now())
  check_citations(edit tx, reader, new.event.citations())
  check_served_by(edit tx, reader, new.event.must_follow(), new.date)

  match new.event {
    :withdrawal(withdrawal) => check_withdrawal(edit tx, reader, withdrawal, new.date)
    :recall(recall) => check_recall(edit tx, reader, recall, new.date)
    :acceptance(acceptance) => check_acceptance(edit tx, reader, acceptance.recall, new.date)
    :ruling(ruling) => check_ruling(edit tx, reader, ruling, new.date)
    else => {}
  }

  check_last_day(new.event, new.date)
  added = row.required(tx.execute_one<Added>("""
    insert into {entries}
      (lawsuit_id, date, event, note, entered_by, refers_to, bytes, page_ranges)
    values ({reader.case.id}, {new.date}, {json.AsText(new.event)}, {new.note},
      {recorder.writer.account_id}, {new.event.refers_to()}, {json.encode(new.event).size},
      {new.event.page_range_count()})
    returning *
    """))
  check_quota(edit tx, reader)
  Created(added)
}

fn check_citations(edit tx: Tx, reader: Reader, citations: [Citation]) {
  labels = requests.labels_of(edit tx, reader, citations)
  for citation in citations {
    number = citation.request
    known = labels.get((copy citation.set, number))
      else fail error.bad_request("that set has no request {number}", code: "unknown_request")
    if not citation.fits(known) {
      fail error.bad_request("request {number} has no such topic", code: "unknown_topic")
    }
  }
}

fn check_served_by(edit tx: Tx, reader: Reader, citations: [Citation], date: Date) {
  for set in sets.load(edit tx, reader) {
    if set.served_on > date and citations.any(citation => citation.set == set.code) {
      fail error.bad_request("it's dated before its request was served", code: "before_service")
    }
  }
}

// This isn't a rule of `Event`, since some that were saved earlier break it, and have to be read.
fn check_last_day(event: Event, date: Date) {
  last_day = event.last_day() else return
  if last_day >= date { return }
  if event is :ruling(_) {
    fail error.bad_request("its comply_by is before its own date", code: "before_ruling")
  }

  fail error.bad_request("it gives a day that's before its own date", code: "before_entry")
}

// Returns what the entry `id` says, if it's in this case, isn't void, and isn't after `date`.
fn earlier_event(edit tx: Tx, reader: Reader, id: Int, date: Date) -> Event? {
  entry = try tx.find<Entry>(reader.entries().where("voided_at is null and date <= {date}"), id)
  entry.event.value
}

// The part of one request that an entry is about.
data Coverage { is_whole: Bool = false, labels: Set<Code> = Set() }

// Fails with `code` if `citations` name a request or a topic that the entry `id` isn't `about`.
fn check_within(citations: [Citation], id: Int, about: [Citation], code: error.Sentence) {
  // An entry may cite one request several times, and covers all that those name.
  var coverage = Map<(Text, Int), Coverage>()
  for citation in about {
    edit covered = coverage.get_or_insert((copy citation.set, citation.request), Coverage {})
    if citation.topics is some(labels) {
      covered.labels.extend(labels)
    } else {
      covered.is_whole = true
    }
  }

  for citation in citations {
    number = citation.request
    covered = coverage.get((copy citation.set, number))
      else fail error.bad_request("entry {id} isn't about request {number}", code)
    if not covered.is_whole
        and citation.topics is some(labels)
        and labels.any(label => not covered.labels.has(label)) {
      fail error.bad_request("entry {id} isn't about all of those topics of request {number}", code)
    }
  }
}

fn check_withdrawal(edit tx: Tx, reader: Reader, withdrawal: Withdrawal, date: Date) {
  id = withdrawal.objection
  some(:objection(objection)) = earlier_event(edit tx, reader, id, date)
    else fail error.bad_request("entry {id} isn't an objection made by then", code: "unknown_entry")
  check_within(withdrawal.about, id, objection.about, code: "not_objected_to")
}

fn check_ruling(edit tx: Tx, reader: Reader, ruling: Ruling, date: Date) {
  id = ruling.motion
  some(:motion(motion)) = earlier_event(edit tx, reader, id, date)
    else fail error.bad_request("entry {id} isn't a motion made by then", code: "unknown_entry")
  check_within(ruling.about, id, motion.about, code: "not_moved_on")
}

// A mistyped range would leave the real pages counted, so each has to have a delivered page.
fn check_recall(edit tx: Tx, reader: Reader, recall: Recall, date: Date) {
  var numbering = Numbering.new(), spans = List<Span>()
  for entry in load(edit tx, reader) {
    if entry.date <= date and entry.event.value is :production(production) {
      for delivery in production.deliveries { spans.push(numbering.span_of(delivery.pages)) }
    }
  }

  delivered = pages.union(spans)
  for range in recall.pages {
    wanted = numbering.span_of(range)
    next = delivered.get(delivered.partition_point(span => span.last < wanted.first))
    if not (next is some(span) and span.first <= wanted.last) {
      fail error.bad_request(
        "none of pages {range.first} to {range.last} had been delivered by then",
        code: "not_delivered",
      )
    }
  }
}

fn check_acceptance(edit tx: Tx, reader: Reader, id: Int, date: Date) {
  if earlier_event(edit tx, reader, id, date) is not some(:recall(_)) {
    fail error.bad_request("entry {id} isn't a recall made by then", code: "unknown_entry")
  }
}

data Usage is Row { bytes: Int, page_ranges: Int }

fn check_quota(edit tx: Tx, reader: Reader) {
  usage = row.required(tx.one<Usage>("""
    select coalesce(sum(bytes), 0) as bytes, coalesce(sum(page_ranges), 0) as page_ranges
    from {reader.entries()} where voided_at is null
    """))

  if usage.bytes > max_bytes_in_case {
    fail error.conflict("a case can have {max_bytes_in_case} bytes of events", code: "case_full")
  }

  if usage.page_ranges > max_page_ranges_in_case {
    fail error.conflict("a case can have {max_page_ranges_in_case} page ranges", code: "case_full")
  }
}

data Voiding is Json { reason: Remark }

fn void_entry(clerk: ClerkOnCase, edit tx: Tx, id: Int, voiding: Voiding) {
  record = error.found(tx.find<Record>(clerk.reader.entries(), id))
  if record.voided_at is not none {
    fail error.conflict("it's already void", code: "already_void")
  }

  dependent = tx.one<Int>(
    "select id from {clerk.reader.entries()} where refers_to = {id} and voided_at is null order by id limit 1"
  )

  if dependent is some(other) {
    fail error.conflict("entry {other} refers to it, so void that first", code: "cited")
  }

  tx.must_change("""
    update {clerk.entries()}
    set voided_by = {clerk.writer.account_id}, voided_at = now(), void_reason = {voiding.reason}
    where id = {id}
    """)
}
