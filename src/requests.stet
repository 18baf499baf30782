// The numbered requests in a set. A clerk divides each into topics, which are tracked separately.
import error
import json { Json }
import sql { Row }
import server/db { Tx }
import server/http { Created }
import server/row
import server/verbs { Verbs }
import ./access { ClerkOnCase, Person, Reader }
import ./docket { Entry }
import ./events { Citation, Event }
import ./findings { TopicName }
import ./meaning
import ./rules
import ./sets { Code }

pub fn add_routes(edit router: http.Router<Person>) {
  router.change("POST /cases/:case_id/sets/:set/requests", add_requests)
  router.change("PUT /cases/:case_id/sets/:set/requests/:number", correct_request)
  router.change("DELETE /cases/:case_id/sets/:set/requests/:number", delete_request)
}

const max_topics_in_case = 5_000

pub type Number = Int where 1 <= it <= 99_999

type Wording = Text where not it.is_blank() and it.size <= 10_000, "must be 1 to 10,000 bytes"

pub type TopicWording = Text
  where not it.is_blank() and it.size <= 2_000, "must be 1 to 2,000 bytes"

pub data Topic { label: Code, wording: TopicWording }
pub Topic is Json { is_saved = true }

pub type Topics = List<Topic>
  where 1 <= it.size <= 50 and has_unique_labels(it), "must be 1 to 50 topics with different labels"

fn has_unique_labels(topics: [Topic]) -> Bool {
  topics.all(topic => topics.count(other => other.label == topic.label) == 1)
}

pub data Request is Row {
  set_code: Code,
  number: Number,
  wording: Text,
  topics: json.AsText<Topics>,
}

pub fn Request.topic_list(self) -> [Topic] { @topics.value }

pub fn in_set(edit tx: Tx, reader: Reader, set: Str) -> List<Request> {
  tx.all<Request>("select * from {reader.requests()} where set_code = {set} order by number")
}

pub fn find(edit tx: Tx, reader: Reader, set: Str, number: Int) -> Request {
  error.found(
    tx.one<Request>(
      "select * from {reader.requests()} where set_code = {set} and number = {number}"
    )
  )
}

data Labeled is Row { set_code: Text, number: Int, labels: List<Text> }

// Returns the topics' labels by set and number, for at least those requests that are cited.
pub fn labels_of(edit tx: Tx, reader: Reader, cited: [Citation]) -> Map<(Text, Int), List<Text>> {
  codes = Set.of(cited.map(citation => copy citation.set))
  numbers = Set.of(cited.map(citation => Int(citation.request)))
  found = tx.all<Labeled>("""
    select set_code, number,
      array(select topic ->> 'label' from jsonb_array_elements(request.topics) topic) as labels
    from {reader.requests()} where set_code = any({codes}) and number = any({numbers})
    """)
  Map.of(found, request => ((copy request.set_code, request.number), copy request.labels))
}

// Fails if an entry has a citation of this request for which `is_lost` is true.
fn check_uncited(
  entries: [Entry],
  set: Str,
  number: Int,
  is_lost: pure fn(Event, Citation) -> Bool,
) {
  claim every entry: Entry, about: Citation {
    if succeeds and entries.has(entry) and meaning.cites(entry.event.value, about) {
      not (about.set == set and about.request == number and is_lost(entry.event.value, about))
    }
  }

  claim succeeds or any event: Event, about: Citation { is_lost(event, about) }

  for entry in entries {
    event = entry.event.value
    for citation in event.citations() {
      if citation.set == set and citation.request == number and is_lost(event, citation) {
        fail error.conflict("entry {entry.id} cites it, so void that first", code: "cited")
      }
    }
  }
}

fn check_quota(edit tx: Tx, reader: Reader) {
  topics = row.required(
    tx.one<Int>("select coalesce(sum(jsonb_array_length(topics)), 0) from {reader.requests()}")
  )

  if topics > max_topics_in_case {
    fail error.conflict("a case can have {max_topics_in_case} topics", code: "case_full")
  }
}

data NewRequest is Json { number: Number, wording: Wording, topics: Topics }
data NewRequests is Json { requests: List<NewRequest> }
data NewRow is Row { lawsuit_id: Int, request: Request }
data Added is Json { added: Int }

// Adds all of them, or none.
fn add_requests(clerk: ClerkOnCase, edit tx: Tx, set: Code, new: NewRequests) -> Created<Added> {
  _ = sets.find(edit tx, clerk.reader, set)
  var taken =
    Set.of(tx.all<Int>("select number from {clerk.reader.requests()} where set_code = {set}"))

  var rows = List<NewRow>()
  for NewRequest { number, wording, topics } in new.requests {
    if taken.has(number) {
      fail error.conflict("the set already has a request {number}", code: "number_taken")
    }

    taken.add(number)
    request = Request { set_code: set, number, wording, topics: json.AsText(topics) }
    rows.push(NewRow { lawsuit_id: clerk.reader.case.id, request })
  }

  added = tx.insert_all(clerk.requests(), rows)
  check_quota(edit tx, clerk.reader)
  Created(Added { added })
}

data Correction is Json { wording: Wording, topics: Topics }

// Whether `from`'s label loses its wording, and `to`'s gains it.
spec fn moves(before: [Topic], after: [Topic], from: Topic, to: Topic) -> Bool {
  from.wording == to.wording and not after.has(from) and not before.has(to)
}

// The topics, from both before and after, whose wording one label loses and another gains.
fn relettered(before: [Topic], after: [Topic]) -> List<Topic> {
  claim every from in before {
    every to in after {
      if moves(before, after, from, to) { result.has(from) and result.has(to) }
    }
  }

  claim result.is_empty() or any from in before {
    any to in after { moves(before, after, from, to) }
  }

  lost = before.filter(topic => not after.has(topic))
  gained = after.filter(topic => not before.has(topic))
  lost.filter(topic => gained.any(other => other.wording == topic.wording))
    + gained.filter(topic => lost.any(other => other.wording == topic.wording))
}

spec fn Request.name_of(self, topic: Topic) -> TopicName {
  TopicName { set: @set_code, request: @number, label: topic.label }
}

// Fails if giving the request these topics would part one from its entries.
fn Request.check_correction(self, topics: [Topic], entries: [Entry]) {
  // No topic is removed if an entry bears on it.
  claim every topic in @topic_list() {
    if succeeds and not any kept in topics { kept.label == topic.label } {
      every entry in entries { not rules.bears_on(entry, @name_of(topic)) }
    }
  }

  // No wording goes from one label to another if an entry names either.
  claim every from in @topic_list() {
    every to in topics {
      if succeeds and moves(@topic_list(), topics, from, to) {
        every entry in entries {
          not rules.names(entry, @name_of(from)) and not rules.names(entry, @name_of(to))
        }
      }
    }
  }

  // Topics can always be added, reordered and otherwise reworded.
  claim succeeds or any from in @topic_list() {
    (not any kept in topics { kept.label == from.label })
      or any to in topics { moves(@topic_list(), topics, from, to) }
  }

  removed = @topic_list().filter(topic => not topics.any(other => other.label == topic.label))
  displaced = Set.of((removed + relettered(@topic_list(), topics)).map(topic => copy topic.label))

  prove every from in @topic_list() {
    every to in topics {
      if moves(@topic_list(), topics, from, to) {
        displaced.has(from.label) and displaced.has(to.label)
      }
    }
  }

  check_uncited(entries, @set_code, @number, (event, citation) => {
    if citation.topics is some(labels) {
      labels.any(label => displaced.has(label))
    } else {
      event.whole_request_means_every_topic() and not removed.is_empty()
    }
  })

  prove every entry: Entry, about: Citation {
    if entries.has(entry)
        and meaning.cites(entry.event.value, about)
        and about.set == @set_code
        and about.request == @number {
      if about.topics is some(labels) {
        every label in labels { not displaced.has(label) }
      } else {
        removed.is_empty() or not entry.event.value.whole_request_means_every_topic()
      }
    }
  }

  prove every entry: Entry, topic: TopicName {
    if rules.bears_on(entry, topic) {
      entry.event.value.whole_request_means_every_topic() and any about: Citation {
        rules.covers(about, topic) and meaning.cites(entry.event.value, about)
      }
    }
  }
}

fn correct_request(clerk: ClerkOnCase, edit tx: Tx, set: Code, number: Number, new: Correction) {
  request = find(edit tx, clerk.reader, set, number)
  request.check_correction(new.topics, docket.load(edit tx, clerk.reader))
  tx.must_change("""
    update {clerk.requests()} set wording = {new.wording}, topics = {json.AsText(new.topics)}
    where set_code = {set} and number = {number}
    """)
  check_quota(edit tx, clerk.reader)
}

fn delete_request(clerk: ClerkOnCase, edit tx: Tx, set: Code, number: Number) {
  check_uncited(docket.load(edit tx, clerk.reader), set, number, (_, _) => true)
  tx.must_change("delete from {clerk.requests()} where set_code = {set} and number = {number}")
}
