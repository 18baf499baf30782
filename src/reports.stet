// What attorneys read. Nothing here is stored: each report is worked out afresh from the docket.
import error
import json { Json }
import time { Date }
import server/db { Tx }
import server/http
import server/verbs { Verbs }
import ./access { Person, Reader }
import ./bates { PageRange }
import ./calendar { Day, date_of }
import ./cases { Case }
import ./docket { Entry }
import ./events { Event, Ground }
import ./facts { Facts }
import ./findings { Finding, TopicName }
import ./requests { Number, Request, Topic }
import ./rules
import ./sets { Code, RequestSet, Side }
import ./topic/stages { Stage }
import ./topic/statuses { Reason, Status }

pub fn add_routes(edit router: http.Router<Person>) {
  // A case that's at all of its limits takes some seconds, and a few hundred MB.
  router.with(http.Options { cpu: 25s, memory: 768 << 20 }, group => {
    group.read("GET /cases/:case_id/sets/:set/requests", list_requests)
    group.read("GET /cases/:case_id/sets/:set/requests/:number", show_request)
    group.read("GET /cases/:case_id/sets/:set/requests/:number/topics/:label/pages", show_pages)
    group.read("GET /cases/:case_id/deficiencies", list_deficiencies)
  })
}

// All that has happened in a case.
type History { entries: ProofOnly<List<Entry>>, facts: Facts, events: Map<Int, Event>, today: Day }
  claim @facts.are_from(@entries)

fn History.of(entries: [Entry], today: Date) -> History {
  claim result.entries == entries and result.today == today.day_number()

  History {
    entries: proof_only(entries),
    facts: Facts.of(entries),
    events: Map.of(entries, entry => (entry.id, copy entry.event.value)),
    today: today.day_number(),
  }
}

// Reads the case, its docket and whatever `load` does as of one moment, and then makes a report of
// them. That can take seconds in the largest cases, so it holds neither a connection nor the
// request's core. `reader.case` is from an earlier moment, so `make` mustn't use it.
fn report<T: Owned, R: Copy + Owned>(
  reader: Reader,
  call: http.Request,
  load: fn(edit Tx) -> T fails error.Error,
  make: pure fn(History, Case, T) -> R,
) -> R {
  (case, entries, loaded) =
    db.snapshot(tx => (reader.reload_case(edit tx), docket.load(edit tx, reader), load(edit tx)))
  today = case.today(Clock.now())
  call.compute(() => make(History.of(entries, today), case, loaded))
}

fn History.grounds(self, finding: Finding) -> List<Ground> {
  var grounds = List<Ground>()
  for act in finding.objections {
    some(:objection(objection)) = @events.get(act.entry) else panic("it came from an objection")
    for ground in objection.grounds { grounds.push_unique(ground) }
  }

  grounds
}

fn History.scope(self, finding: Finding) -> Text? {
  act = try finding.narrowing
  match @events.get(act.entry) {
    some(:narrowing(narrowing)) => narrowing.scope
    some(:ruling(ruling)) => ruling.scope
    else => panic("it came from a narrowing or a grant")
  }
}

spec fn name_of(request: Request, topic: Topic) -> TopicName {
  TopicName { set: request.set_code, request: request.number, label: topic.label }
}

fn History.assess(self, request: Request, topic: Topic, due: Day) -> Finding {
  claim rules.is_standing(
    @entries,
    name_of(request, topic),
    due,
    @today,
    result.reason.status,
    result.stage,
    result.deadline,
  )
  claim rules.are_proceedings(@entries, name_of(request, topic), result.motion, result.comply_by)
  claim result.is_deficiency() == rules.is_deficient(@entries, name_of(request, topic), due, @today)
  claim result.is_deficiency() or rules.are_grants_discharged(@entries, name_of(request, topic))
  claim rules.is_promised_by(@entries, name_of(request, topic), result.promised_by)

  name = TopicName { set: request.set_code, request: request.number, label: topic.label }
  facts = @facts.about(request.set_code, request.number)
  finding = findings.assess(name, facts, @facts.ledger, @facts.recalls, due, @today)
  proof findings.finding_follows_the_docket(@entries, @facts, name, due, @today, finding)
  finding
}

data TopicView is Json {
  label: Text,
  wording: Text,
  narrowed_to: Text?,
  status: Status,
  reason: Reason,
  stage: Stage,
  deadline: Date,
  discuss_from: Date?,
  discussed_on: Date?,
  promised_by: Date?,
  motion: Int?,
  comply_by: Date?,
  grounds: List<Ground>,
  pages_produced: Int,
  pages_recalled: Int,
}

spec fn TopicView.shows(self, topic: Topic, finding: Finding) -> Bool {
  @label == topic.label
    and @status == finding.reason.status
    and @reason == finding.reason
    and @stage == finding.stage
    and @deadline.day_number() == finding.deadline
    and @motion == finding.motion
    and @promised_by.map(date => Int(date.day_number())) == finding.promised_by
    and @comply_by.map(date => Int(date.day_number())) == finding.comply_by
    and if @stage is :before_court | :ordered | :order_overdue {
      @discuss_from is none and @discussed_on is none
    } else {
      @discuss_from.map(date => Int(date.day_number())) == finding.discuss_from
    }
}

fn History.topic_view(self, topic: Topic, finding: Finding) -> TopicView {
  claim result.shows(topic, finding)

  is_with_court = finding.stage.is_with_court()
  TopicView {
    label: topic.label,
    wording: topic.wording,
    narrowed_to: @scope(finding),
    status: finding.reason.status,
    reason: finding.reason,
    stage: finding.stage,
    deadline: date_of(finding.deadline),
    discuss_from: if is_with_court { none } else { finding.discuss_from.map(day => date_of(day)) },
    discussed_on: if is_with_court { none } else { finding.discussed_on.map(day => date_of(day)) },
    promised_by: finding.promised_by.map(day => date_of(day)),
    motion: finding.motion,
    comply_by: finding.comply_by.map(day => date_of(day)),
    grounds: @grounds(finding),
    pages_produced: finding.produced.sum(span => span.size()),
    pages_recalled: finding.recalled.sum(span => span.size()),
  }
}

spec fn History.is_shown_by(self, view: TopicView, topic: TopicName, due: Day) -> Bool {
  deadline = view.deadline.day_number()
  rules.is_standing(@entries, topic, due, @today, view.status, view.stage, deadline)
    and rules.is_promised_by(@entries, topic, view.promised_by.map(date => Int(date.day_number())))
    and rules.are_proceedings(
      @entries,
      topic,
      view.motion,
      view.comply_by.map(date => Int(date.day_number())),
    )
}

// `entries` has the ids of the docket's entries that cite it.
data RequestView is Json { number: Int, wording: Text, topics: List<TopicView>, entries: List<Int> }
data RequestList is Json { items: List<RequestView> }

fn History.request_view(self, request: Request, due: Day) -> RequestView {
  // It has each of the request's topics, and says where that really stands.
  claim result.topics.size == request.topic_list().size
    and every at, topic in request.topic_list() {
      view = result.topics[at]
      view.label == topic.label and @is_shown_by(view, name_of(request, topic), due)
    }

  topics = request.topic_list().map(topic => @topic_view(topic, @assess(request, topic, due)))
  var entries = @facts.about(request.set_code, request.number).map(fact => fact.act.entry)
  entries.dedup()
  RequestView { number: request.number, wording: request.wording, topics, entries }
}

fn list_requests(reader: Reader, call: http.Request, set: Code) -> RequestList {
  report(
    reader,
    call,
    tx => (sets.find(edit tx, reader, set), requests.in_set(edit tx, reader, set)),
    (history, case, (served, found)) => {
      due = served.due_day(case)
      RequestList { items: found.map(request => history.request_view(request, due)) }
    },
  )
}

fn show_request(reader: Reader, call: http.Request, set: Code, number: Number) -> RequestView {
  report(
    reader,
    call,
    tx => (sets.find(edit tx, reader, set), requests.find(edit tx, reader, set, number)),
    (history, case, (served, request)) => history.request_view(request, served.due_day(case)),
  )
}

data PagesView is Json { produced: List<PageRange>, recalled: List<PageRange> }

fn History.pages_view(self, finding: Finding) -> PagesView {
  PagesView {
    produced: finding.produced.map(span => @facts.numbering.range_of(span)),
    recalled: finding.recalled.map(span => @facts.numbering.range_of(span)),
  }
}

fn show_pages(
  reader: Reader,
  call: http.Request,
  set: Code,
  number: Number,
  label: Code,
) -> PagesView {
  error.found(
    report(
      reader,
      call,
      tx => (sets.find(edit tx, reader, set), requests.find(edit tx, reader, set, number)),
      (history, case, (served, request)) => request.topic_list()
        .first_where(topic => topic.label == label)
        .map(topic => history.pages_view(history.assess(request, topic, served.due_day(case)))),
    )
  )
}

data Filter is http.Query { set: Code? = none, requested_by: Side? = none, stage: Stage? = none }

data Deficiency is Json { set: Text, requested_by: Side, request: Int, topic: TopicView }
data DeficiencyList is Json { as_of: Date, items: List<Deficiency> }

data Served { set: RequestSet, requests: List<Request> }

fn load_served(edit tx: Tx, reader: Reader, filter: Filter) -> List<Served> {
  chosen = if filter.set is some(code) {
    [sets.find(edit tx, reader, code)]
  } else {
    sets.load(edit tx, reader)
  }

  var served = List<Served>()
  for set in chosen {
    if filter.requested_by is some(side) and side != set.requested_by { continue }
    served.push(Served { set, requests: requests.in_set(edit tx, reader, set.code) })
  }

  served
}

spec fn Deficiency.names(self, set: RequestSet, request: Request, topic: Topic) -> Bool {
  @set == set.code
    and @requested_by == set.requested_by
    and @request == request.number
    and @topic.label == topic.label
}

// They're in the order that a motion would list them: by set, request and topic.
fn History.deficiencies(self, case: Case, served: [Served], stage: Stage?) -> DeficiencyList {
  // No deficiency is left out, unless another stage was asked for.
  claim every one in served {
    every request in one.requests {
      every topic in request.topic_list() {
        due = one.set.due_day(case)
        if rules.is_deficient(@entries, name_of(request, topic), due, @today)
            and (stage is none or stage == @assess(request, topic, due).stage) {
          any item in result.items { item.names(one.set, request, topic) }
        }
      }
    }
  }

  // Nor is a topic that a grant covers, until it's called finished, dropped or denied.
  claim every one in served {
    every request in one.requests {
      every topic in request.topic_list() {
        if stage is none and not rules.are_grants_discharged(@entries, name_of(request, topic)) {
          any item in result.items { item.names(one.set, request, topic) }
        }
      }
    }
  }

  // Nothing else is listed, and each item says where its topic really stands.
  claim every item in result.items {
    (stage is none or stage == item.topic.stage) and any one in served {
      any request in one.requests {
        any topic in request.topic_list() {
          due = one.set.due_day(case)
          item.names(one.set, request, topic)
            and rules.is_deficient(@entries, name_of(request, topic), due, @today)
            and @is_shown_by(item.topic, name_of(request, topic), due)
        }
      }
    }
  }

  var items = List<Deficiency>()
  for Served { set, requests: found } in served {
    due = set.due_day(case)
    for request in found {
      for topic in request.topic_list() {
        finding = @assess(request, topic, due)
        if not finding.is_deficiency() or (stage is not none and stage != finding.stage) {
          continue
        }

        items.push(Deficiency {
          set: set.code,
          requested_by: set.requested_by,
          request: request.number,
          topic: @topic_view(topic, finding),
        })
      }
    }
  }

  DeficiencyList { as_of: date_of(@today), items }
}

fn list_deficiencies(reader: Reader, call: http.Request, filter: Filter) -> DeficiencyList {
  report(
    reader,
    call,
    tx => load_served(edit tx, reader, filter),
    (history, case, served) => history.deficiencies(case, served, filter.stage),
  )
}
