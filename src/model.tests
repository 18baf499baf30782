// Small dockets, and a plain model of where they leave a topic. It reads a docket one day and one
// page at a time, and shares no code with the rules.
import json { Json }
import time { Date }
import ./bates { PageRange }
import ./events {
  Acceptance, Answer, Citation, Delivery, Discussion, Event, Extension, Ground, Motion, Narrowing,
  Objection, Production, Recall, RequestName, Response, Ruling, Withdrawal,
}
import ./sets
import ./topic/stages { Stage }
import ./topic/statuses { Reason, Status }

// With so few of each, entries often meet.
pub type FewDays = Int where 0 <= it <= 5
pub type FewPages = Int where 0 <= it <= 3
pub type FewIds = Int where 0 <= it <= 5

// What a citation names. With no labels, that's the whole request.
pub table Target | set: Str | request: Int | labels: Str {
  first_a        | "P1"     | 1            | "a"
  first_b        | "P1"     | 1            | "b"
  first_both     | "P1"     | 1            | "b a"
  first_whole    | "P1"     | 1            | ""
  second_a       | "P1"     | 2            | "a"
  other_set      | "D1"     | 1            | ""
}

pub type Targets = List<Target> where 1 <= it.size <= 3
pub type AnyTargets = List<Target> where it.size <= 2

pub data Stamps { is_acme: Bool, from: FewPages, to: FewPages }
pub type Ranges = List<Stamps> where 1 <= it.size <= 2

// `pages` respond to what the step is about.
pub data Installment {
  pages: Stamps,
  more: (Stamps, AnyTargets)? = none,
  completes: AnyTargets = [],
}

// A grant holds the days that it allows, and whether it has a scope.
pub type Verdict = grant(FewDays, Bool) | deny | send_back

pub type Kind =
  | answer(Answer)
  | promise_by(FewDays)
  | object(Bool)
  | withdraw(FewIds)
  | extend(FewDays)
  | narrow
  | settle
  | drop
  | deliver(Installment)
  | recall(Ranges)
  | accept(FewIds)
  | discuss
  | move
  | rule(FewIds, Verdict)

// Its entry's id is its position.
pub data Step { day: FewDays, about: Targets, kind: Kind }

fn Stamps.range(self) -> PageRange {
  prefix = if @is_acme { "ACME" } else { "SMITH" }
  PageRange { prefix, first: min(@from, @to), last: max(@from, @to) }
}

// These depend on the entry, so that a report which takes them from the wrong one is caught.
fn grounds_of(id: Int) -> List<Ground> { [Ground.all[id % 8], :burden] }
fn scope_of(id: Int) -> Text { "Scope {id}" }

// Day 5 is 2027-03-01, on which a scene begins.
pub fn date_of(day: Int) -> Date { Date.from_day_number(20_873 + day) }

fn citations(targets: [Target]) -> List<Citation> {
  targets.map(target => {
    var citation = Citation { set: target.set, request: target.request }
    if target.labels != "" {
      citation.topics = some(target.labels.words().map(label => sets.Code(label)))
    }

    citation
  })
}

pub fn Step.deliveries(self) -> List<(Stamps, List<Target>)> {
  :deliver(installment) = @kind else return []
  var deliveries: List<(Stamps, List<Target>)> = [(installment.pages, copy @about[..])]
  if installment.more is some((stamps, about)) { deliveries.push((stamps, copy about[..])) }
  deliveries
}

pub fn Step.event(self, id: Int) -> Event {
  about = citations(@about)
  match @kind {
    :answer(answer) => :response(Response { about, answer })
    :promise_by(day) =>
      :response(Response { about, answer: :will_produce, promised_by: date_of(day) })
    :object(is_withholding) =>
      :objection(Objection { about, grounds: grounds_of(id), is_withholding })
    :withdraw(objection) => :withdrawal(Withdrawal { objection, about })
    :extend(until) => :extension(Extension {
      requests: @about.map(target => RequestName { set: target.set, request: target.request }),
      until: date_of(until),
    })
    :narrow => :narrowing(Narrowing { about, scope: scope_of(id) })
    :settle => :narrowing(Narrowing { about, scope: scope_of(id), settles: true })
    :drop => :narrowing(Narrowing { about, drops: true })
    :deliver(installment) => :production(Production {
      deliveries: @deliveries()
        .map(((stamps, cited)) => Delivery { pages: stamps.range(), about: citations(cited) }),
      completes: citations(installment.completes),
    })
    :recall(ranges) => :recall(Recall { pages: ranges.map(stamps => stamps.range()) })
    :accept(recall) => :acceptance(Acceptance { recall })
    :discuss => :discussion(Discussion { about, participants: "Both sides" })
    :move => :motion(Motion { about })
    :rule(motion, :grant(days, has_scope)) => :ruling(Ruling {
      motion,
      about,
      outcome: :granted,
      comply_by: date_of(@day + days),
      scope: if has_scope { scope_of(id) } else { none },
    })
    :rule(motion, :deny) => :ruling(Ruling { motion, about, outcome: :denied })
    :rule(motion, :send_back) => :ruling(Ruling { motion, about, outcome: :no_decision })
  }
}

// ## The model

// The case's topics.
pub table Subject | set: Str | request: Int | label: Str {
  first_a         | "P1"     | 1            | "a"
  first_b         | "P1"     | 1            | "b"
  second_a        | "P1"     | 2            | "a"
  second_b        | "P1"     | 2            | "b"
  other_a         | "D1"     | 1            | "a"
  other_b         | "D1"     | 1            | "b"
}

fn Subject.is_in_request(self, target: Target) -> Bool {
  @set == target.set and @request == target.request
}

pub fn Subject.is_in(self, targets: [Target]) -> Bool {
  targets.any(
    target => @is_in_request(target) and (target.labels == "" or target.labels.contains(@label))
  )
}

fn Stamps.has(self, is_acme: Bool, page: Int) -> Bool {
  @is_acme == is_acme and (@from <= page <= @to or @to <= page <= @from)
}

data Holdings {
  produced: Int = 0,
  recalled: Int = 0,
  recall_days: List<Int> = [],  // These include recalls whose pages came back.
  contested_days: List<Int> = [],
}

fn holdings(steps: [Step], topic: Subject) -> Holdings {
  var held = Holdings {}
  for is_acme in [true, false] {
    for page in 0..4 {
      var delivered_on = List<Int>(), ours_on = List<Int>()
      for step in steps {
        for (stamps, about) in step.deliveries() {
          if not stamps.has(is_acme, page) { continue }
          delivered_on.push(step.day)
          if topic.is_in(about) { ours_on.push(step.day) }
        }
      }

      ours_since = ours_on.min() else continue

      // Go through the days. Each day's deliveries come before its recalls.
      var is_out = false, contested_days = List<Int>()
      for day in 0..6 {
        if delivered_on.has(day) {
          is_out = false
          contested_days.clear()
        }

        for id, step in steps {
          if step.day == day
              and step.kind is :recall(ranges)
              and ranges.any(stamps => stamps.has(is_acme, page)) {
            is_accepted = steps.any(other => other.kind is :accept(recall) and recall == id)
            is_out = true
            if not is_accepted { contested_days.push(day) }
            if day >= ours_since { held.recall_days.push(day) }
          }
        }
      }

      if is_out { held.recalled += 1 } else { held.produced += 1 }
      held.contested_days.append(contested_days)
    }
  }

  held
}

data Proceedings {
  pending: List<Int> = [],  // In the order that they were entered
  sent_back_on: Int = 0,
  first_grants: Map<Int, Int> = Map(),  // Each motion's day
  scoped: List<Int> = [],               // The grants that have a scope
  comply_by: Int? = none,
  denied_on: Int? = none,
  denied_since: Int? = none,  // The first of the denials that no grant has followed
}

fn proceedings(steps: [Step], topic: Subject) -> Proceedings {
  var court = Proceedings {}
  for id, step in steps {
    if step.kind is :move and topic.is_in(step.about) { court.pending.push(id) }
  }

  moved = copy court.pending
  for day in 0..6 {
    var comply_days = List<Int>()
    for id, step in steps {
      :rule(motion, verdict) = step.kind else continue
      if step.day != day or not topic.is_in(step.about) or not moved.has(motion) { continue }
      court.pending.retain(other => other != motion)
      match verdict {
        :grant(days, has_scope) => {
          comply_days.push(day + days)
          if has_scope { court.scoped.push(id) }
          if not court.first_grants.has(motion) { court.first_grants[motion] = day }
        }
        :deny => {
          court.denied_on = day
          court.denied_since = court.denied_since else day
          court.comply_by = none
        }
        :send_back => court.sent_back_on = day
      }
    }

    // Each day's grants come after its denials.
    if not comply_days.is_empty() {
      court.denied_on = none
      court.denied_since = none
      court.comply_by = comply_days.max()
    }
  }

  court
}

// What one day brought for a topic.
data News { said: List<Kind>, is_promised: Bool, has_delivery: Bool }

fn news(steps: [Step], topic: Subject, day: Int) -> News {
  days_steps = steps.filter(step => step.day == day)
  var said = days_steps.filter(step => topic.is_in(step.about)).map(step => copy step.kind)
  if days_steps.any(step => step.kind is :deliver(sent) and topic.is_in(sent.completes)) {
    said.push(:answer(:complete))
  }

  is_promised = said.any(kind => kind is :answer(:will_produce) | :promise_by(_))
  has_delivery = days_steps.any(step => step.deliveries().any(((_, about)) => topic.is_in(about)))
  News { said, is_promised, has_delivery }
}

// Goes through the days, and forgets the date whenever the topic goes from finished to open. Once
// it's dropped or denied no objection withholds it, so lifting one leaves the date alone.
fn promised_by(steps: [Step], topic: Subject, court: Proceedings, lifted_days: [Int]) -> Int? {
  var shown: Int? = none, has_none = false, is_finished = false, is_disputed = true
  for day in 0..6 {
    News { said, is_promised, has_delivery } = news(steps, topic, day)
    if said.has(:drop) or court.denied_since == day { is_disputed = false }
    if is_promised
        or court.first_grants.values().has(day)
        or (is_disputed and lifted_days.has(day))
        or (has_none and has_delivery) {
      if is_finished { shown = none }
      has_none = false
      is_finished = false
    }

    for date in 0..6 {
      if said.has(:promise_by(date)) { shown = date }
    }

    if said.has(:answer(:none_exist)) { has_none = true }
    if has_none or said.has(:answer(:complete)) { is_finished = true }
  }

  shown
}

// All that a report says of a topic.
pub data Standing is Json {
  label: Text,
  wording: Text,
  narrowed_to: Text?,
  status: Status,
  reason: Reason,
  stage: Stage,
  deadline: Date,
  discuss_from: Date?,
  discussed_on: Date?,
  promised_by: Date?,
  motion: Int?,
  comply_by: Date?,
  grounds: List<Ground>,
  pages_produced: Int,
  pages_recalled: Int,
}

pub fn standing(steps: [Step], topic: Subject, due: Int, today: Int) -> Standing {
  ours = steps.filter(step => topic.is_in(step.about))
  held = holdings(steps, topic)
  court = proceedings(steps, topic)

  var deadline = due, withheld_days = copy held.contested_days, lifted_days = List<Int>()
  var grounds = List<Ground>()
  for id, step in steps {
    if step.kind is :extend(until) and step.about.any(target => topic.is_in_request(target)) {
      deadline = max(deadline, until)
    }

    if topic.is_in(step.about) and step.kind is :object(true) {
      given_up = ours.filter(
        other => (other.kind is :withdraw(objection) and objection == id)
          or (other.kind is :settle and other.day >= step.day)
      )

      overruled = court.first_grants.values().filter(day => day >= step.day)
      if (overruled + given_up.map(other => Int(other.day))).min() is some(earliest) {
        lifted_days.push(earliest)
      } else {
        withheld_days.push(step.day)
        for ground in grounds_of(id) {
          if not grounds.has(ground) { grounds.push(ground) }
        }
      }
    }
  }

  if court.denied_on is some(denied) {
    grounds.clear()
    withheld_days = held.contested_days.filter(day => day > denied)
  }

  // Go through the days. What reopens a topic comes before that day's word that it's finished.
  var has_none = false, is_complete = false, changed_on = 0
  var was_promised = false, narrowed_to: Text? = none
  for day in 0..6 {
    News { said, is_promised, has_delivery } = news(steps, topic, day)
    if is_promised { was_promised = true }
    is_granted = court.first_grants.values().has(day)
    if is_promised or is_granted or lifted_days.has(day) or (has_none and has_delivery) {
      if has_none or is_complete { changed_on = day }
      has_none = false
      is_complete = false
    }

    was_open = not has_none and not is_complete
    if said.has(:answer(:none_exist)) { has_none = true }
    if said.has(:answer(:complete)) { is_complete = true }
    if (was_open and (has_none or is_complete))
        or held.recall_days.has(day)
        or lifted_days.has(day) {
      changed_on = day
    }

    // A day's narrowings come first, and then its grants, by the time that they allow.
    var scoped = List<Int>()
    for id, step in steps {
      if topic.is_in(step.about) and step.kind is :narrow | :settle { scoped.push(id) }
    }

    for allowed in 0..6 {
      scoped.append(
        court.scoped.filter(id => steps[id].kind is :rule(_, :grant(days, _)) and days == allowed)
      )
    }

    if scoped.last_where(id => steps[id].day == day) is some(id) {
      changed_on = day
      narrowed_to = scope_of(id)
    }
  }

  (status, reason) = if ours.any(step => step.kind is :drop) {
    (Status.dropped, Reason.agreement)
  } else if not grounds.is_empty() {
    (:withheld, :objection)
  } else if not withheld_days.is_empty() {
    (:withheld, :pages_recalled)
  } else if court.denied_on is not none {
    (:excused, :motion_denied)
  } else if has_none {
    (:satisfied, :none_exist)
  } else if held.produced > 0 {
    if is_complete { (:satisfied, :fully_produced) } else { (:promised, :partly_produced) }
  } else if is_complete {
    (:promised, :nothing_produced)
  } else if was_promised {
    (:promised, :will_produce)
  } else {
    (:unanswered, :no_response)
  }

  if status is :dropped { grounds.clear() }
  var talks = ours.filter(
    talk => talk.kind is :discuss
      and status is not :dropped | :excused
      and court.sent_back_on <= talk.day <= today
      and if not withheld_days.is_empty() {
        withheld_days.all(day => day <= talk.day)
      } else {
        talk.day > deadline and talk.day >= changed_on
      }
  )

  stage: Stage = if status is :dropped | :satisfied | :excused {
    :closed
  } else if not court.pending.is_empty() {
    :before_court
  } else if court.comply_by is some(last_day) {
    if today > last_day { :order_overdue } else { :ordered }
  } else if today <= deadline {
    :not_yet_due
  } else if not talks.is_empty() {
    :ready
  } else {
    :needs_discussion
  }

  is_with_court = stage is :before_court | :ordered | :order_overdue
  if is_with_court { talks.clear() }
  discuss_from = max(court.sent_back_on, withheld_days.max() else max(deadline + 1, changed_on))
  Standing {
    label: topic.label,
    wording: "On {topic.label}",
    narrowed_to,
    status,
    reason,
    stage,
    deadline: date_of(deadline),
    discuss_from: if stage is :closed or is_with_court { none } else { date_of(discuss_from) },
    discussed_on: talks.map(talk => talk.day).max().map(day => date_of(day)),
    promised_by: promised_by(steps, topic, court, lifted_days).map(day => date_of(day)),
    motion: court.pending.first(),
    comply_by: court.comply_by.map(day => date_of(day)),
    grounds,
    pages_produced: held.produced,
    pages_recalled: held.recalled,
  }
}

// ## A docket that refuses what the server should

// `ids` has the server's id for each step, or none if that's void. `served` has each set's day, and
// `topics` has the wording of each label in P1's request 1.
pub data Docket {
  served: Map<Text, Int>,
  topics: Map<Text, Text> = Map.of_pairs([("a", "On a"), ("b", "On b")]),
  steps: List<Step> = [],
  ids: List<Int?> = [],
}

// Whether the step couldn't have happened, had the set been served on `day`.
fn Step.precedes(self, set: Str, day: Int) -> Bool {
  cited = if @kind is :deliver(installment) { installment.completes[..] } else { @about[..] }
  @day < day and @kind is not :recall(_) | :accept(_) and cited.any(target => target.set == set)
}

// Returns the ids of the entries that keep the set's service from being corrected to `day`.
pub fn Docket.obstacles(self, set: Str, day: Int) -> List<Int> {
  var ids = List<Int>()
  for at, step in @steps {
    if @ids[at] is some(id) and step.precedes(set, day) { ids.push(id) }
  }

  if day > @served[set] { ids } else { [] }
}

// The step's citations of P1's request 1. An extension cites no topics.
fn Step.targets_in_first(self) -> List<Target> {
  cited: List<Target> = match @kind {
    :extend(_) | :recall(_) | :accept(_) => []
    :deliver(installment) =>
      @deliveries().flat_map(((_, about)) => copy about) + installment.completes[..]
    else => @about[..]
  }

  cited.filter(target => Subject.first_a.is_in_request(target))
}

fn Step.names(self, label: Str) -> Bool {
  @targets_in_first().any(target => target.labels.contains(label))
}

fn Docket.covers(self, step: Step, label: Str) -> Bool {
  if step.names(label) { return true }
  if not step.targets_in_first().has(:first_whole) { return false }
  if step.kind is :withdraw(at) | :rule(at, _) { @covers(@steps[at], label) } else { true }
}

// Returns the ids of the entries that keep P1's request 1 from being corrected to these topics.
pub fn Docket.keepers(self, topics: Map<Text, Text>) -> List<Int> {
  removed = @topics.keys().filter(label => not topics.has(label))
  var relettered = List<Text>()
  for wording in @topics.values() {
    had = @topics.keys().filter(label => @topics[label] == wording)
    has = topics.keys().filter(label => topics[label] == wording)
    (losers, gainers) =
      (had.filter(label => not has.has(label)), has.filter(label => not had.has(label)))
    if not losers.is_empty() and not gainers.is_empty() { relettered.append(losers + gainers) }
  }

  var ids = List<Int>()
  for at, step in @steps {
    id = @ids[at] else continue
    if removed.any(label => @covers(step, label)) or relettered.any(label => step.names(label)) {
      ids.push(id)
    }
  }

  ids
}

fn Docket.earlier(self, at: Int, day: Int) -> Step? {
  if at < @steps.size and @ids[at] is not none and @steps[at].day <= day {
    @steps[at]
  } else {
    none
  }
}

fn Docket.had_any_of(self, wanted: Stamps, day: Int) -> Bool {
  delivered = @steps.filter(step => step.day <= day).flat_map(step => step.deliveries())
  [0, 1, 2, 3].any(
    page => wanted.has(wanted.is_acme, page)
      and delivered.any(((stamps, _)) => stamps.has(wanted.is_acme, page))
  )
}

fn Target.is_within(self, cited: [Target]) -> Bool {
  named = Subject.all.filter(topic => topic.is_in([self]))
  covered = named.filter(topic => topic.is_in(cited))
  if @labels == "" { not covered.is_empty() } else { covered == named }
}

// Returns the code with which the step has to be refused, if it does.
pub fn Docket.refusal(self, step: Step) -> Text? {
  if ["a", "b"].any(label => step.names(label) and not @topics.has(label)) {
    return "unknown_topic"
  }

  if @served.any((set, day) => step.precedes(set, day)) { return "before_service" }

  match step.kind {
    :extend(last_day) | :promise_by(last_day) => if last_day < step.day { return "before_entry" }
    :withdraw(at) => {
      objection = @earlier(at, step.day) else return "unknown_entry"
      if objection.kind is not :object(_) { return "unknown_entry" }
      if not step.about.all(target => target.is_within(objection.about)) {
        return "not_objected_to"
      }
    }
    :rule(at, _) => {
      motion = @earlier(at, step.day) else return "unknown_entry"
      if motion.kind is not :move { return "unknown_entry" }
      if not step.about.all(target => target.is_within(motion.about)) { return "not_moved_on" }
    }
    :accept(at) => if not (@earlier(at, step.day) is some(recall) and recall.kind is :recall(_)) {
      return "unknown_entry"
    }
    :recall(ranges) => if not ranges.all(range => @had_any_of(range, step.day)) {
      return "not_delivered"
    }
    else => {}
  }

  none
}

pub fn Docket.refers_to(self, at: Int) -> Bool {
  @steps.any(
    step => step.kind is :withdraw(other) | :accept(other) | :rule(other, _) and other == at
  )
}

// An objection for the record counts for nothing, so one keeps the void step's place.
pub fn Docket.void(edit self, at: Int) {
  @steps[at].kind = :object(false)
  @ids[at] = none
}

// The step as a clerk would send it next, with the server's id for any entry that it refers to.
pub fn Docket.body_for(self, step: Step) -> Text {
  var event = step.event(@steps.size)
  match edit event {
    :withdrawal(withdrawal) => withdrawal.objection = @id_at(withdrawal.objection)
    :acceptance(acceptance) => acceptance.recall = @id_at(acceptance.recall)
    :ruling(ruling) => ruling.motion = @id_at(ruling.motion)
    else => {}
  }

  "\{\"date\": \"{date_of(step.day)}\", \"event\": {json.encode(event)}}"
}

// No entry has the id 0.
fn Docket.id_at(self, at: Int) -> Int {
  if @ids.get(at) is some(some(id)) { id } else { 0 }
}
