// The rules that say where one topic stands. They go by the day on which each thing happened, and
// not by the order in which it was entered.
import json { Json }
import ./calendar { Day }
import ./facts { Act, Fact }
import ./pages { Ledger, Span }

pub type Status = satisfied | promised | withheld | unanswered | dropped
pub Status is Json

fn Status.is_open(self) -> Bool { self is :promised | :withheld | :unanswered }

pub table Reason   | status: Status {
  agreement        | :dropped
  objection        | :withheld
  pages_recalled   | :withheld
  none_exist       | :satisfied
  fully_produced   | :satisfied
  partly_produced  | :promised
  nothing_produced | :promised
  will_produce     | :promised
  no_response      | :unanswered
}

pub Reason is Json

// How far a topic is from a motion. One that's satisfied or dropped is closed.
pub type Stage = closed | not_yet_due | needs_discussion | ready
pub Stage is Json

pub data TopicName { set: Text, request: Int, label: Text }

pub data Finding {
  reason: Reason,
  stage: Stage,
  deadline: Day,
  discuss_from: Day,   // An earlier discussion doesn't count.
  discussed_on: Day?,  // The latest that does
  promised_by: Day?,
  objections: List<Act>,
  narrowing: Act?,
  produced: List<Span>,
  recalled: List<Span>,
}

// A topic that's still open is a deficiency once it's late, or as soon as it's withheld.
pub fn Finding.is_deficiency(self) -> Bool {
  @stage is :needs_discussion | :ready or @reason.status is :withheld
}

fn is_about_request(fact: Fact, topic: TopicName) -> Bool {
  fact.about.set == topic.set and fact.about.request == topic.request
}

fn is_about(fact: Fact, topic: TopicName) -> Bool {
  if not is_about_request(fact, topic) { return false }
  labels = fact.about.topics else return true
  labels.has(topic.label)
}

fn last_day(acts: [Act], is_wanted: fn(Act) -> Bool) -> Day? {
  acts.filter(is_wanted).map(act => act.day).max()
}

// A promise of more documents takes back what was said on an earlier day.
fn is_last_word(said_on: Day?, promised_on: Day?) -> Bool {
  said = said_on else return false
  promised = promised_on else return true
  said >= promised
}

fn standing_objections(acts: [Act]) -> List<Act> {
  withdrawn = Set.of(acts.filter_map(act => if act.what is :withdrew(id) { id } else { none }))
  acts.filter(act => act.what is :objected and not withdrawn.has(act.entry))
}

fn reason_from(acts: [Act], objections: [Act], has_pages: Bool, has_open_recall: Bool) -> Reason {
  if acts.any(act => act.what is :dropped) { return :agreement }
  if not objections.is_empty() { return :objection }
  if has_open_recall { return :pages_recalled }

  promised_on = last_day(acts, act => act.what is :promised(_))
  if is_last_word(last_day(acts, act => act.what is :none_exist), promised_on) {
    return :none_exist
  }

  if is_last_word(last_day(acts, act => act.what is :completed), promised_on) {
    return if has_pages { :fully_produced } else { :nothing_produced }
  }

  if has_pages { return :partly_produced }
  if promised_on is none { :no_response } else { :will_produce }
}

// The date in the latest promise that gave one.
fn promised_by(acts: [Act]) -> Day? {
  dated = acts.filter_map(act => if act.what is :promised(some(by)) { (act.day, by) } else { none })
  dated.max().map(latest => latest.1)
}

fn deadline_from(acts: [Act], due: Day) -> Day {
  var deadline = due
  for act in acts {
    if act.what is :extended(until) { deadline = max(deadline, until) }
  }

  deadline
}

// The day on which the topic came to be withheld as it is now, or none if it isn't.
fn withheld_since(objections: [Act], own_pages: Ledger) -> Day? {
  var days = objections.map(act => act.day)
  if own_pages.last_open_recall() is some(day) { days.push(day) }
  days.max()
}

// The first day on which a topic that isn't withheld was late as it is now. A further promise
// doesn't move that, or a side could keep a motion off by making one after each discussion.
fn late_since(acts: [Act], own_pages: Ledger, deadline: Day) -> Day {
  var days: List<Day> = [deadline + 1]
  if last_day(acts, act => act.what is :withdrew(_) | :narrowed) is some(day) { days.push(day) }
  if own_pages.last_recall() is some(day) { days.push(day) }
  if last_day(acts, act => act.what is :completed | :none_exist) is some(finished) {
    promises = acts.filter(act => act.what is :promised(_) and act.day > finished)
    days.push(promises.map(act => act.day).min() else finished)
  }

  days.max() else panic("it has the deadline")
}

// The deadline's own day is still in time.
fn stage_of(status: Status, deadline: Day, is_discussed: Bool, today: Day) -> Stage {
  if not status.is_open() { return :closed }
  if today <= deadline { return :not_yet_due }
  if is_discussed { :ready } else { :needs_discussion }
}

// `due` is the day that the case's rules give the topic's set.
pub fn assess(topic: TopicName, facts: [Fact], ledger: Ledger, due: Day, today: Day) -> Finding {
  acts = facts.filter(fact => is_about(fact, topic)).map(fact => fact.act)
  objections = standing_objections(acts)
  own_pages =
    ledger.within(acts.filter_map(act => if act.what is :delivered(span) { span } else { none }))
  produced = own_pages.in_hand()
  reason = reason_from(
    acts,
    objections,
    has_pages: not produced.is_empty(),
    has_open_recall: own_pages.last_open_recall() is not none,
  )

  deadline = deadline_from(acts, due)
  discuss_from = withheld_since(objections, own_pages) else late_since(acts, own_pages, deadline)
  discussed_on = last_day(acts, act => act.what is :discussed and discuss_from <= act.day <= today)
  Finding {
    reason,
    stage: stage_of(reason.status, deadline, is_discussed: discussed_on is not none, today),
    deadline,
    discuss_from,
    discussed_on,
    promised_by: promised_by(acts),
    objections,
    narrowing: acts.filter(act => act.what is :narrowed).max_by(act => (act.day, act.entry)),
    produced,
    recalled: own_pages.taken_back(),
  }
}
