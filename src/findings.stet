// The rules that say where one topic stands. They go by the day on which each thing happened, and
// not by the order in which it was entered.
import json { Json }
import ./calendar { Day }
import ./facts { Act, Fact }
import ./pages { Ledger, Span }

pub type Status = satisfied | promised | withheld | unanswered | dropped
pub Status is Json

pub table Reason   | status: Status {
  agreement        | :dropped
  objection        | :withheld
  pages_recalled   | :withheld
  none_exist       | :satisfied
  fully_produced   | :satisfied
  partly_produced  | :promised
  nothing_produced | :promised
  will_produce     | :promised
  no_response      | :unanswered
}

pub Reason is Json

pub data TopicName { set: Text, request: Int, label: Text }

pub data Finding {
  reason: Reason,
  deadline: Day,
  promised_by: Day?,
  objections: List<Act>,
  narrowing: Act?,
  produced: List<Span>,
  recalled: List<Span>,
}

fn is_about_request(fact: Fact, topic: TopicName) -> Bool {
  fact.about.set == topic.set and fact.about.request == topic.request
}

fn is_about(fact: Fact, topic: TopicName) -> Bool {
  if not is_about_request(fact, topic) { return false }
  labels = fact.about.topics else return true
  labels.has(topic.label)
}

fn last_day(acts: [Act], is_wanted: fn(Act) -> Bool) -> Day? {
  acts.filter(is_wanted).map(act => act.day).max()
}

// A promise of more documents takes back what was said on an earlier day.
fn is_last_word(said_on: Day?, promised_on: Day?) -> Bool {
  said = said_on else return false
  promised = promised_on else return true
  said >= promised
}

fn standing_objections(acts: [Act]) -> List<Act> {
  withdrawn = Set.of(acts.filter_map(act => if act.what is :withdrew(id) { id } else { none }))
  acts.filter(act => act.what is :objected and not withdrawn.has(act.entry))
}

fn reason_from(acts: [Act], objections: [Act], has_pages: Bool, has_open_recall: Bool) -> Reason {
  if acts.any(act => act.what is :dropped) { return :agreement }
  if not objections.is_empty() { return :objection }
  if has_open_recall { return :pages_recalled }

  promised_on = last_day(acts, act => act.what is :promised(_))
  if is_last_word(last_day(acts, act => act.what is :none_exist), promised_on) {
    return :none_exist
  }

  if is_last_word(last_day(acts, act => act.what is :completed), promised_on) {
    return if has_pages { :fully_produced } else { :nothing_produced }
  }

  if has_pages { return :partly_produced }
  if promised_on is none { :no_response } else { :will_produce }
}

// The date in the latest promise that gave one.
fn promised_by(acts: [Act]) -> Day? {
  dated = acts.filter_map(act => if act.what is :promised(some(by)) { (act.day, by) } else { none })
  dated.max().map(latest => latest.1)
}

fn deadline_from(acts: [Act], due: Day) -> Day {
  var deadline = due
  for act in acts {
    if act.what is :extended(until) { deadline = max(deadline, until) }
  }

  deadline
}

// `due` is the day that the case's rules give the topic's set.
pub fn assess(topic: TopicName, facts: [Fact], ledger: Ledger, due: Day) -> Finding {
  acts = facts.filter(fact => is_about(fact, topic)).map(fact => fact.act)
  objections = standing_objections(acts)
  own_pages =
    ledger.within(acts.filter_map(act => if act.what is :delivered(span) { span } else { none }))
  produced = own_pages.in_hand()
  recalled_on = own_pages.last_open_recall()
  reason = reason_from(
    acts,
    objections,
    has_pages: not produced.is_empty(),
    has_open_recall: recalled_on is not none,
  )
  narrowing = acts.filter(act => act.what is :narrowed).max_by(act => (act.day, act.entry))
  Finding {
    reason,
    deadline: deadline_from(acts, due),
    promised_by: promised_by(acts),
    objections,
    narrowing,
    produced,
    recalled: own_pages.taken_back(),
  }
}
