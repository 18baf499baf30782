// Works out where one topic stands, from the rules in topic/. They go by the day on which each
// thing happened, and not by the order in which it was entered.
part proofs/acts, proofs/findings, proofs/idle_withdrawals, proofs/stray_facts

import ./bates { Stamp }
import ./calendar { Day }
import ./docket { Entry }
import ./events { Citation, Delivery }
import ./facts { Act, Decision, Fact, Facts, What }
import ./meaning
import ./pages { Ledger, Mark, Span }
import ./recalls { Recalls }
import ./rules
import ./sets { Code }
import ./topic/discussions
import ./topic/holdings
import ./topic/liftings
import ./topic/motions
import ./topic/promises
import ./topic/reopenings
import ./topic/scopes
import ./topic/stages { Stage }
import ./topic/statuses { Reason }

pub data TopicName { set: Text, request: Int, label: Code }

pub data Finding {
  reason: Reason,
  stage: Stage,
  deadline: Day,
  discuss_from: Day?,  // An earlier discussion doesn't count. It's none unless the topic is owed.
  discussed_on: Day?,  // The latest that does
  promised_by: Day?,
  motion: Int?,           // The first that's pending
  comply_by: Day?,        // From the grant that's in force
  objections: List<Act>,  // Those that withhold it
  narrowing: Act?,
  produced: List<Span>,
  recalled: List<Span>,
}

// A topic that's owed is a deficiency once it's late, or as soon as it's withheld or with the
// court.
pub fn Finding.is_deficiency(self) -> Bool {
  @stage is :needs_discussion | :ready or @stage.is_with_court() or @reason.status is :withheld
}

fn is_about(fact: Fact, topic: TopicName) -> Bool {
  if fact.about.set != topic.set or fact.about.request != topic.request { return false }
  labels = fact.about.topics else return true
  labels.has(topic.label)
}

fn acts_on(topic: TopicName, facts: [Fact]) -> List<Act> {
  // Every fact that cites the topic counts, but for a ruling whose motion doesn't, and no other. So
  // an extension of another request, or an objection or a motion on another topic, changes nothing.
  spec cited = facts.filter(fact => rules.covers(fact.about, topic)).map(fact => fact.act)
  claim result == cited.filter(act => not motions.is_stray(cited, act))

  acts = facts.filter_map(fact => if is_about(fact, topic) { fact.act } else { none })
  prove acts == cited
  motions.without_stray_rulings(acts)
}

// `acts` is all that has happened to one topic.
fn weigh(acts: [Act], ledger: Ledger, recalls: Recalls, due: Day, today: Day) -> Finding {
  spec status = result.reason.status
  spec is_owed = status is :promised | :withheld | :unanswered
  claim stages.is_deadline(acts, due, result.deadline)
  claim holdings.are_pages(acts, ledger, result.produced, result.recalled)
  claim result.motion == motions.pending(acts) and result.comply_by == motions.comply_by(acts)
  claim if promises.is_disputable(acts) { promises.is_promised_by(acts, result.promised_by) }
  claim statuses.is_reason(
    acts,
    has_objection: any act in acts { liftings.stands(acts, act) },
    has_pages: not result.produced.is_empty(),
    has_contested_recall: any page: Int, recall: Mark {
      holdings.is_contested(acts, ledger, page, recall)
    },
    result.reason,
  )

  // Only a topic that's owed has a day to discuss from.
  claim (result.discuss_from is not none) == is_owed
  claim if result.discuss_from is some(from) and status is :withheld {
    discussions.is_withheld_from(acts, ledger, from)
  }

  claim if result.discuss_from is some(from) and status is not :withheld {
    discussions.is_late_from(acts, recalls, result.deadline, from)
      and discussions.is_not_stalled(acts, recalls, result.deadline, from)
  }

  claim stages.is_stage(
    is_owed,
    result.motion,
    result.comply_by,
    result.deadline,
    is_discussed: result.discuss_from is some(from)
      and discussions.was_discussed(acts, from, today),
    today,
    result.stage,
  )

  // Nothing that's owed goes unlisted, and nothing else is listed unless it's withheld.
  spec is_with_court = result.motion is not none or result.comply_by is not none
  claim result.is_deficiency()
    == (status is :withheld or (is_owed and (today > result.deadline or is_with_court)))

  objections = liftings.standing_objections(acts)
  own_pages = holdings.pages_delivered(acts, ledger)
  produced = own_pages.in_hand()
  recalled_on = holdings.withholding_recall(acts, own_pages)
  prove if recalled_on is some(day) {
    any page: Int, recall: Mark {
      holdings.is_contested(acts, ledger, page, recall) and recall.day == day
    }
  }

  prove every day: Day {
    if discussions.withholds_on(acts, ledger, day) {
      (any act in objections { act.day == day }) or (recalled_on is some(last) and day <= last)
    }
  }

  prove every act in objections { discussions.withholds_on(acts, ledger, act.day) }
  prove if recalled_on is some(day) { discussions.withholds_on(acts, ledger, day) }

  reason = statuses.reason_from(
    acts,
    has_objection: not objections.is_empty(),
    has_pages: not produced.is_empty(),
    has_contested_recall: recalled_on is not none,
  )

  deadline = stages.deadline_from(acts, due)
  discuss_from = discussions.discuss_from(acts, objections, recalled_on, recalls, deadline)
  discussed_on = if reason.status is :dropped | :excused {
    none
  } else {
    discussions.last_discussion(acts, discuss_from, today)
  }

  (motion, comply_by) = (motions.pending(acts), motions.comply_by(acts))
  Finding {
    reason,
    stage: stages.stage_of(
      reason.status,
      motion,
      comply_by,
      deadline,
      is_discussed: discussed_on is not none,
      today,
    ),
    deadline,
    discuss_from: if reason.status.is_owed() { discuss_from } else { none },
    discussed_on,
    promised_by: promises.promised_by(acts),
    motion,
    comply_by,
    objections: if reason is :objection { objections } else { [] },
    narrowing: scopes.shown(acts),
    produced,
    recalled: own_pages.kept_back(),
  }
}

// `due` is the day that the case's rules give the topic's set.
pub fn assess(
  topic: TopicName,
  facts: [Fact],
  ledger: Ledger,
  recalls: Recalls,
  due: Day,
  today: Day,
) -> Finding {
  // The reports get all that's claimed of `weigh`, since nothing is changed afterward.
  claim result == weigh(acts_on(topic, facts), ledger, recalls, due, today)

  weigh(acts_on(topic, facts), ledger, recalls, due, today)
}
