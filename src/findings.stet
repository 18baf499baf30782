// The rules that say where one topic stands. They go by the day on which each thing happened, and
// not by the order in which it was entered.
part proofs/acts, proofs/findings, proofs/idle_withdrawals, proofs/stray_facts

import ./bates { Stamp }
import ./calendar { Day }
import ./docket { Entry }
import ./events { Citation, Delivery }
import ./facts { Act, Decision, Fact, Facts, What }
import ./meaning
import ./pages { Ledger, Mark, Span }
import ./recalls { Recalls }
import ./rules
import ./sets { Code }
import ./topic/discussions
import ./topic/holdings
import ./topic/liftings
import ./topic/motions
import ./topic/promises
import ./topic/reopenings
import ./topic/scopes
import ./topic/stages { Stage }
import ./topic/statuses { Reason }

pub data TopicName { set: Text, request: Int, label: Code }

pub data Finding {
  reason: Reason,
  stage: Stage,
  deadline: Day,
  discuss_from: Day?,  // An earlier discussion doesn't count. It's none unless the topic is owed.
  discussed_on: Day?,  // The latest that does
  promised_by: Day?,
  motion: Int?,           // The first that's pending
  comply_by: Day?,        // From the grant that's in force
  objections: List<Act>,  // Those that withhold it
  narrowing: Act?,
  produced: List<Span>,
  recalled: List<Span>,
}

// A topic that's owed is a deficiency once it's late, or as soon as it's withheld or with
// the court.
pub fn Finding.is_deficiency(self) -> Bool {
  @stage is :needs_discussion | :ready or @stage.is_with_court() or @reason.status is :withheld
}

fn is_about(fact: Fact, topic: TopicName) -> Bool {
  if fact.about.set != topic.set or fact.about.request != topic.request { return false }
  labels = fact.about.topics else return true
  labels.has(topic.label)
}

// `acts` is all that has happened to one topic.
fn weigh(acts: [Act], ledger: Ledger, recalls: Recalls, due: Day, today: Day) -> Finding {
  // The deadline is the latest of the set's own and the extensions.
  claim result.deadline >= due
  claim every act in acts {
    if act.what is :extended(until) { result.deadline >= until }
  }

  claim result.deadline == due or any act in acts { act.what == :extended(result.deadline) }

  // No motion is premature.
  claim if result.stage is :ready {
    today > result.deadline and result.reason.status is :promised | :withheld | :unanswered
  }

  claim if result.stage is :ready {
    any talk in acts {
      talk.what is :discussed
        and talk.day <= today
        and (result.reason.status is :withheld or talk.day > result.deadline)
        and every act in acts {
          if liftings.stands(acts, act) { act.day <= talk.day }
        }
    }
  }

  // Only a topic that's owed shows a day to discuss from.
  claim (result.discuss_from is not none) == (result.stage is not :closed)
  spec from = result.discuss_from else result.deadline
  claim if result.stage is :ready {
    any talk in acts { talk.what is :discussed and from <= talk.day <= today }
  }

  // Nor is one kept waiting, once there has been a discussion from the day that's shown.
  claim if result.stage is :needs_discussion {
    not any talk in acts { talk.what is :discussed and from <= talk.day <= today }
  }

  // No discussion counts that's from before a motion was sent back.
  claim every day: Day {
    if result.stage is not :closed and motions.is_sent_back_on(acts, day) { day <= from }
  }

  // A topic that's owed and not withheld needs a discussion after its deadline and each change to
  // it. Nothing else puts that day off.
  claim if result.reason.status is :promised | :unanswered {
    from > result.deadline and every act in acts {
      if discussions.changes_topic(acts, act) { act.day <= from }
    }
  }

  claim every day: Day {
    if result.reason.status is :promised | :unanswered
        and holdings.lost_pages_on(acts, recalls, day) {
      day <= from
    }
  }

  claim if result.reason.status is :promised | :unanswered {
    from == result.deadline + 1
      or motions.is_sent_back_on(acts, from)
      or holdings.lost_pages_on(acts, recalls, from)
      or any act in acts { act.day == from and discussions.changes_topic(acts, act) }
  }

  // So once it has been called finished, and that stands, no later answer can put a motion off.
  claim every answer in acts {
    if result.reason.status is :promised | :unanswered
        and reopenings.finishes(answer)
        and reopenings.is_final(acts, answer) {
      from <= max(answer.day, result.deadline + 1)
        or holdings.lost_pages_on(acts, recalls, from)
        or motions.is_sent_back_on(acts, from)
        or any act in acts { scopes.narrows(act) and act.day == from }
    }
  }

  // For one that's withheld, that day is only set by a motion that was sent back, and by
  // what still withholds it.
  claim if result.reason.status is :withheld {
    (any act in acts { liftings.stands(acts, act) and act.day == from })
      or motions.is_sent_back_on(acts, from)
      or any page: Int, recall: Mark {
        holdings.is_contested(acts, ledger, page, recall) and recall.day == from
      }
  }

  // No discussion counts that's earlier than a standing objection or a contested recall.
  claim every act in acts {
    if result.reason.status is :withheld and liftings.stands(acts, act) { act.day <= from }
  }

  claim every page: Int, recall: Mark {
    if result.reason.status is :withheld and holdings.is_contested(acts, ledger, page, recall) {
      recall.day <= from
    }
  }

  // Only an agreement drops a topic. Otherwise, an objection withholds it for as long as that
  // stands.
  spec is_dropped = any act in acts { act.what is :dropped }
  claim (result.reason.status is :dropped) == is_dropped
  claim (result.reason is :objection)
    == (not is_dropped and any act in acts { liftings.stands(acts, act) })

  // So does a contested recall, and nothing else.
  claim (result.reason.status is :withheld)
    == (not is_dropped
      and ((any act in acts { liftings.stands(acts, act) })
        or any page: Int, recall: Mark { holdings.is_contested(acts, ledger, page, recall) }))

  // Otherwise a denial excuses it, whatever else has happened.
  claim (result.reason.status is :excused)
    == (result.reason.status is not :dropped | :withheld and motions.is_denied(acts))

  // Otherwise it's satisfied just if that was the last word, and unanswered if no word stands.
  spec has_pages = not result.produced.is_empty()
  claim if result.reason.status is not :dropped | :withheld | :excused {
    (result.reason.status is :satisfied) == any act in acts {
      reopenings.is_final(acts, act)
        and (act.what is :none_exist or (act.what is :completed and has_pages))
    }
  }

  claim if result.reason.status is not :dropped | :withheld | :excused {
    (result.reason.status is :unanswered)
      == (not has_pages and not any act in acts {
        (reopenings.finishes(act) and reopenings.is_final(acts, act)) or act.what is :promised(_)
      })
  }

  claim if result.reason is :none_exist {
    any act in acts { act.what is :none_exist and reopenings.is_final(acts, act) }
  }

  // Its promised day is from a promise that was made since it last went from finished to open.
  claim if promises.is_disputable(acts) { promises.is_promised_by(acts, result.promised_by) }

  // An open topic is with the court just if a motion is pending or a grant is in force.
  claim result.motion == motions.pending(acts) and result.comply_by == motions.comply_by(acts)
  spec is_with_court = result.motion is not none or result.comply_by is not none
  claim if result.stage is not :closed {
    (result.stage is :before_court) == (result.motion is not none)
      and (result.stage is :ordered)
        == (result.motion is none and result.comply_by is some(by) and today <= by)
      and (result.stage is :order_overdue)
        == (result.motion is none and result.comply_by is some(day) and today > day)
  }

  // Nothing that's owed goes unlisted, and nothing else is listed unless it's withheld.
  claim result.is_deficiency()
    == (result.reason.status is :withheld
      or (result.reason.status is :promised | :unanswered
        and (today > result.deadline or is_with_court)))
  claim (result.stage is :closed) == (result.reason.status is :satisfied | :dropped | :excused)
  claim if today <= result.deadline and not is_with_court { result.stage is :closed | :not_yet_due }
  claim if today > result.deadline and result.stage is not :closed {
    (is_with_court or result.stage is :needs_discussion | :ready) and result.is_deficiency()
  }

  // Its pages are those that were delivered for it, and that the ledger has in hand.
  claim every page: Int {
    pages.covers(result.produced, page)
      == (ledger.has_in_hand(page) and holdings.was_delivered(acts, page))
  }

  claim every page: Int {
    pages.covers(result.recalled, page)
      == any recall: Mark { holdings.is_kept_back_by(acts, ledger, page, recall) }
  }

  objections = liftings.standing_objections(acts)
  own_pages = holdings.pages_delivered(acts, ledger)
  produced = own_pages.in_hand()
  recalled_on = holdings.withholding_recall(acts, own_pages)
  prove if recalled_on is some(day) {
    any page: Int, recall: Mark {
      holdings.is_contested(acts, ledger, page, recall) and recall.day == day
    }
  }

  reason = statuses.reason_from(
    acts,
    objections,
    has_pages: not produced.is_empty(),
    has_contested_recall: recalled_on is not none,
  )

  deadline = stages.deadline_from(acts, due)
  discuss_from = discussions.discuss_from(acts, objections, recalled_on, recalls, deadline)
  discussed_on = if reason.status is :dropped | :excused {
    none
  } else {
    discussions.last_discussion(acts, discuss_from, today)
  }

  (motion, comply_by) = (motions.pending(acts), motions.comply_by(acts))
  Finding {
    reason,
    stage: stages.stage_of(
      reason.status,
      motion,
      comply_by,
      deadline,
      is_discussed: discussed_on is not none,
      today,
    ),
    deadline,
    discuss_from: if reason.status.is_owed() { discuss_from } else { none },
    discussed_on,
    promised_by: promises.promised_by(acts),
    motion,
    comply_by,
    objections: if reason is :objection { objections } else { [] },
    narrowing: scopes.shown(acts),
    produced,
    recalled: own_pages.kept_back(),
  }
}

// `due` is the day that the case's rules give the topic's set.
pub fn assess(
  topic: TopicName,
  facts: [Fact],
  ledger: Ledger,
  recalls: Recalls,
  due: Day,
  today: Day,
) -> Finding {
  // Every fact that cites the topic is weighed, but for a ruling whose motion doesn't, and no
  // other. So an extension of another request, or an objection or a motion on another topic,
  // changes nothing.
  spec cited = facts.filter(fact => rules.covers(fact.about, topic)).map(fact => fact.act)
  claim result
    == weigh(cited.filter(act => not motions.is_stray(cited, act)), ledger, recalls, due, today)

  acts = facts.filter_map(fact => if is_about(fact, topic) { fact.act } else { none })
  prove acts == cited
  weigh(motions.without_stray_rulings(acts), ledger, recalls, due, today)
}
