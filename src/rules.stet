// Rules 1 to 5, 9 and 11 to 17 of NOTES.md, stated of a docket's entries, for claims. None of this
// runs. `finding_follows_the_docket`, and the claims in reports.stet and requests.stet, say that
// the reports and corrections keep them.
import ./bates { Stamp }
import ./calendar { Day }
import ./docket { Entry }
import ./events { Citation }
import ./facts { Decision, Order, What }
import ./findings { TopicName }
import ./meaning { day_of, governs, lists_page, says }
import ./pages { Mark }
import ./topic/stages { Stage }
import ./topic/statuses { Status }

pub spec fn covers(about: Citation, topic: TopicName) -> Bool {
  about.set == topic.set
    and about.request == topic.request
    and (about.topics is none or (about.topics is some(labels) and labels.has(topic.label)))
}

// Whether the entry says `what` about the topic, or about its whole request.
pub spec fn tells(entry: Entry, topic: TopicName, what: What) -> Bool {
  any about: Citation {
    covers(about, topic) and says(entry.event.value, about, what)
  }
}

// ## Extensions

// It's the latest of the set's due day and the extensions that name the topic's request.
pub spec fn is_deadline(entries: [Entry], topic: TopicName, due: Day, deadline: Day) -> Bool {
  due <= deadline
    and (deadline == due or any entry in entries { tells(entry, topic, :extended(deadline)) })
    and every entry in entries {
      every until: Day {
        if tells(entry, topic, :extended(until)) { until <= deadline }
      }
    }
}

pub spec fn is_late(entries: [Entry], topic: TopicName, due: Day, today: Day) -> Bool {
  due < today and every entry in entries {
    every until: Day {
      if tells(entry, topic, :extended(until)) { until < today }
    }
  }
}

// ## Motions and rulings

pub spec fn is_moved(entries: [Entry], topic: TopicName, id: Int) -> Bool {
  any motion in entries { motion.id == id and tells(motion, topic, :moved) }
}

// Whether a ruling of that day decided the motion `id` so, and both cover the topic.
pub spec fn was_ruled(
  entries: [Entry],
  topic: TopicName,
  day: Day,
  id: Int,
  decision: Decision,
) -> Bool {
  opaque
  is_moved(entries, topic, id) and any entry in entries {
    day_of(entry) == day and tells(entry, topic, :ruled(id, decision))
  }
}

pub spec fn is_pending(entries: [Entry], topic: TopicName, id: Int) -> Bool {
  opaque
  is_moved(entries, topic, id)
    and not any day: Day, decision: Decision { was_ruled(entries, topic, day, id, decision) }
}

pub spec fn is_sent_back_on(entries: [Entry], topic: TopicName, day: Day) -> Bool {
  opaque
  any id: Int { was_ruled(entries, topic, day, id, :no_decision) }
}

// Whether some motion's earliest grant for the topic is of that day.
pub spec fn is_first_granted_on(entries: [Entry], topic: TopicName, day: Day) -> Bool {
  opaque

  claim if result {
    any entry in entries { day_of(entry) == day }
  }

  any id: Int, order: Order {
    was_ruled(entries, topic, day, id, :granted(order)) and every on: Day, other: Order {
      if was_ruled(entries, topic, on, id, :granted(other)) { day <= on }
    }
  }
}

// Such a grant lifts, by the day `last`, an objection of the day `first`.
pub spec fn is_granted_between(entries: [Entry], topic: TopicName, first: Day, last: Day) -> Bool {
  opaque
  any day: Day {
    is_first_granted_on(entries, topic, day) and first <= day <= last
  }
}

// Whether a denial of that day is in force.
pub spec fn is_denied_on(entries: [Entry], topic: TopicName, day: Day) -> Bool {
  opaque
  (any id: Int { was_ruled(entries, topic, day, id, :denied) })
    and (every on: Day, id: Int {
      if was_ruled(entries, topic, on, id, :denied) { on <= day }
    })
    and every on: Day, id: Int, order: Order {
      if was_ruled(entries, topic, on, id, :granted(order)) { on < day }
    }
}

// Whether a grant with this `comply_by` is in force.
pub spec fn is_ordered_by(entries: [Entry], topic: TopicName, by: Day) -> Bool {
  opaque
  any day: Day, motion: Int, order: Order {
    was_ruled(entries, topic, day, motion, :granted(order))
      and order.comply_by == by
      and (every on: Day, id: Int {
        if was_ruled(entries, topic, on, id, :denied) { on <= day }
      })
      and every on: Day, id: Int, other: Order {
        if was_ruled(entries, topic, on, id, :granted(other)) {
          on < day or (on == day and other.comply_by <= by)
        }
      }
  }
}

pub spec fn is_denied(entries: [Entry], topic: TopicName) -> Bool {
  any day: Day { is_denied_on(entries, topic, day) }
}

pub spec fn is_with_court(entries: [Entry], topic: TopicName) -> Bool {
  (any id: Int { is_pending(entries, topic, id) })
    or any by: Day { is_ordered_by(entries, topic, by) }
}

// Whether `motion` is the lowest id that's pending, and `comply_by` is from the grant in force.
pub spec fn are_proceedings(
  entries: [Entry],
  topic: TopicName,
  motion: Int?,
  comply_by: Day?,
) -> Bool {
  (motion is none or (motion is some(id) and is_pending(entries, topic, id)))
    and (every id: Int {
      if is_pending(entries, topic, id) { motion is some(lowest) and lowest <= id }
    })
    and every by: Day { (comply_by == by) == is_ordered_by(entries, topic, by) }
}

// ## Pages

pub spec fn delivers_for(entry: Entry, topic: TopicName, stamp: Stamp) -> Bool {
  entry.event.value is :production(production) and any delivery in production.deliveries {
    delivery.pages.has(stamp) and any about in delivery.about { covers(about, topic) }
  }
}

pub spec fn responds_to(entries: [Entry], topic: TopicName, stamp: Stamp) -> Bool {
  any entry in entries { delivers_for(entry, topic, stamp) }
}

// Whether the page was delivered for the topic, and `mark` is what governs it.
pub spec fn has_page(entries: [Entry], topic: TopicName, stamp: Stamp, mark: Mark) -> Bool {
  responds_to(entries, topic, stamp) and governs(entries, stamp, mark)
}

pub spec fn is_produced(entries: [Entry], topic: TopicName, stamp: Stamp) -> Bool {
  any mark: Mark {
    has_page(entries, topic, stamp, mark) and mark.state is :delivered
  }
}

// Whether the entry recalled the page, and that hasn't been delivered on a later day.
pub spec fn keeps_back(entries: [Entry], recall: Entry, stamp: Stamp) -> Bool {
  recall.event.value is :recall(_) and lists_page(recall, stamp) and not any again in entries {
    again.event.value is :production(_)
      and lists_page(again, stamp)
      and day_of(again) > day_of(recall)
  }
}

pub spec fn is_kept_back(entries: [Entry], stamp: Stamp) -> Bool {
  any recall in entries { keeps_back(entries, recall, stamp) }
}

// Whether a recall that nobody accepted, and no denial allows, is keeping back one of the topic's
// pages.
pub spec fn has_contested_page(entries: [Entry], topic: TopicName) -> Bool {
  any recall: Entry, stamp: Stamp {
    entries.has(recall)
      and keeps_back(entries, recall, stamp)
      and responds_to(entries, topic, stamp)
      and not meaning.is_accepted(entries, recall)
      and not allows_recall(entries, topic, day_of(recall))
  }
}

// Whether a recall of that day took a page that had been delivered for the topic by then. It makes
// no difference what happened to the page later.
pub spec fn lost_pages_on(entries: [Entry], topic: TopicName, day: Day) -> Bool {
  any recall in entries {
    recall.event.value is :recall(_) and day_of(recall) == day and any stamp: Stamp {
      lists_page(recall, stamp)
        and any entry in entries { day_of(entry) <= day and delivers_for(entry, topic, stamp) }
    }
  }
}

// ## Withholding

pub spec fn is_dropped(entries: [Entry], topic: TopicName) -> Bool {
  any entry in entries { tells(entry, topic, :dropped) }
}

// Whether the entry withdraws the objection from the topic, or settles the topic on the objection's
// day or a later one.
pub spec fn gives_up(entry: Entry, objection: Entry, topic: TopicName) -> Bool {
  tells(entry, topic, :withdrew(objection.id))
    or (tells(entry, topic, :settled) and day_of(objection) <= day_of(entry))
}

pub spec fn still_objects(entries: [Entry], objection: Entry, topic: TopicName) -> Bool {
  tells(objection, topic, :objected)
    and not is_denied(entries, topic)
    and not (any day: Day {
      is_first_granted_on(entries, topic, day) and day_of(objection) <= day
    })
    and not any entry in entries { gives_up(entry, objection, topic) }
}

// Whether there's an objection to the topic that nobody can have given up or overruled. This goes
// by the entries' own fields.
pub spec fn has_unyielded_objection(entries: [Entry], topic: TopicName) -> Bool {
  any objection in entries {
    tells(objection, topic, :objected) and every entry in entries {
      match entry.event.value {
        :withdrawal(withdrawal) => withdrawal.objection != objection.id
        :ruling(ruling) => not any about in ruling.about { covers(about, topic) }
        :narrowing(narrowing) => not (any about in narrowing.about { covers(about, topic) })
          or not (narrowing.drops or (narrowing.settles and day_of(entry) >= day_of(objection)))
        else => true
      }
    }
  }
}

// Whether the denial in force allows a recall of that day.
pub spec fn allows_recall(entries: [Entry], topic: TopicName, day: Day) -> Bool {
  any denied: Day { is_denied_on(entries, topic, denied) and day <= denied }
}

// Whether an objection or a contested recall of that day still stands against the topic.
pub spec fn was_withheld_on(entries: [Entry], topic: TopicName, day: Day) -> Bool {
  (any entry in entries {
    still_objects(entries, entry, topic) and day_of(entry) == day
  })
    or any stamp: Stamp, mark: Mark {
      has_page(entries, topic, stamp, mark)
        and mark.state is :recalled
        and mark.day == day
        and not allows_recall(entries, topic, day)
    }
}

pub spec fn is_withheld(entries: [Entry], topic: TopicName) -> Bool {
  not is_dropped(entries, topic) and any day: Day { was_withheld_on(entries, topic, day) }
}

pub spec fn is_excused(entries: [Entry], topic: TopicName) -> Bool {
  is_denied(entries, topic) and not is_dropped(entries, topic) and not is_withheld(entries, topic)
}

// ## What's owed

pub spec fn delivers_any_for(entry: Entry, topic: TopicName) -> Bool {
  entry.event.value is :production(production) and any delivery in production.deliveries {
    any about in delivery.about { covers(about, topic) }
  }
}

// Whether the entry is the earliest to give up an objection that withheld the topic, and that no
// grant had lifted.
pub spec fn lifts(entries: [Entry], entry: Entry, topic: TopicName) -> Bool {
  any objection in entries {
    tells(objection, topic, :objected)
      and gives_up(entry, objection, topic)
      and not is_granted_between(entries, topic, day_of(objection), day_of(entry))
      and every other in entries {
        if gives_up(other, objection, topic) { day_of(entry) <= day_of(other) }
      }
  }
}

// Whether the entry is a promise or a lifting, or is from the day of a motion's earliest grant.
pub spec fn can_reopen_any_answer(entries: [Entry], entry: Entry, topic: TopicName) -> Bool {
  (any by: Day? { tells(entry, topic, :promised(by)) })
    or lifts(entries, entry, topic)
    or is_first_granted_on(entries, topic, day_of(entry))
}

// Whether, as `day` began, it had been said that nothing exists, and nothing had reopened it since.
pub spec fn is_disclaimed_before(entries: [Entry], topic: TopicName, day: Day) -> Bool {
  any disclaimer in entries {
    tells(disclaimer, topic, :none_exist)
      and day_of(disclaimer) < day
      and not any entry in entries {
        day_of(disclaimer) < day_of(entry) < day
          and (can_reopen_any_answer(entries, entry, topic) or delivers_any_for(entry, topic))
      }
  }
}

pub spec fn is_reopened_after(entries: [Entry], topic: TopicName, day: Day) -> Bool {
  any entry in entries {
    day_of(entry) > day
      and (can_reopen_any_answer(entries, entry, topic)
        or (delivers_any_for(entry, topic) and is_disclaimed_before(entries, topic, day_of(entry))))
  }
}

// The last word was that nothing exists, or that it's complete and some pages are in hand.
pub spec fn is_finished(entries: [Entry], topic: TopicName) -> Bool {
  has_pages = any stamp: Stamp { is_produced(entries, topic, stamp) }
  any entry in entries {
    not is_reopened_after(entries, topic, day_of(entry))
      and (tells(entry, topic, :none_exist) or (tells(entry, topic, :completed) and has_pages))
  }
}

pub spec fn is_owed(entries: [Entry], topic: TopicName) -> Bool {
  is_withheld(entries, topic)
    or not (is_dropped(entries, topic) or is_denied(entries, topic) or is_finished(entries, topic))
}

pub spec fn is_deficient(entries: [Entry], topic: TopicName, due: Day, today: Day) -> Bool {
  is_withheld(entries, topic)
    or (is_owed(entries, topic)
      and (is_late(entries, topic, due, today) or is_with_court(entries, topic)))
}

// ## Stale answers

pub spec fn calls_finished(entry: Entry, topic: TopicName) -> Bool {
  tells(entry, topic, :completed) or tells(entry, topic, :none_exist)
}

// Whether it was called finished on a day by which all its objections had been withdrawn, settled
// or overruled.
pub spec fn is_answered_in_full(entries: [Entry], topic: TopicName) -> Bool {
  any answer in entries {
    calls_finished(answer, topic) and every objection in entries {
      not tells(objection, topic, :objected)
        or is_granted_between(entries, topic, day_of(objection), day_of(answer))
        or any entry in entries {
          gives_up(entry, objection, topic) and day_of(entry) <= day_of(answer)
        }
    }
  }
}

// Whether it was said that nothing exists, and no pages were delivered for it on a later day.
pub spec fn is_disclaimed_since_its_pages(entries: [Entry], topic: TopicName) -> Bool {
  any disclaimer in entries {
    tells(disclaimer, topic, :none_exist) and every entry in entries {
      if delivers_any_for(entry, topic) { day_of(entry) <= day_of(disclaimer) }
    }
  }
}

// Whether, after each motion's earliest grant, the topic was called finished that day or later, was
// dropped, or was denied on a later day. Nothing else may take it off the list.
pub spec fn are_grants_discharged(entries: [Entry], topic: TopicName) -> Bool {
  every day: Day {
    if is_first_granted_on(entries, topic, day) {
      (any answer in entries { calls_finished(answer, topic) and day_of(answer) >= day })
        or is_dropped(entries, topic)
        or any later: Day, id: Int {
          day < later and was_ruled(entries, topic, later, id, :denied)
        }
    }
  }
}

// ## Promises

// Whether the topic was called finished on that day or later, and then reopened.
pub spec fn is_spent(entries: [Entry], topic: TopicName, day: Day) -> Bool {
  any answer in entries {
    calls_finished(answer, topic)
      and day <= day_of(answer)
      and is_reopened_after(entries, topic, day_of(answer))
  }
}

// Whether `shown` is from the latest dated promise that isn't spent, or none if they all are. This
// says nothing of a topic that's dropped or denied.
pub spec fn is_promised_by(entries: [Entry], topic: TopicName, shown: Day?) -> Bool {
  opaque
  if is_dropped(entries, topic) or is_denied(entries, topic) { return true }
  by = shown else return every promise in entries {
    every day: Day {
      if tells(promise, topic, :promised(day)) { is_spent(entries, topic, day_of(promise)) }
    }
  }

  any promise in entries {
    tells(promise, topic, :promised(by))
      and not is_spent(entries, topic, day_of(promise))
      and every other in entries {
        every rival: Day {
          if tells(other, topic, :promised(rival)) {
            day_of(other) < day_of(promise) or (day_of(other) == day_of(promise) and rival <= by)
          }
        }
      }
  }
}

// ## Corrections

// Whether the entry answers, objects to, narrows, delivers for, discusses or moves on the topic. A
// withdrawal or a ruling only covers a topic that such an entry does.
pub spec fn bears_on(entry: Entry, topic: TopicName) -> Bool {
  delivers_any_for(entry, topic) or any what: What {
    what is not :extended(_) | :withdrew(_) | :ruled(_, _) and tells(entry, topic, what)
  }
}

// Whether the entry says anything about the topic, or delivers for it, by its label.
pub spec fn names(entry: Entry, topic: TopicName) -> Bool {
  any about: Citation {
    about.topics is not none and covers(about, topic) and meaning.cites(entry.event.value, about)
  }
}

// ## Stages

// The topic is owed and late, and has been discussed since all that withholds it, or if nothing
// does, since it was late and last had pages recalled. That was also since each `no_decision`. The
// claims on `weigh` say what else can call for a new discussion.
pub spec fn is_ripe(entries: [Entry], topic: TopicName, due: Day, today: Day) -> Bool {
  is_owed(entries, topic) and is_late(entries, topic, due, today) and any talk in entries {
    tells(talk, topic, :discussed)
      and day_of(talk) <= today
      and (is_withheld(entries, topic) or is_late(entries, topic, due, day_of(talk)))
      and every day: Day {
        if was_withheld_on(entries, topic, day)
            or is_sent_back_on(entries, topic, day)
            or (lost_pages_on(entries, topic, day) and not is_withheld(entries, topic)) {
          day <= day_of(talk)
        }
      }
  }
}

// Whether an owed topic is at this stage, as far as the court's three go.
pub spec fn is_court_stage(entries: [Entry], topic: TopicName, today: Day, stage: Stage) -> Bool {
  is_moved_on = any id: Int { is_pending(entries, topic, id) }
  (stage is :before_court) == is_moved_on
    and (stage is :ordered)
      == (not is_moved_on and any by: Day { is_ordered_by(entries, topic, by) and today <= by })
    and (stage is :order_overdue)
      == (not is_moved_on and any by: Day { is_ordered_by(entries, topic, by) and today > by })
}

// Whether a report may show the topic with this status, stage and deadline.
pub spec fn is_standing(
  entries: [Entry],
  topic: TopicName,
  due: Day,
  today: Day,
  status: Status,
  stage: Stage,
  deadline: Day,
) -> Bool {
  owed = is_owed(entries, topic)
  (status is :withheld) == is_withheld(entries, topic)
    and (status is :dropped) == is_dropped(entries, topic)
    and (status is :excused) == is_excused(entries, topic)
    and (status is :satisfied | :dropped | :excused) != owed
    and (status is not :satisfied or is_answered_in_full(entries, topic))
    and (stage is :closed) != owed
    and (not owed or is_court_stage(entries, topic, today, stage))
    and (stage is :not_yet_due)
      == (owed and not is_late(entries, topic, due, today) and not is_with_court(entries, topic))
    and (stage is not :ready or is_ripe(entries, topic, due, today))
    and is_deadline(entries, topic, due, deadline)
}

// ## Orders

// Making or voiding an entry that isn't a ruling leaves `comply_by` where it was. No ruling can
// refer to an entry that's new, or to one that's being voided.
pub proof fn only_rulings_move_comply_by(
  with_it: [Entry],
  without: [Entry],
  entry: Entry,
  topic: TopicName,
) {
  require every other: Entry { with_it.has(other) == (without.has(other) or other == entry) }
  require entry.event.value is not :ruling(_)
  require not any other in without {
    other.event.value is :ruling(ruling) and ruling.motion == entry.id
  }

  claim every by: Day {
    is_ordered_by(with_it, topic, by) == is_ordered_by(without, topic, by)
  }

  prove every day: Day, id: Int, decision: Decision {
    was_ruled(with_it, topic, day, id, decision) == was_ruled(without, topic, day, id, decision)
  }
}
