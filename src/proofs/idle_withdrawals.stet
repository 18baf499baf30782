// Rule 8 of NOTES.md: a withdrawal changes nothing about a topic that its objection wasn't
// withholding.
part of findings

// Whether `act` withdraws an objection that wasn't withholding the topic, or was already lifted.
spec fn lifts_nothing(acts: [Act], act: Act) -> Bool {
  act.what is :withdrew(id) and every objection in acts {
    if objection.what is :objected and objection.entry == id {
      motions.is_granted_between(acts, objection.day, act.day) or any earlier in acts {
        liftings.gives_up(earlier, objection) and earlier.day <= act.day
      }
    }
  }
}

// Such a withdrawal changes no part of the topic's finding. Nor does any, if the topic was dropped
// or a denial is in force, except that one from before then may have ended its promised day.
pub proof fn idle_withdrawal_changes_nothing(
  acts: [Act],
  act: Act,
  more: [Act],
  ledger: Ledger,
  recalls: Recalls,
  due: Day,
  today: Day,
) {
  require act.what is :withdrew(_) and more == acts + [act]
  require lifts_nothing(acts, act)
    or motions.is_denied(acts)
    or any other in acts { other.what is :dropped }

  claim if weigh(acts, ledger, recalls, due, today) returns found {
    next = weigh(more, ledger, recalls, due, today)
    Finding { ..next, promised_by: found.promised_by } == found
      and (next == found or not (lifts_nothing(acts, act) or promises.is_moot(acts, act)))
  }

  (after, before) =
    (weigh(more, ledger, recalls, due, today), weigh(acts, ledger, recalls, due, today))
  parts_of_a_finding(more, ledger, recalls, due, today, after)
  parts_of_a_finding(acts, ledger, recalls, due, today, before)
  rulings_stay(acts, act, more)
  pages_stay(acts, act, more, ledger, recalls)
  from = first_day_that_counts(acts, ledger, recalls, due)
  dates_stay(acts, act, more, due, from, today)
  if lifts_nothing(acts, act) or promises.is_moot(acts, act) { promise_stays(acts, act, more) }
  if lifts_nothing(acts, act) {
    objections_stay(acts, act, more)
    liftings_stay(acts, act, more)
    reopenings_stay(acts, act, more)
    prove discussions.late_since(more, recalls, before.deadline)
      == discussions.late_since(acts, recalls, before.deadline)
    has_contested_recall =
      holdings.withholding_recall(acts, holdings.pages_delivered(acts, ledger)) is not none
    reason_stays(
      acts,
      act,
      more,
      not liftings.standing_objections(acts).is_empty(),
      not before.produced.is_empty(),
      has_contested_recall,
    )
    prove first_day_that_counts(more, ledger, recalls, due) == from
  }

  prove holdings.withholding_recall(more, holdings.pages_delivered(more, ledger))
    == holdings.withholding_recall(acts, holdings.pages_delivered(acts, ledger))
  prove after.objections == before.objections and after.produced == before.produced
  prove after.reason == before.reason
  prove after.deadline == before.deadline
  prove after.discuss_from == before.discuss_from by { cases lifts_nothing(acts, act) }

  prove after.discussed_on == before.discussed_on
  prove after.narrowing == before.narrowing
}

// ## A lemma for each part of the finding

proof fn rulings_stay(acts: [Act], act: Act, more: [Act]) {
  require act.what is :withdrew(_) and more == acts + [act]

  claim motions.first_grants(more) == motions.first_grants(acts)
  claim motions.pending(more) == motions.pending(acts)
  claim motions.last_sent_back(more) == motions.last_sent_back(acts)
  claim motions.denied_on(more) == motions.denied_on(acts)
  claim motions.comply_by(more) == motions.comply_by(acts)
}

proof fn reopenings_stay(acts: [Act], act: Act, more: [Act]) {
  require lifts_nothing(acts, act) and more == acts + [act]

  claim reopenings.days_that_can_reopen(more) == reopenings.days_that_can_reopen(acts) by {
    liftings_stay(acts, act, more)
    rulings_stay(acts, act, more)
  }

  claim reopenings.finished_or_reopened_on(more) == reopenings.finished_or_reopened_on(acts)
}

proof fn liftings_stay(acts: [Act], act: Act, more: [Act]) {
  require lifts_nothing(acts, act) and more == acts + [act]

  claim liftings.lifting_days(more) == liftings.lifting_days(acts)

  prove every other in acts {
    liftings.lifted_on(more, other) == liftings.lifted_on(acts, other)
  }

  prove more.filter_map(other => liftings.lifted_on(more, other))
    == acts.filter_map(other => liftings.lifted_on(more, other))
}

proof fn objections_stay(acts: [Act], act: Act, more: [Act]) {
  require lifts_nothing(acts, act) and more == acts + [act]

  claim liftings.standing_objections(more) == liftings.standing_objections(acts)

  prove every other in acts { liftings.stands(more, other) == liftings.stands(acts, other) }
  prove more.filter(other => liftings.stands(more, other))
    == acts.filter(other => liftings.stands(more, other))
}

proof fn pages_stay(acts: [Act], act: Act, more: [Act], ledger: Ledger, recalls: Recalls) {
  require act.what is :withdrew(_) and more == acts + [act]

  claim holdings.pages_delivered(more, ledger) == holdings.pages_delivered(acts, ledger)
  claim holdings.last_lost_pages_on(more, recalls) == holdings.last_lost_pages_on(acts, recalls)
}

proof fn reason_stays(
  acts: [Act],
  act: Act,
  more: [Act],
  has_objection: Bool,
  has_pages: Bool,
  has_contested_recall: Bool,
) {
  require lifts_nothing(acts, act) and more == acts + [act]

  claim statuses.reason_from(more, has_objection, has_pages, has_contested_recall)
    == statuses.reason_from(acts, has_objection, has_pages, has_contested_recall)

  rulings_stay(acts, act, more)
  reopenings_stay(acts, act, more)
}

proof fn dates_stay(acts: [Act], act: Act, more: [Act], due: Day, from: Day, today: Day) {
  require act.what is :withdrew(_) and more == acts + [act]

  claim more.filter(other => scopes.gives_scope(other))
    == acts.filter(other => scopes.gives_scope(other))
  claim stages.deadline_from(more, due) == stages.deadline_from(acts, due)
  claim discussions.last_discussion(more, from, today)
    == discussions.last_discussion(acts, from, today)
}

proof fn idle_without_moot_liftings(acts: [Act], act: Act, kept: [Act]) {
  require lifts_nothing(acts, act) and not promises.is_moot(acts, act)
  require every other: Act {
    kept.has(other) == (acts.has(other) and not promises.is_moot(acts, other))
  }

  claim lifts_nothing(kept, act)
}

proof fn promise_stays(acts: [Act], act: Act, more: [Act]) {
  require act.what is :withdrew(_) and more == acts + [act]
  require lifts_nothing(acts, act) or promises.is_moot(acts, act)

  claim promises.promised_by(more) == promises.promised_by(acts)

  (after, before) = (promises.without_moot_liftings(more), promises.without_moot_liftings(acts))
  prove every other: Act {
    promises.is_moot(more, other) == promises.is_moot(acts, other)
  }

  prove after == more.filter(other => not promises.is_moot(acts, other))
  if promises.is_moot(acts, act) {
    prove after == before
  } else {
    prove after == before + [act]
    idle_without_moot_liftings(acts, act, before)
    reopenings_stay(before, act, after)
    prove reopenings.last_day_that_can_reopen(after) == reopenings.last_day_that_can_reopen(before)
  }
}

// The first day on which a discussion counts, whether or not the finding has it.
spec fn first_day_that_counts(acts: [Act], ledger: Ledger, recalls: Recalls, due: Day) -> Day {
  discussions.discuss_from(
    acts,
    liftings.standing_objections(acts),
    holdings.withholding_recall(acts, holdings.pages_delivered(acts, ledger)),
    recalls,
    stages.deadline_from(acts, due),
  )
}

proof fn parts_of_a_finding(
  acts: [Act],
  ledger: Ledger,
  recalls: Recalls,
  due: Day,
  today: Day,
  found: Finding,
) {
  require found == weigh(acts, ledger, recalls, due, today)

  spec own_pages = holdings.pages_delivered(acts, ledger)
  spec is_undisputed = found.reason is :agreement | :motion_denied
  claim found.objections == if is_undisputed { [] } else { liftings.standing_objections(acts) }
  claim found.produced == own_pages.in_hand() and found.recalled == own_pages.kept_back()
  claim found.reason == statuses.reason_from(
    acts,
    not liftings.standing_objections(acts).is_empty(),
    not found.produced.is_empty(),
    holdings.withholding_recall(acts, own_pages) is not none,
  )
  claim found.deadline == stages.deadline_from(acts, due)
  spec from = first_day_that_counts(acts, ledger, recalls, due)
  claim found.discuss_from == if found.reason.status.is_owed() { some(from) } else { none }
  claim found.discussed_on
    == if is_undisputed { none } else { discussions.last_discussion(acts, from, today) }

  claim found.motion == motions.pending(acts) and found.comply_by == motions.comply_by(acts)
  claim found.promised_by == promises.promised_by(acts)
  claim found.stage == stages.stage_of(
    found.reason.status,
    found.motion,
    found.comply_by,
    found.deadline,
    found.discussed_on is not none,
    today,
  )
}
