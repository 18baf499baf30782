// These carry what's proved about a topic's acts over to the entries that they came from.
part of findings

// What a topic's finding says about the entries that its facts came from.
pub proof fn finding_follows_the_docket(
  entries: [Entry],
  facts: Facts,
  topic: TopicName,
  due: Day,
  today: Day,
  found: Finding,
) {
  require facts.are_from(entries)
  require found
    == assess(topic, facts.about(topic.set, topic.request), facts.ledger, facts.recalls, due, today)

  // Nothing is ready before its deadline and a discussion that counts.
  claim if found.stage is :ready { rules.is_ripe(entries, topic, due, today) }

  // An extension moves only the requests that it names, and only later.
  claim rules.is_deadline(entries, topic, due, found.deadline)

  // An objection withholds just the topics that it cites, and a recall those that had its pages.
  claim (found.reason.status is :withheld) == rules.is_withheld(entries, topic)

  // A narrowing to a scope only ends an objection's withholding if it says `settles`, cites the
  // topic, and isn't from an earlier day.
  claim if rules.has_unyielded_objection(entries, topic) { found.reason.status is :withheld } by {
    unyielded_objection_withholds(entries, topic)
  }

  // Only its own acceptance, or its pages coming back, ends a recall's withholding.
  claim if rules.has_contested_page(entries, topic) and not rules.is_dropped(entries, topic) {
    found.reason.status is :withheld
  } by {
    contested_page_withholds(facts, entries, topic)
  }

  // A page counts just if it was delivered for the topic, and no recall is keeping it back.
  claim every stamp: Stamp, page: Int {
    if facts.numbering.places_page(stamp, page) {
      pages.covers(found.produced, page) == rules.is_produced(entries, topic, stamp)
    }
  }

  // So a recalled page doesn't, unless it was delivered again.
  claim every stamp: Stamp, page: Int {
    if facts.numbering.places_page(stamp, page) and rules.is_kept_back(entries, stamp) {
      not pages.covers(found.produced, page)
    }
  } by {
    recalled_is_not_produced(entries, topic, stamp)
  }

  // Nothing that's owed is closed, and it's a deficiency once it's late.
  claim (found.stage is not :closed) == rules.is_owed(entries, topic)
  claim found.is_deficiency() == rules.is_deficient(entries, topic, due, today)

  // Nothing that's owed is called satisfied, dropped or excused, and nothing that's late not yet
  // due.
  claim (found.reason.status is :dropped) == rules.is_dropped(entries, topic)
  claim (found.reason.status is :excused) == rules.is_excused(entries, topic)
  claim (found.reason.status is :satisfied | :dropped | :excused) != rules.is_owed(entries, topic)
  claim (found.stage is :not_yet_due)
    == (rules.is_owed(entries, topic)
      and not rules.is_late(entries, topic, due, today)
      and not rules.is_with_court(entries, topic))

  // Its motion, its day to comply by and its stage with the court go by the rulings that cover it.
  claim rules.are_proceedings(entries, topic, found.motion, found.comply_by)
  claim found.stage is :closed or rules.is_court_stage(entries, topic, today, found.stage)

  // Once a motion is granted, it stays on the list until it's called finished, dropped or denied.
  claim found.is_deficiency() or rules.are_grants_discharged(entries, topic)

  // It shows no promised day from before it last went from finished to open.
  claim rules.is_promised_by(entries, topic, found.promised_by)

  // No topic is satisfied by an answer from before an objection that withheld it was lifted.
  claim if found.reason.status is :satisfied { rules.is_answered_in_full(entries, topic) }

  // Nor does one say that nothing exists, if pages have come for it since that was last said.
  claim if found.reason is :none_exist { rules.is_disclaimed_since_its_pages(entries, topic) }

  cited = facts.about(topic.set, topic.request)
    .filter(fact => rules.covers(fact.about, topic))
    .map(fact => fact.act)
  acts = acts_on(topic, facts.about(topic.set, topic.request))
  acts_are_cited(acts, cited, facts, topic)
  acts_match_entries(acts, facts, entries, topic)
  delivery_days_match_entries(acts, facts, entries, topic)
  pages_match_entries(acts, facts, entries, topic)
  deadline_follows(acts, facts.ledger, facts.recalls, entries, topic, due, today, found)
  withholding_follows(acts, facts.ledger, facts.recalls, entries, topic, due, today, found)
  owing_follows(acts, facts.ledger, facts.recalls, entries, topic, due, today, found)
  proceedings_follow(acts, facts.ledger, facts.recalls, entries, topic, due, today, found)
  promises_match_entries(acts, entries, topic, found.promised_by)
  if not found.is_deficiency() {
    discharge_follows(acts, facts.ledger, facts.recalls, entries, topic, due, today, found)
  }

  if found.reason.status is :satisfied {
    satisfaction_follows(acts, facts.ledger, facts.recalls, entries, topic, due, today, found)
  }

  if found.stage is :ready {
    recalls_match_entries(acts, facts, entries, topic)
    readiness_follows(acts, facts.ledger, facts.recalls, entries, topic, due, today, found)
  }

  prove every stamp: Stamp, page: Int {
    if facts.numbering.places_page(stamp, page) {
      pages.covers(found.produced, page) == rules.is_produced(entries, topic, stamp)
    }
  } by {
    page_follows(acts, facts, entries, topic, stamp, page)
  }
}

// ## A lemma for each rule

proof fn deadline_follows(
  acts: [Act],
  ledger: Ledger,
  recalls: Recalls,
  entries: [Entry],
  topic: TopicName,
  due: Day,
  today: Day,
  found: Finding,
) {
  require match_entries(acts, entries, topic) and found == weigh(acts, ledger, recalls, due, today)

  claim rules.is_deadline(entries, topic, due, found.deadline)
  claim every day: Day {
    rules.is_late(entries, topic, due, day) == (day > found.deadline)
  }
}

proof fn withholdings_match_entries(
  acts: [Act],
  ledger: Ledger,
  entries: [Entry],
  topic: TopicName,
) {
  require match_entries(acts, entries, topic) and match_pages(acts, ledger, entries, topic)

  claim every day: Day {
    rules.was_withheld_on(entries, topic, day) == discussions.withholds_on(acts, ledger, day)
  }

  claim rules.is_dropped(entries, topic) == any act in acts { act.what is :dropped }
}

proof fn withholding_follows(
  acts: [Act],
  ledger: Ledger,
  recalls: Recalls,
  entries: [Entry],
  topic: TopicName,
  due: Day,
  today: Day,
  found: Finding,
) {
  require match_entries(acts, entries, topic) and match_pages(acts, ledger, entries, topic)
  require found == weigh(acts, ledger, recalls, due, today)

  claim (found.reason.status is :dropped) == rules.is_dropped(entries, topic)
  claim (found.reason.status is :withheld) == rules.is_withheld(entries, topic)
  claim (found.reason.status is :excused) == rules.is_excused(entries, topic)

  withholdings_match_entries(acts, ledger, entries, topic)
  prove every act in acts {
    if liftings.stands(acts, act) { discussions.withholds_on(acts, ledger, act.day) }
  }

  prove every page: Int, recall: Mark {
    if holdings.is_contested(acts, ledger, page, recall) {
      discussions.withholds_on(acts, ledger, recall.day)
    }
  }

  prove if found.reason.status is :withheld {
    any day: Day { discussions.withholds_on(acts, ledger, day) }
  }
}

proof fn proceedings_follow(
  acts: [Act],
  ledger: Ledger,
  recalls: Recalls,
  entries: [Entry],
  topic: TopicName,
  due: Day,
  today: Day,
  found: Finding,
) {
  require match_rulings(acts, entries, topic) and found == weigh(acts, ledger, recalls, due, today)

  claim rules.are_proceedings(entries, topic, found.motion, found.comply_by)
  claim rules.is_with_court(entries, topic)
    == (found.motion is not none or found.comply_by is not none)
  claim found.stage is :closed or rules.is_court_stage(entries, topic, today, found.stage)

  prove if found.comply_by is some(by) {
    motions.is_ordered_by(acts, by) and rules.is_ordered_by(entries, topic, by)
  }
}

proof fn discharge_follows(
  acts: [Act],
  ledger: Ledger,
  recalls: Recalls,
  entries: [Entry],
  topic: TopicName,
  due: Day,
  today: Day,
  found: Finding,
) {
  require match_entries(acts, entries, topic)
  require found == weigh(acts, ledger, recalls, due, today) and not found.is_deficiency()

  claim rules.are_grants_discharged(entries, topic)

  prove every day: Day {
    if motions.is_first_granted_on(acts, day) {
      any act in acts { reopenings.can_reopen(acts, act) and act.day == day }
    }
  }
}

proof fn promises_liftings_and_grants_match_entries(
  acts: [Act],
  entries: [Entry],
  topic: TopicName,
) {
  require match_entries(acts, entries, topic)

  claim every day: Day {
    (any act in acts {
      reopenings.can_reopen_any_answer(acts, act) and act.day == day
    })
      == any entry in entries {
        rules.can_reopen_any_answer(entries, entry, topic) and meaning.day_of(entry) == day
      }
  }

  prove every act in acts {
    if liftings.lifts(acts, act) {
      any entry in entries {
        rules.lifts(entries, entry, topic) and meaning.day_of(entry) == act.day
      }
    }
  }

  prove every act in acts {
    if act.what is :promised(by) {
      any entry in entries {
        rules.tells(entry, topic, :promised(by)) and meaning.day_of(entry) == act.day
      }
    }
  }
}

proof fn reopenings_match_entries(acts: [Act], entries: [Entry], topic: TopicName) {
  require match_entries(acts, entries, topic) and match_delivery_days(acts, entries, topic)

  claim every act in acts {
    reopenings.is_final(acts, act) != rules.is_reopened_after(entries, topic, act.day)
  }

  promises_liftings_and_grants_match_entries(acts, entries, topic)

  prove every act in acts {
    if act.what is :delivered(_) {
      reopenings.contradicts_none_exist(acts, act)
        == rules.is_disclaimed_before(entries, topic, act.day)
    }
  }
}

proof fn last_word_matches_entries(
  acts: [Act],
  entries: [Entry],
  topic: TopicName,
  has_pages: Bool,
) {
  require match_entries(acts, entries, topic) and match_delivery_days(acts, entries, topic)
  require has_pages == any stamp: Stamp { rules.is_produced(entries, topic, stamp) }

  claim rules.is_finished(entries, topic) == any act in acts {
    reopenings.is_final(acts, act)
      and (act.what is :none_exist or (act.what is :completed and has_pages))
  }

  reopenings_match_entries(acts, entries, topic)
}

proof fn promises_match_entries(acts: [Act], entries: [Entry], topic: TopicName, shown: Day?) {
  require match_entries(acts, entries, topic) and match_delivery_days(acts, entries, topic)
  require not promises.is_disputable(acts) or promises.is_promised_by(acts, shown)

  claim rules.is_promised_by(entries, topic, shown)

  prove every day: Day {
    promises.is_spent(acts, day) == rules.is_spent(entries, topic, day)
  } by {
    reopenings_match_entries(acts, entries, topic)
  }
}

proof fn has_pages_follows(
  acts: [Act],
  ledger: Ledger,
  entries: [Entry],
  topic: TopicName,
  produced: [Span],
) {
  require match_pages(acts, ledger, entries, topic)
  require every page: Int {
    pages.covers(produced, page)
      == (ledger.has_in_hand(page) and holdings.was_delivered(acts, page))
  }

  claim produced.is_empty() != any stamp: Stamp { rules.is_produced(entries, topic, stamp) }

  prove produced.is_empty() or pages.covers(produced, produced[0].first)
}

proof fn owing_follows(
  acts: [Act],
  ledger: Ledger,
  recalls: Recalls,
  entries: [Entry],
  topic: TopicName,
  due: Day,
  today: Day,
  found: Finding,
) {
  require match_entries(acts, entries, topic) and match_pages(acts, ledger, entries, topic)
  require match_delivery_days(acts, entries, topic)
  require found == weigh(acts, ledger, recalls, due, today)

  claim (found.stage is not :closed) == rules.is_owed(entries, topic)
  claim found.is_deficiency() == rules.is_deficient(entries, topic, due, today)

  withholding_follows(acts, ledger, recalls, entries, topic, due, today, found)
  proceedings_follow(acts, ledger, recalls, entries, topic, due, today, found)
  has_pages_follows(acts, ledger, entries, topic, found.produced)
  last_word_matches_entries(acts, entries, topic, not found.produced.is_empty())
}

proof fn final_answer_follows_lifting(acts: [Act], answer: Act, objection: Act) {
  require reopenings.is_final(acts, answer) and acts.has(objection) and objection.what is :objected
  require not liftings.stands(acts, objection) and not motions.is_denied(acts)

  claim motions.is_granted_between(acts, objection.day, answer.day)
    or any act in acts { liftings.gives_up(act, objection) and act.day <= answer.day }

  giving_up = acts.filter(act => liftings.gives_up(act, objection))
  if giving_up.min_by(act => act.day) is some(first) {
    prove motions.is_granted_between(acts, objection.day, first.day)
      or (liftings.lifts(acts, first) and reopenings.can_reopen(acts, first))
  }
}

proof fn final_disclaimer_follows_deliveries(acts: [Act], disclaimer: Act) {
  require reopenings.is_final(acts, disclaimer)
    and acts.has(disclaimer)
    and disclaimer.what is :none_exist

  claim every act in acts {
    if act.what is :delivered(_) { act.day <= disclaimer.day }
  }

  later = acts.filter(act => act.what is :delivered(_) and act.day > disclaimer.day)

  if later.min_by(act => act.day) is some(first) {
    prove reopenings.contradicts_none_exist(acts, first) and reopenings.can_reopen(acts, first)
  }
}

proof fn full_answer_matches_entries(acts: [Act], entries: [Entry], topic: TopicName, answer: Act) {
  require match_entries(acts, entries, topic) and acts.has(answer) and reopenings.finishes(answer)
  require every objection in acts {
    objection.what is not :objected
      or motions.is_granted_between(acts, objection.day, answer.day)
      or any act in acts { liftings.gives_up(act, objection) and act.day <= answer.day }
  }

  claim rules.is_answered_in_full(entries, topic)

  prove any entry in entries {
    rules.calls_finished(entry, topic) and meaning.day_of(entry) == answer.day
  }
}

proof fn satisfaction_follows(
  acts: [Act],
  ledger: Ledger,
  recalls: Recalls,
  entries: [Entry],
  topic: TopicName,
  due: Day,
  today: Day,
  found: Finding,
) {
  require match_entries(acts, entries, topic) and match_delivery_days(acts, entries, topic)
  require found == weigh(acts, ledger, recalls, due, today) and found.reason.status is :satisfied

  claim rules.is_answered_in_full(entries, topic)
  claim if found.reason is :none_exist { rules.is_disclaimed_since_its_pages(entries, topic) }

  prove every answer: Act, objection: Act {
    if reopenings.is_final(acts, answer) and acts.has(objection) and objection.what is :objected {
      motions.is_granted_between(acts, objection.day, answer.day)
        or any act in acts { liftings.gives_up(act, objection) and act.day <= answer.day }
    }
  } by {
    final_answer_follows_lifting(acts, answer, objection)
  }

  prove every answer in acts {
    if reopenings.finishes(answer) and reopenings.is_final(acts, answer) {
      rules.is_answered_in_full(entries, topic)
    }
  } by {
    full_answer_matches_entries(acts, entries, topic, answer)
  }

  prove every disclaimer in acts {
    if reopenings.is_final(acts, disclaimer) and disclaimer.what is :none_exist {
      every act in acts {
        if act.what is :delivered(_) { act.day <= disclaimer.day }
      }
    }
  } by {
    final_disclaimer_follows_deliveries(acts, disclaimer)
  }
}

proof fn readiness_follows(
  acts: [Act],
  ledger: Ledger,
  recalls: Recalls,
  entries: [Entry],
  topic: TopicName,
  due: Day,
  today: Day,
  found: Finding,
) {
  require match_entries(acts, entries, topic) and match_pages(acts, ledger, entries, topic)
  require found == weigh(acts, ledger, recalls, due, today) and found.stage is :ready
  require match_recalls(acts, recalls, entries, topic) and match_delivery_days(acts, entries, topic)

  claim rules.is_ripe(entries, topic, due, today)

  deadline_follows(acts, ledger, recalls, entries, topic, due, today, found)
  withholdings_match_entries(acts, ledger, entries, topic)
  withholding_follows(acts, ledger, recalls, entries, topic, due, today, found)
  owing_follows(acts, ledger, recalls, entries, topic, due, today, found)
}

proof fn page_follows(
  acts: [Act],
  facts: Facts,
  entries: [Entry],
  topic: TopicName,
  stamp: Stamp,
  page: Int,
) {
  require facts.are_from(entries) and are_acts_of(acts, facts, topic)
  require facts.numbering.places_page(stamp, page)

  claim rules.is_produced(entries, topic, stamp)
    == (facts.ledger.has_in_hand(page) and holdings.was_delivered(acts, page))

  deliveries_match_entries(acts, facts, entries, topic, stamp, page)
}

proof fn recalled_is_not_produced(entries: [Entry], topic: TopicName, stamp: Stamp) {
  claim if rules.is_kept_back(entries, stamp) { not rules.is_produced(entries, topic, stamp) }

  prove every entry in entries {
    if meaning.lists_page(entry, stamp) {
      meaning.happened(entries, stamp, meaning.mark_of(entry, meaning.is_accepted(entries, entry)))
    }
  }
}

proof fn contested_page_withholds(facts: Facts, entries: [Entry], topic: TopicName) {
  require facts.are_from(entries)

  claim if rules.has_contested_page(entries, topic) {
    any day: Day { rules.was_withheld_on(entries, topic, day) }
  }

  prove every recall: Entry, stamp: Stamp {
    if entries.has(recall)
        and rules.keeps_back(entries, recall, stamp)
        and not meaning.is_accepted(entries, recall) {
      any mark: Mark {
        meaning.governs(entries, stamp, mark)
          and mark.state is :recalled
          and meaning.day_of(recall) <= mark.day
      }
    }
  } by {
    bates.stamp_has_a_page(facts.numbering, stamp)
    prove meaning.happened(entries, stamp, meaning.mark_of(recall, false))
  }

  prove every stamp: Stamp, mark: Mark {
    if rules.has_page(entries, topic, stamp, mark)
        and mark.state is :recalled
        and not rules.allows_recall(entries, topic, mark.day) {
      rules.was_withheld_on(entries, topic, mark.day)
    }
  }
}

proof fn unyielded_objection_withholds(entries: [Entry], topic: TopicName) {
  require rules.has_unyielded_objection(entries, topic)

  claim rules.is_withheld(entries, topic)

  prove any objection in entries {
    rules.still_objects(entries, objection, topic)
      and rules.was_withheld_on(entries, topic, meaning.day_of(objection))
  }
}
