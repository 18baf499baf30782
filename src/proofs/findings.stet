// These carry what's proved about a topic's acts over to the entries that they came from.
part of findings

spec fn are_acts_of(acts: [Act], facts: Facts, topic: TopicName) -> Bool {
  (every fact: Fact {
    if facts.has(fact)
        and rules.covers(fact.about, topic)
        and not motions.is_stray(acts, fact.act) {
      acts.has(fact.act)
    }
  })
    and every act in acts {
      not motions.is_stray(acts, act) and any fact: Fact {
        facts.has(fact) and rules.covers(fact.about, topic) and fact.act == act
      }
    }
}

proof fn acts_are_cited(acts: [Act], cited: [Act], facts: Facts, topic: TopicName) {
  require cited
    == facts.about(topic.set, topic.request)
      .filter(fact => rules.covers(fact.about, topic))
      .map(fact => fact.act)
  require acts == cited.filter(act => not motions.is_stray(cited, act))

  claim are_acts_of(acts, facts, topic)

  prove every act: Act { motions.is_stray(acts, act) == motions.is_stray(cited, act) }
}

spec fn match_entries(acts: [Act], entries: [Entry], topic: TopicName) -> Bool {
  (every act in acts {
    act.what is :delivered(_) | :ruled(_, _) or any entry in entries {
      rules.tells(entry, topic, act.what)
        and act.entry == entry.id
        and act.day == meaning.day_of(entry)
    }
  })
    and every entry in entries {
      every what: What {
        if what is not :ruled(_, _) and rules.tells(entry, topic, what) {
          any act in acts {
            act.what == what and act.entry == entry.id and act.day == meaning.day_of(entry)
          }
        }
      }
    }
    and match_rulings(acts, entries, topic)
}

spec fn match_rulings(acts: [Act], entries: [Entry], topic: TopicName) -> Bool {
  (every day: Day {
    motions.is_first_granted_on(acts, day) == rules.is_first_granted_on(entries, topic, day)
  })
    and (every day: Day {
      motions.is_denied_on(acts, day) == rules.is_denied_on(entries, topic, day)
    })
    and (every day: Day {
      motions.is_sent_back_on(acts, day) == rules.is_sent_back_on(entries, topic, day)
    })
    and (every by: Day {
      motions.is_ordered_by(acts, by) == rules.is_ordered_by(entries, topic, by)
    })
    and (every first: Day, last: Day {
      motions.is_granted_between(acts, first, last)
        == rules.is_granted_between(entries, topic, first, last)
    })
    and every id: Int {
      motions.is_pending(acts, id) == rules.is_pending(entries, topic, id)
    }
}

spec fn match_motions(acts: [Act], entries: [Entry], topic: TopicName) -> Bool {
  every id: Int {
    rules.is_moved(entries, topic, id) == any act in acts { act.what is :moved and act.entry == id }
  }
}

spec fn match_decisions(acts: [Act], entries: [Entry], topic: TopicName) -> Bool {
  (every act in acts {
    if act.what is :ruled(id, decision) { rules.was_ruled(entries, topic, act.day, id, decision) }
  })
    and every day: Day, id: Int, decision: Decision {
      if rules.was_ruled(entries, topic, day, id, decision) {
        any act in acts { act.what == :ruled(id, decision) and act.day == day }
      }
    }
}

proof fn decisions_match_entries(acts: [Act], facts: Facts, entries: [Entry], topic: TopicName) {
  require facts.are_stated_by(entries) and are_acts_of(acts, facts, topic)

  claim match_motions(acts, entries, topic)
  claim match_decisions(acts, entries, topic)

  prove every entry: Entry, about: Citation {
    if entries.has(entry)
        and rules.covers(about, topic)
        and meaning.says(entry.event.value, about, :moved) {
      any act in acts { act.what is :moved and act.entry == entry.id }
    }
  } by {
    prove facts.has(Fact {
      about,
      act: Act { entry: entry.id, day: meaning.day_of(entry), what: :moved },
    })
  }

  prove every entry: Entry, about: Citation, id: Int, decision: Decision {
    if entries.has(entry)
        and rules.covers(about, topic)
        and rules.is_moved(entries, topic, id)
        and meaning.says(entry.event.value, about, :ruled(id, decision)) {
      any act in acts {
        act.what == :ruled(id, decision) and act.day == meaning.day_of(entry)
      }
    }
  } by {
    prove facts.has(Fact {
      about,
      act: Act { entry: entry.id, day: meaning.day_of(entry), what: :ruled(id, decision) },
    })
  }
}

proof fn rulings_match_entries(acts: [Act], entries: [Entry], topic: TopicName) {
  require match_motions(acts, entries, topic) and match_decisions(acts, entries, topic)

  claim match_rulings(acts, entries, topic)
}

proof fn acts_match_entries(acts: [Act], facts: Facts, entries: [Entry], topic: TopicName) {
  require facts.are_stated_by(entries) and are_acts_of(acts, facts, topic)

  claim match_entries(acts, entries, topic)

  prove match_rulings(acts, entries, topic) by {
    decisions_match_entries(acts, facts, entries, topic)
    rulings_match_entries(acts, entries, topic)
  }

  prove every entry: Entry, about: Citation, what: What {
    if entries.has(entry)
        and what is not :ruled(_, _)
        and rules.covers(about, topic)
        and meaning.says(entry.event.value, about, what) {
      any act in acts {
        act.what == what and act.entry == entry.id and act.day == meaning.day_of(entry)
      }
    }
  } by {
    prove facts.has(Fact { about, act: Act { entry: entry.id, day: meaning.day_of(entry), what } })
  }
}

proof fn deliveries_match_entries(
  acts: [Act],
  facts: Facts,
  entries: [Entry],
  topic: TopicName,
  stamp: Stamp,
  page: Int,
) {
  require facts.are_stated_by(entries) and are_acts_of(acts, facts, topic)
  require every entry in entries { meaning.is_numbered(entry, facts.numbering) }
  require facts.numbering.places_page(stamp, page)

  claim holdings.was_delivered(acts, page) == rules.responds_to(entries, topic, stamp)

  prove every entry: Entry, about: Citation, span: Span {
    if entries.has(entry)
        and rules.covers(about, topic)
        and meaning.delivers(entry.event.value, about, span, facts.numbering)
        and span.first <= page <= span.last {
      holdings.was_delivered(acts, page)
    }
  } by {
    prove facts.has(Fact {
      about,
      act: Act { entry: entry.id, day: meaning.day_of(entry), what: :delivered(span) },
    })
  }
}

spec fn match_delivery_days(acts: [Act], entries: [Entry], topic: TopicName) -> Bool {
  (every act in acts {
    act.what is not :delivered(_) or any entry in entries {
      rules.delivers_any_for(entry, topic) and act.day == meaning.day_of(entry)
    }
  })
    and every entry in entries {
      not rules.delivers_any_for(entry, topic) or any act in acts {
        act.what is :delivered(_) and act.day == meaning.day_of(entry)
      }
    }
}

proof fn delivery_days_match_entries(
  acts: [Act],
  facts: Facts,
  entries: [Entry],
  topic: TopicName,
) {
  require facts.are_stated_by(entries) and are_acts_of(acts, facts, topic)
  require every entry in entries { meaning.is_numbered(entry, facts.numbering) }

  claim match_delivery_days(acts, entries, topic)

  prove every entry: Entry, delivery: Delivery {
    if entries.has(entry)
        and entry.event.value is :production(production)
        and production.deliveries.has(delivery) {
      meaning.lists(entry, delivery.pages) and facts.numbering.knows(delivery.pages)
    }
  }

  prove every entry: Entry, about: Citation, span: Span {
    if entries.has(entry)
        and rules.covers(about, topic)
        and meaning.delivers(entry.event.value, about, span, facts.numbering) {
      any act in acts {
        act.what is :delivered(_) and act.day == meaning.day_of(entry)
      }
    }
  } by {
    prove facts.has(Fact {
      about,
      act: Act { entry: entry.id, day: meaning.day_of(entry), what: :delivered(span) },
    })
  }
}

spec fn match_pages(acts: [Act], ledger: Ledger, entries: [Entry], topic: TopicName) -> Bool {
  every mark: Mark {
    (any page: Int {
      holdings.was_delivered(acts, page) and ledger.has_mark(page, mark)
    }) == any stamp: Stamp { rules.has_page(entries, topic, stamp, mark) }
  }
}

proof fn pages_match_entries(acts: [Act], facts: Facts, entries: [Entry], topic: TopicName) {
  require facts.are_from(entries) and are_acts_of(acts, facts, topic)

  claim match_pages(acts, facts.ledger, entries, topic)

  prove every stamp: Stamp, page: Int {
    if facts.numbering.places_page(stamp, page) {
      holdings.was_delivered(acts, page) == rules.responds_to(entries, topic, stamp)
    }
  } by {
    deliveries_match_entries(acts, facts, entries, topic, stamp, page)
  }

  prove every page: Int {
    if holdings.was_delivered(acts, page) {
      any stamp: Stamp { facts.numbering.places_page(stamp, page) }
    }
  } by {
    bates.page_has_a_stamp(facts.numbering, page)
  }

  prove every stamp: Stamp {
    if rules.responds_to(entries, topic, stamp) {
      any page: Int { facts.numbering.places_page(stamp, page) }
    }
  } by {
    bates.stamp_has_a_page(facts.numbering, stamp)
  }
}

spec fn match_recalls(acts: [Act], recalls: Recalls, entries: [Entry], topic: TopicName) -> Bool {
  every day: Day {
    if rules.lost_pages_on(entries, topic, day) {
      any last: Day { day <= last and holdings.lost_pages_on(acts, recalls, last) }
    }
  }
}

proof fn recall_reaches_delivery(
  acts: [Act],
  facts: Facts,
  entries: [Entry],
  topic: TopicName,
  entry: Entry,
  recall: Entry,
  stamp: Stamp,
) {
  require facts.are_stated_by(entries) and are_acts_of(acts, facts, topic)
  require facts.has_recalls_of(entries)
  require entries.has(entry) and meaning.is_numbered(entry, facts.numbering)
  require entries.has(recall) and meaning.is_numbered(recall, facts.numbering)
  require recall.event.value is :recall(_) and meaning.lists_page(recall, stamp)
  require rules.delivers_for(entry, topic, stamp)
    and meaning.day_of(entry) <= meaning.day_of(recall)

  claim any last: Day {
    meaning.day_of(recall) <= last and holdings.lost_pages_on(acts, facts.recalls, last)
  }

  prove every about: Citation, span: Span, taken: Span {
    if rules.covers(about, topic)
        and meaning.delivers(entry.event.value, about, span, facts.numbering)
        and meaning.lists_span(recall, taken, facts.numbering)
        and taken.meets(span) {
      facts.recalls.last_of(span) is some(last)
        and meaning.day_of(recall) <= last
        and holdings.lost_pages_on(acts, facts.recalls, last)
    }
  } by {
    prove facts.has(Fact {
      about,
      act: Act { entry: entry.id, day: meaning.day_of(entry), what: :delivered(span) },
    })
  }
}

proof fn recalls_match_entries(acts: [Act], facts: Facts, entries: [Entry], topic: TopicName) {
  require facts.are_stated_by(entries) and are_acts_of(acts, facts, topic)
  require facts.has_recalls_of(entries)
  require every entry in entries { meaning.is_numbered(entry, facts.numbering) }

  claim match_recalls(acts, facts.recalls, entries, topic)

  prove every entry: Entry, recall: Entry, stamp: Stamp {
    if entries.has(entry)
        and entries.has(recall)
        and recall.event.value is :recall(_)
        and meaning.lists_page(recall, stamp)
        and rules.delivers_for(entry, topic, stamp)
        and meaning.day_of(entry) <= meaning.day_of(recall) {
      any last: Day {
        meaning.day_of(recall) <= last and holdings.lost_pages_on(acts, facts.recalls, last)
      }
    }
  } by {
    recall_reaches_delivery(acts, facts, entries, topic, entry, recall, stamp)
  }
}

// ## A lemma for each rule

proof fn deadline_follows(
  acts: [Act],
  ledger: Ledger,
  recalls: Recalls,
  entries: [Entry],
  topic: TopicName,
  due: Day,
  today: Day,
  found: Finding,
) {
  require match_entries(acts, entries, topic) and found == weigh(acts, ledger, recalls, due, today)

  claim rules.is_deadline(entries, topic, due, found.deadline)
  claim every day: Day {
    rules.is_late(entries, topic, due, day) == (day > found.deadline)
  }
}

spec fn withholds_on(acts: [Act], ledger: Ledger, day: Day) -> Bool {
  (any act in acts { liftings.stands(acts, act) and act.day == day })
    or any page: Int, recall: Mark {
      holdings.is_contested(acts, ledger, page, recall) and recall.day == day
    }
}

proof fn withholdings_match_entries(
  acts: [Act],
  ledger: Ledger,
  entries: [Entry],
  topic: TopicName,
) {
  require match_entries(acts, entries, topic) and match_pages(acts, ledger, entries, topic)

  claim every day: Day {
    rules.was_withheld_on(entries, topic, day) == withholds_on(acts, ledger, day)
  }

  claim rules.is_dropped(entries, topic) == any act in acts { act.what is :dropped }
}

proof fn withholding_follows(
  acts: [Act],
  ledger: Ledger,
  recalls: Recalls,
  entries: [Entry],
  topic: TopicName,
  due: Day,
  today: Day,
  found: Finding,
) {
  require match_entries(acts, entries, topic) and match_pages(acts, ledger, entries, topic)
  require found == weigh(acts, ledger, recalls, due, today)

  claim (found.reason.status is :dropped) == rules.is_dropped(entries, topic)
  claim (found.reason.status is :withheld) == rules.is_withheld(entries, topic)
  claim (found.reason.status is :excused) == rules.is_excused(entries, topic)

  withholdings_match_entries(acts, ledger, entries, topic)
  prove every act in acts {
    if liftings.stands(acts, act) { withholds_on(acts, ledger, act.day) }
  }

  prove every page: Int, recall: Mark {
    if holdings.is_contested(acts, ledger, page, recall) { withholds_on(acts, ledger, recall.day) }
  }

  prove if found.reason.status is :withheld {
    any day: Day { withholds_on(acts, ledger, day) }
  }
}

proof fn proceedings_follow(
  acts: [Act],
  ledger: Ledger,
  recalls: Recalls,
  entries: [Entry],
  topic: TopicName,
  due: Day,
  today: Day,
  found: Finding,
) {
  require match_rulings(acts, entries, topic) and found == weigh(acts, ledger, recalls, due, today)

  claim rules.are_proceedings(entries, topic, found.motion, found.comply_by)
  claim rules.is_with_court(entries, topic)
    == (found.motion is not none or found.comply_by is not none)
  claim found.stage is :closed or rules.is_court_stage(entries, topic, today, found.stage)

  prove if found.comply_by is some(by) {
    motions.is_ordered_by(acts, by) and rules.is_ordered_by(entries, topic, by)
  }
}

proof fn discharge_follows(
  acts: [Act],
  ledger: Ledger,
  recalls: Recalls,
  entries: [Entry],
  topic: TopicName,
  due: Day,
  today: Day,
  found: Finding,
) {
  require match_entries(acts, entries, topic)
  require found == weigh(acts, ledger, recalls, due, today) and not found.is_deficiency()

  claim rules.are_grants_discharged(entries, topic)

  prove every day: Day {
    if motions.is_first_granted_on(acts, day) {
      any act in acts { reopenings.can_reopen(acts, act) and act.day == day }
    }
  }
}

proof fn promises_liftings_and_grants_match_entries(
  acts: [Act],
  entries: [Entry],
  topic: TopicName,
) {
  require match_entries(acts, entries, topic)

  claim every day: Day {
    (any act in acts {
      reopenings.can_reopen_any_answer(acts, act) and act.day == day
    })
      == any entry in entries {
        rules.can_reopen_any_answer(entries, entry, topic) and meaning.day_of(entry) == day
      }
  }

  prove every act in acts {
    if liftings.lifts(acts, act) {
      any entry in entries {
        rules.lifts(entries, entry, topic) and meaning.day_of(entry) == act.day
      }
    }
  }

  prove every act in acts {
    if act.what is :promised(by) {
      any entry in entries {
        rules.tells(entry, topic, :promised(by)) and meaning.day_of(entry) == act.day
      }
    }
  }
}

proof fn reopenings_match_entries(acts: [Act], entries: [Entry], topic: TopicName) {
  require match_entries(acts, entries, topic) and match_delivery_days(acts, entries, topic)

  claim every act in acts {
    reopenings.is_final(acts, act) != rules.is_reopened_after(entries, topic, act.day)
  }

  promises_liftings_and_grants_match_entries(acts, entries, topic)

  prove every act in acts {
    if act.what is :delivered(_) {
      reopenings.contradicts_none_exist(acts, act)
        == rules.is_disclaimed_before(entries, topic, act.day)
    }
  }
}

proof fn last_word_matches_entries(
  acts: [Act],
  entries: [Entry],
  topic: TopicName,
  has_pages: Bool,
) {
  require match_entries(acts, entries, topic) and match_delivery_days(acts, entries, topic)
  require has_pages == any stamp: Stamp { rules.is_produced(entries, topic, stamp) }

  claim rules.is_finished(entries, topic) == any act in acts {
    reopenings.is_final(acts, act)
      and (act.what is :none_exist or (act.what is :completed and has_pages))
  }

  reopenings_match_entries(acts, entries, topic)
}

proof fn promises_match_entries(acts: [Act], entries: [Entry], topic: TopicName, shown: Day?) {
  require match_entries(acts, entries, topic) and match_delivery_days(acts, entries, topic)
  require not promises.is_disputable(acts) or promises.is_promised_by(acts, shown)

  claim rules.is_promised_by(entries, topic, shown)

  prove every day: Day {
    promises.is_spent(acts, day) == rules.is_spent(entries, topic, day)
  } by {
    reopenings_match_entries(acts, entries, topic)
  }
}

proof fn has_pages_follows(
  acts: [Act],
  ledger: Ledger,
  entries: [Entry],
  topic: TopicName,
  produced: [Span],
) {
  require match_pages(acts, ledger, entries, topic)
  require every page: Int {
    pages.covers(produced, page)
      == (ledger.has_in_hand(page) and holdings.was_delivered(acts, page))
  }

  claim produced.is_empty() != any stamp: Stamp { rules.is_produced(entries, topic, stamp) }

  prove produced.is_empty() or pages.covers(produced, produced[0].first)
}

proof fn owing_follows(
  acts: [Act],
  ledger: Ledger,
  recalls: Recalls,
  entries: [Entry],
  topic: TopicName,
  due: Day,
  today: Day,
  found: Finding,
) {
  require match_entries(acts, entries, topic) and match_pages(acts, ledger, entries, topic)
  require match_delivery_days(acts, entries, topic)
  require found == weigh(acts, ledger, recalls, due, today)

  claim (found.stage is not :closed) == rules.is_owed(entries, topic)
  claim found.is_deficiency() == rules.is_deficient(entries, topic, due, today)

  withholding_follows(acts, ledger, recalls, entries, topic, due, today, found)
  proceedings_follow(acts, ledger, recalls, entries, topic, due, today, found)
  has_pages_follows(acts, ledger, entries, topic, found.produced)
  last_word_matches_entries(acts, entries, topic, not found.produced.is_empty())
}

proof fn final_answer_follows_lifting(acts: [Act], answer: Act, objection: Act) {
  require reopenings.is_final(acts, answer) and acts.has(objection) and objection.what is :objected
  require not liftings.stands(acts, objection) and not motions.is_denied(acts)

  claim motions.is_granted_between(acts, objection.day, answer.day)
    or any act in acts { liftings.gives_up(act, objection) and act.day <= answer.day }

  giving_up = acts.filter(act => liftings.gives_up(act, objection))
  if giving_up.min_by(act => act.day) is some(first) {
    prove motions.is_granted_between(acts, objection.day, first.day)
      or (liftings.lifts(acts, first) and reopenings.can_reopen(acts, first))
  }
}

proof fn final_disclaimer_follows_deliveries(acts: [Act], disclaimer: Act) {
  require reopenings.is_final(acts, disclaimer)
    and acts.has(disclaimer)
    and disclaimer.what is :none_exist

  claim every act in acts {
    if act.what is :delivered(_) { act.day <= disclaimer.day }
  }

  later = acts.filter(act => act.what is :delivered(_) and act.day > disclaimer.day)

  if later.min_by(act => act.day) is some(first) {
    prove reopenings.contradicts_none_exist(acts, first) and reopenings.can_reopen(acts, first)
  }
}

proof fn full_answer_matches_entries(acts: [Act], entries: [Entry], topic: TopicName, answer: Act) {
  require match_entries(acts, entries, topic) and acts.has(answer) and reopenings.finishes(answer)
  require every objection in acts {
    objection.what is not :objected
      or motions.is_granted_between(acts, objection.day, answer.day)
      or any act in acts { liftings.gives_up(act, objection) and act.day <= answer.day }
  }

  claim rules.is_answered_in_full(entries, topic)

  prove any entry in entries {
    rules.calls_finished(entry, topic) and meaning.day_of(entry) == answer.day
  }
}

proof fn satisfaction_follows(
  acts: [Act],
  ledger: Ledger,
  recalls: Recalls,
  entries: [Entry],
  topic: TopicName,
  due: Day,
  today: Day,
  found: Finding,
) {
  require match_entries(acts, entries, topic) and match_delivery_days(acts, entries, topic)
  require found == weigh(acts, ledger, recalls, due, today) and found.reason.status is :satisfied

  claim rules.is_answered_in_full(entries, topic)
  claim if found.reason is :none_exist { rules.is_disclaimed_since_its_pages(entries, topic) }

  prove every answer: Act, objection: Act {
    if reopenings.is_final(acts, answer) and acts.has(objection) and objection.what is :objected {
      motions.is_granted_between(acts, objection.day, answer.day)
        or any act in acts { liftings.gives_up(act, objection) and act.day <= answer.day }
    }
  } by {
    final_answer_follows_lifting(acts, answer, objection)
  }

  prove every answer in acts {
    if reopenings.finishes(answer) and reopenings.is_final(acts, answer) {
      rules.is_answered_in_full(entries, topic)
    }
  } by {
    full_answer_matches_entries(acts, entries, topic, answer)
  }

  prove every disclaimer in acts {
    if reopenings.is_final(acts, disclaimer) and disclaimer.what is :none_exist {
      every act in acts {
        if act.what is :delivered(_) { act.day <= disclaimer.day }
      }
    }
  } by {
    final_disclaimer_follows_deliveries(acts, disclaimer)
  }
}

proof fn readiness_follows(
  acts: [Act],
  ledger: Ledger,
  recalls: Recalls,
  entries: [Entry],
  topic: TopicName,
  due: Day,
  today: Day,
  found: Finding,
) {
  require match_entries(acts, entries, topic) and match_pages(acts, ledger, entries, topic)
  require found == weigh(acts, ledger, recalls, due, today) and found.stage is :ready
  require match_recalls(acts, recalls, entries, topic) and match_delivery_days(acts, entries, topic)

  claim rules.is_ripe(entries, topic, due, today)

  prove every day: Day {
    if withholds_on(acts, ledger, day) { day <= found.discuss_from }
  }

  deadline_follows(acts, ledger, recalls, entries, topic, due, today, found)
  withholdings_match_entries(acts, ledger, entries, topic)
  withholding_follows(acts, ledger, recalls, entries, topic, due, today, found)
  owing_follows(acts, ledger, recalls, entries, topic, due, today, found)
}

proof fn page_follows(
  acts: [Act],
  facts: Facts,
  entries: [Entry],
  topic: TopicName,
  stamp: Stamp,
  page: Int,
) {
  require facts.are_from(entries) and are_acts_of(acts, facts, topic)
  require facts.numbering.places_page(stamp, page)

  claim rules.is_produced(entries, topic, stamp)
    == (facts.ledger.has_in_hand(page) and holdings.was_delivered(acts, page))

  deliveries_match_entries(acts, facts, entries, topic, stamp, page)
}

proof fn recalled_is_not_produced(entries: [Entry], topic: TopicName, stamp: Stamp) {
  claim if rules.is_kept_back(entries, stamp) { not rules.is_produced(entries, topic, stamp) }

  prove every entry in entries {
    if meaning.lists_page(entry, stamp) {
      meaning.happened(entries, stamp, meaning.mark_of(entry, meaning.is_accepted(entries, entry)))
    }
  }
}

proof fn contested_page_withholds(facts: Facts, entries: [Entry], topic: TopicName) {
  require facts.are_from(entries)

  claim if rules.has_contested_page(entries, topic) {
    any day: Day { rules.was_withheld_on(entries, topic, day) }
  }

  prove every recall: Entry, stamp: Stamp {
    if entries.has(recall)
        and rules.keeps_back(entries, recall, stamp)
        and not meaning.is_accepted(entries, recall) {
      any mark: Mark {
        meaning.governs(entries, stamp, mark)
          and mark.state is :recalled
          and meaning.day_of(recall) <= mark.day
      }
    }
  } by {
    bates.stamp_has_a_page(facts.numbering, stamp)
    prove meaning.happened(entries, stamp, meaning.mark_of(recall, false))
  }

  prove every stamp: Stamp, mark: Mark {
    if rules.has_page(entries, topic, stamp, mark)
        and mark.state is :recalled
        and not rules.allows_recall(entries, topic, mark.day) {
      rules.was_withheld_on(entries, topic, mark.day)
    }
  }
}

proof fn unyielded_objection_withholds(entries: [Entry], topic: TopicName) {
  require rules.has_unyielded_objection(entries, topic)

  claim rules.is_withheld(entries, topic)

  prove any objection in entries {
    rules.still_objects(entries, objection, topic)
      and rules.was_withheld_on(entries, topic, meaning.day_of(objection))
  }
}

// ## A withdrawal that lifts nothing

proof fn rulings_stay(acts: [Act], act: Act, more: [Act]) {
  require act.what is :withdrew(_) and more == acts + [act]

  claim motions.first_grants(more) == motions.first_grants(acts)
  claim motions.pending(more) == motions.pending(acts)
  claim motions.last_sent_back(more) == motions.last_sent_back(acts)
  claim motions.denied_on(more) == motions.denied_on(acts)
  claim motions.comply_by(more) == motions.comply_by(acts)
}

proof fn reopenings_stay(acts: [Act], act: Act, more: [Act]) {
  require lifts_nothing(acts, act) and more == acts + [act]

  claim reopenings.days_that_can_reopen(more) == reopenings.days_that_can_reopen(acts) by {
    liftings_stay(acts, act, more)
    rulings_stay(acts, act, more)
  }

  claim reopenings.finished_or_reopened_on(more) == reopenings.finished_or_reopened_on(acts)
}

proof fn liftings_stay(acts: [Act], act: Act, more: [Act]) {
  require lifts_nothing(acts, act) and more == acts + [act]

  claim liftings.lifting_days(more) == liftings.lifting_days(acts)

  prove every other in acts {
    liftings.lifted_on(more, other) == liftings.lifted_on(acts, other)
  }

  prove more.filter_map(other => liftings.lifted_on(more, other))
    == acts.filter_map(other => liftings.lifted_on(more, other))
}

proof fn objections_stay(acts: [Act], act: Act, more: [Act]) {
  require lifts_nothing(acts, act) and more == acts + [act]

  claim liftings.standing_objections(more) == liftings.standing_objections(acts)

  prove every other in acts { liftings.stands(more, other) == liftings.stands(acts, other) }
  prove more.filter(other => liftings.stands(more, other))
    == acts.filter(other => liftings.stands(more, other))
}

proof fn pages_stay(acts: [Act], act: Act, more: [Act], ledger: Ledger, recalls: Recalls) {
  require act.what is :withdrew(_) and more == acts + [act]

  claim holdings.pages_delivered(more, ledger) == holdings.pages_delivered(acts, ledger)
  claim holdings.last_lost_pages_on(more, recalls) == holdings.last_lost_pages_on(acts, recalls)
}

proof fn reason_stays(
  acts: [Act],
  act: Act,
  more: [Act],
  objections: [Act],
  has_pages: Bool,
  has_contested_recall: Bool,
) {
  require lifts_nothing(acts, act) and more == acts + [act]

  claim statuses.reason_from(more, objections, has_pages, has_contested_recall)
    == statuses.reason_from(acts, objections, has_pages, has_contested_recall)

  rulings_stay(acts, act, more)
  reopenings_stay(acts, act, more)
}

proof fn dates_stay(acts: [Act], act: Act, more: [Act], due: Day, from: Day, today: Day) {
  require act.what is :withdrew(_) and more == acts + [act]

  claim more.filter(other => scopes.gives_scope(other))
    == acts.filter(other => scopes.gives_scope(other))
  claim stages.deadline_from(more, due) == stages.deadline_from(acts, due)
  claim discussions.last_discussion(more, from, today)
    == discussions.last_discussion(acts, from, today)
}

proof fn idle_without_moot_liftings(acts: [Act], act: Act, kept: [Act]) {
  require lifts_nothing(acts, act) and not promises.is_moot(acts, act)
  require every other: Act {
    kept.has(other) == (acts.has(other) and not promises.is_moot(acts, other))
  }

  claim lifts_nothing(kept, act)
}

proof fn promise_stays(acts: [Act], act: Act, more: [Act]) {
  require act.what is :withdrew(_) and more == acts + [act]
  require lifts_nothing(acts, act) or promises.is_moot(acts, act)

  claim promises.promised_by(more) == promises.promised_by(acts)

  (after, before) = (promises.without_moot_liftings(more), promises.without_moot_liftings(acts))
  prove every other: Act {
    promises.is_moot(more, other) == promises.is_moot(acts, other)
  }

  prove after == more.filter(other => not promises.is_moot(acts, other))
  if promises.is_moot(acts, act) {
    prove after == before
  } else {
    prove after == before + [act]
    idle_without_moot_liftings(acts, act, before)
    reopenings_stay(before, act, after)
    prove reopenings.last_day_that_can_reopen(after) == reopenings.last_day_that_can_reopen(before)
  }
}

proof fn parts_of_a_finding(
  acts: [Act],
  ledger: Ledger,
  recalls: Recalls,
  due: Day,
  today: Day,
  found: Finding,
) {
  require found == weigh(acts, ledger, recalls, due, today)

  spec own_pages = holdings.pages_delivered(acts, ledger)
  spec is_undisputed = found.reason is :agreement | :motion_denied
  claim found.objections == if is_undisputed { [] } else { liftings.standing_objections(acts) }
  claim found.produced == own_pages.in_hand() and found.recalled == own_pages.kept_back()
  claim found.reason == statuses.reason_from(
    acts,
    liftings.standing_objections(acts),
    not found.produced.is_empty(),
    holdings.withholding_recall(acts, own_pages) is not none,
  )
  claim found.deadline == stages.deadline_from(acts, due)
  spec since = discussions.withheld_since(
    liftings.standing_objections(acts),
    holdings.withholding_recall(acts, own_pages),
  ) else discussions.late_since(acts, recalls, found.deadline)
  claim if is_undisputed {
    found.discuss_from == found.deadline + 1 and found.discussed_on is none
  } else {
    found.discuss_from == max(since, motions.last_sent_back(acts) else since)
      and found.discussed_on == discussions.last_discussion(acts, found.discuss_from, today)
  }

  claim found.motion == motions.pending(acts) and found.comply_by == motions.comply_by(acts)
  claim found.promised_by == promises.promised_by(acts)
  claim found.stage == stages.stage_of(
    found.reason.status,
    found.motion,
    found.comply_by,
    found.deadline,
    found.discussed_on is not none,
    today,
  )
}

// ## A ruling whose motion doesn't cover the topic

proof fn stray_ruling_is_left_out(acts: [Act], act: Act, more: [Act]) {
  require motions.is_stray(acts, act) and more == acts + [act]

  claim more.filter(other => not motions.is_stray(more, other))
    == acts.filter(other => not motions.is_stray(acts, other))

  prove motions.is_stray(more, act)
  prove every other in acts {
    motions.is_stray(more, other) == motions.is_stray(acts, other)
  }

  prove more.filter(other => not motions.is_stray(more, other))
    == acts.filter(other => not motions.is_stray(more, other))
}
