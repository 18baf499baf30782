// A topic's acts say just what the docket's entries say about it.
part of findings

spec fn are_acts_of(acts: [Act], facts: Facts, topic: TopicName) -> Bool {
  (every fact: Fact {
    if facts.has(fact)
        and rules.covers(fact.about, topic)
        and not motions.is_stray(acts, fact.act) {
      acts.has(fact.act)
    }
  })
    and every act in acts {
      not motions.is_stray(acts, act) and any fact: Fact {
        facts.has(fact) and rules.covers(fact.about, topic) and fact.act == act
      }
    }
}

proof fn acts_are_cited(acts: [Act], cited: [Act], facts: Facts, topic: TopicName) {
  require cited
    == facts.about(topic.set, topic.request)
      .filter(fact => rules.covers(fact.about, topic))
      .map(fact => fact.act)
  require acts == cited.filter(act => not motions.is_stray(cited, act))

  claim are_acts_of(acts, facts, topic)

  prove every act: Act { motions.is_stray(acts, act) == motions.is_stray(cited, act) }
}

spec fn match_entries(acts: [Act], entries: [Entry], topic: TopicName) -> Bool {
  (every act in acts {
    act.what is :delivered(_) | :ruled(_, _) or any entry in entries {
      rules.tells(entry, topic, act.what)
        and act.entry == entry.id
        and act.day == meaning.day_of(entry)
    }
  })
    and every entry in entries {
      every what: What {
        if what is not :ruled(_, _) and rules.tells(entry, topic, what) {
          any act in acts {
            act.what == what and act.entry == entry.id and act.day == meaning.day_of(entry)
          }
        }
      }
    }
    and match_rulings(acts, entries, topic)
}

spec fn match_rulings(acts: [Act], entries: [Entry], topic: TopicName) -> Bool {
  (every day: Day {
    motions.is_first_granted_on(acts, day) == rules.is_first_granted_on(entries, topic, day)
  })
    and (every day: Day {
      motions.is_denied_on(acts, day) == rules.is_denied_on(entries, topic, day)
    })
    and (every day: Day {
      motions.is_sent_back_on(acts, day) == rules.is_sent_back_on(entries, topic, day)
    })
    and (every by: Day {
      motions.is_ordered_by(acts, by) == rules.is_ordered_by(entries, topic, by)
    })
    and (every first: Day, last: Day {
      motions.is_granted_between(acts, first, last)
        == rules.is_granted_between(entries, topic, first, last)
    })
    and every id: Int {
      motions.is_pending(acts, id) == rules.is_pending(entries, topic, id)
    }
}

spec fn match_motions(acts: [Act], entries: [Entry], topic: TopicName) -> Bool {
  every id: Int {
    rules.is_moved(entries, topic, id) == any act in acts { act.what is :moved and act.entry == id }
  }
}

spec fn match_decisions(acts: [Act], entries: [Entry], topic: TopicName) -> Bool {
  (every act in acts {
    if act.what is :ruled(id, decision) { rules.was_ruled(entries, topic, act.day, id, decision) }
  })
    and every day: Day, id: Int, decision: Decision {
      if rules.was_ruled(entries, topic, day, id, decision) {
        any act in acts { act.what == :ruled(id, decision) and act.day == day }
      }
    }
}

proof fn decisions_match_entries(acts: [Act], facts: Facts, entries: [Entry], topic: TopicName) {
  require facts.are_stated_by(entries) and are_acts_of(acts, facts, topic)

  claim match_motions(acts, entries, topic)
  claim match_decisions(acts, entries, topic)

  prove every entry: Entry, about: Citation {
    if entries.has(entry)
        and rules.covers(about, topic)
        and meaning.says(entry.event.value, about, :moved) {
      any act in acts { act.what is :moved and act.entry == entry.id }
    }
  } by {
    prove facts.has(Fact {
      about,
      act: Act { entry: entry.id, day: meaning.day_of(entry), what: :moved },
    })
  }

  prove every entry: Entry, about: Citation, id: Int, decision: Decision {
    if entries.has(entry)
        and rules.covers(about, topic)
        and rules.is_moved(entries, topic, id)
        and meaning.says(entry.event.value, about, :ruled(id, decision)) {
      any act in acts {
        act.what == :ruled(id, decision) and act.day == meaning.day_of(entry)
      }
    }
  } by {
    prove facts.has(Fact {
      about,
      act: Act { entry: entry.id, day: meaning.day_of(entry), what: :ruled(id, decision) },
    })
  }
}

proof fn rulings_match_entries(acts: [Act], entries: [Entry], topic: TopicName) {
  require match_motions(acts, entries, topic) and match_decisions(acts, entries, topic)

  claim match_rulings(acts, entries, topic)
}

proof fn acts_match_entries(acts: [Act], facts: Facts, entries: [Entry], topic: TopicName) {
  require facts.are_stated_by(entries) and are_acts_of(acts, facts, topic)

  claim match_entries(acts, entries, topic)

  prove match_rulings(acts, entries, topic) by {
    decisions_match_entries(acts, facts, entries, topic)
    rulings_match_entries(acts, entries, topic)
  }

  prove every entry: Entry, about: Citation, what: What {
    if entries.has(entry)
        and what is not :ruled(_, _)
        and rules.covers(about, topic)
        and meaning.says(entry.event.value, about, what) {
      any act in acts {
        act.what == what and act.entry == entry.id and act.day == meaning.day_of(entry)
      }
    }
  } by {
    prove facts.has(Fact { about, act: Act { entry: entry.id, day: meaning.day_of(entry), what } })
  }
}

proof fn deliveries_match_entries(
  acts: [Act],
  facts: Facts,
  entries: [Entry],
  topic: TopicName,
  stamp: Stamp,
  page: Int,
) {
  require facts.are_stated_by(entries) and are_acts_of(acts, facts, topic)
  require every entry in entries { meaning.is_numbered(entry, facts.numbering) }
  require facts.numbering.places_page(stamp, page)

  claim holdings.was_delivered(acts, page) == rules.responds_to(entries, topic, stamp)

  prove every entry: Entry, about: Citation, span: Span {
    if entries.has(entry)
        and rules.covers(about, topic)
        and meaning.delivers(entry.event.value, about, span, facts.numbering)
        and span.first <= page <= span.last {
      holdings.was_delivered(acts, page)
    }
  } by {
    prove facts.has(Fact {
      about,
      act: Act { entry: entry.id, day: meaning.day_of(entry), what: :delivered(span) },
    })
  }
}

spec fn match_delivery_days(acts: [Act], entries: [Entry], topic: TopicName) -> Bool {
  (every act in acts {
    act.what is not :delivered(_) or any entry in entries {
      rules.delivers_any_for(entry, topic) and act.day == meaning.day_of(entry)
    }
  })
    and every entry in entries {
      not rules.delivers_any_for(entry, topic) or any act in acts {
        act.what is :delivered(_) and act.day == meaning.day_of(entry)
      }
    }
}

proof fn delivery_days_match_entries(
  acts: [Act],
  facts: Facts,
  entries: [Entry],
  topic: TopicName,
) {
  require facts.are_stated_by(entries) and are_acts_of(acts, facts, topic)
  require every entry in entries { meaning.is_numbered(entry, facts.numbering) }

  claim match_delivery_days(acts, entries, topic)

  prove every entry: Entry, delivery: Delivery {
    if entries.has(entry)
        and entry.event.value is :production(production)
        and production.deliveries.has(delivery) {
      meaning.lists(entry, delivery.pages) and facts.numbering.knows(delivery.pages)
    }
  }

  prove every entry: Entry, about: Citation, span: Span {
    if entries.has(entry)
        and rules.covers(about, topic)
        and meaning.delivers(entry.event.value, about, span, facts.numbering) {
      any act in acts {
        act.what is :delivered(_) and act.day == meaning.day_of(entry)
      }
    }
  } by {
    prove facts.has(Fact {
      about,
      act: Act { entry: entry.id, day: meaning.day_of(entry), what: :delivered(span) },
    })
  }
}

spec fn match_pages(acts: [Act], ledger: Ledger, entries: [Entry], topic: TopicName) -> Bool {
  every mark: Mark {
    (any page: Int {
      holdings.was_delivered(acts, page) and ledger.has_mark(page, mark)
    }) == any stamp: Stamp { rules.has_page(entries, topic, stamp, mark) }
  }
}

proof fn pages_match_entries(acts: [Act], facts: Facts, entries: [Entry], topic: TopicName) {
  require facts.are_from(entries) and are_acts_of(acts, facts, topic)

  claim match_pages(acts, facts.ledger, entries, topic)

  prove every stamp: Stamp, page: Int {
    if facts.numbering.places_page(stamp, page) {
      holdings.was_delivered(acts, page) == rules.responds_to(entries, topic, stamp)
    }
  } by {
    deliveries_match_entries(acts, facts, entries, topic, stamp, page)
  }

  prove every page: Int {
    if holdings.was_delivered(acts, page) {
      any stamp: Stamp { facts.numbering.places_page(stamp, page) }
    }
  } by {
    bates.page_has_a_stamp(facts.numbering, page)
  }

  prove every stamp: Stamp {
    if rules.responds_to(entries, topic, stamp) {
      any page: Int { facts.numbering.places_page(stamp, page) }
    }
  } by {
    bates.stamp_has_a_page(facts.numbering, stamp)
  }
}

spec fn match_recalls(acts: [Act], recalls: Recalls, entries: [Entry], topic: TopicName) -> Bool {
  every day: Day {
    if rules.lost_pages_on(entries, topic, day) {
      any last: Day { day <= last and holdings.lost_pages_on(acts, recalls, last) }
    }
  }
}

proof fn recall_reaches_delivery(
  acts: [Act],
  facts: Facts,
  entries: [Entry],
  topic: TopicName,
  entry: Entry,
  recall: Entry,
  stamp: Stamp,
) {
  require facts.are_stated_by(entries) and are_acts_of(acts, facts, topic)
  require facts.has_recalls_of(entries)
  require entries.has(entry) and meaning.is_numbered(entry, facts.numbering)
  require entries.has(recall) and meaning.is_numbered(recall, facts.numbering)
  require recall.event.value is :recall(_) and meaning.lists_page(recall, stamp)
  require rules.delivers_for(entry, topic, stamp)
    and meaning.day_of(entry) <= meaning.day_of(recall)

  claim any last: Day {
    meaning.day_of(recall) <= last and holdings.lost_pages_on(acts, facts.recalls, last)
  }

  prove every about: Citation, span: Span, taken: Span {
    if rules.covers(about, topic)
        and meaning.delivers(entry.event.value, about, span, facts.numbering)
        and meaning.lists_span(recall, taken, facts.numbering)
        and taken.meets(span) {
      facts.recalls.last_of(span) is some(last)
        and meaning.day_of(recall) <= last
        and holdings.lost_pages_on(acts, facts.recalls, last)
    }
  } by {
    prove facts.has(Fact {
      about,
      act: Act { entry: entry.id, day: meaning.day_of(entry), what: :delivered(span) },
    })
  }
}

proof fn recalls_match_entries(acts: [Act], facts: Facts, entries: [Entry], topic: TopicName) {
  require facts.are_stated_by(entries) and are_acts_of(acts, facts, topic)
  require facts.has_recalls_of(entries)
  require every entry in entries { meaning.is_numbered(entry, facts.numbering) }

  claim match_recalls(acts, facts.recalls, entries, topic)

  prove every entry: Entry, recall: Entry, stamp: Stamp {
    if entries.has(entry)
        and entries.has(recall)
        and recall.event.value is :recall(_)
        and meaning.lists_page(recall, stamp)
        and rules.delivers_for(entry, topic, stamp)
        and meaning.day_of(entry) <= meaning.day_of(recall) {
      any last: Day {
        meaning.day_of(recall) <= last and holdings.lost_pages_on(acts, facts.recalls, last)
      }
    }
  } by {
    recall_reaches_delivery(acts, facts, entries, topic, entry, recall, stamp)
  }
}
