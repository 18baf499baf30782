// Rules 13 and 14 of NOTES.md: a motion, a ruling or a narrowing changes nothing about a topic that
// it doesn't cover.
part of findings

// A fact that doesn't cite the topic changes no part of its finding. Nor does a ruling that does,
// unless its motion does too.
pub proof fn stray_fact_changes_nothing(
  topic: TopicName,
  facts: [Fact],
  fact: Fact,
  more: [Fact],
  ledger: Ledger,
  recalls: Recalls,
  due: Day,
  today: Day,
) {
  require more == facts + [fact]
  require not rules.covers(fact.about, topic)
    or (fact.act.what is :ruled(id, _) and not any motion in facts {
      motion.act.what is :moved and motion.act.entry == id and rules.covers(motion.about, topic)
    })

  claim if assess(topic, facts, ledger, recalls, due, today) returns found {
    assess(topic, more, ledger, recalls, due, today) == found
  }

  before = facts.filter(other => rules.covers(other.about, topic)).map(other => other.act)
  after = more.filter(other => rules.covers(other.about, topic)).map(other => other.act)
  if rules.covers(fact.about, topic) {
    stray_ruling_is_left_out(before, fact.act, after)
  } else {
    prove after == before
  }

  prove acts_on(topic, more) == acts_on(topic, facts)
}

proof fn stray_ruling_is_left_out(acts: [Act], act: Act, more: [Act]) {
  require motions.is_stray(acts, act) and more == acts + [act]

  claim more.filter(other => not motions.is_stray(more, other))
    == acts.filter(other => not motions.is_stray(acts, other))

  prove motions.is_stray(more, act)
  prove every other in acts {
    motions.is_stray(more, other) == motions.is_stray(acts, other)
  }

  prove more.filter(other => not motions.is_stray(more, other))
    == acts.filter(other => not motions.is_stray(more, other))
}
