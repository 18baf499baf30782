// Where one topic stands with the court. Each `acts` is all that has happened to that topic.
import ./calendar { Day }
import ./facts { Act }

// A ruling may cite a whole request, but only covers the topics that its motion does.
pub fn without_stray_rulings(take acts: List<Act>) -> List<Act> {
  moved = Set.of(acts.filter_map(act => if act.what is :moved { act.entry } else { none }))
  acts.retain(act => if act.what is :ruled(motion, _) { moved.has(motion) } else { true })
  acts
}

// The lowest id among the motions that haven't been ruled on.
pub fn pending(acts: [Act]) -> Int? {
  ruled = Set.of(acts.filter_map(act => if act.what is :ruled(motion, _) { motion } else { none }))
  acts.filter(act => act.what is :moved and not ruled.has(act.entry)).map(act => act.entry).min()
}

// The last day on which a motion ended with no decision.
pub fn last_sent_back(acts: [Act]) -> Day? {
  acts.filter(act => act.what is :ruled(_, :no_decision)).map(act => act.day).max()
}
