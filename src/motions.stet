// Where one topic stands with the court. Each `acts` is all that has happened to that topic.
import ./calendar { Day }
import ./facts { Act }

// A ruling may cite a whole request, but only covers the topics that its motion does.
pub fn without_stray_rulings(take acts: List<Act>) -> List<Act> {
  moved = Set.of(acts.filter_map(act => if act.what is :moved { act.entry } else { none }))
  acts.retain(act => if act.what is :ruled(motion, _) { moved.has(motion) } else { true })
  acts
}

// The lowest id among the motions that haven't been ruled on.
pub fn pending(acts: [Act]) -> Int? {
  ruled = Set.of(acts.filter_map(act => if act.what is :ruled(motion, _) { motion } else { none }))
  acts.filter(act => act.what is :moved and not ruled.has(act.entry)).map(act => act.entry).min()
}

// The last day on which a motion ended with no decision.
pub fn last_sent_back(acts: [Act]) -> Day? {
  acts.filter(act => act.what is :ruled(_, :no_decision)).map(act => act.day).max()
}

// The day of each motion's earliest grant, in order.
pub fn first_grants(acts: [Act]) -> List<Day> {
  var days = Map<Int, Day>()
  for act in acts {
    if act.what is :ruled(motion, :granted(_)) {
      days[motion] = min(days.get(motion) else act.day, act.day)
    }
  }

  days.values().sorted()
}

// The day of the denial that's in force, if one is. Within a day, a grant beats it.
pub fn denied_on(acts: [Act]) -> Day? {
  day = try acts.filter(act => act.what is :ruled(_, :denied)).map(act => act.day).max()
  if acts.any(act => act.what is :ruled(_, :granted(_)) and act.day >= day) { none } else { day }
}

// The day to comply by, if a grant is in force. Of one day's grants, that's the most lenient.
pub fn comply_by(acts: [Act]) -> Day? {
  if denied_on(acts) is not none { return none }
  grants = acts.filter_map(act => {
    :ruled(_, :granted(order)) = act.what else return none
    (act.day, order.comply_by)
  })

  grants.max().map(latest => latest.1)
}
