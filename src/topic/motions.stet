// Where one topic stands with the court. Each `acts` is all that has happened to that topic.
// `without_stray_rulings` comes first, and the rest take every ruling that it leaves to count.
import ../calendar { Day }
import ../facts { Act }
import ./timeline { earliest_by_entry }

// A ruling may cite a whole request, but only covers the topics that its motion does.
pub spec fn is_stray(acts: [Act], act: Act) -> Bool {
  opaque
  act.what is :ruled(motion, _)
    and not any other in acts { other.what is :moved and other.entry == motion }
}

pub fn without_stray_rulings(take acts: List<Act>) -> List<Act> {
  claim result == (old acts).filter(act => not is_stray(old acts, act))

  moved = Set.of(acts.filter_map(act => if act.what is :moved { act.entry } else { none }))
  acts.retain(act => if act.what is :ruled(motion, _) { moved.has(motion) } else { true })
  acts
}

pub spec fn is_pending(acts: [Act], id: Int) -> Bool {
  opaque
  (any act in acts { act.what is :moved and act.entry == id })
    and not any act in acts { act.what is :ruled(motion, _) and motion == id }
}

// The lowest id among the motions that haven't been ruled on.
pub fn pending(acts: [Act]) -> Int? {
  claim if result is some(id) { is_pending(acts, id) }
  claim every id: Int {
    if is_pending(acts, id) { result is some(lowest) and lowest <= id }
  }

  ruled = Set.of(acts.filter_map(act => if act.what is :ruled(motion, _) { motion } else { none }))
  acts.filter(act => act.what is :moved and not ruled.has(act.entry)).map(act => act.entry).min()
}

pub spec fn is_sent_back_on(acts: [Act], day: Day) -> Bool {
  any act in acts { act.what is :ruled(_, :no_decision) and act.day == day }
}

// The last day on which a motion ended with no decision.
pub fn last_sent_back(acts: [Act]) -> Day? {
  claim if result is some(day) { is_sent_back_on(acts, day) }
  claim every day: Day {
    if is_sent_back_on(acts, day) { result is some(last) and day <= last }
  }

  acts.filter(act => act.what is :ruled(_, :no_decision)).map(act => act.day).max()
}

pub spec fn is_first_grant(acts: [Act], act: Act) -> Bool {
  act.what is :ruled(motion, :granted(_)) and every other in acts {
    if other.what is :ruled(id, :granted(_)) and id == motion { act.day <= other.day }
  }
}

pub spec fn is_first_granted_on(acts: [Act], day: Day) -> Bool {
  opaque

  claim if result {
    any act in acts { act.day == day }
  }

  any act in acts { is_first_grant(acts, act) and act.day == day }
}

// Such a grant lifts, by the day `last`, an objection of the day `first`.
pub spec fn is_granted_between(acts: [Act], first: Day, last: Day) -> Bool {
  opaque
  any day: Day { is_first_granted_on(acts, day) and first <= day <= last }
}

// The day of each motion's earliest grant, in order.
pub fn first_grants(acts: [Act]) -> List<Day> {
  claim result.is_sorted()
  claim every day: Day { result.has(day) == is_first_granted_on(acts, day) }

  grants = acts.filter_map(act => if act.what is :ruled(motion, :granted(_)) {
    (motion, act.day)
  } else {
    none
  })

  earliest_by_entry(grants).values().sorted()
}

// Whether a denial of that day is in force. Within a day, a grant beats it.
pub spec fn is_denied_on(acts: [Act], day: Day) -> Bool {
  opaque
  (any act in acts { act.what is :ruled(_, :denied) and act.day == day }) and every act in acts {
    match act.what {
      :ruled(_, :denied) => act.day <= day
      :ruled(_, :granted(_)) => act.day < day
      else => true
    }
  }
}

pub spec fn is_denied(acts: [Act]) -> Bool {
  any day: Day { is_denied_on(acts, day) }
}

// The day of the denial that's in force, if one is.
pub fn denied_on(acts: [Act]) -> Day? {
  claim every day: Day { (result == day) == is_denied_on(acts, day) }
  claim (result is not none) == is_denied(acts)

  day = try acts.filter(act => act.what is :ruled(_, :denied)).map(act => act.day).max()
  if acts.any(act => act.what is :ruled(_, :granted(_)) and act.day >= day) { return none }
  prove is_denied_on(acts, day)
  day
}

// Whether a denial has been in force ever since that day.
pub spec fn is_denied_since(acts: [Act], day: Day) -> Bool {
  opaque
  any act in acts {
    act.what is :ruled(_, :denied) and act.day <= day and every other in acts {
      if other.what is :ruled(_, :granted(_)) { other.day < act.day }
    }
  }
}

// The day of the first denial that no grant has followed.
pub fn denied_since(acts: [Act]) -> Day? {
  claim every day: Day {
    (result is some(first) and first <= day) == is_denied_since(acts, day)
  }

  claim (result is none) == (denied_on(acts) is none)

  granted_on = acts.filter(act => act.what is :ruled(_, :granted(_))).map(act => act.day).max()
  acts
    .filter(
      act => act.what is :ruled(_, :denied) and not (granted_on is some(day) and act.day <= day)
    )
    .map(act => act.day)
    .min()
}

// Whether the grant that's in force has this `comply_by`. Of one day's grants, the later one wins.
pub spec fn is_ordered_by(acts: [Act], by: Day) -> Bool {
  opaque
  any act in acts {
    act.what is :ruled(_, :granted(order)) and order.comply_by == by and every other in acts {
      match other.what {
        :ruled(_, :denied) => other.day <= act.day
        :ruled(_, :granted(rival)) =>
          other.day < act.day or (other.day == act.day and rival.comply_by <= by)
        else => true
      }
    }
  }
}

// The day to comply by, if a grant is in force.
pub fn comply_by(acts: [Act]) -> Day? {
  claim every by: Day { (result == by) == is_ordered_by(acts, by) }

  // Once there has been a grant, only a denial leaves none in force.
  claim every day: Day {
    if is_first_granted_on(acts, day) {
      result is not none or any later: Day { day < later and is_denied_on(acts, later) }
    }
  }

  if denied_on(acts) is not none { return none }
  grants = acts.filter_map(act => {
    :ruled(_, :granted(order)) = act.what else return none
    (act.day, order.comply_by)
  })

  grants.max().map(latest => latest.1)
}
