// When a topic that was called finished is owed again.
import ../calendar { Day }
import ../facts { Act }
import ./liftings
import ./motions
import ./timeline { days_of, is_next, next_days }

// ## The rules

pub spec fn finishes(act: Act) -> Bool { act.what is :completed | :none_exist }

// Whether `act` is a promise or a lifting, or is from the day of a motion's earliest grant. Those
// reopen a topic however it was called finished.
pub spec fn can_reopen_any_answer(acts: [Act], act: Act) -> Bool {
  act.what is :promised(_)
    or liftings.lifts(acts, act)
    or motions.is_first_granted_on(acts, act.day)
}

// Whether `act` is a delivery, on a day that began with `none_exist` standing.
pub spec fn contradicts_none_exist(acts: [Act], act: Act) -> Bool {
  act.what is :delivered(_) and any disclaimer in acts {
    disclaimer.what is :none_exist and disclaimer.day < act.day and not any other in acts {
      disclaimer.day < other.day < act.day
        and (can_reopen_any_answer(acts, other) or other.what is :delivered(_))
    }
  }
}

// Whether `act` reopens the topic, if that had been called finished on an earlier day.
pub spec fn can_reopen(acts: [Act], act: Act) -> Bool {
  opaque
  can_reopen_any_answer(acts, act) or contradicts_none_exist(acts, act)
}

// Whether nothing on a later day can reopen the topic.
pub spec fn is_final(acts: [Act], act: Act) -> Bool {
  not any other in acts { can_reopen(acts, other) and other.day > act.day }
}

// Whether `act` can reopen the topic, and that hasn't been called finished since.
spec fn keeps_open(acts: [Act], act: Act) -> Bool {
  can_reopen(acts, act) and not any other in acts { finishes(other) and other.day >= act.day }
}

// Whether `act` did reopen the topic, as the first that could since it was last called finished.
pub spec fn is_current_reopening(acts: [Act], act: Act) -> Bool {
  keeps_open(acts, act)
    and (any other in acts { finishes(other) })
    and not any other in acts { keeps_open(acts, other) and other.day < act.day }
}

// Whether `act` calls the work finished for the first time, or the first since it was reopened.
pub spec fn finishes_anew(acts: [Act], act: Act) -> Bool {
  finishes(act) and every earlier in acts {
    not (finishes(earlier) and earlier.day < act.day) or any other in acts {
      can_reopen(acts, other) and earlier.day < other.day <= act.day
    }
  }
}

// ## The code

// What's said on the day that a topic is reopened still counts.
pub fn is_last_word(said_on: Day?, reopened_on: Day?) -> Bool {
  said = said_on else return false
  reopened = reopened_on else return true
  said >= reopened
}

// The days that reopen the topic, if it had been called finished before them.
pub fn days_that_can_reopen(acts: [Act]) -> List<Day> {
  claim every day in result {
    any act in acts { can_reopen(acts, act) and act.day == day }
  }

  claim every act in acts {
    if can_reopen(acts, act) { result.has(act.day) }
  }

  grants = motions.first_grants(acts)
  prove every day in grants {
    motions.is_first_granted_on(acts, day)
      and any act in acts { can_reopen_any_answer(acts, act) and act.day == day }
  }

  days = liftings.lifting_days(acts) + grants + days_of(acts, act => act.what is :promised(_))

  prove every day in days {
    any act in acts { can_reopen_any_answer(acts, act) and act.day == day }
  }

  prove every act in acts {
    if can_reopen_any_answer(acts, act) { days.has(act.day) }
  }

  // Each `none_exist` stands until the next of those days, or the next delivery.
  disclaimers = days_of(acts, act => act.what is :none_exist)
  ends = days + days_of(acts, act => act.what is :delivered(_))
  ended = next_days(disclaimers, ends)
  proof disclaimers_end_when_reopened(acts, disclaimers, ends, ended)
  days + ended
}

pub fn last_day_that_can_reopen(acts: [Act]) -> Day? {
  claim if result is some(day) {
    any act in acts { can_reopen(acts, act) and act.day == day }
  }

  claim every act in acts {
    if can_reopen(acts, act) { result is some(day) and act.day <= day }
  }

  days_that_can_reopen(acts).max()
}

// The day on which the topic last went from open to finished, or back. Saying the same again
// doesn't move that, or a side could keep a motion off by doing so after each discussion.
pub fn finished_or_reopened_on(acts: [Act]) -> Day? {
  claim every act in acts {
    if finishes_anew(acts, act) or is_current_reopening(acts, act) {
      result is some(day) and act.day <= day
    }
  }

  claim if result is some(day) {
    any act in acts {
      act.day == day and (finishes_anew(acts, act) or is_current_reopening(acts, act))
    }
  }

  finishings = days_of(acts, act => act.what is :completed | :none_exist)
  last_finished = try finishings.max()
  days = days_that_can_reopen(acts)
  reopened_on = days.max()
  prove every act in acts { is_final(acts, act) == is_last_word(act.day, reopened_on) }

  // If any answers stand, the first of them finished it.
  standing = finishings.filter(day => is_last_word(day, reopened_on))
  prove every day in standing {
    any act in acts { finishes(act) and is_final(acts, act) and act.day == day }
  }

  prove every act in acts {
    if finishes(act) and is_final(acts, act) { standing.has(act.day) }
  }

  if standing.min() is some(first) { return first }

  // Otherwise, it has been open since the first day that could reopen it after the last one.
  since = days.filter(day => day > last_finished)
  prove every day in since {
    any act in acts { keeps_open(acts, act) and act.day == day }
  }

  prove every act in acts {
    if keeps_open(acts, act) { since.has(act.day) }
  }

  since.min()
}

proof fn disclaimers_end_when_reopened(acts: [Act], disclaimers: [Day], ends: [Day], ended: [Day]) {
  require every day in disclaimers {
    any act in acts { act.what is :none_exist and act.day == day }
  }

  require every act in acts {
    if act.what is :none_exist { disclaimers.has(act.day) }
  }

  require every day in ends {
    any act in acts {
      (can_reopen_any_answer(acts, act) or act.what is :delivered(_)) and act.day == day
    }
  }

  require every act in acts {
    if can_reopen_any_answer(acts, act) or act.what is :delivered(_) { ends.has(act.day) }
  }

  require every day: Day { ended.has(day) == is_next(disclaimers, ends, day) }

  claim every day in ended {
    any act in acts { can_reopen(acts, act) and act.day == day }
  }

  claim every act in acts {
    if contradicts_none_exist(acts, act) { ended.has(act.day) }
  }
}
