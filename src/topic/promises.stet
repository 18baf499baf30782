// Which promised date a topic shows.
import ../calendar { Day }
import ../facts { Act }
import ./motions
import ./reopenings
import ./timeline { days_of, earlier_of }

// Whether the work was called finished on that day or later, and then reopened.
pub spec fn is_spent(acts: [Act], day: Day) -> Bool {
  any answer in acts {
    reopenings.finishes(answer) and day <= answer.day and not reopenings.is_final(acts, answer)
  }
}

// Whether `shown` is from the latest dated promise that isn't spent, or none if they all are.
pub spec fn is_promised_by(acts: [Act], shown: Day?) -> Bool {
  opaque
  if shown is some(by) {
    any promise in acts {
      promise.what == :promised(by) and not is_spent(acts, promise.day) and every other in acts {
        if other.what is :promised(some(rival)) {
          other.day < promise.day or (other.day == promise.day and rival <= by)
        }
      }
    }
  } else {
    every promise in acts {
      if promise.what is :promised(some(_)) { is_spent(acts, promise.day) }
    }
  }
}

// Whether `act` is a withdrawal or a settlement from when the topic was already dropped or denied.
pub spec fn is_moot(acts: [Act], act: Act) -> Bool {
  opaque
  act.what is :withdrew(_) | :settled
    and (motions.is_denied_since(acts, act.day)
      or any other in acts { other.what is :dropped and other.day <= act.day })
}

pub spec fn is_disputable(acts: [Act]) -> Bool {
  not motions.is_denied(acts) and not any act in acts { act.what is :dropped }
}

// No objection withholds a topic from the day that it's dropped or denied, so lifting one then
// mustn't change what it shows (rule 8).
pub fn without_moot_liftings(acts: [Act]) -> List<Act> {
  claim result == acts.filter(act => not is_moot(acts, act))
  claim if is_disputable(acts) { result == acts }

  dropped_on = days_of(acts, act => act.what is :dropped).min()
  moot_from = earlier_of(dropped_on, motions.denied_since(acts)) else return copy acts
  prove every act in acts {
    is_moot(acts, act) == (act.what is :withdrew(_) | :settled and moot_from <= act.day)
  }

  acts.filter(act => act.what is not :withdrew(_) | :settled or act.day < moot_from)
}

// The date in the latest promise that gave one, unless the topic has since been called finished and
// then reopened.
pub fn promised_by(acts: [Act]) -> Day? {
  claim if is_disputable(acts) { is_promised_by(acts, result) }

  dated = acts.filter_map(act => if act.what is :promised(some(by)) { (act.day, by) } else { none })
  (made_on, by) = try dated.max()
  finished_on = days_of(acts, act => act.what is :completed | :none_exist and act.day >= made_on)
      .min()
    else return by
  is_current = reopenings.is_last_word(
    finished_on,
    reopenings.last_day_that_can_reopen(without_moot_liftings(acts)),
  )

  // If the latest promise is spent, so are all the earlier ones.
  prove if is_disputable(acts) { is_current != is_spent(acts, made_on) }
  if is_current { by } else { none }
}
