// Where one topic stands with the court. Each `acts` is all that has happened to that topic.
import ./facts { Act }

// The lowest id among the motions that are pending.
pub fn pending(acts: [Act]) -> Int? {
  acts.filter_map(act => if act.what is :moved { act.entry } else { none }).min()
}
