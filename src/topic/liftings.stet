// When an objection stops withholding a topic.
import ../calendar { Day }
import ../facts { Act }
import ./motions
import ./timeline { days_of, earlier_of, earliest_by_entry, first_from, later_of }

// ## The rules

// Whether `act` withdraws the objection, or is a settlement of its day or a later one.
pub spec fn gives_up(act: Act, objection: Act) -> Bool {
  act.what == :withdrew(objection.entry) or (act.what is :settled and objection.day <= act.day)
}

// Whether no grant has overruled the objection, and nothing has given it up.
spec fn is_unlifted(acts: [Act], objection: Act) -> Bool {
  not (any day: Day {
    motions.is_first_granted_on(acts, day) and objection.day <= day
  }) and not any act in acts { gives_up(act, objection) }
}

// Whether the objection is withholding the topic.
pub spec fn stands(acts: [Act], objection: Act) -> Bool {
  objection.what is :objected and not motions.is_denied(acts) and is_unlifted(acts, objection)
}

// Whether `act` is the earliest to give up an objection that withheld the topic, and that no grant
// had lifted.
pub spec fn lifts(acts: [Act], act: Act) -> Bool {
  any objection in acts {
    objection.what is :objected
      and gives_up(act, objection)
      and not motions.is_granted_between(acts, objection.day, act.day)
      and every other in acts {
        if gives_up(other, objection) { act.day <= other.day }
      }
  }
}

// The day of the earliest act that gives up the objection.
spec fn given_up_on(acts: [Act], objection: Act) -> Day? {
  opaque

  claim if result is some(day) {
    any act in acts { gives_up(act, objection) and act.day == day }
  }

  claim every act in acts {
    if gives_up(act, objection) { result is some(day) and day <= act.day }
  }

  acts.filter(act => gives_up(act, objection)).map(act => act.day).min()
}

// That day, if it lifted an objection that withheld the topic.
pub spec fn lifted_on(acts: [Act], objection: Act) -> Day? {
  if objection.what is not :objected { return none }
  day = try given_up_on(acts, objection)
  if motions.is_granted_between(acts, objection.day, day) { none } else { day }
}

// ## The code

// What became of an objection. It's given up by a withdrawal or a settlement, and overruled by a
// grant, whichever came first. Within a day, the grant does.
type Fate = unlifted | given_up(Day) | overruled

// The days of all that can lift one of the topic's objections. Each list is in order.
type Liftings {
  withdrawals: Map<Int, Day>,
  settlements: List<Day>,
  grants: List<Day>,
  cleared_through: Day?,  // The last day in either list
}

fn Liftings.of(acts: [Act]) -> Liftings {
  claim every objection in acts {
    (result.fate_of(objection) is :unlifted) == is_unlifted(acts, objection)
  }

  claim every objection in acts {
    if objection.what is :objected {
      if lifted_on(acts, objection) is some(day) {
        result.fate_of(objection) == :given_up(day)
      } else {
        result.fate_of(objection) is not :given_up(_)
      }
    }
  }

  withdrawn = acts.filter_map(act => if act.what is :withdrew(id) { (id, act.day) } else { none })
  withdrawals = earliest_by_entry(withdrawn)
  settlements = settlement_days(acts)
  grants = motions.first_grants(acts)
  prove every act in acts {
    earlier_of(withdrawals.get(act.entry), first_from(settlements, act.day))
      == given_up_on(acts, act)
  }

  prove every first: Day, last: Day {
    (first_from(grants, first) is some(next) and next <= last)
      == motions.is_granted_between(acts, first, last)
  }

  cleared_through = later_of(settlements.last(), grants.last())
  Liftings { withdrawals, settlements, grants, cleared_through }
}

// The day of each settlement, in order.
fn settlement_days(acts: [Act]) -> List<Day> {
  claim result.is_sorted()
  claim every day in result {
    any act in acts { act.what is :settled and act.day == day }
  }

  claim every act in acts {
    if act.what is :settled { result.has(act.day) }
  }

  days_of(acts, act => act.what is :settled).sorted()
}

// This alone says whether an objection is lifted, and `fate_of` goes on to say how. Whatever a
// settlement or a grant lifts, the last of them would too, so it needs no search.
inline fn Liftings.has_lifted(self, objection: Act) -> Bool {
  (@cleared_through is some(day) and objection.day <= day) or @withdrawals.has(objection.entry)
}

// This is asked of every objection to every topic, so it only searches the grants for one that was
// also given up.
inline fn Liftings.fate_of(self, objection: Act) -> Fate {
  if not @has_lifted(objection) { return :unlifted }
  day = earlier_of(@withdrawals.get(objection.entry), first_from(@settlements, objection.day))
    else return :overruled
  is_overruled = first_from(@grants, objection.day) is some(granted) and granted <= day
  if is_overruled { :overruled } else { :given_up(day) }
}

pub fn standing_objections(acts: [Act]) -> List<Act> {
  claim result == acts.filter(act => stands(acts, act))
  claim every act in result { acts.has(act) and stands(acts, act) }
  claim every act in acts {
    if stands(acts, act) { result.has(act) }
  }

  if motions.denied_on(acts) is not none { return [] }
  liftings = Liftings.of(acts)
  acts.filter(act => act.what is :objected and not liftings.has_lifted(act))
}

// The days on which a withdrawal or a settlement lifted an objection.
pub fn lifting_days(acts: [Act]) -> List<Day> {
  claim result == acts.filter_map(act => lifted_on(acts, act))
  claim every day: Day {
    result.has(day) == any act in acts { lifts(acts, act) and act.day == day }
  }

  prove every objection in acts {
    if lifted_on(acts, objection) is some(day) {
      any act in acts { lifts(acts, act) and act.day == day }
    }
  }

  if not acts.any(act => act.what is :withdrew(_) | :settled) { return [] }
  liftings = Liftings.of(acts)
  acts.filter_map(act => if act.what is :objected and liftings.fate_of(act) is :given_up(day) {
    day
  } else {
    none
  })
}
