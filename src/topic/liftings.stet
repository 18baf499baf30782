// When an objection stops withholding a topic.
import ../calendar { Day }
import ../facts { Act }
import ./motions
import ./timeline { days_of, earlier_of, earliest_by_entry, first_from, has_between, last_day }

// Whether `act` withdraws the objection, or is a settlement of its day or a later one.
pub spec fn gives_up(act: Act, objection: Act) -> Bool {
  act.what == :withdrew(objection.entry) or (act.what is :settled and objection.day <= act.day)
}

// Whether the objection is withholding the topic.
pub spec fn stands(acts: [Act], objection: Act) -> Bool {
  objection.what is :objected
    and not motions.is_denied(acts)
    and not (any day: Day {
      motions.is_first_granted_on(acts, day) and objection.day <= day
    })
    and not any act in acts { gives_up(act, objection) }
}

// Whether `act` is the earliest to give up an objection that withheld the topic, and that no grant
// had lifted.
pub spec fn lifts(acts: [Act], act: Act) -> Bool {
  any objection in acts {
    objection.what is :objected
      and gives_up(act, objection)
      and not motions.is_granted_between(acts, objection.day, act.day)
      and every other in acts {
        if gives_up(other, objection) { act.day <= other.day }
      }
  }
}

pub fn standing_objections(acts: [Act]) -> List<Act> {
  claim result == acts.filter(act => stands(acts, act))
  claim every act in result { acts.has(act) and stands(acts, act) }
  claim every act in acts {
    if stands(acts, act) { result.has(act) }
  }

  if motions.denied_on(acts) is not none { return [] }
  withdrawn = Set.of(acts.filter_map(act => if act.what is :withdrew(id) { id } else { none }))
  granted_on = motions.first_grants(acts).max()
  settled_on = last_day(acts, act => act.what is :settled)
  prove every act in acts {
    (granted_on is some(last) and act.day <= last)
      == any day: Day { motions.is_first_granted_on(acts, day) and act.day <= day }
  }

  prove every act in acts {
    (withdrawn.has(act.entry) or (settled_on is some(last) and act.day <= last))
      == any other in acts { gives_up(other, act) }
  }

  acts.filter(
    act => act.what is :objected
      and not withdrawn.has(act.entry)
      and not (granted_on is some(day) and act.day <= day)
      and not (settled_on is some(day) and act.day <= day)
  )
}

// The day of each settlement, in order.
fn settlement_days(acts: [Act]) -> List<Day> {
  claim result.is_sorted()
  claim every day in result {
    any act in acts { act.what is :settled and act.day == day }
  }

  claim every act in acts {
    if act.what is :settled { result.has(act.day) }
  }

  days_of(acts, act => act.what is :settled).sorted()
}

spec fn given_up_on(acts: [Act], objection: Act) -> Day? {
  opaque

  claim if result is some(day) {
    any act in acts { gives_up(act, objection) and act.day == day }
  }

  claim every act in acts {
    if gives_up(act, objection) { result is some(day) and day <= act.day }
  }

  acts.filter(act => gives_up(act, objection)).map(act => act.day).min()
}

pub spec fn lifted_on(acts: [Act], objection: Act) -> Day? {
  if objection.what is not :objected { return none }
  day = try given_up_on(acts, objection)
  if motions.is_granted_between(acts, objection.day, day) { none } else { day }
}

// The days on which a withdrawal or a settlement lifted an objection. One that a grant had lifted
// doesn't count.
pub fn lifting_days(acts: [Act]) -> List<Day> {
  claim result == acts.filter_map(act => lifted_on(acts, act))
  claim every day: Day {
    result.has(day) == any act in acts { lifts(acts, act) and act.day == day }
  }

  withdrawn = earliest_by_entry(acts.filter_map(act => if act.what is :withdrew(id) {
    (id, act.day)
  } else {
    none
  }))

  settlements = settlement_days(acts)
  grants = motions.first_grants(acts)
  prove every act in acts {
    earlier_of(withdrawn.get(act.entry), first_from(settlements, act.day)) == given_up_on(acts, act)
  }

  prove every first: Day, last: Day {
    has_between(grants, first, last) == motions.is_granted_between(acts, first, last)
  }

  prove every objection in acts {
    if lifted_on(acts, objection) is some(day) {
      any act in acts { lifts(acts, act) and act.day == day }
    }
  }

  acts.filter_map(act => {
    if act.what is not :objected { return none }
    day = try earlier_of(withdrawn.get(act.entry), first_from(settlements, act.day))
    if has_between(grants, act.day, day) { none } else { day }
  })
}
