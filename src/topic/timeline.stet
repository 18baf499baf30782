// Picks out and searches the days on which things happened to a topic. A docket may have thousands
// of each kind, so none of this compares every day with every other.
import ../calendar { Day }
import ../facts { Act }

pub fn days_of(acts: [Act], is_wanted: fn(Act) -> Bool) -> List<Day> {
  acts.filter(is_wanted).map(act => act.day)
}

pub fn latest_day(acts: [Act], is_wanted: fn(Act) -> Bool) -> Day? {
  days_of(acts, is_wanted).max()
}

// Returns the earliest of the days that each entry's id is paired with.
pub fn earliest_by_entry(pairs: [(Int, Day)]) -> Map<Int, Day> {
  claim every id, day in result { pairs.has((id, day)) }
  claim every pair in pairs { result.get(pair.0) is some(day) and day <= pair.1 }

  if pairs.is_empty() { return Map() }
  var days = Map<Int, Day>()
  days.reserve(pairs.size)
  for (id, day) in pairs { days[id] = min(days.get(id) else day, day) }
  days
}

pub fn earlier_of(one: Day?, other: Day?) -> Day? {
  day = one else return other
  min(day, other else day)
}

pub fn later_of(one: Day?, other: Day?) -> Day? {
  day = one else return other
  max(day, other else day)
}

// The first of the days that isn't before `first`.
pub fn first_from(sorted: [Day], first: Day) -> Day? {
  claim if result is some(day) { sorted.has(day) }
  claim if sorted.is_sorted() and result is some(day) { first <= day }
  claim every day in sorted {
    if sorted.is_sorted() and first <= day { result is some(next) and next <= day }
  }

  sorted.get(sorted.partition_point(day => day < first))
}

pub spec fn is_next(starts: [Day], days: [Day], day: Day) -> Bool {
  days.has(day) and any start in starts {
    start < day and not any other in days { start < other < day }
  }
}

// Returns the first of `days` after each of `starts`, where there is one.
pub fn next_days(starts: [Day], days: [Day]) -> List<Day> {
  claim every day: Day { result.has(day) == is_next(starts, days, day) }

  if starts.is_empty() { return [] }
  sorted = days.sorted()
  starts.filter_map(start => first_from(sorted, start + 1))
}
