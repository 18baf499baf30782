// Which discussions count toward a motion.
import ../calendar { Day }
import ../facts { Act }
import ../pages { Ledger, Mark }
import ../recalls { Recalls }
import ./holdings
import ./liftings
import ./motions
import ./reopenings
import ./scopes
import ./timeline { latest_day }

// ## The rules

// Whether `act` calls for a new discussion of a topic that isn't withheld.
spec fn changes_topic(acts: [Act], act: Act) -> Bool {
  liftings.lifts(acts, act)
    or reopenings.is_current_reopening(acts, act)
    or reopenings.finishes_anew(acts, act)
    or scopes.narrows(act)
}

// Whether `from` is the latest of the day after the deadline, and those on which the topic changed,
// lost pages or had a motion sent back.
pub spec fn is_late_from(acts: [Act], recalls: Recalls, deadline: Day, from: Day) -> Bool {
  from > deadline
    and (every act in acts {
      if changes_topic(acts, act) { act.day <= from }
    })
    and (every day: Day {
      if holdings.lost_pages_on(acts, recalls, day) or motions.is_sent_back_on(acts, day) {
        day <= from
      }
    })
    and (from == deadline + 1
      or holdings.lost_pages_on(acts, recalls, from)
      or motions.is_sent_back_on(acts, from)
      or any act in acts { act.day == from and changes_topic(acts, act) })
}

// Once the topic has been called finished, and that stands, no later answer puts `from` off.
pub spec fn is_not_stalled(acts: [Act], recalls: Recalls, deadline: Day, from: Day) -> Bool {
  every answer in acts {
    if reopenings.finishes(answer) and reopenings.is_final(acts, answer) {
      from <= max(answer.day, deadline + 1)
        or holdings.lost_pages_on(acts, recalls, from)
        or motions.is_sent_back_on(acts, from)
        or any act in acts { scopes.narrows(act) and act.day == from }
    }
  }
}

// Whether a standing objection or a contested recall is of that day.
pub spec fn withholds_on(acts: [Act], ledger: Ledger, day: Day) -> Bool {
  (any act in acts { liftings.stands(acts, act) and act.day == day })
    or any page: Int, recall: Mark {
      holdings.is_contested(acts, ledger, page, recall) and recall.day == day
    }
}

// Whether `from` is the latest day of what withholds the topic, or of a motion that was sent back.
pub spec fn is_withheld_from(acts: [Act], ledger: Ledger, from: Day) -> Bool {
  (withholds_on(acts, ledger, from) or motions.is_sent_back_on(acts, from)) and every day: Day {
    if withholds_on(acts, ledger, day) or motions.is_sent_back_on(acts, day) { day <= from }
  }
}

pub spec fn was_discussed(acts: [Act], from: Day, today: Day) -> Bool {
  any act in acts { act.what is :discussed and from <= act.day <= today }
}

// ## The code

// The day on which the topic came to be withheld as it is now, or none if it isn't.
fn withheld_since(objections: [Act], recalled_on: Day?) -> Day? {
  claim (result is none) == (objections.is_empty() and recalled_on is none)
  claim if result is some(since) {
    every act in objections { act.day <= since }
  }

  claim if recalled_on is some(day) { result is some(since) and day <= since }

  var days = objections.map(act => act.day)
  if recalled_on is some(day) { days.push(day) }
  days.max()
}

// The first day on which a topic that isn't withheld was late as it is now.
pub fn late_since(acts: [Act], recalls: Recalls, deadline: Day) -> Day {
  claim result > deadline
  claim if holdings.last_lost_pages_on(acts, recalls) is some(day) { day <= result }
  claim every act in acts {
    if changes_topic(acts, act) { act.day <= result }
  }

  claim result == deadline + 1
    or holdings.last_lost_pages_on(acts, recalls) == result
    or any act in acts { act.day == result and changes_topic(acts, act) }

  var days: List<Day> = [deadline + 1]
  if liftings.lifting_days(acts).max() is some(day) { days.push(day) }
  if latest_day(acts, act => scopes.gives_scope(act)) is some(day) { days.push(day) }
  if holdings.last_lost_pages_on(acts, recalls) is some(day) { days.push(day) }
  if reopenings.finished_or_reopened_on(acts) is some(day) { days.push(day) }
  days.max() else panic("it has the deadline")
}

// The first day on which a discussion counts. `objections` and `recalled_on` are what withholds the
// topic.
pub fn discuss_from(
  acts: [Act],
  objections: [Act],
  recalled_on: Day?,
  recalls: Recalls,
  deadline: Day,
) -> Day {
  since = withheld_since(objections, recalled_on) else late_since(acts, recalls, deadline)
  max(since, motions.last_sent_back(acts) else since)
}

pub fn last_discussion(acts: [Act], from: Day, today: Day) -> Day? {
  claim (result is not none) == was_discussed(acts, from, today)

  latest_day(acts, act => act.what is :discussed and from <= act.day <= today)
}
