// Which discussions count toward a motion.
import ../calendar { Day }
import ../facts { Act }
import ../recalls { Recalls }
import ./holdings
import ./liftings
import ./motions
import ./reopenings
import ./scopes
import ./timeline { last_day }

pub spec fn changes_topic(acts: [Act], act: Act) -> Bool {
  liftings.lifts(acts, act)
    or reopenings.is_current_reopening(acts, act)
    or reopenings.finishes_anew(acts, act)
    or scopes.narrows(act)
}

// The day on which the topic came to be withheld as it is now, or none if it isn't.
fn withheld_since(objections: [Act], recalled_on: Day?) -> Day? {
  claim (result is none) == (objections.is_empty() and recalled_on is none)
  claim if result is some(since) {
    every act in objections { act.day <= since }
  }

  claim if recalled_on is some(day) { result is some(since) and day <= since }

  var days = objections.map(act => act.day)
  if recalled_on is some(day) { days.push(day) }
  days.max()
}

// The first day on which a topic that isn't withheld was late as it is now.
pub fn late_since(acts: [Act], recalls: Recalls, deadline: Day) -> Day {
  claim result > deadline
  claim if holdings.last_lost_pages_on(acts, recalls) is some(day) { day <= result }
  claim every act in acts {
    if changes_topic(acts, act) { act.day <= result }
  }

  claim result == deadline + 1
    or holdings.last_lost_pages_on(acts, recalls) == result
    or any act in acts { act.day == result and changes_topic(acts, act) }

  var days: List<Day> = [deadline + 1]
  if liftings.lifting_days(acts).max() is some(day) { days.push(day) }
  if last_day(acts, act => scopes.gives_scope(act)) is some(day) { days.push(day) }
  if holdings.last_lost_pages_on(acts, recalls) is some(day) { days.push(day) }
  if reopenings.finished_or_reopened_on(acts) is some(day) { days.push(day) }
  days.max() else panic("it has the deadline")
}

// The first day on which a discussion counts. `objections` and `recalled_on` are what withholds the
// topic.
pub fn discuss_from(
  acts: [Act],
  objections: [Act],
  recalled_on: Day?,
  recalls: Recalls,
  deadline: Day,
) -> Day {
  since = withheld_since(objections, recalled_on) else late_since(acts, recalls, deadline)
  max(since, motions.last_sent_back(acts) else since)
}

pub fn last_discussion(acts: [Act], from: Day, today: Day) -> Day? {
  claim (result is not none)
    == any act in acts { act.what is :discussed and from <= act.day <= today }

  last_day(acts, act => act.what is :discussed and from <= act.day <= today)
}
