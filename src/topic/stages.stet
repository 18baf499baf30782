// A topic's deadline, and how far it has come toward a motion.
import json { Json }
import ../calendar { Day }
import ../facts { Act }
import ./statuses { Status }

// How far a topic has come toward a motion, or through one. One that isn't owed is closed.
pub type Stage =
  | closed
  | not_yet_due
  | needs_discussion
  | ready
  | before_court
  | ordered
  | order_overdue

pub Stage is Json

pub fn Stage.is_with_court(self) -> Bool { self is :before_court | :ordered | :order_overdue }

pub fn deadline_from(acts: [Act], due: Day) -> Day {
  claim result >= due
  claim every act in acts {
    if act.what is :extended(until) { result >= until }
  }

  claim result == due or any act in acts { act.what == :extended(result) }

  var deadline = due
  for act in acts {
    if act.what is :extended(until) { deadline = max(deadline, until) }
  }

  deadline
}

// The deadline's own day is still in time, and so is the day to comply by.
pub fn stage_of(
  status: Status,
  motion: Int?,
  comply_by: Day?,
  deadline: Day,
  is_discussed: Bool,
  today: Day,
) -> Stage {
  if not status.is_owed() { return :closed }
  if motion is not none { return :before_court }
  if comply_by is some(day) {
    return if today <= day { :ordered } else { :order_overdue }
  }

  if today <= deadline { return :not_yet_due }
  if is_discussed { :ready } else { :needs_discussion }
}
