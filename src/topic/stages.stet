// A topic's deadline, and how far it has come toward a motion.
import json { Json }
import ../calendar { Day }
import ../facts { Act }
import ./statuses { Status }

// How far a topic has come toward a motion, or through one. One that isn't owed is closed.
pub type Stage =
  | closed
  | not_yet_due
  | needs_discussion
  | ready
  | before_court
  | ordered
  | order_overdue

pub Stage is Json

pub fn Stage.is_with_court(self) -> Bool { self is :before_court | :ordered | :order_overdue }

// It's the latest of the set's own due day and the extensions.
pub spec fn is_deadline(acts: [Act], due: Day, deadline: Day) -> Bool {
  deadline >= due
    and (deadline == due or any act in acts { act.what == :extended(deadline) })
    and every act in acts {
      if act.what is :extended(until) { deadline >= until }
    }
}

pub fn deadline_from(acts: [Act], due: Day) -> Day {
  claim is_deadline(acts, due, result)

  var deadline = due
  for act in acts {
    if act.what is :extended(until) { deadline = max(deadline, until) }
  }

  deadline
}

// Whether the topic is at this stage. Just one fits, so no motion is premature, and none is kept
// waiting once there has been a discussion that counts.
pub spec fn is_stage(
  is_owed: Bool,
  motion: Int?,
  comply_by: Day?,
  deadline: Day,
  is_discussed: Bool,
  today: Day,
  stage: Stage,
) -> Bool {
  is_with_court = motion is not none or comply_by is not none
  match stage {
    :closed => not is_owed
    :before_court => is_owed and motion is not none
    :ordered => is_owed and motion is none and comply_by is some(by) and today <= by
    :order_overdue => is_owed and motion is none and comply_by is some(by) and today > by
    :not_yet_due => is_owed and not is_with_court and today <= deadline
    :needs_discussion => is_owed and not is_with_court and today > deadline and not is_discussed
    :ready => is_owed and not is_with_court and today > deadline and is_discussed
  }
}

// The deadline's own day is still in time, and so is the day to comply by.
pub fn stage_of(
  status: Status,
  motion: Int?,
  comply_by: Day?,
  deadline: Day,
  is_discussed: Bool,
  today: Day,
) -> Stage {
  if not status.is_owed() { return :closed }
  if motion is not none { return :before_court }
  if comply_by is some(day) {
    return if today <= day { :ordered } else { :order_overdue }
  }

  if today <= deadline { return :not_yet_due }
  if is_discussed { :ready } else { :needs_discussion }
}
