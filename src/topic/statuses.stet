// A topic's status, and the reason for it.
import json { Json }
import ../facts { Act }
import ./motions
import ./reopenings
import ./timeline { latest_day }

pub type Status = satisfied | promised | withheld | unanswered | dropped | excused
pub Status is Json

pub fn Status.is_owed(self) -> Bool { self is :promised | :withheld | :unanswered }

pub table Reason   | status: Status {
  agreement        | :dropped
  objection        | :withheld
  pages_recalled   | :withheld
  motion_denied    | :excused
  none_exist       | :satisfied
  fully_produced   | :satisfied
  partly_produced  | :promised
  nothing_produced | :promised
  will_produce     | :promised
  no_response      | :unanswered
}

pub Reason is Json

// Whether the topic may have this reason. Each status is only for a topic that none above it fits.
pub spec fn is_reason(
  acts: [Act],
  has_objection: Bool,
  has_pages: Bool,
  has_contested_recall: Bool,
  reason: Reason,
) -> Bool {
  if any act in acts { act.what is :dropped } { return reason.status is :dropped }
  if has_objection { return reason is :objection }
  if has_contested_recall { return reason is :pages_recalled }
  if motions.is_denied(acts) { return reason.status is :excused }

  is_satisfied = any act in acts {
    reopenings.is_final(acts, act)
      and (act.what is :none_exist or (act.what is :completed and has_pages))
  }

  if is_satisfied {
    return reason is :fully_produced
      or (reason is :none_exist
        and any act in acts { act.what is :none_exist and reopenings.is_final(acts, act) })
  }

  is_answered = has_pages or any act in acts {
    (reopenings.finishes(act) and reopenings.is_final(acts, act)) or act.what is :promised(_)
  }

  if is_answered { reason.status is :promised } else { reason.status is :unanswered }
}

pub fn reason_from(
  acts: [Act],
  has_objection: Bool,
  has_pages: Bool,
  has_contested_recall: Bool,
) -> Reason {
  claim is_reason(acts, has_objection, has_pages, has_contested_recall, result)

  if acts.any(act => act.what is :dropped) { return :agreement }
  if has_objection { return :objection }
  if has_contested_recall { return :pages_recalled }
  if motions.denied_on(acts) is not none { return :motion_denied }

  reopened_on = reopenings.last_day_that_can_reopen(acts)
  prove every act in acts {
    reopenings.is_final(acts, act) == reopenings.is_last_word(act.day, reopened_on)
  }

  if reopenings.is_last_word(latest_day(acts, act => act.what is :none_exist), reopened_on) {
    return :none_exist
  }

  if reopenings.is_last_word(latest_day(acts, act => act.what is :completed), reopened_on) {
    return if has_pages { :fully_produced } else { :nothing_produced }
  }

  if has_pages { return :partly_produced }
  if acts.any(act => act.what is :promised(_)) { :will_produce } else { :no_response }
}
