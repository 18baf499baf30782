// A topic's status, and the reason for it.
import json { Json }
import ../facts { Act }
import ./motions
import ./reopenings
import ./timeline { last_day }

pub type Status = satisfied | promised | withheld | unanswered | dropped | excused
pub Status is Json

pub fn Status.is_owed(self) -> Bool { self is :promised | :withheld | :unanswered }

pub table Reason   | status: Status {
  agreement        | :dropped
  objection        | :withheld
  pages_recalled   | :withheld
  motion_denied    | :excused
  none_exist       | :satisfied
  fully_produced   | :satisfied
  partly_produced  | :promised
  nothing_produced | :promised
  will_produce     | :promised
  no_response      | :unanswered
}

pub Reason is Json

pub fn reason_from(
  acts: [Act],
  objections: [Act],
  has_pages: Bool,
  has_contested_recall: Bool,
) -> Reason {
  spec is_dropped = any act in acts { act.what is :dropped }
  claim (result.status is :dropped) == is_dropped
  claim (result is :objection) == (not is_dropped and not objections.is_empty())
  claim if result is :none_exist {
    any act in acts { act.what is :none_exist and reopenings.is_final(acts, act) }
  }

  claim (result.status is :withheld)
    == (not is_dropped and (not objections.is_empty() or has_contested_recall))
  claim (result.status is :excused)
    == (result.status is not :dropped | :withheld and motions.is_denied(acts))
  claim if result.status is not :dropped | :withheld | :excused {
    (result.status is :satisfied) == any act in acts {
      reopenings.is_final(acts, act)
        and (act.what is :none_exist or (act.what is :completed and has_pages))
    }
  }

  claim if result.status is not :dropped | :withheld | :excused {
    (result.status is :unanswered)
      == (not has_pages and not any act in acts {
        (reopenings.finishes(act) and reopenings.is_final(acts, act)) or act.what is :promised(_)
      })
  }

  if acts.any(act => act.what is :dropped) { return :agreement }
  if not objections.is_empty() { return :objection }
  if has_contested_recall { return :pages_recalled }
  if motions.denied_on(acts) is not none { return :motion_denied }

  reopened_on = reopenings.last_day_that_can_reopen(acts)
  prove every act in acts {
    reopenings.is_final(acts, act) == reopenings.is_last_word(act.day, reopened_on)
  }

  if reopenings.is_last_word(last_day(acts, act => act.what is :none_exist), reopened_on) {
    return :none_exist
  }

  if reopenings.is_last_word(last_day(acts, act => act.what is :completed), reopened_on) {
    return if has_pages { :fully_produced } else { :nothing_produced }
  }

  if has_pages { return :partly_produced }
  if acts.any(act => act.what is :promised(_)) { :will_produce } else { :no_response }
}
