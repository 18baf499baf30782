// Compares the findings for a random docket with a plain model, which reads the docket one page at
// a time and shares no code with the rules.
import json
import ./bates { PageRange }
import ./docket { Entry }
import ./events {
  Acceptance, Answer, Citation, Delivery, Discussion, Event, Extension, Narrowing, Objection,
  Production, Recall, RequestName, Response, Withdrawal,
}
import ./facts { Facts }

// With so few of each, entries often meet.
type FewDays = Int where 0 <= it <= 5
type FewPages = Int where 0 <= it <= 3
type FewIds = Int where 0 <= it <= 5

table Target  | set: Str | request: Int | label: Str {
  first_a     | "P1"     | 1            | "a"
  first_b     | "P1"     | 1            | "b"
  first_whole | "P1"     | 1            | ""
  second_a    | "P1"     | 2            | "a"
  other_set   | "D1"     | 1            | ""
}

data Stamps { is_acme: Bool, from: FewPages, to: FewPages }

type Kind =
  | answer(Answer)
  | object(Bool)
  | withdraw(FewIds)
  | extend(FewDays)
  | narrow
  | drop
  | deliver(Stamps)
  | recall(Stamps)
  | accept(FewIds)
  | discuss

// Its entry's id is its position.
data Step { day: FewDays, target: Target, kind: Kind }

fn Stamps.range(self) -> PageRange {
  prefix = if @is_acme { "ACME" } else { "SMITH" }
  PageRange { prefix, first: min(@from, @to), last: max(@from, @to) }
}

fn Step.event(self) -> Event {
  (set, request, label) = (@target.set, @target.request, @target.label)
  var citation = Citation { set, request }
  if label != "" { citation.topics = some([Code(label)]) }
  about: List<Citation> = [citation]
  match @kind {
    :answer(answer) => :response(Response { about, answer })
    :object(is_withholding) => :objection(Objection { about, grounds: [:burden], is_withholding })
    :withdraw(id) => :withdrawal(Withdrawal { objection: id, about })
    :extend(until) => :extension(Extension {
      requests: [RequestName { set, request }],
      until: calendar.date_of(until),
    })
    :narrow => :narrowing(Narrowing { about, scope: "Less" })
    :drop => :narrowing(Narrowing { about, drops: true })
    :deliver(stamps) =>
      :production(Production { deliveries: [Delivery { pages: stamps.range(), about }] })
    :recall(stamps) => :recall(Recall { pages: [stamps.range()] })
    :accept(id) => :acceptance(Acceptance { recall: id })
    :discuss => :discussion(Discussion { about, participants: "Both sides" })
  }
}

// ## The model, for the topic P1, 1, a

fn Step.is_ours(self) -> Bool { @target is :first_a | :first_whole }

fn Stamps.has(self, is_acme: Bool, page: Int) -> Bool {
  @is_acme == is_acme and (@from <= page <= @to or @to <= page <= @from)
}

data Holdings { produced: Int = 0, recall_days: List<Int> = [], contested_days: List<Int> = [] }

fn holdings(steps: [Step]) -> Holdings {
  var held = Holdings {}
  for is_acme in [true, false] {
    for page in 0..4 {
      deliveries = steps.filter(step => step.kind is :deliver(stamps) and stamps.has(is_acme, page))
      if not deliveries.any(step => step.is_ours()) { continue }

      // Go through the days. Each day's deliveries come before its recalls.
      var recalled_on: Int? = none, is_contested = false
      for day in 0..6 {
        if deliveries.any(step => step.day == day) { recalled_on = none }
        for id, step in steps {
          if step.day == day and step.kind is :recall(stamps) and stamps.has(is_acme, page) {
            is_accepted = steps.any(other => other.kind is :accept(recall) and recall == id)
            is_contested = not is_accepted or (is_contested and recalled_on == day)
            recalled_on = day
          }
        }
      }

      if recalled_on is some(day) {
        held.recall_days.push(day)
        if is_contested { held.contested_days.push(day) }
      } else {
        held.produced += 1
      }
    }
  }

  held
}

data Standing { status: Status, stage: Stage, deadline: Int, discuss_from: Int, produced: Int }

fn model(steps: [Step], due: Int, today: Int) -> Standing {
  ours = steps.filter(step => step.is_ours())
  held = holdings(steps)

  var deadline = due, withheld_days = copy held.contested_days, lifted_days = List<Int>()
  for id, step in steps {
    if step.kind is :extend(until) and step.target is :first_a | :first_b | :first_whole {
      deadline = max(deadline, until)
    }

    if step.is_ours() and step.kind is :object(true) {
      withdrawals = ours.filter(other => other.kind is :withdraw(objection) and objection == id)
      if withdrawals.min_by(other => other.day) is some(earliest) {
        lifted_days.push(earliest.day)
      } else {
        withheld_days.push(step.day)
      }
    }
  }

  // Go through the days. Each day's promises come before its word that the work is finished.
  var has_none = false, is_complete = false, changed_on = 0
  for day in 0..6 {
    said = ours.filter(step => step.day == day).map(step => step.kind)
    was_finished = has_none or is_complete
    if said.has(:answer(:will_produce)) {
      has_none = false
      is_complete = false
    }

    if said.has(:answer(:none_exist)) { has_none = true }
    if said.has(:answer(:complete)) { is_complete = true }
    if (was_finished and not has_none and not is_complete)
        or held.recall_days.has(day)
        or lifted_days.has(day)
        or said.any(kind => kind is :answer(:none_exist | :complete) | :narrow) {
      changed_on = day
    }
  }

  status: Status = if ours.any(step => step.kind is :drop) {
    :dropped
  } else if not withheld_days.is_empty() {
    :withheld
  } else if has_none or (is_complete and held.produced > 0) {
    :satisfied
  } else if held.produced > 0 or ours.any(step => step.kind is :answer(_)) {
    :promised
  } else {
    :unanswered
  }

  is_discussed = ours.any(
    talk => talk.kind is :discuss
      and talk.day <= today
      and if status is :withheld {
        withheld_days.all(day => day <= talk.day)
      } else {
        talk.day > deadline and talk.day >= changed_on
      }
  )

  stage: Stage = if status is :dropped | :satisfied {
    :closed
  } else if today <= deadline {
    :not_yet_due
  } else if is_discussed {
    :ready
  } else {
    :needs_discussion
  }

  discuss_from = withheld_days.max() else max(deadline + 1, changed_on)
  Standing { status, stage, deadline, discuss_from, produced: held.produced }
}

fn finding_for(steps: [Step], due: Int, today: Int) -> Finding {
  entries = List.filled_by(steps.size, id => Entry {
    id,
    date: calendar.date_of(steps[id].day),
    event: json.AsText(steps[id].event()),
  })

  known = Facts.of(entries)
  topic = TopicName { set: "P1", request: 1, label: "a" }
  assess(topic, known.about("P1", 1), known.ledger, due, today)
}

fn expect_agreement(steps: [Step], due: Int, today: Int) {
  found = finding_for(steps, due, today)
  expect model(steps, due, today) == Standing {
    status: found.reason.status,
    stage: found.stage,
    deadline: found.deadline,
    discuss_from: found.discuss_from,
    produced: found.produced.sum(span => span.size()),
  }
}

// Each prefix is checked too, since a long docket nearly always ends up with the topic dropped.
test "findings agree with a plain model" (steps: [Step; 12], due: FewDays, today: FewDays) {
  for size in 0..=steps.size { expect_agreement(steps[..size], due, today) }
}

// Random dockets seldom discuss a topic just as it changes, so this tries every order of that.
test "findings agree with the model, whenever the discussion was" {
  page = Stamps { is_acme: true, from: 0, to: 0 }
  kinds: List<Kind> = [
    :answer(:will_produce),
    :answer(:complete),
    :answer(:none_exist),
    :object(true),
    :withdraw(1),
    :extend(2),
    :narrow,
    :deliver(page),
    :recall(page),
    :accept(1),
  ]

  delivery = Step { day: 0, target: :first_a, kind: :deliver(page) }
  for first in kinds {
    for second in kinds {
      for days in 0..27 {
        expect_agreement(
          [
            delivery,
            Step { day: 1 + days % 3, target: :first_a, kind: first },
            Step { day: 1 + days / 3 % 3, target: :first_whole, kind: second },
            Step { day: 1 + days / 9, target: :first_a, kind: :discuss },
          ],
          due: 1,
          today: 5,
        )
      }
    }
  }
}

// Random dockets seldom withdraw one objection twice, or each of two, so this tries all such ways.
test "findings agree with the model, however two objections are withdrawn" {
  targets: List<Target> = [:first_a, :first_b, :first_whole]
  var objections = List<Step>(), withdrawals = List<Step>()
  for target in targets {
    objections.push(Step { day: 0, target, kind: :object(true) })
    objections.push(Step { day: 0, target, kind: :object(false) })
    for id in 0..2 {
      withdrawals.push(Step { day: 2, target, kind: :withdraw(id) })
      withdrawals.push(Step { day: 4, target, kind: :withdraw(id) })
    }
  }

  talk = Step { day: 3, target: :first_whole, kind: :discuss }
  for first in objections {
    for second in objections {
      for third in withdrawals {
        for fourth in withdrawals {
          expect_agreement([first, second, third, fourth, talk], due: 0, today: 5)
        }
      }
    }
  }
}

// This compares whole findings, and needs no model.
test "a withdrawal changes nothing about a topic that its objection wasn't withholding" (
  steps: [Step; 8],
  day: FewDays,
  target: Target,
  due: FewDays,
  today: FewDays,
) {
  before = finding_for(steps, due, today)
  for id in 0..6 {
    was_withholding = steps[id].kind is :object(true)
      and steps[id].is_ours()
      and not steps.any(step => step.is_ours() and step.kind == :withdraw(id) and step.day <= day)
    if was_withholding { continue }
    withdrawal = Step { day, target, kind: :withdraw(id) }
    expect finding_for(steps[..] + [withdrawal], due, today) == before
  }
}
