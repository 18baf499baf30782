// Compares what the reports say of random dockets with the plain model in model.tests.
import ./model {
  FewDays, Installment, Kind, Stamps, Standing, Step, Subject, Target, Targets, Verdict,
}

fn history_of(steps: [Step], today: Int) -> History {
  entries = List.filled_by(steps.size, id => Entry {
    id,
    date: model.date_of(steps[id].day),
    event: json.AsText(steps[id].event(id)),
  })

  History.of(entries, model.date_of(today))
}

fn topic_of(subject: Subject) -> Topic {
  Topic { label: subject.label, wording: "On {subject.label}" }
}

fn History.finding_for(self, subject: Subject, due: Int) -> Finding {
  topics: requests.Topics = [topic_of(subject)]
  request = Request {
    set_code: subject.set,
    number: subject.request,
    wording: "All",
    topics: json.AsText(topics),
  }

  @assess(request, topic_of(subject), model.date_of(due).day_number())
}

fn expect_agreement(steps: [Step], due: Int, today: Int, subjects: [Subject] = [:first_a]) {
  history = history_of(steps, today)
  for subject in subjects {
    view = history.topic_view(topic_of(subject), history.finding_for(subject, due))

    // It's read strictly, so a field that's added to the view has to be added to the model.
    expect json.decode_strict<Standing>(json.encode(view))
      == model.standing(steps, subject, due, today)
  }
}

// Each prefix is checked too, since a long docket nearly always ends up with the topic dropped.
test "findings agree with a plain model" (steps: [Step; 12], due: FewDays, today: FewDays) {
  for size in 0..=steps.size { expect_agreement(steps[..size], due, today, Subject.all) }
}

// Random dockets seldom discuss a topic just as it changes, so this tries every order of that.
test "findings agree with the model, whenever the discussion was" {
  page = Stamps { is_acme: true, from: 0, to: 0 }
  kinds: List<Kind> = [
    :answer(:will_produce),
    :answer(:complete),
    :answer(:none_exist),
    :promise_by(4),
    :promise_by(5),
    :object(true),
    :withdraw(1),
    :extend(2),
    :narrow,
    :settle,
    :deliver(Installment { pages: page }),
    :deliver(Installment { pages: page, completes: [:first_b, :first_a] }),
    :deliver(Installment { pages: page, completes: [:first_b] }),
    :recall([page]),
    :accept(1),
  ]

  delivery = Step { day: 0, about: [:first_a], kind: :deliver(Installment { pages: page }) }
  for first in kinds {
    for second in kinds {
      for days in 0..27 {
        expect_agreement(
          [
            delivery,
            Step { day: 1 + days % 3, about: [:first_a], kind: first },
            Step { day: 1 + days / 3 % 3, about: [:first_whole], kind: second },
            Step { day: 1 + days / 9, about: [:first_a], kind: :discuss },
          ],
          due: 1,
          today: 5,
        )
      }
    }
  }
}

// They seldom finish and reopen a topic several times either. This tries each run of up to five
// such steps, each on the day of the one before it or the next.
test "findings agree with the model, however a topic is finished and reopened" {
  set_time_limit(120s)
  expect_agreement_after([], day: 1, more: 5)
}

fn expect_agreement_after(steps: [Step], day: FewDays, more: Int) {
  // Each withdrawal lifts an objection of its own.
  lifted = steps.count(step => step.kind is :withdraw(_))
  objections = List.filled(lifted, Step { day: 0, about: [:first_a], kind: :object(true) })
  expect_agreement(objections + steps, due: 0, today: 5)
  if more == 0 { return }

  kinds: List<Kind> = [
    :answer(:will_produce),
    :answer(:complete),
    :answer(:none_exist),
    :deliver(Installment { pages: Stamps { is_acme: true, from: 0, to: 0 } }),
    :withdraw(lifted),
  ]

  last_day = if steps.is_empty() { day } else { day + 1 }
  for kind in kinds {
    for next in day..=last_day {
      expect_agreement_after(steps + [Step { day: next, about: [:first_a], kind }], next, more - 1)
    }
  }
}

// Random dockets seldom withdraw one objection twice, or each of two, so this tries all such ways.
test "findings agree with the model, however two objections are withdrawn" {
  targets: List<Target> = [:first_a, :first_b, :first_whole]
  var objections = List<Step>(), withdrawals = List<Step>()
  for target in targets {
    objections.push(Step { day: 0, about: [target], kind: :object(true) })
    objections.push(Step { day: 0, about: [target], kind: :object(false) })
    for id in 0..2 {
      withdrawals.push(Step { day: 2, about: [target], kind: :withdraw(id) })
      withdrawals.push(Step { day: 4, about: [target], kind: :withdraw(id) })
    }
  }

  talk = Step { day: 3, about: [:first_whole], kind: :discuss }
  answer = Step { ..talk, kind: :answer(:none_exist) }
  for first in objections {
    for second in objections {
      for third in withdrawals {
        for fourth in withdrawals {
          expect_agreement([first, second, third, fourth, talk], due: 0, today: 5)
          expect_agreement([first, second, third, fourth, answer], due: 0, today: 5)
        }
      }
    }
  }
}

// Nor do they often accept one of two recalls of a page.
test "findings agree with the model, however two recalls are accepted" {
  both = Stamps { is_acme: true, from: 0, to: 1 }
  delivery = Kind.deliver(Installment { pages: both })
  for second in [both, Stamps { ..both, from: 1 }] {
    for accepted in [(0, 0), (1, 1), (2, 2), (1, 2)] {
      for days in 0..81 {
        expect_agreement(
          [
            Step { day: days % 3, about: [:first_a], kind: delivery },
            Step { day: 1 + days / 3 % 3, about: [:first_a], kind: :recall([both]) },
            Step { day: 1 + days / 9 % 3, about: [:first_a], kind: :recall([second]) },
            Step { day: 1 + days / 27, about: [:first_a], kind: :discuss },
            Step { day: 4, about: [:first_a], kind: :accept(accepted.0) },
            Step { day: 4, about: [:first_a], kind: :accept(accepted.1) },
          ],
          due: 0,
          today: 5,
        )
      }
    }
  }
}

// Or deliver a recalled page again, for the same topic or another, around a discussion.
test "findings agree with the model, whenever recalled pages come back" {
  first = Stamps { is_acme: true, from: 0, to: 1 }
  second = Stamps { ..first, from: 1, to: 2 }
  for recalled in [Stamps { ..first, from: 1 }, Stamps { ..second, from: 2 }, first] {
    for again in [Target.first_a, :first_b] {
      for days in 0..256 {
        expect_agreement(
          [
            Step {
              day: 1 + days % 4,
              about: [:first_a],
              kind: :deliver(Installment { pages: first }),
            },
            Step { day: 1 + days / 4 % 4, about: [:first_a], kind: :recall([recalled]) },
            Step {
              day: 1 + days / 16 % 4,
              about: [again],
              kind: :deliver(Installment { pages: second }),
            },
            Step { day: 1 + days / 64, about: [:first_whole], kind: :discuss },
          ],
          due: 0,
          today: 5,
          [:first_a, :first_b],
        )
      }
    }
  }
}

// Random dockets seldom rule on a motion, so these begin with two, and half of their steps do.
type Which = Int where 0 <= it <= 1
data Hearing { day: FewDays, about: Targets, motion: Which, verdict: Verdict, then: Step }

fn litigated(moved: [Targets; 2], hearings: [Hearing]) -> List<Step> {
  var steps = moved.map(about => Step { day: 0, about, kind: :move })
  for Hearing { day, about, motion, verdict, then } in hearings {
    steps.extend([Step { day, about, kind: :rule(motion, verdict) }, then])
  }

  steps
}

test "findings agree with the model, however two motions are ruled on" (
  moved: [Targets; 2],
  hearings: [Hearing; 6],
  due: FewDays,
  today: FewDays,
) {
  steps = litigated(moved, hearings)
  for size in 3..=steps.size { expect_agreement(steps[..size], due, today, Subject.all) }
}

// Rulings seldom fall among one topic's objections, answers and recalls. This tries each run of up
// to four such steps, each on the day of the one before it or the next.
test "findings agree with the model, whatever comes before and after a ruling" {
  set_time_limit(120s)
  page = Stamps { is_acme: true, from: 0, to: 0 }
  opening: List<Kind> = [:move, :move, :object(true), :deliver(Installment { pages: page })]
  kinds: List<Kind> = [
    :rule(0, :grant(0, false)),
    :rule(1, :grant(5, true)),
    :rule(0, :deny),
    :rule(1, :send_back),
    :object(true),
    :withdraw(2),
    :answer(:complete),
    :recall([page]),
    :discuss,
  ]

  expect_agreement_on_runs(opening.map(kind => Step { day: 0, about: [:first_a], kind }), kinds, 4)
}

// This does the same for settlements, among all else that lifts an objection.
test "findings agree with the model, whatever comes before and after a settlement" {
  set_time_limit(120s)
  page = Stamps { is_acme: true, from: 0, to: 0 }
  opening: List<Kind> = [:move, :object(true), :deliver(Installment { pages: page })]
  kinds: List<Kind> = [
    :settle,
    :object(true),
    :object(false),
    :withdraw(1),
    :rule(0, :grant(0, false)),
    :rule(0, :deny),
    :answer(:complete),
    :discuss,
  ]

  expect_agreement_on_runs(opening.map(kind => Step { day: 0, about: [:first_a], kind }), kinds, 4)
}

// And this for a dated promise, among all that finishes, reopens or closes a topic.
test "findings agree with the model, whatever comes after a promise" {
  set_time_limit(120s)
  opening: List<Kind> = [:move, :object(true), :promise_by(5), :answer(:none_exist)]
  kinds: List<Kind> = [
    :promise_by(4),
    :answer(:will_produce),
    :answer(:complete),
    :deliver(Installment { pages: Stamps { is_acme: true, from: 0, to: 0 } }),
    :withdraw(1),
    :settle,
    :rule(0, :grant(0, false)),
    :rule(0, :deny),
    :drop,
  ]

  expect_agreement_on_runs(opening.map(kind => Step { day: 0, about: [:first_a], kind }), kinds, 4)
}

// And this for all that gives a scope.
test "findings agree with the model, however a topic is given several scopes" {
  expect_agreement_on_runs([Step { day: 0, about: [:first_a], kind: :move }], scopings(), 3)
}

fn scopings() -> List<Kind> {
  [
    :narrow,
    :settle,
    :rule(0, :grant(0, true)),
    :rule(0, :grant(1, true)),
    :rule(0, :grant(2, false)),
    :rule(0, :deny),
  ]
}

fn expect_agreement_on_runs(steps: [Step], kinds: [Kind], more: Int) {
  expect_agreement(steps, due: 0, today: 5)
  if more == 0 { return }
  last_day = steps[steps.size - 1].day
  for kind in kinds {
    for day in max(last_day, 1)..=last_day + 1 {
      expect_agreement_on_runs(steps + [Step { day, about: [:first_a], kind }], kinds, more - 1)
    }
  }
}

// The rest compare whole findings, or look at the steps alone, and need no model.
test "the order of entry changes nothing about a topic" (
  moved: [Targets; 2],
  hearings: [Hearing; 6],
  due: FewDays,
  today: FewDays,
) {
  steps = litigated(moved, hearings)
  for size in 3..=steps.size { expect_same_in_reverse(steps[..size], due, today) }
}

test "the order of one day's scopes changes nothing, unless they tie" {
  kinds: List<Kind> = [:move, each(scopings()), each(scopings()), each(scopings())]
  expect_same_in_reverse(kinds.map(kind => Step { day: 1, about: [:first_a], kind }), 0, 5)
}

// Only three things may go by the order of entry, so this hides them: the order of `grounds`, which
// motion is shown, and which of two scopes that tie.
fn expect_same_in_reverse(steps: [Step], due: Int, today: Int) {
  views = [1, -1].map(sign => {
    entries = List.filled_by(steps.size, at => {
      var event = steps[at].event(at)
      match edit event {
        :withdrawal(withdrawal) => withdrawal.objection *= sign
        :acceptance(acceptance) => acceptance.recall *= sign
        :narrowing(narrowing) => if not narrowing.drops {
          narrowing.scope = "Agreed on {steps[at].day}"
        }
        :ruling(ruling) => {
          ruling.motion *= sign
          if ruling.scope is not none and ruling.comply_by is some(by) {
            ruling.scope = "Ordered on {steps[at].day}, by {by}"
          }
        }
        else => {}
      }

      Entry { id: at * sign, date: model.date_of(steps[at].day), event: json.AsText(event) }
    })

    history = History.of(entries.sorted_by(entry => entry.id), model.date_of(today))
    Subject.all.map(subject => {
      var view = history.topic_view(topic_of(subject), history.finding_for(subject, due))
      view.grounds.sort_by(ground => Int(ground))
      TopicView { ..view, motion: view.motion.map(_ => 0) }
    })
  })

  expect views[0] == views[1]
}

test "a motion or a ruling changes nothing about a topic that it doesn't cover" (
  moved: [Targets; 2],
  hearings: [Hearing; 4],
  next: Hearing,
  due: FewDays,
  today: FewDays,
) {
  steps = litigated(moved, hearings)
  Hearing { day, about, motion, verdict, .. } = next
  before = history_of(steps, today)
  with_motion = history_of(steps + [Step { day, about, kind: :move }], today)
  with_ruling = history_of(steps + [Step { day, about, kind: :rule(motion, verdict) }], today)
  for subject in Subject.all {
    found = before.finding_for(subject, due)
    if not subject.is_in(about) { expect with_motion.finding_for(subject, due) == found }
    if not (subject.is_in(about) and subject.is_in(moved[motion])) {
      expect with_ruling.finding_for(subject, due) == found
    }
  }
}

test "a withdrawal changes nothing about a topic that its objection wasn't withholding" (
  steps: [Step; 8],
  day: FewDays,
  about: Targets,
  due: FewDays,
  today: FewDays,
) {
  before = history_of(steps, today).finding_for(:first_a, due)
  drops = steps.filter(step => Subject.first_a.is_in(step.about) and step.kind is :drop)
  for id in 0..6 {
    was_withholding = steps[id].kind is :object(true)
      and Subject.first_a.is_in(steps[id].about)
      and not drops.any(step => step.day <= day)
      and not steps.any(
        step => Subject.first_a.is_in(step.about) and step.kind == :withdraw(id) and step.day <= day
      )
      and not steps.any(
        step => Subject.first_a.is_in(step.about)
          and step.kind is :settle
          and steps[id].day <= step.day <= day
      )
    if was_withholding and drops.is_empty() { continue }
    withdrawal = Step { day, about, kind: :withdraw(id) }
    var after = history_of(steps[..] + [withdrawal], today).finding_for(:first_a, due)

    // One from before the topic was dropped may have ended its promised date, but nothing else.
    if was_withholding { after.promised_by = before.promised_by }
    expect after == before
  }
}

test "a settlement is a narrowing, and a withdrawal of each objection made by then" (
  objected: [(FewDays, Targets); 2],
  others: [Step; 4],
  day: FewDays,
  about: Targets,
  due: FewDays,
  today: FewDays,
) {
  steps = objected[..].map(((on, cited)) => Step { day: on, about: cited, kind: :object(true) })
    + others[..]
  var by_hand = steps + [Step { day, about, kind: :narrow }]
  for id in 0..6 {
    if steps[id].kind is :object(_) and steps[id].day <= day {
      by_hand.push(Step { day, about, kind: :withdraw(id) })
    }
  }

  settled = history_of(steps + [Step { day, about, kind: :settle }], today)
  withdrawn = history_of(by_hand, today)
  for subject in Subject.all {
    topic = topic_of(subject)
    expect settled.topic_view(topic, settled.finding_for(subject, due))
      == withdrawn.topic_view(topic, withdrawn.finding_for(subject, due))
  }
}

// A second grant lifts nothing, but it ends the denial that hid what had been lifted meanwhile.
test "an objection that's withdrawn or settled under a denial still reopens its topic" {
  kinds: List<(FewDays, Kind)> = [
    (0, :move),
    (0, :rule(0, :grant(0, false))),
    (1, :object(true)),
    (2, :answer(:none_exist)),
    (3, :rule(0, :deny)),
    (4, each(Kind.withdraw(2), Kind.settle)),
    (5, :rule(0, :grant(0, false))),
  ]

  steps = kinds.map(((day, kind)) => Step { day, about: [:first_a], kind })
  expect history_of(steps[..6], 5).finding_for(:first_a, 0).reason is :motion_denied
  expect history_of(steps, 5).finding_for(:first_a, 0).reason is :no_response
}
