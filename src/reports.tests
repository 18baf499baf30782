// Tries the reports on small dockets, with no server. Most of these compare them with the plain
// model in model.tests, and the rest compare two dockets that should give the same answer.
import ./calendar { Rules }
import ./large_dockets { Part }
import ./model {
  FewDays, Installment, Kind, Stamps, Standing, Step, Subject, Target, Targets, Verdict,
}

// Each entry's id is its step's position.
fn entries_of(steps: [Step]) -> List<Entry> {
  List.filled_by(steps.size, id => Entry {
    id,
    date: model.date_of(steps[id].day),
    event: json.AsText(steps[id].event(id)),
  })
}

fn history_of(steps: [Step], today: Int) -> History {
  History.of(entries_of(steps), model.date_of(today))
}

fn topic_of(subject: Subject) -> Topic {
  Topic { label: subject.label, wording: "On {subject.label}" }
}

fn History.finding_for(self, subject: Subject, due: Int) -> Finding {
  topics: requests.Topics = [topic_of(subject)]
  request = Request {
    set_code: subject.set,
    number: subject.request,
    wording: "All",
    topics: json.AsText(topics),
  }

  @assess(request, topic_of(subject), model.date_of(due).day_number())
}

fn History.view_of(self, subject: Subject, due: Int) -> TopicView {
  @topic_view(topic_of(subject), @finding_for(subject, due))
}

// ## Against the model

fn expect_agreement(steps: [Step], due: Int, today: Int, subjects: [Subject] = [:first_a]) {
  history = history_of(steps, today)
  for subject in subjects {
    // It's read strictly, so a field that's added to the view has to be added to the model.
    expect json.decode_strict<Standing>(json.encode(history.view_of(subject, due)))
      == model.standing(steps, subject, due, today)
  }
}

// Each prefix is checked too, since a long docket nearly always ends up with the topic dropped.
test "findings agree with a plain model" (steps: [Step; 12], due: FewDays, today: FewDays) {
  for size in 0..=steps.size { expect_agreement(steps[..size], due, today, Subject.all) }
}

// Random dockets seldom discuss a topic just as it changes, so this tries every order of that.
test "findings agree with the model, whenever the discussion was" {
  page = Stamps { is_acme: true, from: 0, to: 0 }
  kinds: List<Kind> = [
    :answer(:will_produce),
    :answer(:complete),
    :answer(:none_exist),
    :promise_by(4),
    :promise_by(5),
    :object(true),
    :withdraw(1),
    :extend(2),
    :narrow,
    :settle,
    :deliver(Installment { pages: page }),
    :deliver(Installment { pages: page, completes: [:first_b, :first_a] }),
    :deliver(Installment { pages: page, completes: [:first_b] }),
    :recall([page]),
    :accept(1),
  ]

  delivery = Step { day: 0, about: [:first_a], kind: :deliver(Installment { pages: page }) }
  for first in kinds {
    for second in kinds {
      for days in 0..27 {
        expect_agreement(
          [
            delivery,
            Step { day: 1 + days % 3, about: [:first_a], kind: first },
            Step { day: 1 + days / 3 % 3, about: [:first_whole], kind: second },
            Step { day: 1 + days / 9, about: [:first_a], kind: :discuss },
          ],
          due: 1,
          today: 5,
        )
      }
    }
  }
}

// Random dockets seldom withdraw one objection twice, or each of two, so this tries all such ways.
test "findings agree with the model, however two objections are withdrawn" {
  targets: List<Target> = [:first_a, :first_b, :first_whole]
  var objections = List<Step>(), withdrawals = List<Step>()
  for target in targets {
    objections.push(Step { day: 0, about: [target], kind: :object(true) })
    objections.push(Step { day: 0, about: [target], kind: :object(false) })
    for id in 0..2 {
      withdrawals.push(Step { day: 2, about: [target], kind: :withdraw(id) })
      withdrawals.push(Step { day: 4, about: [target], kind: :withdraw(id) })
    }
  }

  talk = Step { day: 3, about: [:first_whole], kind: :discuss }
  answer = Step { ..talk, kind: :answer(:none_exist) }
  for first in objections {
    for second in objections {
      for third in withdrawals {
        for fourth in withdrawals {
          expect_agreement([first, second, third, fourth, talk], due: 0, today: 5)
          expect_agreement([first, second, third, fourth, answer], due: 0, today: 5)
        }
      }
    }
  }
}

// Random dockets seldom accept one of two recalls of a page.
test "findings agree with the model, however two recalls are accepted" {
  both = Stamps { is_acme: true, from: 0, to: 1 }
  delivery = Kind.deliver(Installment { pages: both })
  for second in [both, Stamps { ..both, from: 1 }] {
    for accepted in [(0, 0), (1, 1), (2, 2), (1, 2)] {
      for days in 0..81 {
        expect_agreement(
          [
            Step { day: days % 3, about: [:first_a], kind: delivery },
            Step { day: 1 + days / 3 % 3, about: [:first_a], kind: :recall([both]) },
            Step { day: 1 + days / 9 % 3, about: [:first_a], kind: :recall([second]) },
            Step { day: 1 + days / 27, about: [:first_a], kind: :discuss },
            Step { day: 4, about: [:first_a], kind: :accept(accepted.0) },
            Step { day: 4, about: [:first_a], kind: :accept(accepted.1) },
          ],
          due: 0,
          today: 5,
        )
      }
    }
  }
}

// Random dockets seldom deliver a recalled page again, for the same topic or another, around a
// discussion.
test "findings agree with the model, whenever recalled pages come back" {
  first = Stamps { is_acme: true, from: 0, to: 1 }
  second = Stamps { ..first, from: 1, to: 2 }
  for recalled in [Stamps { ..first, from: 1 }, Stamps { ..second, from: 2 }, first] {
    for again in [Target.first_a, :first_b] {
      for days in 0..256 {
        expect_agreement(
          [
            Step {
              day: 1 + days % 4,
              about: [:first_a],
              kind: :deliver(Installment { pages: first }),
            },
            Step { day: 1 + days / 4 % 4, about: [:first_a], kind: :recall([recalled]) },
            Step {
              day: 1 + days / 16 % 4,
              about: [again],
              kind: :deliver(Installment { pages: second }),
            },
            Step { day: 1 + days / 64, about: [:first_whole], kind: :discuss },
          ],
          due: 0,
          today: 5,
          [:first_a, :first_b],
        )
      }
    }
  }
}

// Random dockets seldom rule on a motion, so these begin with two, and half of their steps do.
type Which = Int where 0 <= it <= 1
data Hearing { day: FewDays, about: Targets, motion: Which, verdict: Verdict, then: Step }

fn litigated(moved: [Targets; 2], hearings: [Hearing]) -> List<Step> {
  var steps = moved.map(about => Step { day: 0, about, kind: :move })
  for Hearing { day, about, motion, verdict, then } in hearings {
    steps.extend([Step { day, about, kind: :rule(motion, verdict) }, then])
  }

  steps
}

test "findings agree with the model, however two motions are ruled on" (
  moved: [Targets; 2],
  hearings: [Hearing; 6],
  due: FewDays,
  today: FewDays,
) {
  steps = litigated(moved, hearings)
  for size in 3..=steps.size { expect_agreement(steps[..size], due, today, Subject.all) }
}

// ## Every short run of steps

// Returns each run of up to `max_size` steps about topic a. The first step is on day 1, and each
// other is on the day of the one before it or the next.
fn runs_of(kinds: [Kind], max_size: Int) -> List<List<Step>> {
  var runs: List<List<Step>> = [[]]
  if max_size == 0 { return runs }
  for run in runs_of(kinds, max_size - 1) {
    last_day = run.last()?.day else 0
    for kind in kinds {
      for day in max(last_day, 1)..=last_day + 1 {
        runs.push(run + [Step { day, about: [:first_a], kind }])
      }
    }
  }

  runs
}

test "runs_of leaves out no run" {
  // The first step has two kinds, and each other has two kinds and two days.
  runs = runs_of([:drop, :move], max_size: 3)
  expect runs.size == 1 + 2 + 2 * 4 + 2 * 4 * 4
  expect runs.all(run => runs.count(other => other == run) == 1)
}

// The steps of `opening` come before each run, on day 0.
fn expect_agreement_on_runs(opening: [Kind], kinds: [Kind], max_size: Int) {
  steps = opening.map(kind => Step { day: 0, about: [:first_a], kind })
  for run in runs_of(kinds, max_size) { expect_agreement(steps + run, due: 0, today: 5) }
}

// Random dockets seldom put a ruling among one topic's objections, answers and recalls.
test "findings agree with the model, whatever comes before and after a ruling" {
  set_time_limit(120s)
  page = Stamps { is_acme: true, from: 0, to: 0 }
  opening: List<Kind> = [:move, :move, :object(true), :deliver(Installment { pages: page })]
  kinds: List<Kind> = [
    :rule(0, :grant(0, false)),
    :rule(1, :grant(5, true)),
    :rule(0, :deny),
    :rule(1, :send_back),
    :object(true),
    :withdraw(2),
    :answer(:complete),
    :recall([page]),
    :discuss,
  ]

  expect_agreement_on_runs(opening, kinds, max_size: 4)
}

// Random dockets seldom put a settlement among all else that lifts an objection.
test "findings agree with the model, whatever comes before and after a settlement" {
  set_time_limit(120s)
  page = Stamps { is_acme: true, from: 0, to: 0 }
  opening: List<Kind> = [:move, :object(true), :deliver(Installment { pages: page })]
  kinds: List<Kind> = [
    :settle,
    :object(true),
    :object(false),
    :withdraw(1),
    :rule(0, :grant(0, false)),
    :rule(0, :deny),
    :answer(:complete),
    :discuss,
  ]

  expect_agreement_on_runs(opening, kinds, max_size: 4)
}

// Random dockets seldom follow a dated promise with all that finishes, reopens or closes a topic.
test "findings agree with the model, whatever comes after a promise" {
  set_time_limit(120s)
  opening: List<Kind> = [:move, :object(true), :promise_by(5), :answer(:none_exist)]
  kinds: List<Kind> = [
    :promise_by(4),
    :answer(:will_produce),
    :answer(:complete),
    :deliver(Installment { pages: Stamps { is_acme: true, from: 0, to: 0 } }),
    :withdraw(1),
    :settle,
    :rule(0, :grant(0, false)),
    :rule(0, :deny),
    :drop,
  ]

  expect_agreement_on_runs(opening, kinds, max_size: 4)
}

// Random dockets seldom give one topic several scopes within a day or two.
test "findings agree with the model, however a topic is given several scopes" {
  expect_agreement_on_runs([:move], scopings(), max_size: 3)
}

fn scopings() -> List<Kind> {
  [
    :narrow,
    :settle,
    :rule(0, :grant(0, true)),
    :rule(0, :grant(1, true)),
    :rule(0, :grant(2, false)),
    :rule(0, :deny),
  ]
}

// Random dockets seldom finish and reopen a topic several times.
test "findings agree with the model, however a topic is finished and reopened" {
  set_time_limit(120s)
  kinds: List<Kind> = [
    :answer(:will_produce),
    :answer(:complete),
    :answer(:none_exist),
    :deliver(Installment { pages: Stamps { is_acme: true, from: 0, to: 0 } }),
    :withdraw(0),
  ]

  for run in runs_of(kinds, max_size: 5) {
    expect_agreement(with_own_objections(run), due: 0, today: 5)
  }
}

// Begins the run with an objection for each of its withdrawals to lift.
fn with_own_objections(take run: List<Step>) -> List<Step> {
  var objections = List<Step>()
  for edit step in run {
    if step.kind is not :withdraw(_) { continue }
    step.kind = :withdraw(objections.size)
    objections.push(Step { day: 0, about: [:first_a], kind: :object(true) })
  }

  objections + run
}

// ## Without the model

test "the order of entry changes nothing about a topic" (
  moved: [Targets; 2],
  hearings: [Hearing; 6],
  due: FewDays,
  today: FewDays,
) {
  steps = litigated(moved, hearings)
  for size in 3..=steps.size { expect_same_in_reverse(steps[..size], due, today) }
}

test "the order of one day's scopes changes nothing, unless they tie" {
  kinds: List<Kind> = [:move, each(scopings()), each(scopings()), each(scopings())]
  expect_same_in_reverse(kinds.map(kind => Step { day: 1, about: [:first_a], kind }), 0, 5)
}

// Only three things may go by the order of entry, so this hides them: the order of `grounds`, which
// motion is shown, and which of two scopes that tie.
fn expect_same_in_reverse(steps: [Step], due: Int, today: Int) {
  entries = entries_of(steps).map(entry => with_tied_scopes_alike(entry))
  views = [entries, entered_in_reverse(entries)].map(docket => {
    history = History.of(docket, model.date_of(today))
    Subject.all.map(subject => {
      var view = history.view_of(subject, due)
      view.grounds.sort_by(ground => Int(ground))
      TopicView { ..view, motion: view.motion.map(_ => 0) }
    })
  })

  expect views[0] == views[1]
}

fn with_tied_scopes_alike(take entry: Entry) -> Entry {
  match edit entry.event.value {
    :narrowing(narrowing) => if not narrowing.drops { narrowing.scope = "Agreed on {entry.date}" }
    :ruling(ruling) => if ruling.scope is not none and ruling.comply_by is some(by) {
      ruling.scope = "Ordered on {entry.date}, by {by}"
    }
    else => {}
  }

  entry
}

// Negates each id, so that the ids still rise in the order of entry.
fn entered_in_reverse(entries: [Entry]) -> List<Entry> {
  var reversed = entries.reversed()
  for edit entry in reversed {
    entry.id *= -1
    match edit entry.event.value {
      :withdrawal(withdrawal) => withdrawal.objection *= -1
      :acceptance(acceptance) => acceptance.recall *= -1
      :ruling(ruling) => ruling.motion *= -1
      else => {}
    }
  }

  reversed
}

test "a motion or a ruling changes nothing about a topic that it doesn't cover" (
  moved: [Targets; 2],
  hearings: [Hearing; 4],
  next: Hearing,
  due: FewDays,
  today: FewDays,
) {
  steps = litigated(moved, hearings)
  Hearing { day, about, motion, verdict, .. } = next
  before = history_of(steps, today)
  with_motion = history_of(steps + [Step { day, about, kind: :move }], today)
  with_ruling = history_of(steps + [Step { day, about, kind: :rule(motion, verdict) }], today)
  for subject in Subject.all {
    found = before.finding_for(subject, due)
    if not subject.is_in(about) { expect with_motion.finding_for(subject, due) == found }
    if not (subject.is_in(about) and subject.is_in(moved[motion])) {
      expect with_ruling.finding_for(subject, due) == found
    }
  }
}

test "a withdrawal changes nothing about a topic that its objection wasn't withholding" (
  steps: [Step; 8],
  day: FewDays,
  about: Targets,
  due: FewDays,
  today: FewDays,
) {
  before = history_of(steps, today).finding_for(:first_a, due)
  drops = steps.filter(step => Subject.first_a.is_in(step.about) and step.kind is :drop)
  for id in 0..6 {
    was_withholding = steps[id].kind is :object(true)
      and Subject.first_a.is_in(steps[id].about)
      and not drops.any(step => step.day <= day)
      and not steps.any(
        step => Subject.first_a.is_in(step.about) and step.kind == :withdraw(id) and step.day <= day
      )
      and not steps.any(
        step => Subject.first_a.is_in(step.about)
          and step.kind is :settle
          and steps[id].day <= step.day <= day
      )
    if was_withholding and drops.is_empty() { continue }
    withdrawal = Step { day, about, kind: :withdraw(id) }
    var after = history_of(steps[..] + [withdrawal], today).finding_for(:first_a, due)

    // One from before the topic was dropped may have ended its promised date, but nothing else.
    if was_withholding { after.promised_by = before.promised_by }
    expect after == before
  }
}

test "a settlement is a narrowing, and a withdrawal of each objection made by then" (
  objected: [(FewDays, Targets); 2],
  others: [Step; 4],
  day: FewDays,
  about: Targets,
  due: FewDays,
  today: FewDays,
) {
  steps = objected[..].map(((on, cited)) => Step { day: on, about: cited, kind: :object(true) })
    + others[..]
  var by_hand = steps + [Step { day, about, kind: :narrow }]
  for id in 0..6 {
    if steps[id].kind is :object(_) and steps[id].day <= day {
      by_hand.push(Step { day, about, kind: :withdraw(id) })
    }
  }

  settled = history_of(steps + [Step { day, about, kind: :settle }], today)
  withdrawn = history_of(by_hand, today)
  for subject in Subject.all {
    expect settled.view_of(subject, due) == withdrawn.view_of(subject, due)
  }
}

// A second grant lifts nothing, but it ends the denial that hid what had been lifted meanwhile.
test "an objection that's withdrawn or settled under a denial still reopens its topic" {
  kinds: List<(FewDays, Kind)> = [
    (0, :move),
    (0, :rule(0, :grant(0, false))),
    (1, :object(true)),
    (2, :answer(:none_exist)),
    (3, :rule(0, :deny)),
    (4, each(Kind.withdraw(2), Kind.settle)),
    (5, :rule(0, :grant(0, false))),
  ]

  steps = kinds.map(((day, kind)) => Step { day, about: [:first_a], kind })
  expect history_of(steps[..6], 5).finding_for(:first_a, 0).reason is :motion_denied
  expect history_of(steps, 5).finding_for(:first_a, 0).reason is :no_response
}

// ## Large dockets

// The list on 2027-01-01, of a request with ten topics that was due on 2026-07-01.
fn large_list(parts: [Part]) -> DeficiencyList {
  court = Rules { response_days: 30, rollover: :off }
  case = Case { id: 1, name: "Large", time_zone: "UTC", rules: json.AsText(court) }
  served_on = large_dockets.date_of(-30)
  set = RequestSet { code: "P1", title: "First", requested_by: :us, served_on, served_by: :hand }
  topics: requests.Topics = List.filled_by(10, n => Topic { label: "t{n}", wording: "On {n}" })
  request = Request { set_code: "P1", number: 1, wording: "All", topics: json.AsText(topics) }
  history = History.of(large_dockets.entries_of(parts), large_dockets.date_of(184))
  history.deficiencies(case, [Served { set, requests: [request] }], stage: none)
}

test "grants lift thousands of objections, and no later one" {
  cases: List<(List<Part>, Status, Reason, List<Ground>)> = [
    ([:objections, :grants], :unanswered, :no_response, []),
    ([:objections, :grants, :answers], :promised, :will_produce, []),
    ([:objections, :grants, :privilege], :withheld, :objection, [:privilege]),
    ([:rulings], :unanswered, :no_response, []),
  ]

  for (parts, status, reason, grounds) in cases {
    views = large_list(parts).items.map(item => item.topic)
    expect views.size == 10
    for view in views {
      expect view.status == status and view.reason == reason and view.grounds == grounds
      expect view.stage == :order_overdue and view.promised_by is none
    }
  }
}
