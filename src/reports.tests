// Compares what the reports say of random dockets with the plain model in model.tests.
import ./model { FewDays, Kind, Stamps, Standing, Step, Target }

fn history_of(steps: [Step], today: Int) -> History {
  entries = List.filled_by(steps.size, id => Entry {
    id,
    date: date_of(steps[id].day),
    event: json.AsText(steps[id].event(id)),
  })

  History.of(entries, date_of(today))
}

fn topic_of(target: Target) -> Topic { Topic { label: target.label, wording: "On {target.label}" } }

fn History.finding_for(self, target: Target, due: Int) -> Finding {
  topics: requests.Topics = [topic_of(target)]
  request = Request {
    set_code: target.set,
    number: target.request,
    wording: "All",
    topics: json.AsText(topics),
  }

  @assess(request, topic_of(target), due)
}

fn expect_agreement(steps: [Step], due: Int, today: Int) {
  history = history_of(steps, today)
  view = history.topic_view(topic_of(:first_a), history.finding_for(:first_a, due))

  // It's read strictly, so a field that's added to the view has to be added to the model.
  expect json.decode_strict<Standing>(json.encode(view)) == model.standing(steps, due, today)
}

// Each prefix is checked too, since a long docket nearly always ends up with the topic dropped.
test "findings agree with a plain model" (steps: [Step; 12], due: FewDays, today: FewDays) {
  for size in 0..=steps.size { expect_agreement(steps[..size], due, today) }
}

// Random dockets seldom discuss a topic just as it changes, so this tries every order of that.
test "findings agree with the model, whenever the discussion was" {
  page = Stamps { is_acme: true, from: 0, to: 0 }
  kinds: List<Kind> = [
    :answer(:will_produce),
    :answer(:complete),
    :answer(:none_exist),
    :object(true),
    :withdraw(1),
    :extend(2),
    :narrow,
    :deliver(page),
    :recall(page),
    :accept(1),
  ]

  delivery = Step { day: 0, target: :first_a, kind: :deliver(page) }
  for first in kinds {
    for second in kinds {
      for days in 0..27 {
        expect_agreement(
          [
            delivery,
            Step { day: 1 + days % 3, target: :first_a, kind: first },
            Step { day: 1 + days / 3 % 3, target: :first_whole, kind: second },
            Step { day: 1 + days / 9, target: :first_a, kind: :discuss },
          ],
          due: 1,
          today: 5,
        )
      }
    }
  }
}

// Random dockets seldom withdraw one objection twice, or each of two, so this tries all such ways.
test "findings agree with the model, however two objections are withdrawn" {
  targets: List<Target> = [:first_a, :first_b, :first_whole]
  var objections = List<Step>(), withdrawals = List<Step>()
  for target in targets {
    objections.push(Step { day: 0, target, kind: :object(true) })
    objections.push(Step { day: 0, target, kind: :object(false) })
    for id in 0..2 {
      withdrawals.push(Step { day: 2, target, kind: :withdraw(id) })
      withdrawals.push(Step { day: 4, target, kind: :withdraw(id) })
    }
  }

  talk = Step { day: 3, target: :first_whole, kind: :discuss }
  for first in objections {
    for second in objections {
      for third in withdrawals {
        for fourth in withdrawals {
          expect_agreement([first, second, third, fourth, talk], due: 0, today: 5)
        }
      }
    }
  }
}

// This compares whole findings, and needs no model.
test "a withdrawal changes nothing about a topic that its objection wasn't withholding" (
  steps: [Step; 8],
  day: FewDays,
  target: Target,
  due: FewDays,
  today: FewDays,
) {
  before = history_of(steps, today).finding_for(:first_a, due)
  for id in 0..6 {
    was_withholding = steps[id].kind is :object(true)
      and steps[id].is_ours()
      and not steps.any(step => step.is_ours() and step.kind == :withdraw(id) and step.day <= day)
    if was_withholding { continue }
    withdrawal = Step { day, target, kind: :withdraw(id) }
    expect history_of(steps[..] + [withdrawal], today).finding_for(:first_a, due) == before
  }
}
