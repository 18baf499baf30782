// Sends the same steps to the server and to the plain model's docket, and expects them to agree.
import json { Json }
import server/scenarios
import server/test_db
import ../firm { Matter, add_requests, add_set, admin, set_details, smith_v_acme }
import ../main { with_server }
import ../model {
  Docket, FewDays, FewIds, Installment, Kind, Stamps, Standing, Step, Subject, Target,
}

with main

fn expect_entering(matter: Matter, edit docket: Docket, step: Step) {
  reply = admin().post("{matter.path}/entries", docket.body_for(step))
  if docket.refusal(step) is some(code) {
    expect reply.status() == 400 and reply.text_at("code") == code
  } else {
    docket.ids.push(reply.int_at("id"))
    docket.steps.push(step)
  }
}

fn expect_voiding(matter: Matter, edit docket: Docket, at: Int) {
  some(some(id)) = docket.ids.get(at) else return
  expect matter.void(id).status() == if docket.refers_to(at) { 409 } else { 204 }
  if not docket.refers_to(at) { docket.void(at) }
}

// P1 and D1 were both served on the model's first day.
fn open_both_sets() -> Matter {
  matter = Matter.open(admin(), served_on: "{model.date_of(0)}")
  _ = add_set(admin(), matter.path, "D1", set_details("{model.date_of(0)}"))
  _ = add_requests(admin(), "{matter.path}/sets/D1", [1])
  matter
}

fn empty_docket() -> Docket { Docket { served: Map.of_pairs([("P1", 0), ("D1", 0)]) } }

// ## Service

fn expect_correcting(matter: Matter, edit docket: Docket, set: Str, day: Int) {
  reply = admin().put("{matter.path}/sets/{set}", "\{{set_details("{model.date_of(day)}")}}")
  obstacles = docket.obstacles(set, day)
  if obstacles.is_empty() {
    expect reply.status() == 204
    docket.served[set] = day
  } else {
    expect reply.status() == 409 and reply.text_at("code") == "before_service"
    expect obstacles.any(id => reply.contains("entry {id} "))
  }

  listed = json.parse(admin().get("{matter.path}/sets").body)
  for item in listed.at("items").items() {
    expect item.at("served_on").text() == "{model.date_of(docket.served[item.at("code").text()])}"
  }
}

// A clerk enters a step, corrects the service of both sets, and may void an entry.
data Round { step: Step, ours: FewDays, theirs: FewDays, voided: FewIds? }

test "the server keeps entries and service in order as the plain model does" (rounds: [Round; 6]) {
  set_time_limit(120s)
  with_server(() => {
    matter = open_both_sets()
    var docket = empty_docket()
    for round in rounds {
      expect_entering(matter, edit docket, round.step)
      expect_correcting(matter, edit docket, "P1", round.ours)
      expect_correcting(matter, edit docket, "D1", round.theirs)
      if round.voided is some(at) { expect_voiding(matter, edit docket, at) }
    }
  })
}

// ## An entry's last day

// This looks at every field of the saved events, so it covers any date that's added to one later.
fn expect_no_day_before_its_entry() {
  expect test_db.rows("""
    select id from entry, jsonb_path_query(event, 'strict $.**') field
    where case when field::text ~ '^"[0-9]+-[0-9]+-[0-9]+"$' then (field #>> '\{}')::date < date end
    """)
    .is_empty()
}

test "no entry is saved that gives a day before its own" {
  with_server(() => {
    matter = open_both_sets()
    var docket = empty_docket()
    for day in 0..6 {
      for last_day in 0..6 {
        for kind in [Kind.extend(last_day), :promise_by(last_day)] {
          expect_entering(matter, edit docket, Step { day, about: [:first_a], kind })
        }
      }
    }

    expect_no_day_before_its_entry()
  })
}

// ## Corrections of a request

// A correction of a request. It has the labels a, b and c, but for any with no wording.
type FewWordings = Int where 0 <= it <= 3
data Draft { wordings: [FewWordings?; 3], is_reversed: Bool = false }

fn expect_redrafting(matter: Matter, edit docket: Docket, draft: Draft) {
  wordings = ["On a", "On b", "On c", "on a"]
  var topics = List<(Text, Text)>()
  for at, label in ["a", "b", "c"] {
    if draft.wordings[at] is some(which) { topics.push((label, wordings[which])) }
  }

  if draft.is_reversed { topics.reverse() }
  wanted: Map<Text, Text> = Map.of(topics, ((label, wording)) => (copy label, copy wording))
  (reply, keepers) = (matter.correct(topics), docket.keepers(wanted))
  if topics.is_empty() {
    expect reply.status() == 400
  } else if keepers.is_empty() {
    expect reply.status() == 204
    docket.topics = wanted
  } else {
    expect reply.status() == 409 and reply.text_at("code") == "cited"
    expect keepers.any(id => reply.contains("entry {id} "))
  }

  request = json.parse(admin().get("{matter.path}/sets/P1/requests/1").body)
  shown = request.at("topics").decode<List<Standing>>()
  expect Map.of(shown, topic => (copy topic.label, copy topic.wording)) == docket.topics
}

// Random entries soon cite every topic, so this tries each way of citing one by itself.
test "each kind of entry stops just the corrections that the plain model says" {
  set_time_limit(120s)
  pages = Stamps { is_acme: true, from: 0, to: 0 }
  drafts: List<Draft> = [
    Draft { wordings: [0, none, none] },
    Draft { wordings: [none, 1, none] },
    Draft { wordings: [2, 0, none] },
    Draft { wordings: [0, 2, 1] },
  ]

  with_server(() => {
    matter = open_both_sets()
    for target in Target.all {
      kinds: List<Kind> = [
        :answer(:complete),
        :object(true),
        :object(false),
        :extend(5),
        :narrow,
        :drop,
        :deliver(Installment { pages }),
        :discuss,
        :move,
      ]

      var runs: List<List<(Target, Kind)>> = [
        [(:second_a, :deliver(Installment { pages, more: (pages, [target]) }))],
        [(:second_a, :deliver(Installment { pages, completes: [target] }))],
      ]

      for kind in kinds { runs.push([(target, kind)]) }
      for disputed in [Target.first_a, :first_whole] {
        runs.push([(disputed, :object(true)), (target, :withdraw(0))])
        runs.push([(disputed, :move), (target, :rule(0, :deny))])
      }

      for run in runs {
        for draft in drafts {
          var docket = empty_docket()
          for (about, kind) in run {
            expect_entering(matter, edit docket, Step { day: 0, about: [about], kind })
          }

          expect_redrafting(matter, edit docket, draft)
          for at in reverse 0..run.size { expect_voiding(matter, edit docket, at) }
          expect_redrafting(matter, edit docket, Draft { wordings: [0, 1, none] })
        }
      }
    }
  })
}

// This tries every draft on topics whose wordings differ, and on topics that share one.
test "a named topic stops just the corrections that the plain model says" {
  set_time_limit(120s)
  choices: List<FewWordings?> = [none, 0, 1, 3]
  with_server(() => {
    matter = open_both_sets()
    var docket = empty_docket()
    for first in [Draft { wordings: [0, 1, none] }, Draft { wordings: [0, 0, 1] }] {
      for which in 0..64 {
        expect_redrafting(matter, edit docket, first)
        at = docket.steps.size
        expect_entering(matter, edit docket, Step { day: 0, about: [:first_a], kind: :discuss })
        wordings = [choices[which % 4], choices[which / 4 % 4], choices[which / 16]]
        expect_redrafting(matter, edit docket, Draft { wordings, is_reversed: which % 3 == 0 })
        expect_voiding(matter, edit docket, at)
      }
    }
  })
}

// A clerk enters a step, corrects the request twice, and may void the step.
data Revision { step: Step, drafts: [Draft; 2], is_voided: Bool }

test "the server refuses a correction of a request just as the plain model does" (
  disputed: Target?,
  revisions: [Revision; 4],
) {
  set_time_limit(120s)
  with_server(() => {
    matter = open_both_sets()
    var docket = empty_docket()

    // These give the random steps something to withdraw and rule on.
    if disputed is some(target) {
      expect_entering(matter, edit docket, Step { day: 0, about: [target], kind: :object(true) })
      expect_entering(matter, edit docket, Step { day: 0, about: [target], kind: :move })
    }

    for Revision { step, drafts, is_voided } in revisions {
      at = docket.steps.size
      expect_entering(matter, edit docket, step)
      for draft in drafts { expect_redrafting(matter, edit docket, draft) }
      if is_voided { expect_voiding(matter, edit docket, at) }
    }
  })
}

// ## Reports

data Listed is Json { set: Text, requested_by: Text, request: Int, topic: Standing }

// Compares both kinds of report, under each filter, with the model. P1 is ours, and D1 is theirs.
fn expect_reports(case: Str, docket: Docket, our_due: Int, their_due: Int) {
  topics = Subject.all.map(subject => {
    (side, due) = if subject.set == "P1" { ("us", our_due) } else { ("them", their_due) }
    var topic = model.standing(docket.steps, subject, due, today: 5)
    if topic.motion is some(at) { topic.motion = docket.ids[at] }
    Listed { set: subject.set, requested_by: side, request: subject.request, topic }
  })

  var shown = List<Standing>()
  for set in ["P1", "D1"] {
    reply = json.parse(admin().get("{case}/sets/{set}/requests").body)
    for request in reply.at("items").items() {
      shown.append(request.at("topics").decode<List<Standing>>())
    }
  }

  expect shown == topics.map(item => copy item.topic)

  // The sets are listed in the order that they were served.
  deficient = topics
    .filter(
      item => item.topic.status is :withheld or item.topic.stage is not :closed | :not_yet_due
    )
    .sorted_by(item => (if item.set == "P1" { our_due - 30 } else { their_due - 33 }, item.set[..]))

  for (query, wanted) in [
    ("", copy deficient),
    ("?set=P1", deficient.filter(item => item.set == "P1")),
    ("?requested_by=them", deficient.filter(item => item.set == "D1")),
    ("?set=P1&requested_by=them", []),
    ("?stage=ready", deficient.filter(item => item.topic.stage is :ready)),
    ("?stage=not_yet_due", deficient.filter(item => item.topic.stage is :not_yet_due)),
    ("?stage=before_court", deficient.filter(item => item.topic.stage is :before_court)),
    ("?stage=ordered", deficient.filter(item => item.topic.stage is :ordered)),
    ("?stage=order_overdue", deficient.filter(item => item.topic.stage is :order_overdue)),
  ] {
    expect json.decode<List<Listed>>(admin().get("{case}/deficiencies{query}").json_at("items"))
      == wanted
  }
}

test "the server refuses, voids and reports as the plain model does" (
  steps: [Step; 12],
  voided: [FewIds; 2],
  our_due: FewDays,
  their_due: FewDays,
) {
  set_time_limit(120s)

  // These give the random steps something to withdraw, recall, accept and rule on.
  pages = Stamps { is_acme: true, from: 0, to: 2 }
  opening = [
    Step { day: 1, about: [:first_a, :other_set], kind: :object(true) },
    Step { day: 0, about: [:second_a], kind: :deliver(Installment { pages }) },
    Step { day: 1, about: [:second_a], kind: :recall([Stamps { ..pages, from: 2 }]) },
    Step { day: 1, about: [:first_a, :other_set], kind: :move },
  ]

  with_server(() => {
    matter = Matter.open(admin(), served_on: "{model.date_of(our_due - 30)}")
    case = matter.path
    _ = admin().put(case, smith_v_acme.replace("after_added_days", "off"))
    _ = add_set(admin(), case, "D1", set_details("{model.date_of(their_due - 33)}", "mail", "them"))
    _ = add_requests(admin(), "{case}/sets/D1", [1])

    var docket = Docket { served: Map.of_pairs([("P1", our_due - 30), ("D1", their_due - 33)]) }
    for step in opening[..] + steps[..] { expect_entering(matter, edit docket, step) }
    expect_no_day_before_its_entry()
    expect_reports(case, docket, our_due, their_due)
    for at in voided { expect_voiding(matter, edit docket, at) }
    expect_reports(case, docket, our_due, their_due)
  })
}
