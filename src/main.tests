// These tests run the real server beside an empty database, on a simulated network and clock.
// The clock starts on Monday 2027-03-01, at 09:00 UTC.
import json { Json }
import sql
import tasks
import server/access_test { Customer }
import server/db { Schema }
import server/scenarios { kill, start, wait }
import server/test_db
import ./firm {
  Matter, acceptance, add_requests, add_set, admin, admin_token, discussed_objection, discussion,
  due_july_1, extension, grant, hire, is_taken, labeled, motion, narrowing, objection,
  one_request_due_july_1, page_range, production, promise, recall, request_details, response,
  ruling, save_unchecked, set_details, settlement, smith_v_acme, withdrawal,
}
import ./model {
  Docket, FewDays, FewIds, Installment, Kind, Stamps, Standing, Step, Subject, Target,
}

with main

pub fn with_server(scene: fn()) { test_db.run(main, database.Migrations.steps, scene) }

// ## Motions

// All of request 1 was objected to, discussed and then moved on, on 07-20. This returns the
// motion's id.
fn motion_on_objection() -> (Matter, Int) {
  (matter, _) = discussed_objection("1")
  id = matter.enter("2026-07-20", motion("1"))
  (matter, id)
}

test "a motion puts its topics before the court, until it's voided" {
  with_server(() => {
    (matter, first) = motion_on_objection()
    second = matter.enter("2026-07-15", motion("1a"))
    for label in ["a", "b"] {
      expect matter.fields(label, "status stage motion discuss_from discussed_on")
        == "withheld before_court {first} - -"
    }

    expect matter.deficiencies("?stage=before_court") == "P1/1a:before_court P1/1b:before_court"
    expect matter.void(first).status() == 204
    expect matter.fields("a", "stage motion") == "before_court {second}"
    expect matter.fields("b", "stage motion discuss_from discussed_on")
      == "ready - 2026-06-20 2026-07-10"
  })
}

test "a motion lists an open topic before its deadline, and leaves a closed one closed" {
  with_server(() => {
    matter = Matter.open(admin(), served_on: "2027-02-15")
    _ = matter.enter("2027-02-16", response("1a", "none_exist"))
    _ = matter.enter("2027-02-16", narrowing("1b", `"drops": true`))
    id = matter.enter("2027-02-20", motion("1 2a"))
    expect matter.column("stage") == "closed closed before_court not_yet_due"
    expect matter.deficiencies() == "P1/2a:before_court"
    expect matter.fields("a", "status motion") == "satisfied {id}"
    expect matter.fields("b", "status motion") == "dropped {id}"
  })
}

// ## Rulings

test "a motion that ends with no decision calls for a new discussion" {
  with_server(() => {
    (matter, id) = motion_on_objection()
    _ = matter.enter("2026-08-10", ruling(id, "1a", "no_decision"))
    expect matter.readiness("a") == "withheld needs_discussion 2026-08-10 -"
    expect matter.fields("b", "stage motion") == "before_court {id}"
    _ = matter.enter("2026-08-10", discussion("1a"))
    expect matter.readiness("a") == "withheld ready 2026-08-10 2026-08-10"
  })
}

test "a ruling needs a motion made by then, in its own case, that covers all that it names" {
  with_server(() => {
    (matter, other) = (due_july_1(), due_july_1())
    talk = matter.enter("2026-07-10", discussion("1"))
    id = matter.enter("2026-07-20", motion("1a"))
    voided = matter.enter("2026-07-20", motion("1a"))
    _ = matter.void(voided)
    for (reply, code) in [
      (matter.send("2026-08-10", ruling(id, "1b", "no_decision")), "not_moved_on"),
      (matter.send("2026-08-10", ruling(id, "1ab", "no_decision")), "not_moved_on"),
      (matter.send("2026-08-10", ruling(id, "1a 2", "no_decision")), "not_moved_on"),
      (matter.send("2026-07-19", ruling(id, "1a", "no_decision")), "unknown_entry"),
      (matter.send("2026-08-10", ruling(talk, "1a", "no_decision")), "unknown_entry"),
      (matter.send("2026-08-10", ruling(voided, "1a", "no_decision")), "unknown_entry"),
      (other.send("2026-08-10", ruling(id, "1a", "no_decision")), "unknown_entry"),
      (matter.send("2026-05-20", motion("1a")), "before_service"),
    ] {
      expect reply.status() == 400 and reply.text_at("code") == code
    }

    expect admin().get("{matter.path}/entries").int_at("items.size") == 3

    // A whole request means the motion's topics.
    ruled = matter.enter("2026-07-20", ruling(id, "1", "no_decision"))
    expect matter.readiness("a") == "unanswered needs_discussion 2026-07-20 -"
    expect matter.readiness("b") == "unanswered ready 2026-07-02 2026-07-10"

    expect matter.void(id).text_at("code") == "cited"
    expect matter.void(ruled).status() == 204 and matter.void(id).status() == 204
  })
}

test "when one clerk enters a ruling as another voids its motion, only one succeeds" {
  with_server(() => {
    (matter, id) = motion_on_objection()
    statuses = matter.race(
      one => one.send("2026-08-10", ruling(id, "1", "no_decision")).status(),
      other => other.void(id).status(),
    )

    expect statuses == [201, 409] or statuses == [400, 204]
  })
}

// ## Grants

test "a grant lifts an objection and may narrow its topics, and a denial excuses the rest" {
  with_server(() => {
    (matter, id) = motion_on_objection()
    _ = matter.enter("2026-08-10", grant(id, "1a", by: "2026-08-31", `, "scope": "2024 only"`))
    expect matter.fields("a", "status reason stage comply_by narrowed_to grounds motion")
      == "unanswered no_response order_overdue 2026-08-31 2024 only [] -"
    expect matter.fields("b", "status stage comply_by narrowed_to grounds motion discuss_from")
      == "withheld before_court - - [burden] {id} -"

    _ = matter.enter("2026-08-10", ruling(id, "1b", "denied"))
    expect matter.fields("b", "status reason stage grounds discuss_from discussed_on")
      == "excused motion_denied closed [] - -"
    expect matter.deficiencies()
      == "P1/1a:order_overdue P1/2a:needs_discussion P1/2b:needs_discussion"

    _ = matter.enter("2026-09-05", production(page_range(1, 9), "1a", completes: "1a"))
    expect matter.fields("a", "status reason stage comply_by")
      == "satisfied fully_produced closed 2026-08-31"
  })
}

test "a day's scope is from the grant with the later `comply_by`, and else from the last entered" {
  is_reversed = each(false, true)
  with_server(() => {
    matter = one_request_due_july_1()
    id = matter.enter("2026-07-20", motion("1a"))
    var grants = [
      grant(id, "1a", by: "2026-09-15", `, "scope": "2020 to 2024"`),
      grant(id, "1a", by: "2026-08-15", `, "scope": "2024 only"`),
    ]

    if is_reversed { grants.reverse() }
    for happened in grants { _ = matter.enter("2026-08-01", happened) }
    expect matter.fields("a", "comply_by narrowed_to") == "2026-09-15 2020 to 2024"

    _ = matter.enter("2026-08-01", narrowing("1a", `"scope": "Emails only"`))
    expect matter.fields("a", "comply_by narrowed_to") == "2026-09-15 2020 to 2024"

    _ = matter.enter("2026-08-02", narrowing("1a", `"scope": "Letters only"`))
    _ = matter.enter("2026-08-02", narrowing("1a", `"scope": "Memos only"`))
    expect matter.fields("a", "narrowed_to") == "Memos only"
  })
}

test "a second grant on a motion moves `comply_by`, but lifts and reopens nothing" {
  with_server(() => {
    (matter, id) = motion_on_objection()
    _ = matter.enter("2026-08-10", grant(id, "1", by: "2026-08-31"))
    _ = matter.enter("2026-08-20", production(page_range(1, 9), "1a", completes: "1a"))
    _ = matter.enter("2026-08-20", objection("1b", "privilege"))
    _ = matter.enter("2026-08-20", extension("1", until: "2030-01-31"))
    expect matter.fields("a", "status") == "satisfied"
    expect matter.fields("b", "status reason grounds deadline comply_by")
      == "withheld objection [privilege] 2030-01-31 2026-08-31"
    expect matter.deficiencies("?stage=order_overdue") == "P1/1b:order_overdue"

    _ = matter.enter("2026-08-25", grant(id, "1", by: "2029-06-30"))
    expect matter.fields("a", "status") == "satisfied"
    expect matter.fields("b", "status comply_by discuss_from") == "withheld 2029-06-30 -"
    expect matter.deficiencies("?stage=ordered") == "P1/1b:ordered"
  })
}

test "a grant reopens a topic that had no objection, but only if its motion covers it" {
  with_server(() => {
    matter = due_july_1()
    _ = matter.enter("2026-06-20", response("1a", "none_exist"))
    id = matter.enter("2026-07-20", motion("1a"))
    expect matter.fields("a", "status stage motion") == "satisfied closed {id}"

    _ = matter.enter("2026-08-10", grant(id, "1", by: "2026-08-31"))
    expect matter.fields("a", "status reason stage") == "unanswered no_response order_overdue"
    expect matter.fields("b", "stage discuss_from comply_by") == "needs_discussion 2026-07-02 -"
    _ = matter.enter("2026-08-10", response("1a", "none_exist"))
    expect matter.fields("a", "status") == "satisfied"
  })
}

// Topic a was complete, until three of its nine pages were recalled. This returns the id of the
// motion that followed, on 07-20.
fn motion_on_recall() -> (Matter, Int) {
  matter = due_july_1()
  _ = matter.enter("2026-06-25", production(page_range(1, 9), "1a", completes: "1a"))
  _ = matter.enter("2026-07-05", recall(page_range(1, 3)))
  id = matter.enter("2026-07-20", motion("1a"))
  (matter, id)
}

test "a grant doesn't lift a recall, and outlasts a second motion that isn't decided" {
  with_server(() => {
    (matter, id) = motion_on_recall()
    _ = matter.enter("2026-08-10", grant(id, "1a", by: "2026-08-31"))
    expect matter.fields("a", "status reason stage") == "withheld pages_recalled order_overdue"
    _ = matter.enter("2026-08-20", production(page_range(1, 3), "1a"))
    expect matter.fields("a", "status reason stage pages_produced")
      == "promised partly_produced order_overdue 9"

    second = matter.enter("2026-09-10", motion("1a"))
    expect matter.fields("a", "stage motion comply_by") == "before_court {second} 2026-08-31"
    _ = matter.enter("2026-09-20", ruling(second, "1a", "no_decision"))
    expect matter.fields("a", "stage motion comply_by") == "order_overdue - 2026-08-31"
  })
}

test "withdrawing an objection that a grant lifted doesn't reopen the topic" {
  with_server(() => {
    (matter, objected) = discussed_objection("1")
    _ = matter.enter(
      "2026-08-10",
      grant(matter.enter("2026-07-20", motion("1a")), "1a", by: "2026-08-31"),
    )
    _ = matter.enter("2026-08-20", response("1", "none_exist"))
    _ = matter.enter("2026-08-25", withdrawal(objected, "1"))
    expect matter.column("status") == "satisfied unanswered unanswered unanswered"
  })
}

test "an order is overdue when its day ends at the court, even on a weekend" {
  with_server(() => {
    matter = Matter.open(admin())
    id = matter.enter("2027-02-10", motion("1"))
    _ = matter.enter("2027-02-20", grant(id, "1a", by: "2027-02-28"))
    _ = matter.enter("2027-02-20", grant(id, "1b", by: "2027-03-01"))

    // Midnight in Los Angeles is 23 hours after the scene began, on a Monday.
    kill()
    wait(22h + 55m)
    start([])
    expect matter.column("stage") == "order_overdue ordered needs_discussion needs_discussion"
    wait(10m)
    expect matter.fields("b", "stage") == "order_overdue"
  })
}

test "a grant needs a `comply_by` that isn't before it, and no other ruling has a grant's terms" {
  with_server(() => {
    (matter, id) = motion_on_objection()
    expect matter.send("2026-08-10", ruling(id, "1a", "granted")).status() == 400
    early = matter.send("2026-08-10", grant(id, "1a", by: "2026-08-09"))
    expect early.status() == 400 and early.text_at("code") == "before_ruling"
    expect early.contains("its comply_by is before its own date")
    for terms in [`, "comply_by": "2026-08-31"`, `, "scope": "2024 only"`] {
      expect matter.send("2026-08-10", ruling(id, "1a", "denied", terms)).status() == 400
      expect matter.send("2026-08-10", ruling(id, "1a", "no_decision", terms)).status() == 400
    }

    expect admin().get("{matter.path}/entries").int_at("items.size") == 3
    expect matter.send("2026-08-10", grant(id, "1a", by: "2026-08-10")).status() == 201
  })
}

// ## Denials

test "a denial allows the recalls made by then, but not a later one" {
  with_server(() => {
    (matter, id) = motion_on_recall()
    _ = matter.enter("2026-08-10", ruling(id, "1a", "denied"))
    expect matter.fields("a", "status pages_produced pages_recalled") == "excused 6 3"
    expect matter.void(id).status() == 409 and matter.void(id).text_at("code") == "cited"

    later = matter.enter("2026-08-20", recall(page_range(4, 5)))
    expect matter.fields("a", "reason") == "pages_recalled"
    expect matter.readiness("a") == "withheld needs_discussion 2026-08-20 -"
    _ = matter.enter("2026-08-25", acceptance(later))
    expect matter.fields("a", "status pages_produced pages_recalled") == "excused 4 5"
  })
}

test "a topic stays excused whatever is answered, produced or objected, until it's dropped" {
  with_server(() => {
    (matter, id) = motion_on_objection()
    _ = matter.enter("2026-08-10", ruling(id, "1", "denied"))
    for happened in [
      response("1", "will_produce"),
      production(page_range(1, 9), "1", completes: "1"),
      objection("1", "privilege"),
      discussion("1"),
      ruling(id, "1", "no_decision"),
      motion("1"),
    ] {
      _ = matter.enter("2026-08-20", happened)
      expect matter.fields("a", "status stage grounds discussed_on") == "excused closed [] -"
    }

    _ = matter.enter("2026-08-25", narrowing("1a", `"drops": true`))
    expect matter.column("status") == "dropped excused unanswered unanswered"
  })
}

test "a grant beats that day's denial, until it's voided" {
  with_server(() => {
    (matter, id) = motion_on_objection()
    _ = matter.enter("2026-08-10", ruling(id, "1a", "no_decision"))
    granted = matter.enter("2026-08-15", grant(id, "1b", by: "2026-08-31"))
    denied = matter.enter("2026-08-15", ruling(id, "1b", "denied"))
    expect matter.fields("b", "status stage comply_by") == "unanswered order_overdue 2026-08-31"
    expect matter.void(granted).status() == 204
    expect matter.fields("b", "status stage comply_by") == "excused closed -"
    expect matter.void(denied).status() == 204
    expect matter.fields("b", "status stage") == "withheld before_court"
  })
}

test "a denial ends the order on an earlier motion, and `no_decision` doesn't" {
  with_server(() => {
    matter = one_request_due_july_1()
    _ = matter.enter(
      "2026-08-01",
      grant(matter.enter("2026-07-20", motion("1a")), "1a", by: "2026-08-15"),
    )
    second = matter.enter("2026-09-01", motion("1a"))
    denied = matter.enter("2026-09-10", ruling(second, "1a", "denied"))
    expect matter.fields("a", "status comply_by") == "excused -"
    expect matter.deficiencies() == "P1/1b:needs_discussion"

    expect matter.void(denied).status() == 204
    expect matter.fields("a", "stage comply_by") == "before_court 2026-08-15"
    _ = matter.enter("2026-09-10", ruling(second, "1a", "no_decision"))
    expect matter.fields("a", "stage") == "order_overdue"
  })
}

// ## Deficiencies

test "the list has what's late or withheld, for both sides, and can be filtered" {
  with_server(() => {
    matter = Matter.open(admin())
    _ = add_set(admin(), matter.path, "D1", set_details("2027-01-05", requested_by: "them"))
    _ = add_requests(admin(), "{matter.path}/sets/D1", [7])
    _ = matter.enter("2027-02-01", response("1a", "none_exist"))
    _ = matter.enter("2027-02-01", extension("2", until: "2027-04-01"))
    _ = matter.enter("2027-02-01", objection("2b", "privacy"))
    _ = matter.enter("2027-02-05", discussion("1 2"))

    ours = "P1/1b:ready P1/2b:not_yet_due"
    theirs = "D1/7a:needs_discussion D1/7b:needs_discussion"
    expect matter.deficiencies() == "{ours} {theirs}"
    expect matter.deficiencies("?requested_by=us") == ours
    expect matter.deficiencies("?set=D1") == theirs
    expect matter.deficiencies("?stage=ready") == "P1/1b:ready"
    expect admin().get("{matter.path}/deficiencies?set=D2").status() == 404
    expect admin().get("{matter.path}/deficiencies").text_at("as_of") == "2027-03-01"
  })
}

test "an unknown filter is ignored, but an unknown stage or topic is refused" {
  with_server(() => {
    matter = one_request_due_july_1()
    expect matter.deficiencies("?stage=ready") == ""
    expect matter.deficiencies("?stag=ready") == "P1/1a:needs_discussion P1/1b:needs_discussion"
    expect admin().get("{matter.path}/deficiencies?stage=readyy").status() == 400
    expect admin().get("{matter.path}/sets/P1/requests/1/topics/z/pages").status() == 404
  })
}

test "a report doesn't mix a case's old rules with its new entries" {
  with_server(() => {
    matter = Matter.open(admin())

    // The requests are late and undiscussed before this, and not yet due after it. A clerk would
    // make two calls, but one statement is likelier to fall in the middle of a report.
    talk = discussion("1")
    change: sql.Statement = """
      with longer as (update lawsuit set rules = jsonb_set(rules, array['response_days'], '90'))
      insert into entry (lawsuit_id, date, event, entered_by, bytes)
      values (1, '2027-02-10', {talk}::text::jsonb, 1, {talk.size})
      """

    _ = simulate(only: [], () => tasks.map_index(3, i => if i == 0 {
      expect is_taken(change)
    } else {
      expect matter.deficiencies("?stage=ready") == ""
    }))
  })
}

data Listed is Json { set: Text, requested_by: Text, request: Int, topic: Standing }

// Compares both kinds of report, under each filter, with the model. P1 is ours, and D1 is theirs.
fn expect_reports(case: Str, docket: Docket, our_due: Int, their_due: Int) {
  topics = Subject.all.map(subject => {
    (side, due) = if subject.set == "P1" { ("us", our_due) } else { ("them", their_due) }
    var topic = model.standing(docket.steps, subject, due, today: 5)
    if topic.motion is some(at) { topic.motion = docket.ids[at] }
    Listed { set: subject.set, requested_by: side, request: subject.request, topic }
  })

  var shown = List<Standing>()
  for set in ["P1", "D1"] {
    reply = json.parse(admin().get("{case}/sets/{set}/requests").body)
    for request in reply.at("items").items() {
      shown.append(request.at("topics").decode<List<Standing>>())
    }
  }

  expect shown == topics.map(item => copy item.topic)

  // The sets are listed in the order that they were served.
  deficient = topics
    .filter(
      item => item.topic.status is :withheld or item.topic.stage is not :closed | :not_yet_due
    )
    .sorted_by(item => (if item.set == "P1" { our_due - 30 } else { their_due - 33 }, item.set[..]))

  for (query, wanted) in [
    ("", copy deficient),
    ("?set=P1", deficient.filter(item => item.set == "P1")),
    ("?requested_by=them", deficient.filter(item => item.set == "D1")),
    ("?set=P1&requested_by=them", []),
    ("?stage=ready", deficient.filter(item => item.topic.stage is :ready)),
    ("?stage=not_yet_due", deficient.filter(item => item.topic.stage is :not_yet_due)),
    ("?stage=before_court", deficient.filter(item => item.topic.stage is :before_court)),
    ("?stage=ordered", deficient.filter(item => item.topic.stage is :ordered)),
    ("?stage=order_overdue", deficient.filter(item => item.topic.stage is :order_overdue)),
  ] {
    expect json.decode<List<Listed>>(admin().get("{case}/deficiencies{query}").json_at("items"))
      == wanted
  }
}

fn expect_entering(matter: Matter, edit docket: Docket, step: Step) {
  reply = admin().post("{matter.path}/entries", docket.body_for(step))
  if docket.refusal(step) is some(code) {
    expect reply.status() == 400 and reply.text_at("code") == code
  } else {
    docket.ids.push(reply.int_at("id"))
    docket.steps.push(step)
  }
}

fn expect_voiding(matter: Matter, edit docket: Docket, at: Int) {
  some(some(id)) = docket.ids.get(at) else return
  expect matter.void(id).status() == if docket.refers_to(at) { 409 } else { 204 }
  if not docket.refers_to(at) { docket.void(at) }
}

fn expect_correcting(matter: Matter, edit docket: Docket, set: Str, day: Int) {
  reply = admin().put("{matter.path}/sets/{set}", "\{{set_details("{model.date_of(day)}")}}")
  obstacles = docket.obstacles(set, day)
  if obstacles.is_empty() {
    expect reply.status() == 204
    docket.served[set] = day
  } else {
    expect reply.status() == 409 and reply.text_at("code") == "before_service"
    expect obstacles.any(id => reply.contains("entry {id} "))
  }

  listed = json.parse(admin().get("{matter.path}/sets").body)
  for item in listed.at("items").items() {
    expect item.at("served_on").text() == "{model.date_of(docket.served[item.at("code").text()])}"
  }
}

// P1 and D1 were both served on the model's first day.
fn open_both_sets() -> Matter {
  matter = Matter.open(admin(), served_on: "{model.date_of(0)}")
  _ = add_set(admin(), matter.path, "D1", set_details("{model.date_of(0)}"))
  _ = add_requests(admin(), "{matter.path}/sets/D1", [1])
  matter
}

fn empty_docket() -> Docket { Docket { served: Map.of_pairs([("P1", 0), ("D1", 0)]) } }

// A clerk enters a step, corrects the service of both sets, and may void an entry.
data Round { step: Step, ours: FewDays, theirs: FewDays, voided: FewIds? }

test "the server keeps entries and service in order as the plain model does" (rounds: [Round; 6]) {
  set_time_limit(120s)
  with_server(() => {
    matter = open_both_sets()
    var docket = empty_docket()
    for round in rounds {
      expect_entering(matter, edit docket, round.step)
      expect_correcting(matter, edit docket, "P1", round.ours)
      expect_correcting(matter, edit docket, "D1", round.theirs)
      if round.voided is some(at) { expect_voiding(matter, edit docket, at) }
    }
  })
}

// This looks at every field of the saved events, so it covers any date that's added to one later.
fn expect_no_day_before_its_entry() {
  expect test_db.rows("""
    select id from entry, jsonb_path_query(event, 'strict $.**') field
    where case when field::text ~ '^"[0-9]+-[0-9]+-[0-9]+"$' then (field #>> '\{}')::date < date end
    """)
    .is_empty()
}

test "no entry is saved that gives a day before its own" {
  with_server(() => {
    matter = open_both_sets()
    var docket = empty_docket()
    for day in 0..6 {
      for last_day in 0..6 {
        for kind in [Kind.extend(last_day), :promise_by(last_day)] {
          expect_entering(matter, edit docket, Step { day, about: [:first_a], kind })
        }
      }
    }

    expect_no_day_before_its_entry()
  })
}

// A correction of a request. It has the labels a, b and c, but for any with no wording.
type FewWordings = Int where 0 <= it <= 3
data Draft { wordings: [FewWordings?; 3], is_reversed: Bool = false }

fn expect_redrafting(matter: Matter, edit docket: Docket, draft: Draft) {
  wordings = ["On a", "On b", "On c", "on a"]
  var topics = List<(Text, Text)>()
  for at, label in ["a", "b", "c"] {
    if draft.wordings[at] is some(which) { topics.push((label, wordings[which])) }
  }

  if draft.is_reversed { topics.reverse() }
  wanted: Map<Text, Text> = Map.of(topics, ((label, wording)) => (copy label, copy wording))
  (reply, keepers) = (matter.correct(topics), docket.keepers(wanted))
  if topics.is_empty() {
    expect reply.status() == 400
  } else if keepers.is_empty() {
    expect reply.status() == 204
    docket.topics = wanted
  } else {
    expect reply.status() == 409 and reply.text_at("code") == "cited"
    expect keepers.any(id => reply.contains("entry {id} "))
  }

  request = json.parse(admin().get("{matter.path}/sets/P1/requests/1").body)
  shown = request.at("topics").decode<List<Standing>>()
  expect Map.of(shown, topic => (copy topic.label, copy topic.wording)) == docket.topics
}

// Random entries soon cite every topic, so this tries each way of citing one by itself.
test "each kind of entry stops just the corrections that the plain model says" {
  set_time_limit(120s)
  pages = Stamps { is_acme: true, from: 0, to: 0 }
  drafts: List<Draft> = [
    Draft { wordings: [0, none, none] },
    Draft { wordings: [none, 1, none] },
    Draft { wordings: [2, 0, none] },
    Draft { wordings: [0, 2, 1] },
  ]

  with_server(() => {
    matter = open_both_sets()
    for target in Target.all {
      kinds: List<Kind> = [
        :answer(:complete),
        :object(true),
        :object(false),
        :extend(5),
        :narrow,
        :drop,
        :deliver(Installment { pages }),
        :discuss,
        :move,
      ]

      var runs: List<List<(Target, Kind)>> = [
        [(:second_a, :deliver(Installment { pages, more: (pages, [target]) }))],
        [(:second_a, :deliver(Installment { pages, completes: [target] }))],
      ]

      for kind in kinds { runs.push([(target, kind)]) }
      for disputed in [Target.first_a, :first_whole] {
        runs.push([(disputed, :object(true)), (target, :withdraw(0))])
        runs.push([(disputed, :move), (target, :rule(0, :deny))])
      }

      for run in runs {
        for draft in drafts {
          var docket = empty_docket()
          for (about, kind) in run {
            expect_entering(matter, edit docket, Step { day: 0, about: [about], kind })
          }

          expect_redrafting(matter, edit docket, draft)
          for at in reverse 0..run.size { expect_voiding(matter, edit docket, at) }
          expect_redrafting(matter, edit docket, Draft { wordings: [0, 1, none] })
        }
      }
    }
  })
}

// This tries every draft on topics whose wordings differ, and on topics that share one.
test "a named topic stops just the corrections that the plain model says" {
  set_time_limit(120s)
  choices: List<FewWordings?> = [none, 0, 1, 3]
  with_server(() => {
    matter = open_both_sets()
    var docket = empty_docket()
    for first in [Draft { wordings: [0, 1, none] }, Draft { wordings: [0, 0, 1] }] {
      for which in 0..64 {
        expect_redrafting(matter, edit docket, first)
        at = docket.steps.size
        expect_entering(matter, edit docket, Step { day: 0, about: [:first_a], kind: :discuss })
        wordings = [choices[which % 4], choices[which / 4 % 4], choices[which / 16]]
        expect_redrafting(matter, edit docket, Draft { wordings, is_reversed: which % 3 == 0 })
        expect_voiding(matter, edit docket, at)
      }
    }
  })
}

// A clerk enters a step, corrects the request twice, and may void the step.
data Revision { step: Step, drafts: [Draft; 2], is_voided: Bool }

test "the server refuses a correction of a request just as the plain model does" (
  disputed: Target?,
  revisions: [Revision; 4],
) {
  set_time_limit(120s)
  with_server(() => {
    matter = open_both_sets()
    var docket = empty_docket()

    // These give the random steps something to withdraw and rule on.
    if disputed is some(target) {
      expect_entering(matter, edit docket, Step { day: 0, about: [target], kind: :object(true) })
      expect_entering(matter, edit docket, Step { day: 0, about: [target], kind: :move })
    }

    for Revision { step, drafts, is_voided } in revisions {
      at = docket.steps.size
      expect_entering(matter, edit docket, step)
      for draft in drafts { expect_redrafting(matter, edit docket, draft) }
      if is_voided { expect_voiding(matter, edit docket, at) }
    }
  })
}

test "the server refuses, voids and reports as the plain model does" (
  steps: [Step; 12],
  voided: [FewIds; 2],
  our_due: FewDays,
  their_due: FewDays,
) {
  set_time_limit(120s)

  // These give the random steps something to withdraw, recall, accept and rule on.
  pages = Stamps { is_acme: true, from: 0, to: 2 }
  opening = [
    Step { day: 1, about: [:first_a, :other_set], kind: :object(true) },
    Step { day: 0, about: [:second_a], kind: :deliver(Installment { pages }) },
    Step { day: 1, about: [:second_a], kind: :recall([Stamps { ..pages, from: 2 }]) },
    Step { day: 1, about: [:first_a, :other_set], kind: :move },
  ]

  with_server(() => {
    matter = Matter.open(admin(), served_on: "{model.date_of(our_due - 30)}")
    case = matter.path
    _ = admin().put(case, smith_v_acme.replace("after_added_days", "off"))
    _ = add_set(admin(), case, "D1", set_details("{model.date_of(their_due - 33)}", "mail", "them"))
    _ = add_requests(admin(), "{case}/sets/D1", [1])

    var docket = Docket { served: Map.of_pairs([("P1", our_due - 30), ("D1", their_due - 33)]) }
    for step in opening[..] + steps[..] { expect_entering(matter, edit docket, step) }
    expect_no_day_before_its_entry()
    expect_reports(case, docket, our_due, their_due)
    for at in voided { expect_voiding(matter, edit docket, at) }
    expect_reports(case, docket, our_due, their_due)
  })
}

// ## Roles

fn set_up_firm(name: Str) -> Customer {
  (clerk, attorney) = (hire("{name} clerk", "clerk"), hire("{name} attorney", "attorney"))
  matter = Matter.open(clerk)
  _ = clerk.put(matter.path, smith_v_acme)
  _ = add_requests(clerk, "{matter.path}/sets/P1", [3, 4])
  _ = clerk.delete("{matter.path}/sets/P1/requests/4")
  _ = matter.enter("2027-02-01", production(page_range(1, 9), "1a"))
  _ = matter.enter("2027-02-02", acceptance(matter.enter("2027-02-02", recall(page_range(1, 2)))))
  _ = matter.enter(
    "2027-02-02",
    withdrawal(matter.enter("2027-02-01", objection("1b", "burden")), "1b"),
  )
  _ = matter.enter("2027-02-02", narrowing("2a", `"drops": true`))
  _ = matter.enter("2027-02-02", settlement("2b"))
  _ = matter.enter("2027-02-02", extension("2", until: "2027-02-20"))
  _ = matter.enter("2027-02-05", discussion("1"))
  moved = matter.enter("2027-02-06", motion("1"))
  _ = matter.enter("2027-02-07", ruling(moved, "1", "no_decision"))
  _ = matter.enter("2027-02-07", ruling(moved, "1a", "denied"))
  _ = matter.enter("2027-02-07", grant(moved, "1b", by: "2027-02-20"))
  _ = matter.void(matter.enter("2027-02-01", response("2", "complete")))
  _ = clerk.put("{matter.path}/sets/P1/requests/3", "\{{request_details(labeled("a c"))}}")
  _ = clerk.get("{matter.path}/sets/P1/requests/1/topics/a/pages")
  Customer {
    people: [clerk, attorney],
    staff: [admin()],
    staff_only: ["/accounts/*"],
    never_changes: [
      ([clerk, attorney], "select account::text from account"),
      ([attorney], "select lawsuit::text from lawsuit"),
      ([attorney], "select request_set::text from request_set"),
      ([attorney], "select request::text from request"),
      ([attorney], "select entry::text from entry where event ->> 'kind' <> 'discussion'"),
    ],
  }
}

// This finds each route by itself, including any that's added later.
test "each route keeps out strangers, and keeps each role to its own work" {
  set_time_limit(5m)
  access_test.run(with_server, set_up_firm, [:shared("/cases/*")], read_rows: test_db.rows)
}
