// Motions, and what the court's rulings do to a topic.
import server/scenarios { kill, start, wait }
import ../firm {
  Matter, acceptance, admin, discussed_objection, discussion, due_july_1, extension, grant, labeled,
  motion, narrowing, objection, one_request_due_july_1, page_range, production, recall, response,
  ruling, withdrawal,
}
import ../main { with_server }

with main

// ## Motions

// All of request 1 was objected to, discussed and then moved on, on 07-20. This returns the
// motion's id.
fn motion_on_objection() -> (Matter, Int) {
  (matter, _) = discussed_objection("1")
  id = matter.enter("2026-07-20", motion("1"))
  (matter, id)
}

test "a motion puts its topics before the court, until it's voided" {
  with_server(() => {
    (matter, first) = motion_on_objection()
    second = matter.enter("2026-07-15", motion("1a"))
    for label in ["a", "b"] {
      expect matter.fields(label, "status stage motion discuss_from discussed_on")
        == "withheld before_court {first} - -"
    }

    expect matter.deficiencies("?stage=before_court") == "P1/1a:before_court P1/1b:before_court"
    expect matter.void(first).status() == 204
    expect matter.fields("a", "stage motion") == "before_court {second}"
    expect matter.fields("b", "stage motion discuss_from discussed_on")
      == "ready - 2026-06-20 2026-07-10"
  })
}

test "a motion lists an open topic before its deadline, and leaves a closed one closed" {
  with_server(() => {
    matter = Matter.open(admin(), served_on: "2027-02-15")
    _ = matter.enter("2027-02-16", response("1a", "none_exist"))
    _ = matter.enter("2027-02-16", narrowing("1b", `"drops": true`))
    id = matter.enter("2027-02-20", motion("1 2a"))
    expect matter.column("stage") == "closed closed before_court not_yet_due"
    expect matter.deficiencies() == "P1/2a:before_court"
    expect matter.fields("a", "status motion") == "satisfied {id}"
    expect matter.fields("b", "status motion") == "dropped {id}"
  })
}

// ## Rulings

test "a motion that ends with no decision calls for a new discussion" {
  with_server(() => {
    (matter, id) = motion_on_objection()
    _ = matter.enter("2026-08-10", ruling(id, "1a", "no_decision"))
    expect matter.readiness("a") == "withheld needs_discussion 2026-08-10 -"
    expect matter.fields("b", "stage motion") == "before_court {id}"
    _ = matter.enter("2026-08-10", discussion("1a"))
    expect matter.readiness("a") == "withheld ready 2026-08-10 2026-08-10"
  })
}

test "a ruling needs a motion made by then, in its own case, that covers all that it names" {
  with_server(() => {
    (matter, other) = (due_july_1(), due_july_1())
    talk = matter.enter("2026-07-10", discussion("1"))
    id = matter.enter("2026-07-20", motion("1a"))
    voided = matter.enter("2026-07-20", motion("1a"))
    _ = matter.void(voided)
    for (reply, code) in [
      (matter.send("2026-08-10", ruling(id, "1b", "no_decision")), "not_moved_on"),
      (matter.send("2026-08-10", ruling(id, "1ab", "no_decision")), "not_moved_on"),
      (matter.send("2026-08-10", ruling(id, "1a 2", "no_decision")), "not_moved_on"),
      (matter.send("2026-07-19", ruling(id, "1a", "no_decision")), "unknown_entry"),
      (matter.send("2026-08-10", ruling(talk, "1a", "no_decision")), "unknown_entry"),
      (matter.send("2026-08-10", ruling(voided, "1a", "no_decision")), "unknown_entry"),
      (other.send("2026-08-10", ruling(id, "1a", "no_decision")), "unknown_entry"),
      (matter.send("2026-05-20", motion("1a")), "before_service"),
    ] {
      expect reply.status() == 400 and reply.text_at("code") == code
    }

    expect admin().get("{matter.path}/entries").int_at("items.size") == 3

    // A whole request means the motion's topics.
    ruled = matter.enter("2026-07-20", ruling(id, "1", "no_decision"))
    expect matter.readiness("a") == "unanswered needs_discussion 2026-07-20 -"
    expect matter.readiness("b") == "unanswered ready 2026-07-02 2026-07-10"

    expect matter.void(id).text_at("code") == "cited"
    expect matter.void(ruled).status() == 204 and matter.void(id).status() == 204
  })
}

test "when one clerk enters a ruling as another voids its motion, only one succeeds" {
  with_server(() => {
    (matter, id) = motion_on_objection()
    statuses = matter.race(
      one => one.send("2026-08-10", ruling(id, "1", "no_decision")).status(),
      other => other.void(id).status(),
    )

    expect statuses == [201, 409] or statuses == [400, 204]
  })
}

// ## Grants

test "a grant lifts an objection and may narrow its topics, and a denial excuses the rest" {
  with_server(() => {
    (matter, id) = motion_on_objection()
    _ = matter.enter("2026-08-10", grant(id, "1a", by: "2026-08-31", `, "scope": "2024 only"`))
    expect matter.fields("a", "status reason stage comply_by narrowed_to grounds motion")
      == "unanswered no_response order_overdue 2026-08-31 2024 only [] -"
    expect matter.fields("b", "status stage comply_by narrowed_to grounds motion discuss_from")
      == "withheld before_court - - [burden] {id} -"

    _ = matter.enter("2026-08-10", ruling(id, "1b", "denied"))
    expect matter.fields("b", "status reason stage grounds discuss_from discussed_on")
      == "excused motion_denied closed [] - -"
    expect matter.deficiencies()
      == "P1/1a:order_overdue P1/2a:needs_discussion P1/2b:needs_discussion"

    _ = matter.enter("2026-09-05", production(page_range(1, 9), "1a", completes: "1a"))
    expect matter.fields("a", "status reason stage comply_by")
      == "satisfied fully_produced closed 2026-08-31"
  })
}

test "a day's scope is from the grant with the later `comply_by`, and else from the last entered" {
  is_reversed = each(false, true)
  with_server(() => {
    matter = one_request_due_july_1()
    id = matter.enter("2026-07-20", motion("1a"))
    var grants = [
      grant(id, "1a", by: "2026-09-15", `, "scope": "2020 to 2024"`),
      grant(id, "1a", by: "2026-08-15", `, "scope": "2024 only"`),
    ]

    if is_reversed { grants.reverse() }
    for happened in grants { _ = matter.enter("2026-08-01", happened) }
    expect matter.fields("a", "comply_by narrowed_to") == "2026-09-15 2020 to 2024"

    _ = matter.enter("2026-08-01", narrowing("1a", `"scope": "Emails only"`))
    expect matter.fields("a", "comply_by narrowed_to") == "2026-09-15 2020 to 2024"

    _ = matter.enter("2026-08-02", narrowing("1a", `"scope": "Letters only"`))
    _ = matter.enter("2026-08-02", narrowing("1a", `"scope": "Memos only"`))
    expect matter.fields("a", "narrowed_to") == "Memos only"
  })
}

test "a second grant on a motion moves `comply_by`, but lifts and reopens nothing" {
  with_server(() => {
    (matter, id) = motion_on_objection()
    _ = matter.enter("2026-08-10", grant(id, "1", by: "2026-08-31"))
    _ = matter.enter("2026-08-20", production(page_range(1, 9), "1a", completes: "1a"))
    _ = matter.enter("2026-08-20", objection("1b", "privilege"))
    _ = matter.enter("2026-08-20", extension("1", until: "2030-01-31"))
    expect matter.fields("a", "status") == "satisfied"
    expect matter.fields("b", "status reason grounds deadline comply_by")
      == "withheld objection [privilege] 2030-01-31 2026-08-31"
    expect matter.deficiencies("?stage=order_overdue") == "P1/1b:order_overdue"

    _ = matter.enter("2026-08-25", grant(id, "1", by: "2029-06-30"))
    expect matter.fields("a", "status") == "satisfied"
    expect matter.fields("b", "status comply_by discuss_from") == "withheld 2029-06-30 -"
    expect matter.deficiencies("?stage=ordered") == "P1/1b:ordered"
  })
}

test "a grant reopens a topic that had no objection, but only if its motion covers it" {
  with_server(() => {
    matter = due_july_1()
    _ = matter.enter("2026-06-20", response("1a", "none_exist"))
    id = matter.enter("2026-07-20", motion("1a"))
    expect matter.fields("a", "status stage motion") == "satisfied closed {id}"

    _ = matter.enter("2026-08-10", grant(id, "1", by: "2026-08-31"))
    expect matter.fields("a", "status reason stage") == "unanswered no_response order_overdue"
    expect matter.fields("b", "stage discuss_from comply_by") == "needs_discussion 2026-07-02 -"
    _ = matter.enter("2026-08-10", response("1a", "none_exist"))
    expect matter.fields("a", "status") == "satisfied"
  })
}

// Topic a was complete, until three of its nine pages were recalled. This returns the id of the
// motion that followed, on 07-20.
fn motion_on_recall() -> (Matter, Int) {
  matter = due_july_1()
  _ = matter.enter("2026-06-25", production(page_range(1, 9), "1a", completes: "1a"))
  _ = matter.enter("2026-07-05", recall(page_range(1, 3)))
  id = matter.enter("2026-07-20", motion("1a"))
  (matter, id)
}

test "a grant doesn't lift a recall, and outlasts a second motion that isn't decided" {
  with_server(() => {
    (matter, id) = motion_on_recall()
    _ = matter.enter("2026-08-10", grant(id, "1a", by: "2026-08-31"))
    expect matter.fields("a", "status reason stage") == "withheld pages_recalled order_overdue"
    _ = matter.enter("2026-08-20", production(page_range(1, 3), "1a"))
    expect matter.fields("a", "status reason stage pages_produced")
      == "promised partly_produced order_overdue 9"

    second = matter.enter("2026-09-10", motion("1a"))
    expect matter.fields("a", "stage motion comply_by") == "before_court {second} 2026-08-31"
    _ = matter.enter("2026-09-20", ruling(second, "1a", "no_decision"))
    expect matter.fields("a", "stage motion comply_by") == "order_overdue - 2026-08-31"
  })
}

test "withdrawing an objection that a grant lifted doesn't reopen the topic" {
  with_server(() => {
    (matter, objected) = discussed_objection("1")
    _ = matter.enter(
      "2026-08-10",
      grant(matter.enter("2026-07-20", motion("1a")), "1a", by: "2026-08-31"),
    )
    _ = matter.enter("2026-08-20", response("1", "none_exist"))
    _ = matter.enter("2026-08-25", withdrawal(objected, "1"))
    expect matter.column("status") == "satisfied unanswered unanswered unanswered"
  })
}

test "once a grant is void, it's the later withdrawal that lifts the objection and reopens" {
  with_server(() => {
    matter = one_request_due_july_1()
    expect matter.correct(labeled("a")).status() == 204
    objected = matter.enter("2026-07-01", objection("1", "burden"))
    id = matter.enter("2026-07-05", motion("1"))
    granted = matter.enter("2026-07-10", grant(id, "1", by: "2026-07-31"))
    _ = matter.enter("2026-07-15", production(page_range(1, 9), "1", completes: "1"))
    _ = matter.enter("2026-07-20", withdrawal(objected, "1"))
    expect matter.fields("a", "status reason") == "satisfied fully_produced"

    expect matter.void(granted).status() == 204
    expect matter.fields("a", "reason stage comply_by") == "partly_produced before_court -"
  })
}

test "an order is overdue when its day ends at the court, even on a weekend" {
  with_server(() => {
    matter = Matter.open(admin())
    id = matter.enter("2027-02-10", motion("1"))
    _ = matter.enter("2027-02-20", grant(id, "1a", by: "2027-02-28"))
    _ = matter.enter("2027-02-20", grant(id, "1b", by: "2027-03-01"))

    // Midnight in Los Angeles is 23 hours after the scene began, on a Monday.
    kill()
    wait(22h + 55m)
    start([])
    expect matter.column("stage") == "order_overdue ordered needs_discussion needs_discussion"
    wait(10m)
    expect matter.fields("b", "stage") == "order_overdue"
  })
}

test "a grant needs a `comply_by` that isn't before it, and no other ruling has a grant's terms" {
  with_server(() => {
    (matter, id) = motion_on_objection()
    expect matter.send("2026-08-10", ruling(id, "1a", "granted")).status() == 400
    early = matter.send("2026-08-10", grant(id, "1a", by: "2026-08-09"))
    expect early.status() == 400 and early.text_at("code") == "before_ruling"
    expect early.contains("its comply_by is before its own date")
    for terms in [`, "comply_by": "2026-08-31"`, `, "scope": "2024 only"`] {
      expect matter.send("2026-08-10", ruling(id, "1a", "denied", terms)).status() == 400
      expect matter.send("2026-08-10", ruling(id, "1a", "no_decision", terms)).status() == 400
    }

    expect admin().get("{matter.path}/entries").int_at("items.size") == 3
    expect matter.send("2026-08-10", grant(id, "1a", by: "2026-08-10")).status() == 201
  })
}

// ## Denials

test "a denial allows the recalls made by then, but not a later one" {
  with_server(() => {
    (matter, id) = motion_on_recall()
    _ = matter.enter("2026-08-10", ruling(id, "1a", "denied"))
    expect matter.fields("a", "status pages_produced pages_recalled") == "excused 6 3"
    expect matter.void(id).status() == 409 and matter.void(id).text_at("code") == "cited"

    later = matter.enter("2026-08-20", recall(page_range(4, 5)))
    expect matter.fields("a", "reason") == "pages_recalled"
    expect matter.readiness("a") == "withheld needs_discussion 2026-08-20 -"
    _ = matter.enter("2026-08-25", acceptance(later))
    expect matter.fields("a", "status pages_produced pages_recalled") == "excused 4 5"
  })
}

test "a topic stays excused whatever is answered, produced or objected, until it's dropped" {
  with_server(() => {
    (matter, id) = motion_on_objection()
    _ = matter.enter("2026-08-10", ruling(id, "1", "denied"))
    for happened in [
      response("1", "will_produce"),
      production(page_range(1, 9), "1", completes: "1"),
      objection("1", "privilege"),
      discussion("1"),
      ruling(id, "1", "no_decision"),
      motion("1"),
    ] {
      _ = matter.enter("2026-08-20", happened)
      expect matter.fields("a", "status stage grounds discussed_on") == "excused closed [] -"
    }

    _ = matter.enter("2026-08-25", narrowing("1a", `"drops": true`))
    expect matter.column("status") == "dropped excused unanswered unanswered"
  })
}

test "a grant beats that day's denial, until it's voided" {
  with_server(() => {
    (matter, id) = motion_on_objection()
    _ = matter.enter("2026-08-10", ruling(id, "1a", "no_decision"))
    granted = matter.enter("2026-08-15", grant(id, "1b", by: "2026-08-31"))
    denied = matter.enter("2026-08-15", ruling(id, "1b", "denied"))
    expect matter.fields("b", "status stage comply_by") == "unanswered order_overdue 2026-08-31"
    expect matter.void(granted).status() == 204
    expect matter.fields("b", "status stage comply_by") == "excused closed -"
    expect matter.void(denied).status() == 204
    expect matter.fields("b", "status stage") == "withheld before_court"
  })
}

test "a denial ends the order on an earlier motion, and `no_decision` doesn't" {
  with_server(() => {
    matter = one_request_due_july_1()
    _ = matter.enter(
      "2026-08-01",
      grant(matter.enter("2026-07-20", motion("1a")), "1a", by: "2026-08-15"),
    )
    second = matter.enter("2026-09-01", motion("1a"))
    denied = matter.enter("2026-09-10", ruling(second, "1a", "denied"))
    expect matter.fields("a", "status comply_by") == "excused -"
    expect matter.deficiencies() == "P1/1b:needs_discussion"

    expect matter.void(denied).status() == 204
    expect matter.fields("a", "stage comply_by") == "before_court 2026-08-15"
    _ = matter.enter("2026-09-10", ruling(second, "1a", "no_decision"))
    expect matter.fields("a", "stage") == "order_overdue"
  })
}
