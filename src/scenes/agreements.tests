// What the sides agree to: extensions, narrowings and settlements.
import server/scenarios
import ../firm {
  Matter, add_requests, add_set, admin, discussed_objection, discussion, extension, grant, hire,
  motion, narrowing, objection, one_request_due_july_1, page_range, production, promise, recall,
  response, save_unchecked, set_details, settlement, withdrawal,
}
import ../main { with_server }

with main

// ## Extensions

test "an extension moves only the request that it names, and only later" {
  with_server(() => {
    (matter, other) = (Matter.open(admin()), Matter.open(admin()))
    _ = add_set(admin(), matter.path, "P2", set_details("2027-01-04"))
    _ = add_requests(admin(), "{matter.path}/sets/P2", [1])

    id = matter.enter("2027-02-01", extension("1", until: "2027-03-15"))
    _ = matter.enter("2027-02-02", extension("1", until: "2027-02-20"))
    _ = matter.enter("2027-01-20", extension("2", until: "2027-01-25"))
    expect matter.column("deadline") == "2027-03-15 2027-03-15 2027-02-03 2027-02-03"
    expect other.column("deadline") == "2027-02-03 2027-02-03 2027-02-03 2027-02-03"
    same_number = admin().get("{matter.path}/sets/P2/requests/1")
    expect same_number.text_at("topics.0.deadline") == "2027-02-03"

    _ = matter.void(id)
    expect matter.column("deadline") == "2027-02-20 2027-02-20 2027-02-03 2027-02-03"
    expect matter.send("2027-02-01", extension("1a", until: "2027-03-15")).status() == 400
  })
}

test "an extension or a promise may run to its own day, but not to an earlier one" {
  with_server(() => {
    matter = one_request_due_july_1()
    for reply in [
      matter.send("2026-12-20", extension("1", until: "2026-01-15")),
      matter.send("2026-06-20", promise("1a", by: "2026-06-19")),
    ] {
      expect reply.status() == 400 and reply.text_at("code") == "before_entry"
      expect reply.contains("it gives a day that's before its own date")
    }

    expect admin().get("{matter.path}/entries").int_at("items.size") == 0
    expect matter.fields("a", "reason") == "no_response"

    expect matter.send("2026-06-20", extension("1", until: "2026-06-20")).status() == 201
    expect matter.send("2026-06-20", promise("1a", by: "2026-06-20")).status() == 201
    expect matter.fields("a", "deadline promised_by") == "2026-07-01 2026-06-20"
  })
}

test "an extension or a promise that was saved with an earlier day stays, and counts" {
  with_server(() => {
    matter = one_request_due_july_1()
    save_unchecked("2026-12-20", extension("1", until: "2026-08-15"))
    save_unchecked("2026-06-20", promise("1a", by: "2026-06-19"))
    expect matter.fields("a", "deadline promised_by") == "2026-08-15 2026-06-19"
    docket = admin().get("{matter.path}/entries")
    expect docket.text_at("items.0.event.until") == "2026-08-15"
    expect docket.text_at("items.1.event.promised_by") == "2026-06-19"
    expect matter.void(1).status() == 204
  })
}

// ## Narrowings

test "a narrowing drops a topic, or leaves it owed in its latest scope" {
  with_server(() => {
    matter = Matter.open(admin())
    _ = matter.enter("2027-02-01", objection("1", "overbreadth"))
    _ = matter.enter("2027-02-05", narrowing("1a", `"drops": true`))
    _ = matter.enter("2027-02-09", narrowing("2a", `"scope": "Since 2025"`))
    _ = matter.enter("2027-02-05", narrowing("1b 2a", `"scope": "Since 2020"`))
    expect matter.column("status") == "dropped withheld unanswered unanswered"
    request = admin().get("{matter.path}/sets/P1/requests/2")
    expect request.text_at("topics.0.narrowed_to") == "Since 2025"

    for terms in [`"drops": false`, `"drops": true, "scope": "Less"`] {
      expect matter.send("2027-02-05", narrowing("2b", terms)).status() == 400
    }
  })
}

test "a later narrowing to a scope doesn't bring back a dropped topic" {
  with_server(() => {
    matter = Matter.open(admin())
    id = matter.enter("2027-02-05", narrowing("1a", `"drops": true`))
    _ = matter.enter("2027-02-09", narrowing("1a", `"scope": "Since 2025"`))
    expect matter.column("status") == "dropped unanswered unanswered unanswered"
    _ = matter.void(id)
    expect matter.readiness("a") == "unanswered needs_discussion 2027-02-09 -"
  })
}

test "a wider scope doesn't reopen a topic that was satisfied" {
  with_server(() => {
    matter = one_request_due_july_1()
    _ = matter.enter("2026-06-20", narrowing("1a", `"scope": "2024 only"`))
    _ = matter.enter("2026-06-25", production(page_range(1, 9), "1a", completes: "1a"))
    _ = matter.enter("2026-07-15", narrowing("1a", `"scope": "2020 to 2024"`))
    expect matter.fields("a", "status reason narrowed_to")
      == "satisfied fully_produced 2020 to 2024"
    expect matter.deficiencies() == "P1/1b:needs_discussion"
  })
}

// ## Settlements

test "a settlement lifts an objection from the topics that it cites, until it's voided" {
  with_server(() => {
    (matter, _) = discussed_objection("1")
    id = matter.enter("2026-07-15", settlement("1a"))
    expect matter.fields("a", "status reason stage discuss_from narrowed_to grounds")
      == "unanswered no_response needs_discussion 2026-07-15 2024 only []"
    expect matter.fields("b", "status stage") == "withheld ready"

    _ = matter.enter("2026-07-20", production(page_range(1, 9), "1a", completes: "1a"))
    expect matter.fields("a", "status reason stage") == "satisfied fully_produced closed"
    expect matter.deficiencies() == "P1/1b:ready P1/2a:needs_discussion P1/2b:needs_discussion"

    expect matter.void(id).status() == 204
    expect matter.fields("a", "status stage pages_produced narrowed_to") == "withheld ready 9 -"
  })
}

test "a narrowing only settles if it says so, and a later withdrawal then changes nothing" {
  with_server(() => {
    (matter, id) = discussed_objection("1")
    _ = matter.enter("2026-06-25", production(page_range(1, 9), "1a"))
    _ = matter.enter("2026-07-15", narrowing("1a", `"scope": "Since 2020", "settles": false`))
    expect matter.fields("a", "status stage") == "withheld ready"

    _ = matter.enter("2026-07-16", settlement("1a"))
    expect matter.fields("a", "status reason stage discuss_from")
      == "promised partly_produced needs_discussion 2026-07-16"
    _ = matter.enter("2026-07-16", discussion("1a"))
    expect matter.readiness("a") == "promised ready 2026-07-16 2026-07-16"
    expect matter.send("2026-07-25", withdrawal(id, "1a")).status() == 201
    expect matter.readiness("a") == "promised ready 2026-07-16 2026-07-16"
  })
}

test "a settlement lifts an objection of its own day, but not of a later one" {
  with_server(() => {
    (matter, _) = discussed_objection("1")
    _ = matter.enter("2026-07-15", settlement("1a"))
    _ = matter.enter("2026-07-15", objection("1a", "burden"))
    expect matter.fields("a", "status grounds") == "unanswered []"
    _ = matter.enter("2026-07-16", objection("1a", "privilege"))
    expect matter.fields("a", "status stage discuss_from grounds")
      == "withheld needs_discussion 2026-07-16 [privilege]"
  })
}

test "a settlement only narrows a topic that had no objection, and moves no deadline" {
  with_server(() => {
    matter = one_request_due_july_1()
    _ = matter.enter("2026-06-20", objection("1a", "overbreadth"))
    _ = matter.enter("2026-06-20", response("1b", "none_exist"))
    _ = matter.enter("2026-06-20", extension("1", until: "2030-01-31"))
    expect matter.deficiencies() == "P1/1a:not_yet_due"

    _ = matter.enter("2026-06-25", settlement("1"))
    expect matter.fields("a", "status stage narrowed_to") == "unanswered not_yet_due 2024 only"
    expect matter.fields("b", "status narrowed_to") == "satisfied 2024 only"
    expect matter.deficiencies() == ""
  })
}

test "a settlement doesn't lift a contested recall" {
  with_server(() => {
    (matter, _) = discussed_objection("1")
    _ = matter.enter("2026-06-25", production(page_range(1, 9), "1a"))
    _ = matter.enter("2026-07-05", recall(page_range(1, 3)))
    _ = matter.enter("2026-07-15", settlement("1a"))
    expect matter.fields("a", "status reason stage discuss_from")
      == "withheld pages_recalled ready 2026-07-05"
    expect matter.fields("a", "grounds pages_produced pages_recalled") == "[] 6 3"
  })
}

test "a settlement ends no motion and no order" {
  with_server(() => {
    (matter, _) = discussed_objection("1")
    id = matter.enter("2026-07-20", motion("1a"))
    _ = matter.enter("2026-07-25", settlement("1a"))
    expect matter.fields("a", "status stage motion") == "unanswered before_court {id}"
    _ = matter.enter("2026-07-30", production(page_range(1, 9), "1a", completes: "1a"))
    expect matter.fields("a", "status stage motion") == "satisfied closed {id}"

    _ = matter.enter("2026-08-10", grant(id, "1a", by: "2026-08-31"))
    _ = matter.enter("2026-08-15", settlement("1a"))
    expect matter.fields("a", "status stage comply_by") == "promised order_overdue 2026-08-31"
  })
}

test "a settlement needs a scope and a clerk" {
  with_server(() => {
    (matter, _) = discussed_objection("1")
    for terms in [
      `"settles": true, "drops": true`,
      `"settles": true, "drops": true, "scope": "2024 only"`,
      `"settles": true`,
      `"settles": "yes", "scope": "2024 only"`,
      `"settles": null, "scope": "2024 only"`,
    ] {
      expect (terms, matter.send("2026-07-15", narrowing("1a", terms)).status()) == (terms, 400)
    }

    as_attorney = matter.worked_by(hire("ada", "attorney"))
    expect as_attorney.send("2026-07-15", settlement("1a")).status() == 403
    expect admin().get("{matter.path}/entries").int_at("items.size") == 2
    expect matter.fields("a", "status stage") == "withheld ready"
  })
}

test "a settlement reopens a topic that was called complete while its objection stood" {
  with_server(() => {
    (matter, id) = discussed_objection("1")
    _ = matter.enter("2026-06-25", production(page_range(1, 9), "1a", completes: "1a"))
    _ = matter.enter("2026-07-15", settlement("1a"))
    expect matter.fields("a", "status reason stage discuss_from")
      == "promised partly_produced needs_discussion 2026-07-15"
    _ = matter.enter("2026-07-15", response("1a", "complete"))
    expect matter.fields("a", "reason") == "fully_produced"

    // These find nothing left to lift.
    for happened in [settlement("1a"), withdrawal(id, "1a")] {
      _ = matter.enter("2026-07-25", happened)
      expect matter.fields("a", "reason") == "fully_produced"
    }
  })
}

test "voiding a settlement brings back the objections that it alone had settled" {
  with_server(() => {
    (matter, id) = discussed_objection("1")
    _ = matter.enter("2026-06-25", settlement("1a"))
    withdrawn = matter.enter("2026-06-30", objection("1", "overbreadth"))
    _ = matter.enter("2026-06-30", objection("1a", "privilege"))
    settled = matter.enter("2026-07-15", settlement("1"))
    _ = matter.enter("2026-07-20", withdrawal(withdrawn, "1"))
    expect matter.fields("a", "grounds") == "[]" and matter.fields("b", "grounds") == "[]"

    expect matter.void(settled).status() == 204
    expect matter.fields("a", "grounds") == "[privilege]"
    expect matter.fields("b", "grounds") == "[burden]"

    // The first settlement doesn't keep its objection from being voided.
    expect matter.void(id).status() == 204
    expect matter.fields("b", "status") == "unanswered"
  })
}

test "the docket shows `settles`, which is false for a narrowing that was saved without it" {
  with_server(() => {
    (matter, _) = discussed_objection("1")
    save_unchecked("2026-07-15", narrowing("1a", `"drops": false, "scope": "Since 2020"`))
    _ = matter.enter("2026-07-15", narrowing("1a", `"scope": "Since 2022"`))
    _ = matter.enter("2026-07-15", settlement("1b"))
    docket = admin().get("{matter.path}/entries")
    expect [2, 3, 4].map(at => docket.json_at("items.{at}.event.settles"))
      == ["false", "false", "true"]
    expect matter.readiness("a") == "withheld ready 2026-06-20 2026-07-10"
  })
}

test "when one clerk settles an objection as another voids it, both succeed" {
  with_server(() => {
    (matter, id) = discussed_objection("1")
    statuses = matter.race(
      one => one.send("2026-07-15", settlement("1a")).status(),
      other => other.void(id).status(),
    )

    expect statuses == [201, 204]
    expect matter.readiness("a") == "unanswered needs_discussion 2026-07-15 -"
    expect matter.readiness("b") == "unanswered ready 2026-07-02 2026-07-10"
  })
}
