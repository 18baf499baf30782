// Responses, and how a topic is called finished and then reopened.
import server/scenarios
import ../firm {
  Matter, admin, discussion, due_july_1, motion, narrowing, objection, one_request_due_july_1,
  page_range, production, promise, response, ruling, settlement, withdrawal,
}
import ../main { with_server }

with main

// ## Responses

test "a response answers only the topics that it cites, until it's voided" {
  with_server(() => {
    matter = Matter.open(admin())
    _ = matter.enter("2027-02-01", promise("1a", by: "2027-04-01"))
    id = matter.enter("2027-02-01", response("2", "none_exist"))
    expect matter.column("status") == "promised unanswered satisfied satisfied"

    request = admin().get("{matter.path}/sets/P1/requests/1")
    expect request.text_at("topics.0.promised_by") == "2027-04-01"
    expect request.text_at("topics.0.deadline") == "2027-02-03"
    expect request.json_at("entries") == "[1]"

    _ = matter.void(id)
    expect matter.column("status") == "promised unanswered unanswered unanswered"
  })
}

test "the response with the latest date counts, whichever was entered last" {
  with_server(() => {
    matter = Matter.open(admin())
    _ = matter.enter("2027-02-10", response("1a 1b 2a", "will_produce"))
    _ = matter.enter("2027-02-09", response("1a", "none_exist"))
    _ = matter.enter("2027-02-10", response("1b", "none_exist"))
    _ = matter.enter("2027-02-11", response("2a", "complete"))
    expect matter.column("reason") == "will_produce none_exist nothing_produced no_response"
  })
}

// ## Finishing and reopening

// Topic a was objected to, called complete and discussed, and nothing exists for b. This returns
// the ids of the objection and of its withdrawal, on 07-15.
fn withdrawn_after_answers() -> (Matter, Int, Int) {
  matter = due_july_1()
  id = matter.enter("2026-06-20", objection("1a", "burden"))
  _ = matter.enter("2026-06-25", production(page_range(1, 9), "1a", completes: "1a"))
  _ = matter.enter("2026-06-25", response("1b", "none_exist"))
  _ = matter.enter("2026-07-10", discussion("1a"))
  lifted = matter.enter("2026-07-15", withdrawal(id, "1"))
  (matter, id, lifted)
}

test "lifting an objection reopens a topic that was called complete while it stood" {
  with_server(() => {
    (matter, _, _) = withdrawn_after_answers()
    expect matter.column("reason") == "partly_produced none_exist no_response no_response"
    expect matter.readiness("a") == "promised needs_discussion 2026-07-15 -"
    expect matter.deficiencies()
      == "P1/1a:needs_discussion P1/2a:needs_discussion P1/2b:needs_discussion"

    _ = matter.enter("2026-07-20", discussion("1a"))
    expect matter.readiness("a") == "promised ready 2026-07-15 2026-07-20"

    // It's open already, so a promise doesn't call for another discussion.
    _ = matter.enter("2026-07-25", response("1a", "will_produce"))
    expect matter.readiness("a") == "promised ready 2026-07-15 2026-07-20"
  })
}

test "an answer finishes a topic from the day that its objection was first lifted" {
  with_server(() => {
    (matter, id, lifted) = withdrawn_after_answers()
    _ = matter.enter("2026-07-15", response("1a", "complete"))
    expect matter.column("reason") == "fully_produced none_exist no_response no_response"
    _ = matter.enter("2026-07-25", withdrawal(id, "1a"))
    expect matter.column("reason") == "fully_produced none_exist no_response no_response"

    expect matter.void(lifted).status() == 204
    expect matter.column("reason") == "partly_produced none_exist no_response no_response"
    expect matter.readiness("a") == "promised needs_discussion 2026-07-25 -"
  })
}

test "lifting an objection reopens a topic after `none_exist`, unless it was only on record" {
  with_server(() => {
    for is_withholding in [true, false] {
      matter = due_july_1()
      id = matter.enter("2026-06-20", objection("1a", "burden", is_withholding))
      _ = matter.enter("2026-06-20", response("1a", "none_exist"))
      _ = matter.enter("2026-07-15", withdrawal(id, "1a"))
      if is_withholding {
        expect matter.column("reason") == "no_response no_response no_response no_response"
        expect matter.readiness("a") == "unanswered needs_discussion 2026-07-15 -"
        _ = matter.enter("2026-06-10", response("1a", "will_produce"))
        expect matter.column("reason") == "will_produce no_response no_response no_response"
      } else {
        expect matter.column("reason") == "none_exist no_response no_response no_response"
      }
    }
  })
}

test "pages reopen a topic of which none were said to exist, until it's called finished again" {
  with_server(() => {
    matter = due_july_1()
    _ = matter.enter("2026-06-20", response("1", "none_exist"))
    _ = matter.enter("2026-07-20", production(page_range(1, 9), "1a"))
    expect matter.column("reason") == "partly_produced none_exist no_response no_response"
    expect matter.readiness("a") == "promised needs_discussion 2026-07-20 -"

    _ = matter.enter("2026-07-22", discussion("1a"))
    _ = matter.enter("2026-07-25", production(page_range(10, 12), "1a"))
    expect matter.readiness("a") == "promised ready 2026-07-20 2026-07-22"

    _ = matter.enter("2026-07-30", response("1a", "complete"))
    expect matter.column("reason") == "fully_produced none_exist no_response no_response"
    _ = matter.enter("2026-08-05", production(page_range(13, 20), "1a"))
    expect matter.column("reason") == "fully_produced none_exist no_response no_response"
  })
}

test "`none_exist` outlasts that day's pages and a `complete`, but not a later day's pages" {
  with_server(() => {
    matter = due_july_1()
    _ = matter.enter("2026-06-20", response("1 2", "none_exist"))
    _ = matter.enter("2026-06-20", production(page_range(1, 9), "1a"))
    _ = matter.enter("2026-06-25", response("2", "complete"))
    _ = matter.enter("2026-07-20", production(page_range(10, 12), "1b 2a", completes: "1b"))
    expect matter.column("reason") == "none_exist fully_produced partly_produced none_exist"
  })
}

test "saying `complete` again leaves a topic ready, unless it was reopened in between" {
  with_server(() => {
    matter = due_july_1()
    _ = matter.enter("2026-06-20", response("1a", "complete"))
    _ = matter.enter("2026-07-10", discussion("1a"))
    _ = matter.enter("2026-07-15", response("1a", "complete"))
    expect matter.column("reason") == "nothing_produced no_response no_response no_response"
    expect matter.readiness("a") == "promised ready 2026-07-02 2026-07-10"

    _ = matter.enter("2026-07-12", response("1a", "will_produce"))
    expect matter.column("reason") == "nothing_produced no_response no_response no_response"
    expect matter.readiness("a") == "promised needs_discussion 2026-07-15 -"
  })
}

test "a promise that was kept gives no date once its topic is reopened" {
  with_server(() => {
    matter = one_request_due_july_1()
    _ = matter.enter("2026-06-20", promise("1", by: "2026-07-15"))
    _ = matter.enter("2026-07-15", production(page_range(1, 9), "1a", completes: "1a"))
    expect matter.fields("a", "status promised_by") == "satisfied 2026-07-15"

    _ = matter.enter("2026-10-01", response("1", "will_produce"))
    expect matter.fields("a", "reason promised_by") == "partly_produced -"
    expect matter.fields("b", "promised_by") == "2026-07-15"

    _ = matter.enter("2026-10-01", promise("1", by: "2026-10-31"))
    expect matter.fields("a", "promised_by") == "2026-10-31"
  })
}

test "a withdrawal only ends a promised date if its topic hadn't been dropped or denied by then" {
  with_server(() => {
    matter = one_request_due_july_1()
    objected = matter.enter("2026-06-20", objection("1", "burden"))
    _ = matter.enter("2026-06-20", promise("1", by: "2026-07-15"))
    _ = matter.enter("2026-07-15", production(page_range(1, 9), "1", completes: "1"))
    _ = matter.enter("2026-08-10", narrowing("1a", `"drops": true`))
    _ = matter.enter("2026-08-10", ruling(matter.enter("2026-07-20", motion("1b")), "1b", "denied"))
    for (date, shown) in [
      ("2026-08-20", "2026-07-15"),
      ("2026-08-10", "2026-07-15"),
      ("2026-08-09", "-"),
    ] {
      _ = matter.enter(date, withdrawal(objected, "1"))
      expect matter.fields("a", "status promised_by") == "dropped {shown}"
      expect matter.fields("b", "status promised_by") == "excused {shown}"
    }
  })
}

test "a settlement ends a promised date, unless its topic had been dropped by then" {
  with_server(() => {
    matter = one_request_due_july_1()
    _ = matter.enter("2026-06-20", objection("1", "burden"))
    _ = matter.enter("2026-06-20", promise("1", by: "2026-07-15"))
    _ = matter.enter("2026-07-15", production(page_range(1, 9), "1", completes: "1"))
    _ = matter.enter("2026-08-10", narrowing("1a", `"drops": true`))
    _ = matter.enter("2026-08-20", settlement("1"))
    expect matter.fields("a", "status promised_by") == "dropped 2026-07-15"
    expect matter.fields("b", "reason discuss_from promised_by") == "partly_produced 2026-08-20 -"
  })
}
