// When a discussion makes a topic ready for a motion.
import server/scenarios { kill, start, wait }
import ../firm {
  Matter, acceptance, admin, discussion, due_july_1, extension, hire, motion, narrowing, objection,
  page_range, production, promise, recall, response, ruling, set_details, withdrawal,
}
import ../main { with_server }

with main

test "a late topic is ready once it has been discussed after its deadline" {
  with_server(() => {
    matter = Matter.open(admin())
    _ = matter.enter("2027-02-01", response("2b", "none_exist"))
    _ = matter.enter("2027-02-03", discussion("1b"))
    id = matter.enter("2027-02-04", discussion("1a 2"))
    expect matter.column("stage") == "ready needs_discussion ready closed"

    // A promise doesn't undo the discussion, but an agreed extension does.
    _ = matter.enter("2027-02-05", promise("1a", by: "2027-12-31"))
    _ = matter.enter("2027-02-05", extension("2", until: "2027-02-20"))
    expect matter.column("stage") == "ready needs_discussion needs_discussion closed"
    expect admin().get("{matter.path}/sets/P1/requests/2").text_at("topics.0.discuss_from")
      == "2027-02-21"

    _ = matter.void(id)
    expect not matter.column("stage").contains("ready")
  })
}

test "a discussed objection is ready when its deadline ends at the court, and no sooner" {
  with_server(() => {
    matter = Matter.open(admin())
    _ = matter.enter("2027-02-01", extension("1 2", until: "2027-03-01"))
    _ = matter.enter("2027-02-10", objection("1", "burden"))
    _ = matter.enter("2027-02-09", discussion("1b"))
    _ = matter.enter("2027-02-10", discussion("1a 2"))

    // Midnight in Los Angeles is 23 hours after the scene began.
    kill()
    wait(22h + 55m)
    start([])
    expect matter.column("stage") == "not_yet_due not_yet_due not_yet_due not_yet_due"
    wait(10m)
    expect matter.column("stage") == "ready needs_discussion needs_discussion needs_discussion"
  })
}

test "a discussion doesn't cover a deficiency that came after it" {
  with_server(() => {
    matter = Matter.open(admin())
    _ = matter.enter("2027-02-01", production(page_range(1, 9), "1a", completes: "1a"))
    _ = matter.enter("2027-02-01", response("1b", "none_exist"))
    id = matter.enter("2027-02-01", objection("2a", "burden"))
    _ = matter.enter("2027-02-05", discussion("1 2"))
    expect matter.column("stage") == "closed closed ready ready"

    _ = matter.enter("2027-02-10", recall(page_range(1, 1)))
    _ = matter.enter("2027-02-10", response("1b", "will_produce"))
    _ = matter.enter("2027-02-10", withdrawal(id, "2a"))
    _ = matter.enter("2027-02-10", narrowing("2b", `"scope": "Since 2025"`))
    expect not matter.column("stage").contains("ready")
    _ = matter.enter("2027-02-10", discussion("1 2"))
    expect matter.column("stage") == "ready ready ready ready"
  })
}

test "a discussion from before a recall doesn't count again when the pages come back" {
  with_server(() => {
    matter = due_july_1()
    _ = matter.enter("2026-06-20", production(page_range(1, 100), "1a"))
    _ = matter.enter("2026-07-10", discussion("1"))
    _ = matter.enter("2026-07-15", recall(page_range(41, 60)))
    _ = matter.enter("2026-07-20", production(page_range(41, 60), "1"))
    expect matter.readiness("a") == "promised needs_discussion 2026-07-15 -"

    // The pages weren't yet b's when they were recalled.
    expect matter.readiness("b") == "promised ready 2026-07-02 2026-07-10"

    _ = matter.enter("2026-07-16", discussion("1a"))
    expect matter.readiness("a") == "promised ready 2026-07-15 2026-07-16"
  })
}

test "correcting a set's date takes back a readiness that rested on it" {
  with_server(() => {
    matter = Matter.open(admin())
    _ = matter.enter("2027-02-04", discussion("1"))
    expect matter.deficiencies("?stage=ready") == "P1/1a:ready P1/1b:ready"
    for (served_on, stage) in [("2027-01-05", "needs_discussion"), ("2027-02-04", "not_yet_due")] {
      expect admin().put("{matter.path}/sets/P1", "\{{set_details(served_on)}}").status() == 204
      expect matter.column("stage") == "{stage} {stage} {stage} {stage}"
    }
  })
}

test "an attorney may record a discussion, and nothing else" {
  with_server(() => {
    matter = Matter.open(admin()).worked_by(hire("ada", "attorney"))
    id = matter.enter("2027-02-05", discussion("1"))
    others = [
      response("1", "complete"),
      objection("1", "burden"),
      withdrawal(id, "1"),
      extension("1", until: "2027-04-01"),
      narrowing("1", `"drops": true`),
      production(page_range(1, 9), "1"),
      recall(page_range(1, 9)),
      acceptance(id),
      motion("1"),
      ruling(id, "1", "no_decision"),
    ]

    for other in others { expect matter.send("2027-02-05", other).status() == 403 }
    expect matter.void(id).status() == 403
    expect matter.column("stage") == "ready ready needs_discussion needs_discussion"
  })
}
