// Correcting a request never parts a topic from its entries.
import server/scenarios
import ../firm {
  Matter, admin, discussion, extension, grant, motion, objection, one_request_due_july_1,
  page_range, production, response, ruling, withdrawal,
}
import ../main { with_server }

with main

// The only request's topic a is "Test reports", and b is "Board minutes".
fn reports_and_minutes() -> Matter {
  matter = one_request_due_july_1()
  expect matter.correct([("a", "Test reports"), ("b", "Board minutes")]).status() == 204
  matter
}

// Expects the correction to be refused whole, because of the entry `id`.
fn expect_cited(matter: Matter, topics: [(Text, Text)], id: Int) {
  request = "{matter.path}/sets/P1/requests/1"
  before = admin().get(request).body
  reply = matter.correct(topics)
  expect reply.status() == 409
  expect reply.text_at("code") == "cited" and reply.contains("entry {id} ")
  expect admin().get(request).body == before
}

test "a correction can't leave out a topic whose whole request is cited, even one added since" {
  with_server(() => {
    matter = reports_and_minutes()
    objected = matter.enter("2026-06-20", objection("1", "burden"))
    _ = matter.enter(
      "2026-08-01",
      grant(matter.enter("2026-07-20", motion("1")), "1", by: "2026-08-15"),
    )
    _ = matter.enter("2026-08-10", production(page_range(1, 9), "1a", completes: "1a"))
    expect_cited(matter, [("a", "Test reports")], objected)
    expect matter.deficiencies() == "P1/1b:order_overdue"

    expect matter.correct([("a", "Test reports"), ("b", "Board minutes"), ("c", "Emails")]).status()
      == 204
    expect_cited(matter, [("a", "Test reports"), ("b", "Board minutes")], objected)
  })
}

test "an extension keeps no topic, and a withdrawal or ruling only those of what it refers to" {
  with_server(() => {
    matter = reports_and_minutes()
    _ = matter.enter("2026-06-10", extension("1", until: "2026-07-15"))
    _ = matter.enter(
      "2026-06-25",
      withdrawal(matter.enter("2026-06-20", objection("1a", "burden")), "1"),
    )
    _ = matter.enter(
      "2026-07-18",
      ruling(matter.enter("2026-07-16", motion("1a")), "1", "no_decision"),
    )
    discussed = matter.enter("2026-07-20", discussion("1"))
    expect_cited(matter, [("a", "Test reports")], discussed)

    _ = matter.void(discussed)
    expect matter.correct([("a", "Test reports")]).status() == 204
    expect matter.deficiencies() == "P1/1a:needs_discussion"
  })
}

test "an extension keeps its request from being deleted, until it's void" {
  with_server(() => {
    matter = reports_and_minutes()
    id = matter.enter("2026-06-10", extension("1", until: "2026-07-15"))
    expect matter.correct([("a", "Test reports")]).status() == 204

    request = "{matter.path}/sets/P1/requests/1"
    refused = admin().delete(request)
    expect refused.status() == 409 and refused.text_at("code") == "cited"
    expect matter.void(id).status() == 204
    expect admin().delete(request).status() == 204
  })
}

test "a correction can't move a wording from or to a label that an entry names" {
  with_server(() => {
    matter = reports_and_minutes()
    id = matter.enter("2026-06-20", response("1a", "none_exist"))
    expect_cited(matter, [("a", "Emails"), ("b", "Test reports"), ("c", "Board minutes")], id)
    expect_cited(matter, [("a", "Board minutes")], id)

    expect matter.correct([("a", "Lab reports"), ("b", "Emails"), ("c", "Board minutes")]).status()
      == 204
    expect matter.fields("a", "status") == "satisfied"
    expect matter.deficiencies() == "P1/1b:needs_discussion P1/1c:needs_discussion"
  })
}

test "a topic's history follows its label when the topics are reordered" {
  with_server(() => {
    matter = reports_and_minutes()
    _ = matter.enter("2026-06-20", response("1a", "none_exist"))
    expect matter.correct([("b", "Board minutes"), ("a", "Test reports")]).status() == 204
    expect matter.fields("a", "wording status") == "Test reports satisfied"
    expect matter.fields("b", "wording status") == "Board minutes unanswered"
  })
}

test "wordings may be swapped if entries only cite the whole request" {
  with_server(() => {
    matter = reports_and_minutes()
    _ = matter.enter("2026-06-20", response("1", "will_produce"))
    expect matter.correct([("a", "Board minutes"), ("b", "Test reports")]).status() == 204
  })
}

fn topic_count(matter: Matter) -> Int {
  admin().get("{matter.path}/sets/P1/requests/1").int_at("topics.size")
}

test "when one clerk cites a topic as another removes it, no topic is lost that was cited" {
  about = each("1", "1b")
  with_server(() => {
    matter = reports_and_minutes()

    // Each clerk then counts the topics.
    outcomes = matter.race(
      one => (one.send("2026-06-20", objection(about, "burden")).status(), topic_count(matter)),
      other => (other.correct([("a", "Test reports")]).status(), topic_count(matter)),
    )

    too_late = if about == "1" { 201 } else { 400 }
    expect outcomes == [(201, 2), (409, 2)] or outcomes == [(too_late, 1), (204, 1)]
  })
}

test "when one clerk answers a topic as another reletters it, the answer stays with its wording" {
  with_server(() => {
    matter = reports_and_minutes()
    answer = response("1a", "none_exist")
    swapped: List<(Text, Text)> = [("a", "Board minutes"), ("b", "Test reports")]

    // Each clerk then reads topic a.
    outcomes = matter.race(
      one => (one.send("2026-06-20", answer).status(), matter.fields("a", "wording")),
      other => (other.correct(swapped).status(), matter.fields("a", "wording")),
    )

    expect outcomes == [(201, "Test reports"), (409, "Test reports")]
      or outcomes == [(201, "Board minutes"), (204, "Board minutes")]
  })
}

test "when one clerk adds a topic to a cited request, another's correction doesn't remove it" {
  with_server(() => {
    matter = reports_and_minutes()
    _ = matter.enter("2026-06-20", objection("1", "burden"))
    statuses = matter.race(
      one => one.correct([("a", "Test reports"), ("b", "Board minutes"), ("c", "Emails")]).status(),
      other => other.correct([("a", "Lab reports"), ("b", "Board minutes")]).status(),
    )

    expect statuses == [204, 409] or statuses == [204, 204]
    expect matter.fields("c", "wording status") == "Emails withheld"
  })
}
