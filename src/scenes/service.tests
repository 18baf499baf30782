// No entry comes before the service of a set that it cites.
import server/scenarios
import ../firm {
  Matter, add_requests, add_set, admin, discussion, extension, hire, motion, narrowing, objection,
  page_range, production, response, save_unchecked, set_details, settlement,
}
import ../main { with_server }

with main

test "a set's service can't be moved past an entry that cites it, until that's void" {
  with_server(() => {
    matter = Matter.open(admin(), served_on: "2026-06-01")
    objected = matter.enter("2026-06-05", objection("1a", "burden"))
    discussed = matter.enter("2026-06-06", discussion("1a"))
    sets = "{matter.path}/sets"
    before = admin().get(sets).body
    reply = admin().put("{sets}/P1", "\{{set_details("2026-06-10", "mail", "them")}}")
    expect reply.status() == 409 and reply.text_at("code") == "before_service"
    expect reply.contains("entry {objected} ")
    expect admin().get(sets).body == before
    expect matter.serve_on("2026-06-05").status() == 204

    _ = matter.void(objected)
    expect matter.serve_on("2026-06-10").contains("entry {discussed} ")
    _ = matter.void(discussed)
    expect matter.serve_on("2026-06-10").status() == 204
  })
}

test "pages may be delivered before service, but can't complete a request until then" {
  with_server(() => {
    matter = Matter.open(admin(), served_on: "2026-06-01")
    reply = matter.send("2026-05-20", production(page_range(1, 9), "1a", completes: "1a"))
    expect reply.status() == 400 and reply.text_at("code") == "before_service"
    expect admin().get("{matter.path}/entries").int_at("items.size") == 0

    expect matter.send("2026-05-20", production(page_range(1, 9), "1a")).status() == 201
    expect matter.column("reason") == "partly_produced no_response no_response no_response"
    expect matter.serve_on("2026-06-10").status() == 204

    _ = matter.enter("2026-06-12", production(page_range(10, 12), "1a", completes: "1a"))
    late = matter.serve_on("2026-06-15")
    expect late.status() == 409 and late.text_at("code") == "before_service"
  })
}

test "no kind of entry but a delivery gets before its set's service, by its date or a correction" {
  with_server(() => {
    matter = Matter.open(admin(), served_on: "2026-06-01")
    _ = add_set(admin(), matter.path, "P2", set_details("2026-05-01"))
    _ = add_requests(admin(), "{matter.path}/sets/P2", [1, 2])
    for happened in [
      response("1", "will_produce"),
      response("1a", "complete"),
      response("1", "none_exist"),
      objection("1", "burden"),
      objection("1", "burden", is_withholding: false),
      extension("1", until: "2027-04-01"),
      narrowing("1", `"drops": true`),
      narrowing("1", `"scope": "Since 2025"`),
      settlement("1"),
      discussion("1"),
      motion("1"),
      production(page_range(1, 9), "", completes: "1a"),
    ] {
      // Neither of these is held to P1's service.
      _ = matter.enter("2026-05-31", happened.replace("P1", "P2"))
      _ = matter.enter("2026-05-31", production(page_range(1, 9), "1"))

      expect (happened, matter.send("2026-05-31", happened).status()) == (happened, 400)
      id = matter.enter("2026-06-01", happened)
      expect (happened, matter.serve_on("2026-06-02").status()) == (happened, 409)
      _ = matter.void(id)
      expect matter.serve_on("2026-06-02").status() == 204
        and matter.serve_on("2026-06-01").status() == 204
    }
  })
}

test "when one clerk makes an entry as another moves service past it, only one succeeds" {
  happened = each(discussion("1"), production(page_range(1, 9), "1", completes: "1"))
  with_server(() => {
    matter = Matter.open(hire("cleo", "clerk"))
    statuses = matter.race(
      one => one.send("2027-02-01", happened).status(),
      other => other.serve_on("2027-02-02").status(),
    )

    expect statuses == [201, 409] or statuses == [400, 204]
  })
}

test "entries that were saved from before service still count, and only stop a later date" {
  with_server(() => {
    matter = Matter.open(admin(), served_on: "2026-06-10")
    save_unchecked("2026-06-05", objection("1a", "burden"))
    save_unchecked("2026-06-06", discussion("1a"))
    save_unchecked("2026-05-20", production(page_range(1, 9), "1b", completes: "1b"))
    expect matter.readiness("a") == "withheld ready 2026-06-05 2026-06-06"
    expect matter.column("reason") == "objection fully_produced no_response no_response"

    for (date, status) in [
      ("2026-06-11", 409),
      ("2026-06-10", 204),
      ("2026-06-08", 204),
      ("2026-06-09", 409),
    ] {
      expect (date, matter.serve_on(date).status()) == (date, status)
    }
  })
}
