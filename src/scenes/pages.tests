// Delivering pages, and recalling them.
import server/scenarios
import ../firm {
  Matter, acceptance, admin, discussion, due_july_1, one_request_due_july_1, page_range, production,
  recall, response,
}
import ../main { with_server }

with main

// ## Productions

test "a rolling production satisfies a topic once it's called complete" {
  with_server(() => {
    matter = Matter.open(admin())
    _ = matter.enter("2027-02-01", production(page_range(1, 100), "1"))
    expect matter.column("reason") == "partly_produced partly_produced no_response no_response"

    _ = matter.enter("2027-02-08", production(page_range(51, 120), "1a", completes: "1a 2a"))
    _ = matter.enter("2027-02-08", production(page_range(1, 10, "ACME-EMAIL"), "1a"))
    expect matter.column("status") == "satisfied promised promised unanswered"
    expect matter.column("pages_produced") == "130 100 0 0"
    expect admin().get("{matter.path}/sets/P1/requests/1/topics/a/pages").json_at("produced")
      == "[{page_range(1, 120)},{page_range(1, 10, "ACME-EMAIL")}]"

    _ = matter.enter("2027-02-15", response("1b", "complete"))
    _ = matter.enter("2027-02-15", response("1a", "will_produce"))
    expect matter.column("status") == "promised satisfied promised unanswered"
  })
}

test "pages may predate their request, but a range has to make sense" {
  with_server(() => {
    matter = Matter.open(admin())
    expect matter.send("2027-01-01", production(page_range(1, 5), "1")).status() == 201
    for range in [page_range(5, 4), page_range(-1, 4), page_range(1, 4, "acme")] {
      expect matter.send("2027-02-01", production(range, "1")).status() == 400
    }

    unknown = production(page_range(1, 5), "1", completes: "1c")
    expect matter.send("2027-02-01", unknown).text_at("code") == "unknown_topic"
  })
}

// ## Recalls

test "recalled pages stop counting for every topic, until they're delivered on a later day" {
  with_server(() => {
    matter = Matter.open(admin())
    _ = matter.enter("2027-02-01", production(page_range(1, 100), "1a", completes: "1a"))
    _ = matter.enter("2027-02-01", production(page_range(1, 100, "SMITH"), "1b", completes: "1b"))
    _ = matter.enter("2027-02-10", recall(page_range(41, 60)))

    // Entering the pages again, as to cite another topic, doesn't bring them back.
    _ = matter.enter("2027-02-01", production(page_range(41, 50), "2a", completes: "2a"))
    _ = matter.enter("2027-02-10", production(page_range(41, 60), ""))
    expect matter.column("status") == "withheld satisfied withheld unanswered"
    expect matter.column("pages_produced") == "80 100 0 0"
    expect matter.column("pages_recalled") == "20 0 10 0"

    _ = matter.enter("2027-02-11", production(page_range(41, 50), ""))
    expect matter.column("reason") == "pages_recalled fully_produced fully_produced no_response"
    stamped = admin().get("{matter.path}/sets/P1/requests/1/topics/a/pages")
    expect stamped.json_at("produced") == "[{page_range(1, 50)},{page_range(61, 100)}]"
    expect stamped.json_at("recalled") == "[{page_range(51, 60)}]"
  })
}

test "an accepted recall isn't a withholding, but its pages still don't count" {
  with_server(() => {
    matter = Matter.open(admin())
    delivery = matter.enter("2027-02-01", production(page_range(1, 10), "1a", completes: "1a"))
    _ = matter.enter("2027-02-01", production(page_range(10, 10), "1b", completes: "1b"))
    id = matter.enter("2027-02-10", recall(page_range(10, 10)))
    expect matter.send("2027-02-12", acceptance(delivery)).text_at("code") == "unknown_entry"
    _ = matter.enter("2027-02-12", acceptance(id))
    expect matter.column("reason") == "fully_produced nothing_produced no_response no_response"
    expect matter.column("pages_produced") == "9 0 0 0"
    expect matter.void(id).text_at("code") == "cited"
  })
}

test "accepting one recall of a page doesn't settle another" {
  with_server(() => {
    matter = due_july_1()
    _ = matter.enter("2026-06-20", production(page_range(1, 100), "1a", completes: "1a"))
    contested = matter.enter("2026-07-05", recall(page_range(41, 60)))
    _ = matter.enter("2026-07-06", discussion("1a"))
    _ = matter.enter(
      "2026-07-11",
      acceptance(matter.enter("2026-07-10", recall(page_range(41, 70)))),
    )
    expect matter.deficiencies("?stage=ready") == "P1/1a:ready"
    expect matter.readiness("a") == "withheld ready 2026-07-05 2026-07-06"

    _ = matter.enter("2026-07-12", acceptance(contested))
    expect matter.column("reason") == "fully_produced no_response no_response no_response"
    expect matter.column("pages_produced") == "70 0 0 0"
  })
}

test "recalling the same pages again calls for a new discussion" {
  with_server(() => {
    matter = due_july_1()
    _ = matter.enter("2026-06-20", production(page_range(1, 9), "1a"))
    _ = matter.enter("2026-07-05", recall(page_range(1, 2)))
    _ = matter.enter("2026-07-06", discussion("1a"))
    expect matter.readiness("a") == "withheld ready 2026-07-05 2026-07-06"
    _ = matter.enter("2026-07-10", recall(page_range(1, 2)))
    expect matter.readiness("a") == "withheld needs_discussion 2026-07-10 -"
  })
}

test "a recall has to name pages that had been delivered" {
  with_server(() => {
    matter = Matter.open(admin())
    _ = matter.enter("2027-02-01", production(page_range(10, 20), "1"))
    for range in [page_range(1, 9), page_range(21, 30), page_range(10, 20, "ACNE")] {
      expect matter.send("2027-02-10", recall(range)).text_at("code") == "not_delivered"
    }

    expect matter.send("2027-01-31", recall(page_range(10, 20))).text_at("code") == "not_delivered"
    expect matter.send("2027-02-01", recall(page_range(1, 10))).status() == 201
    expect matter.send("2027-02-01", recall(page_range(20, 30))).status() == 201
    expect matter.column("pages_produced") == "9 9 0 0"
  })
}

test "each of a recall's ranges is checked, against all of a production's deliveries" {
  with_server(() => {
    matter = Matter.open(admin())
    deliveries =
      [page_range(1, 9), page_range(21, 29)].map(range => "\{\"pages\": {range}, \"about\": []}")
    _ = matter.enter(
      "2027-02-01",
      firm.event("production", "\"deliveries\": [{deliveries.join(", ")}]"),
    )
    mistyped = recall("{page_range(5, 5)}, {page_range(15, 15)}")
    expect matter.send("2027-02-10", mistyped).text_at("code") == "not_delivered"
    expect matter.send("2027-02-10", mistyped.replace("15", "25")).status() == 201
  })
}

test "a recall outlasts its production's voiding, and applies when that's entered again" {
  with_server(() => {
    matter = one_request_due_july_1()
    delivery = production(page_range(1, 9), "1a", completes: "1a")
    id = matter.enter("2026-06-25", delivery)
    _ = matter.enter("2026-07-05", recall(page_range(1, 3)))
    expect matter.void(id).status() == 204
    expect matter.fields("a", "reason pages_produced pages_recalled") == "no_response 0 0"

    _ = matter.enter("2026-06-25", delivery)
    expect matter.fields("a", "status reason pages_produced pages_recalled discuss_from")
      == "withheld pages_recalled 6 3 2026-07-05"
  })
}
