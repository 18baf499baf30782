// How a scene runs the server, and the test that covers every route. The others are in scenes/.
import server/access_test { Customer }
import server/db { Schema }
import server/scenarios
import server/test_db
import ./firm {
  Matter, acceptance, add_requests, admin, discussion, extension, grant, hire, labeled, motion,
  narrowing, objection, page_range, production, recall, request_details, response, ruling,
  settlement, smith_v_acme, withdrawal,
}

with main

// Runs the real server beside an empty database, on a simulated network and clock. The clock starts
// on Monday 2027-03-01, at 09:00 UTC.
pub fn with_server(scene: fn()) { test_db.run(main, database.Migrations.steps, scene) }

// A clerk sends each kind of entry, so that the test below has a working call to every route.
fn set_up_firm(name: Str) -> Customer {
  (clerk, attorney) = (hire("{name} clerk", "clerk"), hire("{name} attorney", "attorney"))
  matter = Matter.open(clerk)
  _ = clerk.put(matter.path, smith_v_acme)
  _ = add_requests(clerk, "{matter.path}/sets/P1", [3, 4])
  _ = clerk.delete("{matter.path}/sets/P1/requests/4")
  _ = matter.enter("2027-02-01", production(page_range(1, 9), "1a"))
  _ = matter.enter("2027-02-02", acceptance(matter.enter("2027-02-02", recall(page_range(1, 2)))))
  _ = matter.enter(
    "2027-02-02",
    withdrawal(matter.enter("2027-02-01", objection("1b", "burden")), "1b"),
  )
  _ = matter.enter("2027-02-02", narrowing("2a", `"drops": true`))
  _ = matter.enter("2027-02-02", settlement("2b"))
  _ = matter.enter("2027-02-02", extension("2", until: "2027-02-20"))
  _ = matter.enter("2027-02-05", discussion("1"))
  moved = matter.enter("2027-02-06", motion("1"))
  _ = matter.enter("2027-02-07", ruling(moved, "1", "no_decision"))
  _ = matter.enter("2027-02-07", ruling(moved, "1a", "denied"))
  _ = matter.enter("2027-02-07", grant(moved, "1b", by: "2027-02-20"))
  _ = matter.void(matter.enter("2027-02-01", response("2", "complete")))
  _ = clerk.put("{matter.path}/sets/P1/requests/3", "\{{request_details(labeled("a c"))}}")
  _ = clerk.get("{matter.path}/sets/P1/requests/1/topics/a/pages")
  Customer {
    people: [clerk, attorney],
    staff: [admin()],
    staff_only: ["/accounts/*"],
    never_changes: [
      ([clerk, attorney], "select account::text from account"),
      ([attorney], "select lawsuit::text from lawsuit"),
      ([attorney], "select request_set::text from request_set"),
      ([attorney], "select request::text from request"),
      ([attorney], "select entry::text from entry where event ->> 'kind' <> 'discussion'"),
    ],
  }
}

// This finds each route by itself, including any that's added later.
test "each route keeps out strangers, and keeps each role to its own work" {
  set_time_limit(5m)
  access_test.run(with_server, set_up_firm, [:shared("/cases/*")], read_rows: test_db.rows)
}
