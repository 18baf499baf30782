// Making and voiding entries, and keeping them whatever happens.
import json
import sql
import server/db
import server/scenarios { Reply, kill, start }
import server/test_db
import ../firm {
  Matter, add_requests, add_set, admin, discussion, extension, hire, is_taken, labeled, motion,
  narrowing, objection, one_request_due_july_1, page_range, production, response, ruling,
  set_details, withdrawal,
}
import ../main { with_server }

with main

test "an entry has to cite what exists, and fall between its service and today" {
  with_server(() => {
    matter = Matter.open(admin())
    expect matter.send("2027-02-01", response("3", "complete")).text_at("code") == "unknown_request"
    expect matter.send("2027-02-01", response("1c", "complete")).text_at("code") == "unknown_topic"
    expect matter.send("2027-01-03", response("1", "complete")).text_at("code") == "before_service"
    expect matter.send("2027-03-02", response("1", "complete")).text_at("code") == "future_date"
    expect matter.send("2027-02-01", response("", "complete")).status() == 400
    expect admin().get("{matter.path}/entries").int_at("items.size") == 0
  })
}

// An event for each place in which topics can be cited. The ids are an objection's and a motion's.
fn events_about(about: Str, objected: Int, moved: Int) -> List<Text> {
  [
    response(about, "complete"),
    objection(about, "burden"),
    withdrawal(objected, about),
    narrowing(about, `"drops": true`),
    discussion(about),
    motion(about),
    ruling(moved, about, "no_decision"),
    production(page_range(1, 9), about),
    production(page_range(1, 9), "", completes: about),
  ]
}

test "each citation is checked, in every kind of entry" {
  with_server(() => {
    matter = Matter.open(admin())
    id = matter.enter("2027-02-01", objection("1 2", "burden"))
    moved = matter.enter("2027-02-01", motion("1 2"))
    for happened in events_about("1 2 3", id, moved) + [extension("1 2 3", until: "2027-04-01")] {
      expect matter.send("2027-02-01", happened).text_at("code") == "unknown_request"
    }

    for happened in events_about("1 2 2ac", id, moved) {
      expect matter.send("2027-02-01", happened).text_at("code") == "unknown_topic"
    }

    for happened in events_about("1 2 2ab", id, moved) {
      expect matter.send("2027-02-01", happened).status() == 201
    }
  })
}

test "an entry may be dated on the day that the last of its sets was served, and no earlier" {
  with_server(() => {
    matter = Matter.open(admin())
    _ = add_set(admin(), matter.path, "P2", set_details("2027-02-01"))
    _ = add_requests(admin(), "{matter.path}/sets/P2", [2])
    both = discussion("1 2").replace(`"P1", "request": 2`, `"P2", "request": 2`)
    expect matter.send("2027-01-31", both).text_at("code") == "before_service"
    expect matter.send("2027-01-31", discussion("1 2")).status() == 201
    expect matter.send("2027-02-01", both).status() == 201
  })
}

test "the docket is paged in the order of entry, and shows a note only where there's one" {
  with_server(() => {
    matter = one_request_due_july_1()
    docket = "{matter.path}/entries"
    noted = "\{\"date\": \"2026-07-12\", \"event\": {discussion("1a")}, \"note\": \"By phone\"}"
    expect admin().post(docket, noted).status() == 201
    _ = matter.enter("2026-07-11", discussion("1a"))
    _ = matter.enter("2026-07-10", discussion("1a"))

    first = admin().get("{docket}?limit=2")
    expect dates_and_notes(first) == ["2026-07-12 By phone", "2026-07-11 -"]
    rest = admin().get("{docket}?limit=2&after={first.text_at("next")}")
    expect dates_and_notes(rest) == ["2026-07-10 -"]
    expect json.parse(rest.body).root().get("next") is none
  })
}

fn dates_and_notes(page: Reply) -> List<Text> {
  docket = json.parse(page.body)
  var shown = List<Text>()
  for entry in docket.at("items").items() {
    note = if entry.get("note") is some(given) { given.text() } else { "-" }
    shown.push("{entry.at("date").text()} {note}")
  }

  shown
}

test "a voided entry stays on record, even after a crash" {
  with_server(() => {
    (matter, other) = (Matter.open(hire("cleo", "clerk")), Matter.open(admin()))
    id = matter.enter("2027-02-01", response("1a", "complete"))
    expect other.void(id).status() == 404
    expect matter.void(id).status() == 204
    expect matter.void(id).text_at("code") == "already_void"

    kill()
    start([])
    docket = admin().get("{matter.path}/entries")
    expect docket.text_at("items.0.event.answer") == "complete"
    expect docket.text_at("items.0.void_reason") == "Entered by mistake"
    expect docket.int_at("items.0.entered_by") == 2 and docket.int_at("items.0.voided_by") == 2
  })
}

test "the database refuses to rewrite, delete or revive an entry" {
  with_server(() => {
    matter = Matter.open(admin())
    _ = matter.enter("2027-02-01", response("1", "complete"))
    _ = matter.void(matter.enter("2027-02-01", response("2", "complete")))
    before = admin().get("{matter.path}/entries").body
    with db.Pool = db.new_pool(), db.Db = test_db.of_scene() {
      expect db.transaction(tx => tx.execute("delete from entry")) fails _
      expect db.transaction(tx => tx.execute("update entry set note = 'x' where id = 1")) fails _
      expect db.transaction(
        tx => tx.execute(
          "update entry set voided_by = null, voided_at = null, void_reason = null where id = 2"
        )
      ) fails _
    }

    expect admin().get("{matter.path}/entries").body == before

    // The same connection may void one, so it was the rules that refused the others.
    with db.Pool = db.new_pool(), db.Db = test_db.of_scene() {
      db.transaction(
        tx => tx.must_change(
          "update entry set voided_by = 1, voided_at = now(), void_reason = 'x' where id = 1"
        )
      )
    }
  })
}

// These tell two kinds of SQL fragment apart.
type Voiding {}
type Rewrite {}

test "the database refuses a change to any column of an entry, even along with voiding it" {
  with_server(() => {
    (matter, _) = (Matter.open(hire("cleo", "clerk")), Matter.open(admin()))
    _ = matter.enter(
      "2027-02-10",
      withdrawal(matter.enter("2027-02-01", objection("1", "burden")), "1"),
    )
    voiding: sql.Fragment<Voiding> = "voided_by = 1, voided_at = now(), void_reason = 'x'"
    changes: List<sql.Fragment<Rewrite>> = [
      "id = 9",
      "lawsuit_id = 2",
      "date = date + 1",
      "event = event - 'about'",
      "note = 'x'",
      "entered_by = 1",
      "entered_at = entered_at - interval '1 day'",
      "refers_to = null",
      "bytes = 0",
      "page_ranges = 1",
    ]

    // There's a change for each column but the three of `voiding`, so a new one can't be missed.
    columns = test_db.rows("select 1 from information_schema.columns where table_name = 'entry'")
    expect columns.size == changes.size + 3

    for at, change in changes {
      expect (at, is_taken("update entry set {change} where id = 2")) == (at, false)
      expect (at, is_taken("update entry set {change}, {voiding} where id = 2")) == (at, false)
    }

    expect is_taken("update entry set {voiding} where id = 2")
    expect not is_taken("update entry set void_reason = 'y' where id = 2")
  })
}

test "the database refuses to empty the docket" {
  with_server(() => {
    matter = Matter.open(admin())
    _ = matter.enter("2027-02-01", response("1", "complete"))
    expect not is_taken("truncate entry")
    expect not is_taken("truncate lawsuit cascade")
    expect admin().get("{matter.path}/entries").int_at("items.size") == 1
  })
}

test "a topic that an entry cites can't be removed until that's void" {
  with_server(() => {
    matter = Matter.open(admin())
    id = matter.enter("2027-02-01", response("1b", "complete"))
    request = "{matter.path}/sets/P1/requests/1"
    expect matter.correct(labeled("a")).text_at("code") == "cited"
    expect matter.correct(labeled("b c")).status() == 204
    expect admin().delete(request).text_at("code") == "cited"

    // That doesn't hold back another set's request of the same number.
    _ = add_set(admin(), matter.path, "P2", set_details("2027-01-04"))
    _ = add_requests(admin(), "{matter.path}/sets/P2", [1])
    expect admin().delete(request.replace("P1", "P2")).status() == 204

    _ = matter.void(id)
    expect admin().delete(request).status() == 204
  })
}

test "when one clerk cites a request as another deletes it, only one succeeds" {
  with_server(() => {
    matter = Matter.open(hire("cleo", "clerk"))
    statuses = matter.race(
      one => one.send("2027-02-01", response("1", "complete")).status(),
      other => other.clerk.delete("{matter.path}/sets/P1/requests/1").status(),
    )

    expect statuses == [201, 409] or statuses == [400, 204]
  })
}

test "when one clerk withdraws an objection as another voids it, only one succeeds" {
  with_server(() => {
    matter = Matter.open(admin())
    id = matter.enter("2027-02-01", objection("1", "burden"))
    statuses = matter.race(
      one => one.send("2027-02-10", withdrawal(id, "1")).status(),
      other => other.void(id).status(),
    )

    expect statuses == [201, 409] or statuses == [400, 204]
  })
}

test "an entry that was confirmed is on the docket, whatever fails" {
  set_time_limit(120s)
  with_server(() => {
    matter = Matter.open(admin())
    reply = simulate(() => matter.send("2027-02-01", response("1", "none_exist")))
    count = admin().get("{matter.path}/entries").int_at("items.size")
    expect if reply.end is :status(201) { count == 1 } else { count <= 1 }
  })
}

test "a retry doesn't enter an event twice, even if a reply is lost" {
  with_server(() => {
    matter = Matter.open(admin()).worked_by(admin().with_header("idempotency-key", "k"))
    _ = simulate(only: [:lost_reply], () => matter.send("2027-02-01", response("1", "complete")))
    expect matter.send("2027-02-01", response("1", "complete")).status() == 201
    expect admin().get("{matter.path}/entries").int_at("items.size") == 1
  })
}
