// Objections, and their withdrawals.
import server/scenarios
import ../firm {
  Matter, add_requests, add_set, admin, discussed_objection, narrowing, objection, response,
  save_unchecked, set_details, withdrawal,
}
import ../main { with_server }

with main

// ## Objections

test "an objection to part of a request leaves the rest due" {
  with_server(() => {
    matter = Matter.open(admin())
    _ = matter.enter("2027-02-01", objection("1a", "privilege"))
    _ = matter.enter("2027-02-01", objection("2", "vagueness", is_withholding: false))
    expect matter.column("status") == "withheld unanswered unanswered unanswered"
    expect matter.column("deadline") == "2027-02-03 2027-02-03 2027-02-03 2027-02-03"
  })
}

test "a withdrawal lifts one objection, from the topics that it cites" {
  with_server(() => {
    matter = Matter.open(admin())
    burden = matter.enter("2027-02-01", objection("1 2", "burden"))
    _ = matter.enter("2027-02-01", objection("1a", "privilege"))
    _ = matter.enter("2027-02-10", response("1", "none_exist"))
    id = matter.enter("2027-02-10", withdrawal(burden, "1 2a"))
    expect matter.column("status") == "withheld satisfied unanswered withheld"
    expect matter.column("grounds") == "[privilege] [] [] [burden]"

    expect matter.void(burden).text_at("code") == "cited"
    expect matter.void(id).status() == 204
    expect matter.column("grounds") == "[burden,privilege] [burden] [burden] [burden]"
  })
}

test "a withdrawal needs an earlier objection to that request, in its own case" {
  with_server(() => {
    (matter, other) = (Matter.open(admin()), Matter.open(admin()))
    id = matter.enter("2027-02-01", objection("1", "burden"))
    answer = matter.enter("2027-02-01", response("1", "complete"))
    expect other.send("2027-02-10", withdrawal(id, "1")).text_at("code") == "unknown_entry"
    expect matter.send("2027-01-31", withdrawal(id, "1")).text_at("code") == "unknown_entry"
    expect matter.send("2027-02-10", withdrawal(answer, "1")).text_at("code") == "unknown_entry"
    expect matter.send("2027-02-10", withdrawal(id, "2")).text_at("code") == "not_objected_to"

    _ = add_set(admin(), matter.path, "P2", set_details("2027-01-04"))
    _ = add_requests(admin(), "{matter.path}/sets/P2", [1])
    for about in ["1", "1a"] {
      in_other_set = withdrawal(id, about).replace("P1", "P2")
      expect matter.send("2027-02-10", in_other_set).text_at("code") == "not_objected_to"
    }

    _ = matter.void(id)
    expect matter.send("2027-02-10", withdrawal(id, "1")).text_at("code") == "unknown_entry"
  })
}

// ## Withdrawals

test "withdrawing one topic's objection leaves another topic ready" {
  with_server(() => {
    for about in ["1", "1b"] {
      (matter, id) = discussed_objection("1b")
      _ = matter.enter("2026-07-15", withdrawal(id, about))
      expect matter.readiness("a") == "unanswered ready 2026-07-02 2026-07-10"
      expect matter.readiness("b") == "unanswered needs_discussion 2026-07-15 -"
      expect matter.deficiencies("?stage=ready") == "P1/1a:ready"
    }
  })
}

test "an objection is lifted by its earliest withdrawal that isn't void, in any order of entry" {
  with_server(() => {
    for is_in_order in [true, false] {
      (matter, id) = discussed_objection("1")
      if not is_in_order { _ = matter.enter("2026-07-15", withdrawal(id, "1")) }
      earliest = matter.enter("2026-07-05", withdrawal(id, "1a"))
      if is_in_order { _ = matter.enter("2026-07-15", withdrawal(id, "1")) }
      expect matter.readiness("a") == "unanswered ready 2026-07-05 2026-07-10"
      expect matter.readiness("b") == "unanswered needs_discussion 2026-07-15 -"

      expect matter.void(earliest).status() == 204
      expect matter.readiness("a") == "unanswered needs_discussion 2026-07-15 -"
      expect matter.readiness("b") == "unanswered needs_discussion 2026-07-15 -"
    }
  })
}

test "withdrawing an objection that's only on record moves nothing" {
  with_server(() => {
    (matter, id) = discussed_objection("1", is_withholding: false)
    expect matter.send("2026-07-15", withdrawal(id, "1")).status() == 201
    expect matter.readiness("a") == "unanswered ready 2026-07-02 2026-07-10"
    expect matter.readiness("b") == "unanswered ready 2026-07-02 2026-07-10"
  })
}

test "withdrawing an objection changes nothing about a topic that was dropped" {
  with_server(() => {
    (matter, id) = discussed_objection("1")
    _ = matter.enter("2026-07-12", narrowing("1a", `"drops": true`))
    request = "{matter.path}/sets/P1/requests/1"
    before = admin().get(request).json_at("topics.0")
    _ = matter.enter("2026-07-15", withdrawal(id, "1"))
    expect admin().get(request).json_at("topics.0") == before
    expect matter.column("status") == "dropped unanswered unanswered unanswered"
  })
}

test "a withdrawal that names a topic outside its objection is refused whole" {
  with_server(() => {
    (matter, id) = discussed_objection("1b")
    for about in ["1a", "1ab"] {
      reply = matter.send("2026-07-15", withdrawal(id, about))
      expect reply.status() == 400 and reply.text_at("code") == "not_objected_to"
    }

    expect admin().get("{matter.path}/entries").int_at("items.size") == 2
    expect matter.readiness("a") == "unanswered ready 2026-07-02 2026-07-10"
    expect matter.readiness("b") == "withheld ready 2026-06-20 2026-07-10"
  })
}

// Whether citations such as "1ab 2" take in a topic such as "2a".
fn is_cited(topic: Str, about: Str) -> Bool {
  about.words().any(name => name[0] == topic[0] and (name.size == 1 or name.has(topic[1])))
}

test "a withdrawal is accepted just if all that it names was objected to, and then lifts that" {
  ways = ["1", "1a", "1b", "1ab", "2", "2a", "1a 1b", "1a 1", "1a 2b", "1b 2"]
  topics = ["1a", "1b", "2a", "2b"]
  with_server(() => {
    for objected in ways {
      matter = Matter.open(admin())
      id = matter.enter("2027-02-01", objection(objected, "burden"))
      withheld = topics.filter(topic => is_cited(topic, objected))
      for withdrawn in ways {
        reply = matter.send("2027-02-10", withdrawal(id, withdrawn))
        is_right = withdrawn.words().all(name => if name.size == 1 {
          withheld.any(topic => is_cited(topic, name))
        } else {
          topics.all(topic => withheld.has(topic) or not is_cited(topic, name))
        })

        expect (objected, withdrawn, reply.status())
          == (objected, withdrawn, if is_right { 201 } else { 400 })
        statuses = topics.map(topic => {
          is_lifted = is_right and is_cited(topic, withdrawn)
          if withheld.has(topic) and not is_lifted { "withheld" } else { "unanswered" }
        })

        expect matter.column("status") == statuses.join(" ")
        if is_right {
          expect matter.void(reply.int_at("id")).status() == 204
        } else {
          expect reply.text_at("code") == "not_objected_to"
        }
      }
    }
  })
}

test "a withdrawal that was saved with a wrong label stays, and counts for what both cover" {
  with_server(() => {
    (matter, id) = discussed_objection("1b")
    for (date, about) in [("2026-07-12", "1a"), ("2026-07-15", "1ab")] {
      save_unchecked(date, withdrawal(id, about), refers_to: id)
    }

    expect admin().get("{matter.path}/entries").int_at("items.size") == 4
    expect matter.readiness("a") == "unanswered ready 2026-07-02 2026-07-10"
    expect matter.readiness("b") == "unanswered needs_discussion 2026-07-15 -"
  })
}
