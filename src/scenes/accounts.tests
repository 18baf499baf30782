// The firm's people and their tokens.
import tasks
import server/scenarios { anonymous, wait }
import server/test_db
import ../firm {
  Matter, admin, discussion, hire, labeled, open_case, request_details, response, set_details,
  smith_v_acme,
}
import ../main { with_server }

with main

test "only the admin manages accounts, and a replaced or revoked token stops working" {
  with_server(() => {
    (cleo, ada) = (hire("cleo", "clerk"), hire("ada", "attorney"))
    expect anonymous().get("/accounts").status() == 401
    expect cleo.get("/accounts").status() == 403 and ada.get("/accounts").status() == 403
    expect cleo.post("/accounts/3/token", "").status() == 403
    expect admin().get("/accounts").text_at("items.2.role") == "attorney"

    expect admin().post("/accounts/2/token", "").status() == 201
    expect admin().delete("/accounts/3/token").status() == 204
    expect cleo.get("/accounts").status() == 401 and ada.get("/accounts").status() == 401
  })
}

// Sends the call with a slow body, and runs `meanwhile` once its token has been looked up.
fn send_around(call: fn() -> Int, meanwhile: fn() -> Int) -> List<Int> {
  tasks.map_index(2, i => if i == 0 {
    call()
  } else {
    wait(200ms)
    meanwhile()
  })
}

test "an admin can't give themselves a new token as theirs is revoked" {
  with_server(() => {
    eve = hire("eve", "admin").with_slow_body(800ms)
    statuses = send_around(
      () => eve.post("/accounts/2/token", "\{      }").status(),
      () => admin().delete("/accounts/2/token").status(),
    )

    expect statuses == [401, 204]
    expect test_db.rows("select 1 from account where token_hash is not null").is_empty()
  })
}

test "no write is saved once its caller's token has been revoked or replaced" {
  entry = "\{\"date\": \"2027-02-10\", \"event\": {discussion("1")}}"
  writes = [
    ("POST", "/accounts", `{"name": "Zed", "role": "admin"}`),
    ("POST", "/accounts/1/token", "\{      }"),
    ("DELETE", "/accounts/1/token", "\{      }"),
    ("POST", "/cases", smith_v_acme),
    ("PUT", "/cases/1", smith_v_acme),
    ("POST", "/cases/1/sets", "\{\"code\": \"P2\", {set_details("2027-01-04")}}"),
    ("PUT", "/cases/1/sets/P1", "\{{set_details("2027-01-05")}}"),
    (
      "POST",
      "/cases/1/sets/P1/requests",
      "\{\"requests\": [\{\"number\": 3, {request_details(labeled("a"))}}]}",
    ),
    ("PUT", "/cases/1/sets/P1/requests/2", "\{{request_details(labeled("a"))}}"),
    ("DELETE", "/cases/1/sets/P1/requests/2", "\{      }"),
    ("POST", "/cases/1/entries", entry),
    ("POST", "/cases/1/entries/1/void", `{"reason": "A mistake"}`),
  ]

  with_server(() => {
    _ = Matter.open(admin()).enter("2027-02-01", response("1", "complete"))
    for (method, path, body) in writes {
      for ending in ["DELETE", "POST"] {
        eve = hire("eve", "admin").with_slow_body(800ms)
        id = admin().get("/accounts").int_at("items.size")
        statuses = send_around(
          () => eve.call(method, path, body).status(),
          () => admin().call(ending, "/accounts/{id}/token", "").status(),
        )

        expect (method, path, statuses[0]) == (method, path, 401)
      }

      // The same slow call works if the token is left alone.
      status = hire("cy", "admin").with_slow_body(800ms).call(method, path, body).status()
      expect (method, path, status / 100) == (method, path, 2)
    }
  })
}

test "when two admins revoke each other at once, only one succeeds" {
  with_server(() => {
    admins = [hire("eve", "admin"), hire("cy", "admin")]
    statuses = simulate(only: [], () => tasks.map_index(2, i => {
      admins[i].delete("/accounts/{3 - i}/token").status()
    }))

    expect statuses == [204, 401] or statuses == [401, 204]
  })
}

test "a retry with a person's new token isn't done twice" {
  with_server(() => {
    cleo = hire("cleo", "clerk").with_header("idempotency-key", "k")
    case = open_case(cleo)
    token = admin().post("/accounts/2/token", "").text_at("token")
    expect open_case(firm.with_token("cleo", token).with_header("idempotency-key", "k")) == case
  })
}
