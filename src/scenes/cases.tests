// Opening and correcting cases, sets and requests.
import server/scenarios { anonymous }
import ../firm {
  add_requests, add_set, admin, hire, labeled, open_case, request_details, set_details,
  smith_v_acme,
}
import ../main { with_server }

with main

// ## Cases

test "a clerk opens and corrects a case, and an attorney can only read it" {
  with_server(() => {
    (cleo, ada) = (hire("cleo", "clerk"), hire("ada", "attorney"))
    case = open_case(cleo)
    expect cleo.put(case, smith_v_acme.replace("30", "45")).status() == 204
    expect ada.get(case).int_at("rules.response_days") == 45
    expect ada.get("/cases").text_at("items.0.name") == "Smith v. Acme"

    expect ada.post("/cases", smith_v_acme).status() == 403
    expect ada.put(case, smith_v_acme).status() == 403
    expect anonymous().get(case).status() == 401
    expect ada.get("/cases/99").status() == 404
  })
}

test "a case's zone and rules are checked" {
  with_server(() => {
    for (good, bad) in [("America/", "Mars/"), ("30", "0"), ("mail", "fax"), ("after_", "")] {
      expect admin().post("/cases", smith_v_acme.replace(good, bad)).status() == 400
    }
  })
}

// ## Sets

test "a set's due date follows the case's rules, and any correction" {
  with_server(() => {
    cleo = hire("cleo", "clerk")
    case = open_case(cleo)
    expect add_set(cleo, case, "P1", set_details("2027-01-04")).text_at("due_on") == "2027-02-03"

    by_mail = "\{{set_details("2027-01-04", "mail")}}"
    expect cleo.put("{case}/sets/P1", by_mail).status() == 204
    expect cleo.put("{case}/sets/P2", by_mail).status() == 404
    expect cleo.get("{case}/sets").text_at("items.0.due_on") == "2027-02-08"

    with_holiday = smith_v_acme.replace(`"rollover"`, `"holidays": ["2027-02-08"], "rollover"`)
    expect cleo.put(case, with_holiday).status() == 204
    expect cleo.get("{case}/sets").text_at("items.0.due_on") == "2027-02-09"
  })
}

test "a set needs a code that's new to its case, and can't be served tomorrow" {
  with_server(() => {
    (case, other, today) = (open_case(admin()), open_case(admin()), set_details("2027-03-01"))
    expect add_set(admin(), case, "P1", today).status() == 201
    expect add_set(admin(), case, "P1", today).text_at("code") == "code_taken"
    expect add_set(admin(), other, "P1", today).status() == 201
    expect add_set(admin(), case, "P/2", today).status() == 400
    expect add_set(admin(), case, "P2", set_details("2027-03-02")).text_at("code") == "future_date"
    expect admin().get("{case}/sets").int_at("items.size") == 1
  })
}

// ## Requests

test "a batch of requests is refused whole if a number is taken" {
  with_server(() => {
    case = open_case(admin())
    _ = add_set(admin(), case, "P1", set_details("2027-01-04"))
    set = "{case}/sets/P1"
    expect add_requests(admin(), set, [1, 2]).int_at("added") == 2
    expect add_requests(admin(), set, [3, 2]).text_at("code") == "number_taken"
    expect add_requests(admin(), set, [3, 3]).text_at("code") == "number_taken"
    expect add_requests(admin(), set, [3]).status() == 201
    expect add_requests(admin(), "{case}/sets/P2", [1]).status() == 404

    expect admin().delete("{set}/requests/3").status() == 204
    expect admin().delete("{set}/requests/3").status() == 404
  })
}

test "a request keeps at least one topic, and no label twice" {
  with_server(() => {
    case = open_case(admin())
    _ = add_set(admin(), case, "P1", set_details("2027-01-04"))
    _ = add_requests(admin(), "{case}/sets/P1", [1])
    request = "{case}/sets/P1/requests/1"
    expect admin().put(request, "\{{request_details(labeled("a b c"))}}").status() == 204
    expect admin().put(request, "\{{request_details(labeled("a a"))}}").status() == 400
    expect admin().put(request, "\{{request_details(labeled(""))}}").status() == 400
    expect admin().put("{request}0", "\{{request_details(labeled("a"))}}").status() == 404
  })
}
