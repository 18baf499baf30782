// What the scenes share: the firm's people, and their usual calls. A date is always written in
// full.
import json
import sql
import tasks
import server/db
import server/scenarios { Reply, TestClient, as_user }
import server/test_db

// ## People

pub const admin_token: Str = "the admin's token for tests"

pub fn with_token(name: Str, token: Str) -> TestClient {
  as_user(name).with_header("authorization", "Bearer {token}")
}

pub fn admin() -> TestClient { with_token("admin", admin_token) }

pub fn hire(name: Str, role: Str) -> TestClient {
  body = json.object().text("name", name).text("role", role).finish()
  id = admin().post("/accounts", body).int_at("id")
  with_token(name, admin().post("/accounts/{id}/token", "").text_at("token"))
}

// ## Cases, sets and requests

pub const smith_v_acme: Str = """
  \{"name": "Smith v. Acme", "time_zone": "America/Los_Angeles",
   "rules": \{"response_days": 30, "added_days": \{"mail": 3}, "rollover": "after_added_days"}}
  """

// Returns the new case's path.
pub fn open_case(clerk: TestClient) -> Text {
  "/cases/{clerk.post("/cases", smith_v_acme).int_at("id")}"
}

pub fn set_details(served_on: Str, served_by: Str = "hand", requested_by: Str = "us") -> Text {
  """
    "title": "First Requests", "requested_by": "{requested_by}", "served_on": "{served_on}",
    "served_by": "{served_by}"
    """
}

pub fn add_set(clerk: TestClient, case: Str, code: Str, details: Str) -> Reply {
  clerk.post("{case}/sets", "\{\"code\": \"{code}\", {details}}")
}

// A request's wording, and its topics, each of which is a label and a wording.
pub fn request_details(topics: [(Text, Text)]) -> Text {
  items = topics.map(
    ((label, wording)) => json.object().text("label", label).text("wording", wording).finish()
  )

  "\"wording\": \"All documents\", \"topics\": [{items.join(", ")}]"
}

// Turns "a b" into topics with those labels, worded "On a" and "On b".
pub fn labeled(labels: Str) -> List<(Text, Text)> {
  labels.words().map(label => (copy label, "On {label}"))
}

// Each has the topics a and b.
pub fn add_requests(clerk: TestClient, set: Str, numbers: [Int]) -> Reply {
  requests = numbers.map(number => "\{\"number\": {number}, {request_details(labeled("a b"))}}")
  clerk.post("{set}/requests", "\{\"requests\": [{requests.join(", ")}]}")
}

// ## Events

// Turns "1ab 2" into the citations of request 1's topics a and b, and all of request 2.
pub fn cite(names: Str) -> Text {
  citations = names.words().map(name => {
    labels = name[1..].char_list().map(label => "\"{label}\"")
    topics = if labels.is_empty() { "" } else { ", \"topics\": [{labels.join(", ")}]" }
    "\{\"set\": \"P1\", \"request\": {name[..1]}{topics}}"
  })

  "[{citations.join(", ")}]"
}

pub fn event(kind: Str, fields: Str) -> Text { "\{\"kind\": \"{kind}\", {fields}}" }

pub fn response(about: Str, answer: Str) -> Text {
  event("response", "\"about\": {cite(about)}, \"answer\": \"{answer}\"")
}

pub fn promise(about: Str, by: Str) -> Text {
  event(
    "response",
    """
      "about": {cite(about)}, "answer": "will_produce", "promised_by": "{by}"
      """,
  )
}

pub fn objection(about: Str, ground: Str, is_withholding: Bool = true) -> Text {
  event(
    "objection",
    """
      "about": {cite(about)}, "grounds": ["{ground}"], "is_withholding": {is_withholding}
      """,
  )
}

pub fn withdrawal(id: Int, about: Str) -> Text {
  event("withdrawal", "\"objection\": {id}, \"about\": {cite(about)}")
}

pub fn extension(about: Str, until: Str) -> Text {
  event("extension", "\"requests\": {cite(about)}, \"until\": \"{until}\"")
}

pub fn narrowing(about: Str, terms: Str) -> Text {
  event("narrowing", "\"about\": {cite(about)}, {terms}")
}

pub fn settlement(about: Str) -> Text { narrowing(about, `"scope": "2024 only", "settles": true`) }

pub fn page_range(first: Int, last: Int, prefix: Str = "ACME") -> Text {
  json.object().text("prefix", prefix).int("first", first).int("last", last).finish()
}

pub fn production(range: Str, about: Str, completes: Str = "") -> Text {
  event(
    "production",
    """
      "deliveries": [\{"pages": {range}, "about": {cite(about)}}], "completes": {cite(completes)}
      """,
  )
}

pub fn recall(range: Str) -> Text { event("recall", "\"pages\": [{range}]") }
pub fn acceptance(id: Int) -> Text { event("acceptance", "\"recall\": {id}") }

pub fn discussion(about: Str) -> Text {
  event("discussion", "\"about\": {cite(about)}, \"participants\": \"Ada, and Otto for Acme\"")
}

pub fn motion(about: Str) -> Text { event("motion", "\"about\": {cite(about)}") }

// `terms` are any more fields, each after a comma.
pub fn ruling(id: Int, about: Str, outcome: Str, terms: Str = "") -> Text {
  event("ruling", "\"motion\": {id}, \"about\": {cite(about)}, \"outcome\": \"{outcome}\"{terms}")
}

pub fn grant(id: Int, about: Str, by: Str, terms: Str = "") -> Text {
  ruling(id, about, "granted", ", \"comply_by\": \"{by}\"{terms}")
}

// ## A clerk at work on one case

// A case in which we served the set P1 by hand, by default on 2027-01-04, which makes it due on
// 2027-02-03. That has requests 1 and 2, each with the topics a and b.
pub data Matter { clerk: TestClient, path: Text }

pub fn Matter.open(take clerk: TestClient, served_on: Str = "2027-01-04") -> Matter {
  path = open_case(clerk)
  expect add_set(clerk, path, "P1", set_details(served_on)).status() == 201
  expect add_requests(clerk, "{path}/sets/P1", [1, 2]).status() == 201
  Matter { clerk, path }
}

pub fn Matter.send(self, date: Str, happened: Str) -> Reply {
  @clerk.post("{@path}/entries", "\{\"date\": \"{date}\", \"event\": {happened}}")
}

// Returns the new entry's id.
pub fn Matter.enter(self, date: Str, happened: Str) -> Int { @send(date, happened).int_at("id") }

pub fn Matter.void(self, id: Int) -> Reply {
  @clerk.post("{@path}/entries/{id}/void", `{"reason": "Entered by mistake"}`)
}

// Corrects the date on which P1 was served.
pub fn Matter.serve_on(self, date: Str) -> Reply {
  @clerk.put("{@path}/sets/P1", "\{{set_details(date)}}")
}

// Corrects request 1, giving it these topics.
pub fn Matter.correct(self, topics: [(Text, Text)]) -> Reply {
  @clerk.put("{@path}/sets/P1/requests/1", "\{{request_details(topics)}}")
}

// The same case, as someone else works on it.
pub fn Matter.worked_by(self, take person: TestClient) -> Matter {
  Matter { clerk: person, path: @path }
}

// Has this clerk do `first` while a second clerk does `second`, in many orders, and returns what
// each got.
pub fn Matter.race<T: Owned>(self, first: fn(Matter) -> T, second: fn(Matter) -> T) -> List<T> {
  other = @worked_by(hire("cy", "clerk"))
  simulate(only: [], () => tasks.map_index(2, i => if i == 0 {
    first(self)
  } else {
    second(other)
  }))
}

// ## Openings

// P1 was served on 2026-06-01, so requests 1 and 2 were due on 2026-07-01.
pub fn due_july_1() -> Matter { Matter.open(admin(), served_on: "2026-06-01") }

pub fn one_request_due_july_1() -> Matter {
  matter = due_july_1()
  expect admin().delete("{matter.path}/sets/P1/requests/2").status() == 204
  matter
}

// There's an objection of 06-20 for burden, whose id this returns. All of request 1 was discussed
// on 07-10, after it was due.
pub fn discussed_objection(about: Str, is_withholding: Bool = true) -> (Matter, Int) {
  matter = due_july_1()
  id = matter.enter("2026-06-20", objection(about, "burden", is_withholding))
  _ = matter.enter("2026-07-10", discussion("1"))
  (matter, id)
}

// ## Reading the reports

// Returns one field of the topics 1a, 1b, 2a and 2b, with spaces between.
pub fn Matter.column(self, field: Str) -> Text {
  reply = @clerk.get("{@path}/sets/P1/requests")
  places = ["0.topics.0", "0.topics.1", "1.topics.0", "1.topics.1"]
  places.map(place => reply.json_at("items.{place}.{field}").replace("\"", "")).join(" ")
}

// Returns some fields of request 1's topic with this label, with spaces between, and "-" for one
// that's left out.
pub fn Matter.fields(self, label: Str, names: Str) -> Text {
  request = json.parse(@clerk.get("{@path}/sets/P1/requests/1").body)
  for topic in request.at("topics").items() {
    if topic.at("label").text() != label { continue }
    values = names.words().map(name => topic.get(name).map(value => value.json()) else "-")
    return values.join(" ").replace("\"", "")
  }

  panic("it has no such topic")
}

// The fields that say whether it's ready, as in "unanswered ready 2026-07-02 2026-07-10".
pub fn Matter.readiness(self, label: Str) -> Text {
  @fields(label, "status stage discuss_from discussed_on")
}

// Returns the list in short, as in "P1/2a:ready P1/2b:needs_discussion".
pub fn Matter.deficiencies(self, query: Str = "") -> Text {
  reply = @clerk.get("{@path}/deficiencies{query}")
  items = List.filled_by(reply.int_at("items.size"), i => {
    (set, number) = (reply.text_at("items.{i}.set"), reply.int_at("items.{i}.request"))
    "{set}/{number}{reply.text_at("items.{i}.topic.label")}:{reply.text_at("items.{i}.topic.stage")}"
  })

  items.join(" ")
}

// ## Going around the server

// Whether the database takes a statement that doesn't come through the server.
pub fn is_taken(statement: sql.Statement) -> Bool {
  with db.Pool = db.new_pool(), db.Db = test_db.of_scene() {
    _ = db.transaction(tx => tx.execute(statement)) catch _ { return false }
  }

  true
}

// Saves an entry in case 1 with none of the server's checks, as an earlier version may have.
pub fn save_unchecked(date: Str, happened: Str, refers_to: Int? = none) {
  expect is_taken("""
    insert into entry (lawsuit_id, date, event, entered_by, refers_to, bytes)
    values (1, {date}::text::date, {happened}::text::jsonb, 1, {refers_to}, {happened.size})
    """)
}
