// The firm's cases, each with its own deadline rules.
import error
import json { Json }
import sql { Row }
import time { Date }
import tzdata
import server/db { Page, Tx }
import server/http { Created, SignedIn }
import server/owned
import server/row
import server/verbs { Verbs }
import ./access { Clerk, ClerkOnCase, Person, Reader }
import ./calendar { Rules }

pub fn add_routes(edit router: http.Router<Person>) {
  router.read("GET /cases", list_cases)
  router.change("POST /cases", add_case)
  router.query("GET /cases/:case_id", show_case)
  router.change("PUT /cases/:case_id", correct_case)
}

pub type Title = Text where not it.is_blank() and it.size <= 500, "must be 1 to 500 bytes of text"
type ZoneName = Text where tzdata.load(it) is not none, "must be a zone such as America/Chicago"

pub data Case is Json, Row { id: Int, name: Text, time_zone: Text, rules: json.AsText<Rules> }

// The date where the court sits, since a deadline runs until midnight there.
pub fn Case.today(self, now: Moment) -> Date {
  zone = tzdata.load(@time_zone) else panic("a case's zone was checked when it was saved")
  zone.to_local(now).date
}

pub fn Case.refuse_future(self, date: Date, now: Moment) {
  if date > @today(now) {
    fail error.bad_request("only what has already happened can be entered", code: "future_date")
  }
}

data Details is Json { name: Title, time_zone: ZoneName, rules: Rules }
data Summary is Json, Row { id: Int, name: Text }
data Added is Json, Row { id: Int }

fn list_cases(caller: SignedIn<Person>, paging: owned.Wanted<100>) -> Page<Summary> {
  db.page<Summary>(access.cases(caller), "id", paging.page())
}

fn add_case(clerk: Clerk, edit tx: Tx, new: Details) -> Created<Added> {
  Created(row.required(tx.execute_one<Added>("""
    insert into {access.cases_to_add(clerk)} (name, time_zone, rules)
    values ({new.name}, {new.time_zone}, {json.AsText(new.rules)}) returning *
    """)))
}

fn show_case(reader: Reader, edit _tx: Tx) -> Case { reader.case }

// No deadline is stored, so new rules apply to every request in the case at once.
fn correct_case(clerk: ClerkOnCase, edit tx: Tx, new: Details) {
  tx.must_change("""
    update {clerk.own_case()}
    set name = {new.name}, time_zone = {new.time_zone}, rules = {json.AsText(new.rules)}
    where id = {clerk.reader.case.id}
    """)
}
