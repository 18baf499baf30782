// A set is the requests that one side served together, so they share a due date.
import error
import format
import json { Json }
import sql { Row }
import time { Date }
import server/db { Tx }
import server/http { Created }
import server/verbs { Verbs }
import ./access { ClerkOnCase, Person, Reader }
import ./calendar { Day, EnteredDate, Service }
import ./cases { Case, Title }
import ./docket

pub fn add_routes(edit router: http.Router<Person>) {
  router.query("GET /cases/:case_id/sets", list_sets)
  router.change("POST /cases/:case_id/sets", add_set)
  router.change("PUT /cases/:case_id/sets/:set", correct_set)
}

const max_sets = 200

const code_bytes = ascii_set_where(c => c is 'a'..='z' | 'A'..='Z' | '0'..='9' | '-' | '_')

// A short name that the clerk chooses, and that later entries cite.
pub type Code = Text
  where 1 <= it.size <= 20 and it.bytes.all(c => code_bytes.has(c)),
    "must be 1 to 20 letters, digits, hyphens or underscores"

pub type Side = us | them
pub Side is Json
pub Side is Row

pub data RequestSet is Json, Row {
  code: Code,
  title: Title,
  requested_by: Side,
  served_on: EnteredDate,
  served_by: Service,
}

pub fn RequestSet.due_day(self, case: Case) -> Day {
  case.rules.value.due_day(@served_on.day_number(), @served_by)
}

// They're in the order that they were served.
pub fn load(edit tx: Tx, reader: Reader) -> List<RequestSet> {
  tx.all<RequestSet>("select * from {reader.sets()} order by served_on, code")
}

pub fn find(edit tx: Tx, reader: Reader, code: Str) -> RequestSet {
  error.found(tx.one<RequestSet>("select * from {reader.sets()} where code = {code}"))
}

data SetView is Json { set: format.Flat<RequestSet>, due_on: Date }
data SetList is Json { items: List<SetView> }
data Added is Json { due_on: Date }

fn list_sets(reader: Reader, edit tx: Tx) -> SetList {
  items = load(edit tx, reader).map(set => SetView {
    set: format.Flat(set),
    due_on: calendar.date_of(set.due_day(reader.case)),
  })

  SetList { items }
}

fn add_set(clerk: ClerkOnCase, edit tx: Tx, new: RequestSet) -> Created<Added> {
  case = clerk.reader.case
  case.refuse_future(new.served_on, Clock.now())
  sets = load(edit tx, clerk.reader)
  if sets.any(set => set.code == new.code) {
    fail error.conflict("the case already has a set with that code", code: "code_taken")
  }

  if sets.size >= max_sets {
    fail error.conflict("a case can have {max_sets} sets", code: "case_full")
  }

  tx.execute("""
    insert into {clerk.sets()} (lawsuit_id, code, title, requested_by, served_on, served_by)
    values ({case.id}, {new.code}, {new.title}, {new.requested_by}, {new.served_on}, {new.served_by})
    """)
  Created(Added { due_on: calendar.date_of(new.due_day(case)) })
}

fn check_uncited_before(edit tx: Tx, reader: Reader, set: Str, date: Date) {
  for entry in docket.load(edit tx, reader) {
    if entry.date < date and entry.event.value.must_follow().any(citation => citation.set == set) {
      fail error.conflict("entry {entry.id} cites it before that day", code: "before_service")
    }
  }
}

data Correction is Json {
  title: Title,
  requested_by: Side,
  served_on: EnteredDate,
  served_by: Service,
}

fn correct_set(clerk: ClerkOnCase, edit tx: Tx, set: Code, new: Correction) {
  clerk.reader.case.refuse_future(new.served_on, Clock.now())
  if new.served_on > find(edit tx, clerk.reader, set).served_on {
    check_uncited_before(edit tx, clerk.reader, set, new.served_on)
  }

  tx.must_change("""
    update {clerk.sets()}
    set title = {new.title}, requested_by = {new.requested_by}, served_on = {new.served_on},
      served_by = {new.served_by}
    where code = {set}
    """)
}
