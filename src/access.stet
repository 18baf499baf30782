// Who is calling, and which rows they may reach. A statement takes each table from one of these
// functions, so a handler can't skip the check of its caller's role.

import error
import json { Json }
import keys
import sql { Row }
import server/auth
import server/db { Tx }
import server/http { SignedIn, Staff }
import server/tables
import server/verbs
import ./cases { Case }
import ./events { Event }

// ## Callers

// In order of rank, since the library knows a role by its number. Each may do all that those
// before it may.
pub type Role = attorney | clerk | admin
pub Role is Json
pub Role is Row

// The first migration adds this account.
const admin_id = 1

// Whoever sent a request. They have no `token_hash` if they used the admin's token.
pub type Person { account_id: Int, token_hash: [u8; 32]? }

fn Person.name(self) -> Text { "{@account_id}" }

data TokenOwner is Row { id: Int, role: Role }

// The admin's token is a setting. Every other is stored, as its hash.
pub fn sign_in(request: http.SignInRequest, admin_token: keys.Key) -> auth.SignIn<Person> {
  proof = auth.verify_key("ADMIN_TOKEN", request.bearer(), admin_token) catch e {
    return auth.key_unavailable(e)
  }

  if proof is not none {
    admin = Person { account_id: admin_id, token_hash: none }
    return auth.by_proof_lookup_with_id(
      proof,
      _ => :found(admin, Int(Role.admin)),
      who => who.name(),
    )
  }

  auth.by_hash_with_id(
    request.bearer(),
    hash => {
      owner = Accounts.whole().find_by_token<TokenOwner>("token_hash", hash) else return :unknown
      :found(Person { account_id: owner.id, token_hash: hash }, Int(owner.role))
    },
    who => who.name(),
  )
}

// Someone whose token can't end before this transaction does. Each caller that can be given a table
// to write has one of these.
pub check Writer { pub readonly account_id: Int }

// A token may have been revoked since `sign_in`. The lock isn't a shared one, since a stream of
// those could keep a revocation waiting.
fn hold_token(edit tx: Tx, by: SignedIn<Person>) -> Writer {
  if by.id.token_hash is some(hash) {
    own = Accounts.writable(by.owner())
    if tx.one<Int>("select id from {own} where token_hash = {hash} for no key update") is none {
      fail error.new(401, code: "token_revoked")
    }
  }

  Writer { account_id: by.id.account_id }
}

// An admin, changing the firm's accounts.
pub check Admin { staff: Staff<Person>, writer: Writer }

pub Admin is verbs.Caller<Person> {
  checks = ["admin"]
  fn admit(take by: Staff<Person>, _given: (), edit tx: Tx) -> Admin {
    writer = hold_token(edit tx, http.caller_of_staff(by))
    Admin { staff: by, writer }
  }
}

// A clerk, opening a case.
pub check Clerk { writer: Writer }

pub Clerk is verbs.Caller<Person> {
  checks = ["firm", "clerk"]
  role = Int(Role.clerk)
  fn admit(take by: SignedIn<Person>, _given: (), edit tx: Tx) -> Clerk {
    Clerk { writer: hold_token(edit tx, by) }
  }
}

pub data InCase { case_id: Int }

// Anyone in the firm, reading the case in the path.
pub check Reader { pub readonly case: Case }

pub Reader is verbs.Caller<Person> {
  checks = ["firm"]
  may_write = false
  fn admit(take _by: SignedIn<Person>, given: InCase, edit tx: Tx) -> Reader {
    Reader { case: error.found(tx.find<Case>(Cases.rows(), given.case_id)) }
  }
}

// The case as another transaction sees it, since a clerk may have corrected it after `admit`.
pub fn Reader.reload_case(self, edit tx: Tx) -> Case {
  error.found(tx.find<Case>(Cases.rows(), @case.id))
}

// Every write to a case begins here. They take turns, so what one has checked is still true when it
// commits.
fn lock_case(edit tx: Tx, id: Int) -> Reader {
  found = tx.one<Case>("select * from {Cases.rows()} where id = {id} for update")
  Reader { case: error.found(found) }
}

// A clerk, changing the case in the path.
pub check ClerkOnCase { pub readonly reader: Reader, pub readonly writer: Writer }

pub ClerkOnCase is verbs.Caller<Person> {
  checks = ["firm", "clerk"]
  role = Int(Role.clerk)
  fn admit(take by: SignedIn<Person>, given: InCase, edit tx: Tx) -> ClerkOnCase {
    ClerkOnCase { reader: lock_case(edit tx, given.case_id), writer: hold_token(edit tx, by) }
  }
}

// Anyone in the firm, adding to the docket of the case in the path.
pub check Recorder { pub readonly reader: Reader, pub readonly writer: Writer, is_clerk: Bool }

pub Recorder is verbs.Caller<Person> {
  checks = ["firm"]
  fn admit(take by: SignedIn<Person>, given: InCase, edit tx: Tx) -> Recorder {
    Recorder {
      reader: lock_case(edit tx, given.case_id),
      writer: hold_token(edit tx, by),
      is_clerk: by.role >= Int(Role.clerk),
    }
  }
}

// ## Tables

pub type Accounts {}

Accounts is tables.OfMember {
  name = "account"
  member_column = "id"
}

pub fn accounts(admin: Staff<Person>) -> sql.Rows<Accounts> {
  Accounts.whole().for_staff(admin).read_only()
}

pub fn Admin.accounts(self) -> sql.Writable<Accounts, sql.Everyone> {
  Accounts.whole().for_staff(@staff)
}

pub type Cases {}
Cases is tables.Shared { name = "lawsuit" }

pub fn cases(_: SignedIn<Person>) -> sql.Rows<Cases> { Cases.rows().read_only() }
pub fn cases_to_add(_: Clerk) -> sql.Writable<Cases, sql.Everyone> { Cases.rows() }

pub fn ClerkOnCase.own_case(self) -> sql.Writable<Cases, sql.Everyone> {
  Cases.rows().restrict_to("id = {@reader.case.id}")
}

pub type Sets {}

Sets is tables.Shared {
  name = "request_set"
  fixed = ["lawsuit_id", "code"]
}

pub fn Reader.sets(self) -> sql.Rows<Sets> {
  Sets.rows().where("lawsuit_id = {@case.id}").read_only()
}

pub fn ClerkOnCase.sets(self) -> sql.Writable<Sets, sql.Everyone> {
  Sets.rows().restrict_to("lawsuit_id = {@reader.case.id}")
}

pub type Requests {}

Requests is tables.Shared {
  name = "request"
  fixed = ["lawsuit_id", "set_code", "number"]
}

pub fn Reader.requests(self) -> sql.Rows<Requests> {
  Requests.rows().where("lawsuit_id = {@case.id}").read_only()
}

pub fn ClerkOnCase.requests(self) -> sql.Writable<Requests, sql.Everyone> {
  Requests.rows().restrict_to("lawsuit_id = {@reader.case.id}")
}

pub type Entries {}
Entries is tables.Shared { name = "entry" }

pub fn Reader.entries(self) -> sql.Rows<Entries> {
  Entries.rows().where("lawsuit_id = {@case.id}").read_only()
}

pub fn ClerkOnCase.entries(self) -> sql.Writable<Entries, sql.Everyone> {
  Entries.rows().restrict_to("lawsuit_id = {@reader.case.id}")
}

// Attorneys hold the discussions, so they may record those, but nothing else.
pub fn Recorder.entries_for(self, event: Event) -> sql.Writable<Entries, sql.Everyone> {
  claim fails == not (@is_clerk or event is :discussion(_))

  if not @is_clerk and event is not :discussion(_) { fail error.forbidden() }
  Entries.rows().restrict_to("lawsuit_id = {@reader.case.id}")
}
