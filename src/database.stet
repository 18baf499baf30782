// The tables. Every statement in the program is checked against them.
import server/db
import server/idempotency_sql

pub type Migrations {}

// At startup the server runs any of these that it hasn't run before. To change a table, add a step
// at the end, and never edit one that has run.
pub Migrations is db.Schema {
  steps = [
    // Another app has another id, so neither starts on the other's database.
    db.app_id("06559f6c0bd8c735"),
    idempotency_sql.create_table,
    db.step(
      "create_account",
      """
        create table account (
          id bigserial primary key,
          name text not null,
          role text not null,
          token_hash bytea unique);
        insert into account (name, role) values ('admin', 'admin')
        """,
    ),
    db.step(
      "create_lawsuit",
      """
        create table lawsuit (
          id bigserial primary key,
          name text not null,
          time_zone text not null,
          rules jsonb not null)
        """,
    ),
    db.step(
      "create_request_set",
      """
        create table request_set (
          lawsuit_id bigint not null references lawsuit,
          code text not null,
          title text not null,
          requested_by text not null,
          served_on date not null,
          served_by text not null,
          primary key (lawsuit_id, code))
        """,
    ),
    db.step(
      "create_request",
      """
        create table request (
          lawsuit_id bigint not null,
          set_code text not null,
          number bigint not null,
          wording text not null,
          topics jsonb not null,
          primary key (lawsuit_id, set_code, number),
          foreign key (lawsuit_id, set_code) references request_set)
        """,
    ),
  ]
}
