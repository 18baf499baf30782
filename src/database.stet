// The tables. Every statement in the program is checked against them.
import server/db
import server/db_rules
import server/idempotency_sql

pub type Migrations {}

// At startup the server runs any of these that it hasn't run before. To change a table, add a step
// at the end, and never edit one that has run.
pub Migrations is db.Schema {
  steps = [
    // Another app has another id, so neither starts on the other's database.
    db.app_id("06559f6c0bd8c735"),
    idempotency_sql.create_table,
    db.step(
      "create_account",
      """
        create table account (
          id bigserial primary key,
          name text not null,
          role text not null,
          token_hash bytea unique);
        insert into account (name, role) values ('admin', 'admin')
        """,
    ),
    db.step(
      "create_lawsuit",
      """
        create table lawsuit (
          id bigserial primary key,
          name text not null,
          time_zone text not null,
          rules jsonb not null)
        """,
    ),
    db.step(
      "create_request_set",
      """
        create table request_set (
          lawsuit_id bigint not null references lawsuit,
          code text not null,
          title text not null,
          requested_by text not null,
          served_on date not null,
          served_by text not null,
          primary key (lawsuit_id, code))
        """,
    ),
    db.step(
      "create_request",
      """
        create table request (
          lawsuit_id bigint not null,
          set_code text not null,
          number bigint not null,
          wording text not null,
          topics jsonb not null,
          primary key (lawsuit_id, set_code, number),
          foreign key (lawsuit_id, set_code) references request_set)
        """,
    ),
    db.step(
      "create_entry",
      """
        create table entry (
          id bigserial primary key,
          lawsuit_id bigint not null references lawsuit,
          date date not null,
          event jsonb not null,
          bytes integer not null,
          note text,
          entered_by bigint not null references account,
          entered_at timestamptz not null default now(),
          voided_by bigint references account,
          voided_at timestamptz,
          void_reason text,
          check (num_nulls(voided_by, voided_at, void_reason) in (0, 3)));
        create index entry_by_lawsuit on entry (lawsuit_id, id)
        """,
    ),
    db_rules.on_delete("entry_is_kept", "entry", "false"),
    db_rules.on_update(
      "entry_is_only_voided",
      "entry",
      """
        old.voided_at is null
          and (new.id, new.lawsuit_id, new.date, new.event, new.note, new.entered_by, new.entered_at)
            is not distinct from
            (old.id, old.lawsuit_id, old.date, old.event, old.note, old.entered_by, old.entered_at)
        """,
    ),
    db.step(
      "add_entry_refers_to",
      """
        alter table entry add column refers_to bigint references entry;
        create index entry_by_referent on entry (refers_to) where refers_to is not null
        """,
    ),
    db.step(
      "add_entry_page_ranges",
      "alter table entry add column page_ranges integer not null default 0",
    ),

    // A rule has to name its columns, so each that's added to `entry` needs one like this.
    db_rules.on_update(
      "entry_keeps_its_referent_and_size",
      "entry",
      """
        (new.refers_to, new.bytes, new.page_ranges)
          is not distinct from (old.refers_to, old.bytes, old.page_ranges)
        """,
    ),
  ]
}
