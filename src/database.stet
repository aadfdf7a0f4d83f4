// The tables.
import server/db
import server/db_rules
import server/idempotency_sql

pub type Migrations {}

// At startup the server runs any of these that it hasn't run before. To change a table, add a step
// at the end, and never edit one that has run.
pub Migrations is db.Schema {
  steps = [
    // Another app has another id, so neither starts on the other's database.
    db.app_id("8062e7476db99ecf"),
    idempotency_sql.create_table,
    db.step(
      "create_manager",
      """
        create table manager (
          id bigserial primary key,
          name text not null,
          token_hash bytea unique);
        insert into manager (name) values ('admin')
        """,
    ),
    db.step(
      "create_facility",
      """
        create table facility (
          id bigserial primary key,
          manager_id bigint not null references manager,
          name text not null,
          address text not null,
          city text not null,
          city_key text not null);
        create index facility_by_manager on facility (manager_id, id);
        create index facility_by_city on facility (city_key, id)
        """,
    ),
    db.step(
      "create_opening",
      """
        create table opening (
          id bigserial primary key,
          facility_id bigint not null references facility,
          name text not null,
          door_width int not null check (door_width between 1 and 10000),
          door_height int not null check (door_height between 1 and 10000),
          cab_width int check (cab_width between 1 and 10000),
          cab_depth int check (cab_depth between 1 and 10000),
          cab_height int check (cab_height between 1 and 10000),
          constraint whole_cab check (num_nulls(cab_width, cab_depth, cab_height) in (0, 3)),
          unique (facility_id, id))
        """,
    ),
    db.step(
      "create_unit",
      """
        create table unit (
          id bigserial primary key,
          facility_id bigint not null references facility,
          label text not null,
          width int not null check (width between 1 and 10000),
          depth int not null check (depth between 1 and 10000),
          height int not null check (height between 1 and 10000),
          door_width int not null check (door_width between 1 and width),
          door_height int not null check (door_height between 1 and height),
          monthly_cents bigint not null check (monthly_cents >= 0),
          vacant boolean not null,
          unique (facility_id, label),
          unique (facility_id, id));
        create table way_step (
          facility_id bigint not null references facility,
          unit_id bigint not null,
          position int not null,
          opening_id bigint not null,
          primary key (facility_id, unit_id, position),
          foreign key (facility_id, unit_id) references unit (facility_id, id) on delete cascade,
          foreign key (facility_id, opening_id) references opening (facility_id, id));
        create index way_step_by_opening on way_step (opening_id)
        """,
    ),
    db.step(
      "end_stored_admin_token",
      """
        update manager set token_hash = null where id = 1;
        alter table manager add constraint no_stored_admin_token check (id <> 1 or token_hash is null)
        """,
    ).ignorable(),
    // An older build would offer and change held units, so it must not start.
    db.step(
      "create_hold",
      """
        create table hold (
          id bigserial primary key,
          facility_id bigint not null references facility,
          unit_id bigint not null,
          token_hash bytea not null unique,
          address text not null,
          status text not null check (status in ('held', 'cancelled', 'moved_in', 'expired')),
          monthly_cents bigint not null check (monthly_cents >= 0),
          name text not null,
          contact text not null,
          until timestamptz not null,
          items text not null,
          layout text not null,
          foreign key (facility_id, unit_id) references unit (facility_id, id) on delete cascade);
        create unique index one_hold_per_unit on hold (unit_id) where status = 'held';
        create index hold_by_unit on hold (facility_id, unit_id);
        create index held_by_facility on hold (facility_id, id) where status = 'held';
        create index held_by_address on hold (address, until) where status = 'held'
        """,
    ).block_rollback(),
    db_rules.always(
      "held_unit_is_vacant",
      "unit",
      "vacant or not exists (select 1 from hold where unit_id = unit.id and status = 'held')",
    ),
    db_rules.on_delete("held_unit_stays", "hold", "old.status <> 'held'"),
    db_rules.on_update(
      "ended_hold_stays_ended",
      "hold",
      "old.status in ('held', 'expired') or new.status = old.status",
    ).ignorable(),
    db_rules.on_update(
      "new_date_keeps_the_rest",
      "hold",
      """
        new.until = old.until or (new.monthly_cents = old.monthly_cents
          and new.items = old.items and new.layout = old.layout)
        """,
    ).ignorable(),
    // It's null in the holds from before this step.
    db.step(
      "add_hold_made_at",
      """
        alter table hold add column made_at timestamptz;
        alter table hold alter column made_at set default now()
        """,
    ).ignorable(),
    db.step(
      "index_hold_made_at",
      "create index concurrently if not exists made_by_address on hold (address, made_at)",
    ),
    // A trigger counts the versions, so that no route and no older build can forget to.
    db.step(
      "add_hold_list_version",
      """
        alter table hold add column list_version bigint not null default 0;
        create function next_list_version() returns trigger language plpgsql as
          'begin new.list_version := old.list_version + 1; return new; end';
        create trigger next_list_version before update of items on hold
          for each row execute function next_list_version()
        """,
    ).ignorable(),
  ]
}
