// The tables.
import server/db
import server/idempotency_sql

pub type Migrations {}

// At startup the server runs any of these that it hasn't run before. To change a table, add a step
// at the end, and never edit one that has run.
pub Migrations is db.Schema {
  steps = [
    // Another app has another id, so neither starts on the other's database.
    db.app_id("8062e7476db99ecf"),
    idempotency_sql.create_table,
    db.step(
      "create_manager",
      """
        create table manager (
          id bigserial primary key,
          name text not null,
          token_hash bytea unique);
        insert into manager (name) values ('admin')
        """,
    ),
    db.step(
      "create_facility",
      """
        create table facility (
          id bigserial primary key,
          manager_id bigint not null references manager,
          name text not null,
          address text not null,
          city text not null,
          city_key text not null);
        create index facility_by_manager on facility (manager_id, id);
        create index facility_by_city on facility (city_key, id)
        """,
    ),
    db.step(
      "create_opening",
      """
        create table opening (
          id bigserial primary key,
          facility_id bigint not null references facility,
          name text not null,
          door_width int not null check (door_width between 1 and 10000),
          door_height int not null check (door_height between 1 and 10000),
          cab_width int check (cab_width between 1 and 10000),
          cab_depth int check (cab_depth between 1 and 10000),
          cab_height int check (cab_height between 1 and 10000),
          constraint whole_cab check (num_nulls(cab_width, cab_depth, cab_height) in (0, 3)),
          unique (facility_id, id))
        """,
    ),
  ]
}
