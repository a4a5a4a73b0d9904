// The tables.
import server/db

pub type Migrations {}

// At startup the server runs any of these that it hasn't run before. To change a table, add a step
// at the end, and never edit one that has run.
pub Migrations is db.Schema {
  steps = [
    // Another app has another id, so neither starts on the other's database.
    db.app_id("9801c7360f653ee6"),
    db.step(
      "create_account",
      """
        create table account (
          name text primary key,
          role text not null,
          token_hash bytea unique);
        insert into account (name, role) values ('admin', 'admin')
        """,
    ),
    db.step(
      "create_payload",
      """
        create table payload (
          name text primary key,
          grams bigint not null,
          registered_by text not null references account)
        """,
    ),
  ]
}
