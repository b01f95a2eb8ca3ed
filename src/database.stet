// The tables.
import server/db
import server/idempotency_sql
import server/members_sql
import server/session_sql

pub type Migrations {}

// At startup the server runs any of these that it hasn't run before. To change a table, add a step
// at the end, and never edit one that has run.
pub Migrations is db.Schema {
  steps = [
    // Another app has another id, so neither starts on the other's database.
    db.app_id("e473171e9a1a3419"),
    idempotency_sql.create_table,
    members_sql.create_table,
    session_sql.create_table,
    db.step("create_research_group", "create table research_group (name text primary key)"),
    db.step(
      "create_membership",
      """
        create table membership (
          member_id text not null references st_member on delete cascade,
          group_name text not null references research_group,
          primary key (member_id, group_name))
        """,
    ),
  ]
}
