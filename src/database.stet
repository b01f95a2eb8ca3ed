// The tables.
import server/api_keys_sql
import server/db
import server/db_rules
import server/idempotency_sql
import server/jobs_sql
import server/members_sql
import server/session_sql

pub type Migrations {}

// At startup the server runs any of these that it hasn't run before. To change a table, add a step
// at the end, and never edit one that has run.
pub Migrations is db.Schema {
  steps = [
    // Another app has another id, so neither starts on the other's database.
    db.app_id("e473171e9a1a3419"),
    idempotency_sql.create_table,
    members_sql.create_table,
    session_sql.create_table,
    db.step("create_research_group", "create table research_group (name text primary key)"),
    db.step(
      "create_membership",
      """
        create table membership (
          member_id text not null references st_member on delete cascade,
          group_name text not null references research_group,
          primary key (member_id, group_name))
        """,
    ),
    // Ids are random, since the gaps in a sequence would count other groups' cells.
    db.step(
      "create_cell",
      """
        create table cell (
          id uuid primary key default gen_random_uuid(),
          "group" text collate "C" not null references research_group,
          sample text collate "C" not null,
          a numeric not null,
          b numeric not null,
          c numeric not null,
          alpha numeric not null,
          beta numeric not null,
          gamma numeric not null,
          volume float8 not null,
          lattice text collate "C" not null,
          uploaded_at timestamptz not null default now(),
          embargo_until date not null,
          published_at timestamptz,
          constraint lengths_in_order check (a <= b and b <= c),
          constraint published_after_embargo
            check ((published_at at time zone 'UTC')::date > embargo_until))
        """,
    ),
    db.step("index_cell_by_lengths", "create index cell_by_lengths on cell (a, b, c)"),
    db.step(
      "index_cell_for_browsing",
      """
        create index cell_by_group on cell ("group", id);
        create index cell_by_date on cell (uploaded_at, id);
        create index cell_by_volume on cell (volume, id);
        create index cell_by_lattice on cell (lattice, id)
        """,
    ),
    jobs_sql.create_calls_table,
    db.step(
      "index_cell_by_embargo",
      "create index cell_by_embargo on cell (embargo_until) where published_at is null",
    ),
    api_keys_sql.create_table,
    // A cell is added unpublished, is published once, and otherwise never changes. A time of
    // publication can't be in the future, which would get round `published_after_embargo`.
    // Older builds keep these rules too, so going back to one is safe.
    db_rules.on_insert("cell_starts_unpublished", "cell", "new.published_at is null").ignorable(),
    db_rules.on_update(
      "cell_is_published_once",
      "cell",
      "old.published_at is null and new.published_at <= now()",
    ).ignorable(),
    db_rules.on_update(
      "cell_keeps_its_values",
      "cell",
      """
        (new.id, new."group", new.sample, new.a, new.b, new.c, new.alpha, new.beta, new.gamma,
          new.volume, new.lattice, new.uploaded_at, new.embargo_until)
        = (old.id, old."group", old.sample, old.a, old.b, old.c, old.alpha, old.beta, old.gamma,
          old.volume, old.lattice, old.uploaded_at, old.embargo_until)
        """,
    ).ignorable(),
    db_rules.on_delete("cell_is_never_removed", "cell", "false").ignorable(),
    // It's null in the cells that were stored before this, or by an older build.
    db.step("add_cell_sent", "alter table cell add column sent jsonb").ignorable(),
    db_rules.on_update("cell_keeps_what_was_sent", "cell", "new.sent is not distinct from old.sent")
      .ignorable(),
    // This too is null in the cells that were stored before it, or by an older build.
    db.step("add_cell_is_new", "alter table cell add column is_new boolean").ignorable(),
    db_rules.on_update(
      "cell_keeps_whether_it_was_new",
      "cell",
      "new.is_new is not distinct from old.is_new",
    ).ignorable(),
  ]
}
