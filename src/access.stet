// Who is calling, and which rows they may reach. A statement takes each table from one of these
// functions, so a handler can't forget a rule.

import error
import sql
import uuid
import server/api_keys_sql
import server/auth
import server/db { Tx }
import server/http { SignedIn, Staff }
import server/members_sql
import server/row_ids
import server/tables
import ./entry { Entry }

// ## Callers

pub const accounts = members_sql.Accounts {}

// An admin manages accounts and groups, and has at least this role. It gives no sight of any
// group's cells.
pub const admin_role = 1

// Sessions and keys are both bearer tokens. A key works only on a route that lists its kind.
pub fn sign_in(request: http.SignInRequest) -> auth.SignIn<Text> {
  by_session = members_sql.identify_caller(request, accounts)
  if by_session is not (:unknown | :expired) { return by_session }
  api_keys_sql.by_api_key(request.bearer(), members_sql.account_of)
}

// ## Groups

pub type Groups {}
Groups is tables.Shared { name = "research_group" }

pub type Memberships {}
Memberships is tables.Shared { name = "membership" }

pub fn groups() -> sql.Rows<Groups> { Groups.rows().read_only() }

pub fn own_memberships(caller: SignedIn<Text>) -> sql.Rows<Memberships> {
  Memberships.rows().where("member_id = {caller.id}").read_only()
}

pub fn memberships_for_admin(_: Staff<Text>) -> sql.Writable<Memberships, sql.Everyone> {
  Memberships.rows()
}

pub fn accounts_for_admin(_: Staff<Text>) -> sql.Rows<members_sql.MemberName> {
  members_sql.member_names()
}

pub fn groups_for_admin(_: Staff<Text>) -> sql.Writable<Groups, sql.Everyone> { Groups.rows() }

// ## Cells

pub type Cells {}

Cells is tables.Shared {
  name = "cell"
  fixed = [
    "id", "group", "sample", "a", "b", "c", "alpha", "beta", "gamma", "volume", "lattice",
    "uploaded_at", "embargo_until", "sent", "is_new",
  ]
}

pub Cells is row_ids.Table {
  Key = uuid.Uuid
  fn column() -> row_ids.Column { Cells.whole().ids_in("id") }
}

// The one rule for reading: a cell is published, or it belongs to one of these groups.
// Whether it was new can depend on its group's unpublished cells, so that's never published. It's
// made null here, before a filter, a sort or a page's cursor can read it.
fn cells_seen_through(memberships: sql.Rows<Memberships>) -> sql.Rows<Entry> {
  """
    select id, "group", sample, a, b, c, alpha, beta, gamma, volume, lattice,
      uploaded_at, embargo_until, published_at, sent,
      case when "group" in (select group_name from {memberships}) then is_new end as is_new
    from {Cells.rows().read_only()}
    where published_at is not null or "group" in (select group_name from {memberships})
    """
}

pub fn visible_cells(caller: SignedIn<Text>) -> sql.Rows<Entry> {
  cells_seen_through(own_memberships(caller))
}

// Shows that the caller is in a group, for the length of one transaction.
pub check Seat { pub readonly group: Text }

pub fn seat_in(edit tx: Tx, caller: SignedIn<Text>, group: Str) -> Seat {
  // There's a seat exactly when the database finds a membership.
  claim succeeds == (Tx.one<Text> returned some(_))
  claim if succeeds { result.group == group }

  memberships = own_memberships(caller).where("group_name = {group}")
  if tx.one<Text>("select group_name from {memberships}") is none {
    fail error.forbidden(code: "not_in_group")
  }

  Seat { group }
}

pub fn Seat.own_cells(self) -> sql.Writable<Cells, sql.Everyone> {
  Cells.rows().restrict_to("\"group\" = {@group}")
}

// What the group itself may see, which leaves out the caller's other groups.
pub fn Seat.visible_cells(self) -> sql.Rows<Entry> {
  cells_seen_through(Memberships.rows().read_only().where("group_name = {@group}"))
}

// Every group's, with no caller. package.stet lets only publishing.stet call this.
pub fn unpublished_cells_for_job() -> sql.Writable<Cells, sql.Everyone> {
  Cells.rows().where("published_at is null")
}
