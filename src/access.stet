// Who is calling, and which rows they may reach. A statement takes each table from one of these
// functions, so a handler can't forget a rule.

import sql
import server/auth
import server/http { SignedIn, Staff }
import server/members_sql
import server/tables

// ## Callers

pub const accounts = members_sql.Accounts {}

// The admin manages accounts and groups. The role gives no sight of any group's cells.
pub const admin_role = 1

pub fn sign_in(request: http.SignInRequest) -> auth.SignIn<Text> {
  members_sql.identify_caller(request, accounts)
}

// ## Groups

pub type Groups {}
Groups is tables.Shared { name = "research_group" }

pub type Memberships {}
Memberships is tables.Shared { name = "membership" }

pub fn groups() -> sql.Rows<Groups> { Groups.rows().read_only() }

pub fn own_memberships(caller: SignedIn<Text>) -> sql.Rows<Memberships> {
  Memberships.rows().where("member_id = {caller.id}").read_only()
}

pub fn memberships_for_admin(_: Staff<Text>) -> sql.Writable<Memberships, sql.Everyone> {
  Memberships.rows()
}

pub fn accounts_for_admin(_: Staff<Text>) -> sql.Rows<members_sql.MemberName> {
  members_sql.member_names()
}

pub fn groups_for_admin(_: Staff<Text>) -> sql.Writable<Groups, sql.Everyone> { Groups.rows() }
