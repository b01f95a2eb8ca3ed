// Research groups, which the admin sets up.
import error
import json { Json }
import sql { Row }
import server/db { Page, Tx }
import server/http { SignedIn, Staff }
import server/owned
import server/verbs { Verbs }
import ./access

pub fn add_routes(edit router: http.Router<Text>) {
  router.change("PUT /groups/:group", add_group)
  router.read("GET /groups", list_groups)
  router.change("PUT /groups/:group/members/:member", add_to_group)
  router.change("DELETE /groups/:group/members/:member", remove_from_group)
}

// A group has one spelling, which can go in a URL as it is.
pub type GroupName = Text
  where 1 <= it.size <= 100 and it.bytes.all(byte => byte is 'a'..='z' | '0'..='9' | '-'),
    "must be 1 to 100 lower-case letters, digits or hyphens"

fn add_group(admin: Staff<Text>, edit tx: Tx, group: GroupName) {
  tx.execute(
    "insert into {access.groups_for_admin(admin)} (name) values ({group}) on conflict (name) do nothing"
  )
}

data Group is Json, Row { name: Text, is_mine: Bool }

fn list_groups(caller: SignedIn<Text>, paging: owned.Wanted<100>) -> Page<Group> {
  rows: sql.Rows<Group> = """
    select name, name in (select group_name from {access.own_memberships(caller)}) as is_mine
    from {access.groups()}
    """
  db.page<Group>(rows, "name", paging.page())
}

fn add_to_group(admin: Staff<Text>, edit tx: Tx, group: GroupName, member: Str) {
  _ = error.found(tx.one<Text>("select name from {access.groups()} where name = {group}"))
  _ = error.found(
    tx.one<Text>("select id from {access.accounts_for_admin(admin)} account where id = {member}")
  )
  tx.execute("""
    insert into {access.memberships_for_admin(admin)} (member_id, group_name)
    values ({member}, {group}) on conflict (member_id, group_name) do nothing
    """)
}

fn remove_from_group(admin: Staff<Text>, edit tx: Tx, group: GroupName, member: Str) {
  tx.must_change("""
    delete from {access.memberships_for_admin(admin)}
    where member_id = {member} and group_name = {group}
    """)
}
