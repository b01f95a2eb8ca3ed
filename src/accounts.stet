// People's accounts and sessions. Nobody signs up by themselves: the admin adds them.
import json { Json }
import sql { Row }
import server/account { Password }
import server/db { Page, Tx }
import server/http { Anyone, NoLimit, Request, Response, SignedIn, Staff }
import server/members
import server/members_sql
import server/owned
import server/verbs { Verbs }
import ./access

pub fn add_routes(edit router: http.Router<Text>) {
  router.with(members.slow, slow => {
    slow.write("POST /login", log_in)
    slow.write("POST /password", change_password)
    slow.write("POST /members", add_member)
  })

  router.write("POST /logout", log_out)
  router.read("GET /members", list_members)
  router.change("DELETE /members/:member", remove_member)
}

// Staff can only remove someone whose role is lower, so each new admin gets a higher one than any
// before. Nobody can remove the latest. The library uses each name once, even if it's been removed.
pub fn add_admin_from_settings() {
  highest = members_sql.list().items.map(member => member.role).max() else 0
  role = max(highest + 1, access.admin_role)
  members.add_admin_from_env("ADMIN_NAME", "ADMIN_PASSWORD", access.accounts, role)
}

// The library slows down whoever guesses passwords, so the route needs no limit of its own.
fn log_in(_: Anyone<NoLimit>, request: Request) -> Response {
  members.log_in_by_name(request, access.accounts)
}

fn log_out(caller: SignedIn<Text>, request: Request) -> Response {
  members.log_out(request, caller, access.accounts)
}

data PasswordChange is Json { old_password: Password, new_password: Password }

// This ends all of the caller's sessions, and the reply has the token of a new one.
fn change_password(caller: SignedIn<Text>, request: Request, change: PasswordChange) -> Response {
  members.new_password(
    request,
    caller,
    change.old_password,
    change.new_password,
    access.accounts,
    (_, member) => member.to_response(),
  )
}

data NewMember is Json { name: Text, password: Text }

fn add_member(_: Staff<Text>, new: NewMember) -> Response {
  hash = members.hash_password(new.password, access.accounts)
  db.transaction(tx => {
    members.add_account(edit tx, new.name, hash, access.accounts).to_member().to_response(201)
  })
}

data Member is Json, Row { id: Text, name: Text, groups: List<Text> }

fn list_members(admin: Staff<Text>, paging: owned.Wanted<100>) -> Page<Member> {
  rows: sql.Rows<Member> = """
    select account.id, account.name, array(
      select group_name from {access.memberships_for_admin(admin)}
      where member_id = account.id order by group_name) as groups
    from {access.accounts_for_admin(admin)} account
    """
  db.page<Member>(rows, "name, id", paging.page())
}

fn remove_member(admin: Staff<Text>, edit tx: Tx, member: Str) {
  members.remove_account(edit tx, member, members.as_staff(admin), access.accounts)
}
