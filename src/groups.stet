// Research groups, which the admin sets up.
import server/db { Tx }
import server/http { Staff }
import server/verbs { Verbs }
import ./access

pub fn add_routes(edit router: http.Router<Text>) { router.change("PUT /groups/:group", add_group) }

// A group has one spelling, which can go in a URL as it is.
pub type GroupName = Text
  where 1 <= it.size <= 100 and it.bytes.all(byte => byte is 'a'..='z' | '0'..='9' | '-'),
    "must be 1 to 100 lower-case letters, digits or hyphens"

fn add_group(admin: Staff<Text>, edit tx: Tx, group: GroupName) {
  tx.execute(
    "insert into {access.groups_for_admin(admin)} (name) values ({group}) on conflict (name) do nothing"
  )
}
