// Keys for diffractometer scripts. A key sits on a computer that many people use, so it can only
// upload, for the groups that its maker is in at the time.
import json { Json }
import server/account { Password }
import server/api_keys_sql { Key }
import server/auth
import server/db { Page, Tx }
import server/http { Request, Response, SignedIn }
import server/idempotency_sql
import server/members
import server/members_sql
import server/owned
import server/verbs { Verbs }
import ./access

pub fn add_routes(edit router: http.Router<Text>) {
  router.with(members.slow, slow => slow.write("POST /keys", add_key))
  router.read("GET /keys", list_keys)
  router.change("DELETE /keys/:id", revoke_key)
}

data NewKey is Json { label: Text, password: Password }

// A key outlasts the session that makes it, so a stolen session alone mustn't be enough.
fn add_key(caller: SignedIn<Text>, request: Request, new: NewKey) -> Response {
  members.confirm_caller(request, caller, new.password, access.accounts)
  idempotency_sql.write(request, caller, tx => {
    token = auth.new_prefixed_token("key_")
    options = api_keys_sql.Options { sessions: access.accounts.sessions() }
    key = api_keys_sql.add(edit tx, caller, new.label, token, options, :member)
    http.json(201, json.encode(key)).with_token("key", token)
  })
}

fn list_keys(caller: SignedIn<Text>, paging: owned.Wanted<100>) -> Page<Key> {
  api_keys_sql.list(caller.owner(), paging.page(), members_sql.account_of)
}

fn revoke_key(caller: SignedIn<Text>, edit tx: Tx, id: Str) {
  api_keys_sql.revoke(edit tx, caller.owner(), id)
}
