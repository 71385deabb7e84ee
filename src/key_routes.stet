// The routes with which an admin issues and revokes keys.
import codec
import error
import json { Json }
import server/auth
import server/http { Request, Response, Staff }
import server/verbs { Verbs }
import ./paths
import ./state { ApiKey, database, Holder, State }
import ./units { Name }

pub fn add_routes(edit router: http.Router<Text>) {
  router.read("GET /keys", list_keys)
  router.write("POST /sites/:site/keys", issue_site_key)
  router.write("POST /groups/:group/keys", issue_leader_key)
  router.write("POST /schedulers/:scheduler/keys", issue_scheduler_key)
  router.write("DELETE /keys/:id", revoke_key)
}

data KeyView is Json { id: Text, holder: Holder }
data KeyList is Json { keys: List<KeyView> }

fn list_keys(_: Staff<Text>, request: Request) -> KeyList {
  database.read(request, state => {
    KeyList {
      keys: state.keys.all().to_list().map(((id, key)) => KeyView { id, holder: key.holder }),
    }
  })
}

fn issue_site_key(admin: Staff<Text>, request: Request, site: Name) -> Response {
  issue_key(admin, request, :site(site))
}

fn issue_leader_key(admin: Staff<Text>, request: Request, group: Name) -> Response {
  issue_key(admin, request, :leader(group))
}

fn issue_scheduler_key(admin: Staff<Text>, request: Request, scheduler: Str) -> Response {
  issue_key(admin, request, :scheduler(paths.new_name("scheduler", scheduler)))
}

fn is_known(state: State, holder: Holder) -> Bool {
  match holder {
    :site(site) => state.sites.has(site)
    :leader(group) => state.groups.has(group)
    :scheduler(_) => true
  }
}

fn issue_key(admin: Staff<Text>, request: Request, holder: Holder) -> Response {
  token = auth.new_token()
  database.write(request, admin, (state, tx) => {
    if not is_known(state, holder) { fail error.not_found() }
    id = tx.new_id()
    state.keys.insert(id, ApiKey { hash: codec.hex(token.hash), holder })
    http.json_of(201, KeyView { id, holder }).with_token("token", token)
  })
}

fn revoke_key(admin: Staff<Text>, request: Request, id: Str) -> Response {
  database.write(request, admin, (state, tx) => {
    if not state.keys.has(id) { fail error.not_found() }
    tx.allow_when_full()
    state.keys.remove(id)
    http.empty(204)
  })
}
