// Who is calling, and what they may do. An admin may do anything.
import codec
import error
import server/auth
import server/config
import server/http
import server/saved_state { Tx }
import ./state { admin_role, database, Holder, State }

// A caller is an admin from the settings, or a stored key, whose id is then the caller's.
pub fn sign_in(request: http.SignInRequest, admins: config.Tokens) -> auth.SignIn<Text> {
  if auth.verify_token(request.bearer(), admins) is some(proof) {
    return auth.by_proof(proof, admin_role)
  }

  auth.by_hash(request.bearer(), hash => {
    (id, _) = database.state().keys.find(it => it.hash, codec.hex(hash)) else return :unknown
    :found(id, 0)
  })
}

// Fails unless the caller may look up this site's jobs and its delivery.
pub fn check_site(state: State, caller: http.SignedIn<Text>, site: Str) {
  check_holder(state, caller.id, caller.role, :site(site))
}

// Fails unless the change is made for someone who may report and withdraw this site's jobs. It asks
// `tx` who that is, as `State.rules` does.
pub fn check_reporter(state: State, tx: Tx, site: Str) {
  check_holder(state, tx.user_id, tx.role, :site(site))
}

// Fails unless the caller may see this group's details.
pub fn check_leader(state: State, caller: http.SignedIn<Text>, group: Str) {
  check_holder(state, caller.id, caller.role, :leader(group))
}

fn check_holder(state: State, id: Str, role: Int, holder: Holder) {
  if role < admin_role and state.keys.get(id)?.holder != holder { fail error.forbidden() }
}
