// Signs a caller in by their token, and shuts them out once it has been replaced.
import error
import keys
import sql
import server/auth
import server/db { Tx }
import server/http { SignedIn }
import ./access
import ./roles { Role }

// The first migration adds this account.
pub const first_admin_id = 1

// An account, and the token that it signed in with. The first admin's isn't stored.
pub type Bearer { pub readonly account: Int, token_hash: [u8; 32]? = none }

fn account_id(bearer: Bearer) -> Text { "{bearer.account}" }

// The admin's token is a setting. Every other is stored, as its hash.
pub fn sign_in(request: http.SignInRequest, admin_token: keys.Key) -> auth.SignIn<Bearer> {
  proof = auth.verify_key("ADMIN_TOKEN", request.bearer(), admin_token) catch e {
    return auth.key_unavailable(e)
  }

  if proof is not none {
    admin = Bearer { account: first_admin_id }
    return auth.by_proof_lookup_with_id(proof, _ => :found(admin, Int(Role.admin)), account_id)
  }

  auth.by_hash_with_id(request.bearer(), hash => look_up(hash), account_id)
}

fn look_up(hash: [u8; 32]) -> auth.LookupResult<Bearer> {
  owner = access.token_owner(hash) else return :unknown
  :found(Bearer { account: owner.id, token_hash: hash }, Int(owner.role))
}

fn token_ended() -> error.Error { error.new(401, "sign in to do this") }

// Fails with 401 if the caller's token has been replaced since they signed in.
pub fn require_token(edit tx: Tx, by: SignedIn<Bearer>) { check_token(edit tx, by, "") }

// Like require_token, and the token then can't be replaced until the commit, so call it just before
// that. The lock isn't a shared one, because a stream of those would keep a replacement waiting.
pub fn hold_token(edit tx: Tx, by: SignedIn<Bearer>) {
  check_token(edit tx, by, "for no key update")
}

type RowLock {}

fn check_token(edit tx: Tx, by: SignedIn<Bearer>, lock: sql.Fragment<RowLock>) {
  account =
    access.own_account_to_lock(by).where("token_hash is not distinct from {by.id.token_hash}")
  if tx.one<Int>("select id from {account} {lock}") is none { fail token_ended() }
}

// The library signs a caller in again if their request is slow to arrive or to start, but answers
// 503 if the token has ended by then. This is its usual order, with 401 for that.
pub data Order {}

pub Order is http.Order<Bearer> {
  fn answer(
    self,
    edit arrived: http.Arrived<Bearer>,
    steps: http.OrderSteps<Bearer>,
  ) -> http.Response {
    arrived.require_path()
    route = arrived.require_route()
    bearer = arrived.caller() catch _ { none }  // `run` reports that failure in its turn.
    arrived.run(steps, route) catch e {
      if e.cause is :not_started
          and bearer?.token_hash is some(hash)
          and look_up(hash) is :unknown {
        fail token_ended()
      }

      fail e
    }
  }
}
