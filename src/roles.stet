// A handler whose first parameter is one of these callers only runs for that role. The admin's
// handlers take the library's Staff.
import error
import json { Json }
import sql { Row }
import server/db { Tx }
import server/http { SignedIn }
import server/row
import server/verbs
import ./access
import ./names { Name }
import ./tokens { Bearer }

// The library knows a role by its position, and takes the last one for its Staff. No role has
// another's rights.
pub type Role = engineer | planner | director | admin
pub Role is Json
pub Role is Row

pub check Engineer { pub readonly caller: SignedIn<Bearer>, pub readonly team: Name }

pub Engineer is verbs.Caller<Bearer> {
  checks = ["engineer"]
  fn admit(take by: SignedIn<Bearer>, _: (), edit tx: Tx) -> Engineer {
    if by.role != Int(Role.engineer) { fail error.forbidden("Only a team's engineer may do that.") }
    team =
      row.required(tx.one<Name>("select team from {access.own_account(by)} where team is not null"))
    Engineer { caller: by, team }
  }
}

pub check Planner { pub readonly caller: SignedIn<Bearer> }

pub Planner is verbs.Caller<Bearer> {
  checks = ["planner"]
  fn admit(take by: SignedIn<Bearer>, _: (), edit _tx: verbs.NoDatabase) -> Planner {
    if by.role != Int(Role.planner) { fail error.forbidden("Only a planner may do that.") }
    Planner { caller: by }
  }
}

pub check Director { pub readonly caller: SignedIn<Bearer>, pub readonly account: Int }

pub Director is verbs.Caller<Bearer> {
  checks = ["director"]
  fn admit(take by: SignedIn<Bearer>, _: (), edit _tx: verbs.NoDatabase) -> Director {
    if by.role != Int(Role.director) { fail error.forbidden("Only a flight director may do that.") }
    Director { account: by.id.account, caller: by }
  }
}
