// The admin adds teams and accounts, and hands out tokens.
import error
import json { Json }
import sql { Row }
import server/auth
import server/db { Tx }
import server/http { Created, Staff }
import server/row
import server/verbs { Verbs }
import ./access
import ./names { Name }
import ./refusals
import ./roles { Role }
import ./tokens { Bearer }
import ./writes

pub fn add_routes(edit router: http.Router<Bearer>) {
  writes.add(edit router, "POST /teams", add_team)
  writes.add(edit router, "POST /accounts", add_account)

  // A token is never stored, so a retry can't be sent the same one. It gets a new one.
  router.change("POST /accounts/:id/token", replace_token, key: :ignored)
}

data NewTeam is Json { name: Name }

fn add_team(staff: Staff<Bearer>, edit tx: Tx, new: NewTeam) -> http.Response {
  added = tx.execute_and_count(
    "insert into {access.teams_for_staff(staff)} (name) values ({new.name}) on conflict do nothing"
  )
  if added == 0 { fail refusals.name_taken() }

  http.empty(201)
}

type PersonName = Text where 1 <= it.char_count() <= 100

data NewAccount is Json { name: PersonName, role: Role, team: Name? }
data Added is Json, Row { id: Int }

fn add_account(staff: Staff<Bearer>, edit tx: Tx, new: NewAccount) -> Created<Added> {
  error.check(
    (new.role == :engineer) == (new.team is not none),
    "An engineer needs a team, and nobody else has one.",
  )
  if new.team is some(team)
      and tx.one<Text>("select name from {access.teams_for_staff(staff)} where name = {team}")
        is none {
    fail error.new(422, "There's no such team.", code: "unknown_team")
  }

  Created(row.required(tx.execute_one<Added>("""
    insert into {access.accounts_for_staff(staff)} (name, role, team)
    values ({new.name}, {new.role}, {new.team}) returning *
    """)))
}

// The account's last token stops working.
fn replace_token(staff: Staff<Bearer>, edit tx: Tx, id: Int) -> http.Response {
  if id == tokens.first_admin_id {
    fail error.conflict("To replace that token, change ADMIN_TOKEN.", code: "token_is_a_setting")
  }

  // The admin's own token is held after any wait for the account, and before the update, which may
  // be of that same token.
  accounts = access.accounts_for_staff(staff)
  _ = error.found(tx.one<Int>("select id from {accounts} where id = {id} for no key update"))
  tokens.hold_token(edit tx, http.caller_of_staff(staff))

  token = auth.new_token()
  tx.must_change("update {accounts} set token_hash = {token.hash} where id = {id}")
  http.json_with_token(201, "token", token)
}
