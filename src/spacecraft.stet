// What the probe has on board.
import error
import json { Json }
import server/db { Tx }
import server/http { Staff }
import server/verbs { Verbs }
import ./access
import ./names { Name }

pub fn add_routes(edit router: http.Router<Text>) {
  router.change("POST /equipment", add_equipment)
}

data Equipment is Json { name: Name }

fn add_equipment(admin: Staff<Text>, edit tx: Tx, new: Equipment) -> http.Response {
  added = tx.execute_and_count(
    "insert into {access.equipment_to_add(admin)} (name) values ({new.name}) on conflict do nothing"
  )
  if added == 0 {
    fail error.conflict("That name is taken.", code: "name_taken")
  }

  http.empty(201)
}
