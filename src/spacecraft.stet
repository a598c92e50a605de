// What the probe has on board, and how many routines it can run at once.
import json { Json }
import sql { Row }
import server/db { Page, Tx }
import server/http { SignedIn, Staff }
import server/owned
import server/row
import server/verbs { Verbs }
import ./access
import ./names { Name }
import ./refusals
import ./roles { Director }
import ./tokens { Bearer }
import ./writes

pub fn add_routes(edit router: http.Router<Bearer>) {
  router.read("GET /equipment", list_equipment)
  writes.add(edit router, "POST /equipment", add_equipment)
  router.query("GET /limits", show_limits)
  writes.add(edit router, "PUT /limits", set_limits)
}

data PieceOfEquipment is Json, Row { name: Name }

fn list_equipment(_: SignedIn<Bearer>, paging: owned.Wanted<100>) -> Page<PieceOfEquipment> {
  db.page<PieceOfEquipment>(access.equipment(), "name", paging.page())
}

fn add_equipment(admin: Staff<Bearer>, edit tx: Tx, new: PieceOfEquipment) -> http.Response {
  added = tx.execute_and_count(
    "insert into {access.equipment_to_add(admin)} (name) values ({new.name}) on conflict do nothing"
  )
  if added == 0 { fail refusals.name_taken() }

  http.empty(201)
}

pub type MaxRunning = Size where it >= 1

data Limits is Json { max_running: MaxRunning }

pub fn max_running(edit tx: Tx) -> MaxRunning {
  row.required(tx.one<MaxRunning>("select max_running from {access.spacecraft()}"))
}

fn show_limits(_: SignedIn<Bearer>, edit tx: Tx) -> Limits {
  Limits { max_running: max_running(edit tx) }
}

fn set_limits(director: Director, edit tx: Tx, new: Limits) -> Limits {
  tx.must_change(
    "update {access.spacecraft_to_change(director)} set max_running = {new.max_running}"
  )
  new
}
