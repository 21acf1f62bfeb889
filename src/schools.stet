// The district's schools, which the adviser adds and renames.
import json { Json }
import sql { Row }
import server/db { Page, Tx }
import server/http { Created, SignedIn }
import server/verbs { Verbs }
import ./access { Adviser }
import ./api { Added, NameOnly, Only, Paging }

pub fn add_routes(edit router: http.Router<Text>) {
  router.change("POST /schools", add_school)
  router.change("PUT /schools/:id", rename_school)
  router.read("GET /schools", list_schools)
}

fn add_school(adviser: Adviser, edit tx: Tx, new: NameOnly) -> Created<Added> {
  schools = access.editable_schools(adviser)
  api.add(edit tx, "insert into {schools} (name) values ({new.name}) returning id")
}

fn rename_school(adviser: Adviser, edit tx: Tx, id: Int, new: NameOnly) {
  tx.must_change("update {access.editable_schools(adviser)} set name = {new.name} where id = {id}")
}

data School is Json, Row { id: Int, name: Text }

fn list_schools(caller: SignedIn<Text>, _only: Only<Paging>, paging: Paging) -> Page<School> {
  db.page<School>(access.schools(caller), "id", paging.page())
}
