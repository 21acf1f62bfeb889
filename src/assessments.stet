// The district's assessments. Each lasts some days, since teachers take it from school to school.
import error
import format { Flat }
import json { Json }
import sql { Row }
import server/db { Page, Tx }
import server/http { Created, SignedIn }
import server/verbs { Verbs }
import ./access { Adviser }
import ./api { Added, Name, Only, Paging }
import ./calendar { Day, Days }

pub fn add_routes(edit router: http.Router<Text>) {
  router.change("POST /assessments", add_assessment)
  router.change("PUT /assessments/:id/days", redate)
  router.change("DELETE /assessments/:id", remove)
  router.change("PUT /assessments/:id/lock", lock)
  router.change("DELETE /assessments/:id/lock", unlock)
  router.read("GET /assessments", list_assessments)
}

pub data Assessment is Json, Row {
  id: Int,
  name: Text,
  first_day: Day,
  last_day: Day,
  locked: Bool,
}

pub fn find(edit tx: Tx, id: Int) -> Assessment {
  tx.find<Assessment>(access.assessments(), id)
    else fail error.not_found("there's no such assessment")
}

fn check_has_end(days: Days) {
  _ = error.check_field("last_day", days.last_day, "is needed for an assessment")
}

data NewAssessment is Json { name: Name, days: Flat<Days> }

fn add_assessment(adviser: Adviser, edit tx: Tx, new: NewAssessment) -> Created<Added> {
  days = new.days.value
  check_has_end(days)
  api.add(edit tx, """
    insert into {access.editable_assessments(adviser)} (name, first_day, last_day)
    values ({new.name}, {days.first_day}, {days.last_day}) returning id
    """)
}

fn redate(adviser: Adviser, edit tx: Tx, id: Int, days: Days) {
  check_has_end(days)
  api.redate(edit tx, access.editable_assessments(adviser), id, days)
}

fn remove(adviser: Adviser, edit tx: Tx, id: Int) {
  api.remove(edit tx, access.editable_assessments(adviser), id)
}

fn lock(adviser: Adviser, edit tx: Tx, id: Int) {
  tx.must_change("update {access.editable_assessments(adviser)} set locked = true where id = {id}")
}

fn unlock(adviser: Adviser, edit tx: Tx, id: Int) {
  tx.must_change("update {access.editable_assessments(adviser)} set locked = false where id = {id}")
}

fn list_assessments(_: SignedIn<Text>, _only: Only<Paging>, paging: Paging) -> Page<Assessment> {
  db.page<Assessment>(access.assessments(), "first_day, id", paging.page())
}
