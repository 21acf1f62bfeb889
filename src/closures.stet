// Days on which a school, or one of its classes, holds no lessons.
import format { Flat }
import json { Json }
import sql { Row }
import server/db { Page, Tx }
import server/http { Created, SignedIn }
import server/verbs { Verbs }
import ./access { Clerk }
import ./api { Added, Name, Only, Paging }
import ./calendar { Days }

pub fn add_routes(edit router: http.Router<Text>) {
  router.change("POST /closures", add_closure)
  router.change("PUT /closures/:id/days", redate)
  router.change("DELETE /closures/:id", remove)
  router.read("GET /closures", list_closures)
}

// With no class, it closes the clerk's whole school.
data NewClosure is Json { class_id: Int?, reason: Name, days: Flat<Days> }

fn add_closure(clerk: Clerk, edit tx: Tx, new: NewClosure) -> Created<Added> {
  if new.class_id is some(id) { access.check_own_class(edit tx, clerk, id) }

  days = new.days.value
  api.add(edit tx, """
    insert into {access.own_closures(clerk)} (school_id, class_id, reason, first_day, last_day)
    values ({clerk.school_id}, {new.class_id}, {new.reason}, {days.first_day}, {days.last_day})
    returning id
    """)
}

fn redate(clerk: Clerk, edit tx: Tx, id: Int, days: Days) {
  api.redate(edit tx, access.own_closures(clerk), id, days)
}

fn remove(clerk: Clerk, edit tx: Tx, id: Int) {
  api.remove(edit tx, access.own_closures(clerk), id)
}

data Filter is http.Query { school_id: Int? }

data ListedClosure is Row {
  id: Int,
  school_id: Int,
  class_id: Int?,
  reason: Text,
  days: Flat<Days>,
}

ListedClosure is Json { writes_null = true }

fn list_closures(
  _: SignedIn<Text>,
  _only: Only<Filter, Paging>,
  filter: Filter,
  paging: Paging,
) -> Page<ListedClosure> {
  var rows = access.closures()
  if filter.school_id is some(id) { rows = rows.where("school_id = {id}") }
  db.page<ListedClosure>(rows, "id", paging.page())
}
