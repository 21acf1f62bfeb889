// Who is meant to teach a class. Teachers share one by having an assignment each.
import format { Flat }
import json { Json }
import sql { Row }
import server/db { Page, Tx }
import server/http { Created, SignedIn }
import server/verbs { Verbs }
import ./access { Clerk }
import ./api { Added, Only, Paging }
import ./calendar { Days, Period, Weekday }

pub fn add_routes(edit router: http.Router<Text>) {
  router.change("POST /assignments", assign)
  router.change("PUT /assignments/:id/days", redate)
  router.change("DELETE /assignments/:id", remove)
  router.read("GET /assignments", list_assignments)
}

data Terms is Row {
  class_id: Int,
  teacher_id: Int,
  weekday: Weekday?,
  period: Period?,
  days: Flat<Days>,
}

Terms is Json { writes_null = true }

fn assign(clerk: Clerk, edit tx: Tx, new: Terms) -> Created<Added> {
  access.check_own_class(edit tx, clerk, new.class_id)
  access.check_teacher(edit tx, new.teacher_id)

  days = new.days.value
  api.add(edit tx, """
    insert into {access.own_assignments(clerk)}
      (class_id, teacher_id, weekday, period, first_day, last_day)
    values
      ({new.class_id}, {new.teacher_id}, {new.weekday}, {new.period}, {days.first_day}, {days.last_day})
    returning id
    """)
}

fn redate(clerk: Clerk, edit tx: Tx, id: Int, days: Days) {
  api.redate(edit tx, access.own_assignments(clerk), id, days)
}

fn remove(clerk: Clerk, edit tx: Tx, id: Int) {
  api.remove(edit tx, access.own_assignments(clerk), id)
}

data Filter is http.Query { class_id: Int?, teacher_id: Int? }
data ListedAssignment is Json, Row { id: Int, terms: Flat<Terms> }

fn list_assignments(
  _: SignedIn<Text>,
  _only: Only<Filter, Paging>,
  filter: Filter,
  paging: Paging,
) -> Page<ListedAssignment> {
  var rows = access.assignments()
  if filter.class_id is some(id) { rows = rows.where("class_id = {id}") }
  if filter.teacher_id is some(id) { rows = rows.where("teacher_id = {id}") }
  db.page<ListedAssignment>(rows, "id", paging.page())
}
