// Cover records that an assignment's teacher was away, and who, if anyone, stood in.
import error
import format { Flat }
import json { Json }
import sql { Row }
import server/db { Page, Tx }
import server/http { Created, SignedIn }
import server/verbs { Verbs }
import ./access { Clerk }
import ./api { Added, Only, Paging }
import ./calendar { Days, Period }

pub fn add_routes(edit router: http.Router<Text>) {
  router.change("POST /covers", add_cover)
  router.change("PUT /covers/:id/days", redate)
  router.change("DELETE /covers/:id", remove)
  router.read("GET /covers", list_covers)
}

data Terms is Row { assignment_id: Int, substitute_id: Int?, period: Period?, days: Flat<Days> }
Terms is Json { writes_null = true }

data Covered is Row { id: Int, teacher_id: Int, period: Period? }

fn add_cover(clerk: Clerk, edit tx: Tx, new: Terms) -> Created<Added> {
  assignment = tx.find<Covered>(access.own_assignments(clerk), new.assignment_id)
    else fail error.not_found("your school has no such assignment")

  if new.substitute_id is some(id) {
    access.check_teacher(edit tx, id)
    error.check(id != assignment.teacher_id, "a teacher can't be their own substitute")
  }

  if new.period is some(period) and assignment.period is some(assigned) {
    error.check(period == assigned, "the assignment is for another period")
  }

  days = new.days.value
  api.add(edit tx, """
    insert into {access.own_covers(clerk)} (assignment_id, substitute_id, period, first_day, last_day)
    values ({new.assignment_id}, {new.substitute_id}, {new.period}, {days.first_day}, {days.last_day})
    returning id
    """)
}

fn redate(clerk: Clerk, edit tx: Tx, id: Int, days: Days) {
  api.redate(edit tx, access.own_covers(clerk), id, days)
}

fn remove(clerk: Clerk, edit tx: Tx, id: Int) { api.remove(edit tx, access.own_covers(clerk), id) }

data Filter is http.Query { assignment_id: Int?, substitute_id: Int? }
data ListedCover is Json, Row { id: Int, terms: Flat<Terms> }

fn list_covers(
  _: SignedIn<Text>,
  _only: Only<Filter, Paging>,
  filter: Filter,
  paging: Paging,
) -> Page<ListedCover> {
  var rows = access.covers()
  if filter.assignment_id is some(id) { rows = rows.where("assignment_id = {id}") }
  if filter.substitute_id is some(id) { rows = rows.where("substitute_id = {id}") }
  db.page<ListedCover>(rows, "id", paging.page())
}
