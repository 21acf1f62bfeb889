// Dated class lists. A transfer is one enrolment that ends, and another that begins.
import format { Flat }
import json { Json }
import server/db { Page, Tx }
import server/http { Created }
import server/verbs { Verbs }
import ./access { Clerk, ListedEnrolment, User }
import ./api { Added, Only, Paging }
import ./calendar { Day, Days }

pub fn add_routes(edit router: http.Router<Text>) {
  router.change("POST /enrolments", enrol)
  router.change("PUT /enrolments/:id/days", redate)
  router.change("DELETE /enrolments/:id", remove)
  router.query("GET /enrolments", list_enrolments)
}

data NewEnrolment is Json { class_id: Int, pupil_id: Int, days: Flat<Days> }

fn enrol(clerk: Clerk, edit tx: Tx, new: NewEnrolment) -> Created<Added> {
  access.check_own_class(edit tx, clerk, new.class_id)
  access.check_pupil(edit tx, new.pupil_id)

  days = new.days.value
  api.add(edit tx, """
    insert into {access.own_enrolments(clerk)} (class_id, pupil_id, first_day, last_day)
    values ({new.class_id}, {new.pupil_id}, {days.first_day}, {days.last_day}) returning id
    """)
}

fn redate(clerk: Clerk, edit tx: Tx, id: Int, days: Days) {
  api.redate(edit tx, access.own_enrolments(clerk), id, days)
}

fn remove(clerk: Clerk, edit tx: Tx, id: Int) {
  api.remove(edit tx, access.own_enrolments(clerk), id)
}

data Filter is http.Query { class_id: Int?, pupil_id: Int?, on: Day? }

fn list_enrolments(
  user: User,
  edit tx: Tx,
  _only: Only<Filter, Paging>,
  filter: Filter,
  paging: Paging,
) -> Page<ListedEnrolment> {
  var rows = access.visible_enrolments(user)
  if filter.class_id is some(id) { rows = rows.where("class_id = {id}") }
  if filter.pupil_id is some(id) { rows = rows.where("pupil_id = {id}") }
  if filter.on is some(day) {
    rows = rows.where("daterange(first_day, last_day, '[]') @> {day}::date")
  }

  tx.page<ListedEnrolment>(rows, "id", paging.page())
}
