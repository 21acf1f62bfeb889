// The days, or one period of them, on which a listed pupil was away.
import format { Flat }
import json { Json }
import server/db { Page, Tx }
import server/http { Created }
import server/verbs { Verbs }
import ./access { Clerk, ListedAbsence, User }
import ./api { Added, Only, Paging }
import ./calendar { Day, Days, Period }

pub fn add_routes(edit router: http.Router<Text>) {
  router.change("POST /absences", add_absence)
  router.change("PUT /absences/:id/days", redate)
  router.change("DELETE /absences/:id", remove)
  router.query("GET /absences", list_absences)
}

data NewAbsence is Json { enrolment_id: Int, period: Period?, days: Flat<Days> }

fn add_absence(clerk: Clerk, edit tx: Tx, new: NewAbsence) -> Created<Added> {
  access.check_own_enrolment(edit tx, clerk, new.enrolment_id)

  days = new.days.value
  api.add(edit tx, """
    insert into {access.own_absences(clerk)} (enrolment_id, period, first_day, last_day)
    values ({new.enrolment_id}, {new.period}, {days.first_day}, {days.last_day}) returning id
    """)
}

fn redate(clerk: Clerk, edit tx: Tx, id: Int, days: Days) {
  api.redate(edit tx, access.own_absences(clerk), id, days)
}

fn remove(clerk: Clerk, edit tx: Tx, id: Int) {
  api.remove(edit tx, access.own_absences(clerk), id)
}

data Filter is http.Query { class_id: Int?, pupil_id: Int?, on: Day? }

fn list_absences(
  user: User,
  edit tx: Tx,
  _only: Only<Filter, Paging>,
  filter: Filter,
  paging: Paging,
) -> Page<ListedAbsence> {
  var rows = access.visible_absences(user)
  if filter.class_id is some(id) { rows = rows.where("class_id = {id}") }
  if filter.pupil_id is some(id) { rows = rows.where("pupil_id = {id}") }
  if filter.on is some(day) {
    rows = rows.where("daterange(first_day, last_day, '[]') @> {day}::date")
  }

  tx.page<ListedAbsence>(rows, "id", paging.page())
}
