// A class's timetable is a set of weekly slots. An extra lesson is a slot that lasts one day.
import format { Flat }
import json { Json }
import sql { Row }
import server/db { Page, Tx }
import server/http { Created, SignedIn }
import server/verbs { Verbs }
import ./access { Clerk }
import ./api { Added, Only, Paging }
import ./calendar { Days, Period, Weekday }

pub fn add_routes(edit router: http.Router<Text>) {
  router.change("POST /slots", add_slot)
  router.change("PUT /slots/:id/days", redate)
  router.change("DELETE /slots/:id", remove)
  router.read("GET /slots", list_slots)
}

data NewSlot is Json { class_id: Int, weekday: Weekday, period: Period, days: Flat<Days> }

fn add_slot(clerk: Clerk, edit tx: Tx, new: NewSlot) -> Created<Added> {
  access.check_own_class(edit tx, clerk, new.class_id)

  days = new.days.value
  api.add(edit tx, """
    insert into {access.own_slots(clerk)} (class_id, weekday, period, first_day, last_day)
    values ({new.class_id}, {new.weekday}, {new.period}, {days.first_day}, {days.last_day})
    returning id
    """)
}

fn redate(clerk: Clerk, edit tx: Tx, id: Int, days: Days) {
  api.redate(edit tx, access.own_slots(clerk), id, days)
}

fn remove(clerk: Clerk, edit tx: Tx, id: Int) { api.remove(edit tx, access.own_slots(clerk), id) }

data Filter is http.Query { class_id: Int? }
data ListedSlot is Json, Row { id: Int, class_id: Int, weekday: Int, period: Int, days: Flat<Days> }

fn list_slots(
  _: SignedIn<Text>,
  _only: Only<Filter, Paging>,
  filter: Filter,
  paging: Paging,
) -> Page<ListedSlot> {
  var rows = access.slots()
  if filter.class_id is some(id) { rows = rows.where("class_id = {id}") }
  db.page<ListedSlot>(rows, "id", paging.page())
}
