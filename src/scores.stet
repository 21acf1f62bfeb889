// Pupils' scores, which their teachers enter. The adviser can enter or correct any of them.
import error
import json { Json }
import sql { Row }
import server/db { Page, Tx }
import server/http
import server/verbs { Verbs }
import ./access { AdviserOrTeacher }
import ./api { Only, Paging }
import ./assessments
import ./calendar { Day }
import ./progress { Mark }

pub fn add_routes(edit router: http.Router<Text>) {
  router.change("PUT /assessments/:id/scores/:pupil_id", enter)
  router.change("DELETE /assessments/:id/scores/:pupil_id", remove)
  router.query("GET /assessments/:id/scores", list_scores)
}

data NewScore is Json { taken_on: Day, points: Mark }

fn enter(caller: AdviserOrTeacher, edit tx: Tx, id: Int, pupil_id: Int, new: NewScore) {
  // No score is touched until the caller has been checked against this pupil and day.
  claim before access.own_scores(used) {
    access.check_may_assess(caller: used.caller, pupil_id: pupil_id, day: new.taken_on) returned _
  }

  assessment = assessments.find(edit tx, id)
  permit = access.score_permit(edit tx, caller, id)
  access.check_pupil(edit tx, pupil_id)
  error.check(new.taken_on <= calendar.today(), "a score can't be taken in the future")
  access.check_may_assess(edit tx, caller, pupil_id, new.taken_on)

  // The database refuses this too, but only if a row is written. So its refusal would tell someone
  // who had the pupil at another time that there's no score.
  if not assessment.first_day <= new.taken_on <= assessment.last_day {
    fail error.conflict("a score has to be taken within the days of its assessment")
  }

  scores = access.own_scores(permit)
  added = tx.execute_and_count("""
    insert into {scores} (assessment_id, pupil_id, taken_on, points, entered_by)
    values ({id}, {pupil_id}, {new.taken_on}, {new.points}, {caller.id()})
    on conflict (assessment_id, pupil_id) do nothing
    """)
  if added > 0 { return }

  corrected = tx.execute_and_count("""
    update {scores} set taken_on = {new.taken_on}, points = {new.points}, entered_by = {caller.id()}
    where pupil_id = {pupil_id}
    """)
  if corrected == 0 {
    fail error.forbidden("only the adviser or that day's teacher can change this score")
  }
}

fn remove(caller: AdviserOrTeacher, edit tx: Tx, id: Int, pupil_id: Int) {
  scores = access.own_scores(access.score_permit(edit tx, caller, id))
  tx.must_change("delete from {scores} where pupil_id = {pupil_id}")
}

data ListedScore is Json, Row { pupil_id: Int, taken_on: Day, points: Mark, entered_by: Int }

fn list_scores(
  caller: AdviserOrTeacher,
  edit tx: Tx,
  id: Int,
  _only: Only<Paging>,
  paging: Paging,
) -> Page<ListedScore> {
  _ = assessments.find(edit tx, id)
  rows = access.visible_scores(caller).where("assessment_id = {id}")
  tx.page<ListedScore>(rows, "pupil_id", paging.page())
}
