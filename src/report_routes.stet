// The adviser's reports, and a clerk's part of the untaught one. Each is worked out afresh from one
// snapshot of the records, so a late correction shows at once.
import error
import format { Flat }
import json { Json }
import server/db { Page, Tx }
import server/http
import server/verbs { Verbs }
import ./access { Adviser, AdviserOrClerk, Teacher }
import ./api { Only, Paging }
import ./assessments
import ./calendar
import ./lessons { Reason }
import ./records { Pair, RegisterEntry }
import ./report { PupilLine, StretchLine, TeacherLine }
import ./results

// These are `read` routes that take their own snapshot, so that they don't hold a connection to
// the database while they compute.
pub fn add_routes(edit router: http.Router<Text>) {
  router.with(http.Options { time_limit: 2m, cpu: 10s }, group => {
    group.read("GET /reports/teachers", report_teachers)
    group.read("GET /reports/pupils", report_pupils)
    group.read("GET /reports/untaught", report_untaught)
  })
}

// The ids of two assessments.
data Between is http.Query { from: Int, to: Int }

fn find_pair(edit tx: Tx, between: Between) -> Pair {
  (from, to) = (assessments.find(edit tx, between.from), assessments.find(edit tx, between.to))
  error.check(from.last_day < to.first_day, "`from` has to be an earlier assessment than `to`")
  if calendar.today() < to.first_day { fail error.conflict("the second assessment hasn't begun") }
  Pair { from, to }
}

data NamedTeacher is Json { name: Text, line: Flat<TeacherLine> }

data TeachersReport is Json {
  measured_pupils: Int,
  unmeasured_pupils: Int,
  min_group_size: Int,
  teachers: List<NamedTeacher>,
}

fn report_teachers(
  adviser: Adviser,
  request: http.Request,
  _only: Only<Between>,
  between: Between,
) -> TeachersReport {
  (pair, pupils, teachers) = db.snapshot(tx => {
    found = find_pair(edit tx, between)
    (
      found,
      records.load_district(edit tx, adviser, found),
      tx.all<Teacher>("select * from {access.teachers()} t"),
    )
  })

  lines = request.compute(() => report.by_teacher(pupils, pair.span()))
  names = Map.of(teachers, teacher => (teacher.id, teacher.name))
  measured_pupils = pupils.count(pupil => pupil.is_measured())
  TeachersReport {
    measured_pupils,
    unmeasured_pupils: pupils.size - measured_pupils,
    min_group_size: results.min_group_size,
    teachers: lines.map(line => NamedTeacher { name: names[line.teacher_id], line: Flat(line) }),
  }
}

data PupilFilter is http.Query { pupil_id: Int? }
data NamedPupil is Json { pupil_id: Int, number: Text, name: Text, line: Flat<PupilLine> }

fn report_pupils(
  adviser: Adviser,
  request: http.Request,
  _only: Only<Between, PupilFilter, Paging>,
  between: Between,
  filter: PupilFilter,
  paging: Paging,
) -> Page<NamedPupil> {
  (pair, page, pupils) = db.snapshot(tx => {
    found = find_pair(edit tx, between)
    var roll = records.roll(adviser, found)
    if filter.pupil_id is some(id) { roll = roll.where("id = {id}") }
    entries = tx.page<RegisterEntry>(roll, "id", paging.page())
    (
      found,
      entries,
      records.load_pupils(edit tx, adviser, found, entries.items.map(entry => entry.id)),
    )
  })

  lines = request.compute(() => pupils.map(pupil => report.of_pupil(pupil, pair.span())))
  items = List.filled_by(lines.size, i => {
    entry = page.items[i]
    NamedPupil { pupil_id: entry.id, number: entry.number, name: entry.name, line: Flat(lines[i]) }
  })

  Page { items, next: page.next }
}

data StretchFilter is http.Query { reason: Reason? }
data UntaughtReport is Json { stretches: List<StretchLine> }

fn report_untaught(
  caller: AdviserOrClerk,
  request: http.Request,
  _only: Only<Between, StretchFilter>,
  between: Between,
  filter: StretchFilter,
) -> UntaughtReport {
  // Nothing that a clerk is sent can depend on a score.
  claim if caller.reader is :clerk(_) { access.all_scores never called }

  stretches = match caller.reader {
    :adviser(adviser) => {
      (pair, pupils) = db.snapshot(tx => {
        found = find_pair(edit tx, between)
        (found, records.load_district(edit tx, adviser, found))
      })

      request.compute(() => report.by_stretch(pupils, pair.span(), filter.reason))
    }
    :clerk(clerk) => {
      (pair, class_ids, pupils) = db.snapshot(tx => {
        found = find_pair(edit tx, between)
        (found, records.load_class_ids(edit tx, clerk), records.load_school(edit tx, clerk, found))
      })

      request.compute(() => report.by_stretch_in(class_ids, pupils, pair.span(), filter.reason))
    }
  }

  UntaughtReport { stretches }
}
