// The database's constraints refuse records that contradict each other. This says why, in words
// that the person who sent the record can act on.
import error
import server/http

// Each case is named after its constraint in database.stet, and that name is the reply's code.
table Conflict             | message: Literal {
  school_name_taken        | "another school has that name"
  class_name_taken         | "another class in this school has that name"
  pupil_number_taken       | "another pupil has that number"
  pupil_already_enrolled   | "the pupil is on a class list on some of those days, so end that first"
  already_absent           | "the pupil already has an absence for some of those lessons"
  enrolment_has_absences   | "the enrolment has absences, so delete those first"
  period_taken             | "the class already has a lesson in that period on some of those days"
  days_lack_weekday        | "none of those days is on the record's weekday"
  teacher_already_assigned | "the teacher is already assigned to some of those lessons"
  already_covered          | "the assignment already has cover for some of those lessons"
  assignment_has_cover     | "the assignment has cover, so delete that first"
  assessment_name_taken    | "another assessment has that name"
  assessments_overlap      | "another assessment has some of those days"
  assessment_has_scores    | "the assessment has scores"
}

fn conflict_in(failure: error.Error) -> Conflict? {
  match failure.cause {
    :duplicate(name) | :constraint(name) | :foreign_key(name) => Conflict.from_name(name)
    else => none
  }
}

pub fn error_response(request: http.Request, failure: error.Error) -> http.Response {
  conflict = conflict_in(failure) else return http.json_errors(request, failure)
  http.json_errors(request, error.conflict("{conflict.message}", code: "{conflict}"))
}
