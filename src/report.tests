// Helpers for the tests of the reports' parts.
import ./lessons { Class }
import ./progress { Mark }
import ./samples { enrolment, pupil, sept }

fn span() -> Span { Span { start: sept(7), end: sept(21) } }

fn pupils_in(class: Class, count: Size, after: Mark?) -> List<Pupil> {
  List.filled_by(count, id => pupil([enrolment(class)], before: 40, after: after, id: id))
}
