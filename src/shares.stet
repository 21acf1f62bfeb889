// Divides a pupil's change in score among their teachers, by the lessons that each one taught.

pub type Points = Decimal(2)

pub const max_teachers = 16

// The ids of those who taught one lesson together.
pub type Teachers = Set<Int> where 1 <= it.size <= max_teachers

// Lessons are counted in parts, so that a shared one divides with nothing left over. This is the
// least number that all of 1 to `max_teachers` divide.
pub const parts_per_lesson = 720_720

// A share has no teacher only when the pupil had no lessons at all.
pub data Share { teacher_id: Int?, parts: Size, points: Points }

pub spec fn portion(teachers: Teachers, teacher_id: Int) -> Int {
  if teachers.has(teacher_id) { parts_per_lesson / teachers.size } else { 0 }
}

// How much of these lessons one teacher taught.
pub spec fn parts_taught(lessons: [Teachers], teacher_id: Int) -> Int {
  lessons.sum(teachers => portion(teachers, teacher_id))
}

// `points` is less than 0.01 from the exact share of `change` for teaching `parts` of `lessons`.
pub spec fn is_in_proportion(points: Points, change: Points, parts: Int, lessons: Int) -> Bool {
  opaque
  whole = lessons * parts_per_lesson
  miss = points.units * whole - change.units * parts
  -whole < miss < whole
}

// The teachers are in the order in which they first taught.
pub fn count_parts(lessons: [Teachers]) -> Map<Int, Size> {
  claim every id: Int { (result.get(id) else 0) == parts_taught(lessons, id) }
  claim every id: Int { result.has(id) == lessons.any(teachers => teachers.has(id)) }
  claim result.values().sum() == lessons.size * parts_per_lesson

  var parts = Map<Int, Size>()
  for teachers in lessons { add_lesson(edit parts, teachers) }
  parts
}

fn add_lesson(edit parts: Map<Int, Size>, teachers: Teachers) {
  claim every id: Int {
    (parts.get(id) else 0) == ((old parts).get(id) else 0) + portion(teachers, id)
  }

  claim every id: Int { parts.has(id) == ((old parts).has(id) or teachers.has(id)) }
  claim parts.values().sum() == (old parts).values().sum() + parts_per_lesson

  each_teacher = parts_per_lesson / teachers.size
  prove each_teacher * teachers.size == parts_per_lesson by { cases teachers.size }
  for id in teachers {
    invariant parts.values().sum() + _rest.size() * each_teacher
      == (old parts).values().sum() + parts_per_lesson
    invariant every other: Int {
      is_done = teachers.has(other) and not _rest.has(other)
      parts.get(other)
        == if is_done {
          some(((old parts).get(other) else 0) + each_teacher)
        } else {
          (old parts).get(other)
        }
    }

    parts.get_or_insert(id, 0) += each_teacher
  }
}

pub fn divide(change: Points, lessons: [Teachers]) -> List<Share> {
  claim result.sum(share => share.points.units) == change.units

  claim result.all_distinct(share => share.teacher_id)
  claim every share in result { share.parts <= lessons.size * parts_per_lesson }

  // Those who taught have a share, and nobody else does.
  claim every id: Int {
    result.any(share => share.teacher_id == id) == lessons.any(teachers => teachers.has(id))
  }

  claim every share in result {
    if share.teacher_id is some(id) {
      share.parts == parts_taught(lessons, id)
    } else {
      lessons.is_empty() and share.parts == 0
    }
  }

  claim every share in result {
    lessons.is_empty() or is_in_proportion(share.points, change, share.parts, lessons.size)
  }

  // Nobody is blamed for a gain, or praised for a loss.
  claim every share in result {
    min(change.units, 0) <= share.points.units <= max(change.units, 0)
  }

  if lessons.is_empty() {
    return [Share { teacher_id: none, parts: 0, points: change }]
  }

  parts = count_parts(lessons)
  (ids, weights) = (parts.keys(), parts.values())
  points = change.split_by_weights(weights) else panic("a lesson has a teacher")
  List.filled_by(ids.size, i => Share { teacher_id: ids[i], parts: weights[i], points: points[i] })
}
