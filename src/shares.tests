fn points_of(change: Points, lessons: [List<Int>]) -> List<(Int?, Points)> {
  teachers = lessons.map(ids => Teachers.of(Set.of(ids)) else panic("1 to 16 teachers"))
  divide(change, teachers).map(share => (share.teacher_id, share.points))
}

test "a change is divided by the lessons that each teacher taught" {
  expect points_of(12, [[1], [1], [2], [1]]) == [(1, 9), (2, 3)]
}

test "a lesson taught together is divided equally" {
  expect points_of(18, [[1, 2], [1], [1, 2, 3]]) == [(1, 11), (2, 5), (3, 2)]
}

test "a hundredth that's left over in a tie goes to whoever taught first, in a loss too" {
  expect points_of(1, [[3], [1], [2]]) == [(3, 0.34), (1, 0.33), (2, 0.33)]
  expect points_of(-1, [[3], [1], [2]]) == [(3, -0.34), (1, -0.33), (2, -0.33)]
}

test "with no lessons, the whole change belongs to no teacher" {
  expect points_of(5, []) == [(none, 5)]
}

test "a lesson divides evenly among any number of teachers" {
  expect parts_per_lesson % each(1..=max_teachers) == 0
}
