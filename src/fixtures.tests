// The districts that several files of scenes start from.
import server/scenarios { TestClient }
import ./clients { Person, School, add_assessment, add_school, add_teacher, adviser, dated, score }
import ./main { with_server }

// September's has the id 1, and November's 2. Each runs from a Monday to a Friday, and ten Mondays
// lie between their first days, counting the first.
pub fn add_assessments() {
  _ = add_assessment("September", dated("09-08", "09-12"))
  _ = add_assessment("November", dated("11-17", "11-21"))
}

// Assessments belong to the whole district, so they're added before any school.
pub fn with_assessments(scene: fn()) {
  with_server(() => {
    add_assessments()
    scene()
  })
}

// ## A class of ten

pub data Room {
  school: School,
  class: Int,
  assignment: Int,
  pupils: List<Int>,
  enrolments: List<Int>,
}

// Adds a class with chess on Mondays in period 2. Its pupils score 30 on 8 September and `after` on
// 17 November, and have ten lessons in between.
pub fn add_room(school: School, teacher: Person, terms: Str, size: Size, after: Str) -> Room {
  class = school.add_class("{teacher.id}")
  expect school.schedule(class, weekday: 1, period: 2, days: dated("09-01")).status() == 201
  assignment = school.assign(teacher, class, terms).int_at("id")

  pupils = List.filled_by(size, n => school.add_pupil("{class}-{n}"))
  enrolments = pupils.map(id => school.enrol(id, class, dated("09-01")).int_at("id"))
  for id in pupils {
    expect score(adviser(), 1, id, "2025-09-08", "30").status() == 204
    expect score(adviser(), 2, id, "2025-11-17", after).status() == 204
  }

  Room { school, class, assignment, pupils, enrolments }
}

// Returns the cover's id.
pub fn Room.cover(self, substitute: Person?, terms: Str) -> Int {
  @school.cover(@assignment, substitute, terms).int_at("id")
}

// Aram is the room's first pupil. Returns the absence's id.
pub fn Room.mark_aram_absent(self, terms: Str) -> Int {
  @school.mark_absent(@enrolments[0], terms).int_at("id")
}

pub data Autumn { anna: Person, sona: Person, room: Room }

// Anna is assigned on these terms to a class of ten, who go from 30 to 60.
pub fn set_up_autumn(terms: Str = dated("09-01")) -> Autumn {
  add_assessments()
  (anna, sona) = (add_teacher("Anna"), add_teacher("Sona"))
  room = add_room(add_school("Goris"), anna, terms, size: 10, after: "60")
  Autumn { anna, sona, room }
}

// ## A pupil with two teachers

pub data Neighbours { aram: Int, anna: TestClient, babken: TestClient, clerk: TestClient }

// Anna has Aram during the first assessment, while Babken has another class. Babken has him on the
// day before it, as a substitute on the day after it, and again once he transfers in October.
pub fn set_up_neighbours() -> Neighbours {
  (school, anna, babken) = (add_school("Goris"), add_teacher("Anna"), add_teacher("Babken"))
  (hers, his, aram) = (school.add_class("2A"), school.add_class("2B"), school.add_pupil("Aram"))
  expect school.enrol(aram, hers, dated("09-01", "09-30")).status() == 201
  expect school.enrol(aram, his, dated("10-01")).status() == 201

  assignment = school.assign(anna, hers, dated("09-08")).int_at("id")
  expect school.assign(babken, hers, dated("09-01", "09-07")).status() == 201
  expect school.cover(assignment, babken, dated("09-13", "09-13")).status() == 201
  expect school.assign(babken, his).status() == 201
  Neighbours { aram, anna: anna.client, babken: babken.client, clerk: school.clerk }
}
