// Reads the server's lists and reports, in forms that a scene can compare in one line.
import server/scenarios { Reply, TestClient }
import ./clients { Person, body, report }

// Each item of the list at `path`, as if it had been the whole reply.
pub fn items_at(reply: Reply, path: Str) -> List<Reply> {
  expect reply.status() == 200
  List.filled_by(reply.int_at("{path}.size"), at => {
    Reply { ..reply, body: reply.json_at("{path}.{at}") }
  })
}

// Each item of the list at `path`, as the values of these fields.
pub fn rows_at(reply: Reply, path: Str, fields: [Str]) -> List<Text> {
  items_at(reply, path)
    .map(item => fields.map(field => item.json_at(field).replace("\"", "")).join(" "))
}

pub fn ids_listed(client: TestClient, path: Str) -> List<Int> {
  items_at(client.get(path), "items").map(item => item.int_at("id"))
}

// The lines of the untaught report, each as JSON.
pub fn untaught_for(client: TestClient, query: Str = "") -> List<Text> {
  items_at(report("untaught", query, by: client), "stretches").map(line => line.body)
}

// Aram is the first pupil in the pupils' report.
pub fn arams_shares() -> List<Text> {
  rows_at(report("pupils"), "items.0.shares", ["teacher_id", "lessons", "points"])
}

pub fn arams_stretches() -> List<Text> {
  rows_at(report("pupils"), "items.0.untaught", [
    "reason", "first_day", "last_day", "missed_lessons",
  ])
}

// A teacher's line in the report, to compare with `too_small` or `reported`.
pub fn line_of(teacher: Person) -> Text {
  lines = items_at(report("teachers"), "teachers")
  line = lines.first_where(item => item.int_at("teacher_id") == teacher.id)
    else panic("the teacher gave a lesson")
  fields = ["status", "measured_pupils", "counted_pupils", "lessons", "absent_lessons", "result"]
  fields.map(field => line.json_at(field)).join(" ")
}

pub fn too_small(measured: Int, counted: Int, lessons: Str, absent: Str = "0.00") -> Text {
  "\"too_small\" {measured} {counted} {lessons} {absent} null"
}

pub fn reported(
  measured: Int,
  counted: Int,
  lessons: Str,
  change: Str,
  credited: Str,
  absent: Str = "0.00",
) -> Text {
  result = body("'weighted_change':{change},'credited':{credited}")
  "\"reported\" {measured} {counted} {lessons} {absent} {result}"
}
