// The people who call the server in a scene, and the requests that they send.
import server/scenarios { Reply, TestClient, as_user }
import ./main { admin_token }

pub data Person { id: Int, client: TestClient }

fn with_token(name: Str, token: Str) -> TestClient {
  as_user(name).with_header("authorization", "Bearer {token}")
}

pub fn adviser() -> TestClient { with_token("adviser", admin_token) }

// Turns `'a':1` into `{"a":1}`, so that a body can be written in a string that has values in it.
pub fn body(fields: Str) -> Text { "\{" + fields.replace("'", "\"") + "}" }

pub fn send(client: TestClient, path: Str, fields: Str) -> Reply { client.post(path, body(fields)) }

// Returns the new record's id.
pub fn add(client: TestClient, path: Str, fields: Str) -> Int {
  reply = send(client, path, fields)
  expect reply.status() == 201
  reply.int_at("id")
}

// Replaces the days of the record at `path`.
pub fn redate(client: TestClient, path: Str, days: Str) -> Reply {
  client.put("{path}/days", body(days))
}

// Returns a client of this name, who signs in with the account's new token.
pub fn issue_token(account: Int, name: Str) -> TestClient {
  with_token(name, adviser().post("/accounts/{account}/token", "").text_at("token"))
}

fn add_account(name: Str, fields: Str) -> Person {
  id = add(adviser(), "/accounts", "'name':'{name}',{fields}")
  Person { id, client: issue_token(id, name) }
}

pub fn add_teacher(name: Str) -> Person { add_account(name, "'role':'teacher'") }

pub fn add_clerk(name: Str, school_id: Int) -> TestClient {
  add_account(name, "'role':'clerk','school_id':{school_id}").client
}

pub data School { id: Int, clerk: TestClient }

pub fn add_school(name: Str) -> School {
  id = add(adviser(), "/schools", "'name':'{name}'")
  School { id, clerk: add_clerk("clerk of {name}", id) }
}

// The fields for a record's days, given as months and days of one year, such as "09-01".
pub fn dated(first: Str, last: Str? = none, year: Int = 2025) -> Text {
  "'first_day':'{year}-{first}'" + if last is some(day) { ",'last_day':'{year}-{day}'" } else { "" }
}

pub fn School.add_class(self, name: Str = "2A") -> Int {
  add(@clerk, "/classes", "'name':'{name}'")
}

pub fn School.add_pupil(self, name: Str) -> Int {
  add(@clerk, "/pupils", "'number':'{name.upper_ascii()}','name':'{name}'")
}

pub fn School.enrol(self, pupil: Int, class: Int, days: Str = dated("09-01")) -> Reply {
  send(@clerk, "/enrolments", "'class_id':{class},'pupil_id':{pupil},{days}")
}

pub fn School.mark_absent(self, enrolment: Int, terms: Str) -> Reply {
  send(@clerk, "/absences", "'enrolment_id':{enrolment},{terms}")
}

pub fn School.schedule(
  self,
  class: Int,
  weekday: Int,
  period: Int = 1,
  days: Str = dated("09-01"),
) -> Reply {
  send(@clerk, "/slots", "'class_id':{class},'weekday':{weekday},'period':{period},{days}")
}

pub fn School.assign(self, teacher: Person, class: Int, terms: Str = dated("09-01")) -> Reply {
  send(@clerk, "/assignments", "'class_id':{class},'teacher_id':{teacher.id},{terms}")
}

pub fn School.cover(self, assignment: Int, substitute: Person?, terms: Str) -> Reply {
  who = if substitute is some(person) { "{person.id}" } else { "null" }
  send(@clerk, "/covers", "'assignment_id':{assignment},'substitute_id':{who},{terms}")
}

// Returns the closure's id.
pub fn School.close(self, terms: Str, reason: Str = "Snow") -> Int {
  add(@clerk, "/closures", "'reason':'{reason}',{terms}")
}

// Returns the reply's status.
pub fn School.redate(self, path: Str, days: Str) -> Int { redate(@clerk, path, days).status() }

pub fn add_assessment(name: Str, days: Str) -> Int {
  add(adviser(), "/assessments", "'name':'{name}',{days}")
}

pub fn lock(assessment: Int, by: TestClient = adviser()) -> Int {
  by.put("/assessments/{assessment}/lock", "").status()
}

pub fn unlock(assessment: Int, by: TestClient = adviser()) -> Int {
  by.delete("/assessments/{assessment}/lock").status()
}

pub fn score(client: TestClient, assessment: Int, pupil: Int, day: Str, points: Str) -> Reply {
  client.put(
    "/assessments/{assessment}/scores/{pupil}",
    body("'taken_on':'{day}','points':{points}"),
  )
}

pub fn delete_score(client: TestClient, assessment: Int, pupil: Int) -> Reply {
  client.delete("/assessments/{assessment}/scores/{pupil}")
}

pub fn list_scores(client: TestClient, assessment: Int) -> Reply {
  client.get("/assessments/{assessment}/scores")
}

// A report on the first two assessments. Each parameter in `query` begins with `&`.
pub fn report(name: Str, query: Str = "", by: TestClient = adviser()) -> Reply {
  by.get("/reports/{name}?from=1&to=2{query}")
}
