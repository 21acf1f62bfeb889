// These tests run the real server beside an empty database, on a simulated network and clock.
import keys { FakeKeys }
import server/db { Schema }
import server/scenarios { TestClient, anonymous, as_user }
import server/test_db

with scenarios

const admin_token: Str = "the admin's token for tests"

// The test database accepts any client, so its password is empty.
with Keys, KeyChecks =
  FakeKeys.with_keys([("DATABASE_URL", "".bytes), ("ADMIN_TOKEN", admin_token.bytes)])

fn with_server(scene: fn()) { test_db.run(main, database.Migrations.steps, scene) }

fn with_token(name: Str, token: Str) -> TestClient {
  as_user(name).with_header("authorization", "Bearer {token}")
}

fn adviser() -> TestClient { with_token("adviser", admin_token) }

test "the adviser adds schools, and each has a name of its own" {
  with_server(() => {
    expect anonymous().post("/schools", `{"name":"Գորիս 1"}`).status() == 401
    expect adviser().post("/schools", `{"name":"Գորիս 1"}`).status() == 201
    expect adviser().post("/schools", `{"name":"Գորիս 1"}`).status() == 409
    expect adviser().post("/schools", `{"name":" "}`).status() == 400
  })
}
