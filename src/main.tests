// These tests run the real server beside an empty database, on a simulated network and clock.
import json
import keys { FakeKeys }
import server/db { Schema }
import server/scenarios { TestClient, anonymous, as_user }
import server/test_db

with scenarios

const admin_token: Str = "the admin's token for tests"

// The test database accepts any client, so its password is empty.
with Keys, KeyChecks =
  FakeKeys.with_keys([("DATABASE_URL", "".bytes), ("ADMIN_TOKEN", admin_token.bytes)])

fn with_server(scene: fn()) { test_db.run(main, database.Migrations.steps, scene) }

fn with_token(name: Str, token: Str) -> TestClient {
  as_user(name).with_header("authorization", "Bearer {token}")
}

fn admin() -> TestClient { with_token("admin", admin_token) }

fn hire(name: Str, role: Role) -> TestClient {
  body = json.object().put("name", name).put("role", role.name).finish()
  with_token(name, admin().post("/accounts", body).text_at("token"))
}

// ## Accounts

test "only an admin adds accounts" {
  with_server(() => {
    body = `{"name":"eve","role":"auditor"}`
    expect anonymous().post("/accounts", body).status() == 401
    expect hire("ada", :auditor).post("/accounts", body).status() == 403
    expect hire("al", :admin).post("/accounts", body).status() == 201
  })
}
