// These tests run the real server beside an empty database, on a simulated network and clock.
import json
import keys { FakeKeys }
import server/db { Schema }
import server/scenarios { Reply, TestClient, anonymous, as_user }
import server/test_db

with scenarios

const admin_token: Str = "the admin's token for tests"

// The test database accepts any client, so its password is empty.
with Keys, KeyChecks =
  FakeKeys.with_keys([("DATABASE_URL", "".bytes), ("ADMIN_TOKEN", admin_token.bytes)])

fn with_server(scene: fn()) { test_db.run(main, database.Migrations.steps, scene) }

fn with_token(name: Str, token: Str) -> TestClient {
  as_user(name).with_header("authorization", "Bearer {token}")
}

fn producer() -> TestClient { with_token("admin", admin_token) }

fn hire(name: Str, role: Role) -> TestClient {
  body = json.object().text("name", name).text("role", role.name).finish()
  id = producer().post("/accounts", body).int_at("id")
  with_token(name, producer().post("/accounts/{id}/token", "").text_at("token"))
}

// ## Accounts and episodes

fn plan(number: Int, airs_on: Str = "2027-03-05") -> Reply {
  body = json.object().int("number", number).text("title", "Lodos").text("airs_on", airs_on)
  producer().post("/episodes", body.finish())
}

test "only producers hand out tokens, and a new token ends the last one" {
  with_server(() => {
    ece = hire("ece", :writer)
    expect anonymous().post("/accounts/2/token", "").status() == 401
    expect ece.post("/accounts/2/token", "").status() == 403
    expect producer().post("/accounts/2/token", "").status() == 201
    expect ece.post("/accounts/2/token", "").status() == 401
  })
}

test "an episode's number is used once" {
  with_server(() => {
    expect plan(12).status() == 201
    expect plan(12).text_at("code") == "number_taken"
    expect plan(0).status() == 400 and plan(13, "2027-02-30").status() == 400
  })
}
