// These tests run the real server beside an empty database, on a simulated network and clock.
import json
import keys { FakeKeys }
import server/db { Schema }
import server/scenarios { Reply, TestClient, anonymous, as_user }
import server/test_db

with scenarios

const admin_token: Str = "the admin's token for tests"

// The test database accepts any client, so its password is empty.
with Keys, KeyChecks =
  FakeKeys.with_keys([("DATABASE_URL", "".bytes), ("ADMIN_TOKEN", admin_token.bytes)])

fn with_server(scene: fn()) { test_db.run(main, database.Migrations.steps, scene) }

fn id_of(reply: Reply) -> Int {
  expect reply.status() == 201
  reply.int_at("id")
}

// ## Accounts

fn with_token(name: Str, token: Str) -> TestClient {
  as_user(name).with_header("authorization", "Bearer {token}")
}

fn admin() -> TestClient { with_token("admin", admin_token) }

fn add_account(name: Str, role: Str) -> TestClient {
  id = id_of(admin().post("/accounts", json.object().put("name", name).put("role", role).finish()))
  with_token(name, admin().post("/accounts/{id}/token", "").text_at("token"))
}

test "only the admin manages accounts" {
  with_server(() => {
    cora = add_account("cora", "coordinator")
    expect admin().get("/accounts").text_at("items.1.role") == "coordinator"
    expect anonymous().get("/accounts").status() == 401
    expect cora.get("/accounts").status() == 403
    expect cora.post("/accounts", `{"name":"x","role":"admin"}`).status() == 403
    expect cora.post("/accounts/1/token", "").status() == 403
    expect cora.delete("/accounts/1/token").status() == 403
  })
}

test "a token stops working once it's replaced or revoked" {
  with_server(() => {
    (ann, bo) = (add_account("ann", "admin"), add_account("bo", "admin"))
    expect ann.get("/accounts").status() == 200 and bo.get("/accounts").status() == 200
    expect admin().post("/accounts/2/token", "").status() == 201
    expect admin().delete("/accounts/3/token").status() == 204
    expect ann.get("/accounts").status() == 401 and bo.get("/accounts").status() == 401
  })
}
