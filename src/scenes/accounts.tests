// Accounts, and that a token which was replaced or revoked never signs in again (rule 15).
import json
import sql
import server/scenarios { TestClient }
import ../access { first_admin }
import ../main { with_server, with_upgrade }
import ./requests { add_account, add_named, admin, open_account, with_token }

with main

test "a signer's account has a company, and no other has" {
  with_server(() => {
    foundry = add_named(add_account("cora", "coordinator"), "/companies", "Foundry")
    for (role, company) in [
      ("signer", none),
      ("signer", some(99)),
      ("coordinator", some(foundry)),
    ] {
      var body = json.object().put("name", "x").put("role", role)
      if company is some(id) { body = body.put("company_id", id) }
      expect admin().post("/accounts", body.finish()).status() == 400
    }
  })
}

test "a token stops working once it's replaced or revoked" {
  with_server(() => {
    (ann_id, ann) = open_account("ann", "admin")
    (bo_id, bo) = open_account("bo", "admin")
    expect ann.get("/accounts").status() == 200 and bo.get("/accounts").status() == 200
    expect admin().post("/accounts/{ann_id}/token", "").status() == 201
    expect admin().delete("/accounts/{bo_id}/token").status() == 204
    expect ann.get("/accounts").status() == 401 and bo.get("/accounts").status() == 401
  })
}

test "a revocation that's repeated with its key doesn't end a token that was handed out since" {
  with_server(() => {
    (id, before) = open_account("cora", "coordinator")
    path = "/accounts/{id}/token"
    retrying = admin().with_header("idempotency-key", "first")
    expect retrying.delete(path).status() == 204
    after = with_token("cora again", admin().post(path, "").text_at("token"))

    expect retrying.delete(path).status() == 204
    expect before.get("/projects").status() == 401 and after.get("/projects").status() == 200

    expect admin().with_header("idempotency-key", "second").delete(path).status() == 204
    expect after.get("/projects").status() == 401
  })
}

test "the first admin's token is a setting, which no admin can replace or revoke" {
  with_server(() => {
    (ann_id, ann) = open_account("ann", "admin")
    path = "/accounts/{first_admin}/token"
    for client in [admin(), ann] {
      for refusal in [client.delete(path), client.post(path, "")] {
        expect refusal.status() == 409 and refusal.text_at("code") == "token_is_setting"
        expect refusal.contains("change ADMIN_TOKEN and restart")
      }
    }

    expect admin().get("/accounts").status() == 200
    expect admin().delete("/accounts/{ann_id}/token").status() == 204
    expect ann.get("/accounts").status() == 401
  })
}

test "a token that was handed out before the upgrade still works, unless it was the first admin's" {
  old_rows: List<Sql> = [
    "update account set token_hash = sha256('first')",
    "insert into account (name, role, token_hash) values ('ann', 'admin', sha256('second'))",
  ]

  with_upgrade(:before_shipments, old_rows, () => {
    expect with_token("ann", "second").get("/accounts").status() == 200
    expect with_token("thief", "first").get("/accounts").status() == 401
  })
}

// An account is known by its position.
type FewAccounts = Int where 0 <= it < 3
type TokenStep = replace(FewAccounts) | revoke(FewAccounts)
type TokenSteps = List<TokenStep> where it.size <= 8

test "a token works until replacing or revoking it has succeeded, and never afterward" (
  steps: TokenSteps,
) {
  with_server(() => {
    var live: List<(Int, TestClient)> = [
      (first_admin, admin()),
      open_account("ann", "admin"),
      open_account("cora", "coordinator"),
    ]
    ids = live.map(((id, _)) => id)
    var ended = List<TestClient>()
    keeper = add_account("keeper", "admin")
    for step in steps {
      (account, reply) = match step {
        :replace(at) => (ids[at], keeper.post("/accounts/{ids[at]}/token", ""))
        :revoke(at) => (ids[at], keeper.delete("/accounts/{ids[at]}/token"))
      }

      if reply.status() < 300 {
        for (owner, client) in live {
          if owner == account { ended.push(client) }
        }

        live.retain(((owner, _)) => owner != account)
        if step is :replace(_) {
          live.push((account, with_token("new", reply.text_at("token"))))
        }
      }

      for (_, client) in live { expect client.get("/projects").status() == 200 }
      for client in ended { expect client.get("/projects").status() == 401 }
    }
  })
}
