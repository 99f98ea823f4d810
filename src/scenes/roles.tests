// Which roles each route lets in, and that no request from any of them breaks a rule.
import server/access_test { Customer }
import server/request_search
import server/scenarios { anonymous }
import server/test_db
import ../access { Role, first_admin }
import ../main { with_server }
import ../decisions/samples { span }
import ./cast { add_firm }
import ./requests {
  add_account, add_named, admin, approve, contribute, edit_draft, employ, end, id_of, open_account,
  redate, sell, sign, sign_off,
}
import ./stored { is_accepted }

with main

// A caller who is let in gets some other answer, since the bodies are empty and the ids unused.
test "each route lets in just the roles that README.md gives it" {
  allowed: List<(Str, List<Str>)> = [
    (
      "admin",
      ["GET /accounts", "POST /accounts", "POST /accounts/99/token", "DELETE /accounts/99/token"],
    ),
    (
      "admin coordinator release_manager signer",
      ["GET /companies", "GET /acquisitions", "GET /projects"],
    ),
    (
      "coordinator release_manager signer",
      ["GET /people", "GET /agreements", "GET /agreements/9/approvals"],
    ),
    (
      "coordinator release_manager",
      [
        "GET /people/9",
        "GET /projects/9/contributions",
        "GET /contributions/9",
        "GET /projects/9/report",
        "GET /projects/9/releases",
        "GET /projects/9/affected-releases",
        "GET /releases/9/report",
        "GET /releases/9/sign-off",
      ],
    ),
    (
      "release_manager",
      [
        "POST /projects/9/releases",
        "DELETE /releases/9",
        "POST /releases/9/references",
        "POST /releases/9/sign-off",
      ],
    ),
    (
      "coordinator",
      [
        "POST /companies",
        "POST /acquisitions",
        "PUT /acquisitions/9/date",
        "DELETE /acquisitions/9",
        "POST /people",
        "POST /people/9/addresses",
        "PUT /addresses/9/end",
        "DELETE /addresses/9",
        "POST /people/9/employments",
        "PUT /employments/9/end",
        "DELETE /employments/9",
        "POST /projects",
        "POST /projects/9/agreements",
        "PUT /agreements/9/end",
        "POST /projects/9/contributions",
        "PUT /contributions/9/reference",
        "DELETE /contributions/9",
      ],
    ),
    ("signer", ["POST /agreements/9/approvals", "PUT /approvals/9/end"]),
  ]

  with_server(() => {
    company = add_named(add_account("cora", "coordinator"), "/companies", "Foundry")
    for role in Role.all {
      client = add_account(role.name, role.name, if role == :signer { some(company) } else { none })
      for (roles, routes) in allowed {
        for route in routes {
          [method, path] = route.words().list() else panic("a route is a method and a path")
          expect (client.call(method, path, "").status() != 403) == roles.words().has(role.name)
          expect anonymous().call(method, path, "").status() == 401
        }
      }
    }
  })
}

test "only the admin manages accounts" {
  with_server(() => {
    cora = add_account("cora", "coordinator")
    expect admin().get("/accounts").text_at("items.1.role") == "coordinator"
    expect anonymous().get("/accounts").status() == 401
    expect cora.get("/accounts").status() == 403
    expect cora.post("/accounts", `{"name":"x","role":"admin"}`).status() == 403
    expect cora.post("/accounts/{first_admin}/token", "").status() == 403
    expect cora.delete("/accounts/{first_admin}/token").status() == 403
  })
}

// ## Every route, found by itself

fn set_up_company(name: Str) -> Customer {
  // The access test repeats the set-up's first request to each route, and a repeat of
  // `POST /accounts/:id/token` ends that account's token. So the first is one that nobody uses.
  _ = add_account("spare", "release_manager")

  (cora, remy) = (add_account("cora", "coordinator"), add_account("remy", "release_manager"))
  project = add_named(cora, "/projects", "Project {cora.get("/projects").int_at("items.size")}")
  firm = add_firm(cora, project, name)
  entry = id_of(approve(firm.signer, firm.agreement, firm.person, span("2020-01-01", "2023-01-01")))
  expect end(firm.signer, "/approvals/{entry}", "2022-01-01").status() == 204
  _ = id_of(contribute(cora, project, "c1", "2021-06-01", ["staff@{name}.cn"]))
  _ = id_of(contribute(cora, project, "c2", "2021-06-01", ["staff@{name}.cn", "guest@{name}.cn"]))
  _ = id_of(employ(cora, firm.person, none, span("2010-01-01", "2011-01-01"), "independent"))
  _ = id_of(
    sign(cora, project, "company", firm.id, "2022-01-01", ["covers_before_acquisition"], span())
  )
  unit = add_named(cora, "/companies", "Unit {project}")
  sale = id_of(sell(cora, unit, to: firm.id, day: "2021-02-01"))
  expect redate(cora, sale, "2021-01-01").status() == 204

  shipped = add_named(remy, "/projects/{project}/releases", "{name}'s release")

  // The access test can't repeat a request to a release that's since been signed off.
  expect is_accepted("insert into release_reference values ({shipped}, 'c1')")
  draft = add_named(remy, "/projects/{project}/releases", "{name}'s draft")
  expect edit_draft(remy, draft, ["c1"], ["c2"]).status() == 204

  (deputy_id, deputy) = open_account("{name}'s deputy", "signer", firm.id)
  expect sign_off(remy, shipped).status() == 204

  Customer {
    people: [firm.signer],
    staff: [admin(), cora, remy],
    staff_only: [
      "/accounts/*",
      "POST /companies",
      "POST /acquisitions",
      "PUT /acquisitions/:id/date",
      "DELETE /acquisitions/:id",
      "POST /people",
      "/people/:id/*",
      "/addresses/*",
      "/employments/*",
      "POST /projects",
      "/projects/:id/*",
      "PUT /agreements/:id/end",
      "/contributions/*",
      "/releases/*",
    ],
    refused: [
      (remy, "POST PUT DELETE /* except /projects/:id/releases /releases/*"),
      (cora, "POST PUT DELETE /projects/:id/releases /releases/*"),
      (cora, "POST /agreements/:id/approvals"),
      (cora, "PUT /approvals/:id/end"),
      (cora, "/accounts/*"),
      (remy, "/accounts/*"),
      (admin(), "/* except /accounts/* /companies /acquisitions /projects /healthz"),
      (admin(), "POST /companies /acquisitions /projects"),
    ],
    never_changes: [
      ([admin(), cora, remy], "select * from approval"),
      ([admin(), cora, remy], "select * from withdrawal"),
      ([admin(), cora, firm.signer], "select * from release"),
      ([admin(), firm.signer], "select * from release_reference"),
      // A coordinator's change of reference never fills or empties a draft.
      ([cora], "select distinct release_id from release_reference"),
      (
        [cora],
        "select release_reference.* from release_reference join sign_off using (release_id)",
      ),
      ([admin(), cora, firm.signer], "select sign_off::text from sign_off"),
      ([firm.signer, cora, remy], "select account::text from account"),
    ],
    leavers: [(deputy, admin().new_request("DELETE", "/accounts/{deputy_id}/token", ""))],
  }
}

// This finds each route by itself, including any that's added later.
test "each route keeps companies' signers apart, and each role to its own work" {
  set_time_limit(5m)
  access_test.run(
    with_server,
    set_up_company,
    [:shared("GET /companies"), :shared("GET /acquisitions"), :shared("GET /projects")],
    read_rows: test_db.rows,
  )
}

// The search only sends requests as `people`, so the staff join them.
fn set_up_everyone(name: Str) -> Customer {
  company = set_up_company(name)
  Customer { people: company.staff + company.people }
}

// A decision panics on records that the database should have refused, and a rule with no message
// fails with 500.
test "no request breaks a rule of the database, or panics" (seed: request_search.Seed) {
  set_time_limit(5m)
  request_search.run(with_server, seed, set_up_everyone, requests: 150)
}
