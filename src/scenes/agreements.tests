// Recording agreements, and the period that each gets.
import json
import sql
import server/scenarios { TestClient, kill, start }
import ../main { with_server }
import ../period { Period }
import ../decisions/samples { span }
import ./cast { add_cast, add_company, with_old_cast }
import ./requests { add_account, add_named, approve, end, id_of, sign }

with main

test "an agreement runs from its signing unless it gives a period, and can be withdrawn" {
  with_server(() => {
    cora = add_account("cora", "coordinator")
    (kernel, llvm) = (add_named(cora, "/projects", "Kernel"), add_named(cora, "/projects", "LLVM"))
    (company, person) =
      (add_named(cora, "/companies", "Foundry"), add_named(cora, "/people", "Mei"))
    id = id_of(sign(cora, kernel, "company", company, "2021-05-01", ["survives_acquisition"]))
    expect end(cora, "/agreements/{id}", "2021-04-30").status() == 400
    expect end(cora, "/agreements/{id}", "2024-01-01").status() == 204

    _ = id_of(sign(cora, llvm, "person", person, "2023-01-01", during: span("2019-01-01")))

    first = cora.get("/agreements?project_id={kernel}")
    expect first.int_at("items.size") == 1 and first.int_at("items.0.party.company") == company
    expect first.json_at("items.0.period") == json.encode(span("2021-05-01", "2024-01-01"))
    expect first.json_at("items.0.survives_acquisition") == "true"
    expect first.json_at("items.0.covers_before_acquisition") == "false"

    second = cora.get("/agreements?project_id={llvm}")
    expect second.text_at("items.0.signed_on") == "2023-01-01"
    expect second.json_at("items.0.period") == json.encode(span("2019-01-01"))
  })
}

test "an agreement needs a project, a party and a signature that has been given" {
  with_server(() => {
    cora = add_account("cora", "coordinator")
    (project, person) = (add_named(cora, "/projects", "Kernel"), add_named(cora, "/people", "Mei"))
    expect cora.post("/projects", `{"name":"Kernel"}`).status() == 409
    expect sign(cora, 99, "person", person).status() == 404
    for kind in ["company", "person"] {
      expect sign(cora, project, kind, 99).text_at("field") == "party"
    }

    expect sign(cora, project, "person", person, "2027-03-02").text_at("code") == "in_future"
    expect sign(cora, project, "person", person, clauses: ["survives_acquisition"]).status() == 400
  })
}

test "a retry doesn't record an agreement twice, whatever fails" {
  set_time_limit(5m)
  with_server(() => {
    cora = add_account("cora", "coordinator")
    (project, company) =
      (add_named(cora, "/projects", "Kernel"), add_named(cora, "/companies", "F"))
    retrying = cora.with_header("idempotency-key", "k")
    _ = simulate(
      only: [:lost_request, :lost_reply],
      () => sign(retrying, project, "company", company),
    )
    id = id_of(sign(retrying, project, "company", company))

    kill()
    start([])
    saved = cora.get("/agreements")
    expect saved.int_at("items.size") == 1 and saved.int_at("items.0.id") == id
  })
}

// ## One that reaches back

// The period of the agreement that was recorded last.
fn last_period(client: TestClient) -> Period {
  page = client.get("/agreements")
  json.decode<Period>(page.json_at("items.{page.int_at("items.size") - 1}.period"))
}

test "an agreement that reaches back has to give a period" {
  with_server(() => {
    cast = add_cast()
    (cora, foundry) = (cast.cora, cast.sell_startup("2024-01-01"))
    clause: List<Str> = ["covers_before_acquisition"]

    refusal = sign(cora, cast.project, "company", foundry.id, "2025-01-01", clause)
    expect refusal.status() == 400 and refusal.text_at("field") == "period"
    expect refusal.contains("must include the earlier work")

    earlier = span("2020-01-01", "2024-01-01")
    agreement =
      id_of(sign(cora, cast.project, "company", foundry.id, "2025-01-01", clause, earlier))
    _ = id_of(approve(foundry.signer, agreement, cast.startup.person))
    expect cast.verdict() == "cleared"
  })
}

test "no agreement that reaches back is left with a start that nobody chose" {
  with_server(() => {
    cast = add_cast()
    (foundry, group) = (cast.sell_startup(), add_company(cast.cora, "group"))
    clause_sets: List<List<Str>> = [
      [],
      ["survives_acquisition"],
      ["covers_before_acquisition"],
      ["covers_before_acquisition", "survives_acquisition"],
    ]

    // Foundry has bought a company, and Group may yet.
    for company in [foundry.id, group.id] {
      for signed_on in ["2021-01-01", "2022-01-01", "2023-01-01"] {
        for clauses in clause_sets {
          for given in [none, some(span("2019-01-01"))] {
            before = last_period(cast.cora)
            reply = sign(cast.cora, cast.project, "company", company, signed_on, clauses, given)
            if given is none and clauses.has("covers_before_acquisition") {
              expect reply.status() == 400 and reply.text_at("field") == "period"
              expect last_period(cast.cora) == before
            } else {
              expect reply.status() == 201
              expect last_period(cast.cora) == (given else span(signed_on))
            }
          }
        }
      }
    }
  })
}

test "a stored agreement that reaches back from its signing keeps its meaning" {
  signed_later: List<Sql> = [
    """
      insert into agreement (
          project_id, company_id, signed_on, starts_on, covers_before_acquisition, survives_acquisition)
        select project.id, company.id, '2025-01-01', '2025-01-01', true, false
        from project, company where company.name = 'foundry';
      update acquisition set acquired_on = '2024-01-01'
      """,
  ]

  with_old_cast(signed_later, (cast, foundry) => {
    agreement = cast.cora.get("/agreements").int_at("items.1.id")
    _ = id_of(approve(foundry.signer, agreement, cast.startup.person))
    expect last_period(cast.cora) == span("2025-01-01") and cast.verdict() == "uncovered"
    expect end(cast.cora, "/agreements/{agreement}", "2026-01-01").status() == 204
  })
}
