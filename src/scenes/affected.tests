// A signed-off release follows today's records, and says when its work isn't cleared (rule 12).
import sql
import tasks
import server/scenarios { kill, start }
import ../main { with_server, with_upgrade }
import ../decisions/samples { span }
import ./cast { Cast, add_cast_with_work, by_mei, by_wei, waiting_for }
import ./requests {
  add_account, add_named, approve, bare, change_reference, contribute, employ, end, id_of, listed,
  sign, sign_off, with_ids,
}

with main

test "a backdated withdrawal affects just the signed-off releases with that work, until it's undone" {
  with_server(() => {
    cast = add_cast_with_work()
    signer = cast.startup.signer
    (_, v2, v3) = (cast.ship("v1", "b2"), cast.ship("v2", "a1 b2"), cast.draft("v3", "a1"))
    kept = cast.evidence(v2).body
    expect cast.affected() == ""

    expect end(signer, cast.approval(), "2023-01-01").status() == 204
    expect cast.remy.get("/projects/{cast.project}/affected-releases").body
      == with_ids(
        `{"items":[{"id":#,"name":"v2","uncovered":["a1"],"ambiguous":[],"unrecorded":[]}]}`,
        [v2],
      )
    expect listed(cast.report(v2), "uncovered") == "a1"
    expect listed(cast.cora.get("/projects/{cast.project}/report"), "uncovered") == "c3 a1"
    expect cast.statuses() == "signed_off signed_off draft" and cast.evidence(v2).body == kept
    expect sign_off(cast.remy, v3).status() == 409

    _ = id_of(cast.approve_mei(signer, "2023-01-01"))
    expect cast.affected() == ""
  })
}

test "affected releases are the project's own, oldest first, with references in code point order" {
  with_server(() => {
    cast = add_cast_with_work()
    _ = id_of(contribute(cast.cora, cast.project, "Z9", "2024-01-01", by_mei))
    older = cast.draft("old", "b2 a1 Z9")
    _ = cast.ship("new", "b2")
    expect sign_off(cast.remy, older).status() == 204

    expect cast.cora.delete("/addresses/{cast.startup.address}").status() == 204
    expect cast.affected() == "old: |Z9 a1 b2|, new: |b2|"
    expect Cast { ..cast, project: add_named(cast.cora, "/projects", "LLVM") }.affected() == ""
    expect cast.cora.get("/projects/99/affected-releases").status() == 404
  })
}

test "a release follows a contribution that's deleted and recorded again, and its evidence doesn't" {
  with_server(() => {
    cast = add_cast_with_work()
    v1 = cast.ship("v1", "a1 b2")
    kept = cast.evidence(v1)
    expect kept.text_at("cleared.1.reference") == "a1" and kept.int_at("cleared.1.id") == cast.a1
    expect kept.int_at("cleared.1.authors.size") == 1
    expect kept.text_at("cleared.1.authors.0.email") == by_mei[0]

    expect cast.cora.delete("/contributions/{cast.a1}").status() == 204
    expect cast.affected() == "v1: ||a1" and cast.evidence(v1).body == kept.body

    _ = id_of(contribute(cast.cora, cast.project, "a1", "2023-06-01", by_mei + by_wei))
    expect cast.affected() == "v1: a1||" and cast.evidence(v1).body == kept.body

    kill()
    start([])
    expect cast.affected() == "v1: a1||" and cast.evidence(v1).body == kept.body
  })
}

test "work that another agreement now clears isn't affected, and the evidence names the first" {
  with_server(() => {
    cast = add_cast_with_work()
    v1 = cast.ship("v1", "a1")
    (startup, foundry) = (cast.startup, cast.sell_startup("2023-01-01"))
    expect cast.affected() == "v1: a1||"
    expect cast.report(v1).json_at("missing_signatures")
      == waiting_for(foundry.id, "foundry", cast.a1)

    agreement = id_of(sign(cast.cora, cast.project, "company", foundry.id, "2023-01-01"))
    _ = id_of(approve(foundry.signer, agreement, startup.person, span("2023-01-01")))
    expect cast.affected() == ""

    cover = `{"status":"covered","employer":{"company":#},"agreement_id":#}`
    standing = "cleared.0.authors.0.standings.0"
    expect cast.report(v1).json_at(standing) == with_ids(cover, [foundry.id, agreement])
    expect cast.evidence(v1).json_at(standing) == with_ids(cover, [startup.id, startup.agreement])
  })
}

// Mei is first approved and not employed, and then employed and not approved.
test "the affected releases are from one moment, while others change the records" {
  set_time_limit(5m)
  with_server(() => {
    cast = add_cast_with_work()
    approval = cast.approval()
    _ = (cast.ship("v1", "a1"), cast.ship("v2", "b2"))
    expect cast.cora.delete("/employments/{cast.startup.employment}").status() == 204

    _ = simulate(only: [], () => tasks.map_index(2, i => {
      if i == 0 {
        expect end(cast.startup.signer, approval, "2020-01-01").status() == 204
        _ = id_of(employ(cast.cora, cast.startup.person, cast.startup.id))
      } else {
        expect ["v1: |a1|, v2: |b2|", "v1: a1||, v2: b2||"].has(cast.affected())
      }
    }))
  })
}

// ## After a rebase

test "a signed-off release keeps the old reference and its evidence, and isn't affected" {
  with_server(() => {
    cast = add_cast_with_work()
    (shipped, draft) = (cast.ship("v1", "a1 b2"), cast.draft("v2", "a1 b2"))
    kept = cast.evidence(shipped).body
    expect change_reference(cast.cora, cast.a1, "f6").status() == 204
    expect cast.lists(shipped) == "b2 a1|||" and cast.lists(draft) == "b2 f6|||"
    expect cast.affected() == "" and cast.evidence(shipped).body == kept

    expect change_reference(cast.cora, cast.a1, "a1").status() == 204
    expect cast.lists(shipped) == "b2 a1|||" and cast.lists(draft) == "b2 a1|||"
    expect cast.affected() == "" and cast.evidence(shipped).body == kept
  })
}

test "a withdrawal reaches shipped work that was rebased, even once other work has its reference" {
  with_server(() => {
    cast = add_cast_with_work()
    v1 = cast.ship("v1", "a1 b2")
    (kept, before) = (cast.evidence(v1).body, cast.report(v1).body)
    expect change_reference(cast.cora, cast.a1, "f6").status() == 204
    expect cast.affected() == "" and cast.report(v1).body == before

    expect end(cast.startup.signer, cast.approval(), "2023-01-01").status() == 204
    withdrawn = cast.report(v1)
    expect cast.affected() == "v1: a1||" and cast.lists(v1) == "b2|a1||"
    expect withdrawn.json_at("missing_signatures")
      == waiting_for(cast.startup.id, "startup", cast.a1)
    expect listed(cast.project_report(), "uncovered") == "c3 f6"

    _ = id_of(contribute(cast.cora, cast.project, "a1", "2021-01-01", by_mei))
    expect listed(cast.project_report(), "cleared") == "a1 b2"
    expect cast.affected() == "v1: a1||" and cast.report(v1).body == withdrawn.body
    expect cast.evidence(v1).body == kept
  })
}

test "one reference stands for different work in two releases, until the older work is deleted" {
  with_server(() => {
    cast = add_cast_with_work()
    _ = cast.ship("v1", "a1")
    expect change_reference(cast.cora, cast.a1, "f6").status() == 204
    _ = id_of(contribute(cast.cora, cast.project, "a1", "2024-06-01", by_mei))
    _ = cast.ship("v2", "a1")
    expect end(cast.startup.signer, cast.approval(), "2024-01-01").status() == 204
    expect cast.affected() == "v2: a1||"

    expect cast.cora.delete("/contributions/{cast.a1}").status() == 204
    expect cast.affected() == "v1: a1||, v2: a1||"
  })
}

test "deleted work isn't replaced by other work that the same evidence names" {
  with_server(() => {
    cast = add_cast_with_work()
    v1 = cast.ship("v1", "a1 b2")
    expect cast.cora.delete("/contributions/{cast.contribution("b2")}").status() == 204
    expect change_reference(cast.cora, cast.a1, "b2").status() == 204
    expect cast.lists(v1) == "a1|||b2" and cast.affected() == "v1: ||b2"
    expect cast.report(v1).text_at("cleared.0.written_on") == "2023-06-01"

    expect change_reference(cast.cora, cast.a1, "f6").status() == 204
    _ = id_of(contribute(cast.cora, cast.project, "b2", "2022-03-01", by_wei))
    expect cast.lists(v1) == "a1|b2||" and cast.affected() == "v1: b2||"
  })
}

// These are the rows of a build that kept no shipments. v1 and v2 were signed off before their two
// contributions swapped references. Another program signed off v3, with no evidence. Nobody is
// recorded, so all of the work is ambiguous.
test "a sign-off from before the upgrade follows its work too" {
  old_rows: List<Sql> = [
    """
      insert into project (id, name) values (1, 'Linux');
      insert into contribution (id, project_id, reference, written_on, authors)
        values (10, 1, 'b2', '2023-06-01', array['a@b']), (20, 1, 'a1', '2022-03-01', array['a@b']);
      insert into release (id, project_id, name) values (1, 1, 'v1'), (2, 1, 'v2'), (3, 1, 'v3');
      insert into release_reference values (1, 'a1'), (2, 'b2'), (3, 'a1')
      """,
    """
      insert into sign_off (release_id, signed_off_by, signed_off_at, cleared) values
        (1, 1, now(), '[\{"id":10,"reference":"a1","verdict":"cleared"}]'),
        (2, 1, now(), '[\{"id":20,"reference":"b2","verdict":"cleared"}]'),
        (3, 1, now(), '[]')
      """,
  ]

  with_upgrade(:before_shipments, old_rows, () => {
    cora = add_account("cora", "coordinator")
    for (release, reference, id) in [(1, "a1", 10), (2, "b2", 20), (3, "a1", 20)] {
      shown = cora.get("/releases/{release}/report")
      expect listed(shown, "ambiguous") == reference and shown.int_at("ambiguous.0.id") == id
      expect bare(cora.get("/projects/1/affected-releases"), "items.{release - 1}.ambiguous")
        == reference
    }
  })
}
