// Giving a contribution a new reference, which changes nothing else and is never half done
// (rule 13). affected.tests has what it means for a signed-off release.
import json
import sql
import tasks
import server/scenarios { kill, start }
import ../main { with_server, with_server_on }
import ../decisions/verdicts { Decision }
import ./cast { Cast, add_cast_with_work, by_mei, by_wei }
import ./requests { add_named, change_reference, contribute, edit_draft, id_of, listed, sign_off }
import ./stored { saved_references }

with main

fn Cast.search(self, reference: Str) -> Text {
  @cora.get("/projects/{@project}/contributions?reference={reference}").json_at("items")
}

test "a contribution is found and reported by its new reference alone" {
  with_server(() => {
    cast = add_cast_with_work()
    found = cast.search("a1")
    expect change_reference(cast.cora, cast.a1, "f6").status() == 204
    expect cast.search("f6") == found.replace("a1", "f6") and cast.search("a1") == "[]"

    shown = cast.project_report()
    expect listed(shown, "cleared") == "b2 f6" and shown.int_at("cleared.1.id") == cast.a1
    expect change_reference(cast.cora, cast.a1, "f6").status() == 204
    expect cast.project_report().body == shown.body
  })
}

test "a new reference changes nothing else in a decision, whatever its verdict" {
  with_server(() => {
    cast = add_cast_with_work()
    cora = cast.cora
    for reference in ["a1", "b2", "c3", "d4"] {
      id = cast.contribution(reference)
      before = json.decode<Decision>(cora.get("/contributions/{id}").body)
      expect change_reference(cora, id, "new {id}").status() == 204
      expect cora.get("/contributions/{id}").body
        == json.encode(Decision { ..before, reference: "new {id}" })
    }
  })
}

test "a new reference is refused just as it would be for a new contribution" {
  with_server(() => {
    cast = add_cast_with_work()
    c3 = cast.contribution("c3")
    (cora, before) = (cast.cora, cast.project_report())
    taken = change_reference(cora, c3, "b2")
    expect taken.status() == 409
    expect taken.body == contribute(cora, cast.project, "b2", "2022-01-01", by_mei).body
    for bad in ["", " ", "a\0b", "x".repeat(201)] {
      expect change_reference(cora, c3, bad).status() == 400
    }

    expect cora.put("/contributions/{c3}/reference", "\{}").status() == 400
    expect change_reference(cora, 99, "f6").status() == 404
    expect cast.project_report().body == before.body

    for odd in ["B2", "b2 ", `"a,{1}"\`, "😀".repeat(200)] {
      expect change_reference(cora, c3, odd).status() == 204
      expect listed(cast.project_report(), "uncovered") == odd
    }
  })
}

// ## Drafts follow it

test "each draft that has the old reference gets the new one, and is signed off with it" {
  with_server(() => {
    cast = add_cast_with_work()
    (v1, v2, v3) = (cast.draft("v1", "a1 b2"), cast.draft("v2", "a1 c3"), cast.draft("v3", "A1 b2"))
    for _ in 0..2 {
      expect change_reference(cast.cora, cast.a1, "f6").status() == 204
      expect cast.lists(v1) == "b2 f6|||" and cast.lists(v2) == "f6|c3||"
      expect cast.lists(v3) == "b2|||A1"
    }

    expect sign_off(cast.remy, v1).status() == 204
    expect listed(cast.evidence(v1), "cleared") == "b2 f6"
  })
}

test "a refused reference leaves a draft alone, and an accepted one doesn't clear it" {
  with_server(() => {
    cast = add_cast_with_work()
    c3 = cast.contribution("c3")
    v1 = cast.draft("v1", "c3")
    groups = cast.report(v1).json_at("missing_signatures")
    expect change_reference(cast.cora, c3, "b2").status() == 409
    for bad in ["", "x".repeat(201)] { expect change_reference(cast.cora, c3, bad).status() == 400 }

    expect cast.lists(v1) == "|c3||"

    expect change_reference(cast.cora, c3, "B2").status() == 204
    expect cast.lists(v1) == "|B2||" and cast.report(v1).json_at("missing_signatures") == groups
    expect sign_off(cast.remy, v1).status() == 409
  })
}

test "a new reference leaves other projects alone, and frees the old one" {
  with_server(() => {
    cast = add_cast_with_work()
    zephyr = Cast { ..cast, project: add_named(cast.cora, "/projects", "Zephyr") }
    for reference in ["a1", "f6"] {
      _ = id_of(contribute(cast.cora, zephyr.project, reference, "2023-06-01", by_mei))
    }

    (v1, other) = (cast.draft("v1", "a1"), zephyr.draft("v1", "a1"))
    before = (zephyr.project_report().body, zephyr.report(other).body)
    expect change_reference(cast.cora, cast.a1, "f6").status() == 204
    expect (zephyr.project_report().body, zephyr.report(other).body) == before

    _ = id_of(contribute(cast.cora, cast.project, "a1", "2024-01-01", by_wei))
    expect cast.lists(v1) == "f6|||"
  })
}

test "if a draft can't take the new reference, the contribution doesn't get it either" {
  obstacle: List<Sql> = ["alter table release_reference add check (reference <> 'f6')"]
  with_server_on(obstacle, () => {
    cast = add_cast_with_work()
    v1 = cast.draft("v1", "a1")
    expect change_reference(cast.cora, cast.a1, "f6").status() == 400  // as for any broken check
    expect cast.lists(v1) == "a1|||"
  })
}

test "no report shows a change of reference half done" {
  set_time_limit(5m)
  with_server(() => {
    cast = add_cast_with_work()
    v1 = cast.draft("v1", "a1 c3")
    _ = simulate(only: [], () => tasks.map_index(3, i => {
      if i == 0 {
        expect change_reference(cast.cora, cast.a1, "f6").status() == 204
      } else {
        expect ["a1|c3||", "f6|c3||"].has(cast.lists(v1))
      }
    }))
  })
}

// Each outcome is the two statuses, and then the lists of a release that began with a1 and b2.
test "a change of reference and another request act as if one came first" {
  set_time_limit(5m)
  (rival, outcomes) = each(
    ("record f6", ["204 409 b2 f6|||", "409 201 b2 a1|||"]),
    ("rename b2 f6", ["204 409 b2 f6|||", "409 204 f6 a1|||"]),
    ("rename a1 g7", ["204 204 b2 g7|||", "204 204 b2 f6|||"]),
    ("delete a1", ["204 204 b2|||f6", "404 204 b2|||a1"]),
    ("remove a1", ["204 204 b2 f6|||", "204 204 b2|||"]),
    ("sign off", ["204 204 b2 f6|||", "204 204 b2 a1|||"]),
  )

  with_server(() => {
    cast = add_cast_with_work()
    b2 = cast.contribution("b2")
    (cora, v1) = (cast.cora, cast.draft("v1", "a1 b2"))
    _ = simulate(only: [], () => {
      replies = tasks.map_index(2, i => {
        if i == 0 { return change_reference(cora, cast.a1, "f6") }
        match rival {
          "record f6" => contribute(cora, cast.project, "f6", "2024-01-01", by_wei)
          "rename b2 f6" => change_reference(cora, b2, "f6")
          "rename a1 g7" => change_reference(cora, cast.a1, "g7")
          "delete a1" => cora.delete("/contributions/{cast.a1}")
          "remove a1" => edit_draft(cast.remy, v1, remove: ["a1"])
          else => sign_off(cast.remy, v1)
        }
      })

      expect outcomes.has("{replies[0].status()} {replies[1].status()} {cast.lists(v1)}")
      for reply in replies {
        if reply.status() == 409 { expect reply.text_at("code") == "reference_taken" }
      }

      if rival == "sign off" {
        kept = listed(cast.evidence(v1), "cleared")
        expect kept.words().list().sorted().join(" ") == saved_references(v1)
      }
    })
  })
}

// ## A draft keeps a reference that it had first (rule 14)

test "undoing a mistaken change leaves each draft with the reference that it had before" {
  with_server(() => {
    cast = add_cast_with_work()
    (v1, v2, v3) = (cast.draft("v1", "a1"), cast.draft("v2", "f6"), cast.draft("v3", "a1 f6"))
    expect cast.lists(v2) == "|||f6" and cast.lists(v3) == "a1|||f6"
    expect change_reference(cast.cora, cast.a1, "f6").status() == 204
    for draft in [v1, v2, v3] { expect cast.lists(draft) == "f6|||" }

    kill()
    start([])
    expect change_reference(cast.cora, cast.a1, "a1").status() == 204
    expect cast.lists(v1) == "a1|||"
    for draft in [v2, v3] {
      expect cast.lists(draft) == "a1|||f6"
      expect sign_off(cast.remy, draft).status() == 409
    }

    expect edit_draft(cast.remy, v3, remove: ["f6"]).status() == 204
    expect sign_off(cast.remy, v3).status() == 204
  })
}

test "further rebases leave just the reference that a draft had first to remove by hand" {
  with_server(() => {
    cast = add_cast_with_work()
    v1 = cast.draft("v1", "a1 f6")
    for reference in ["f6", "g7", "h8"] {
      expect change_reference(cast.cora, cast.a1, reference).status() == 204
    }

    expect cast.lists(v1) == "h8|||f6"
    refusal = sign_off(cast.remy, v1)
    expect refusal.status() == 409 and refusal.text_at("code") == "not_cleared"
    expect edit_draft(cast.remy, v1, remove: ["f6"]).status() == 204
    expect sign_off(cast.remy, v1).status() == 204
  })
}

test "a reference that a draft had first is kept until it's removed, even if it's sent again" {
  with_server(() => {
    cast = add_cast_with_work()
    (v1, v2) = (cast.draft("v1", "f6 g7"), cast.draft("v2", "f6"))
    expect change_reference(cast.cora, cast.a1, "f6").status() == 204
    expect edit_draft(cast.remy, v1, ["f6"]).status() == 204
    expect edit_draft(cast.remy, v2, remove: ["f6"]).status() == 204
    expect edit_draft(cast.remy, v2, ["f6"]).status() == 204
    for reference in ["f6", "g7"] {
      expect change_reference(cast.cora, cast.a1, reference).status() == 204
    }

    expect cast.lists(v1) == "g7|||f6" and cast.lists(v2) == "g7|||"
  })
}

// The draft has f6 first, and a1 then gets it. Each outcome is the rival's status, and then the
// draft's references.
test "only a release manager takes out a reference that a draft had first, whatever races" {
  set_time_limit(5m)
  (rival, outcomes) = each(
    ("rename a1 h8", "204 b2 f6 g7|204 b2 f6 h8"),
    ("rename b2 f6", "409 b2 f6 g7|204 f6 g7"),
    ("add f6", "204 b2 f6 g7"),
    ("remove f6", "204 b2 g7|204 b2"),
  )

  with_server(() => {
    cast = add_cast_with_work()
    b2 = cast.contribution("b2")
    (cora, v1) = (cast.cora, cast.draft("v1", "b2 f6"))
    expect change_reference(cora, cast.a1, "f6").status() == 204
    _ = simulate(only: [], () => {
      replies = tasks.map_index(2, i => {
        if i == 0 { return change_reference(cora, cast.a1, "g7") }
        match rival {
          "rename a1 h8" => change_reference(cora, cast.a1, "h8")
          "rename b2 f6" => change_reference(cora, b2, "f6")
          "add f6" => edit_draft(cast.remy, v1, ["f6"])
          else => edit_draft(cast.remy, v1, remove: ["f6"])
        }
      })

      expect replies[0].status() == 204
      expect outcomes.split('|').has("{replies[1].status()} {saved_references(v1)}")
    })
  })
}
