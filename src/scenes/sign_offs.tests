// Only a cleared release is signed off (rule 10), and that is final (rule 11).
import error
import tasks
import server/scenarios
import ../main { with_server }
import ./cast { add_cast, add_cast_with_work, by_mei }
import ./requests { add_named, approve, contribute, edit_draft, end, id_of, listed, sign, sign_off }
import ./stored { is_accepted, saved_references }

with main

test "a release is signed off once all of it is cleared, and its decisions are kept" {
  with_server(() => {
    cast = add_cast_with_work()
    v1 = cast.draft("v1", "a1 b2 c3 d4 e5 B2")
    refusal = sign_off(cast.remy, v1)
    expect refusal.status() == 409
    expect refusal.contains("1 uncovered, 1 ambiguous and 2 unrecorded")
    expect cast.evidence(v1).status() == 404 and cast.statuses() == "draft"

    expect edit_draft(cast.remy, v1, remove: ["c3", "d4", "e5", "B2"]).status() == 204
    expect cast.report(v1).int_at("missing_signatures.size") == 0
    expect sign_off(cast.remy, v1).status() == 204
    expect cast.statuses() == "signed_off"

    kept = cast.evidence(v1)
    expect kept.int_at("signed_off_by") == cast.remy_id
    expect kept.text_at("signed_off_at").starts_with("2027-03-01T09:0")
    expect kept.text_at("signed_off_at").ends_with("Z")
    expect listed(kept, "cleared") == "b2 a1"
    expect kept.json_at("cleared") == cast.report(v1).json_at("cleared")
    expect sign_off(cast.remy, 99).status() == 404 and cast.evidence(99).status() == 404
  })
}

test "an empty release isn't signed off, nor one with a single reference that isn't cleared" {
  with_server(() => {
    cast = add_cast_with_work()
    for (references, reason) in [
      ("", "is empty"),
      ("a1 c3", "1 uncovered, 0 ambiguous and 0 unrecorded"),
      ("a1 d4", "0 uncovered, 1 ambiguous and 0 unrecorded"),
      ("e5", "0 uncovered, 0 ambiguous and 1 unrecorded"),
    ] {
      refusal = sign_off(cast.remy, cast.draft("With {references}", references))
      expect refusal.status() == 409 and refusal.contains(reason)
    }

    expect cast.statuses() == "draft draft draft draft"
  })
}

test "a reference has to be recorded in the release's own project, and a sign-off is final" {
  with_server(() => {
    cast = add_cast_with_work()
    (cora, remy, startup) = (cast.cora, cast.remy, cast.startup)
    llvm = add_named(cora, "/projects", "LLVM")
    _ = id_of(
      approve(startup.signer, id_of(sign(cora, llvm, "company", startup.id)), startup.person)
    )
    elsewhere = id_of(contribute(cora, llvm, "e5", "2024-01-01", by_mei))
    expect cora.get("/contributions/{elsewhere}").text_at("verdict") == "cleared"

    v1 = cast.draft("v1", "a1 e5")
    refusal = sign_off(remy, v1)
    expect refusal.status() == 409 and refusal.contains("1 unrecorded")
    _ = id_of(contribute(cora, cast.project, "e5", "2024-01-01", by_mei))
    expect sign_off(remy, v1).status() == 204

    for reply in [
      edit_draft(remy, v1, ["b2"]),
      edit_draft(remy, v1, remove: ["a1"]),
      edit_draft(remy, v1),
      remy.delete("/releases/{v1}"),
      sign_off(remy, v1),
    ] {
      expect reply.status() == 409 and reply.text_at("code") == "signed_off"
    }

    expect saved_references(v1) == "a1 e5"
  })
}

test "a sign-off that's repeated with its key gets its first answer, unless that was a refusal" {
  with_server(() => {
    cast = add_cast_with_work()
    v1 = cast.draft("v1", "a1 c3")
    retrying = cast.remy.with_header("idempotency-key", "k")
    expect sign_off(retrying, v1).text_at("code") == "not_cleared"
    expect edit_draft(cast.remy, v1, remove: ["c3"]).status() == 204
    expect sign_off(retrying, v1).status() == 204

    first = cast.evidence(v1)
    scenarios.wait(1m)
    expect end(cast.startup.signer, cast.approval(), "2020-01-01").status() == 204
    expect sign_off(retrying, v1).status() == 204
    expect first.status() == 200 and cast.evidence(v1).body == first.body
  })
}

test "the database keeps a signed-off release, with its references and its evidence" {
  with_server(() => {
    cast = add_cast_with_work()
    llvm = add_named(cast.cora, "/projects", "LLVM")
    (shipped, draft) = (cast.ship("v1", "a1"), cast.draft("v2", "b2"))

    expect not is_accepted("update sign_off set cleared = '[]'")
    expect not is_accepted("delete from sign_off")
    expect not is_accepted("update shipment set contribution_ids = array[99]")
    expect not is_accepted("delete from shipment")
    expect not is_accepted("update release set project_id = {llvm} where id = {shipped}")
    for (from, to) in [(shipped, draft), (draft, shipped)] {
      expect not is_accepted(
        "update release_reference set release_id = {to}, is_pinned = true where release_id = {from}"
      )
    }

    for id in [shipped, draft] {
      may_change = id == draft
      expect may_change == is_accepted("insert into release_reference values ({id}, 'c3')")
      expect may_change
        == is_accepted("update release_reference set is_pinned = true where release_id = {id}")
      expect not is_accepted(
        "update release_reference set is_pinned = false where release_id = {id}"
      )
      expect not is_accepted(
        "update release_reference set reference = reference || '2' where release_id = {id}"
      )
      expect may_change == is_accepted("delete from release_reference where release_id = {id}")
    }

    expect is_accepted("delete from release where id = {draft}")
    expect is_accepted("delete from release where id = {shipped}") fails error.Error {
      cause: :foreign_key("sign_off_release_id_fkey"),
      ..,
    }
  })
}

// ## Races and failures

// Each outcome is the two statuses, and then the references in the evidence.
test "a sign-off and another request to its release act as if one came first" {
  set_time_limit(5m)
  (rival, outcomes) = each(
    ("add b2", ["204 409 a1", "204 204 b2 a1"]),
    ("add c3", ["204 409 a1", "409 204 "]),
    ("remove a1", ["204 409 a1", "409 204 "]),
    ("delete", ["204 409 a1", "404 204 "]),
    ("sign off", ["204 409 a1", "409 204 a1"]),
  )

  with_server(() => {
    cast = add_cast_with_work()
    v1 = cast.draft("v1", "a1")
    _ = simulate(only: [], () => {
      statuses = tasks.map_index(2, i => {
        if i == 0 { return sign_off(cast.remy, v1).status() }
        reply = match rival.words().list() {
          ["add", reference] => edit_draft(cast.remy, v1, [reference])
          ["remove", reference] => edit_draft(cast.remy, v1, remove: [reference])
          ["delete"] => cast.remy.delete("/releases/{v1}")
          else => sign_off(cast.remy, v1)
        }

        reply.status()
      })

      kept = cast.evidence(v1)
      references = if kept.status() == 404 { "" } else { listed(kept, "cleared") }
      expect outcomes.has("{statuses[0]} {statuses[1]} {references}")
      if kept.status() == 200 {
        expect kept.json_at("cleared") == cast.report(v1).json_at("cleared")
      }
    })
  })
}

// Mei is first employed and not approved, and then approved and not employed.
test "a release isn't signed off on records from two moments" {
  set_time_limit(5m)
  with_server(() => {
    cast = add_cast()
    v1 = cast.draft("v1", "a1")
    _ = simulate(only: [], () => tasks.map_index(2, i => {
      if i == 0 {
        expect end(cast.cora, "/employments/{cast.startup.employment}", "2022-01-01").status()
          == 204
        _ = id_of(cast.approve_mei(cast.startup.signer))
      } else {
        expect sign_off(cast.remy, v1).text_at("code") == "not_cleared"
      }
    }))
  })
}

test "a sign-off that's retried with its key is saved whole, whatever is lost" {
  set_time_limit(5m)
  with_server(() => {
    cast = add_cast_with_work()
    v1 = cast.draft("v1", "a1 b2")
    retrying = cast.remy.with_header("idempotency-key", "k")
    _ = simulate(only: [:lost_request, :lost_reply], () => sign_off(retrying, v1))
    expect sign_off(retrying, v1).status() == 204
    expect listed(cast.evidence(v1), "cleared") == "b2 a1"
  })
}
