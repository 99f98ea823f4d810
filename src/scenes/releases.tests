// Drafts and their references, and a release's report with its four lists (rule 3).
import json
import ../main { with_server }
import ./cast { add_cast_with_work, by_mei, by_wei, waiting_for }
import ./requests { add_named, bare, contribute, edit_draft, id_of, listed }
import ./stored { saved_references }

with main

test "a release's name is unique in its project, and is free again once the draft is deleted" {
  with_server(() => {
    cast = add_cast_with_work()
    (remy, path) = (cast.remy, "/projects/{cast.project}/releases")
    (v1, v0) = (cast.draft("v1", "a1"), cast.draft("v0"))
    expect remy.post(path, `{"name":"v1"}`).status() == 409
    expect remy.post(path, `{"name":" "}`).status() == 400
    _ = add_named(remy, "/projects/{add_named(cast.cora, "/projects", "LLVM")}/releases", "v1")

    first = cast.cora.get("{path}?limit=1")
    expect first.json_at("items") == "[\{\"id\":{v1},\"name\":\"v1\",\"status\":\"draft\"}]"
    rest = cast.cora.get("{path}?after={first.text_at("next")}")
    expect rest.int_at("items.size") == 1 and rest.int_at("items.0.id") == v0

    expect remy.delete("/releases/{v1}").status() == 204
    expect remy.delete("/releases/{v1}").status() == 404
    expect edit_draft(remy, v1, ["a1"]).status() == 404
    expect saved_references(cast.draft("v1")) == ""

    expect remy.get("/projects/99/releases").status() == 404
    expect remy.post("/projects/99/releases", `{"name":"v1"}`).status() == 404
  })
}

test "a draft is a set of references, and a request changes it wholly or not at all" {
  with_server(() => {
    cast = add_cast_with_work()
    (remy, v1, other) = (cast.remy, cast.draft("v1", "a1 a1"), cast.draft("v2", "a1 b2"))
    expect edit_draft(remy, v1, ["a1"]).status() == 204
    expect edit_draft(remy, v1, ["b2", "c3"], ["c3"]).status() == 400
    for bad in ["", " ", "a\0b", "x".repeat(201)] {
      expect contribute(cast.cora, cast.project, bad, "2022-01-01", by_mei).status() == 400
      expect edit_draft(remy, v1, ["b2", bad], ["a1"]).status() == 400
      expect edit_draft(remy, v1, ["b2"], ["a1", bad]).status() == 400
    }

    for body in ["\{}", `{"remove":["zz"]}`, `{"add":["a1"]}`] {
      expect remy.post("/releases/{v1}/references", body).status() == 204
    }

    expect saved_references(v1) == "a1"
    expect edit_draft(remy, v1, ["b2", "B2"], ["a1"]).status() == 204
    expect saved_references(v1) == "B2 b2" and saved_references(other) == "a1 b2"
  })
}

test "a release's report has just its own work, and the references that nobody recorded" {
  with_server(() => {
    cast = add_cast_with_work()
    v1 = cast.draft("v1", "a1 b2 c3 d4 e5 B2")
    whole = cast.project_report()
    _ = id_of(contribute(cast.cora, cast.project, "f6", "2022-01-01", by_wei))

    shown = cast.report(v1)
    expect listed(shown, "cleared") == "b2 a1"
    expect listed(shown, "uncovered") == "c3" and listed(shown, "ambiguous") == "d4"
    expect shown.json_at("missing_signatures")
      == waiting_for(cast.startup.id, "startup", cast.contribution("c3"))
    expect shown.body == whole.body.trim_suffix("}") + `,"unrecorded":["B2","e5"]}`

    expect edit_draft(cast.remy, v1, remove: ["a1", "b2", "c3", "d4", "e5", "B2"]).status() == 204
    expect cast.report(v1).body
      == `{"missing_signatures":[],"uncovered":[],"ambiguous":[],"cleared":[],"unrecorded":[]}`

    expect edit_draft(cast.remy, v1, ["a1", "a1"]).status() == 204
    expect listed(cast.report(v1), "cleared") == "a1"
    expect cast.remy.delete("/releases/{v1}").status() == 204
    expect cast.report(v1).status() == 404
  })
}

test "a reference is matched exactly, and bare ones are listed in code point order" {
  with_server(() => {
    cast = add_cast_with_work()
    v1 = cast.draft("v1")
    odd: List<Str> = [
      " a1",
      `"a,{1}"\`,
      "A1",
      "NULL",
      "Z",
      "a%",
      "a1 ",
      "e\u{301}",
      "é",
      "～",
      "😀",
    ]
    expect edit_draft(cast.remy, v1, odd.reversed()).status() == 204
    expect json.decode<List<Text>>(cast.report(v1).json_at("unrecorded")).join("|") == odd.join("|")

    for at, reference in odd {
      _ = id_of(contribute(cast.cora, cast.project, reference, "2022-01-01", by_mei))
      shown = cast.report(v1)
      expect listed(shown, "cleared") == odd[..at + 1].join(" ")
      expect bare(shown, "unrecorded") == odd[at + 1..].join(" ")
    }
  })
}
