// Recording contributions.
import server/scenarios
import ../main { with_server }
import ./cast { Cast, add_cast, add_cast_with_work, by_mei }
import ./requests { add_account, add_named, contribute, id_of, listed }

with main

test "a contribution is recorded once for a project, with each of its authors once" {
  with_server(() => {
    cora = add_account("cora", "coordinator")
    (kernel, llvm) = (add_named(cora, "/projects", "Kernel"), add_named(cora, "/projects", "LLVM"))
    odd = `"a,{b}"\@x`
    id = id_of(contribute(cora, kernel, "c1", "2022-01-01", ["A@x", odd, "a@X"]))
    _ = id_of(contribute(cora, kernel, "c2", "2022-01-01", ["a@x"]))
    _ = id_of(contribute(cora, llvm, "c1", "2022-01-01", ["a@x"]))

    expect contribute(cora, kernel, "c1", "2023-01-01", ["b@x"]).status() == 409
    expect contribute(cora, kernel, "c3", "2022-01-01", []).text_at("field") == "authors"
    expect contribute(cora, kernel, "c3", "2099-01-01", ["a@x"]).text_at("code") == "in_future"
    expect contribute(cora, 99, "c3", "2022-01-01", ["a@x"]).status() == 404

    found = cora.get("/projects/{kernel}/contributions?reference=c1")
    expect found.int_at("items.size") == 1 and found.int_at("items.0.authors.size") == 2
    expect found.text_at("items.0.authors.1") == odd

    expect cora.delete("/contributions/{id}").status() == 204
    expect cora.get("/contributions/{id}").status() == 404
  })
}

test "an empty search for a reference is no filter, and a blank one is refused" {
  with_server(() => {
    cast = add_cast_with_work()
    path = "/projects/{cast.project}/contributions"
    found = cast.cora.get("{path}?reference=")
    expect listed(found, "items") == "a1 b2 c3 d4" and found.body == cast.cora.get(path).body
    expect cast.cora.get("{path}?reference=%20").status() == 400
  })
}

// The clock starts on 2027-03-01, just after 09:00 UTC. The next day begins somewhere at 10:00.
test "a writing date is refused until that day has begun somewhere" {
  minutes_past_nine = each(0, 59)
  with_server(() => {
    Cast { cora, project, .. } = add_cast()
    scenarios.wait(1m * minutes_past_nine)
    early = contribute(cora, project, "b2", "2027-03-02", by_mei)
    expect early.status() == 400 and early.text_at("code") == "in_future"

    scenarios.wait(1h)
    expect contribute(cora, project, "b2", "2027-03-02", by_mei).status() == 201
    later = contribute(cora, project, "c3", "2027-03-03", by_mei)
    expect later.status() == 400 and later.text_at("code") == "in_future"
  })
}
