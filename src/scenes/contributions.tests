// Recording contributions.
import ../main { with_server }
import ./requests { add_account, add_named, contribute, id_of }

with main

test "a contribution is recorded once for a project, with each of its authors once" {
  with_server(() => {
    cora = add_account("cora", "coordinator")
    (kernel, llvm) = (add_named(cora, "/projects", "Kernel"), add_named(cora, "/projects", "LLVM"))
    odd = `"a,{b}"\@x`
    id = id_of(contribute(cora, kernel, "c1", "2022-01-01", ["A@x", odd, "a@X"]))
    _ = id_of(contribute(cora, kernel, "c2", "2022-01-01", ["a@x"]))
    _ = id_of(contribute(cora, llvm, "c1", "2022-01-01", ["a@x"]))

    expect contribute(cora, kernel, "c1", "2023-01-01", ["b@x"]).status() == 409
    expect contribute(cora, kernel, "c3", "2022-01-01", []).text_at("field") == "authors"
    expect contribute(cora, kernel, "c3", "2099-01-01", ["a@x"]).text_at("code") == "in_future"
    expect contribute(cora, 99, "c3", "2022-01-01", ["a@x"]).status() == 404

    found = cora.get("/projects/{kernel}/contributions?reference=c1")
    expect found.int_at("items.size") == 1 and found.int_at("items.0.authors.size") == 2
    expect found.text_at("items.0.authors.1") == odd

    expect cora.delete("/contributions/{id}").status() == 204
    expect cora.get("/contributions/{id}").status() == 404
  })
}
