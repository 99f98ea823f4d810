// People's histories of addresses and employment.
import ../main { with_server }
import ../decisions/samples { span }
import ./requests { add_account, add_named, assign, employ, end, id_of }

with main

test "a person's history is kept in order, and can be ended and corrected" {
  with_server(() => {
    cora = add_account("cora", "coordinator")
    company = add_named(cora, "/companies", "Foundry")
    (person, other) = (add_named(cora, "/people", "Mei"), add_named(cora, "/people", "Wei"))
    address = id_of(assign(cora, person, "Mei@Foundry.cn"))
    _ = id_of(assign(cora, other, "wei@foundry.cn"))
    job = id_of(employ(cora, person, company, span("2022-01-01"), "contractor"))
    _ = id_of(employ(cora, person, none, span("2020-01-01", "2022-01-01"), "independent"))

    found = cora.get("/people?email=MEI@foundry.cn")
    expect found.int_at("items.size") == 1 and found.int_at("items.0.id") == person

    expect end(cora, "/addresses/{address}", "2023-01-01").status() == 204
    expect end(cora, "/employments/{job}", "2024-01-01").status() == 204
    history = cora.get("/people/{person}")
    expect history.text_at("addresses.0.email") == "mei@foundry.cn"
    expect history.text_at("addresses.0.period.ends_before") == "2023-01-01"
    expect history.text_at("employments.0.kind") == "independent"
    expect history.text_at("employments.1.period.ends_before") == "2024-01-01"

    expect cora.delete("/addresses/{address}").status() == 204
    expect cora.delete("/employments/{job}").status() == 204
    corrected = cora.get("/people/{person}")
    expect corrected.int_at("addresses.size") == 0 and corrected.int_at("employments.size") == 1
  })
}

test "a history that makes no sense is refused" {
  with_server(() => {
    cora = add_account("cora", "coordinator")
    (company, person) =
      (add_named(cora, "/companies", "Foundry"), add_named(cora, "/people", "Mei"))
    job = id_of(employ(cora, person, company))

    expect assign(cora, person, "not an address").text_at("field") == "email"
    expect assign(cora, 99, "mei@foundry.cn").status() == 404
    expect employ(cora, person, none).text_at("field") == "company_id"
    expect employ(cora, person, 99).text_at("field") == "company_id"
    expect employ(cora, person, company, kind: "independent").status() == 400
    expect end(cora, "/employments/{job}", "2019-12-31").text_at("field") == "ends_before"
    expect end(cora, "/employments/99", "2024-01-01").status() == 404

    backward = `{"email":"a@b","period":{"starts_on":"2020-01-02","ends_before":"2020-01-01"}}`
    expect cora.post("/people/{person}/addresses", backward).status() == 400
  })
}
