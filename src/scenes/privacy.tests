// What a signer can find out about people.
import server/two_worlds
import ../main { with_server }
import ../decisions/samples { span }
import ./cast { add_cast_with_work, add_firm }
import ./requests { add_account, add_named, approve, assign, contribute, employ, end, id_of }

with main

test "a signer finds someone only by an address that they held while at the signer's company" {
  with_server(() => {
    cora = add_account("cora", "coordinator")
    (company, mei) = (add_named(cora, "/companies", "Foundry"), add_named(cora, "/people", "Mei"))
    signer = add_account("sam", "signer", company)
    _ = id_of(employ(cora, mei, company, span("2021-01-01", "2022-01-01")))
    _ = id_of(employ(cora, mei, none, span("2022-01-01"), "independent"))

    for (email, held, found) in [
      ("before@x", span("2020-01-01", "2021-01-01"), 0),
      ("first.day@x", span("2020-01-01", "2021-01-02"), 1),
      ("last.day@x", span("2021-12-31"), 1),
      ("after@x", span("2022-01-01"), 0),
    ] {
      _ = id_of(assign(cora, mei, email, held))
      expect signer.get("/people?email={email}").int_at("items.size") == found
      expect cora.get("/people?email={email}").int_at("items.size") == 1
    }
  })
}

test "an empty search for an address finds just the people whom the caller may see" {
  with_server(() => {
    cast = add_cast_with_work()
    _ = add_named(cast.cora, "/people", "Jun")
    for (client, seen) in [(cast.cora, 3), (cast.startup.signer, 2)] {
      found = client.get("/people?email=")
      expect found.int_at("items.size") == seen and found.body == client.get("/people").body
      expect found.int_at("items.0.id") == cast.startup.person
      expect found.text_at("items.1.name") == "Wei"
      expect client.get("/people?email=%20").status() == 400
    }
  })
}

test "an employment that's ended on its first day doesn't show the person to the company's signer" {
  with_server(() => {
    cora = add_account("cora", "coordinator")
    firm = add_firm(cora, add_named(cora, "/projects", "Kernel"), "foundry")
    expect end(cora, "/employments/{firm.employment}", "2020-01-01").status() == 204

    expect firm.signer.get("/people").int_at("items.size") == 0
    expect approve(firm.signer, firm.agreement, firm.person).text_at("field") == "person_id"
  })
}

test "a signer can't tell where a former employee went, or what they wrote there" {
  set_time_limit(5m)
  two_worlds.run(with_server, worlds => {
    cora = add_account("cora", "coordinator")
    project = add_named(cora, "/projects", "Kernel")
    (foundry, rival) = (add_firm(cora, project, "foundry"), add_named(cora, "/companies", "rival"))
    _ = id_of(approve(foundry.signer, foundry.agreement, foundry.person))
    expect end(cora, "/employments/{foundry.employment}", "2022-01-01").status() == 204

    _ = worlds.secretly(owner: cora, outsiders: [foundry.signer], () => {
      since = span("2022-01-01")
      _ = id_of(employ(cora, foundry.person, rival, since))
      _ = id_of(assign(cora, foundry.person, "mei@rival.cn", since))
      contribute(cora, project, "c1", "2022-06-01", ["mei@rival.cn"])
    })

    worlds.also_get(["/people?email=mei@rival.cn"])
  })
}
