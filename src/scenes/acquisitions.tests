// Companies, and recording, correcting and deleting their acquisitions.
import sql
import tasks
import ../main { with_server }
import ../decisions/samples { span }
import ./cast { add_cast, add_company, add_firm, with_old_cast }
import ./requests { add_account, add_named, admin, approve, end, id_of, redate, sell, sign }
import ./stored { is_accepted }

with main

test "a coordinator adds companies, and anyone who is signed in sees them" {
  with_server(() => {
    (cora, remy) = (add_account("cora", "coordinator"), add_account("remy", "release_manager"))
    _ = add_named(cora, "/companies", "龙芯半导体")
    expect remy.get("/companies").text_at("items.0.name") == "龙芯半导体"
    expect cora.post("/companies", `{"name":"龙芯半导体"}`).status() == 409
    expect cora.post("/companies", `{"name":" "}`).status() == 400
    for other in [remy, admin()] {
      expect other.post("/companies", `{"name":"x"}`).status() == 403
    }
  })
}

// The clock starts on 2027-03-01, just after 09:00 UTC.
test "acquisitions have to make a history that could have happened" {
  with_server(() => {
    cora = add_account("cora", "coordinator")
    [a, b, c] = ["a", "b", "c"].map(name => add_named(cora, "/companies", name))
      else panic("three names make three companies")

    first = id_of(sell(cora, a, to: b, day: "2022-01-01"))

    expect sell(cora, a, to: c, day: "2023-01-01").text_at("code") == "already_acquired"
    expect sell(cora, c, to: a, day: "2022-01-01").status() == 409
    expect sell(cora, b, to: c, day: "2022-01-01").status() == 409
    for day in ["2021-01-01", "2023-01-01"] {
      expect sell(cora, b, to: a, day: day).status() == 409
    }

    expect sell(cora, c, to: c, day: "2023-01-01").status() == 400
    expect sell(cora, c, to: 99, day: "2023-01-01").text_at("field") == "acquirer_id"
    expect sell(cora, b, to: c, day: "2027-03-02").text_at("code") == "in_future"
    expect sell(cora, c, to: b, day: "0000-01-01").status() == 400
    expect sell(cora, b, to: c, day: "2027-03-01").status() == 201

    expect cora.delete("/acquisitions/{first}").status() == 204
    expect cora.get("/acquisitions").int_at("items.size") == 1
  })
}

// Each day is on one side of the sale before, the sale after, today, or the first day there is.
test "an acquisition's date can be changed to just the days on which it could be recorded" {
  is_sold_on = each(false, true)
  with_server(() => {
    cora = add_account("cora", "coordinator")
    [a, b, c, d] = ["a", "b", "c", "d"].map(name => add_named(cora, "/companies", name))
      else panic("four names make four companies")

    _ = id_of(sell(cora, a, to: b, day: "2022-01-01"))
    if is_sold_on { _ = id_of(sell(cora, c, to: d, day: "2024-01-01")) }

    for (day, status) in [
      ("0000-01-01", 400),
      ("2022-01-01", 409),
      ("2022-01-02", 204),
      ("2023-12-31", 204),
      ("2024-01-01", if is_sold_on { 409 } else { 204 }),
      ("2027-03-01", if is_sold_on { 409 } else { 204 }),
      ("2027-03-02", 400),
    ] {
      sale = id_of(sell(cora, b, to: c, day: "2023-01-01"))
      changed = redate(cora, sale, day)
      expect changed.status() == status
      expect cora.get("/acquisitions").text_at("items.{if is_sold_on { 2 } else { 1 }}.acquired_on")
        == if status == 204 { day } else { "2023-01-01" }

      expect cora.delete("/acquisitions/{sale}").status() == 204
      recorded = sell(cora, b, to: c, day: day)
      if status == 204 {
        expect cora.delete("/acquisitions/{id_of(recorded)}").status() == 204
      } else {
        expect (recorded.status(), recorded.body) == (status, changed.body)
      }
    }

    expect cora.get("/acquisitions").text_at("items.0.acquired_on") == "2022-01-01"
    expect redate(cora, 99, "2023-01-01").status() == 404
  })
}

test "when three companies buy each other at once, no circle is saved" {
  with_server(() => {
    cora = add_account("cora", "coordinator")
    ring = ["a", "b", "c"].map(name => add_named(cora, "/companies", name))
    statuses = tasks.map_index(3, i => {
      sell(cora, ring[i], to: ring[(i + 1) % 3], day: "202{i}-01-01").status()
    })

    expect statuses.has(201) and statuses.has(409)
    expect cora.get("/acquisitions").int_at("items.size") == statuses.count(status => status == 201)
  })
}

// ## A deletion strands no approval (rule 8)

test "a mistaken acquisition is only deleted once its signer's approvals have no days" {
  with_server(() => {
    cast = add_cast()
    foundry = cast.sell_startup()
    sale = "/acquisitions/{foundry.sale}"
    entry = id_of(cast.approve_mei(foundry.signer))

    refusal = cast.cora.delete(sale)
    expect refusal.status() == 409
    expect refusal.contains("approval {entry} under agreement {cast.startup.agreement}")

    expect end(foundry.signer, "/approvals/{entry}", "2020-01-01").status() == 204
    expect cast.cora.delete(sale).status() == 204
    expect cast.verdict() == "uncovered"
    expect cast.decision().int_at("authors.0.standings.0.missing_party.company") == cast.startup.id

    expect cast.approve_mei(cast.startup.signer).status() == 201
    expect cast.verdict() == "cleared"
  })
}

test "a higher owner's approval keeps each acquisition below it, whose date can still change" {
  with_server(() => {
    cast = add_cast()
    foundry = cast.sell_startup()
    group = cast.sell_foundry(foundry)
    _ = id_of(cast.approve_mei(group.signer))
    for sale in [foundry.sale, group.sale] {
      expect cast.cora.delete("/acquisitions/{sale}").status() == 409
    }

    employer = "authors.0.standings.0.employer.company"
    expect cast.decision().int_at(employer) == foundry.id
    expect redate(cast.cora, foundry.sale, "2023-07-01").status() == 204
    expect cast.verdict() == "cleared" and cast.decision().int_at(employer) == cast.startup.id

    expect redate(cast.cora, foundry.sale, "2024-02-01").status() == 409
    expect redate(foundry.signer, foundry.sale, "2023-01-01").status() == 403
  })
}

test "a refused deletion names the first twenty approvals, even if their days are still to come" {
  with_server(() => {
    cast = add_cast()
    foundry = cast.sell_startup()
    entries = List.filled_by(21, at => {
      one_year = span("{2030 + at}-01-01", "{2031 + at}-01-01")
      id_of(approve(foundry.signer, cast.startup.agreement, cast.startup.person, one_year))
    })

    refusal = cast.cora.delete("/acquisitions/{foundry.sale}")
    expect refusal.text_at("code") == "has_approvals"
    for id in entries[..20] {
      expect refusal.contains("approval {id} under agreement {cast.startup.agreement}")
    }
  })
}

test "an acquirer's own list doesn't keep an acquisition, and then clears none of the unit's work" {
  with_server(() => {
    cast = add_cast()
    foundry = cast.sell_startup()
    own = id_of(sign(cast.cora, cast.project, "company", foundry.id))
    _ = id_of(approve(foundry.signer, own, cast.startup.person))
    expect cast.verdict() == "cleared"

    expect cast.cora.delete("/acquisitions/{foundry.sale}").status() == 204
    expect cast.verdict() == "uncovered"
  })
}

test "of an approval and the deletion of the acquisition that allows it, just one is saved" {
  set_time_limit(5m)
  with_server(() => {
    cora = add_account("cora", "coordinator")
    firm = add_firm(cora, add_named(cora, "/projects", "Kernel"), "foundry")
    giant = add_company(cora, "giant")
    sale = id_of(sell(cora, firm.id, to: giant.id, day: "2022-01-01"))

    _ = simulate(only: [], () => {
      statuses = tasks.map_index(2, i => {
        if i == 0 { return cora.delete("/acquisitions/{sale}").status() }
        approve(giant.signer, firm.agreement, firm.person).status()
      })

      saved = cora.get("/agreements/{firm.agreement}/approvals").int_at("items.size")
      expect statuses == if saved == 1 { [409, 201] } else { [204, 404] }
    })

    is_owner = cora.get("/acquisitions").int_at("items.size") == 1
    expect is_owner
      == (cora.get("/agreements/{firm.agreement}/approvals").int_at("items.size") == 1)
    expect approve(giant.signer, firm.agreement, firm.person, span("2010-01-01", "2011-01-01"))
        .status()
      == if is_owner { 201 } else { 404 }
  })
}

test "the database keeps an acquisition on which an approval rests" {
  with_server(() => {
    cast = add_cast()
    foundry = cast.sell_startup()
    group = cast.sell_foundry(foundry)
    entry = id_of(cast.approve_mei(group.signer))
    for sale in [foundry.sale, group.sale] {
      expect not is_accepted("delete from acquisition where id = {sale}")
    }

    expect end(cast.startup.signer, "/approvals/{entry}", "2020-01-01").status() == 204
    _ = id_of(cast.approve_mei(foundry.signer))
    expect not is_accepted("delete from acquisition where id = {foundry.sale}")
    expect is_accepted("delete from acquisition where id = {group.sale}")
  })
}

test "an approval that an earlier deletion left behind stays, and blocks nothing" {
  left_behind: List<Sql> = [
    """
      insert into approval (agreement_id, person_id, starts_on, approved_by)
      select agreement.id, person.id, '2020-01-01', account.id
      from agreement, person, account where account.name = 'foundry'
      """,
    "delete from acquisition",
  ]

  with_old_cast(left_behind, (cast, foundry) => {
    group = add_named(cast.cora, "/companies", "group")
    for company in [cast.startup.id, foundry.id] {
      sale = id_of(sell(cast.cora, company, to: group, day: "2022-01-01"))
      expect cast.cora.delete("/acquisitions/{sale}").status() == 204
    }

    expect cast.verdict() == "cleared"

    // Once its signer has the right again, it's like any other.
    again = id_of(sell(cast.cora, cast.startup.id, to: foundry.id, day: "2022-01-01"))
    expect cast.cora.delete("/acquisitions/{again}").status() == 409
  })
}
