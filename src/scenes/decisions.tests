// Which records clear an author's work, and which leave it in doubt (rules 1 and 2).
import ../main { with_server }
import ../decisions/samples { span }
import ../decisions/verdicts { Verdict }
import ./cast { Cast, Firm, add_cast, add_firm }
import ./requests {
  add_account, add_named, approve, assign, contribute, employ, end, id_of, listed, sell, sign,
  with_ids,
}

with main

fn add_cleared_cast(survives_acquisition: Bool = false) -> Cast {
  cast = add_cast(survives_acquisition)
  _ = id_of(cast.approve_mei(cast.startup.signer))
  expect cast.author_in("cleared").contains(`"status":"covered"`)
  cast
}

// Returns Mei's entry, which has to be the same in the report's list as on its own page.
fn Cast.author_in(self, list: Str) -> Text {
  report = @cora.get("/projects/{@project}/report")
  for verdict in Verdict.all {
    expect listed(report, verdict.name) == if verdict.name == list { "a1" } else { "" }
  }

  expect (report.int_at("missing_signatures.size") > 0) == (list == "uncovered")
  expect report.json_at("{list}.0") == @decision().body
  report.json_at("{list}.0.authors.0")
}

// ## Doubts

test "an address is matched in any case, but its dots and its tag count" {
  with_server(() => {
    cast = add_cleared_cast()
    _ = id_of(assign(cast.cora, cast.startup.person, "mei.lin@foundry.cn"))
    for (email, verdict, status) in [
      ("Mei.LIN@foundry.cn", "cleared", "covered"),
      ("meilin@foundry.cn", "ambiguous", "unknown_address"),
      ("mei.lin+linux@foundry.cn", "ambiguous", "unknown_address"),
    ] {
      id = id_of(contribute(cast.cora, cast.project, "by {email}", "2023-06-01", [email]))
      decision = cast.cora.get("/contributions/{id}")
      expect decision.text_at("verdict") == verdict
        and decision.text_at("authors.0.status") == status
    }
  })
}

test "a second holder of the address puts the work in doubt, even if both are approved" {
  with_server(() => {
    cast = add_cleared_cast()
    colleague = add_named(cast.cora, "/people", "Wei")
    _ = id_of(employ(cast.cora, colleague, cast.startup.id))
    _ = id_of(approve(cast.startup.signer, cast.startup.agreement, colleague))
    _ = id_of(assign(cast.cora, colleague, "MEI@startup.cn", span("2023-06-01", "2023-06-02")))

    expect cast.author_in("ambiguous")
      == with_ids(
        `{"email":"mei@startup.cn","status":"shared_address","person_ids":[#,#],"standings":[]}`,
        [cast.startup.person, colleague],
      )
  })
}

test "a second employer puts the work in doubt until they cover it too" {
  with_server(() => {
    cast = add_cleared_cast()
    agency = add_firm(cast.cora, cast.project, "agency")
    one_day = span("2023-06-01", "2023-06-02")
    _ = id_of(employ(cast.cora, cast.startup.person, agency.id, one_day, "contractor"))

    in_doubt = `{"email":"mei@startup.cn","status":"several_employers","person_ids":[#],`
      + `"standings":[{"status":"covered","employer":{"company":#},"agreement_id":#},`
      + `{"status":"uncovered","employer":{"company":#},"missing_party":{"company":#},`
      + `"reason":"not_approved"}]}`
    Firm { id, agreement, person: mei, .. } = cast.startup
    expect cast.author_in("ambiguous")
      == with_ids(in_doubt, [mei, id, agreement, agency.id, agency.id])

    _ = id_of(approve(agency.signer, agency.agreement, cast.startup.person))
    expect cast.author_in("cleared")
      .contains(with_ids(`"employer":{"company":#},"agreement_id":#`, [
        agency.id,
        agency.agreement,
      ]))
  })
}

test "a day's gap in employment puts the work in doubt, even if the author has signed too" {
  with_server(() => {
    cast = add_cleared_cast()
    _ = id_of(sign(cast.cora, cast.project, "person", cast.startup.person))
    expect end(cast.cora, "/employments/{cast.startup.employment}", "2023-06-01").status() == 204
    _ = id_of(employ(cast.cora, cast.startup.person, cast.startup.id, span("2023-06-02")))

    expect cast.author_in("ambiguous").contains(`"status":"unknown_employer"`)
  })
}

// ## Across an acquisition

test "an acquired company's agreement covers later work only if it says that it survives" {
  survives = each(false, true)
  with_server(() => {
    cast = add_cleared_cast(survives)
    foundry = cast.sell_startup("2023-06-01")

    if survives {
      cover = `"employer":{"company":#},"agreement_id":#`
      expect cast.author_in("cleared")
        .contains(with_ids(cover, [foundry.id, cast.startup.agreement]))
    } else {
      gap = `"employer":{"company":#},"missing_party":{"company":#},"reason":"no_agreement"`
      expect cast.author_in("uncovered").contains(with_ids(gap, [foundry.id, foundry.id]))
    }
  })
}

test "an acquirer has to sign for earlier work, and say that it reaches back" {
  with_server(() => {
    cora = add_account("cora", "coordinator")
    project = add_named(cora, "/projects", "Kernel")
    (startup, foundry) = (add_firm(cora, project, "startup"), add_firm(cora, project, "foundry"))
    _ = id_of(sell(cora, startup.id, to: foundry.id, day: "2022-01-01"))
    _ = id_of(approve(foundry.signer, foundry.agreement, startup.person))
    _ = id_of(contribute(cora, project, "before", "2021-12-31", ["staff@startup.cn"]))
    _ = id_of(contribute(cora, project, "after", "2022-01-01", ["staff@startup.cn"]))

    path = "/projects/{project}/report"
    report = cora.get(path)
    expect listed(report, "cleared") == "after" and listed(report, "uncovered") == "before"
    expect report.text_at("missing_signatures.0.name") == "foundry"

    clause: List<Str> = ["covers_before_acquisition"]
    wider = id_of(sign(cora, project, "company", foundry.id, clauses: clause, during: span()))
    _ = id_of(approve(foundry.signer, wider, startup.person))
    expect listed(cora.get(path), "cleared") == "before after"
  })
}

test "an acquirer can sign afterward for just the work from before the acquisition" {
  with_server(() => {
    cora = add_account("cora", "coordinator")
    project = add_named(cora, "/projects", "Kernel")
    (startup, foundry) = (add_firm(cora, project, "startup"), add_firm(cora, project, "foundry"))
    _ = id_of(sell(cora, startup.id, to: foundry.id, day: "2022-01-01"))
    _ = id_of(contribute(cora, project, "before", "2021-12-31", ["staff@startup.cn"]))
    _ = id_of(contribute(cora, project, "after", "2022-01-01", ["staff@startup.cn"]))

    clause: List<Str> = ["covers_before_acquisition"]
    earlier = span("2020-01-01", "2022-01-01")
    agreement = id_of(sign(cora, project, "company", foundry.id, "2023-01-01", clause, earlier))
    _ = id_of(approve(foundry.signer, agreement, startup.person))

    report = cora.get("/projects/{project}/report")
    expect listed(report, "cleared") == "before" and listed(report, "uncovered") == "after"
  })
}
