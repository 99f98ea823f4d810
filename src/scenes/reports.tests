// A project's report: its three lists (rule 3), and who has to sign (rule 4).
import tasks
import ../main { with_server }
import ./cast { add_firm }
import ./requests {
  add_account, add_named, approve, assign, contribute, employ, end, id_of, listed, sign,
}

with main

test "a report has each of the project's contributions once, and says who has to sign" {
  with_server(() => {
    (cora, remy) = (add_account("cora", "coordinator"), add_account("remy", "release_manager"))
    (kernel, llvm) = (add_named(cora, "/projects", "Kernel"), add_named(cora, "/projects", "LLVM"))
    (foundry, agency) = (add_firm(cora, kernel, "foundry"), add_firm(cora, llvm, "agency"))
    for firm in [foundry, agency] { _ = id_of(approve(firm.signer, firm.agreement, firm.person)) }
    jun = add_named(cora, "/people", "Jun")
    _ = id_of(assign(cora, jun, "jun@home.cn"))
    _ = id_of(employ(cora, jun, none, kind: "independent"))

    _ = id_of(contribute(cora, kernel, "solo", "2022-01-01", ["staff@foundry.cn"]))
    pair = id_of(contribute(cora, kernel, "pair", "2022-01-02", ["jun@home.cn", "staff@agency.cn"]))
    mix = id_of(contribute(cora, kernel, "mix", "2022-01-03", [
      "staff@foundry.cn", "staff@agency.cn",
    ]))
    _ = id_of(contribute(cora, kernel, "doubt", "2022-01-04", ["staff@foundry.cn", "who@x"]))
    _ = id_of(contribute(cora, llvm, "elsewhere", "2022-01-01", ["staff@agency.cn"]))

    path = "/projects/{kernel}/report"
    report = remy.get(path)
    expect listed(report, "cleared") == "solo" and listed(report, "ambiguous") == "doubt"
    expect listed(report, "uncovered") == "pair mix"
    expect report.json_at("missing_signatures")
      == """
        [\{"party":\{"company":{agency.id}},"name":"agency","contribution_ids":[{pair},{mix}]},
        \{"party":\{"person":{jun}},"name":"Jun","contribution_ids":[{pair}]}]
        """.replace("\n", "")

    _ = id_of(sign(cora, kernel, "person", jun))
    part = remy.get("{path}?written_from=2022-01-02&written_before=2022-01-03")
    expect listed(part, "uncovered") == "pair" and part.int_at("missing_signatures.size") == 1
    expect listed(part, "cleared") == "" and listed(part, "ambiguous") == ""

    expect remy.get("{path}?written_from=2022-01-02&written_before=2022-01-02").status() == 400
    expect remy.get("/projects/99/report").status() == 404
    expect foundry.signer.get(path).status() == 403
  })
}

// The author is first employed and not approved, and then approved and not employed. A report that
// mixed the two moments would clear the work.
test "a report shows one moment, while others change the records" {
  with_server(() => {
    cora = add_account("cora", "coordinator")
    project = add_named(cora, "/projects", "Kernel")
    firm = add_firm(cora, project, "foundry")
    _ = id_of(contribute(cora, project, "c1", "2022-06-01", ["staff@foundry.cn"]))

    _ = simulate(only: [], () => tasks.map_index(3, i => {
      if i == 0 {
        expect end(cora, "/employments/{firm.employment}", "2022-01-01").status() == 204
        _ = id_of(approve(firm.signer, firm.agreement, firm.person))
      } else {
        report = cora.get("/projects/{project}/report")
        expect listed(report, "cleared") == ""
        expect listed(report, "uncovered") + listed(report, "ambiguous") == "c1"
      }
    }))
  })
}
