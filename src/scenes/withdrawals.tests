// What ending an approval uncovers (rule 5), and the bar that an owner's withdrawal sets (rule 9).
import sql
import tasks
import ../main { with_server }
import ../decisions/samples { span }
import ./cast { Firm, add_cast, add_firm, with_old_cast }
import ./requests { add_account, add_named, approve, assign, contribute, end, extend, id_of, sign }
import ./stored { is_accepted }

with main

test "a decision follows the records as they're filled in, and as approval is withdrawn" {
  with_server(() => {
    cora = add_account("cora", "coordinator")
    project = add_named(cora, "/projects", "Kernel")
    firm = add_firm(cora, project, "foundry")
    path = "/contributions/{id_of(contribute(cora, project, "c1", "2022-06-01", ["Mei@home.cn"]))}"
    expect cora.get(path).text_at("verdict") == "ambiguous"
    expect cora.get(path).text_at("authors.0.status") == "unknown_address"

    _ = id_of(assign(cora, firm.person, "mei@home.cn"))
    expect cora.get(path).text_at("verdict") == "uncovered"
    expect cora.get(path).text_at("authors.0.standings.0.reason") == "not_approved"

    entry = "/approvals/{id_of(approve(firm.signer, firm.agreement, firm.person))}"
    cleared = cora.get(path)
    expect cleared.text_at("verdict") == "cleared"
    expect cleared.int_at("authors.0.standings.0.employer.company") == firm.id
    expect cleared.int_at("authors.0.standings.0.agreement_id") == firm.agreement

    agreement = "/agreements/{firm.agreement}"
    expect end(cora, agreement, "2022-06-01").status() == 204
    expect cora.get(path).text_at("verdict") == "uncovered"
    expect extend(cora, agreement, "2022-06-02").status() == 204
    expect cora.get(path).text_at("verdict") == "cleared"

    expect end(firm.signer, entry, "2022-06-02").status() == 204
    expect cora.get(path).text_at("verdict") == "cleared"
    expect end(firm.signer, entry, "2022-06-01").status() == 204
    expect cora.get(path).text_at("verdict") == "uncovered"
  })
}

test "a withdrawal ends just one entry, and the person's other approvals still clear their work" {
  with_server(() => {
    cast = add_cast()
    (startup, foundry) = (cast.startup, cast.sell_startup())
    until_2023 = span("2020-01-01", "2023-01-01")
    first = id_of(approve(startup.signer, startup.agreement, startup.person, until_2023))
    second = id_of(cast.approve_mei(startup.signer, "2023-01-01"))

    expect end(foundry.signer, "/approvals/{first}", "2022-06-01").status() == 204
    expect cast.verdict() == "cleared"
    expect end(foundry.signer, "/approvals/{second}", "2023-01-01").status() == 204
    expect cast.verdict() == "uncovered"
  })
}

// ## The owner's bar

test "an acquired company can't undo its owner's withdrawal, even by moving the end" {
  with_server(() => {
    cast = add_cast()
    startup = cast.startup.signer
    entry = "/approvals/{id_of(cast.approve_mei(startup))}"
    foundry = cast.sell_startup().signer
    expect end(foundry, entry, "2023-01-01").status() == 204

    expect cast.approve_mei(startup, "2023-01-01").status() == 403
    expect cast.verdict() == "uncovered"
    expect end(startup, entry, "2022-12-01").status() == 204
    expect cast.approve_mei(startup, "2022-12-01").status() == 403

    expect cast.approve_mei(foundry, "2023-01-01").status() == 201
    expect cast.verdict() == "cleared"
  })
}

test "an owner's bar holds under just that agreement" {
  with_server(() => {
    cast = add_cast()
    (startup, foundry) = (cast.startup, cast.sell_startup())
    entry = id_of(cast.approve_mei(startup.signer))
    expect end(foundry.signer, "/approvals/{entry}", "2022-06-01").status() == 204

    refusal = cast.approve_mei(startup.signer, "2022-06-01")
    expect refusal.status() == 403 and refusal.text_at("code") == "withdrawn_by_owner"
    expect cast.verdict() == "uncovered"

    clause: List<Str> = ["survives_acquisition"]
    second = id_of(sign(cast.cora, cast.project, "company", startup.id, clauses: clause))
    expect approve(startup.signer, second, startup.person, span("2022-06-01")).status() == 201
    expect cast.verdict() == "cleared"
    expect cast.decision().int_at("authors.0.standings.0.agreement_id") == second
  })
}

test "an acquired company may approve again someone whom it withdrew itself" {
  with_server(() => {
    cast = add_cast()
    foundry = cast.sell_startup()
    entry = "/approvals/{id_of(cast.approve_mei(foundry.signer))}"
    expect end(cast.startup.signer, entry, "2023-01-01").status() == 204
    expect cast.approve_mei(cast.startup.signer, "2023-01-01").status() == 201
    expect cast.verdict() == "cleared"
  })
}

test "an approval that races with an owner's withdrawal doesn't undo it" {
  set_time_limit(5m)
  with_server(() => {
    cast = add_cast()
    entry = "/approvals/{id_of(cast.approve_mei(cast.startup.signer))}"
    foundry = cast.sell_startup()

    _ = simulate(only: [], () => {
      statuses = tasks.map_index(2, i => {
        if i == 0 { return end(foundry.signer, entry, "2023-01-01").status() }

        cast.approve_mei(cast.startup.signer, "2023-01-01").status()
      })

      // Before the withdrawal, she's already approved for those days.
      expect statuses == [204, 403] or statuses == [204, 409]
    })

    expect cast.verdict() == "uncovered"
  })
}

test "an owner's withdrawal from before the upgrade bars the company too" {
  withdrawn: List<Sql> = [
    """
      insert into approval (agreement_id, person_id, starts_on, ends_before, approved_by, ended_by)
      select agreement.id, person.id, '2020-01-01', '2023-01-01', approver.id, ender.id
      from agreement, person, account approver, account ender
      where (approver.name, ender.name) = ('startup', 'foundry')
      """,
  ]

  with_old_cast(withdrawn, (cast, _) => {
    expect end(cast.startup.signer, cast.approval(), "2022-12-01").status() == 204
    expect cast.approve_mei(cast.startup.signer, "2023-01-01").text_at("code")
      == "withdrawn_by_owner"
    expect cast.verdict() == "uncovered"
  })
}

test "the database remembers who ended an approval, and takes no new one from a company below" {
  (ender, is_imported) = (each(0..3), each(false, true))
  with_server(() => {
    cast = add_cast()
    Firm { signer_id: own, agreement, person: mei, .. } = cast.startup
    foundry = cast.sell_startup()

    // Each of these signs for a higher company than the one before.
    signers = [own, foundry.signer_id, cast.sell_foundry(foundry).signer_id]
    if is_imported {
      expect is_accepted("""
        insert into approval (agreement_id, person_id, starts_on, ends_before, approved_by, ended_by)
        values ({agreement}, {mei}, '2020-01-01', '2023-01-01', {own}, {signers[ender]})
        """)
    } else {
      _ = id_of(cast.approve_mei(cast.startup.signer))
      expect is_accepted(
        "update approval set ends_before = '2023-01-01', ended_by = {signers[ender]}"
      )
    }

    expect is_accepted("update approval set ends_before = '2022-01-01', ended_by = {own}")
    expect not is_accepted("delete from withdrawal")
    expect not is_accepted("update withdrawal set person_id = person_id")
    for rank, approver in signers {
      expect (rank >= ender) == is_accepted("""
        insert into approval (agreement_id, person_id, starts_on, ends_before, approved_by)
        values ({agreement}, {mei}, '2023-01-01', '2023-01-01', {approver})
        """)
    }
  })
}
