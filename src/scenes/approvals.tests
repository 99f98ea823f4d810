// Adding to a list of approved authors, which only its company's signers and its owners' may do
// (rule 7).
import tasks
import ../access { first_admin }
import ../main { with_server }
import ../decisions/samples { span }
import ./cast { add_firm }
import ./requests { add_account, add_named, approve, end, id_of, open_account, sell }
import ./stored { is_accepted }

with main

test "a company's list is kept by its own signers, and then by its acquirer's too" {
  with_server(() => {
    cora = add_account("cora", "coordinator")
    project = add_named(cora, "/projects", "Kernel")
    [small, middle, large] = ["s", "m", "l"].map(name => add_firm(cora, project, name))
      else panic("three names make three companies")

    entry = id_of(approve(small.signer, small.agreement, small.person))
    list = "/agreements/{small.agreement}/approvals"

    expect approve(cora, small.agreement, small.person).status() == 403
    expect end(cora, "/approvals/{entry}", "2022-01-01").status() == 403
    expect approve(large.signer, small.agreement, large.person).status() == 404
    expect approve(large.signer, large.agreement, small.person).text_at("field") == "person_id"
    expect end(large.signer, "/approvals/{entry}", "2022-01-01").status() == 404
    expect large.signer.get(list).status() == 404
    expect large.signer.get("/people?email=staff@s.cn").int_at("items.size") == 0
    for path in ["/people", "/agreements"] {
      expect large.signer.get(path).int_at("items.size") == 1
    }

    _ = id_of(sell(cora, small.id, to: middle.id, day: "2022-01-01"))
    _ = id_of(sell(cora, middle.id, to: large.id, day: "2023-01-01"))
    expect end(large.signer, "/approvals/{entry}", "2022-01-01").status() == 204
    expect approve(large.signer, large.agreement, small.person).status() == 201
    expect approve(small.signer, large.agreement, small.person).status() == 404

    shown = cora.get(list)
    expect shown.int_at("items.size") == 1
    expect shown.int_at("items.0.approved_by") == small.signer_id
    expect shown.int_at("items.0.ended_by") == large.signer_id
  })
}

test "an author is on a list once for any day, even if two signers add them at once" {
  with_server(() => {
    cora = add_account("cora", "coordinator")
    firm = add_firm(cora, add_named(cora, "/projects", "Kernel"), "foundry")
    signers = [firm.signer, add_account("deputy", "signer", firm.id)]
    replies = tasks.map_index(2, i => approve(signers[i], firm.agreement, firm.person))
    expect replies.map(reply => reply.status()).sorted() == [201, 409]

    entry = "/approvals/{cora.get("/agreements/{firm.agreement}/approvals").int_at("items.0.id")}"
    expect end(firm.signer, entry, "2019-12-31").status() == 400
    expect end(firm.signer, entry, "2022-01-01").status() == 204
    expect approve(firm.signer, firm.agreement, firm.person, span("2022-01-01")).status() == 201
    expect end(firm.signer, entry, "2022-01-02").status() == 409
  })
}

test "the database only takes a change to a list from its company's signer, or an owner's" {
  with_server(() => {
    (cora_id, cora) = open_account("cora", "coordinator")
    project = add_named(cora, "/projects", "Kernel")
    [unit, small, middle, large, rival] = ["u", "s", "m", "l", "rival"].map(
      name => add_firm(cora, project, name)
    ) else panic("five names make five companies")

    _ = id_of(sell(cora, unit.id, to: small.id, day: "2021-01-01"))
    _ = id_of(sell(cora, small.id, to: middle.id, day: "2022-01-01"))
    _ = id_of(sell(cora, middle.id, to: large.id, day: "2023-01-01"))
    entry = id_of(approve(small.signer, small.agreement, small.person))

    allowed: List<Int> = [small.signer_id, middle.signer_id, large.signer_id]
    accounts: List<Int> = [first_admin, cora_id, unit.signer_id] + allowed + [rival.signer_id]

    // Each new entry is for a new person, whom no owner has withdrawn.
    for account in accounts {
      may_sign = allowed.has(account)
      person = add_named(cora, "/people", "Wei")
      expect may_sign == is_accepted("""
        insert into approval (agreement_id, person_id, starts_on, ends_before, approved_by)
        values ({small.agreement}, {person}, '2010-01-01', '2010-01-01', {account})
        """)
      expect may_sign == is_accepted(
        "update approval set ends_before = '2024-01-01', ended_by = {account} where id = {entry}"
      )

      // An import may add an entry that has already been ended, and so names two accounts.
      for ender in accounts {
        leaver = add_named(cora, "/people", "Jun")
        expect (may_sign and allowed.has(ender)) == is_accepted("""
          insert into approval (agreement_id, person_id, starts_on, ends_before, approved_by, ended_by)
          values ({small.agreement}, {leaver}, '2020-01-01', '2024-01-01', {account}, {ender})
          """)
      }
    }
  })
}
