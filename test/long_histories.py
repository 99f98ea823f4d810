#!/usr/bin/env python3
"""A record is quick to add and to end, however many others it has to agree with."""
from harness import QUICKLY, call, open_account, send, sql
from large_project import COAUTHOR, running_project

# The coauthor gets 5,000 more of each kind of record, and their company 5,000 units. The rules for
# approvals are off meanwhile, so that a slow one can't hold up the set-up.
LONG_HISTORIES = f"""
create temporary view days as select date '1990-01-01' + n as day from generate_series(1, 5000) n;
insert into address (person_id, email, starts_on, ends_before)
  select {COAUTHOR}, 'old@example.cn', day, day + 1 from days;
insert into employment (person_id, kind, company_id, starts_on, ends_before)
  select {COAUTHOR}, 'employee', 1, day, day + 1 from days;
insert into agreement
    (project_id, company_id, signed_on, starts_on, covers_before_acquisition, survives_acquisition)
  select 1, 1, day, day, false, false from days;
insert into company (name) select 'Unit ' || day from days;
insert into acquisition (company_id, acquirer_id, acquired_on)
  select id, 1, '2000-01-01' from company where name like 'Unit %';
alter table approval disable trigger user;
insert into approval (agreement_id, person_id, starts_on, ends_before, approved_by)
  select 1, {COAUTHOR}, day, day + 1, account.id from days, account where name = 'Signer 1';
alter table approval enable trigger user;
"""


def check_dated_records(coordinator, signer):
    period = {"starts_on": "1980-01-01", "ends_before": "1982-01-01"}
    for token, parent, kind, fields in [
        (coordinator, f"/people/{COAUTHOR}", "addresses", {"email": "old@example.cn"}),
        (coordinator, f"/people/{COAUTHOR}", "employments", {"kind": "employee", "company_id": 1}),
        (coordinator, "/projects/1", "agreements", {"party": {"company": 1}, "signed_on": "1980-01-01"}),
        (signer, "/agreements/1", "approvals", {"person_id": COAUTHOR}),
    ]:
        added = call(token, f"{parent}/{kind}", {**fields, "period": period}, within=QUICKLY)
        call(token, f"/{kind}/{added['id']}/end", {"ends_before": "1981-01-01"}, "PUT", within=QUICKLY)


def sell(coordinator, company, acquirer, year):
    """Records the acquisition, corrects its date, and returns its path."""
    sale = {"company_id": company, "acquirer_id": acquirer, "acquired_on": f"{year}-01-01"}
    path = f"/acquisitions/{call(coordinator, '/acquisitions', sale, within=QUICKLY)['id']}"
    call(coordinator, path + "/date", {"acquired_on": f"{year}-01-02"}, "PUT", within=QUICKLY)
    return path


def check_large_group(coordinator, signer):
    """Company 1 buys one more unit, and company 3 then buys it with all of them."""
    sell(coordinator, company=2, acquirer=1, year=2023)
    sale = sell(coordinator, company=1, acquirer=3, year=2024)
    owner = open_account(name="olga", role="signer", company_id=3)
    approval = {"person_id": COAUTHOR, "period": {"starts_on": "1970-01-01", "ends_before": "1971-01-01"}}
    added = call(owner, "/agreements/1/approvals", approval, within=QUICKLY)
    status, refusal = send(coordinator, sale, method="DELETE", within=QUICKLY)
    assert status == 409 and f"approval {added['id']} under" in refusal["error"], refusal

    call(owner, f"/approvals/{added['id']}/end", {"ends_before": "1970-01-01"}, "PUT", within=QUICKLY)
    assert send(signer, "/agreements/1/approvals", approval, within=QUICKLY).status == 403
    call(coordinator, sale, method="DELETE", within=QUICKLY)
    call(signer, "/agreements/1/approvals", approval, within=QUICKLY)


with running_project() as (_, _, coordinator, signer):
    sql(LONG_HISTORIES)
    check_dated_records(coordinator, signer)
    check_large_group(coordinator, signer)
