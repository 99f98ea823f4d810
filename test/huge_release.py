#!/usr/bin/env python3
"""Tries to sign off a cleared release whose evidence is too large to keep."""
import json
import urllib.error

from harness import add_draft, call, open_account, running_server, sql

# A hundred companies have approved engineer1000@foundry.example.cn, and so on up to 2999.
AUTHORS = """
insert into project (name) values ('Linux');
insert into company (name) select 'Foundry ' || n from generate_series(1, 100) n;
insert into account (name, role, company_id) select name, 'signer', id from company;
insert into person (name) select 'engineer' || n from generate_series(1000, 2999) n;
insert into address (person_id, email, starts_on)
  select id, name || '@foundry.example.cn', '2020-01-01' from person;
insert into employment (person_id, kind, company_id, starts_on)
  select id, 'employee', id % 100 + 1, '2020-01-01' from person;
insert into agreement
    (project_id, company_id, signed_on, starts_on, covers_before_acquisition, survives_acquisition)
  select 1, id, '2020-01-01', '2020-01-01', false, false from company;
insert into approval (agreement_id, person_id, starts_on, approved_by)
  select agreement.id, employment.person_id, '2020-01-01', account.id
  from agreement join employment using (company_id) join account using (company_id);
"""


def add_work(count):
    """Adds cleared contributions with two authors each. Returns their references, of 40 characters."""
    return sql(f"""
        insert into contribution (project_id, reference, written_on, authors)
          select 1, lpad(n::text, 40, '0'), '2022-01-01', array[
            'engineer' || 1000 + n % 1000 || '@foundry.example.cn',
            'engineer' || 2000 + n % 1000 || '@foundry.example.cn']
          from generate_series(1, {count}) n
          returning reference;
        analyze contribution""").split()


def refusal_of(*request):
    try:
        call(*request)
    except urllib.error.HTTPError as refusal:
        return refusal.code, json.load(refusal)
    raise AssertionError(f"{request[1]} wasn't refused")


def check_too_large(manager, release):
    status, body = refusal_of(manager, release + "/sign-off", {})
    assert (status, body.get("code")) == (409, "too_large"), (status, body)
    assert "split the release" in body["error"]
    assert call(manager, "/projects/1/releases")["items"][-1]["status"] == "draft"
    assert refusal_of(manager, release + "/sign-off")[0] == 404


def change_in_batches(manager, release, change, references):
    for start in range(0, len(references), 1500):
        call(manager, release + "/references", {change: references[start : start + 1500]})


if __name__ == "__main__":
    with running_server():
        manager = open_account(name="remy", role="release_manager")
        sql(AUTHORS)
        references, release = add_work(600_000), add_draft(manager, "everything", [])
        change_in_batches(manager, release, "add", references)
        check_too_large(manager, release)

        change_in_batches(manager, release, "remove", references[50_000:])
        call(manager, release + "/sign-off", {})
        kept = call(manager, release + "/sign-off")["cleared"]
        assert [decision["reference"] for decision in kept] == references[:50_000]
