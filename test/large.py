#!/usr/bin/env python3
"""Tries the built program on a large project, the largest contribution and long histories."""
import json
import os
import signal
import subprocess
import time
import urllib.error
import urllib.request
from concurrent.futures import ThreadPoolExecutor

CONTRIBUTIONS = int(os.environ.get("CONTRIBUTIONS", 200_000))
PEOPLE, COMPANIES = 20_000, 200
ADMIN = "the-admin-token-for-this-script"
PSQL = ["psql", "-qAt", "-v", "ON_ERROR_STOP=1", os.environ["DATABASE_URL"]]

# Person n works for company n % 200 + 1. The first 100 companies approve all of their people. The
# others have signed nothing, and in 2022 company 100 + k was acquired by company k.
ROWS = f"""
insert into project (name) values ('Kernel');
insert into company (name) select 'Company ' || n from generate_series(1, {COMPANIES}) n;
insert into acquisition (company_id, acquirer_id, acquired_on)
  select 100 + k, k, '2022-01-01' from generate_series(1, 100) k;
insert into person (name) select 'Person ' || n from generate_series(1, {PEOPLE}) n;
insert into address (person_id, email, starts_on)
  select id, 'engineer' || id || '@example.cn', '2015-01-01' from person;
insert into employment (person_id, kind, company_id, starts_on)
  select id, 'employee', id % {COMPANIES} + 1, '2015-01-01' from person;
insert into agreement
    (project_id, company_id, signed_on, starts_on, covers_before_acquisition, survives_acquisition)
  select 1, k, '2015-01-01', '2015-01-01', false, false from generate_series(1, 100) k;
insert into account (name, role, company_id)
  select 'Signer ' || k, 'signer', k from generate_series(1, 100) k;
insert into approval (agreement_id, person_id, starts_on, approved_by)
  select agreement.id, employment.person_id, '2015-01-01', account.id
  from agreement join employment using (company_id) join account using (company_id);
insert into contribution (project_id, reference, written_on, authors)
  select 1, md5(n::text), date '2020-01-01' + n % 1500, array[
    'engineer' || n % {PEOPLE} + 1 || '@example.cn',
    case when n % 7 = 0 then 'stranger@example.cn' else 'engineer200@example.cn' end]
  from generate_series(1, {CONTRIBUTIONS}) n;
analyze address, employment, agreement, approval, contribution;
"""

# Person 200 works for company 1, and its agreement approves them for each of 5,000 single days.
# The rules are off meanwhile, so that a slow one can't hold up the set-up.
LONG_HISTORY = """
alter table approval disable trigger user;
insert into approval (agreement_id, person_id, starts_on, ends_before, approved_by)
  select 1, 200, date '1990-01-01' + n, date '1990-01-02' + n, 2 from generate_series(1, 5000) n;
alter table approval enable trigger user;
"""


def call(token, path, body=None):
    data = None if body is None else json.dumps(body, separators=(",", ":")).encode()
    headers = {"authorization": f"Bearer {token}", "content-type": "application/json"}
    with urllib.request.urlopen(urllib.request.Request(os.environ["URL"] + path, data, headers)) as reply:
        return json.load(reply)


def open_account(**fields):
    account = call(ADMIN, "/accounts", fields)
    return call(ADMIN, f"/accounts/{account['id']}/token", {})["token"]


def sql(statements):
    return subprocess.check_output(PSQL, input=statements, text=True).strip()


def wait_until_up():
    for _ in range(600):
        try:
            return call(ADMIN, "/accounts")
        except urllib.error.URLError:
            time.sleep(0.1)
    raise SystemExit("the server didn't start")


def check_report(token):
    started = time.time()
    report = call(token, "/projects/1/report")
    print(f"a report of {CONTRIBUTIONS} contributions took {time.time() - started:.1f} s")

    lists, groups = {"cleared": [], "uncovered": [], "ambiguous": []}, {}
    for n in range(1, CONTRIBUTIONS + 1):
        company = (n % PEOPLE + 1) % COMPANIES + 1
        if company > 100:
            lists["uncovered"].append(n)
            groups.setdefault(company - 100, []).append(n)
        else:
            lists["ambiguous" if n % 7 == 0 else "cleared"].append(n)

    for name, ids in lists.items():
        assert sorted(entry["id"] for entry in report[name]) == ids, name
    assert groups == {
        group["party"]["company"]: sorted(group["contribution_ids"])
        for group in report["missing_signatures"]
    }


def check_slow_report(token):
    """The server takes seconds to read a million rows. This pauses it as long, on any machine."""
    path = "/projects/1/report?written_before=2020-01-02"
    expected = call(token, path)
    locker = subprocess.Popen(PSQL, stdin=subprocess.PIPE, stdout=subprocess.PIPE, text=True)
    print("begin; lock table contribution; select 'locked';", file=locker.stdin, flush=True)
    assert locker.stdout.readline() == "locked\n"

    report = ThreadPoolExecutor().submit(call, token, path)
    waiters = "select count(*) from pg_locks where relation = 'contribution'::regclass and not granted"
    while sql(waiters) == "0":
        assert not report.done(), report.result()

    server.send_signal(signal.SIGSTOP)
    try:
        locker.communicate("commit;")
        time.sleep(5)
    finally:
        server.send_signal(signal.SIGCONT)
    assert report.result() == expected


def check_largest_contribution(token):
    authors = [f"{n}@x" for n in range(7000)]  # This nearly fills a request's 64 KiB.
    body = {"reference": "wide", "written_on": "2024-01-01", "authors": authors}
    added = call(token, "/projects/1/contributions", body)
    decision = call(token, f"/contributions/{added['id']}")
    assert decision["verdict"] == "ambiguous"
    assert [author["email"] for author in decision["authors"]] == authors


def check_long_history(signer):
    sql(LONG_HISTORY)
    period = {"starts_on": "1980-01-01", "ends_before": "1981-01-01"}
    started = time.time()
    call(signer, "/agreements/1/approvals", {"person_id": 200, "period": period})
    took = time.time() - started
    assert took < 3, f"an approval took {took:.1f} s"


server = subprocess.Popen([os.environ["PROGRAM"]], env={**os.environ, "ADMIN_TOKEN": ADMIN})
try:
    wait_until_up()
    sql(ROWS)
    coordinator = open_account(name="cora", role="coordinator")
    check_report(coordinator)
    check_slow_report(coordinator)
    check_largest_contribution(coordinator)
    check_long_history(open_account(name="sam", role="signer", company_id=1))
finally:
    server.terminate()
    server.wait()
