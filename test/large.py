#!/usr/bin/env python3
"""Tries the built program on a large project and release, the largest contribution and long histories."""
import hashlib
import os
import signal
import subprocess
import threading
import time
from concurrent.futures import ThreadPoolExecutor

from harness import PSQL, QUICKLY, add_draft, call, open_account, running_server, send, sql
from records import add_authors

CONTRIBUTIONS = int(os.environ.get("CONTRIBUTIONS", 200_000))
REFERENCES = int(os.environ.get("REFERENCES", 50_000))
DRAFTS = int(os.environ.get("DRAFTS", 3))
PEOPLE, COMPANIES = 20_000, 200

WORK = f"""
insert into contribution (project_id, reference, written_on, authors)
  select 1, md5(n::text), date '2020-01-01' + n % 1500, array[
    'engineer' || n % {PEOPLE} + 1 || '@example.cn',
    case when n % 7 = 0 then 'stranger@example.cn' else 'engineer200@example.cn' end]
  from generate_series(1, {CONTRIBUTIONS}) n;
"""

# Person 200 works for company 1, which has agreement 1. They get 5,000 more of each kind of record.
# The rules for approvals are off meanwhile, so that a slow one can't hold up the set-up.
LONG_HISTORIES = """
create temporary view days as select date '1990-01-01' + n as day from generate_series(1, 5000) n;
insert into address (person_id, email, starts_on, ends_before)
  select 200, 'old@example.cn', day, day + 1 from days;
insert into employment (person_id, kind, company_id, starts_on, ends_before)
  select 200, 'employee', 1, day, day + 1 from days;
insert into agreement
    (project_id, company_id, signed_on, starts_on, covers_before_acquisition, survives_acquisition)
  select 1, 1, day, day, false, false from days;
insert into company (name) select 'Unit ' || day from days;
insert into acquisition (company_id, acquirer_id, acquired_on)
  select id, 1, '2000-01-01' from company where name like 'Unit %';
alter table approval disable trigger user;
insert into approval (agreement_id, person_id, starts_on, ends_before, approved_by)
  select 1, 200, day, day + 1, account.id from days, account where name = 'Signer 1';
alter table approval enable trigger user;
"""


def check_report(token):
    started = time.time()
    report = call(token, "/projects/1/report")
    print(f"a report of {CONTRIBUTIONS} contributions took {time.time() - started:.1f} s")

    lists, groups = {"cleared": [], "uncovered": [], "ambiguous": []}, {}
    for n in range(1, CONTRIBUTIONS + 1):
        company = (n % PEOPLE + 1) % COMPANIES + 1
        if company > 100:
            lists["uncovered"].append(n)
            groups.setdefault(company - 100, []).append(n)
        else:
            lists["ambiguous" if n % 7 == 0 else "cleared"].append(n)

    for name, ids in lists.items():
        assert sorted(entry["id"] for entry in report[name]) == ids, name
    assert groups == {
        group["party"]["company"]: sorted(group["contribution_ids"])
        for group in report["missing_signatures"]
    }


def ask_to_lock_contributions(mode="access exclusive"):
    locker = subprocess.Popen(PSQL, stdin=subprocess.PIPE, stdout=subprocess.PIPE, text=True)
    print(f"begin; lock table contribution in {mode} mode; select 'locked';", file=locker.stdin, flush=True)
    return locker


def wait_for_waiters(count, request):
    waiters = "select count(*) from pg_locks where relation = 'contribution'::regclass and not granted"
    while int(sql(waiters)) < count:
        assert not request.done(), request.result()


def unlock_and_pause(locker):
    server.send_signal(signal.SIGSTOP)
    try:
        locker.communicate("commit;")
        time.sleep(5)
    finally:
        server.send_signal(signal.SIGCONT)


def check_slow_report(token):
    """The server takes seconds to read a million rows. This pauses it as long, on any machine."""
    path = "/projects/1/report?written_before=2020-01-02"
    expected = call(token, path)
    locker = ask_to_lock_contributions()
    assert locker.stdout.readline() == "locked\n"

    report = ThreadPoolExecutor().submit(call, token, path)
    wait_for_waiters(1, report)
    unlock_and_pause(locker)
    assert report.result() == expected


def check_largest_contribution(token):
    authors = [f"{n}@x" for n in range(7000)]  # This nearly fills a request's 64 KiB.
    body = {"reference": "wide", "written_on": "2024-01-01", "authors": authors}
    added = call(token, "/projects/1/contributions", body)
    decision = call(token, f"/contributions/{added['id']}")
    assert decision["verdict"] == "ambiguous"
    assert [author["email"] for author in decision["authors"]] == authors


def check_long_histories(coordinator, signer):
    """A record is quick to add and to end, however many others it has to agree with."""
    sql(LONG_HISTORIES)
    period = {"starts_on": "1980-01-01", "ends_before": "1982-01-01"}
    for token, parent, kind, fields in [
        (coordinator, "/people/200", "addresses", {"email": "old@example.cn"}),
        (coordinator, "/people/200", "employments", {"kind": "employee", "company_id": 1}),
        (coordinator, "/projects/1", "agreements", {"party": {"company": 1}, "signed_on": "1980-01-01"}),
        (signer, "/agreements/1", "approvals", {"person_id": 200}),
    ]:
        added = call(token, f"{parent}/{kind}", {**fields, "period": period}, within=QUICKLY)
        call(token, f"/{kind}/{added['id']}/end", {"ends_before": "1981-01-01"}, "PUT", within=QUICKLY)

    for company, acquirer, day in [(2, 1, "2023-01-01"), (1, 3, "2024-01-01")]:
        sale = {"company_id": company, "acquirer_id": acquirer, "acquired_on": day}
        added = call(coordinator, "/acquisitions", sale, within=QUICKLY)
        call(coordinator, f"/acquisitions/{added['id']}/date", {"acquired_on": day[:-1] + "2"}, "PUT", within=QUICKLY)


def check_large_group(coordinator, signer, owner):
    """By now company 3, which `owner` signs for, has bought company 1 with its 5,000 units."""
    sale = "/acquisitions/" + sql("select id from acquisition where company_id = 1")
    approval = {"person_id": 200, "period": {"starts_on": "1970-01-01", "ends_before": "1971-01-01"}}
    added = call(owner, "/agreements/1/approvals", approval, within=QUICKLY)
    status, refusal = send(coordinator, sale, method="DELETE", within=QUICKLY)
    assert status == 409 and f"approval {added['id']} under" in refusal["error"], refusal

    call(owner, f"/approvals/{added['id']}/end", {"ends_before": "1970-01-01"}, "PUT", within=QUICKLY)
    assert send(signer, "/agreements/1/approvals", approval, within=QUICKLY).status == 403
    call(coordinator, sale, method="DELETE", within=QUICKLY)
    call(signer, "/agreements/1/approvals", approval, within=QUICKLY)


def cleared_references(count):
    numbers = (n for n in range(1, CONTRIBUTIONS + 1) if (n % PEOPLE + 1) % COMPANIES < 100 and n % 7)
    return [hashlib.md5(str(next(numbers)).encode()).hexdigest() for _ in range(count)]


def check_small_release(manager):
    references = cleared_references(10)
    release = add_draft(manager, "small", references)
    report = call(manager, release + "/report", within=1)
    assert sorted(entry["reference"] for entry in report["cleared"]) == sorted(references)
    call(manager, release + "/sign-off", {}, within=1)


def check_large_release(manager, coordinator, signer):
    references = cleared_references(REFERENCES)
    release = add_draft(manager, "large", references)
    report = call(manager, release + "/report", within=30)
    assert sorted(entry["reference"] for entry in report["cleared"]) == sorted(references)

    # Work outside the release goes on all the while, and mustn't hold it up.
    other, is_done = add_draft(manager, "other", references), threading.Event()

    def keep_writing(writer):
        for n in range(100_000):
            if is_done.is_set():
                return
            reference = f"{writer}.{n}"
            work = {"reference": reference, "written_on": "2024-01-01", "authors": ["new@example.cn"]}
            call(coordinator, "/projects/1/contributions", work)
            call(manager, other + "/references", {"add": [reference]})

    writers = [ThreadPoolExecutor().submit(keep_writing, writer) for writer in range(2)]
    try:
        call(manager, release + "/sign-off", {}, within=30)
    finally:
        is_done.set()
    for writer in writers:
        writer.result()

    call(manager, other, method="DELETE", within=30)
    assert call(manager, "/projects/1/affected-releases", within=30) == {"items": []}

    # Person 200 is a coauthor of all the cleared work.
    approval = sql("select id from approval where person_id = 200")
    call(signer, f"/approvals/{approval}/end", {"ends_before": "2022-01-01"}, "PUT")
    affected = call(manager, "/projects/1/affected-releases", within=30)["items"][-1]
    assert affected["uncovered"] == sorted(
        entry["reference"] for entry in report["cleared"] if entry["written_on"] >= "2022-01-01"
    )
    assert call(manager, release + "/sign-off", within=30)["cleared"] == report["cleared"]
    call(signer, "/agreements/1/approvals", {"person_id": 200, "period": {"starts_on": "2022-01-01"}})


def check_slow_second_decision(manager):
    """A draft that changes during its sign-off is decided again, which may take seconds too."""
    references = cleared_references(2)
    release = add_draft(manager, "slow", references[:1])
    first = ask_to_lock_contributions()
    assert first.stdout.readline() == "locked\n"
    sign_off = ThreadPoolExecutor().submit(call, manager, release + "/sign-off", {})
    wait_for_waiters(1, sign_off)
    call(manager, release + "/references", {"add": references[1:]})

    # This lock is granted between the two decisions.
    second = ask_to_lock_contributions()
    wait_for_waiters(2, sign_off)
    first.communicate("commit;")
    assert second.stdout.readline() == "locked\n"
    wait_for_waiters(1, sign_off)
    unlock_and_pause(second)
    sign_off.result()
    assert len(call(manager, release + "/sign-off")["cleared"]) == 2


def load_after_first_reports(manager):
    """Postgres may keep the plans that it made while the table was nearly empty."""
    sql("alter table contribution set (autovacuum_enabled = false)")

    # The first 100 companies approve all of their people. The others have signed nothing, and in 2022
    # company 100 + k was acquired by company k.
    add_authors(COMPANIES, PEOPLE, signatories=100)
    sql("""
        insert into acquisition (company_id, acquirer_id, acquired_on)
          select 100 + k, k, '2022-01-01' from generate_series(1, 100) k""")
    sql("""
        insert into contribution (id, project_id, reference, written_on, authors)
          values (0, 1, 'first', '2020-01-01', array['stranger@example.cn']);
        analyze address, employment, agreement, approval, contribution""")
    release = add_draft(manager, "first", ["first"])
    for _ in range(200):
        call(manager, release + "/report")

    sql("delete from contribution;" + WORK)
    references = cleared_references(REFERENCES)
    report = call(manager, add_draft(manager, "imported", references) + "/report", within=30)
    assert len(report["cleared"]) == len(references)
    sql("alter table contribution reset (autovacuum_enabled); analyze contribution")


def send_after(delay, *request, **options):
    time.sleep(delay)
    return send(*request, **options)


def check_sign_off_races(manager):
    """Two sign-offs race with an added reference, and with a deletion in every other round."""
    first, second = cleared_references(2)
    pool = ThreadPoolExecutor(4)

    for turn in range(40):
        release, delay = add_draft(manager, f"race {turn}", [first]), turn / 1000
        sign_offs = [pool.submit(send, manager, release + "/sign-off", {}) for _ in range(2)]
        addition = pool.submit(send_after, delay, manager, release + "/references", {"add": [second]})
        deleted = send_after(delay, manager, release, method="DELETE").status if turn % 2 else 409
        statuses, added = sorted(one.result().status for one in sign_offs), addition.result().status
        if deleted == 204:
            assert statuses == [404, 404] and added in (204, 404), (statuses, added)
            continue

        assert (deleted, statuses) == (409, [204, 409]), (deleted, statuses)
        kept = {entry["reference"] for entry in call(manager, release + "/sign-off")["cleared"]}
        assert kept == {204: {first, second}, 409: {first}}[added]


def reference_path(reference):
    return "/contributions/" + sql(f"select id from contribution where reference = '{reference}'") + "/reference"


def check_reference_races(manager, coordinator):
    """A change of reference races with a sign-off, reports, and two others who want that reference."""
    first, second = cleared_references(2)
    paths, pool = [reference_path(first), reference_path(second)], ThreadPoolExecutor(4)
    draft = add_draft(manager, "never signed off", [first, second])

    for turn in range(40):
        release, new, delay = add_draft(manager, f"rebase {turn}", [first, second]), f"new {turn}", turn / 2000
        work = {"reference": new, "written_on": "2024-01-01", "authors": ["new@example.cn"]}
        sign_off = pool.submit(call, manager, release + "/sign-off", {})
        rivals = [pool.submit(send_after, delay, coordinator, path, {"reference": new}, "PUT") for path in paths]
        rivals.append(pool.submit(send_after, delay, coordinator, "/projects/1/contributions", work))
        while not all(rival.done() for rival in rivals):
            report = call(manager, draft + "/report")
            assert len(report["cleared"]) == 2 and report["unrecorded"] == [], report

        replies = [rival.result() for rival in rivals]
        [winner] = [at for at, reply in enumerate(replies) if reply.status < 300]
        for status, refusal in replies[:winner] + replies[winner + 1 :]:
            assert (status, refusal.get("code")) == (409, "reference_taken"), refusal

        sign_off.result()
        kept = {entry["reference"] for entry in call(manager, release + "/sign-off")["cleared"]}
        assert kept in [{first, second}, [{new, second}, {first, new}, {first, second}][winner]]
        report = call(manager, release + "/report")
        assert kept == {entry["reference"] for entry in report["cleared"]} | set(report["unrecorded"])
        for path, reference in zip(paths, [first, second]):
            call(coordinator, path, {"reference": reference}, "PUT")


def check_reference_added_during_change(manager, coordinator):
    """The draft has the reference first, though the change has begun, and can't see it there."""
    [old] = cleared_references(1)
    path, draft = reference_path(old), add_draft(manager, "overtaking")
    locker = ask_to_lock_contributions("share")
    assert locker.stdout.readline() == "locked\n"
    change = ThreadPoolExecutor().submit(call, coordinator, path, {"reference": "unchecked"}, "PUT")
    wait_for_waiters(1, change)
    call(manager, draft + "/references", {"add": ["unchecked"]})
    assert call(manager, draft + "/report")["unrecorded"] == ["unchecked"]
    locker.communicate("commit;")
    change.result()

    call(coordinator, path, {"reference": old}, "PUT")
    assert call(manager, draft + "/report")["unrecorded"] == ["unchecked"]
    call(manager, draft, method="DELETE")


def check_large_rebase(manager, coordinator):
    """Many commits are rebased at once in large drafts, which mustn't hold up another's sign-off."""
    references = cleared_references(REFERENCES + 8)
    paths, is_done = [reference_path(one) for one in references[:8]], threading.Event()
    drafts = [add_draft(manager, f"rebased {n}", references) for n in range(DRAFTS)]
    untouched = add_draft(manager, "not rebased", references[8:])
    call(coordinator, paths[0], {"reference": "😀" * 200}, "PUT", within=1)

    def keep_rebasing(at):
        for n in range(100_000):
            if is_done.is_set() and n >= 25:
                return call(coordinator, paths[at], {"reference": f"rebased {at}"}, "PUT")
            call(coordinator, paths[at], {"reference": f"rebased {at}.{n}"}, "PUT")

    writers = [ThreadPoolExecutor().submit(keep_rebasing, at) for at in range(8)]
    try:
        call(manager, untouched + "/sign-off", {}, within=30)
    finally:
        is_done.set()
    for writer in writers:
        writer.result()

    report = call(manager, drafts[-1] + "/report")
    expected = references[8:] + [f"rebased {at}" for at in range(8)]
    assert sorted(entry["reference"] for entry in report["cleared"]) == sorted(expected)
    assert report["unrecorded"] == []


with running_server() as server:
    manager = open_account(name="remy", role="release_manager")
    load_after_first_reports(manager)
    coordinator = open_account(name="cora", role="coordinator")
    check_report(coordinator)
    check_slow_report(coordinator)
    check_largest_contribution(coordinator)
    signer = open_account(name="sam", role="signer", company_id=1)
    check_small_release(manager)
    check_sign_off_races(manager)
    check_slow_second_decision(manager)
    check_large_release(manager, coordinator, signer)
    check_reference_races(manager, coordinator)
    check_reference_added_during_change(manager, coordinator)
    check_large_rebase(manager, coordinator)
    check_long_histories(coordinator, signer)
    check_large_group(coordinator, signer, open_account(name="olga", role="signer", company_id=3))
