#!/usr/bin/env python3
"""Sends requests that overlap, in a large project. Each check has its own releases, and puts back the
references that it changes, so they can run in any order."""
import signal
import subprocess
import time
from concurrent.futures import ThreadPoolExecutor

from harness import PSQL, add_draft, call, send, sql
from large_project import cleared_references, reference_path, running_project


def send_after(delay, *request, **options):
    time.sleep(delay)
    return send(*request, **options)


def ask_to_lock_contributions(mode="access exclusive"):
    locker = subprocess.Popen(PSQL, stdin=subprocess.PIPE, stdout=subprocess.PIPE, text=True)
    print(f"begin; lock table contribution in {mode} mode; select 'locked';", file=locker.stdin, flush=True)
    return locker


def wait_for_waiters(count, request):
    waiters = """
        select count(*) from pg_locks join pg_database on pg_database.oid = database
        where datname = current_database() and relation = 'contribution'::regclass and not granted"""
    while int(sql(waiters)) < count:
        assert not request.done(), request.result()


def unlock_and_pause(locker, server):
    server.send_signal(signal.SIGSTOP)
    try:
        locker.communicate("commit;")
        time.sleep(5)
    finally:
        server.send_signal(signal.SIGCONT)


def check_slow_report(server, token):
    """The server takes seconds to read a million rows. This pauses it as long, on any machine."""
    path = "/projects/1/report?written_before=2020-01-02"
    expected = call(token, path)
    locker = ask_to_lock_contributions()
    assert locker.stdout.readline() == "locked\n"

    report = ThreadPoolExecutor().submit(call, token, path)
    wait_for_waiters(1, report)
    unlock_and_pause(locker, server)
    assert report.result() == expected


def check_slow_second_decision(server, manager):
    """A draft that changes during its sign-off is decided again, which may take seconds too."""
    references = cleared_references(2)
    release = add_draft(manager, "slow", references[:1])
    first = ask_to_lock_contributions()
    assert first.stdout.readline() == "locked\n"
    sign_off = ThreadPoolExecutor().submit(call, manager, release + "/sign-off", {})
    wait_for_waiters(1, sign_off)
    call(manager, release + "/references", {"add": references[1:]})

    # This lock is granted between the two decisions.
    second = ask_to_lock_contributions()
    wait_for_waiters(2, sign_off)
    first.communicate("commit;")
    assert second.stdout.readline() == "locked\n"
    wait_for_waiters(1, sign_off)
    unlock_and_pause(second, server)
    sign_off.result()
    assert len(call(manager, release + "/sign-off")["cleared"]) == 2


def check_sign_off_races(manager):
    """Two sign-offs race with an added reference, and with a deletion in every other round."""
    first, second = cleared_references(2)
    pool = ThreadPoolExecutor(4)

    for turn in range(40):
        release, delay = add_draft(manager, f"race {turn}", [first]), turn / 1000
        sign_offs = [pool.submit(send, manager, release + "/sign-off", {}) for _ in range(2)]
        addition = pool.submit(send_after, delay, manager, release + "/references", {"add": [second]})
        deleted = send_after(delay, manager, release, method="DELETE").status if turn % 2 else 409
        statuses, added = sorted(one.result().status for one in sign_offs), addition.result().status
        if deleted == 204:
            assert statuses == [404, 404] and added in (204, 404), (statuses, added)
            continue

        assert (deleted, statuses) == (409, [204, 409]), (deleted, statuses)
        kept = {entry["reference"] for entry in call(manager, release + "/sign-off")["cleared"]}
        assert kept == {204: {first, second}, 409: {first}}[added]


def check_reference_races(manager, coordinator):
    """A change of reference races with a sign-off, reports, and two others who want that reference."""
    first, second = cleared_references(2)
    paths, pool = [reference_path(first), reference_path(second)], ThreadPoolExecutor(4)
    draft = add_draft(manager, "never signed off", [first, second])

    for turn in range(40):
        release, new, delay = add_draft(manager, f"rebase {turn}", [first, second]), f"new {turn}", turn / 2000
        work = {"reference": new, "written_on": "2024-01-01", "authors": ["new@example.cn"]}
        sign_off = pool.submit(call, manager, release + "/sign-off", {})
        rivals = [pool.submit(send_after, delay, coordinator, path, {"reference": new}, "PUT") for path in paths]
        rivals.append(pool.submit(send_after, delay, coordinator, "/projects/1/contributions", work))
        while not all(rival.done() for rival in rivals):
            report = call(manager, draft + "/report")
            assert len(report["cleared"]) == 2 and report["unrecorded"] == [], report

        replies = [rival.result() for rival in rivals]
        [winner] = [at for at, reply in enumerate(replies) if reply.status < 300]
        for status, refusal in replies[:winner] + replies[winner + 1 :]:
            assert (status, refusal.get("code")) == (409, "reference_taken"), refusal

        sign_off.result()
        kept = {entry["reference"] for entry in call(manager, release + "/sign-off")["cleared"]}
        assert kept in [{first, second}, [{new, second}, {first, new}, {first, second}][winner]]
        report = call(manager, release + "/report")
        assert kept == {entry["reference"] for entry in report["cleared"]} | set(report["unrecorded"])
        for path, reference in zip(paths, [first, second]):
            call(coordinator, path, {"reference": reference}, "PUT")


def check_reference_added_during_change(manager, coordinator):
    """The draft has the reference first, though the change has begun, and can't see it there."""
    [old] = cleared_references(1)
    path, draft = reference_path(old), add_draft(manager, "overtaking")
    locker = ask_to_lock_contributions("share")
    assert locker.stdout.readline() == "locked\n"
    change = ThreadPoolExecutor().submit(call, coordinator, path, {"reference": "unchecked"}, "PUT")
    wait_for_waiters(1, change)
    call(manager, draft + "/references", {"add": ["unchecked"]})
    assert call(manager, draft + "/report")["unrecorded"] == ["unchecked"]
    locker.communicate("commit;")
    change.result()

    call(coordinator, path, {"reference": old}, "PUT")
    assert call(manager, draft + "/report")["unrecorded"] == ["unchecked"]
    call(manager, draft, method="DELETE")


with running_project() as (server, manager, coordinator, _):
    check_slow_report(server, coordinator)
    check_slow_second_decision(server, manager)
    check_sign_off_races(manager)
    check_reference_races(manager, coordinator)
    check_reference_added_during_change(manager, coordinator)
