#!/usr/bin/env python3
"""Tries a large report, release and rebase, and the largest contribution. Each check leaves the
project's report as it found it, so they can run in any order."""
import os
import threading
from concurrent.futures import ThreadPoolExecutor
from contextlib import contextmanager

from harness import add_draft, call, sql
from large_project import (
    COAUTHOR, COMPANIES, CONTRIBUTIONS, PEOPLE, REFERENCES, cleared_references, reference_path, running_project
)

DRAFTS = int(os.environ.get("DRAFTS", 3))


@contextmanager
def meanwhile(write, count):
    """Runs `count` writers, each of which is given its number, and an event that says when to stop."""
    is_done = threading.Event()
    writers = [ThreadPoolExecutor().submit(write, at, is_done) for at in range(count)]
    try:
        yield
    finally:
        is_done.set()
    for writer in writers:
        writer.result()


def check_report(token):
    report = call(token, "/projects/1/report", within=120)
    lists, groups = {"cleared": [], "uncovered": [], "ambiguous": []}, {}
    for n in range(1, CONTRIBUTIONS + 1):
        company = (n % PEOPLE + 1) % COMPANIES + 1
        if company > 100:
            lists["uncovered"].append(n)
            groups.setdefault(company - 100, []).append(n)
        else:
            lists["ambiguous" if n % 7 == 0 else "cleared"].append(n)

    for name, ids in lists.items():
        assert sorted(entry["id"] for entry in report[name]) == ids, name
    assert groups == {
        group["party"]["company"]: sorted(group["contribution_ids"])
        for group in report["missing_signatures"]
    }


def check_largest_contribution(token):
    authors = [f"{n}@x" for n in range(7000)]  # This nearly fills a request's 64 KiB.
    body = {"reference": "wide", "written_on": "2024-01-01", "authors": authors}
    added = call(token, "/projects/1/contributions", body)
    decision = call(token, f"/contributions/{added['id']}")
    assert decision["verdict"] == "ambiguous"
    assert [author["email"] for author in decision["authors"]] == authors
    call(token, f"/contributions/{added['id']}", method="DELETE")


def check_small_release(manager):
    references = cleared_references(10)
    release = add_draft(manager, "small", references)
    report = call(manager, release + "/report", within=1)
    assert sorted(entry["reference"] for entry in report["cleared"]) == sorted(references)
    call(manager, release + "/sign-off", {}, within=1)


def check_large_release(manager, coordinator, signer):
    references = cleared_references(REFERENCES)
    release = add_draft(manager, "large", references)
    report = call(manager, release + "/report", within=30)
    assert sorted(entry["reference"] for entry in report["cleared"]) == sorted(references)

    # Work outside the release goes on all the while, and mustn't hold it up.
    other = add_draft(manager, "other", references)

    def keep_writing(writer, is_done):
        for n in range(100_000):
            if is_done.is_set():
                return
            reference = f"{writer}.{n}"
            work = {"reference": reference, "written_on": "2024-01-01", "authors": ["new@example.cn"]}
            call(coordinator, "/projects/1/contributions", work)
            call(manager, other + "/references", {"add": [reference]})

    with meanwhile(keep_writing, 2):
        call(manager, release + "/sign-off", {}, within=30)

    call(manager, other, method="DELETE", within=30)
    assert call(manager, "/projects/1/affected-releases", within=30) == {"items": []}

    approval = sql(f"select id from approval where person_id = {COAUTHOR}")
    call(signer, f"/approvals/{approval}/end", {"ends_before": "2022-01-01"}, "PUT")
    items = call(manager, "/projects/1/affected-releases", within=30)["items"]
    [affected] = [one for one in items if one["name"] == "large"]
    assert affected["uncovered"] == sorted(
        entry["reference"] for entry in report["cleared"] if entry["written_on"] >= "2022-01-01"
    )
    assert call(manager, release + "/sign-off", within=30)["cleared"] == report["cleared"]

    call(signer, "/agreements/1/approvals", {"person_id": COAUTHOR, "period": {"starts_on": "2022-01-01"}})
    sql("delete from contribution where authors = array['new@example.cn']")


def check_large_rebase(manager, coordinator):
    """Many commits are rebased at once in large drafts, which mustn't hold up another's sign-off."""
    references = cleared_references(REFERENCES + 8)
    paths = [reference_path(one) for one in references[:8]]
    drafts = [add_draft(manager, f"rebased {n}", references) for n in range(DRAFTS)]
    untouched = add_draft(manager, "not rebased", references[8:])
    call(coordinator, paths[0], {"reference": "😀" * 200}, "PUT", within=1)

    def keep_rebasing(at, is_done):
        for n in range(100_000):
            if is_done.is_set() and n >= 25:
                return call(coordinator, paths[at], {"reference": f"rebased {at}"}, "PUT")
            call(coordinator, paths[at], {"reference": f"rebased {at}.{n}"}, "PUT")

    with meanwhile(keep_rebasing, 8):
        call(manager, untouched + "/sign-off", {}, within=30)

    report = call(manager, drafts[-1] + "/report")
    expected = references[8:] + [f"rebased {at}" for at in range(8)]
    assert sorted(entry["reference"] for entry in report["cleared"]) == sorted(expected)
    assert report["unrecorded"] == []
    for path, reference in zip(paths, references):
        call(coordinator, path, {"reference": reference}, "PUT")


with running_project() as (_, manager, coordinator, signer):
    check_report(coordinator)
    check_largest_contribution(coordinator)
    check_small_release(manager)
    check_large_release(manager, coordinator, signer)
    check_large_rebase(manager, coordinator)
