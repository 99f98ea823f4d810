#!/usr/bin/env python3
"""Tries both sides of the limit on a sign-off's evidence. README.md says how to run this."""
import json
import sys
from pathlib import Path

sys.path.append(str(Path(__file__).parent.parent / "test"))
from harness import add_draft, call, call_timed, open_account, running_server, sql
from huge_release import AUTHORS, add_work, change_in_batches, check_too_large, refusal_of

LIMIT = 268_435_358


def size_of(value):
    return len(json.dumps(value, separators=(",", ":")))


def lengthen(coordinator, decision):
    """Adds one byte to the evidence."""
    decision["reference"] += "x"
    call(coordinator, f"/contributions/{decision['id']}/reference", {"reference": decision["reference"]}, "PUT")


with running_server():
    manager = open_account(name="remy", role="release_manager")
    coordinator = open_account(name="cora", role="coordinator")
    sql(AUTHORS)

    # Writing out this much evidence would use up the request's memory.
    references, release = add_work(1_300_000), add_draft(manager, "everything", ["unrecorded"])
    change_in_batches(manager, release, "add", references)
    assert refusal_of(manager, release + "/sign-off", {})[1]["code"] == "not_cleared"
    change_in_batches(manager, release, "remove", ["unrecorded"])
    check_too_large(manager, release)

    change_in_batches(manager, release, "remove", references[600_000:])
    decisions = call(manager, release + "/report")["cleared"]
    size, extra = size_of(decisions), []
    while size > LIMIT:
        extra.append(decisions.pop())
        size -= size_of(extra[-1]) + 1
    change_in_batches(manager, release, "remove", [decision["reference"] for decision in extra])
    for decision in decisions[: LIMIT - size]:
        lengthen(coordinator, decision)

    assert size_of(decisions) == LIMIT
    call_timed(120, manager, release + "/sign-off", {})
    assert call_timed(120, manager, release + "/sign-off")["cleared"] == decisions
    assert call_timed(120, manager, release + "/report")["cleared"] == decisions
    assert call_timed(120, manager, "/projects/1/affected-releases") == {"items": []}

    lengthen(coordinator, decisions[0])
    over = add_draft(manager, "one byte more", [])
    change_in_batches(manager, over, "add", [decision["reference"] for decision in decisions])
    check_too_large(manager, over)

    # These references alone are more than one statement can send.
    long = add_draft(manager, "long references", [])
    sql(f"""
        update contribution set reference = reference || repeat(chr(128512), 150) where id <= 430000;
        insert into release_reference select {long.split("/")[-1]}, reference from contribution where id <= 430000""")
    check_too_large(manager, long)
