#!/usr/bin/env python3
"""Tries both sides of the limit on a sign-off's evidence. README.md says how to run this."""
import sys
from pathlib import Path

sys.path.append(str(Path(__file__).parent.parent / "test"))
from harness import add_draft, call, check_too_large, edit_draft, encode, open_account, running_server, send, sql
from records import add_cleared_pairs

LIMIT = 268_435_358


def size_of(value):
    return len(encode(value))


def lengthen(coordinator, decision):
    """Adds one byte to the evidence."""
    decision["reference"] += "x"
    call(coordinator, f"/contributions/{decision['id']}/reference", {"reference": decision["reference"]}, "PUT")


with running_server():
    manager = open_account(name="remy", role="release_manager")
    coordinator = open_account(name="cora", role="coordinator")

    # Writing out this much evidence would use up the request's memory.
    references, release = add_cleared_pairs(1_300_000), add_draft(manager, "everything", ["unrecorded"])
    edit_draft(manager, release, "add", references)
    assert send(manager, release + "/sign-off", {}).body["code"] == "not_cleared"
    edit_draft(manager, release, "remove", ["unrecorded"])
    check_too_large(manager, release)

    edit_draft(manager, release, "remove", references[600_000:])
    decisions = call(manager, release + "/report")["cleared"]
    size, extra = size_of(decisions), []
    while size > LIMIT:
        extra.append(decisions.pop())
        size -= size_of(extra[-1]) + 1
    edit_draft(manager, release, "remove", [decision["reference"] for decision in extra])
    for decision in decisions[: LIMIT - size]:
        lengthen(coordinator, decision)

    assert size_of(decisions) == LIMIT
    call(manager, release + "/sign-off", {}, within=120)
    assert call(manager, release + "/sign-off", within=120)["cleared"] == decisions
    assert call(manager, release + "/report", within=120)["cleared"] == decisions
    assert call(manager, "/projects/1/affected-releases", within=120) == {"items": []}

    lengthen(coordinator, decisions[0])
    over = add_draft(manager, "one byte more")
    edit_draft(manager, over, "add", [decision["reference"] for decision in decisions])
    check_too_large(manager, over)

    # These references alone are more than one statement can send.
    long = add_draft(manager, "long references")
    sql(f"""
        update contribution set reference = reference || repeat(chr(128512), 150) where id <= 430000;
        insert into release_reference select {long.split("/")[-1]}, reference from contribution where id <= 430000""")
    check_too_large(manager, long)
