#!/usr/bin/env python3
"""Tries to sign off a cleared release whose evidence is too large to keep."""
from harness import add_draft, call, check_too_large, edit_draft, open_account, running_server
from records import add_cleared_pairs

with running_server():
    manager = open_account(name="remy", role="release_manager")
    references, release = add_cleared_pairs(600_000), add_draft(manager, "everything")
    edit_draft(manager, release, "add", references)
    check_too_large(manager, release)

    edit_draft(manager, release, "remove", references[50_000:])
    call(manager, release + "/sign-off", {})
    kept = call(manager, release + "/sign-off")["cleared"]
    assert [decision["reference"] for decision in kept] == references[:50_000]
