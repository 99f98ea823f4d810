#!/usr/bin/env python3
"""Imports a large project. Postgres may keep the plans that it made while the table was nearly empty."""
from harness import add_draft, call, open_account, running_server, sql
from large_project import REFERENCES, add_companies_and_people, add_work, analyze, cleared_references

with running_server():
    manager = open_account(name="remy", role="release_manager")
    sql("alter table contribution set (autovacuum_enabled = false)")
    add_companies_and_people()
    sql("""
        insert into contribution (id, project_id, reference, written_on, authors)
          values (0, 1, 'first', '2020-01-01', array['stranger@example.cn'])""")
    analyze()
    release = add_draft(manager, "first", ["first"])
    for _ in range(200):
        call(manager, release + "/report")

    sql("delete from contribution")
    add_work()
    references = cleared_references(REFERENCES)
    report = call(manager, add_draft(manager, "imported", references) + "/report", within=30)
    assert len(report["cleared"]) == len(references)
