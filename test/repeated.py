#!/usr/bin/env python3
"""Repeats large requests. Postgres may change its plan for a statement after the first five runs."""
import http.client
import json
import os
import statistics
import time

from harness import add_draft, call, open_account, running_server, sql
from records import add_agreements, add_authors

EMPLOYEES, PEOPLE, CONTRIBUTIONS = 20_000, 22_000, 200_000


def add_records():
    """Project 1 has agreements with 200 companies and 2,000 independent authors, and all of its work is
    cleared. The other 100 projects have one agreement each, so it's far from the average."""
    add_authors(companies=200, employees=EMPLOYEES, independents=PEOPLE - EMPLOYEES)
    sql("insert into project (name) select 'Project ' || n from generate_series(2, 101) n")
    add_agreements("select id, 1, null::bigint from project where id > 1")
    sql(f"""
        insert into contribution (project_id, reference, written_on, authors)
          select 1, md5(n::text), date '2020-01-01' + n % 1500,
            array['engineer' || n % {PEOPLE} + 1 || '@example.cn']
          from generate_series(1, {CONTRIBUTIONS}) n;
        vacuum analyze project, company, account, person, address, employment, agreement, approval, contribution""")


def check_steady(token, method, paths):
    """Sends the requests on one connection. Returns the reply that all get, and the middle time."""
    connection = http.client.HTTPConnection("127.0.0.1", int(os.environ["PORT"]))
    times, bodies = [], set()
    for path in paths:
        started = time.time()
        connection.request(method, path, headers={"authorization": f"Bearer {token}"})
        reply = connection.getresponse()
        body = reply.read()
        times.append(round(time.time() - started, 2))
        assert reply.status == (200 if method == "GET" else 204), (path, reply.status)
        bodies.add(body)

    connection.close()
    print(f"{method} {paths[0]} took {times}")
    middle = statistics.median(times)
    assert max(times) <= middle + 2, f"{paths[0]} took {times}"
    [body] = bodies
    return json.loads(body or "null"), middle


def time_each_route(manager, coordinator, count):
    """Repeats each request that decides on many authors' work. Returns their middle times."""
    references = sql(f"select reference from contribution where id <= {PEOPLE}").split()
    drafts = [add_draft(manager, f"{n} of {count}", references) for n in range(count)]
    took = {}
    report, took["project"] = check_steady(manager, "GET", ["/projects/1/report"] * count)
    assert len(report["cleared"]) == CONTRIBUTIONS
    draft, took["draft"] = check_steady(manager, "GET", [drafts[0] + "/report"] * count)
    assert len(draft["cleared"]) == PEOPLE
    _, took["sign-off"] = check_steady(manager, "POST", [one + "/sign-off" for one in drafts])
    shipped, took["signed off"] = check_steady(manager, "GET", [drafts[0] + "/report"] * count)
    assert shipped == draft
    affected, took["affected"] = check_steady(manager, "GET", ["/projects/1/affected-releases"] * count)
    assert affected == {"items": []}

    # The authors nearly fill a request's 64 KiB.
    authors = [f"engineer{n}@example.cn" for n in range(1, 2500)]
    work = {"reference": "wide", "written_on": "2024-01-01", "authors": authors}
    wide = f"/contributions/{call(coordinator, '/projects/1/contributions', work)['id']}"
    decision, took["decision"] = check_steady(manager, "GET", [wide] * count)
    assert decision["verdict"] == "cleared"
    call(coordinator, wide, method="DELETE")
    return took


with running_server():
    manager = open_account(name="remy", role="release_manager")
    coordinator = open_account(name="cora", role="coordinator")
    add_records()
    usual = time_each_route(manager, coordinator, 12)

# Whether Postgres turns to a plan for average values depends on the mix of records. From here on it
# always does, unless the server says otherwise.
sql(f"""
    alter role current_user in database "{sql('select current_database()')}"
    set plan_cache_mode = force_generic_plan""")
with running_server():
    for route, took in time_each_route(manager, coordinator, 1).items():
        assert took <= usual[route] + 2, f"{route} took {took} s, and usually {usual[route]} s"
