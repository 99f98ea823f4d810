"""A project of 200,000 contributions by 20,000 people, which several scripts start from."""
import hashlib
import os
from collections import namedtuple
from contextlib import contextmanager

from harness import add_draft, open_account, running_server, sql
from records import add_authors

CONTRIBUTIONS = int(os.environ.get("CONTRIBUTIONS", 200_000))
REFERENCES = int(os.environ.get("REFERENCES", 50_000))  # in a large release
PEOPLE, COMPANIES = 20_000, 200

# This person is a coauthor of all the cleared work. They work for company 1, which has agreement 1.
COAUTHOR = 200

# The signer is company 1's.
Project = namedtuple("Project", "server manager coordinator signer")


def add_companies_and_people():
    """The first 100 companies approve all of their people. The others have signed nothing, and in 2022
    company 100 + k was acquired by company k."""
    add_authors(COMPANIES, PEOPLE, signatories=100)
    sql("""
        insert into acquisition (company_id, acquirer_id, acquired_on)
          select 100 + k, k, '2022-01-01' from generate_series(1, 100) k""")


def add_work():
    """Every seventh contribution has a coauthor whom nobody knows."""
    sql(f"""
        insert into contribution (project_id, reference, written_on, authors)
          select 1, md5(n::text), date '2020-01-01' + n % 1500, array[
            'engineer' || n % {PEOPLE} + 1 || '@example.cn',
            case when n % 7 = 0 then 'stranger@example.cn' else 'engineer{COAUTHOR}@example.cn' end]
          from generate_series(1, {CONTRIBUTIONS}) n""")


def analyze():
    sql("analyze address, employment, agreement, approval, contribution")


def cleared_references(count):
    numbers = (n for n in range(1, CONTRIBUTIONS + 1) if (n % PEOPLE + 1) % COMPANIES < 100 and n % 7)
    return [hashlib.md5(str(next(numbers)).encode()).hexdigest() for _ in range(count)]


def reference_path(reference):
    return "/contributions/" + sql(f"select id from contribution where reference = '{reference}'") + "/reference"


@contextmanager
def running_project():
    """Starts the server on all of those records, and one large draft."""
    with running_server() as server:
        add_companies_and_people()
        add_work()
        analyze()
        manager = open_account(name="remy", role="release_manager")
        add_draft(manager, "imported", cleared_references(REFERENCES))
        coordinator = open_account(name="cora", role="coordinator")
        yield Project(server, manager, coordinator, open_account(name="sam", role="signer", company_id=1))
