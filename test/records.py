"""Fills an empty database by SQL, since the routes would take too long."""
from harness import sql


def add_authors(companies, employees, signatories=None, independents=0, first=1, domain="example.cn"):
    """Adds project 1, and its authors from 2015 on.

    Their addresses count up from engineerFIRST@DOMAIN. Person n is an employee of company
    n % companies + 1, and the independent authors come last. Each of those has an agreement, and so
    do the first `signatories` companies, or by default all, which approve all of their people.
    """
    sql(f"""
        insert into project (name) values ('Linux');
        insert into company (name) select 'Company ' || n from generate_series(1, {companies}) n;
        insert into person (name)
          select 'engineer' || n from generate_series({first}, {first + employees + independents - 1}) n;
        insert into address (person_id, email, starts_on)
          select id, name || '@{domain}', '2015-01-01' from person;
        insert into employment (person_id, kind, company_id, starts_on)
          select id, 'employee', id % {companies} + 1, '2015-01-01' from person where id <= {employees};
        insert into employment (person_id, kind, starts_on)
          select id, 'independent', '2015-01-01' from person where id > {employees};
        insert into account (name, role, company_id)
          select 'Signer ' || id, 'signer', id from company where id <= {signatories or companies}""")
    add_agreements(f"select 1, id, null::bigint from company where id <= {signatories or companies}")
    add_agreements(f"select 1, null::bigint, id from person where id > {employees}")
    sql("""
        insert into approval (agreement_id, person_id, starts_on, approved_by)
          select agreement.id, employment.person_id, '2015-01-01', account.id
          from agreement join employment using (company_id) join account using (company_id)""")


def add_agreements(parties):
    """`parties` selects each one's project, company and person."""
    sql(f"""
        insert into agreement (
            project_id, company_id, person_id, signed_on, starts_on,
            covers_before_acquisition, survives_acquisition)
          select *, date '2015-01-01', date '2015-01-01', false, false from ({parties}) parties""")


def add_cleared_pairs(count):
    """Adds cleared contributions with two authors each. Returns their references, of 40 characters."""
    add_authors(companies=100, employees=2000, first=1000, domain="foundry.example.cn")
    return sql(f"""
        insert into contribution (project_id, reference, written_on, authors)
          select 1, lpad(n::text, 40, '0'), '2022-01-01', array[
            'engineer' || 1000 + n % 1000 || '@foundry.example.cn',
            'engineer' || 2000 + n % 1000 || '@foundry.example.cn']
          from generate_series(1, {count}) n
          returning reference;
        analyze contribution""").split()
