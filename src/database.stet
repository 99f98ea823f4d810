// The tables, and the rules about rows that the database keeps.
import server/db
import server/db_rules
import server/idempotency_sql

pub type Migrations {}

// The account that an approval names as its last writer signs for the agreement's company, or for
// an owner of it. This walks up from the agreement, where access.stet walks down from the signer,
// so one slip can't change both. It's part of two steps that have run, so never edit it.
const is_by_its_signer: Literal = """
  exists (
    with recursive owners (id) as (
      select agreement.company_id from agreement where agreement.id = new.agreement_id
      union
      select sale.acquirer_id from acquisition sale join owners on sale.company_id = owners.id)
    select 1 from account join owners on owners.id = account.company_id
    where account.id = coalesce(new.ended_by, new.approved_by) and account.role = 'signer')
  """

// Without this, a signer could withdraw an author's approval, and a second entry would still cover
// them. These two are also part of steps that have run.
const overlaps_no_other: Literal = """
  not exists (
    select 1 from approval other
    where other.agreement_id = new.agreement_id
      and other.person_id = new.person_id
      and other.id <> new.id
      and daterange(other.starts_on, other.ends_before) && daterange(new.starts_on, new.ends_before))
  """

const already_approved: Literal = "That author is already approved for some of those days."

// At startup the server runs any of these that it hasn't run before. To change a table, add a step
// at the end, and never edit one that has run.
pub Migrations is db.Schema {
  steps = [
    // Another app has another id, so neither starts on the other's database.
    db.app_id("61f15c03789b6c93"),
    idempotency_sql.create_table,
    db.step(
      "create_account",
      """
        create table account (
          id bigserial primary key,
          name text not null,
          role text not null,
          token_hash bytea unique);
        insert into account (name, role) values ('admin', 'admin')
        """,
    ),
    db.step(
      "create_company",
      """
        create table company (id bigserial primary key, name text not null unique);
        create table acquisition (
          id bigserial primary key,
          company_id bigint not null unique references company,
          acquirer_id bigint not null references company,
          acquired_on date not null);
        create index acquisition_by_acquirer on acquisition (acquirer_id)
        """,
    ),
    // The days rise along a chain of owners, so it can't go in a circle.
    db_rules.always(
      "acquirer_was_independent",
      "acquisition",
      """
        not exists (
          select 1 from acquisition sale
          where sale.company_id = acquisition.acquirer_id
            and sale.acquired_on <= acquisition.acquired_on)
        """,
      message: "A company can't make an acquisition on or after the day that it's acquired.",
    ),
    db.step(
      "create_person",
      """
        create table person (id bigserial primary key, name text not null);
        create table address (
          id bigserial primary key,
          person_id bigint not null references person,
          email text not null,
          starts_on date not null,
          ends_before date check (ends_before >= starts_on));
        create index address_by_person on address (person_id);
        create index address_by_email on address (email);
        create table employment (
          id bigserial primary key,
          person_id bigint not null references person,
          kind text not null,
          company_id bigint references company,
          starts_on date not null,
          ends_before date check (ends_before >= starts_on),
          check ((kind = 'independent') = (company_id is null)));
        create index employment_by_person on employment (person_id);
        create index employment_by_company on employment (company_id, person_id)
        """,
    ),
    db.step(
      "create_agreement",
      """
        create table project (id bigserial primary key, name text not null unique);
        create table agreement (
          id bigserial primary key,
          project_id bigint not null references project,
          company_id bigint references company,
          person_id bigint references person,
          signed_on date not null,
          starts_on date not null,
          ends_before date check (ends_before >= starts_on),
          covers_before_acquisition boolean not null,
          survives_acquisition boolean not null,
          check ((company_id is null) <> (person_id is null)));
        create index agreement_by_project on agreement (project_id, id);
        create index agreement_by_company on agreement (company_id, id)
        """,
    ),
    db.step(
      "create_approval",
      """
        alter table account
          add column company_id bigint references company,
          add check ((role = 'signer') = (company_id is not null));
        create table approval (
          id bigserial primary key,
          agreement_id bigint not null references agreement,
          person_id bigint not null references person,
          starts_on date not null,
          ends_before date check (ends_before >= starts_on),
          approved_by bigint not null references account,
          ended_by bigint references account);
        create index approval_by_author on approval (agreement_id, person_id)
        """,
    ),
    // A later step drops this rule.
    db_rules.always(
      "approved_once",
      "approval",
      """
        not exists (
          select 1 from approval other
          where other.agreement_id = approval.agreement_id
            and other.person_id = approval.person_id
            and other.id <> approval.id
            and daterange(other.starts_on, other.ends_before)
              && daterange(approval.starts_on, approval.ends_before))
        """,
      message: "That author is already approved for some of those days.",
    ),
    db.step(
      "create_contribution",
      """
        create table contribution (
          id bigserial primary key,
          project_id bigint not null references project,
          reference text not null,
          written_on date not null,
          authors text[] not null check (cardinality(authors) > 0),
          unique (project_id, reference));
        create index contribution_by_project on contribution (project_id, id)
        """,
    ),
    db_rules.on_insert("approved_by_its_signer", "approval", is_by_its_signer),
    db_rules.on_update("ended_by_its_signer", "approval", is_by_its_signer),
    db_rules.on_update(
      "approval_is_only_ended",
      "approval",
      """
        (new.agreement_id, new.person_id, new.starts_on, new.approved_by)
            = (old.agreement_id, old.person_id, old.starts_on, old.approved_by)
          and new.ends_before is not null and new.ended_by is not null
        """,
    ),
    db_rules.on_delete("approval_is_kept", "approval", "false"),
    // Otherwise a list could be moved to another company or project, along with its agreement.
    db_rules.on_update(
      "agreement_is_only_ended",
      "agreement",
      """
        (new.project_id, new.company_id, new.person_id, new.signed_on, new.starts_on,
            new.covers_before_acquisition, new.survives_acquisition)
          is not distinct from
          (old.project_id, old.company_id, old.person_id, old.signed_on, old.starts_on,
            old.covers_before_acquisition, old.survives_acquisition)
          and new.ends_before is not null
        """,
    ),
    db_rules.on_delete("agreement_is_kept", "agreement", "false"),
    // If an entry is added with `ended_by`, approved_by_its_signer checks only that account.
    db_rules.on_insert(
      "approver_is_its_signer",
      "approval",
      """
        exists (
          with recursive owners (id) as (
            select agreement.company_id from agreement where agreement.id = new.agreement_id
            union
            select sale.acquirer_id from acquisition sale join owners on sale.company_id = owners.id)
          select 1 from account join owners on owners.id = account.company_id
          where account.id = new.approved_by and account.role = 'signer')
        """,
    ),
    // These check just the entry that's written, where `always` checks each pair of an author's.
    db_rules.on_insert(
      "new_approval_is_apart",
      "approval",
      overlaps_no_other,
      message: already_approved,
    ),
    db_rules.on_update(
      "ended_approval_is_apart",
      "approval",
      overlaps_no_other,
      message: already_approved,
    ),
    db_rules.drop("approved_once"),
    db_rules.on_update(
      "approval_never_gains_a_day",
      "approval",
      "daterange(new.starts_on, new.ends_before) <@ daterange(old.starts_on, old.ends_before)",
    ),
    // The sale is what lets the acquirer's signers, and its owners', approve for the company that
    // was sold and those that it owns.
    db_rules.on_delete(
      "no_approval_rests_on_deleted_sale",
      "acquisition",
      """
        not exists (
          with recursive
            sold (id) as (
              select old.company_id
              union
              select sale.company_id from acquisition sale join sold on sale.acquirer_id = sold.id),
            buyers (id) as (
              select old.acquirer_id
              union
              select sale.acquirer_id from acquisition sale join buyers on sale.company_id = buyers.id)
          select 1 from approval
            join agreement on agreement.id = approval.agreement_id
            join account on account.id = approval.approved_by
          where agreement.company_id in (select sold.id from sold)
            and account.company_id in (select buyers.id from buyers)
            and not isempty(daterange(approval.starts_on, approval.ends_before)))
        """,
    ),
    // `ended_by` is only the last account that ended an approval. This keeps each company that has
    // ever withdrawn a person, with the first entry that it ended, whichever route or program
    // writes.
    db.step(
      "create_withdrawal",
      """
        create table withdrawal (
          agreement_id bigint not null references agreement,
          person_id bigint not null references person,
          company_id bigint not null references company,
          approval_id bigint not null references approval,
          primary key (agreement_id, person_id, company_id));
        create function record_withdrawal() returns trigger language plpgsql as $$
          begin
            insert into withdrawal
              select new.agreement_id, new.person_id, company_id, new.id from account
              where id = new.ended_by and company_id is not null
              on conflict do nothing;
            return null;
          end $$;
        create trigger record_withdrawal after insert or update on approval
          for each row when (new.ended_by is not null) execute function record_withdrawal();
        insert into withdrawal
          select agreement_id, person_id, company_id, min(approval.id)
          from approval join account on account.id = ended_by
          where company_id is not null
          group by agreement_id, person_id, company_id
        """,
    ),
    db_rules.on_update("withdrawal_is_final", "withdrawal", "false"),
    db_rules.on_delete("withdrawal_is_kept", "withdrawal", "false"),
    // Only earlier entries count, so that an import can add one that an owner has already ended.
    db_rules.on_insert(
      "no_owner_withdrew_the_author",
      "approval",
      """
        not exists (
          with recursive owners (id) as (
            select sale.acquirer_id from acquisition sale
              join account approver on approver.company_id = sale.company_id
            where approver.id = new.approved_by
            union
            select sale.acquirer_id from acquisition sale join owners on sale.company_id = owners.id)
          select 1 from withdrawal join owners on owners.id = withdrawal.company_id
          where withdrawal.agreement_id = new.agreement_id
            and withdrawal.person_id = new.person_id
            and withdrawal.approval_id < new.id)
        """,
    ),
    // A reference needn't be recorded, so it has no foreign key to a contribution.
    db.step(
      "create_release",
      """
        create table release (
          id bigserial primary key,
          project_id bigint not null references project,
          name text not null,
          unique (project_id, name));
        create index release_by_project on release (project_id, id);
        create table release_reference (
          release_id bigint not null references release on delete cascade,
          reference text not null,
          primary key (release_id, reference))
        """,
    ),
    // The evidence is a copy that refers to no other record. Unlike jsonb, json keeps its text.
    db.step(
      "create_sign_off",
      """
        create table sign_off (
          release_id bigint primary key references release,
          signed_off_by bigint not null references account,
          signed_off_at timestamptz not null,
          cleared json not null)
        """,
    ),
    db_rules.on_update("sign_off_is_final", "sign_off", "false"),
    db_rules.on_delete("sign_off_is_kept", "sign_off", "false"),
    // Otherwise a signed-off release could be moved to another project, or a reference out of it.
    db_rules.on_update("release_is_not_edited", "release", "false"),
    // A later step replaces this rule.
    db_rules.on_update("reference_is_not_edited", "release_reference", "false"),
    db_rules.on_insert(
      "reference_is_added_to_draft",
      "release_reference",
      "not exists (select 1 from sign_off where sign_off.release_id = new.release_id)",
    ),
    db_rules.on_delete(
      "reference_is_removed_from_draft",
      "release_reference",
      "not exists (select 1 from sign_off where sign_off.release_id = old.release_id)",
    ),
    // Evidence is too slow to parse for each request. So this keeps a signed-off release's
    // references, and beside each the id that its evidence names, whichever route or program
    // writes. An id is only null if another program's evidence left the reference out. Postgres
    // never runs a full join as a nested loop, however small it takes the release to be.
    db.step(
      "create_shipment",
      """
        create table shipment (
          release_id bigint primary key references release,
          signed_references text[] not null,
          contribution_ids bigint[] not null);
        create function shipment_of(kept sign_off) returns setof shipment language plpgsql
          set plan_cache_mode = force_custom_plan as $$
          begin
            return query
              select kept.release_id,
                coalesce(array_agg(reference), array[]::text[]),
                coalesce(array_agg(decision.id), array[]::bigint[])
              from (select reference from release_reference where release_id = kept.release_id) own
                full join json_to_recordset(kept.cleared) decision (reference text, id bigint)
                  using (reference);
          end $$;
        create function record_shipment() returns trigger language plpgsql as $$
          begin
            insert into shipment select * from shipment_of(new);
            return null;
          end $$;
        create trigger record_shipment after insert on sign_off
          for each row execute function record_shipment()
        """,
    ),
    db.step(
      "fill_shipment",
      """
        insert into shipment select made.* from sign_off, shipment_of(sign_off) made
        on conflict do nothing
        """,
    ),
    db_rules.on_update("shipment_is_final", "shipment", "false"),
    db_rules.on_delete("shipment_is_kept", "shipment", "false"),
    // A reference is pinned if the draft had it before a change gave it to a contribution.
    db.step(
      "add_reference_is_pinned",
      "alter table release_reference add column is_pinned boolean not null default false",
    ),
    db_rules.on_update(
      "reference_is_only_pinned_in_draft",
      "release_reference",
      """
        (new.release_id, new.reference) = (old.release_id, old.reference) and new.is_pinned
          and not exists (select 1 from sign_off where sign_off.release_id = new.release_id)
        """,
    ),
    db_rules.drop("reference_is_not_edited"),
    // releases.protect_pins_in_rebase says what this is for.
    db.step(
      "create_change_counter",
      "create table change_counter (shard bigint primary key, changes bigint not null)",
    ),
  ]
}
