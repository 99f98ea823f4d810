// Who is calling, and which rows they may reach. A statement takes each table from one of these
// functions, so a handler can only reach what its caller may.

import error
import json { Json }
import keys
import sql { Row }
import server/auth
import server/db { Tx }
import server/http { SignedIn, Staff }
import server/tables
import server/verbs
import ./email { Email }
import ./ids { AgreementId, CompanyId, PersonId, ProjectId }
import ./decisions/ownership { Acquisition }

// ## Callers

// The admin has to come last, since the library takes any role from there up as staff.
pub type Role = signer | release_manager | coordinator | admin
pub Role is Json
pub Role is Row

// The first migration adds this account.
pub const first_admin = 1

data TokenOwner is Row { id: Int, role: Role }

// The first admin's only token is a setting, even if their account has a stored one. Every other
// token is stored, as its hash.
pub fn sign_in(request: http.SignInRequest, admin_token: keys.Key) -> auth.SignIn<Text> {
  proof = auth.verify_key("ADMIN_TOKEN", request.bearer(), admin_token) catch e {
    return auth.key_unavailable(e)
  }

  if proof is not none {
    return auth.by_proof_lookup(proof, _ => :found("{first_admin}", Int(Role.admin)))
  }

  auth.by_hash(request.bearer(), hash => {
    owner = Accounts.whole().find_by_token<TokenOwner>("token_hash", hash) else return :unknown
    if owner.id == first_admin { return :unknown }
    :found("{owner.id}", Int(owner.role))
  })
}

// An account's role never changes, so the one that was found at sign-in is still right.
fn has_role(user: SignedIn<Text>, roles: [Role]) -> Bool {
  roles.any(role => Int(role) == user.role)
}

fn check_role(user: SignedIn<Text>, allowed: [Role]) {
  if not has_role(user, allowed) { fail error.forbidden() }
}

fn all_but(allowed: [Role]) -> List<Str> {
  Role.all.filter(role => not allowed.has(role)).map(role => role.name)
}

pub check Coordinator {}

pub Coordinator is verbs.Caller<Text> {
  checks = all_but([:coordinator])
  fn admit(take by: SignedIn<Text>, _given: (), edit _tx: verbs.NoDatabase) -> Coordinator {
    claim succeeds == (by.role == Int(Role.coordinator))

    check_role(by, [:coordinator])
    Coordinator {}
  }
}

// Someone who may read all of the records.
pub check Reviewer {}

const reviewers: List<Role> = [:coordinator, :release_manager]

pub Reviewer is verbs.Caller<Text> {
  checks = all_but(reviewers)
  fn admit(take by: SignedIn<Text>, _given: (), edit _tx: verbs.NoDatabase) -> Reviewer {
    claim succeeds == (by.role == Int(Role.coordinator) or by.role == Int(Role.release_manager))

    check_role(by, reviewers)
    Reviewer {}
  }
}

pub check ReleaseManager { pub readonly account: Int }

pub ReleaseManager is verbs.Caller<Text> {
  checks = all_but([:release_manager])
  fn admit(take by: SignedIn<Text>, _given: (), edit _tx: verbs.NoDatabase) -> ReleaseManager {
    claim succeeds == (by.role == Int(Role.release_manager))
    claim if succeeds { by.id.to_int() == result.account }

    check_role(by, [:release_manager])
    ReleaseManager { account: account_of(by) }
  }
}

pub fn ReleaseManager.as_reviewer(self) -> Reviewer { Reviewer {} }

// Someone who signs for a company, and so for all that it has acquired.
pub check Signer { pub readonly account: Int, companies: List<CompanyId> }

pub Signer is verbs.Caller<Text> {
  checks = all_but([:signer])
  fn admit(take by: SignedIn<Text>, _given: (), edit tx: Tx) -> Signer {
    claim if succeeds {
      by.role == Int(Role.signer) and by.id.to_int() == result.account
    }

    claim if succeeds {
      any companies_signed_for(_, signer) returned owned {
        signer.id == by.id and result.companies == owned
      }
    }

    check_role(by, [:signer])
    Signer { account: account_of(by), companies: companies_signed_for(edit tx, by) }
  }
}

// A reviewer, or else a signer, who only sees what concerns their companies.
pub check Viewer { only_companies: List<CompanyId>? }

const viewers: List<Role> = [:coordinator, :release_manager, :signer]

pub Viewer is verbs.Caller<Text> {
  checks = all_but(viewers)
  fn admit(take by: SignedIn<Text>, _given: (), edit tx: Tx) -> Viewer {
    claim if succeeds {
      if result.only_companies is some(seen) {
        by.role == Int(Role.signer) and any companies_signed_for(_, signer) returned owned {
          signer.id == by.id and seen == owned
        }
      } else {
        by.role == Int(Role.coordinator) or by.role == Int(Role.release_manager)
      }
    }

    check_role(by, viewers)
    if has_role(by, reviewers) { return Viewer { only_companies: none } }
    Viewer { only_companies: companies_signed_for(edit tx, by) }
  }
}

fn account_of(user: SignedIn<Text>) -> Int {
  user.id.to_int() else panic("sign_in gives numbers as ids")
}

// ## Tables

pub type Accounts {}
Accounts is tables.Shared { name = "account" }

pub type Companies {}
Companies is tables.Shared { name = "company" }

pub type Acquisitions {}

Acquisitions is tables.Shared {
  name = "acquisition"
  fixed = ["company_id", "acquirer_id"]
}

pub type People {}
People is tables.Shared { name = "person" }

pub type Addresses {}
Addresses is tables.Shared { name = "address" }

pub type Employments {}
Employments is tables.Shared { name = "employment" }

pub type Projects {}
Projects is tables.Shared { name = "project" }

pub type Agreements {}
Agreements is tables.Shared { name = "agreement" }

pub type Approvals {}

Approvals is tables.Shared {
  name = "approval"
  fixed = ["agreement_id", "person_id"]
}

type Withdrawals {}
Withdrawals is tables.Shared { name = "withdrawal" }

pub type Contributions {}

Contributions is tables.Shared {
  name = "contribution"
  fixed = ["project_id", "written_on", "authors"]
}

pub type Releases {}
Releases is tables.Shared { name = "release" }

pub type ReleaseReferences {}
ReleaseReferences is tables.Shared { name = "release_reference" }

pub type RebaseCounters {}
RebaseCounters is tables.Shared { name = "change_counter" }

pub type SignOffs {}
SignOffs is tables.Shared { name = "sign_off" }

pub type Shipments {}
Shipments is tables.Shared { name = "shipment" }

type Editable<T> = sql.Writable<T, sql.Everyone>

// ## What anyone who is signed in may read

pub fn companies() -> sql.Rows<Companies> { Companies.rows().read_only() }
pub fn acquisitions() -> sql.Rows<Acquisitions> { Acquisitions.rows().read_only() }
pub fn projects() -> sql.Rows<Projects> { Projects.rows().read_only() }

// ## What a reviewer may read

pub fn Reviewer.people(self) -> sql.Rows<People> { People.rows().read_only() }
pub fn Reviewer.addresses(self) -> sql.Rows<Addresses> { Addresses.rows().read_only() }
pub fn Reviewer.employments(self) -> sql.Rows<Employments> { Employments.rows().read_only() }
pub fn Reviewer.agreements(self) -> sql.Rows<Agreements> { Agreements.rows().read_only() }
pub fn Reviewer.approvals(self) -> sql.Rows<Approvals> { Approvals.rows().read_only() }
pub fn Reviewer.contributions(self) -> sql.Rows<Contributions> { Contributions.rows().read_only() }
pub fn Reviewer.releases(self) -> sql.Rows<Releases> { Releases.rows().read_only() }
pub fn Reviewer.sign_offs(self) -> sql.Rows<SignOffs> { SignOffs.rows().read_only() }
pub fn Reviewer.shipments(self) -> sql.Rows<Shipments> { Shipments.rows().read_only() }

pub fn Reviewer.release_references(self) -> sql.Rows<ReleaseReferences> {
  ReleaseReferences.rows().read_only()
}

// ## What a release manager may change

pub fn ReleaseManager.releases(self) -> Editable<Releases> { Releases.rows() }
pub fn ReleaseManager.sign_offs(self) -> Editable<SignOffs> { SignOffs.rows() }

pub fn ReleaseManager.release_references(self) -> Editable<ReleaseReferences> {
  ReleaseReferences.rows()
}

pub fn ReleaseManager.rebase_counters(self) -> sql.Rows<RebaseCounters> {
  RebaseCounters.rows().read_only()
}

// ## What the admin may change

pub fn accounts(_: Staff<Text>) -> Editable<Accounts> { Accounts.rows() }

// ## What a coordinator may change

pub fn Coordinator.companies(self) -> Editable<Companies> { Companies.rows() }
pub fn Coordinator.acquisitions(self) -> Editable<Acquisitions> { Acquisitions.rows() }
pub fn Coordinator.people(self) -> Editable<People> { People.rows() }
pub fn Coordinator.addresses(self) -> Editable<Addresses> { Addresses.rows() }
pub fn Coordinator.employments(self) -> Editable<Employments> { Employments.rows() }
pub fn Coordinator.projects(self) -> Editable<Projects> { Projects.rows() }
pub fn Coordinator.agreements(self) -> Editable<Agreements> { Agreements.rows() }
pub fn Coordinator.contributions(self) -> Editable<Contributions> { Contributions.rows() }
pub fn Coordinator.rebase_counters(self) -> Editable<RebaseCounters> { RebaseCounters.rows() }

// Drafts follow a contribution to its new reference. A signed-off release's references never
// change.
pub fn Coordinator.draft_references(self, project: ProjectId) -> Editable<ReleaseReferences> {
  ReleaseReferences.rows().restrict_to("""
    release_id in (
      select release.id from {Releases.rows()}
      where release.project_id = {project}
        and not exists (select 1 from {SignOffs.rows()} where sign_off.release_id = release.id))
    """)
}

// ## What concerns a signer's companies

fn people_of(owned: [CompanyId]) -> sql.Rows<People> {
  People.rows().read_only().where("""
    id in (
      select employment.person_id from {Employments.rows()}
      where employment.company_id = any({owned})
        and not isempty(daterange(employment.starts_on, employment.ends_before)))
    """)
}

fn agreements_of(owned: [CompanyId]) -> sql.Rows<Agreements> {
  Agreements.rows().read_only().where("company_id = any({owned})")
}

fn approvals_of(owned: [CompanyId]) -> Editable<Approvals> {
  Approvals.rows().restrict_to("agreement_id in (select agreement.id from {agreements_of(owned)})")
}

pub fn Signer.people(self) -> sql.Rows<People> { people_of(@companies) }
pub fn Signer.agreements(self) -> sql.Rows<Agreements> { agreements_of(@companies) }

// The database checks the account that an approval names, so a write has to name the caller's.
pub fn Signer.approvals(self) -> Editable<Approvals> {
  approvals_of(@companies)
    .restrict_to("true", after_write: "coalesce(ended_by, approved_by) = {@account}")
}

// Otherwise a signer could learn where someone worked before or afterward, by guessing an address.
fn addresses_at(owned: [CompanyId]) -> sql.Rows<Addresses> {
  Addresses.rows().read_only().where("""
    exists (
      select 1 from {Employments.rows()}
      where employment.person_id = address.person_id and employment.company_id = any({owned})
        and daterange(employment.starts_on, employment.ends_before)
          && daterange(address.starts_on, address.ends_before))
    """)
}

fn Viewer.addresses(self) -> sql.Rows<Addresses> {
  addresses_at(@only_companies else return Addresses.rows().read_only())
}

pub fn Viewer.people(self, with_address: Email?) -> sql.Rows<People> {
  rows = if @only_companies is some(owned) { people_of(owned) } else { People.rows().read_only() }
  email = with_address else return rows
  rows.where("id in (select address.person_id from {@addresses()} where address.email = {email})")
}

pub fn Viewer.agreements(self) -> sql.Rows<Agreements> {
  agreements_of(@only_companies else return Agreements.rows().read_only())
}

pub fn Viewer.approvals(self) -> sql.Rows<Approvals> {
  approvals_of(@only_companies else return Approvals.rows().read_only()).read_only()
}

// ## Following acquisitions
// The rules in database.stet have walks of their own, so that one slip can't change both.

// The company that a walk starts from. With no row, it finds nothing.
data Start is Row { id: CompanyId }

data Relative is Row { id: CompanyId }

// Walks down, to all that the company has acquired.
fn company_and_units(start: sql.Rows<Start>) -> sql.Rows<Relative> {
  """
    with recursive owned (id) as (
      select origin.id from {start} origin
      union
      select acquisition.company_id from {Acquisitions.rows()} join owned on acquirer_id = owned.id)
    select id from owned
    """
}

// Walks up, to the company that owns it today.
fn company_and_owners(start: sql.Rows<Start>) -> sql.Rows<Relative> {
  """
    with recursive owners (id) as (
      select origin.id from {start} origin
      union
      select acquisition.acquirer_id from {Acquisitions.rows()} join owners on company_id = owners.id)
    select id from owners
    """
}

// ## Who may approve (rules 7 to 9)

// Rule 7: a signer keeps the lists of their own company, and of all that it has acquired.
fn companies_signed_for(edit tx: Tx, signer: SignedIn<Text>) -> List<CompanyId> {
  owned = company_and_units("""
    select account.company_id as id from {Accounts.rows()}
    where account.id = {account_of(signer)} and account.company_id is not null
    """)
  tx.all<CompanyId>("select unit.id from {owned} unit")
}

// Rule 8: the approvals that still have a day, and whose signers only reach their lists through
// this sale.
pub fn Coordinator.approvals_resting_on(self, sale: Acquisition) -> sql.Rows<Approvals> {
  sold = company_and_units("select {sale.company_id}::bigint as id")
  buyers = company_and_owners("select {sale.acquirer_id}::bigint as id")
  Approvals.rows().read_only().where("""
    not isempty(daterange(approval.starts_on, approval.ends_before))
      and approval.agreement_id in (
        select agreement.id from {Agreements.rows()}
        where agreement.company_id in (select unit.id from {sold} unit))
      and approval.approved_by in (
        select account.id from {Accounts.rows()}
        where account.company_id in (select buyer.id from {buyers} buyer))
    """)
}

// Rule 9: whether a company that now owns the signer's has ever ended that person's approval on
// that list.
pub fn Signer.is_overruled(self, edit tx: Tx, agreement: AgreementId, person: PersonId) -> Bool {
  owners = company_and_owners("""
    select acquisition.acquirer_id as id
    from {Acquisitions.rows()} join {Accounts.rows()} using (company_id)
    where account.id = {@account}
    """)
  tx.one<Int>("""
    select approval_id from {Withdrawals.rows()} join {owners} buyer on buyer.id = company_id
    where agreement_id = {agreement} and person_id = {person}
    limit 1
    """)
    is not none
}
