// Who is calling, and which rows they may reach. A statement takes each table from one of these
// functions, so a handler can only reach what its caller may.

import error
import json { Json }
import keys
import sql { Row }
import server/auth
import server/http { SignedIn, Staff }
import server/tables
import server/verbs

// ## Callers

// The admin has to come last, since the library takes any role from there up as staff.
pub type Role = release_manager | coordinator | admin
pub Role is Json
pub Role is Row

// The first migration adds this account.
const admin_id: Str = "1"

data TokenOwner is Row { id: Int, role: Role }

// The first admin's token is a setting. Every other is stored, as its hash.
pub fn sign_in(request: http.SignInRequest, admin_token: keys.Key) -> auth.SignIn<Text> {
  proof = auth.verify_key("ADMIN_TOKEN", request.bearer(), admin_token) catch e {
    return auth.key_unavailable(e)
  }

  if proof is not none {
    return auth.by_proof_lookup(proof, _ => :found(copy admin_id, Int(Role.admin)))
  }

  auth.by_hash(request.bearer(), hash => {
    owner = Accounts.whole().find_by_token<TokenOwner>("token_hash", hash) else return :unknown
    :found("{owner.id}", Int(owner.role))
  })
}

// An account's role never changes, so the one that was found at sign-in is still right.
fn check_role(user: SignedIn<Text>, allowed: [Role]) {
  if not allowed.any(role => Int(role) == user.role) { fail error.forbidden() }
}

fn all_but(allowed: [Role]) -> List<Str> {
  Role.all.filter(role => not allowed.has(role)).map(role => role.name)
}

pub check Coordinator {}

pub Coordinator is verbs.Caller<Text> {
  checks = all_but([:coordinator])
  fn admit(take by: SignedIn<Text>, _given: (), edit _tx: verbs.NoDatabase) -> Coordinator {
    check_role(by, [:coordinator])
    Coordinator {}
  }
}

// Someone who may read all of the records.
pub check Reviewer {}

const reviewers: List<Role> = [:coordinator, :release_manager]

pub Reviewer is verbs.Caller<Text> {
  checks = all_but(reviewers)
  fn admit(take by: SignedIn<Text>, _given: (), edit _tx: verbs.NoDatabase) -> Reviewer {
    check_role(by, reviewers)
    Reviewer {}
  }
}

// ## Tables

pub type Accounts {}
Accounts is tables.Shared { name = "account" }

pub type Companies {}
Companies is tables.Shared { name = "company" }

pub type Acquisitions {}
Acquisitions is tables.Shared { name = "acquisition" }

pub type People {}
People is tables.Shared { name = "person" }

pub type Addresses {}
Addresses is tables.Shared { name = "address" }

pub type Employments {}
Employments is tables.Shared { name = "employment" }

pub type Projects {}
Projects is tables.Shared { name = "project" }

pub type Agreements {}
Agreements is tables.Shared { name = "agreement" }

type Editable<T> = sql.Writable<T, sql.Everyone>

// ## What anyone who is signed in may read

pub fn companies() -> sql.Rows<Companies> { Companies.rows().read_only() }
pub fn acquisitions() -> sql.Rows<Acquisitions> { Acquisitions.rows().read_only() }
pub fn projects() -> sql.Rows<Projects> { Projects.rows().read_only() }

// ## What a reviewer may read

pub fn Reviewer.people(self) -> sql.Rows<People> { People.rows().read_only() }
pub fn Reviewer.addresses(self) -> sql.Rows<Addresses> { Addresses.rows().read_only() }
pub fn Reviewer.employments(self) -> sql.Rows<Employments> { Employments.rows().read_only() }
pub fn Reviewer.agreements(self) -> sql.Rows<Agreements> { Agreements.rows().read_only() }

// ## What the admin may change

pub fn accounts(_: Staff<Text>) -> Editable<Accounts> { Accounts.rows() }

// ## What a coordinator may change

pub fn Coordinator.companies(self) -> Editable<Companies> { Companies.rows() }
pub fn Coordinator.acquisitions(self) -> Editable<Acquisitions> { Acquisitions.rows() }
pub fn Coordinator.people(self) -> Editable<People> { People.rows() }
pub fn Coordinator.addresses(self) -> Editable<Addresses> { Addresses.rows() }
pub fn Coordinator.employments(self) -> Editable<Employments> { Employments.rows() }
pub fn Coordinator.projects(self) -> Editable<Projects> { Projects.rows() }
pub fn Coordinator.agreements(self) -> Editable<Agreements> { Agreements.rows() }
