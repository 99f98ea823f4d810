// Reads all that a decision is made from. No verdict is stored, so none can go stale.
import sql
import time { Date }
import server/db { Tx }
import ./access { Contributions, Reviewer }
import ./email { Email }
import ./fields { Named }
import ./ids { CompanyId, PersonId, ProjectId, ReleaseId }
import ./decisions/ownership { Acquisition }
import ./decisions/records { Address, Approval, Employment, Party, Records, SavedAgreement }
import ./decisions/release_report { Contents }
import ./decisions/report { Snapshot }
import ./decisions/shipments { SignedReference }
import ./decisions/verdicts { Contribution }

// ## For one contribution

// Returns all that's recorded about these authors, and about the project's agreements.
pub fn records_of(by: Reviewer, edit tx: Tx, project: ProjectId, authors: [Email]) -> Records {
  addresses =
    tx.all<Address>("select * from {by.addresses()} where email = any({authors}) order by id")
  people = addresses.map(address => address.person_id)
  employments = tx.all<Employment>(
    "select * from {by.employments()} where person_id = any({people}) order by id"
  )

  signed = tx.all<SavedAgreement>(
    "select * from {by.agreements()} where project_id = {project} order by id"
  )
  approvals = tx.all<Approval>("""
    select approval.* from {by.approvals()} join {by.agreements()} on agreement.id = agreement_id
    where project_id = {project} and approval.person_id = any({people})
    """)

  acquisitions = tx.all<Acquisition>("select * from {access.acquisitions()}")
  Records(acquisitions, signed.map(saved => saved.terms()), approvals, employments, addresses)
}

// ## For a project

// Returns the work that was written from the day `first` until before `end`, where those are given.
pub fn work_between(
  by: Reviewer,
  edit tx: Tx,
  project: ProjectId,
  first: Date?,
  end: Date?,
) -> Snapshot {
  var rows = by.contributions().where("project_id = {project}")
  if first is some(day) { rows = rows.where("written_on >= {day}") }
  if end is some(day) { rows = rows.where("written_on < {day}") }
  with_records(by, edit tx, project, rows)
}

// `rows` are some of the project's contributions.
fn with_records(
  by: Reviewer,
  edit tx: Tx,
  project: ProjectId,
  rows: sql.Rows<Contributions>,
) -> Snapshot {
  contributions = tx.all<Contribution>("select * from {rows} order by written_on, id")

  var authors = Set<Email>()
  for work in contributions { authors.extend(work.authors) }
  found = records_of(by, edit tx, project, authors.keys())
  Snapshot { contributions, records: found, names: party_names(by, edit tx) }
}

// Only a company, or a person who has been independent, can be asked to sign.
fn party_names(by: Reviewer, edit tx: Tx) -> Map<Party, Text> {
  var names = Map<Party, Text>()
  for company in tx.all<Named>("select * from {access.companies()}") {
    names[:company(CompanyId(company.id))] = company.name
  }

  independents = tx.all<Named>("""
    select * from {by.people()}
    where id in (select person_id from {by.employments()} where company_id is null)
    """)
  for person in independents { names[:person(PersonId(person.id))] = person.name }
  names
}

// ## For a draft

pub fn references_of(by: Reviewer, edit tx: Tx, id: ReleaseId) -> Set<Text> {
  Set.of(tx.all<Text>("select reference from {by.release_references()} where release_id = {id}"))
}

pub fn draft(
  by: Reviewer,
  edit tx: Tx,
  project: ProjectId,
  take references: Set<Text>,
) -> Contents {
  rows = by.contributions().where("project_id = {project} and reference = any({references.keys()})")
  recorded = with_records(by, edit tx, project, rows)
  Contents { references, recorded }
}

// ## For a signed-off release

pub fn signed_off(by: Reviewer, edit tx: Tx, project: ProjectId, id: ReleaseId) -> Contents {
  signed = signed_references(by, edit tx, id)
  var recorded = candidates_for(by, edit tx, project, signed)
  recorded.contributions = shipments.as_signed(recorded.contributions, signed)
  Contents { references: Set.of(signed.map(kept => copy kept.reference)), recorded }
}

// Returns each of the release's references, with the contribution that its evidence names.
pub fn signed_references(by: Reviewer, edit tx: Tx, id: ReleaseId) -> List<SignedReference> {
  tx.all<SignedReference>("""
    select unnest(signed_references) as reference, unnest(contribution_ids) as named_id
    from {by.shipments()} where release_id = {id}
    """)
}

// Returns each contribution that one of the references could stand for.
pub fn candidates_for(
  by: Reviewer,
  edit tx: Tx,
  project: ProjectId,
  signed: [SignedReference],
) -> Snapshot {
  named = signed.filter_map(kept => kept.named_id)
  references = signed.map(kept => copy kept.reference)
  rows = by.contributions()
    .where("project_id = {project} and (id = any({named}) or reference = any({references}))")
  with_records(by, edit tx, project, rows)
}
