// The facts that a decision is made from, arranged for looking up.
import json { Json }
import sql { Row }
import time { Date }
import ../email { Email }
import ../ids { AgreementId, CompanyId, PersonId, ProjectId }
import ../period { Period }
import ./ownership { Acquisition, Acquisitions }

// Someone who can sign. In JSON it's {"company": 3} or {"person": 5}.
pub type Party = company(CompanyId) | person(PersonId)
pub Party is Json

pub data Agreement is Json {
  id: AgreementId,
  project_id: ProjectId,
  party: Party,
  signed_on: Date,
  period: Period,  // The writing dates that it covers. A withdrawal ends it.

  // It covers work done at a company before the party acquired that company.
  covers_before_acquisition: Bool,

  // It goes on covering the party's people after the party has been acquired.
  survives_acquisition: Bool,
}

// An agreement as its table has it.
pub data SavedAgreement is Row {
  id: AgreementId,
  project_id: ProjectId,
  company_id: CompanyId?,
  person_id: PersonId?,
  signed_on: Date,
  period: Period,
  covers_before_acquisition: Bool,
  survives_acquisition: Bool,
}

pub fn SavedAgreement.terms(self) -> Agreement {
  party: Party = match (@company_id, @person_id) {
    (some(company), none) => :company(company)
    (none, some(person)) => :person(person)
    else => panic("the database gives an agreement exactly one party")
  }

  Agreement {
    id: @id,
    project_id: @project_id,
    party,
    signed_on: @signed_on,
    period: @period,
    covers_before_acquisition: @covers_before_acquisition,
    survives_acquisition: @survives_acquisition,
  }
}

// An entry on the list of authors that a company has approved under an agreement.
pub data Approval is Row { agreement_id: AgreementId, person_id: PersonId, period: Period }

// The company is none while the person owns their own work.
pub data Employment is Row { person_id: PersonId, company_id: CompanyId?, period: Period }

// The time for which a person held an address. It may pass to someone else afterward.
pub data Address is Row { email: Email, person_id: PersonId, period: Period }

pub type Records {
  pub readonly acquisitions: Acquisitions,
  agreements: Map<(ProjectId, Party), List<Agreement>>,
  approvals: Map<(AgreementId, PersonId), List<Approval>>,
  employments: Map<PersonId, List<Employment>>,
  addresses: Map<Email, List<Address>>,
}

pub fn Records.new(
  acquisitions: [Acquisition],
  agreements: [Agreement],
  approvals: [Approval],
  employments: [Employment],
  addresses: [Address],
) -> Records {
  // A lookup finds all of the rows that match it, and no others.
  claim every sale in acquisitions { result.acquisitions.has(sale.company_id) }
  claim every company, sale in result.acquisitions {
    sale.company_id == company and acquisitions.has(sale)
  }

  claim every project: ProjectId, party: Party {
    result.agreements_of(project, party)
      == agreements.filter(row => (row.project_id, row.party) == (project, party))
  }

  claim every agreement: AgreementId, person: PersonId {
    result.approvals_of(agreement, person)
      == approvals.filter(row => (row.agreement_id, row.person_id) == (agreement, person))
  }

  claim every person: PersonId {
    result.employments_of(person) == employments.filter(row => row.person_id == person)
  }

  claim every email: Email {
    result.holders_of(email) == addresses.filter(row => row.email == email)
  }

  Records {
    acquisitions: Map.of(acquisitions, sale => (sale.company_id, sale)),
    agreements: agreements.group_by(agreement => (agreement.project_id, agreement.party)),
    approvals: approvals.group_by(approval => (approval.agreement_id, approval.person_id)),
    employments: employments.group_by(employment => employment.person_id),
    addresses: addresses.group_by(address => address.email),
  }
}

pub fn Records.agreements_of(self, project: ProjectId, party: Party) -> [Agreement] {
  @agreements.get((project, party)) else []
}

pub fn Records.approvals_of(self, agreement: AgreementId, person: PersonId) -> [Approval] {
  @approvals.get((agreement, person)) else []
}

pub fn Records.employments_of(self, person: PersonId) -> [Employment] {
  @employments.get(person) else []
}

pub fn Records.holders_of(self, email: Email) -> [Address] { @addresses.get(email) else [] }
