// The facts that a decision is made from, arranged for looking up.
import json { Json }
import sql { Row }
import ./ids { AgreementId, CompanyId, PersonId, ProjectId }
import ./ownership { Acquisition, Acquisitions }
import ./period { Period }

// Someone who can sign. In JSON it's {"company": 3} or {"person": 5}.
pub type Party = company(CompanyId) | person(PersonId)
pub Party is Json

pub data Agreement is Json {
  id: AgreementId,
  project_id: ProjectId,
  party: Party,
  period: Period,  // The writing dates that it covers. A withdrawal ends it.

  // It covers work done at a company before the party acquired that company.
  covers_before_acquisition: Bool,

  // It goes on covering the party's people after the party has been acquired.
  survives_acquisition: Bool,
}

// An entry on the list of authors that a company has approved under an agreement.
pub data Approval is Row { agreement_id: AgreementId, person_id: PersonId, period: Period }

// The company is none while the person owns their own work.
pub data Employment is Row { person_id: PersonId, company_id: CompanyId?, period: Period }

pub type Records {
  pub readonly acquisitions: Acquisitions,
  agreements: Map<(ProjectId, Party), List<Agreement>>,
  approvals: Map<(AgreementId, PersonId), List<Approval>>,
}

pub fn Records.new(
  acquisitions: [Acquisition],
  agreements: [Agreement],
  approvals: [Approval],
) -> Records {
  Records {
    acquisitions: Map.of(acquisitions, sale => (sale.company_id, sale)),
    agreements: agreements.group_by(agreement => (agreement.project_id, agreement.party)),
    approvals: approvals.group_by(approval => (approval.agreement_id, approval.person_id)),
  }
}

pub fn Records.agreements_of(self, project: ProjectId, party: Party) -> [Agreement] {
  @agreements.get((project, party)) else []
}

pub fn Records.approvals_of(self, agreement: AgreementId, person: PersonId) -> [Approval] {
  @approvals.get((agreement, person)) else []
}
