// Helpers that the tests of the rules share.
import time { Date }
import ../email { Email }
import ../ids { AgreementId, CompanyId, PersonId, ProjectId }
import ./ownership { Acquisition }
import ../period { Period }
import ./records { Address, Agreement, Approval, Employment, Party, Records }

pub const startup = CompanyId(1)
pub const foundry = CompanyId(2)
pub const giant = CompanyId(3)
pub const mei = PersonId(1)
pub const wei = PersonId(2)
pub const kernel = ProjectId(1)

pub fn on(text: Str) -> Date { Date.parse(text) else panic("a test's date is valid") }

pub fn mail(name: Str) -> Email {
  Email.read("{name}@example.cn") else panic("a test's address is valid")
}

pub fn span(start: Str = "2020-01-01", end: Str? = none) -> Period {
  Period { starts_on: on(start), ends_before: end.map(text => on(text)) }
}

// Records that a test adds to a line at a time.
pub data Story {
  acquisitions: List<Acquisition> = [],
  agreements: List<Agreement> = [],
  approvals: List<Approval> = [],
  employments: List<Employment> = [],
  addresses: List<Address> = [],
}

pub fn Story.records(self) -> Records {
  Records(@acquisitions, @agreements, @approvals, @employments, @addresses)
}

pub fn Story.sell(edit self, company: CompanyId, to: CompanyId, day: Str) {
  @acquisitions.push(Acquisition { company_id: company, acquirer_id: to, acquired_on: on(day) })
}

pub fn Story.sign(
  edit self,
  party: Party,
  during: Period = span(),
  reaches_back: Bool = false,
  survives: Bool = false,
) -> AgreementId {
  id = AgreementId(@agreements.size + 1)
  @agreements.push(Agreement {
    id,
    project_id: kernel,
    party,
    signed_on: during.starts_on,
    period: during,
    covers_before_acquisition: reaches_back,
    survives_acquisition: survives,
  })

  id
}

pub fn Story.approve(edit self, agreement: AgreementId, person: PersonId, during: Period = span()) {
  @approvals.push(Approval { agreement_id: agreement, person_id: person, period: during })
}

pub fn Story.employ(edit self, person: PersonId, company: CompanyId?, during: Period = span()) {
  @employments.push(Employment { person_id: person, company_id: company, period: during })
}

pub fn Story.assign(edit self, name: Str, person: PersonId, during: Period = span()) {
  @addresses.push(Address { email: mail(name), person_id: person, period: during })
}
