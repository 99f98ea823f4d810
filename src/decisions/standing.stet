// Whether an agreement covered the work that someone did for one employer on one day.
import json { Json }
import time { Date }
import ../ids { AgreementId, CompanyId, PersonId, ProjectId }
import ../period { Period }
import ./ownership { Tenure, lineage }
import ./records { Agreement, Party, Records }

// All that one person wrote for one project on one day.
pub data Workday { project: ProjectId, person: PersonId, day: Date }

pub type Standing = covered(Cover) | uncovered(Gap)
pub Standing is Json { tag = :member("status") }

// The employer is who owned the work on the day: the person, their company, or its acquirer by
// then.
pub data Cover { employer: Party, agreement_id: AgreementId }

// The missing party is who can sign for that employer today.
pub data Gap { employer: Party, missing_party: Party, reason: Reason }

pub type Reason = no_agreement | not_approved

pub fn Standing.employer(self) -> Party {
  claim if self is :covered(cover) { result == cover.employer }
  claim if self is :uncovered(gap) { result == gap.employer }

  match self {
    :covered(cover) => cover.employer
    :uncovered(gap) => gap.employer
  }
}

// ## The rule
// These say what "covered" means, for the claims. They share no helper with the code below, so that
// one slip can't change both.

pub spec fn is_during(day: Date, span: Period) -> Bool {
  span.starts_on <= day and (if span.ends_before is some(end) { day < end })
}

// An owner's agreement reaches outside its time as the owner only where the agreement says so.
pub spec fn is_in_scope(agreement: Agreement, tenure: Tenure, day: Date) -> Bool {
  is_during(day, agreement.period)
    and (if tenure.since is some(bought_on) and day < bought_on {
      agreement.covers_before_acquisition
        and (is_during(bought_on, agreement.period) or bought_on <= agreement.signed_on)
    })
    and (if tenure.until is some(sold_on) and sold_on <= day { agreement.survives_acquisition })
}

pub spec fn is_on_list(records: Records, agreement: Agreement, workday: Workday) -> Bool {
  any approval in records.approvals_of(agreement.id, workday.person) {
    is_during(workday.day, approval.period)
  }
}

pub spec fn is_covered_by(
  records: Records,
  workday: Workday,
  tenures: [Tenure],
  id: AgreementId,
) -> Bool {
  any tenure in tenures {
    any agreement in records.agreements_of(workday.project, :company(tenure.owner)) {
      agreement.id == id
        and is_in_scope(agreement, tenure, workday.day)
        and is_on_list(records, agreement, workday)
    }
  }
}

pub spec fn is_covered_under(records: Records, workday: Workday, tenures: [Tenure]) -> Bool {
  any tenure in tenures {
    any agreement in records.agreements_of(workday.project, :company(tenure.owner)) {
      is_in_scope(agreement, tenure, workday.day) and is_on_list(records, agreement, workday)
    }
  }
}

// An agreement would cover the work, if its author were on that agreement's list.
pub spec fn is_signed_for(records: Records, workday: Workday, tenures: [Tenure]) -> Bool {
  any tenure in tenures {
    any agreement in records.agreements_of(workday.project, :company(tenure.owner)) {
      is_in_scope(agreement, tenure, workday.day)
    }
  }
}

pub spec fn is_covered_alone(records: Records, workday: Workday) -> Bool {
  any agreement in records.agreements_of(workday.project, :person(workday.person)) {
    is_during(workday.day, agreement.period)
  }
}

spec fn is_sold_by(records: Records, company: CompanyId, day: Date) -> Bool {
  records.acquisitions.get(company) is some(sale) and sale.acquired_on <= day
}

// ## The decision

fn reaches(agreement: Agreement, tenure: Tenure, day: Date) -> Bool {
  claim result == is_in_scope(agreement, tenure, day)

  if not agreement.period.has(day) { return false }
  if tenure.until is some(sold_on) and sold_on <= day and not agreement.survives_acquisition {
    return false
  }

  // An agreement that was signed and withdrawn before the purchase never spoke for this company.
  if tenure.since is some(bought_on) and day < bought_on {
    had_lapsed = agreement.signed_on < bought_on and agreement.period.has_ended_by(bought_on)
    return agreement.covers_before_acquisition and not had_lapsed
  }

  true
}

fn is_approved(records: Records, agreement: Agreement, workday: Workday) -> Bool {
  claim result == is_on_list(records, agreement, workday)

  records.approvals_of(agreement.id, workday.person)
    .any(approval => approval.period.has(workday.day))
}

// If several agreements cover the work, this names the earliest owner's first.
pub fn at_company(records: Records, workday: Workday, company: CompanyId) -> Standing {
  spec owners = lineage(records.acquisitions, company)
  claim (result is :covered(_)) == is_covered_under(records, workday, owners)
  claim if result is :covered(cover) { is_covered_by(records, workday, owners, cover.agreement_id) }
  claim if result is :uncovered(gap) {
    gap.missing_party == :company(owners[owners.size - 1].owner)
      and (gap.reason == :not_approved) == is_signed_for(records, workday, owners)
  }

  claim result.employer() is :company(owner) and ownership.holder_on(owners, workday.day) == owner

  // The harm: a company is taken to have given away work that wasn't yet its own. Until the
  // employer is sold, it's covered by its own agreement, or by one that says it reaches back.
  claim if result is :covered(cover) and not is_sold_by(records, company, workday.day) {
    (any own in records.agreements_of(workday.project, :company(company)) {
      own.id == cover.agreement_id
    })
      or any tenure in owners {
        any other in records.agreements_of(workday.project, :company(tenure.owner)) {
          other.id == cover.agreement_id and other.covers_before_acquisition
        }
      }
  }

  // The opposite harm: a company is asked for a signature that it has already given.
  claim if result is :uncovered(gap) {
    not any given in records.agreements_of(workday.project, gap.missing_party) {
      ownership.is_held_on(owners[owners.size - 1], given.signed_on)
        and given.covers_before_acquisition
        and is_during(workday.day, given.period)
        and is_on_list(records, given, workday)
    }
  }

  tenures = lineage(records.acquisitions, company)
  employer = Party.company(ownership.owner_on(tenures, workday.day))
  var reason = Reason.no_agreement
  for tenure in tenures {
    for agreement in records.agreements_of(workday.project, :company(tenure.owner)) {
      if not reaches(agreement, tenure, workday.day) { continue }
      if is_approved(records, agreement, workday) {
        return :covered(Cover { employer, agreement_id: agreement.id })
      }

      reason = :not_approved
    }
  }

  :uncovered(Gap { employer, missing_party: :company(tenures[tenures.size - 1].owner), reason })
}

// A person's own agreement has no list of authors.
pub fn as_independent(records: Records, workday: Workday) -> Standing {
  claim (result is :covered(_)) == is_covered_alone(records, workday)
  claim result.employer() == :person(workday.person)
  claim if result is :uncovered(gap) {
    gap.missing_party == :person(workday.person) and gap.reason == :no_agreement
  }

  claim if result is :covered(cover) {
    any own in records.agreements_of(workday.project, :person(workday.person)) {
      own.id == cover.agreement_id and is_during(workday.day, own.period)
    }
  }

  employer = Party.person(workday.person)
  agreement = records.agreements_of(workday.project, employer)
      .first_where(agreement => agreement.period.has(workday.day))
    else return :uncovered(Gap { employer, missing_party: employer, reason: :no_agreement })

  :covered(Cover { employer, agreement_id: agreement.id })
}
