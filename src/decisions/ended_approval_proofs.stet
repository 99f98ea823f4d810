// Proofs that withdrawing approval ends cover from that day, and leaves earlier work alone. Nothing
// here runs.
import time { Date }
import ../email { Email }
import ../ids { AgreementId, PersonId, ProjectId }
import ../period { Period }
import ./authors
import ./ownership { Tenure }
import ./records { Agreement, Employment, Party, Records }
import ./standing { Workday }
import ./verdicts { Contribution, is_every_author_covered }

// The period is as it was, or it hadn't ended before `day` and now ends then or later.
spec fn is_kept_or_ended(before: Period, after: Period, day: Date) -> Bool {
  after == before
    or (after.starts_on == before.starts_on
      and (if before.ends_before is some(end) { day <= end })
      and (after.ends_before is some(end) and day <= end))
}

// Any number of approvals have been ended, on `day` or later, and nothing else has changed.
pub spec fn is_withdrawal(before: Records, after: Records, day: Date) -> Bool {
  identical(before.acquisitions, after.acquisitions)
    and (every email: Email { before.holders_of(email) == after.holders_of(email) })
    and (every person: PersonId {
      before.employments_of(person) == after.employments_of(person)
    })
    and (every project: ProjectId, party: Party {
      before.agreements_of(project, party) == after.agreements_of(project, party)
    })
    and every agreement: AgreementId, person: PersonId {
      was = before.approvals_of(agreement, person)
      now = after.approvals_of(agreement, person)
      was.size == now.size
        and every at in 0..was.size { is_kept_or_ended(was[at].period, now[at].period, day) }
    }
}

// Once an author's approvals under an agreement have ended, it doesn't cover their work.
pub proof fn later_work_is_not_covered(
  records: Records,
  workday: Workday,
  owners: [Tenure],
  id: AgreementId,
) {
  require every approval in records.approvals_of(id, workday.person) {
    approval.period.ends_before is some(end) and end <= workday.day
  }

  claim not standing.is_covered_by(records, workday, owners, id)
}

// `decide` clears a contribution exactly when every author is covered.
pub proof fn earlier_work_stays_cleared(
  before: Records,
  after: Records,
  day: Date,
  work: Contribution,
) {
  require is_withdrawal(before, after, day), work.written_on < day
  claim is_every_author_covered(after, work) == is_every_author_covered(before, work)

  prove every email: Email {
    authors.is_covered(before, work.project_id, email, work.written_on)
      == authors.is_covered(after, work.project_id, email, work.written_on)
  } by {
    same_author(before, after, day, work.project_id, email, work.written_on)
  }
}

proof fn same_author(
  before: Records,
  after: Records,
  day: Date,
  project: ProjectId,
  email: Email,
  written_on: Date,
) {
  require is_withdrawal(before, after, day), written_on < day
  claim authors.is_covered(before, project, email, written_on)
    == authors.is_covered(after, project, email, written_on)

  prove every person: PersonId {
    authors.is_person_covered(before, Workday { project, person, day: written_on })
      == authors.is_person_covered(after, Workday { project, person, day: written_on })
  } by {
    same_person(before, after, day, Workday { project, person, day: written_on })
  }
}

proof fn same_person(before: Records, after: Records, day: Date, workday: Workday) {
  require is_withdrawal(before, after, day), workday.day < day
  claim authors.is_person_covered(before, workday) == authors.is_person_covered(after, workday)

  prove every agreement: Agreement {
    standing.is_on_list(before, agreement, workday)
      == standing.is_on_list(after, agreement, workday)
  }

  prove every job: Employment {
    authors.is_job_covered(before, workday, job) == authors.is_job_covered(after, workday, job)
  }
}
