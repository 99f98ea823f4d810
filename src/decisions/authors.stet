// Who an author was on the writing date, who employed them, and whether they were covered.
import json { Json }
import time { Date }
import ../email { Email }
import ../ids { AgreementId, PersonId, ProjectId }
import ./ownership { lineage }
import ./records { Employment, Party, Records }
import ./standing { Standing, Workday, is_during }

// All but the first two are doubts, which a coordinator has to settle in the records.
pub type Status =
  | covered
  | uncovered
  | unknown_address
  | shared_address
  | unknown_employer
  | several_employers

pub data Finding is Json {
  email: Email,
  status: Status,
  person_ids: List<PersonId>,      // Whoever held the address that day.
  standings: List<Standing> = [],  // One for each of their employments that day.
}

// ## The rule

pub spec fn is_sole_holder(records: Records, email: Email, day: Date, person: PersonId) -> Bool {
  (any held in records.holders_of(email) { is_during(day, held.period) })
    and every held in records.holders_of(email) {
      if is_during(day, held.period) { held.person_id == person }
    }
}

pub spec fn is_job_covered(records: Records, workday: Workday, job: Employment) -> Bool {
  if job.company_id is some(company) {
    standing.is_covered_under(records, workday, lineage(records.acquisitions, company))
  } else {
    standing.is_covered_alone(records, workday)
  }
}

// The records say who they worked for, and the work is covered whichever employer it belongs to.
pub spec fn is_person_covered(records: Records, workday: Workday) -> Bool {
  (any job in records.employments_of(workday.person) { is_during(workday.day, job.period) })
    and every job in records.employments_of(workday.person) {
      if is_during(workday.day, job.period) { is_job_covered(records, workday, job) }
    }
}

pub spec fn is_covered(records: Records, project: ProjectId, email: Email, day: Date) -> Bool {
  any held in records.holders_of(email) {
    is_sole_holder(records, email, day, held.person_id)
      and is_person_covered(records, Workday { project, person: held.person_id, day })
  }
}

// Who owned the work that was done in this job.
spec fn employer_in(records: Records, workday: Workday, job: Employment) -> Party? {
  company = job.company_id else return Party.person(workday.person)
  Party.company(try ownership.holder_on(lineage(records.acquisitions, company), workday.day))
}

// Who can sign for that work today.
spec fn signer_for(records: Records, workday: Workday, job: Employment) -> Party? {
  company = job.company_id else return Party.person(workday.person)
  Party.company((try lineage(records.acquisitions, company).last()).owner)
}

spec fn has_several_employers(records: Records, workday: Workday) -> Bool {
  any one in records.employments_of(workday.person) {
    any other in records.employments_of(workday.person) {
      is_during(workday.day, one.period)
        and is_during(workday.day, other.period)
        and employer_in(records, workday, one) != employer_in(records, workday, other)
    }
  }
}

// The records say whose work it was, and nothing covers it.
spec fn is_person_uncovered(records: Records, workday: Workday) -> Bool {
  not has_several_employers(records, workday)
    and any job in records.employments_of(workday.person) {
      is_during(workday.day, job.period) and not is_job_covered(records, workday, job)
    }
}

pub spec fn is_uncovered(records: Records, project: ProjectId, email: Email, day: Date) -> Bool {
  any held in records.holders_of(email) {
    is_sole_holder(records, email, day, held.person_id)
      and is_person_uncovered(records, Workday { project, person: held.person_id, day })
  }
}

spec fn is_person_waiting_for(records: Records, workday: Workday, party: Party) -> Bool {
  not has_several_employers(records, workday)
    and any job in records.employments_of(workday.person) {
      is_during(workday.day, job.period)
        and not is_job_covered(records, workday, job)
        and signer_for(records, workday, job) == party
    }
}

// The author is uncovered, and it's this party who can sign for them.
pub spec fn is_waiting_for(
  records: Records,
  project: ProjectId,
  email: Email,
  day: Date,
  party: Party,
) -> Bool {
  any held in records.holders_of(email) {
    is_sole_holder(records, email, day, held.person_id)
      and is_person_waiting_for(records, Workday { project, person: held.person_id, day }, party)
  }
}

// An author who is in doubt doesn't count, since nobody knows yet who has to sign for them.
pub spec fn names_as_missing(finding: Finding, party: Party) -> Bool {
  finding.status == :uncovered and has_gap_for(finding.standings, party)
}

// A company that has been bought can no longer sign.
pub spec fn can_sign(records: Records, party: Party) -> Bool {
  not (party is :company(company) and records.acquisitions.has(company))
}

spec fn has_gap_for(standings: [Standing], party: Party) -> Bool {
  any one in standings { one is :uncovered(gap) and gap.missing_party == party }
}

spec fn jobs_on(jobs: [Employment], day: Date) -> [Employment] {
  jobs.filter(job => is_during(day, job.period))
}

// The standing says what's true of this job.
spec fn is_standing_in(records: Records, workday: Workday, job: Employment, one: Standing) -> Bool {
  employer_in(records, workday, job) == one.employer()
    and (one is :covered(_)) == is_job_covered(records, workday, job)
    and (if one is :covered(cover) { is_cover_for(records, workday, job, cover.agreement_id) })
    and (if one is :uncovered(gap) {
      signer_for(records, workday, job) == gap.missing_party
        and (gap.reason == :not_approved)
          == (job.company_id is some(company)
            and standing.is_signed_for(records, workday, lineage(records.acquisitions, company)))
    })
}

spec fn is_cover_for(records: Records, workday: Workday, job: Employment, id: AgreementId) -> Bool {
  if job.company_id is some(company) {
    standing.is_covered_by(records, workday, lineage(records.acquisitions, company), id)
  } else {
    any own in records.agreements_of(workday.project, :person(workday.person)) {
      own.id == id and is_during(workday.day, own.period)
    }
  }
}

// There's one standing for each of the jobs, in their order.
spec fn are_standings_in(
  records: Records,
  workday: Workday,
  jobs: [Employment],
  standings: [Standing],
) -> Bool {
  standings.size == jobs.size
    and every at in 0..jobs.size { is_standing_in(records, workday, jobs[at], standings[at]) }
}

spec fn names_several_employers(standings: [Standing]) -> Bool {
  any one in standings {
    any other in standings { one.employer() != other.employer() }
  }
}

// ## The decision

fn holders_on(records: Records, email: Email, day: Date) -> List<PersonId> {
  claim every person: PersonId {
    (result.size == 1 and result[0] == person) == is_sole_holder(records, email, day, person)
  }

  claim every person: PersonId {
    result.has(person) == any held in records.holders_of(email) {
      is_during(day, held.period) and held.person_id == person
    }
  }

  var people = List<PersonId>()
  holders = records.holders_of(email)
  for at, held in holders {
    invariant every person in people {
      any done in holders[..at] { is_during(day, done.period) and done.person_id == person }
    }

    invariant every done in holders[..at] {
      if is_during(day, done.period) { people.has(done.person_id) }
    }

    invariant people.size < 2 or people[0] != people[1]

    if held.period.has(day) { people.push_unique(held.person_id) }
  }

  people
}

fn standing_in(records: Records, workday: Workday, job: Employment) -> Standing {
  claim is_standing_in(records, workday, job, result)

  company = job.company_id else return standing.as_independent(records, workday)
  standing.at_company(records, workday, company)
}

fn standings_for(records: Records, workday: Workday) -> List<Standing> {
  claim are_standings_in(
    records,
    workday,
    jobs_on(records.employments_of(workday.person), workday.day),
    result,
  )

  // These three follow from the first. They're steps, without which `examine` takes a long search.
  claim names_several_employers(result) == has_several_employers(records, workday)
  claim (any one in result { one is :uncovered(_) })
    == any job in records.employments_of(workday.person) {
      is_during(workday.day, job.period) and not is_job_covered(records, workday, job)
    }

  claim every party: Party {
    has_gap_for(result, party) == any job in records.employments_of(workday.person) {
      is_during(workday.day, job.period)
        and not is_job_covered(records, workday, job)
        and signer_for(records, workday, job) == party
    }
  }

  var standings = List<Standing>()
  jobs = records.employments_of(workday.person)
  for at, job in jobs {
    invariant are_standings_in(records, workday, jobs_on(jobs[..at], workday.day), standings)
    invariant every one in standings {
      any done in jobs[..at] {
        is_during(workday.day, done.period) and is_standing_in(records, workday, done, one)
      }
    }

    invariant every done in jobs[..at] {
      if is_during(workday.day, done.period) {
        any one in standings { is_standing_in(records, workday, done, one) }
      }
    }

    if job.period.has(workday.day) { standings.push(standing_in(records, workday, job)) }
  }

  standings
}

// Two employments that overlap aren't a doubt if one company owned both employers that day.
fn status_of(standings: [Standing]) -> Status {
  spec has_gap = any one in standings { one is :uncovered(_) }
  claim (result == :unknown_employer) == (standings.size == 0)
  claim (result == :covered) == (standings.size > 0 and not has_gap)
  claim (result == :uncovered) == (has_gap and not names_several_employers(standings))
  claim (result == :several_employers) == (has_gap and names_several_employers(standings))

  first = standings.first() else return :unknown_employer
  if standings.all(one => one is :covered(_)) { return :covered }
  if standings.all(one => one.employer() == first.employer()) {
    :uncovered
  } else {
    :several_employers
  }
}

pub fn examine(records: Records, project: ProjectId, email: Email, day: Date) -> Finding {
  claim result.email == email
  claim (result.status == :covered) == is_covered(records, project, email, day)
  claim (result.status == :uncovered) == is_uncovered(records, project, email, day)
  claim every party: Party {
    names_as_missing(result, party) == is_waiting_for(records, project, email, day, party)
  }

  claim every party: Party {
    if names_as_missing(result, party) { can_sign(records, party) }
  }

  // It names everyone who held the address that day, and says which doubt there is.
  claim every person: PersonId {
    result.person_ids.has(person) == any held in records.holders_of(email) {
      is_during(day, held.period) and held.person_id == person
    }
  }

  claim (result.status == :unknown_address) == result.person_ids.is_empty()
  claim (result.status == :shared_address) == any one in result.person_ids {
    any other in result.person_ids { one != other }
  }

  claim if result.person_ids.size != 1 { result.standings.is_empty() }

  // If one person held it, each of their jobs that day has its standing.
  claim every person: PersonId {
    if is_sole_holder(records, email, day, person) {
      workday = Workday { project, person, day }
      jobs = jobs_on(records.employments_of(person), day)
      are_standings_in(records, workday, jobs, result.standings)
        and (result.status == :unknown_employer) == (jobs.size == 0)
        and (result.status == :several_employers)
          == (has_several_employers(records, workday) and not is_person_covered(records, workday))
    }
  }

  // Nobody is blamed on a guess either, and whoever is uncovered has a signature to ask for.
  claim if result.status == :uncovered {
    result.person_ids.size == 1
      and is_sole_holder(records, email, day, result.person_ids[0])
      and any one in result.standings { one is :uncovered(_) }
  }

  person_ids = holders_on(records, email, day)
  if person_ids.is_empty() {
    return Finding { email, status: :unknown_address, person_ids }
  }

  if person_ids.size > 1 {
    return Finding { email, status: :shared_address, person_ids }
  }

  workday = Workday { project, person: person_ids[0], day }
  standings = standings_for(records, workday)
  Finding { email, status: status_of(standings), person_ids, standings }
}
