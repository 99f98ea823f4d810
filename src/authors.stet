// Who an author was on the writing date, who employed them, and whether they were covered.
import json { Json }
import time { Date }
import ./email { Email }
import ./ids { PersonId, ProjectId }
import ./ownership { lineage }
import ./records { Employment, Records }
import ./standing { Standing, Work, is_during }

// All but the first two are doubts, which a coordinator has to settle in the records.
pub type Status =
  | covered
  | uncovered
  | unknown_address
  | shared_address
  | unknown_employer
  | several_employers

pub data Finding is Json {
  email: Email,
  status: Status,
  person_ids: List<PersonId>,      // Whoever held the address that day.
  standings: List<Standing> = [],  // One for each of their employments that day.
}

// ## The rule

pub spec fn is_sole_holder(records: Records, email: Email, day: Date, person: PersonId) -> Bool {
  (any held in records.holders_of(email) { is_during(day, held.period) })
    and every held in records.holders_of(email) {
      if is_during(day, held.period) { held.person_id == person }
    }
}

pub spec fn is_job_covered(records: Records, work: Work, job: Employment) -> Bool {
  if job.company_id is some(company) {
    standing.is_covered_under(records, work, lineage(records.acquisitions, company))
  } else {
    standing.is_covered_alone(records, work)
  }
}

// The records say who they worked for, and the work is covered whichever employer it belongs to.
pub spec fn is_person_covered(records: Records, work: Work) -> Bool {
  (any job in records.employments_of(work.person) { is_during(work.day, job.period) })
    and every job in records.employments_of(work.person) {
      if is_during(work.day, job.period) { is_job_covered(records, work, job) }
    }
}

pub spec fn is_covered(records: Records, project: ProjectId, email: Email, day: Date) -> Bool {
  any held in records.holders_of(email) {
    is_sole_holder(records, email, day, held.person_id)
      and is_person_covered(records, Work { project, person: held.person_id, day })
  }
}

// ## The decision

fn holders_on(records: Records, email: Email, day: Date) -> List<PersonId> {
  claim result.is_empty()
    == not any held in records.holders_of(email) { is_during(day, held.period) }
  claim every person: PersonId {
    (result.size == 1 and result[0] == person) == is_sole_holder(records, email, day, person)
  }

  var people = List<PersonId>()
  holders = records.holders_of(email)
  for at, held in holders {
    invariant every person in people {
      any done in holders[..at] { is_during(day, done.period) and done.person_id == person }
    }

    invariant every done in holders[..at] {
      if is_during(day, done.period) { people.has(done.person_id) }
    }

    invariant people.size < 2 or people[0] != people[1]

    if held.period.has(day) { people.push_unique(held.person_id) }
  }

  people
}

fn standing_in(records: Records, work: Work, job: Employment) -> Standing {
  claim (result is :covered(_)) == is_job_covered(records, work, job)

  company = job.company_id else return standing.as_independent(records, work)
  standing.at_company(records, work, company)
}

fn standings_for(records: Records, work: Work) -> List<Standing> {
  claim (result.size > 0 and every one in result { one is :covered(_) })
    == is_person_covered(records, work)

  var standings = List<Standing>()
  jobs = records.employments_of(work.person)
  for at, job in jobs {
    invariant (standings.size > 0) == any done in jobs[..at] { is_during(work.day, done.period) }
    invariant (every one in standings { one is :covered(_) }) == every done in jobs[..at] {
      if is_during(work.day, done.period) { is_job_covered(records, work, done) }
    }

    if job.period.has(work.day) { standings.push(standing_in(records, work, job)) }
  }

  standings
}

// Two employments that overlap aren't a doubt if one company owned both employers that day.
fn status_of(standings: [Standing]) -> Status {
  first = standings.first() else return :unknown_employer
  if standings.all(one => one is :covered(_)) { return :covered }
  if standings.all(one => one.employer() == first.employer()) {
    :uncovered
  } else {
    :several_employers
  }
}

pub fn examine(records: Records, project: ProjectId, email: Email, day: Date) -> Finding {
  claim result.email == email
  claim (result.status == :covered) == is_covered(records, project, email, day)

  // Nobody is blamed on a guess either, and whoever is uncovered has a signature to ask for.
  claim if result.status == :uncovered {
    result.person_ids.size == 1
      and is_sole_holder(records, email, day, result.person_ids[0])
      and any one in result.standings { one is :uncovered(_) }
  }

  person_ids = holders_on(records, email, day)
  if person_ids.is_empty() {
    return Finding { email, status: :unknown_address, person_ids }
  }

  if person_ids.size > 1 {
    return Finding { email, status: :shared_address, person_ids }
  }

  work = Work { project, person: person_ids[0], day }
  standings = standings_for(records, work)
  Finding { email, status: status_of(standings), person_ids, standings }
}
