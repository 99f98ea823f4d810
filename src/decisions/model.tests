// Compares the decisions with a slow model, on small, crowded histories. The model is written from
// SPEC.md and NOTES.md, and calls none of the program's functions.
import random { Rng }
import time { Date }
import ./authors { Finding, Status }
import ../ids { AgreementId, CompanyId, ContributionId, PersonId, ProjectId }
import ./ownership { Acquisition }
import ../period { Period }
import ./records { Agreement, Approval, Party }
import ./samples { Story, kernel, mail }
import ./standing { Cover, Gap, Reason, Standing }
import ./verdicts { Decision, Verdict }

// ## Histories
// There are four companies, two people, two addresses and eight days, so ties are common. Ids count
// from 1, as the database's do, so that scenes/generated.tests can give a history to the server.

pub const days = 8
const every_day = [0, 1, 2, 3, 4, 5, 6, 7]
pub const names: List<Text> = ["a", "b"]

pub fn day(number: Int) -> Date { Date.from_day_number(number) }

fn any_company(edit rng: Rng) -> CompanyId { CompanyId(1 + rng.below(4)) }

fn any_person(edit rng: Rng) -> PersonId { PersonId(1 + rng.below(2)) }

fn any_period(edit rng: Rng) -> Period {
  start = rng.below(2) * rng.below(days)
  if rng.below(2) == 0 { return Period { starts_on: day(start) } }
  Period { starts_on: day(start), ends_before: day(start + rng.below(days)) }
}

pub fn any_story(seed: Int) -> Story {
  var rng = random.new(seed), story = Story {}
  for company in 1..4 {
    story.acquisitions.push(Acquisition {
      company_id: CompanyId(company),
      acquirer_id: CompanyId(company + 1 + rng.below(4 - company)),
      acquired_on: day(2 * company - rng.below(2)),
    })

    if rng.below(3) == 0 { _ = story.acquisitions.pop() }
  }

  for at in 0..rng.below(8) {
    party: Party = if rng.below(3) == 0 {
      :person(any_person(edit rng))
    } else {
      :company(any_company(edit rng))
    }

    id = story.sign(party, any_period(edit rng), rng.below(2) == 0, rng.below(2) == 0)
    story.agreements[at].signed_on = day(rng.below(days))
    if rng.below(7) == 0 { story.agreements[at].project_id = ProjectId(2) }
    for _ in 0..3 {
      story.approve(id, any_person(edit rng), any_period(edit rng))
    }
  }

  for _ in 0..4 {
    company = if rng.below(5) == 0 { none } else { some(any_company(edit rng)) }
    story.employ(any_person(edit rng), company, any_period(edit rng))
  }

  for _ in 0..3 {
    story.assign(names[rng.below(2)], any_person(edit rng), any_period(edit rng))
  }

  story
}

// ## The model

fn includes(span: Period, number: Int) -> Bool {
  span.starts_on.day_number()
    <= number
    < (span.ends_before.map(end => Int(end.day_number())) else 999)
}

fn Story.owner(self, party: Party, number: Int) -> Party {
  for sale in @acquisitions {
    if party == :company(sale.company_id) and sale.acquired_on.day_number() <= number {
      return @owner(:company(sale.acquirer_id), number)
    }
  }

  party
}

// The days on which the agreement's party owned the employer decide which clause is needed.
fn Story.reaches(self, agreement: Agreement, employer: Party, today: Int) -> Bool {
  agreement.project_id == kernel and includes(agreement.period, today) and every_day.any(then => {
    @owner(employer, then) == agreement.party
      and (then == today
        or (then < today and agreement.survives_acquisition)
        or (then > today
          and agreement.covers_before_acquisition
          and (includes(agreement.period, then) or day(then) <= agreement.signed_on)))
  })
}

fn Story.lists(self, agreement: Agreement, person: PersonId, today: Int) -> Bool {
  agreement.party == :person(person) or @approvals.any(approval => {
    approval.agreement_id == agreement.id
      and approval.person_id == person
      and includes(approval.period, today)
  })
}

fn Story.expected_standing(self, named: Party, person: PersonId, today: Int) -> Standing {
  employer = @owner(named, today)
  reaching = @agreements.filter(agreement => @reaches(agreement, named, today))

  // Going through the days finds the earliest owner's agreement first.
  for then in every_day {
    for agreement in reaching {
      if agreement.party == @owner(named, then) and @lists(agreement, person, today) {
        return :covered(Cover { employer, agreement_id: agreement.id })
      }
    }
  }

  reason: Reason = if reaching.is_empty() { :no_agreement } else { :not_approved }
  :uncovered(Gap { employer, missing_party: @owner(named, days), reason })
}

// Returns all that's shown about an author.
fn Story.expected(self, name: Str, today: Int) -> Finding {
  email = mail(name)
  held = @addresses.filter(row => row.email == email and includes(row.period, today))
  person_ids = Set.of(held.map(row => row.person_id)).keys()
  [person] = person_ids else {
    status: Status = if held.is_empty() { :unknown_address } else { :shared_address }
    return Finding { email, status, person_ids }
  }

  employers = @employments
    .filter(job => job.person_id == person and includes(job.period, today))
    .map(job => job.company_id.map(id => Party.company(id)) else Party.person(person))

  standings = employers.map(one => @expected_standing(one, person, today))
  status: Status = if employers.is_empty() {
    :unknown_employer
  } else if standings.all(one => one is :covered(_)) {
    :covered
  } else if Set.of(employers.map(one => @owner(one, today))).size > 1 {
    :several_employers
  } else {
    :uncovered
  }

  Finding { email, status, person_ids, standings }
}

pub fn expected_decision(story: Story, id: Int, authors: [Text], today: Int) -> Decision {
  findings = authors.map(name => story.expected(name, today))
  statuses = Set.of(findings.map(finding => finding.status))
  verdict: Verdict = if statuses == Set.of([Status.covered]) {
    :cleared
  } else if statuses.has(:uncovered) {
    :uncovered
  } else {
    :ambiguous
  }

  Decision {
    id: ContributionId(id),
    reference: "c{id}",
    written_on: day(today),
    verdict,
    authors: findings,
  }
}

pub fn waits_for(decision: Decision, party: Party) -> Bool {
  decision.authors.filter(author => author.status == :uncovered).any(author => {
    author.standings.any(one => one is :uncovered(gap) and gap.missing_party == party)
  })
}

// Whether, on some day, the person worked for the company or for one that it has acquired.
pub fn has_worked_for(story: Story, person: PersonId, company: CompanyId) -> Bool {
  story.employments.any(job => {
    job.person_id == person
      and every_day.any(then => includes(job.period, then))
      and job.company_id is some(employer)
      and every_day.any(then => story.owner(:company(employer), then) == :company(company))
  })
}

// Whether the company's signers may change the list that the approval is on.
fn Story.may_change(self, signs_for: CompanyId, approval: Approval) -> Bool {
  party = @agreements[Int(approval.agreement_id) - 1].party
  every_day.any(then => @owner(party, then) == :company(signs_for))
}

// Returns the status with which the server should answer a company's signer who sends `new`.
pub fn expected_reply(story: Story, signs_for: CompanyId, new: Approval) -> Int {
  if not story.may_change(signs_for, new) { return 404 }
  if not has_worked_for(story, new.person_id, signs_for) { return 400 }

  // Two periods that overlap share the day on which the later one starts.
  is_listed_twice = story.approvals.any(other => {
    (other.agreement_id, other.person_id) == (new.agreement_id, new.person_id)
      and every_day.any(then => includes(other.period, then) and includes(new.period, then))
  })

  if is_listed_twice { 409 } else { 201 }
}

fn Story.status(self, name: Str, today: Int) -> Status {
  authors.examine(@records(), kernel, mail(name), day(today)).status
}

// ## Changes to the lists

// A signer is known by their company, an entry by its position, and a sale by the company sold.
pub type Step =
  | approve(signer: CompanyId, new: Approval)
  | end(signer: CompanyId, entry: Int, day: Date)
  | record_sale(Acquisition)
  | delete_sale(CompanyId)

// A history, with who gave each of its approvals, and everyone who has ever ended one.
pub data Lists {
  story: Story,
  approvers: List<CompanyId> = [],
  withdrawals: List<(CompanyId, AgreementId, PersonId)> = [],
}

// The first two companies have an agreement each. Both people work for the first company, and the
// second person for the second too.
pub fn empty_lists() -> Lists {
  var story = Story {}
  ever = Period { starts_on: day(0) }
  for company in 1..=2 {
    _ = story.sign(:company(CompanyId(company)), ever)
    for person in company..=2 { story.employ(PersonId(person), CompanyId(company), ever) }
  }

  Lists { story }
}

pub fn Lists.any_step(self, edit rng: Rng) -> Step {
  kind = rng.below(8)
  if kind < 2 {
    sold = 1 + rng.below(3)
    if @story.acquisitions.any(sale => Int(sale.company_id) == sold) {
      return :delete_sale(CompanyId(sold))
    }

    acquirer_id = CompanyId(sold + 1 + rng.below(2) * rng.below(4 - sold))
    return :record_sale(Acquisition {
      company_id: CompanyId(sold),
      acquirer_id,
      acquired_on: day(sold),
    })
  }

  signer = any_company(edit rng)
  if kind < 5 and not @story.approvals.is_empty() {
    entry = rng.below(@story.approvals.size)
    first_day = @story.approvals[entry].period.starts_on
    return :end(signer, entry, if rng.below(2) == 0 { first_day } else { day(rng.below(days)) })
  }

  :approve(signer, Approval {
    agreement_id: AgreementId(1 + rng.below(2)),
    person_id: any_person(edit rng),
    period: any_period(edit rng),
  })
}

fn Story.without_sale(self, sold: CompanyId) -> Story {
  Story { ..self, acquisitions: @acquisitions.filter(sale => sale.company_id != sold) }
}

// Whether the entry has a day, and its approver may change its list only because of that sale.
pub fn Lists.rests_on_sale(self, entry: Int, sold: CompanyId) -> Bool {
  (approval, approver) = (@story.approvals[entry], @approvers[entry])
  every_day.any(then => includes(approval.period, then))
    and @story.may_change(approver, approval)
    and not @story.without_sale(sold).may_change(approver, approval)
}

// Whether a company that now owns the signer's has withdrawn that person under that agreement.
fn Lists.is_barred(self, signer: CompanyId, new: Approval) -> Bool {
  @withdrawals.any(((withdrawer, agreement, person)) => {
    (agreement, person) == (new.agreement_id, new.person_id)
      and withdrawer != signer
      and every_day.any(then => @story.owner(:company(signer), then) == :company(withdrawer))
  })
}

// Returns the status with which the server should answer, and takes the step unless it's refused.
pub fn Lists.apply(edit self, step: Step) -> Int {
  match step {
    :approve(signer, new) => {
      status = expected_reply(@story, signer, new)
      if status != 404 and @is_barred(signer, new) { return 403 }
      if status != 201 { return status }
      @story.approvals.push(new)
      @approvers.push(signer)
      201
    }
    :end(signer, entry, ends_before) => {
      Approval { agreement_id, person_id, period: before } = @story.approvals[entry]
      if not @story.may_change(signer, @story.approvals[entry]) { return 404 }
      if ends_before < before.starts_on { return 400 }
      after = Period { starts_on: before.starts_on, ends_before }
      if every_day.any(then => includes(after, then) and not includes(before, then)) { return 409 }
      @story.approvals[entry].period = after
      @withdrawals.push((signer, agreement_id, person_id))
      204
    }
    :record_sale(sale) => {
      @story.acquisitions.push(sale)
      201
    }
    :delete_sale(sold) => {
      for entry in 0..@approvers.size {
        if @rests_on_sale(entry, sold) { return 409 }
      }

      @story = @story.without_sale(sold)
      204
    }
  }
}

// ## Releases

// These are in code point order.
const references: List<Text> = ["B", "a", "c", "é"]

// Most histories clear too little work for any release to be signed off.
pub fn any_story_with_cleared_work(edit rng: Rng) -> Story {
  loop {
    story = any_story(rng.below(1 << 30))
    statuses = names.flat_map(name => every_day.map(today => story.expected(name, today).status))
    if statuses.count(status => status == :covered) >= 6 and statuses.has(:uncovered) {
      return story
    }
  }
}

// A release is known by its position.
pub type ReleaseStep =
  | record(reference: Text, author: Text, today: Int)
  | forget(id: Int)
  | rename(id: Int, reference: Text)
  | change(release: Int, add: Text, remove: Text)
  | sign_off(release: Int)
  | end_agreement(id: Int, day: Date)

data Work { id: Int, reference: Text, author: Text, today: Int }

pub data Release {
  references: Set<Text> = Set(),
  had_first: Set<Text> = Set(),  // It had these before a change gave them to a contribution.
  evidence: List<Decision>? = none,
}

// The contributions are in the order of their ids.
pub data Shipping {
  story: Story,
  releases: List<Release>,
  works: List<Work> = [],
  last_id: Int = 0,
}

pub fn Shipping.any_step(self, edit rng: Rng) -> ReleaseStep {
  (kind, release, at) = (rng.below(15), rng.below(@releases.size), rng.below(4))
  if kind < 4 {
    return :change(release, references[at], references[(at + 1 + rng.below(3)) % 4])
  }

  if kind == 4 and not @story.agreements.is_empty() {
    agreement = @story.agreements[rng.below(@story.agreements.size)]
    return :end_agreement(Int(agreement.id), max(agreement.period.starts_on, day(rng.below(days))))
  }

  if kind < 8 { return :sign_off(release) }
  if kind >= 12 and rng.choice(@works) is some(work) { return :rename(work.id, references[at]) }
  if @works.first_where(work => work.reference == references[at]) is some(work) {
    return :forget(work.id)
  }

  // This favors cleared work.
  for _ in 0..2 {
    (author, today) = (names[rng.below(2)], rng.below(days))
    if @story.expected(author, today).status == :covered {
      return :record(references[at], author, today)
    }
  }

  :record(references[at], names[rng.below(2)], rng.below(days))
}

// The work that one of a release's references stands for. A draft has no evidence to name any.
fn Shipping.work_for(self, release: Release, reference: Text) -> Work? {
  evidence = release.evidence else []
  for work in @works {
    if evidence.any(kept => Int(kept.id) == work.id and kept.reference == reference) { return work }
  }

  holder = try @works.first_where(work => work.reference == reference)
  if evidence.any(kept => Int(kept.id) == holder.id) { none } else { holder }
}

// One of the three lists in a release's report.
pub fn Shipping.list(self, release: Release, verdict: Verdict) -> List<Decision> {
  release.references
    .filter_map(reference => @work_for(release, reference).map(work => Work { ..work, reference }))
    .sorted_by(work => (work.today, work.id))
    .map(work => Decision {
      ..expected_decision(@story, work.id, [work.author], work.today),
      reference: work.reference,
    })
    .filter(decision => decision.verdict == verdict)
}

// The release's references that are uncovered, ambiguous and unrecorded.
pub fn Shipping.problems(self, release: Release) -> List<List<Text>> {
  own = references.filter(one => release.references.has(one))
  [Verdict.uncovered, Verdict.ambiguous].map(verdict => {
    own.filter(one => @list(release, verdict).any(decision => decision.reference == one))
  }) + [own.filter(one => @work_for(release, one) is none)]
}

// Returns the status with which the server should answer, and takes the step unless it's refused.
pub fn Shipping.apply(edit self, step: ReleaseStep) -> Int {
  match step {
    :record(reference, author, today) => {
      @last_id += 1
      @works.push(Work { id: @last_id, reference, author, today })
      return 201
    }
    :forget(id) => @works.retain(work => work.id != id)
    :rename(id, reference) => {
      if @works.any(other => other.id != id and other.reference == reference) { return 409 }
      edit work = @works.first_where(one => one.id == id) else return 404
      before = replace(edit work.reference, reference)
      if before == reference { return 204 }
      for edit release in @releases {
        if release.evidence is not none { continue }
        if release.references.has(reference) { release.had_first.add(reference) }
        release.references = Set.of(release.references.map(one => if one == before {
          copy reference
        } else {
          copy one
        }))

        release.references.add_all(release.had_first)
      }
    }
    :change(at, add, remove) => {
      if @releases[at].evidence is not none { return 409 }
      @releases[at].references.add(add)
      @releases[at].references.retain(one => one != remove)
      @releases[at].had_first.retain(one => one != remove)
    }
    :sign_off(at) => {
      cleared = @list(@releases[at], :cleared)
      if @releases[at].evidence is not none or cleared.is_empty() { return 409 }
      if cleared.size < @releases[at].references.size { return 409 }
      @releases[at].evidence = cleared
    }
    :end_agreement(id, ends_before) => {
      edit agreement = @story.agreements[id - 1]
      agreement.period = Period { starts_on: agreement.period.starts_on, ends_before }
    }
  }

  204
}

// ## Tests

test "all that's shown about an author agrees with the model" {
  var statuses = Set<Status>(), reasons = Set<Reason>()
  for seed in 0..2000 {
    story = any_story(seed)
    for name in names {
      for today in 0..days {
        finding = authors.examine(story.records(), kernel, mail(name), day(today))
        expect finding == story.expected(name, today)

        statuses.add(finding.status)
        for one in finding.standings {
          if one is :uncovered(gap) { reasons.add(gap.reason) }
        }
      }
    }
  }

  expect statuses.size == Status.all.size and reasons.size == Reason.all.size
}

test "later acquisitions change nothing, unless an agreement says that it reaches back" (
  seed: Int,
) {
  var story = any_story(seed)
  for edit agreement in story.agreements { agreement.covers_before_acquisition = false }
  for today in 0..days {
    earlier = Story {
      ..story,
      acquisitions: story.acquisitions.filter(sale => sale.acquired_on <= day(today)),
    }

    for name in names {
      expect story.status(name, today) == earlier.status(name, today)
    }
  }
}

test "withdrawing approval ends cover from that day, and leaves earlier work alone" (seed: Int) {
  var story = any_story(seed)
  story.agreements.retain(agreement => agreement.party is :company(_))
  for end in 0..days {
    var withdrawn = copy story
    for edit approval in withdrawn.approvals {
      if not approval.period.has_ended_by(day(end)) {
        start = approval.period.starts_on
        approval.period = Period { starts_on: start, ends_before: max(start, day(end)) }
      }
    }

    for name in names {
      for today in 0..end {
        expect withdrawn.status(name, today) == story.status(name, today)
      }

      for today in end..days { expect withdrawn.status(name, today) != :covered }
    }
  }
}
