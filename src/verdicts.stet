// Whether each contribution is cleared, and whose signatures are missing.
import json { Json }
import sql { Row }
import time { Date }
import ./authors { Finding, is_covered }
import ./email { Email }
import ./ids { ContributionId, ProjectId }
import ./records { Party, Records }

pub data Contribution is Json, Row {
  id: ContributionId,
  project_id: ProjectId,
  reference: Text,
  written_on: Date,
  authors: List<Email>,
}

pub type Verdict = cleared | uncovered | ambiguous

pub data Decision is Json {
  id: ContributionId,
  reference: Text,
  written_on: Date,
  verdict: Verdict,
  authors: List<Finding>,
}

pub spec fn is_every_author_covered(records: Records, work: Contribution) -> Bool {
  work.authors.size > 0
    and every email in work.authors { is_covered(records, work.project_id, email, work.written_on) }
}

pub fn decide(records: Records, work: Contribution) -> Decision {
  claim result.id == work.id
  claim result.authors.map(one => one.email) == work.authors
  claim (result.verdict == :cleared) == is_every_author_covered(records, work)
  claim (result.verdict == :uncovered) == any one in result.authors { one.status == :uncovered }

  findings =
    work.authors.map(email => authors.examine(records, work.project_id, email, work.written_on))

  // A missing signature outranks a doubt, since it's needed however the doubt is settled.
  verdict: Verdict = if findings.any(one => one.status == :uncovered) {
    :uncovered
  } else if not findings.is_empty() and findings.all(one => one.status == :covered) {
    :cleared
  } else {
    :ambiguous
  }

  Decision {
    id: work.id,
    reference: work.reference,
    written_on: work.written_on,
    verdict,
    authors: findings,
  }
}

// ## The three lists

pub data Lists { cleared: List<Decision>, uncovered: List<Decision>, ambiguous: List<Decision> }

spec fn times_in(decisions: [Decision], id: ContributionId) -> Int {
  decisions.count(decision => decision.id == id)
}

pub fn sort_out(records: Records, contributions: [Contribution]) -> Lists {
  // None is lost, repeated or made up.
  claim every id: ContributionId {
    times_in(result.cleared, id) + times_in(result.uncovered, id) + times_in(result.ambiguous, id)
      == contributions.count(work => work.id == id)
  }

  claim every id: ContributionId {
    times_in(result.cleared, id)
      == contributions.count(work => work.id == id and is_every_author_covered(records, work))
  }

  claim every decision in result.uncovered { decision.verdict == :uncovered }
  claim every decision in result.ambiguous { decision.verdict == :ambiguous }

  var lists = Lists { cleared: [], uncovered: [], ambiguous: [] }
  for at, work in contributions {
    // The cleared list has just the covered contributions among those seen so far.
    invariant every id: ContributionId {
      times_in(lists.cleared, id) == contributions[..at].count(
        done => done.id == id and is_every_author_covered(records, done)
      )
    }

    decision = decide(records, work)
    match decision.verdict {
      :cleared => lists.cleared.push(decision)
      :uncovered => lists.uncovered.push(decision)
      :ambiguous => lists.ambiguous.push(decision)
    }
  }

  lists
}

// ## Missing signatures

// An author who is in doubt doesn't count, since nobody knows yet who has to sign for them.
spec fn lacks_signature(decision: Decision, party: Party) -> Bool {
  any author in decision.authors {
    author.status == :uncovered
      and any one in author.standings { one is :uncovered(gap) and gap.missing_party == party }
  }
}

fn Decision.missing_parties(self) -> Set<Party> {
  claim every party: Party { result.has(party) == lacks_signature(self, party) }

  var parties = Set<Party>()
  for author in @authors {
    if author.status != :uncovered { continue }
    for one in author.standings {
      if one is :uncovered(gap) { parties.add(gap.missing_party) }
    }
  }

  parties
}

spec fn waiting_for(decisions: [Decision], party: Party) -> [ContributionId] {
  decisions.filter(decision => lacks_signature(decision, party)).map(decision => decision.id)
}

// A contribution that lacks two signatures is in two groups.
pub fn by_missing_party(uncovered: [Decision]) -> Map<Party, List<ContributionId>> {
  claim every party: Party { (result.get(party) else []) == waiting_for(uncovered, party) }

  var groups = Map<Party, List<ContributionId>>()
  for decision in uncovered {
    add_to_groups(edit groups, decision.missing_parties(), decision.id)
  }

  groups
}

fn add_to_groups(
  edit groups: Map<Party, List<ContributionId>>,
  parties: Set<Party>,
  id: ContributionId,
) {
  claim every party: Party {
    (groups.get(party) else [])
      == ((old groups).get(party) else []) + if parties.has(party) { [id] } else { [] }
  }

  for party in parties { groups.get_or_insert(party, []).push(id) }
}
