// Whether each contribution is cleared, and whose signatures are missing.
import json { Json }
import sql { Row }
import time { Date }
import ../email { Email }
import ../ids { ContributionId, ProjectId }
import ./authors { Finding, is_covered, is_uncovered, is_waiting_for }
import ./records { Party, Records }

pub data Contribution is Json, Row {
  id: ContributionId,
  project_id: ProjectId,
  reference: Text,
  written_on: Date,
  authors: List<Email>,
}

pub type Verdict = cleared | uncovered | ambiguous

pub data Decision is Json {
  id: ContributionId,
  reference: Text,
  written_on: Date,
  verdict: Verdict,
  authors: List<Finding>,
}

pub spec fn is_every_author_covered(records: Records, work: Contribution) -> Bool {
  work.authors.size > 0
    and every email in work.authors { is_covered(records, work.project_id, email, work.written_on) }
}

pub spec fn is_any_author_uncovered(records: Records, work: Contribution) -> Bool {
  any email in work.authors {
    is_uncovered(records, work.project_id, email, work.written_on)
  }
}

pub spec fn needs_signature(records: Records, work: Contribution, party: Party) -> Bool {
  any email in work.authors {
    is_waiting_for(records, work.project_id, email, work.written_on, party)
  }
}

// The contributions that need this party's signature, in their order.
pub spec fn held_up_by(
  records: Records,
  contributions: [Contribution],
  party: Party,
) -> [ContributionId] {
  contributions.filter(work => needs_signature(records, work, party)).map(work => work.id)
}

pub spec fn verdict_for(records: Records, work: Contribution) -> Verdict {
  opaque
  if is_every_author_covered(records, work) { return :cleared }
  if is_any_author_uncovered(records, work) { :uncovered } else { :ambiguous }
}

pub fn decide(records: Records, work: Contribution) -> Decision {
  claim result.id == work.id
  claim result.reference == work.reference and result.written_on == work.written_on

  // Rule 1. `verdict_for` puts these two in one term, for the claims about lists.
  claim (result.verdict == :cleared) == is_every_author_covered(records, work)
  claim (result.verdict == :uncovered) == is_any_author_uncovered(records, work)
  claim result.verdict == verdict_for(records, work) by { unfold verdict_for(records, work) }
  claim every party: Party {
    lacks_signature(result, party) == needs_signature(records, work, party)
  }

  claim if result.verdict == :uncovered { has_gap(result) }
  claim every party: Party {
    if lacks_signature(result, party) {
      result.verdict == :uncovered and authors.can_sign(records, party)
    }
  }

  claim result.authors
    == work.authors.map(email => authors.examine(records, work.project_id, email, work.written_on))

  findings =
    work.authors.map(email => authors.examine(records, work.project_id, email, work.written_on))

  // A missing signature outranks a doubt, since it's needed however the doubt is settled.
  verdict: Verdict = if findings.any(one => one.status == :uncovered) {
    :uncovered
  } else if not findings.is_empty() and findings.all(one => one.status == :covered) {
    :cleared
  } else {
    :ambiguous
  }

  Decision {
    id: work.id,
    reference: work.reference,
    written_on: work.written_on,
    verdict,
    authors: findings,
  }
}

// A new reference changes nothing else in a decision.
claim every records: Records, work: Contribution, reference: Text {
  if decide(records, work) returns before {
    if decide(records, Contribution { ..work, reference }) returns after {
      after == Decision { ..before, reference }
    }
  }
}

// The harm: work with an author who isn't covered gets cleared under some other name.
claim every records: Records, work: Contribution, reference: Text {
  if decide(records, Contribution { ..work, reference }) returns after {
    if after.verdict == :cleared { is_every_author_covered(records, work) }
  }
}

// ## The three lists

pub data Lists { cleared: List<Decision>, uncovered: List<Decision>, ambiguous: List<Decision> }

// The list has the decision on each contribution that should get this verdict, in their order.
pub spec fn is_list_of(
  decisions: [Decision],
  verdict: Verdict,
  records: Records,
  contributions: [Contribution],
) -> Bool {
  members = contributions.filter(work => verdict_for(records, work) == verdict)
  decisions.size == members.size
    and (every at in 0..members.size {
      decisions[at].reference == members[at].reference and decisions[at].verdict == verdict
    })
    and every at in 0..members.size { decisions[at] == decide(records, members[at]) }
}

// Such a list has the references of just the contributions that should get its verdict.
pub proof fn has_its_references(
  decisions: [Decision],
  verdict: Verdict,
  records: Records,
  contributions: [Contribution],
) {
  require is_list_of(decisions, verdict, records, contributions)
  claim every work in contributions {
    if verdict_for(records, work) == verdict {
      any decision in decisions {
        decision.reference == work.reference and decision.verdict == verdict
      }
    }
  }

  claim every decision in decisions {
    any work in contributions {
      work.reference == decision.reference and verdict_for(records, work) == verdict
    }
  }
}

pub spec fn times_in(decisions: [Decision], id: ContributionId) -> Int {
  decisions.count(decision => decision.id == id)
}

pub spec fn times_named(decisions: [Decision], reference: Text) -> Int {
  decisions.count(decision => decision.reference == reference)
}

pub fn sort_out(records: Records, contributions: [Contribution]) -> Lists {
  // None is lost, repeated or made up.
  claim every id: ContributionId {
    times_in(result.cleared, id) + times_in(result.uncovered, id) + times_in(result.ambiguous, id)
      == contributions.count(work => work.id == id)
  }

  claim every reference: Text {
    times_named(result.cleared, reference)
        + times_named(result.uncovered, reference)
        + times_named(result.ambiguous, reference)
      == contributions.count(work => work.reference == reference)
  }

  claim is_list_of(result.cleared, :cleared, records, contributions)
  claim is_list_of(result.uncovered, :uncovered, records, contributions)
  claim is_list_of(result.ambiguous, :ambiguous, records, contributions)
  claim every party: Party {
    waiting_for(result.uncovered, party) == held_up_by(records, contributions, party)
  }

  // These two follow from the claims above. The proofs of Snapshot.report's harms need them as
  // steps.
  claim every decision in result.uncovered { has_gap(decision) }
  claim every party: Party {
    if waiting_for(result.uncovered, party).size > 0 { authors.can_sign(records, party) }
  }

  var lists = Lists { cleared: [], uncovered: [], ambiguous: [] }
  for at, work in contributions {
    decision = decide(records, work)

    // Without this step, the claim about who is waited for takes a long search.
    proof both_grow_alike(records, contributions, at, lists.uncovered, decision)
    match decision.verdict {
      :cleared => lists.cleared.push(decision)
      :uncovered => lists.uncovered.push(decision)
      :ambiguous => lists.ambiguous.push(decision)
    }
  }

  lists
}

proof fn both_grow_alike(
  records: Records,
  contributions: [Contribution],
  at: Int,
  decisions: [Decision],
  next: Decision,
) {
  require 0 <= at < contributions.size
  claim every party: Party {
    held_up_by(records, contributions[..at + 1], party)
      == held_up_by(records, contributions[..at], party)
        + if needs_signature(records, contributions[at], party) {
          [contributions[at].id]
        } else {
          []
        }
  }

  claim every party: Party {
    waiting_for(decisions + [next], party)
      == waiting_for(decisions, party) + if lacks_signature(next, party) { [next.id] } else { [] }
  }
}

// ## Missing signatures

spec fn lacks_signature(decision: Decision, party: Party) -> Bool {
  any author in decision.authors { authors.names_as_missing(author, party) }
}

spec fn has_gap(decision: Decision) -> Bool {
  any author in decision.authors {
    author.status == :uncovered and any one in author.standings { one is :uncovered(_) }
  }
}

fn Decision.missing_parties(self) -> Set<Party> {
  claim every party: Party { result.has(party) == lacks_signature(self, party) }
  claim if has_gap(self) { not result.is_empty() }

  var parties = Set<Party>()
  for author in @authors {
    if author.status != :uncovered { continue }
    for one in author.standings {
      if one is :uncovered(gap) { parties.add(gap.missing_party) }
    }
  }

  parties
}

pub spec fn waiting_for(decisions: [Decision], party: Party) -> [ContributionId] {
  decisions.filter(decision => lacks_signature(decision, party)).map(decision => decision.id)
}

// A contribution that lacks two signatures is in two groups.
pub fn by_missing_party(uncovered: [Decision]) -> Map<Party, List<ContributionId>> {
  claim every party: Party { (result.get(party) else []) == waiting_for(uncovered, party) }
  claim every _, ids in result { ids.size > 0 }

  // These two follow from the first. The proofs of Snapshot.report's harms use them as steps.
  claim every party, ids in result {
    every id in ids {
      any decision in uncovered { decision.id == id and lacks_signature(decision, party) }
    }
  }

  claim every decision in uncovered {
    if has_gap(decision) {
      any _, ids in result { ids.has(decision.id) }
    }
  }

  var groups = Map<Party, List<ContributionId>>()
  for at, decision in uncovered {
    invariant every done in uncovered[..at] {
      if has_gap(done) {
        any _, ids in groups { ids.has(done.id) }
      }
    }

    add_to_groups(edit groups, decision.missing_parties(), decision.id)
  }

  groups
}

fn add_to_groups(
  edit groups: Map<Party, List<ContributionId>>,
  parties: Set<Party>,
  id: ContributionId,
) {
  claim every party: Party {
    (groups.get(party) else [])
      == ((old groups).get(party) else []) + if parties.has(party) { [id] } else { [] }
  }

  for party in parties { groups.get_or_insert(party, []).push(id) }
}
