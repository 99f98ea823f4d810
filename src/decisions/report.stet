// The release manager's report: a project's three lists, and who still has to sign.
import json { Json }
import ../ids { ContributionId }
import ./records { Party, Records }
import ./verdicts { Contribution, Decision, held_up_by, is_list_of, times_in, times_named }

// Some of a project's contributions, and all that bears on them, as they were at one moment.
pub data Snapshot { contributions: List<Contribution>, records: Records, names: Map<Party, Text> }

pub data Report is Json {
  missing_signatures: List<Group>,
  uncovered: List<Decision>,
  ambiguous: List<Decision>,
  cleared: List<Decision>,
}

pub data Group is Json { party: Party, name: Text, contribution_ids: List<ContributionId> }

pub fn Snapshot.report(self) -> Report {
  claim is_list_of(result.cleared, :cleared, @records, @contributions)
  claim is_list_of(result.uncovered, :uncovered, @records, @contributions)
  claim is_list_of(result.ambiguous, :ambiguous, @records, @contributions)
  claim every id: ContributionId {
    times_in(result.cleared, id) + times_in(result.uncovered, id) + times_in(result.ambiguous, id)
      == @contributions.count(work => work.id == id)
  }

  claim every reference: Text {
    times_named(result.cleared, reference)
        + times_named(result.uncovered, reference)
        + times_named(result.ambiguous, reference)
      == @contributions.count(work => work.reference == reference)
  }

  // Each party who holds something up has one group, with all of that work and no other.
  claim every party: Party {
    (any group in result.missing_signatures { group.party == party })
      == (held_up_by(@records, @contributions, party).size > 0)
  }

  claim every later in 0..result.missing_signatures.size {
    every earlier in 0..later {
      result.missing_signatures[earlier].party != result.missing_signatures[later].party
    }
  }

  claim every group in result.missing_signatures {
    group.contribution_ids == held_up_by(@records, @contributions, group.party)
      and @names.get(group.party) == group.name
  }

  // The harms: work is held up with nobody to ask, or someone is asked about work that isn't held
  // up, or a company is asked that has been bought and can no longer sign.
  claim every decision in result.uncovered {
    any group in result.missing_signatures { group.contribution_ids.has(decision.id) }
  }

  claim every group in result.missing_signatures {
    every id in group.contribution_ids {
      any decision in result.uncovered { decision.id == id }
    }
  }

  claim every group in result.missing_signatures {
    if group.party is :company(company) { not @records.acquisitions.has(company) }
  }

  claim every at in 1..result.missing_signatures.size {
    result.missing_signatures[at - 1].contribution_ids.size
      >= result.missing_signatures[at].contribution_ids.size
  }

  verdicts.Lists { cleared, uncovered, ambiguous } =
    take verdicts.sort_out(@records, @contributions)
  var groups = verdicts.by_missing_party(uncovered).map((party, contribution_ids) => {
    name = @names.get(party) else panic("every party that can be missing has a name")
    Group { party, name, contribution_ids }
  })

  // The signature that holds up the most comes first.
  groups.sort_by(group => -group.contribution_ids.size)
  Report { missing_signatures: groups, uncovered, ambiguous, cleared }
}
