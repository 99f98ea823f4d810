// The work that a signed-off release's references stand for today. Its evidence names each
// contribution by id, so a later change of reference can't hide one.
import sql { Row }
import ./ids { ContributionId }
import ./report
import ./verdicts { Contribution }

// A reference as it was signed off, and a contribution that it stands for.
pub data Entry is Row { reference: Text, contribution_id: ContributionId? }

// Which of a project's contributions exist today, and which one has each reference.
pub data Catalog { ids: Set<ContributionId>, holders: Map<Text, ContributionId> }

pub fn Catalog.new(works: [Contribution]) -> Catalog {
  claim every id: ContributionId {
    result.ids.has(id) == any work in works { work.id == id }
  }

  claim every work in works { result.holders.has(work.reference) }
  claim every reference, id in result.holders {
    any work in works { work.reference == reference and work.id == id }
  }

  Catalog {
    ids: Set.of(works.map(work => work.id)),
    holders: Map.of(works, work => (copy work.reference, work.id)),
  }
}

// `signed` is all of the release's entries.
pub spec fn stands_for(entry: Entry, id: ContributionId, signed: [Entry], today: Catalog) -> Bool {
  if entry.contribution_id is some(named) and today.ids.has(named) { return id == named }
  today.holders.get(entry.reference) == id and every other in signed { other.contribution_id != id }
}

// Returns one release's entries, with the contributions that they stand for today.
pub fn Catalog.follow(self, take signed: List<Entry>) -> List<Entry> {
  claim result.size == signed.size
  claim every at in 0..signed.size {
    result[at].reference == signed[at].reference and every id: ContributionId {
      (result[at].contribution_id == id) == stands_for(signed[at], id, signed, self)
    }
  }

  named = Set.of(signed.filter_map(entry => entry.contribution_id))
  for edit entry in signed { entry.contribution_id = @find(entry, named) }
  signed
}

fn Catalog.find(self, entry: Entry, named: Set<ContributionId>) -> ContributionId? {
  if entry.contribution_id is some(id) and @ids.has(id) { return id }
  holder = try @holders.get(entry.reference)
  if named.has(holder) { none } else { holder }
}

// Returns those of `works` that a release stands for, under the references that were signed off.
pub fn as_signed(works: [Contribution], signed: [Entry]) -> List<Contribution> {
  claim every shown in result {
    any work in works {
      shown == Contribution { ..work, reference: shown.reference } and any entry in signed {
        entry.reference == shown.reference and stands_for(entry, work.id, signed, Catalog(works))
      }
    }
  }

  claim every work in works {
    every entry in signed {
      if stands_for(entry, work.id, signed, Catalog(works)) {
        any shown in result { shown.id == work.id }
      }
    }
  }

  // The harm: work that was shipped, and still exists, is left out of its release's report.
  claim every work in works {
    every entry in signed {
      if entry.contribution_id == work.id {
        any shown in result { shown.id == work.id }
      }
    }
  }

  var references = Map<ContributionId, Text>()
  for entry in Catalog(works).follow(signed) {
    if entry.contribution_id is some(id) { references[id] = entry.reference }
  }

  works.filter_map(work => Contribution { ..work, reference: try references.get(work.id) })
}
