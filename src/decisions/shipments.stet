// The work that a signed-off release's references stand for today. Its evidence names each
// contribution by id, so a later change of reference can't hide one.
import sql { Row }
import ../ids { ContributionId }
import ./verdicts { Contribution }

// A reference as it was signed off, and the contribution that the evidence names for it. That's
// only none if another program's evidence left the reference out.
pub data SignedReference is Row { reference: Text, named_id: ContributionId? }

// A signed-off reference, and the contribution that it stands for today. None means unrecorded.
pub data CurrentReference { reference: Str, current_id: ContributionId? }

// Which of a project's contributions exist today, and which one has each reference.
pub data Catalog { ids: Set<ContributionId>, holders: Map<Text, ContributionId> }

pub fn Catalog.new(works: [Contribution]) -> Catalog {
  claim every id: ContributionId {
    result.ids.has(id) == any work in works { work.id == id }
  }

  claim every work in works { result.holders.has(work.reference) }
  claim every reference, id in result.holders {
    any work in works { work.reference == reference and work.id == id }
  }

  Catalog {
    ids: Set.of(works.map(work => work.id)),
    holders: Map.of(works, work => (copy work.reference, work.id)),
  }
}

// `signed` is all of the release's references.
pub spec fn stands_for(
  kept: SignedReference,
  id: ContributionId,
  signed: [SignedReference],
  today: Catalog,
) -> Bool {
  if kept.named_id is some(named) and today.ids.has(named) { return id == named }
  today.holders.get(kept.reference) == id and every other in signed { other.named_id != id }
}

// Returns one release's references, with the contributions that they stand for today.
pub fn Catalog.follow(self, signed: [SignedReference]) -> List<CurrentReference> {
  claim result.size == signed.size
  claim every at in 0..signed.size {
    result[at].reference == signed[at].reference and every id: ContributionId {
      (result[at].current_id == id) == stands_for(signed[at], id, signed, self)
    }
  }

  named = Set.of(signed.filter_map(kept => kept.named_id))
  signed.map(kept => CurrentReference { reference: kept.reference, current_id: @find(kept, named) })
}

fn Catalog.find(self, kept: SignedReference, named: Set<ContributionId>) -> ContributionId? {
  if kept.named_id is some(id) and @ids.has(id) { return id }
  holder = try @holders.get(kept.reference)
  if named.has(holder) { none } else { holder }
}

// Returns those of `works` that a release stands for, under the references that were signed off.
pub fn as_signed(works: [Contribution], signed: [SignedReference]) -> List<Contribution> {
  claim every shown in result {
    any work in works {
      shown == Contribution { ..work, reference: shown.reference } and any kept in signed {
        kept.reference == shown.reference and stands_for(kept, work.id, signed, Catalog(works))
      }
    }
  }

  claim every work in works {
    every kept in signed {
      if stands_for(kept, work.id, signed, Catalog(works)) {
        any shown in result { shown.id == work.id }
      }
    }
  }

  // The harm: work that was shipped, and still exists, is left out of its release's report.
  claim every work in works {
    every kept in signed {
      if kept.named_id == work.id {
        any shown in result { shown.id == work.id }
      }
    }
  }

  var references = Map<ContributionId, Text>()
  for one in Catalog(works).follow(signed) {
    if one.current_id is some(id) { references[id] = one.reference }
  }

  works.filter_map(work => Contribution { ..work, reference: try references.get(work.id) })
}
