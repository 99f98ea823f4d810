// The signed-off releases that have a reference which isn't cleared today.
import json { Json }
import ../ids { ContributionId, ReleaseId }
import ./release_report { Release }
import ./report { Snapshot }
import ./shipments { Catalog, CurrentReference, SignedReference }
import ./verdicts { Verdict, is_every_author_covered, verdict_for }

// The contributions that aren't cleared.
pub data Problems { uncovered: Set<ContributionId>, ambiguous: Set<ContributionId> }

spec fn has_verdict(recorded: Snapshot, id: ContributionId, verdict: Verdict) -> Bool {
  any work in recorded.contributions {
    work.id == id and verdict_for(recorded.records, work) == verdict
  }
}

pub fn problems_in(recorded: Snapshot) -> Problems {
  claim every id: ContributionId {
    result.uncovered.has(id) == has_verdict(recorded, id, :uncovered)
      and result.ambiguous.has(id) == has_verdict(recorded, id, :ambiguous)
  }

  // This follows from the first claim. The proof of the harm below needs it as a step.
  claim every work in recorded.contributions {
    is_every_author_covered(recorded.records, work)
      or result.uncovered.has(work.id)
      or result.ambiguous.has(work.id)
  }

  var problems = Problems { uncovered: Set(), ambiguous: Set() }
  for work in recorded.contributions {
    match verdicts.decide(recorded.records, work).verdict {
      :cleared => {}
      :uncovered => problems.uncovered.add(work.id)
      :ambiguous => problems.ambiguous.add(work.id)
    }
  }

  problems
}

pub data Affected is Json {
  id: ReleaseId,
  name: Text,
  uncovered: List<Text>,
  ambiguous: List<Text>,
  unrecorded: List<Text>,
}

fn is_among(one: CurrentReference, ids: Set<ContributionId>) -> Bool {
  one.current_id is some(id) and ids.has(id)
}

fn sorted_references(current: [CurrentReference]) -> List<Text> {
  current.map(one => copy one.reference).sorted()
}

// `current` is all of the release's references. Returns none if they're all cleared.
pub fn Problems.effect_on(self, release: Release, current: [CurrentReference]) -> Affected? {
  claim (result is not none) == any one in current {
    is_among(one, @uncovered) or is_among(one, @ambiguous) or one.current_id is none
  }

  claim if result is some(shown) {
    every reference: Text {
      shown.uncovered.has(reference)
          == (any one in current { one.reference == reference and is_among(one, @uncovered) })
        and shown.ambiguous.has(reference)
          == (any one in current { one.reference == reference and is_among(one, @ambiguous) })
        and shown.unrecorded.has(reference)
          == (any one in current { one.reference == reference and one.current_id is none })
    }
  }

  uncovered = sorted_references(current.filter(one => is_among(one, @uncovered)))
  ambiguous = sorted_references(current.filter(one => is_among(one, @ambiguous)))
  unrecorded = sorted_references(current.filter(one => one.current_id is none))
  if uncovered.is_empty() and ambiguous.is_empty() and unrecorded.is_empty() { return none }
  Affected { id: release.id, name: release.name, uncovered, ambiguous, unrecorded }
}

// The harm: shipped work has an author who isn't covered, and its release doesn't say so. Nothing
// is assumed here about what any work is called today.
claim every recorded: Snapshot, release: Release, signed: List<SignedReference> {
  if problems_in(recorded) returns problems {
    if Catalog(recorded.contributions) returns today {
      if today.follow(signed) returns current {
        if problems.effect_on(release, current) returns effect {
          every work in recorded.contributions {
            is_every_author_covered(recorded.records, work) or every kept in signed {
              if kept.named_id == work.id { warns_of(effect, kept.reference) }
            }
          }
        }
      }
    }
  }
}

spec fn warns_of(effect: Affected?, reference: Text) -> Bool {
  effect is some(shown) and (shown.uncovered.has(reference) or shown.ambiguous.has(reference))
}
