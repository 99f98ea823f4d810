// Whether a draft may be signed off, and the evidence that its sign-off keeps.
import error
import json
import ../ids { ReleaseId }
import ./release_report { Contents }
import ./verdicts { Decision, is_every_author_covered }

// A draft as it was at one moment.
pub data Reading { release: ReleaseId, at: Moment, contents: Contents }

// Returns the decision on each of the references, or fails with 409 unless all are cleared.
fn cleared_decisions(contents: Contents) -> List<Decision> {
  spec works = contents.recorded.contributions
  spec records = contents.recorded.records
  claim succeeds
    == (contents.references.size > 0
      and (every reference in contents.references {
        any work in works { work.reference == reference }
      })
      and (every work in works { is_every_author_covered(records, work) }))

  claim if succeeds {
    result.size == works.size
      and every at in 0..works.size { result[at] == verdicts.decide(records, works[at]) }
  }

  // The harm: something ships with no decision in the evidence that clears it.
  claim if succeeds {
    every reference in contents.references {
      any decision in result {
        decision.reference == reference and decision.verdict == :cleared
      }
    }
  }

  if contents.references.is_empty() {
    fail error.conflict("The release is empty.", code: "empty_release")
  }

  shown = contents.report()
  lists = shown.recorded.value
  proof verdicts.has_its_references(lists.cleared, :cleared, records, works)
  proof verdicts.has_its_references(lists.uncovered, :uncovered, records, works)
  proof verdicts.has_its_references(lists.ambiguous, :ambiguous, records, works)
  prove every work in works {
    (verdicts.verdict_for(records, work) == :cleared) == is_every_author_covered(records, work)
  } by {
    unfold verdicts.verdict_for(records, work)
  }

  if lists.uncovered.size + lists.ambiguous.size + shown.unrecorded.size > 0 {
    fail error.with_sentence(
      error.conflict("The release isn't cleared.", code: "not_cleared"),
      `The release isn't cleared: {uncovered} uncovered, {ambiguous} ambiguous and {unrecorded} unrecorded.`,
      [
        ("uncovered", "{lists.uncovered.size}"),
        ("ambiguous", "{lists.ambiguous.size}"),
        ("unrecorded", "{shown.unrecorded.size}"),
      ],
    )
  }

  lists.cleared
}

// One statement can send 256 MiB, and the rest of the one in `sign_offs.save` takes 98 bytes of
// that. slow/largest_evidence.py tries both sides of this limit.
const max_evidence_size = (256 << 20) - 98

// The JSON of a list of decisions.
pub type Evidence = Text where it.size <= max_evidence_size

fn too_large() -> error.Error {
  error.conflict("Its evidence is too large to keep, so split the release.", code: "too_large")
}

// A decision has over 100 bytes besides its reference. If even that's too much, the draft may be
// too large to load.
pub fn check_could_fit(references: Set<Text>) {
  if references.map(one => json.encode(one).size + 100).sum() > max_evidence_size {
    fail too_large()
  }
}

fn evidence_of(decisions: List<Decision>) -> Evidence? {
  // Writing out far too much could use up the request's memory, so the parts are measured first.
  if decisions.sum(decision => json.encode(decision).size) > max_evidence_size { return none }
  Evidence.of(json.encode(decisions))
}

// All of these references were cleared at that moment.
pub data Clearance { release: ReleaseId, at: Moment, references: Set<Text>, cleared: Evidence }

pub fn Reading.clearance(self) -> Clearance {
  claim if succeeds {
    any cleared_decisions(contents) returned decisions {
      identical(contents, @contents) and result.cleared == json.encode(decisions)
    }
  }

  claim if succeeds {
    result.release == @release and result.at == @at and result.references == @contents.references
  }

  cleared = evidence_of(cleared_decisions(@contents)) else fail too_large()
  Clearance { release: @release, at: @at, references: @contents.references, cleared }
}
