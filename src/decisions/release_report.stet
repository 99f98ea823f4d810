// A release, and its report: the project's report on just its contributions, and what isn't
// recorded.
import format { Flat }
import json { Json }
import sql { Row }
import ../ids { ProjectId, ReleaseId }
import ./report { Report, Snapshot }
import ./verdicts { times_named }

pub type Status = draft | signed_off
pub Status is Json, Row

pub data Release is Row { id: ReleaseId, project_id: ProjectId, name: Text, status: Status }

// A release's references, and the contributions that they stand for, under those references.
pub data Contents { references: Set<Text>, recorded: Snapshot }

pub data ReleaseReport is Json { recorded: Flat<Report>, unrecorded: List<Text> }

spec fn is_unrecorded(contents: Contents, reference: Text) -> Bool {
  contents.references.has(reference)
    and every work in contents.recorded.contributions { work.reference != reference }
}

spec fn times_listed(shown: ReleaseReport, reference: Text) -> Int {
  times_named(shown.recorded.value.cleared, reference)
    + times_named(shown.recorded.value.uncovered, reference)
    + times_named(shown.recorded.value.ambiguous, reference)
    + shown.unrecorded.count(one => one == reference)
}

pub fn Contents.report(self) -> ReleaseReport {
  claim result.recorded.value == @recorded.report()
  claim every reference: Text {
    result.unrecorded.has(reference) == is_unrecorded(self, reference)
  }

  // The database has at most one contribution for each reference in a project.
  claim every reference in @references {
    if @recorded.contributions.count(work => work.reference == reference) <= 1 {
      times_listed(result, reference) == 1
    }
  }

  ReleaseReport { recorded: Flat(@recorded.report()), unrecorded: @unrecorded() }
}

// Text sorts by its UTF-8 bytes, which is code point order. A database's order may not be.
fn Contents.unrecorded(self) -> List<Text> {
  claim result.is_sorted()
  claim every reference: Text {
    result.count(one => one == reference) == if is_unrecorded(self, reference) { 1 } else { 0 }
  }

  found = Set.of(@recorded.contributions.map(work => copy work.reference))
  @references.difference(found).keys().sorted()
}
