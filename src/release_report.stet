// A release's report: the project's report on just its contributions, and what isn't recorded.
import format { Flat }
import json { Json }
import server/http
import server/verbs { Verbs }
import ./access { Reviewer }
import ./loading
import ./long_reads
import ./ids { ProjectId, ReleaseId }
import ./releases { Release }
import ./report { Report, Snapshot }
import ./shipments
import ./verdicts { times_named }

pub fn add_routes(edit router: http.Router<Text>) {
  router.with(long_reads.limits, group => group.read("GET /releases/:id/report", show_report))
}

fn show_report(by: Reviewer, request: http.Request, id: ReleaseId) -> http.Response {
  claim if succeeds {
    last http.json(200, _) returned reply and identical(reply, result)
  }

  claim before http.json(_, body) {
    last long_reads.snapshot<Contents>(_) returned loaded and body == json.encode(loaded.report())
  }

  contents = long_reads.snapshot(tx => {
    release = releases.find(by, edit tx, id)
    match release.status {
      :draft =>
        loading.draft(by, edit tx, release.project_id, loading.references_of(by, edit tx, id))
      :signed_off => loading.signed_off(by, edit tx, release.project_id, id)
    }
  })

  http.json(200, request.compute(() => json.encode(contents.report())))
}

// A release's references, and the contributions that they stand for, under those references.
pub data Contents { references: Set<Text>, recorded: Snapshot }

pub data ReleaseReport is Json { recorded: Flat<Report>, unrecorded: List<Text> }

spec fn is_unrecorded(contents: Contents, reference: Text) -> Bool {
  contents.references.has(reference)
    and every work in contents.recorded.contributions { work.reference != reference }
}

spec fn times_listed(shown: ReleaseReport, reference: Text) -> Int {
  times_named(shown.recorded.value.cleared, reference)
    + times_named(shown.recorded.value.uncovered, reference)
    + times_named(shown.recorded.value.ambiguous, reference)
    + shown.unrecorded.count(one => one == reference)
}

pub fn Contents.report(self) -> ReleaseReport {
  claim result.recorded.value == @recorded.report()
  claim every reference: Text {
    result.unrecorded.has(reference) == is_unrecorded(self, reference)
  }

  // The database has at most one contribution for each reference in a project.
  claim every reference in @references {
    if @recorded.contributions.count(work => work.reference == reference) <= 1 {
      times_listed(result, reference) == 1
    }
  }

  ReleaseReport { recorded: Flat(@recorded.report()), unrecorded: @unrecorded() }
}

// Text sorts by its UTF-8 bytes, which is code point order. A database's order may not be.
fn Contents.unrecorded(self) -> List<Text> {
  claim result.is_sorted()
  claim every reference: Text {
    result.count(one => one == reference) == if is_unrecorded(self, reference) { 1 } else { 0 }
  }

  found = Set.of(@recorded.contributions.map(work => copy work.reference))
  @references.difference(found).keys().sorted()
}
