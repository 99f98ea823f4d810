// A reviewer asks for a project's report, a release's report, or the releases that are affected.
import error
import json { Json }
import time { Date }
import server/http
import server/verbs { Verbs }
import ../access { Reviewer }
import ../ids { ProjectId, ReleaseId }
import ../loading
import ../long_reads
import ../decisions/affected { Affected }
import ../decisions/release_report { Contents }
import ../decisions/report { Snapshot }
import ../decisions/shipments { Catalog, SignedReference }
import ./projects
import ./releases

pub fn add_routes(edit router: http.Router<Text>) {
  router.with(long_reads.limits, group => {
    group.read("GET /projects/:id/report", show_project_report)
    group.read("GET /releases/:id/report", show_release_report)
    group.read("GET /projects/:id/affected-releases", list_affected)
  })
}

data Written is http.Query { written_from: Date? = none, written_before: Date? = none }

fn show_project_report(
  by: Reviewer,
  request: http.Request,
  id: ProjectId,
  written: Written,
) -> http.Response {
  // What's sent is the report on the rows that were loaded for this project and these dates.
  claim if succeeds {
    last http.json(200, _) returned reply and identical(reply, result)
  }

  claim before loading.work_between(_, _, project, from, until) {
    project == id and from == written.written_from and until == written.written_before
  }

  claim before http.json(_, body) {
    last long_reads.snapshot<Snapshot>(_) returned loaded and body == json.encode(loaded.report())
  }

  // An empty report would look like a release with nothing left to sign.
  if (written.written_from, written.written_before) is (some(first), some(end)) {
    error.check(first < end, "written_before has to be after written_from.")
  }

  snapshot = long_reads.snapshot(tx => {
    projects.check_exists(edit tx, id)
    loading.work_between(by, edit tx, id, written.written_from, written.written_before)
  })

  encoded = request.compute(() => json.encode(snapshot.report()))
  prove encoded == json.encode(snapshot.report())
  http.json(200, encoded)
}

fn show_release_report(by: Reviewer, request: http.Request, id: ReleaseId) -> http.Response {
  claim if succeeds {
    last http.json(200, _) returned reply and identical(reply, result)
  }

  claim before http.json(_, body) {
    last long_reads.snapshot<Contents>(_) returned loaded and body == json.encode(loaded.report())
  }

  contents = long_reads.snapshot(tx => {
    release = releases.find(by, edit tx, id)
    match release.status {
      :draft =>
        loading.draft(by, edit tx, release.project_id, loading.references_of(by, edit tx, id))
      :signed_off => loading.signed_off(by, edit tx, release.project_id, id)
    }
  })

  http.json(200, request.compute(() => json.encode(contents.report())))
}

data AllAffected is Json { items: List<Affected> }

// Releases often share most of their work. So each contribution is decided once, and the releases
// are then gone through one at a time.
fn list_affected(by: Reviewer, request: http.Request, id: ProjectId) -> AllAffected {
  long_reads.snapshot(tx => {
    projects.check_exists(edit tx, id)
    shipped = releases.signed_off_in(by, edit tx, id)
    var everything = Set<SignedReference>()
    for release in shipped {
      everything.extend(loading.signed_references(by, edit tx, release.id))
    }

    recorded = loading.candidates_for(by, edit tx, id, everything.keys())
    (today, problems) =
      request.compute(() => (Catalog(recorded.contributions), affected.problems_in(recorded)))
    var items = List<Affected>()
    for release in shipped {
      signed = loading.signed_references(by, edit tx, release.id)
      if problems.effect_on(release, today.follow(signed)) is some(effect) { items.push(effect) }
    }

    AllAffected { items }
  })
}
