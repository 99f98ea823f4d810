// The signed-off releases that have a reference which isn't cleared today.
import json { Json }
import server/db { Tx }
import server/http
import server/verbs { Verbs }
import ./access { Reviewer }
import ./ids { ProjectId, ReleaseId }
import ./projects
import ./release_report { Contents, has_verdict, is_unrecorded }
import ./releases { Release }
import ./report
import ./verdicts

pub fn add_routes(edit router: http.Router<Text>) {
  router.with(report.limits, group => {
    group.read("GET /projects/:id/affected-releases", list_affected)
  })
}

// The references that aren't cleared.
data Problems { uncovered: Set<Text>, ambiguous: Set<Text>, unrecorded: Set<Text> }

fn problems_in(contents: Contents) -> Problems {
  claim every reference: Text {
    result.uncovered.has(reference) == has_verdict(contents, reference, :uncovered)
      and result.ambiguous.has(reference) == has_verdict(contents, reference, :ambiguous)
      and result.unrecorded.has(reference) == is_unrecorded(contents, reference)
  }

  shown = contents.report()
  spec works = contents.recorded.contributions
  spec records = contents.recorded.records
  proof verdicts.has_its_references(shown.recorded.value.uncovered, :uncovered, records, works)
  proof verdicts.has_its_references(shown.recorded.value.ambiguous, :ambiguous, records, works)
  Problems {
    uncovered: Set.of(shown.recorded.value.uncovered.map(decision => copy decision.reference)),
    ambiguous: Set.of(shown.recorded.value.ambiguous.map(decision => copy decision.reference)),
    unrecorded: Set.of(shown.unrecorded),
  }
}

data Affected is Json {
  id: ReleaseId,
  name: Text,
  uncovered: List<Text>,
  ambiguous: List<Text>,
  unrecorded: List<Text>,
}

fn Problems.effect_on(self, release: Release, references: Set<Text>) -> Affected? {
  claim (result is not none) == any reference in references {
    @uncovered.has(reference) or @ambiguous.has(reference) or @unrecorded.has(reference)
  }

  claim if result is some(shown) {
    every one: Text {
      shown.uncovered.has(one) == (references.has(one) and @uncovered.has(one))
        and shown.ambiguous.has(one) == (references.has(one) and @ambiguous.has(one))
        and shown.unrecorded.has(one) == (references.has(one) and @unrecorded.has(one))
    }
  }

  uncovered = references.intersection(@uncovered).keys().sorted()
  ambiguous = references.intersection(@ambiguous).keys().sorted()
  unrecorded = references.intersection(@unrecorded).keys().sorted()
  if uncovered.is_empty() and ambiguous.is_empty() and unrecorded.is_empty() { return none }
  Affected { id: release.id, name: release.name, uncovered, ambiguous, unrecorded }
}

data AllAffected is Json { items: List<Affected> }

// Releases often share most of their references. So each reference is decided once, and the
// releases are then gone through one at a time.
fn list_affected(by: Reviewer, request: http.Request, id: ProjectId) -> AllAffected {
  var no_stream = ()
  db.long_snapshot(edit no_stream, (tx, _) => {
    projects.check_exists(edit tx, id)
    shipped = releases.signed_off_in(by, edit tx, id)
    var everything = Set<Text>()
    for release in shipped {
      everything.add_all(releases.references_of(by, edit tx, release.id))
    }

    contents = release_report.load(by, edit tx, id, everything)
    problems = request.compute(() => problems_in(contents))
    var items = List<Affected>()
    for release in shipped {
      references = releases.references_of(by, edit tx, release.id)
      if problems.effect_on(release, references) is some(affected) { items.push(affected) }
    }

    AllAffected { items }
  })
}
