// Signing off a release keeps the decisions that cleared it, as evidence.
import error
import json { Json, RawJson }
import sql { Row }
import server/db { Tx }
import server/http
import server/row
import server/verbs { Verbs }
import ./access { ReleaseManager, Reviewer }
import ./loading
import ./long_reads
import ./ids { ReleaseId }
import ./release_report { Contents }
import ./releases
import ./report
import ./verdicts { Decision, is_every_author_covered }

pub fn add_routes(edit router: http.Router<Text>) {
  router.with(long_reads.limits, group => {
    group.change_after("POST /releases/:id/sign-off", prepare, sign_off)
    group.read("GET /releases/:id/sign-off", show_sign_off)
  })
}

// A draft as it was at one moment.
data Reading { release: ReleaseId, at: Moment, contents: Contents }

fn read_draft(by: Reviewer, edit tx: Tx, id: ReleaseId) -> Reading {
  at = row.required(tx.one<Moment>("select now()"))
  project = releases.find_draft(by, edit tx, id).project_id
  references = loading.references_of(by, edit tx, id)
  check_could_fit(references)
  contents = loading.draft(by, edit tx, project, references)
  Reading { release: id, at, contents }
}

// Returns the decision on each of the references, or fails with 409 unless all are cleared.
fn cleared_decisions(contents: Contents) -> List<Decision> {
  spec works = contents.recorded.contributions
  spec records = contents.recorded.records
  claim succeeds
    == (contents.references.size > 0
      and (every reference in contents.references {
        any work in works { work.reference == reference }
      })
      and (every work in works { is_every_author_covered(records, work) }))

  claim if succeeds {
    result.size == works.size
      and every at in 0..works.size { result[at] == verdicts.decide(records, works[at]) }
  }

  // The harm: something ships with no decision in the evidence that clears it.
  claim if succeeds {
    every reference in contents.references {
      any decision in result {
        decision.reference == reference and decision.verdict == :cleared
      }
    }
  }

  if contents.references.is_empty() {
    fail error.conflict("The release is empty.", code: "empty_release")
  }

  shown = contents.report()
  lists = shown.recorded.value
  proof verdicts.has_its_references(lists.cleared, :cleared, records, works)
  proof verdicts.has_its_references(lists.uncovered, :uncovered, records, works)
  proof verdicts.has_its_references(lists.ambiguous, :ambiguous, records, works)
  prove every work in works {
    (verdicts.verdict_for(records, work) == :cleared) == is_every_author_covered(records, work)
  } by {
    unfold verdicts.verdict_for(records, work)
  }

  if lists.uncovered.size + lists.ambiguous.size + shown.unrecorded.size > 0 {
    fail error.with_sentence(
      error.conflict("The release isn't cleared.", code: "not_cleared"),
      `The release isn't cleared: {uncovered} uncovered, {ambiguous} ambiguous and {unrecorded} unrecorded.`,
      [
        ("uncovered", "{lists.uncovered.size}"),
        ("ambiguous", "{lists.ambiguous.size}"),
        ("unrecorded", "{shown.unrecorded.size}"),
      ],
    )
  }

  lists.cleared
}

// One statement can send 256 MiB, and the rest of the one in `save` takes 98 bytes of that.
// slow/largest_evidence.py tries both sides of this limit.
const max_evidence_size = (256 << 20) - 98

// The JSON of a list of decisions.
type Evidence = Text where it.size <= max_evidence_size

fn too_large() -> error.Error {
  error.conflict("Its evidence is too large to keep, so split the release.", code: "too_large")
}

// A decision has over 100 bytes besides its reference. If even that's too much, the draft may be
// too large to load.
fn check_could_fit(references: Set<Text>) {
  if references.map(one => json.encode(one).size + 100).sum() > max_evidence_size {
    fail too_large()
  }
}

fn evidence_of(decisions: List<Decision>) -> Evidence? {
  // Writing out far too much could use up the request's memory, so the parts are measured first.
  if decisions.sum(decision => json.encode(decision).size) > max_evidence_size { return none }
  Evidence.of(json.encode(decisions))
}

// All of these references were cleared at that moment.
data Clearance { release: ReleaseId, at: Moment, references: Set<Text>, cleared: Evidence }

fn Reading.clearance(self) -> Clearance {
  claim if succeeds {
    any cleared_decisions(contents) returned decisions {
      identical(contents, @contents) and result.cleared == json.encode(decisions)
    }
  }

  claim if succeeds {
    result.release == @release and result.at == @at and result.references == @contents.references
  }

  cleared = evidence_of(cleared_decisions(@contents)) else fail too_large()
  Clearance { release: @release, at: @at, references: @contents.references, cleared }
}

// A large release takes seconds to decide. A transaction that long could lose every try to writes
// that have nothing to do with the release, so it's decided beforehand, from a snapshot.
fn prepare(
  by: ReleaseManager,
  take _key: http.CallKey,
  request: http.Request,
  id: ReleaseId,
) -> Clearance {
  reading = long_reads.snapshot(tx => read_draft(by.as_reviewer(), edit tx, id))
  request.compute(() => reading.clearance())
}

fn sign_off(by: ReleaseManager, edit tx: Tx, prepared: Clearance) {
  // What's saved is for a draft, and for the references that it has in this transaction.
  claim before save(_, _, clearance) {
    releases.find_draft(id: clearance.release) returned _
      and any loading.references_of(_, _, id) returned references {
        id == clearance.release and references == clearance.references
      }
  }

  long_reads.plan_afresh(edit tx)
  (reviewer, id) = (by.as_reviewer(), prepared.release)
  _ = releases.find_draft(reviewer, edit tx, id)
  if loading.references_of(reviewer, edit tx, id) == prepared.references {
    save(by, edit tx, prepared)
  } else {
    // The draft has been changed since the snapshot, so it's decided again. That may take longer
    // than the 3 s that a transaction is otherwise allowed between statements.
    _ = tx.one<Text>("select set_config('idle_in_transaction_session_timeout', '2min', true)")
    save(by, edit tx, read_draft(reviewer, edit tx, id).clearance())
  }
}

fn save(by: ReleaseManager, edit tx: Tx, clearance: Clearance) {
  tx.execute("""
    insert into {by.sign_offs()} (release_id, signed_off_by, signed_off_at, cleared)
    values ({clearance.release}, {by.account}, {clearance.at}, {clearance.cleared}::text::json)
    """)
}

// The decisions are sent as they were saved, so a later change to their type can't alter them.
data SignOff is Json, Row {
  signed_off_by: Int,
  signed_off_at: Moment,
  cleared: json.AsText<RawJson>,
}

fn show_sign_off(by: Reviewer, id: ReleaseId) -> SignOff {
  error.found(db.one<SignOff>("select * from {by.sign_offs()} where release_id = {id}"))
}
