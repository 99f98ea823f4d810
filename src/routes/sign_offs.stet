// Signing off a release keeps the decisions that cleared it, as evidence.
import error
import json { Json, RawJson }
import sql { Row }
import server/db { Tx }
import server/http
import server/row
import server/verbs { Verbs }
import ../access { ReleaseManager, Reviewer }
import ../ids { ReleaseId }
import ../loading
import ../long_reads
import ../decisions/clearance { Clearance, Reading }
import ./releases

pub fn add_routes(edit router: http.Router<Text>) {
  router.with(long_reads.limits, group => {
    group.change_after("POST /releases/:id/sign-off", prepare, sign_off)
    group.read("GET /releases/:id/sign-off", show_sign_off)
  })
}

fn read_draft(by: Reviewer, edit tx: Tx, id: ReleaseId) -> Reading {
  at = row.required(tx.one<Moment>("select now()"))
  project = releases.find_draft(by, edit tx, id).project_id
  references = loading.references_of(by, edit tx, id)
  clearance.check_could_fit(references)
  contents = loading.draft(by, edit tx, project, references)
  Reading { release: id, at, contents }
}

// A large release takes seconds to decide. A transaction that long could lose every try to writes
// that have nothing to do with the release, so it's decided beforehand, from a snapshot.
fn prepare(
  by: ReleaseManager,
  take _key: http.CallKey,
  request: http.Request,
  id: ReleaseId,
) -> Clearance {
  reading = long_reads.snapshot(tx => read_draft(by.as_reviewer(), edit tx, id))
  request.compute(() => reading.clearance())
}

fn sign_off(by: ReleaseManager, edit tx: Tx, prepared: Clearance) {
  // What's saved is for a draft, and for the references that it has in this transaction.
  claim before save(_, _, saved) {
    releases.find_draft(id: saved.release) returned _
      and any loading.references_of(_, _, id) returned references {
        id == saved.release and references == saved.references
      }
  }

  long_reads.plan_afresh(edit tx)
  (reviewer, id) = (by.as_reviewer(), prepared.release)
  _ = releases.find_draft(reviewer, edit tx, id)
  if loading.references_of(reviewer, edit tx, id) == prepared.references {
    save(by, edit tx, prepared)
  } else {
    // The draft has been changed since the snapshot, so it's decided again. That may take longer
    // than the 3 s that a transaction is otherwise allowed between statements.
    _ = tx.one<Text>("select set_config('idle_in_transaction_session_timeout', '2min', true)")
    save(by, edit tx, read_draft(reviewer, edit tx, id).clearance())
  }
}

fn save(by: ReleaseManager, edit tx: Tx, passed: Clearance) {
  tx.execute("""
    insert into {by.sign_offs()} (release_id, signed_off_by, signed_off_at, cleared)
    values ({passed.release}, {by.account}, {passed.at}, {passed.cleared}::text::json)
    """)
}

// The decisions are sent as they were saved, so a later change to their type can't alter them.
data SignOff is Json, Row {
  signed_off_by: Int,
  signed_off_at: Moment,
  cleared: json.AsText<RawJson>,
}

fn show_sign_off(by: Reviewer, id: ReleaseId) -> SignOff {
  error.found(db.one<SignOff>("select * from {by.sign_offs()} where release_id = {id}"))
}
