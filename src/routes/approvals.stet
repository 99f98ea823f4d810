// A company's signers keep a list of approved authors for each of its agreements. No entry is ever
// deleted: one that was made by mistake is ended on its first day.
import error
import json { Json }
import sql { Row }
import server/db { Page, Tx }
import server/http { Created }
import server/row
import server/verbs { Verbs }
import ../access { Signer, Viewer }
import ../fields { Added, End, Named, Paging }
import ../ids { AgreementId, PersonId }
import ../period { Period }
import ../decisions/records { SavedAgreement }

pub fn add_routes(edit router: http.Router<Text>) {
  router.query("GET /agreements/:id/approvals", list_approvals)
  router.change("POST /agreements/:id/approvals", approve)
  router.change("PUT /approvals/:id/end", withdraw)
}

// `approved_by` and `ended_by` are accounts.
data SavedApproval is Row {
  id: Int,
  person_id: PersonId,
  period: Period,
  approved_by: Int,
  ended_by: Int?,
}

SavedApproval is Json { writes_null = true }

fn list_approvals(by: Viewer, edit tx: Tx, id: AgreementId, paging: Paging) -> Page<SavedApproval> {
  _ = error.found(tx.find<SavedAgreement>(by.agreements(), id))
  tx.page<SavedApproval>(by.approvals().where("agreement_id = {id}"), "id", paging.page())
}

data NewApproval is Json { person_id: PersonId, period: Period }

fn approve(by: Signer, edit tx: Tx, id: AgreementId, new: NewApproval) -> Created<Added> {
  _ = error.found(tx.find<SavedAgreement>(by.agreements(), id))
  if by.is_overruled(edit tx, id, new.person_id) {
    fail error.forbidden(
      "An owner of your company withdrew that person, so only it or a higher owner can approve them.",
      code: "withdrawn_by_owner",
    )
  }

  person = tx.find<Named>(by.people(), new.person_id)
  _ = error.check_field("person_id", person, "isn't someone who has worked for your company")

  Created(row.required(tx.execute_one<Added>("""
    insert into {by.approvals()} (agreement_id, person_id, starts_on, ends_before, approved_by)
    values ({id}, {new.person_id}, {new.period.starts_on}, {new.period.ends_before}, {by.account})
    returning id
    """)))
}

fn withdraw(by: Signer, edit tx: Tx, id: Int, end: End) {
  end.check(error.found(tx.find<SavedApproval>(by.approvals(), id)).period, can_grow: false)
  tx.must_change("""
    update {by.approvals()} set ends_before = {end.ends_before}, ended_by = {by.account}
    where id = {id}
    """)
}
