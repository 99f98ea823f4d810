// Coordinators record companies, and which acquired which.
import error
import json { Json }
import sql { Row }
import time { Date }
import server/db { Page, Tx }
import server/http { Created, SignedIn }
import server/verbs { Verbs }
import ../access { Coordinator }
import ../fields { Added, Name, Named, Paging }
import ../ids { CompanyId }
import ../decisions/ownership { Acquisition }

pub fn add_routes(edit router: http.Router<Text>) {
  router.read("GET /companies", list_companies)
  router.change("POST /companies", add_company)
  router.read("GET /acquisitions", list_acquisitions)
  router.change("POST /acquisitions", add_acquisition)
  router.change("PUT /acquisitions/:id/date", correct_date)
  router.change("DELETE /acquisitions/:id", remove_acquisition)
}

fn list_companies(_: SignedIn<Text>, paging: Paging) -> Page<Named> {
  db.page<Named>(access.companies(), "id", paging.page())
}

data NewCompany is Json { name: Name }

fn add_company(by: Coordinator, edit tx: Tx, new: NewCompany) -> Created<Added> {
  Created(
    tx.execute_one<Added>("""
      insert into {by.companies()} (name) values ({new.name})
      on conflict (name) do nothing returning id
      """)
      else fail error.conflict("A company has that name already.", code: "name_taken")
  )
}

// Fails with 400 unless the company that a request's field names exists.
pub fn check_exists(edit tx: Tx, field: Str, id: CompanyId) {
  _ = error.check_field(field, tx.find<Named>(access.companies(), id), "isn't a company")
}

data SavedAcquisition is Json, Row {
  id: Int,
  company_id: CompanyId,
  acquirer_id: CompanyId,
  acquired_on: Date,
}

fn list_acquisitions(_: SignedIn<Text>, paging: Paging) -> Page<SavedAcquisition> {
  db.page<SavedAcquisition>(access.acquisitions(), "id", paging.page())
}

// A deal that has only been announced mustn't clear anything, so its day has to have come.
fn add_acquisition(by: Coordinator, edit tx: Tx, new: Acquisition) -> Created<Added> {
  fields.check_has_come("acquired_on", new.acquired_on)
  check_exists(edit tx, "company_id", new.company_id)
  check_exists(edit tx, "acquirer_id", new.acquirer_id)
  error.check(new.company_id != new.acquirer_id, "A company can't acquire itself.")

  Created(
    tx.execute_one<Added>("""
      insert into {by.acquisitions()} (company_id, acquirer_id, acquired_on)
      values ({new.company_id}, {new.acquirer_id}, {new.acquired_on})
      on conflict (company_id) do nothing returning id
      """)
      else fail error.conflict("That company has been acquired already.", code: "already_acquired")
  )
}

data NewDate is Json { acquired_on: Date }

// The database keeps the days in order along a chain of owners, as it does for a new acquisition.
fn correct_date(by: Coordinator, edit tx: Tx, id: Int, new: NewDate) {
  fields.check_has_come("acquired_on", new.acquired_on)
  tx.must_change("update {by.acquisitions()} set acquired_on = {new.acquired_on} where id = {id}")
}

data Obstacle is Row { id: Int, agreement_id: Int }

// An approval that outlasted its signer's right would clear work on a stranger's word.
fn remove_acquisition(by: Coordinator, edit tx: Tx, id: Int) {
  sale = error.found(tx.one<Acquisition>("select * from {by.acquisitions()} where id = {id}"))
  obstacles = tx.all<Obstacle>(
    "select id, agreement_id from {by.approvals_resting_on(sale)} order by id limit 20"
  )

  if not obstacles.is_empty() {
    names = obstacles.map(one => "approval {one.id} under agreement {one.agreement_id}")
    fail error.with_sentence(
      error.conflict("Approvals rest on that acquisition.", code: "has_approvals"),
      `Approvals rest on that acquisition. Have a signer end each on its first day, starting with: {names}.`,
      [("names", names.join(", "))],
    )
  }

  tx.must_change("delete from {by.acquisitions()} where id = {id}")
}
