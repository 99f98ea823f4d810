// Coordinators record signed agreements, and their withdrawals. None is ever deleted: one that was
// entered by mistake is ended on its first day.
import error
import json { Json }
import time { Date }
import server/db { Page, Tx }
import server/http { Created }
import server/row
import server/verbs { Verbs }
import ../access { Coordinator, Viewer }
import ../fields { Added, End, Named, Paging }
import ../ids { AgreementId, CompanyId, PersonId, ProjectId }
import ../period { Period }
import ../decisions/records { Agreement, Party, SavedAgreement }
import ./companies
import ./projects

pub fn add_routes(edit router: http.Router<Text>) {
  router.read("GET /agreements", list_agreements)
  router.change("POST /projects/:id/agreements", add_agreement)
  router.change("PUT /agreements/:id/end", withdraw)
}

data Filter is http.Query { project_id: ProjectId? = none }

fn list_agreements(by: Viewer, filter: Filter, paging: Paging) -> Page<Agreement> {
  var rows = by.agreements()
  if filter.project_id is some(project) { rows = rows.where("project_id = {project}") }
  page = db.page<SavedAgreement>(rows, "id", paging.page())
  Page { items: page.items.map(saved => saved.terms()), next: page.next }
}

// By default, an agreement covers work from the day it's signed, and says nothing of acquisitions.
data NewAgreement is Json {
  party: Party,
  signed_on: Date,
  period: Period? = none,
  covers_before_acquisition: Bool = false,
  survives_acquisition: Bool = false,
}

fn add_agreement(by: Coordinator, edit tx: Tx, id: ProjectId, new: NewAgreement) -> Created<Added> {
  projects.check_exists(edit tx, id)
  fields.check_has_come("signed_on", new.signed_on)
  if new.covers_before_acquisition {
    _ = error.check_field(
      "period",
      new.period,
      "is needed with covers_before_acquisition, and must include the earlier work",
    )
  }

  var company_id: CompanyId? = none, person_id: PersonId? = none
  match new.party {
    :company(company) => {
      companies.check_exists(edit tx, "party", company)
      company_id = company
    }
    :person(person) => {
      _ = error.check_field("party", tx.find<Named>(by.people(), person), "isn't a person")
      error.check(
        not new.covers_before_acquisition and not new.survives_acquisition,
        "Only a company's agreement can speak of acquisitions.",
      )
      person_id = person
    }
  }

  covered = new.period else Period { starts_on: new.signed_on }
  Created(row.required(tx.execute_one<Added>("""
    insert into {by.agreements()} (
      project_id, company_id, person_id, signed_on, starts_on, ends_before,
      covers_before_acquisition, survives_acquisition)
    values (
      {id}, {company_id}, {person_id}, {new.signed_on}, {covered.starts_on}, {covered.ends_before},
      {new.covers_before_acquisition}, {new.survives_acquisition})
    returning id
    """)))
}

fn withdraw(by: Coordinator, edit tx: Tx, id: AgreementId, end: End) {
  end.check(error.found(tx.find<SavedAgreement>(by.agreements(), id)).period, can_grow: true)
  tx.must_change("update {by.agreements()} set ends_before = {end.ends_before} where id = {id}")
}
