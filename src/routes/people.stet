// Coordinators record people, with their histories of addresses and employment. Periods may
// overlap, since they do in life. An overlap that matters makes a contribution ambiguous.
import error
import json { Json }
import sql { Row }
import server/db { Page, Tx }
import server/http { Created }
import server/row
import server/verbs { Verbs }
import ../access { Coordinator, Reviewer, Viewer }
import ../email { Email }
import ../fields { Added, End, Name, Named, Paging }
import ../ids { CompanyId, PersonId }
import ../period { Period }
import ./companies

pub fn add_routes(edit router: http.Router<Text>) {
  router.read("GET /people", list_people)
  router.change("POST /people", add_person)
  router.query("GET /people/:id", show_person)

  router.change("POST /people/:id/addresses", add_address)
  router.change("PUT /addresses/:id/end", end_address)
  router.change("DELETE /addresses/:id", remove_address)

  router.change("POST /people/:id/employments", add_employment)
  router.change("PUT /employments/:id/end", end_employment)
  router.change("DELETE /employments/:id", remove_employment)
}

data Search is http.Query { email: Email? = none }

fn list_people(by: Viewer, search: Search, paging: Paging) -> Page<Named> {
  db.page<Named>(by.people(with_address: search.email), "id", paging.page())
}

data NewPerson is Json { name: Name }

fn add_person(by: Coordinator, edit tx: Tx, new: NewPerson) -> Created<Added> {
  Created(
    row.required(
      tx.execute_one<Added>("insert into {by.people()} (name) values ({new.name}) returning id")
    )
  )
}

data History is Json {
  id: Int,
  name: Text,
  addresses: List<SavedAddress>,
  employments: List<SavedEmployment>,
}

fn show_person(by: Reviewer, edit tx: Tx, id: PersonId) -> History {
  person = error.found(tx.find<Named>(by.people(), id))
  History {
    id: person.id,
    name: person.name,
    addresses: tx.all<SavedAddress>(
      "select * from {by.addresses()} where person_id = {id} order by starts_on, id"
    ),
    employments: tx.all<SavedEmployment>(
      "select * from {by.employments()} where person_id = {id} order by starts_on, id"
    ),
  }
}

// ## Addresses

data NewAddress is Json { email: Email, period: Period }
data SavedAddress is Json, Row { id: Int, email: Email, period: Period }

fn add_address(by: Coordinator, edit tx: Tx, id: PersonId, new: NewAddress) -> Created<Added> {
  _ = error.found(tx.find<Named>(by.people(), id))
  Created(row.required(tx.execute_one<Added>("""
    insert into {by.addresses()} (person_id, email, starts_on, ends_before)
    values ({id}, {new.email}, {new.period.starts_on}, {new.period.ends_before})
    returning id
    """)))
}

fn end_address(by: Coordinator, edit tx: Tx, id: Int, end: End) {
  end.check(error.found(tx.find<SavedAddress>(by.addresses(), id)).period, can_grow: true)
  tx.must_change("update {by.addresses()} set ends_before = {end.ends_before} where id = {id}")
}

fn remove_address(by: Coordinator, edit tx: Tx, id: Int) {
  tx.must_change("delete from {by.addresses()} where id = {id}")
}

// ## Employment

// The company that's named owns the work, whether the person is its employee or its contractor.
type Kind = employee | contractor | independent
Kind is Row

data NewEmployment is Json { kind: Kind, company_id: CompanyId? = none, period: Period }
data SavedEmployment is Row { id: Int, kind: Kind, company_id: CompanyId?, period: Period }
SavedEmployment is Json { writes_null = true }

fn add_employment(
  by: Coordinator,
  edit tx: Tx,
  id: PersonId,
  new: NewEmployment,
) -> Created<Added> {
  _ = error.found(tx.find<Named>(by.people(), id))
  if new.kind == :independent {
    error.check(new.company_id is none, "Someone who is independent has no company.")
  } else {
    company = error.check_field("company_id", new.company_id, "is needed")
    companies.check_exists(edit tx, "company_id", company)
  }

  Created(row.required(tx.execute_one<Added>("""
    insert into {by.employments()} (person_id, kind, company_id, starts_on, ends_before)
    values ({id}, {new.kind}, {new.company_id}, {new.period.starts_on}, {new.period.ends_before})
    returning id
    """)))
}

fn end_employment(by: Coordinator, edit tx: Tx, id: Int, end: End) {
  end.check(error.found(tx.find<SavedEmployment>(by.employments(), id)).period, can_grow: true)
  tx.must_change("update {by.employments()} set ends_before = {end.ends_before} where id = {id}")
}

fn remove_employment(by: Coordinator, edit tx: Tx, id: Int) {
  tx.must_change("delete from {by.employments()} where id = {id}")
}
