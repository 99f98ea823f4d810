// Coordinators record contributions, and a reviewer can ask what was decided about one.
import error
import json { Json }
import time { Date }
import server/db { Page, Tx }
import server/http { Created }
import server/verbs { Verbs }
import ../access { Coordinator, Reviewer }
import ../email { Email }
import ../fields { Added, Name, Paging }
import ../ids { ContributionId, ProjectId }
import ../loading
import ../long_reads
import ../decisions/verdicts { Contribution, Decision }
import ./projects
import ./releases

pub fn add_routes(edit router: http.Router<Text>) {
  router.query("GET /projects/:id/contributions", list_contributions)
  router.change("POST /projects/:id/contributions", add_contribution)
  router.query("GET /contributions/:id", show_decision)
  router.change("PUT /contributions/:id/reference", change_reference)
  router.change("DELETE /contributions/:id", remove_contribution)
}

data Search is http.Query { reference: Name? = none }

fn list_contributions(
  by: Reviewer,
  edit tx: Tx,
  id: ProjectId,
  search: Search,
  paging: Paging,
) -> Page<Contribution> {
  projects.check_exists(edit tx, id)
  var rows = by.contributions().where("project_id = {id}")
  if search.reference is some(reference) { rows = rows.where("reference = {reference}") }
  tx.page<Contribution>(rows, "id", paging.page())
}

type Authors = List<Email> where it.size > 0, "must have at least one address"

// The reference is what the project calls it, such as a commit's hash.
data NewContribution is Json { reference: Name, written_on: Date, authors: Authors }

fn add_contribution(
  by: Coordinator,
  edit tx: Tx,
  id: ProjectId,
  new: NewContribution,
) -> Created<Added> {
  projects.check_exists(edit tx, id)
  fields.check_has_come("written_on", new.written_on)
  authors = Set.of(new.authors).keys()

  Created(
    tx.execute_one<Added>("""
      insert into {by.contributions()} (project_id, reference, written_on, authors)
      values ({id}, {new.reference}, {new.written_on}, {authors}::text[])
      on conflict (project_id, reference) do nothing returning id
      """)
      else fail reference_taken()
  )
}

fn reference_taken() -> error.Error {
  error.conflict("The project has that contribution already.", code: "reference_taken")
}

fn show_decision(by: Reviewer, edit tx: Tx, id: ContributionId) -> Decision {
  // It's decided from the records that were loaded for its own project and all of its authors.
  claim if succeeds {
    any db.Tx.find<Contribution>(_, _, _) returned found {
      found is some(work) and any loading.records_of(_, _, project, authors) returned records {
        project == work.project_id
          and authors == work.authors
          and result == verdicts.decide(records, work)
      }
    }
  }

  work = error.found(tx.find<Contribution>(by.contributions(), id))
  long_reads.plan_afresh(edit tx)
  verdicts.decide(loading.records_of(by, edit tx, work.project_id, work.authors), work)
}

data NewReference is Json { reference: Name }

fn change_reference(by: Coordinator, edit tx: Tx, id: ContributionId, new: NewReference) {
  work = error.found(tx.find<Contribution>(by.contributions(), id))
  if new.reference == work.reference { return }

  // The unique key decides, since a look beforehand would miss a request that's still under way.
  _ = tx.execute_and_count(
    "update {by.contributions()} set reference = {new.reference} where id = {id}"
  ) catch error.Error { cause: :duplicate(_), .. } {
    fail reference_taken()
  }

  releases.follow_in_drafts(by, edit tx, work, to: new.reference)
}

fn remove_contribution(by: Coordinator, edit tx: Tx, id: ContributionId) {
  tx.must_change("delete from {by.contributions()} where id = {id}")
}
