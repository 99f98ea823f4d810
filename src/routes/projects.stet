// Coordinators record the outside projects that require signed permission.
import error
import json { Json }
import server/db { Page, Tx }
import server/http { Created, SignedIn }
import server/verbs { Verbs }
import ../access { Coordinator }
import ../fields { Added, Name, Named, Paging }
import ../ids { ProjectId }

pub fn add_routes(edit router: http.Router<Text>) {
  router.read("GET /projects", list_projects)
  router.change("POST /projects", add_project)
}

fn list_projects(_: SignedIn<Text>, paging: Paging) -> Page<Named> {
  db.page<Named>(access.projects(), "id", paging.page())
}

data NewProject is Json { name: Name }

fn add_project(by: Coordinator, edit tx: Tx, new: NewProject) -> Created<Added> {
  Created(
    tx.execute_one<Added>("""
      insert into {by.projects()} (name) values ({new.name})
      on conflict (name) do nothing returning id
      """)
      else fail error.conflict("A project has that name already.", code: "name_taken")
  )
}

// Fails with 404 unless the project in a request's path exists.
pub fn check_exists(edit tx: Tx, id: ProjectId) {
  _ = error.found(tx.find<Named>(access.projects(), id))
}
