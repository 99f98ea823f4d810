// Release managers keep each release as a set of references, which is a draft until it's signed
// off.
import error
import json { Json }
import sql { Row }
import server/db { Page, Tx }
import server/http { Created }
import server/verbs { Verbs }
import ../access { Coordinator, ReleaseManager, Reviewer }
import ../fields { Added, Name, Paging }
import ../ids { ContributionId, ProjectId, ReleaseId }
import ../decisions/release_report { Release, Status }
import ../decisions/verdicts { Contribution }
import ./projects

pub fn add_routes(edit router: http.Router<Text>) {
  router.query("GET /projects/:id/releases", list_releases)
  router.change("POST /projects/:id/releases", add_release)
  router.change("DELETE /releases/:id", remove_release)
  router.change("POST /releases/:id/references", edit_draft)
}

fn releases(by: Reviewer) -> sql.Rows<Release> {
  """
    select id, project_id, name,
      case when release_id is null then 'draft' else 'signed_off' end as status
    from {by.releases()} left join {by.sign_offs()} on release_id = release.id
    """
}

// Fails with 404 unless the release in a request's path exists.
pub fn find(by: Reviewer, edit tx: Tx, id: ReleaseId) -> Release {
  error.found(tx.find<Release>(releases(by), id))
}

// Like `find`, but also fails with 409 if the release has been signed off.
pub fn find_draft(by: Reviewer, edit tx: Tx, id: ReleaseId) -> Release {
  release = find(by, edit tx, id)
  if release.status != :draft {
    fail error.conflict("That release has been signed off, which is final.", code: "signed_off")
  }

  release
}

// The oldest comes first.
pub fn signed_off_in(by: Reviewer, edit tx: Tx, project: ProjectId) -> List<Release> {
  rows = releases(by).where("project_id = {project} and status = 'signed_off'")
  tx.all<Release>("select * from {rows} order by id")
}

data Listed is Json, Row { id: ReleaseId, name: Text, status: Status }

fn list_releases(by: Reviewer, edit tx: Tx, id: ProjectId, paging: Paging) -> Page<Listed> {
  projects.check_exists(edit tx, id)
  tx.page<Listed>(releases(by).where("project_id = {id}"), "id", paging.page())
}

data NewRelease is Json { name: Name }

fn add_release(by: ReleaseManager, edit tx: Tx, id: ProjectId, new: NewRelease) -> Created<Added> {
  projects.check_exists(edit tx, id)
  Created(
    tx.execute_one<Added>("""
      insert into {by.releases()} (project_id, name) values ({id}, {new.name})
      on conflict (project_id, name) do nothing returning id
      """)
      else fail error.conflict(
        "The project has a release of that name already.",
        code: "name_taken",
      )
  )
}

fn remove_release(by: ReleaseManager, edit tx: Tx, id: ReleaseId) {
  _ = find_draft(by.as_reviewer(), edit tx, id)
  tx.must_change("delete from {by.releases()} where id = {id}")
}

data DraftEdit is Json { add: List<Name> = [], remove: List<Name> = [] }

fn edit_draft(by: ReleaseManager, edit tx: Tx, id: ReleaseId, wanted: DraftEdit) {
  error.check(
    not Set.of(wanted.add).has_any(Set.of(wanted.remove)),
    "A reference can't be both added and removed.",
  )

  _ = find_draft(by.as_reviewer(), edit tx, id)
  protect_pins_in_edit(by, edit tx)
  tx.execute("""
    insert into {by.release_references()} (release_id, reference)
    select {id}, unnest({wanted.add}::text[])
    on conflict (release_id, reference) do nothing
    """)
  tx.execute("""
    delete from {by.release_references()}
    where release_id = {id} and reference = any({wanted.remove}::text[])
    """)
}

// ## Following a rebase

// Each of the project's drafts that has the work's old reference gets `to`. A draft that has `to`
// already may have meant other work by it, so there it's pinned until a release manager removes it.
pub fn follow_in_drafts(by: Coordinator, edit tx: Tx, work: Contribution, to: Str) {
  protect_pins_in_rebase(by, edit tx, work.id)
  (rows, from) = (by.draft_references(work.project_id), work.reference)
  drafts = tx.all<ReleaseId>("select release_id from {rows} where reference = {from}")
  tx.execute("update {rows} set is_pinned = true where reference = {to}")
  tx.execute("delete from {rows} where reference = {from} and not is_pinned")
  tx.execute("""
    insert into {rows} (release_id, reference)
    select unnest({drafts}::bigint[]), {to}
    on conflict (release_id, reference) do nothing
    """)
}

// These two keep rule 14, that a draft never loses a reference which it had first. A rebase that's
// under way can't see a reference that an edit adds meanwhile, and so wouldn't pin it. So each
// rebase writes a counter that each edit reads. The two then depend on each other, and Postgres
// runs the later one again. The counter is in shards so that rebases seldom hold each other up.
fn protect_pins_in_rebase(by: Coordinator, edit tx: Tx, id: ContributionId) {
  tx.execute("""
    insert into {by.rebase_counters()} (shard, changes) values ({Int(id) % 256}, 1)
    on conflict (shard) do update set changes = change_counter.changes + 1
    """)
}

fn protect_pins_in_edit(by: ReleaseManager, edit tx: Tx) {
  _ = tx.all<Int>("select changes from {by.rebase_counters()}")
}
