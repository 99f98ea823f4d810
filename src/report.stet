// The release manager's report: a project's three lists, and who still has to sign.
import error
import json { Json }
import sql
import time { Date }
import server/db { Tx }
import server/http
import server/verbs { Verbs }
import ./access { Contributions, Reviewer }
import ./database
import ./email { Email }
import ./evidence
import ./fields { Named }
import ./ids { CompanyId, ContributionId, PersonId, ProjectId }
import ./projects
import ./records { Party, Records }
import ./verdicts { Contribution, Decision, held_up_by, is_list_of, times_in, times_named }

// The report isn't paged, since a record that changed between two pages could put a contribution in
// two lists, or in none. So it gets more time and memory than other routes.
pub const limits = http.Options { time_limit: 2m, cpu: 30s, memory: 2 << 30 }

pub fn add_routes(edit router: http.Router<Text>) {
  router.with(limits, group => group.read("GET /projects/:id/report", show_report))
}

data Written is http.Query { written_from: Date? = none, written_before: Date? = none }

fn show_report(
  by: Reviewer,
  request: http.Request,
  id: ProjectId,
  written: Written,
) -> http.Response {
  // What's sent is the report on the rows that were loaded for this project and these dates.
  claim if succeeds {
    last http.json(200, _) returned reply and identical(reply, result)
  }

  claim before load(_, _, project, dates) { project == id and dates == written }
  claim before http.json(_, body) {
    last database.long_read<Snapshot>(_) returned loaded and body == json.encode(loaded.report())
  }

  // An empty report would look like a release with nothing left to sign.
  if (written.written_from, written.written_before) is (some(first), some(end)) {
    error.check(first < end, "written_before has to be after written_from.")
  }

  snapshot = database.long_read(tx => load(by, edit tx, id, written))
  encoded = request.compute(() => json.encode(snapshot.report()))
  prove encoded == json.encode(snapshot.report())
  http.json(200, encoded)
}

pub data Snapshot { contributions: List<Contribution>, records: Records, names: Map<Party, Text> }

fn load(by: Reviewer, edit tx: Tx, project: ProjectId, written: Written) -> Snapshot {
  projects.check_exists(edit tx, project)
  var rows = by.contributions().where("project_id = {project}")
  if written.written_from is some(first) { rows = rows.where("written_on >= {first}") }
  if written.written_before is some(end) { rows = rows.where("written_on < {end}") }
  load_rows(by, edit tx, project, rows)
}

// `rows` are some of the project's contributions.
pub fn load_rows(
  by: Reviewer,
  edit tx: Tx,
  project: ProjectId,
  rows: sql.Rows<Contributions>,
) -> Snapshot {
  contributions = tx.all<Contribution>("select * from {rows} order by written_on, id")

  var authors = Set<Email>()
  for work in contributions { authors.extend(work.authors) }
  records = evidence.load(by, edit tx, project, authors.keys())
  Snapshot { contributions, records, names: party_names(by, edit tx) }
}

// Only a company, or a person who has been independent, can be asked to sign.
fn party_names(by: Reviewer, edit tx: Tx) -> Map<Party, Text> {
  var names = Map<Party, Text>()
  for company in tx.all<Named>("select * from {access.companies()}") {
    names[:company(CompanyId(company.id))] = company.name
  }

  independents = tx.all<Named>("""
    select * from {by.people()}
    where id in (select person_id from {by.employments()} where company_id is null)
    """)
  for person in independents { names[:person(PersonId(person.id))] = person.name }
  names
}

pub data Report is Json {
  missing_signatures: List<Group>,
  uncovered: List<Decision>,
  ambiguous: List<Decision>,
  cleared: List<Decision>,
}

pub data Group is Json { party: Party, name: Text, contribution_ids: List<ContributionId> }

pub fn Snapshot.report(self) -> Report {
  claim is_list_of(result.cleared, :cleared, @records, @contributions)
  claim is_list_of(result.uncovered, :uncovered, @records, @contributions)
  claim is_list_of(result.ambiguous, :ambiguous, @records, @contributions)
  claim every id: ContributionId {
    times_in(result.cleared, id) + times_in(result.uncovered, id) + times_in(result.ambiguous, id)
      == @contributions.count(work => work.id == id)
  }

  claim every reference: Text {
    times_named(result.cleared, reference)
        + times_named(result.uncovered, reference)
        + times_named(result.ambiguous, reference)
      == @contributions.count(work => work.reference == reference)
  }

  // Each party who holds something up has one group, with all of that work and no other.
  claim every party: Party {
    (any group in result.missing_signatures { group.party == party })
      == (held_up_by(@records, @contributions, party).size > 0)
  }

  claim every later in 0..result.missing_signatures.size {
    every earlier in 0..later {
      result.missing_signatures[earlier].party != result.missing_signatures[later].party
    }
  }

  claim every group in result.missing_signatures {
    group.contribution_ids == held_up_by(@records, @contributions, group.party)
      and @names.get(group.party) == group.name
  }

  // The harms: work is held up with nobody to ask, or someone is asked about work that isn't held
  // up, or a company is asked that has been bought and can no longer sign.
  claim every decision in result.uncovered {
    any group in result.missing_signatures { group.contribution_ids.has(decision.id) }
  }

  claim every group in result.missing_signatures {
    every id in group.contribution_ids {
      any decision in result.uncovered { decision.id == id }
    }
  }

  claim every group in result.missing_signatures {
    if group.party is :company(company) { not @records.acquisitions.has(company) }
  }

  claim every at in 1..result.missing_signatures.size {
    result.missing_signatures[at - 1].contribution_ids.size
      >= result.missing_signatures[at].contribution_ids.size
  }

  verdicts.Lists { cleared, uncovered, ambiguous } =
    take verdicts.sort_out(@records, @contributions)
  var groups = verdicts.by_missing_party(uncovered).map((party, contribution_ids) => {
    name = @names.get(party) else panic("every party that can be missing has a name")
    Group { party, name, contribution_ids }
  })

  // The signature that holds up the most comes first.
  groups.sort_by(group => -group.contribution_ids.size)
  Report { missing_signatures: groups, uncovered, ambiguous, cleared }
}
