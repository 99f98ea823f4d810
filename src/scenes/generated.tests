// Sends generated histories through the routes and the database, and compares each answer with the
// slow model's. The model's ids count from 1 as the database's do, so a position is an id less one.
import json { Json }
import random
import server/scenarios { TestClient }
import ../ids { CompanyId, PersonId }
import ../main { with_server }
import ../decisions/model
import ../period { Period }
import ../decisions/records { Party }
import ../decisions/samples { Story }
import ../decisions/verdicts { Decision, Verdict }
import ./requests {
  add_account, add_named, approve, assign, change_reference, contribute, edit_draft, employ, end,
  extend, id_of, sign_off,
}

with main

// ## Histories

const project = Int(samples.kernel)
const company_names: List<Text> = ["first", "second", "third", "fourth"]
const person_names: List<Text> = ["Mei", "Wei"]

// Sends all of a history but its approvals to an empty server. Returns what was recorded.
fn record_history(cora: TestClient, story: Story) -> Story {
  for name in ["Kernel", "LLVM"] { _ = add_named(cora, "/projects", name) }
  for name in company_names { _ = add_named(cora, "/companies", name) }
  for name in person_names { _ = add_named(cora, "/people", name) }
  for sale in story.acquisitions { _ = id_of(cora.post("/acquisitions", json.encode(sale))) }
  for held in story.addresses {
    _ = id_of(assign(cora, Int(held.person_id), "{held.email}", held.period))
  }

  for job in story.employments {
    kind = if job.company_id is none { "independent" } else { "contractor" }
    _ = id_of(employ(cora, Int(job.person_id), job.company_id.map(id => Int(id)), job.period, kind))
  }

  for agreement in story.agreements {
    is_company = agreement.party is :company(_)
    body = json.object()
      .put("party", agreement.party)
      .put("signed_on", agreement.signed_on)
      .put("period", agreement.period)
      .put("covers_before_acquisition", is_company and agreement.covers_before_acquisition)
      .put("survives_acquisition", is_company and agreement.survives_acquisition)
    _ = id_of(cora.post("/projects/{Int(agreement.project_id)}/agreements", body.finish()))
  }

  Story { ..story, approvals: [] }
}

// Returns a signer for each of the companies.
fn add_signers() -> List<TestClient> {
  List.filled_by(company_names.size, at => add_account("signer {at + 1}", "signer", at + 1))
}

// Every company's signer tries each approval, starting with a different one each time. Those that
// are accepted are added to `recorded`.
fn record_approvals(edit recorded: Story, story: Story) {
  signers = add_signers()
  for first, new in story.approvals {
    for turn in 0..4 {
      at = (first + turn) % 4
      status = approve(signers[at], Int(new.agreement_id), Int(new.person_id), new.period).status()
      expect status == model.expected_reply(recorded, CompanyId(at + 1), new)
      if status == 201 { recorded.approvals.push(new) }
    }
  }
}

// ## Decisions and reports

data Group is Json { party: Party, name: Text, contribution_ids: List<Int> }

fn expected_groups(decisions: [Decision]) -> List<Group> {
  parties = List.filled_by(4, at => (Party.company(CompanyId(at + 1)), copy company_names[at]))
    + List.filled_by(2, at => (Party.person(PersonId(at + 1)), copy person_names[at]))

  parties.filter_map(((party, name)) => {
    ids = decisions.filter(one => model.waits_for(one, party)).map(one => Int(one.id))
    if ids.is_empty() { none } else { some(Group { party, name, contribution_ids: ids }) }
  })
}

test "the server decides as the model does, on a history that's sent through its routes" (
  seed: Int,
) {
  set_time_limit(2m)
  story = model.any_story(seed)
  with_server(() => {
    cora = add_account("cora", "coordinator")
    var recorded = record_history(cora, story)
    record_approvals(edit recorded, story)

    // The latest work is sent first, so that the order of ids isn't that of the report.
    var decisions = List<Decision>()
    teams: List<List<Text>> = [["a"], ["b"], ["b", "a"]]
    for today in reverse 0..model.days {
      for team in teams {
        expected = model.expected_decision(recorded, decisions.size + 1, team, today)
        emails = expected.authors.map(author => "{author.email}")
        id = id_of(
          contribute(
            cora,
            project,
            expected.reference,
            "{expected.written_on}",
            emails.map(one => one[..]),
          )
        )

        // This loads only its own authors' records, where a report loads everyone's.
        expect json.decode<Decision>(cora.get("/contributions/{id}").body) == expected
        decisions.push(expected)
      }
    }

    decisions.sort_by(decision => decision.written_on)
    report = cora.get("/projects/{project}/report")
    for verdict in Verdict.all {
      expect json.decode<List<Decision>>(report.json_at(verdict.name))
        == decisions.filter(decision => decision.verdict == verdict)
    }

    groups = json.decode<List<Group>>(report.json_at("missing_signatures"))
    expect groups.map(group => -group.contribution_ids.size).is_sorted()
    expect groups.sorted_by(group => group.name[..])
      == expected_groups(decisions).sorted_by(group => group.name[..])
  })
}

// ## Signers and their lists

data Listed is Json { id: Int }

test "each signer sees just the people whom the model says have worked for them" {
  story = model.any_story(each(0..20))
  with_server(() => {
    _ = record_history(add_account("cora", "coordinator"), story)
    for at, signer in add_signers() {
      seen = json.decode<List<Listed>>(signer.get("/people").json_at("items"))
      expect seen.map(person => person.id)
        == [1, 2].filter(id => model.has_worked_for(story, PersonId(id), CompanyId(at + 1)))
    }
  })
}

data SavedEntry is Json { period: Period }

test "the lists and the acquisitions change as the model says, in any order of steps" (seed: Int) {
  set_time_limit(2m)
  with_server(() => {
    var rng = random.new(seed), lists = model.empty_lists()
    cora = add_account("cora", "coordinator")
    _ = record_history(cora, lists.story)
    signers = add_signers()

    var entries = List<Int>(), sales = Map<CompanyId, Int>()
    for _ in 0..80 {
      step = lists.any_step(edit rng)
      reply = match step {
        :approve(signer, new) =>
          approve(signers[Int(signer) - 1], Int(new.agreement_id), Int(new.person_id), new.period)
        :end(signer, at, day) => end(signers[Int(signer) - 1], "/approvals/{entries[at]}", "{day}")
        :record_sale(sale) => cora.post("/acquisitions", json.encode(sale))
        :delete_sale(sold) => cora.delete("/acquisitions/{sales[sold]}")
      }

      expect reply.status() == lists.apply(step)
      if step is :approve(_, _) and reply.status() == 201 { entries.push(id_of(reply)) }
      if step is :record_sale(sale) { sales[sale.company_id] = id_of(reply) }
      if step is :delete_sale(sold) and reply.status() == 409 {
        for at, id in entries {
          agreement = Int(lists.story.approvals[at].agreement_id)
          expect reply.contains("approval {id} under agreement {agreement}")
            == lists.rests_on_sale(at, sold)
        }
      }
    }

    for id in 1..=2 {
      saved = cora.get("/agreements/{id}/approvals?limit=500").json_at("items")
      expect json.decode<List<SavedEntry>>(saved).map(entry => entry.period)
        == lists.story.approvals.filter(one => Int(one.agreement_id) == id).map(one => one.period)
    }
  })
}

// ## Releases

data AffectedRelease is Json {
  id: Int,
  uncovered: List<Text>,
  ambiguous: List<Text>,
  unrecorded: List<Text>,
}

// Compares each release's report and evidence with the model's, and then the affected releases.
fn compare_releases(client: TestClient, expected: model.Shipping) {
  var wanted = List<(Int, List<List<Text>>)>()
  for at, release in expected.releases {
    shown = client.get("/releases/{at + 1}/report")
    for verdict in Verdict.all {
      expect json.decode<List<Decision>>(shown.json_at(verdict.name))
        == expected.list(release, verdict)
    }

    problems = expected.problems(release)
    expect json.decode<List<Text>>(shown.json_at("unrecorded")) == problems[2]

    kept = client.get("/releases/{at + 1}/sign-off")
    if release.evidence is some(cleared) {
      expect json.decode<List<Decision>>(kept.json_at("cleared")) == cleared
      if problems.any(list => not list.is_empty()) { wanted.push((at + 1, problems)) }
    } else {
      expect kept.status() == 404
    }
  }

  items = client.get("/projects/{project}/affected-releases").json_at("items")
  expect wanted == json.decode<List<AffectedRelease>>(items).map(one => {
    lists: List<List<Text>> = [one.uncovered, one.ambiguous, one.unrecorded]
    (one.id, lists)
  })
}

// The harm: shipped work isn't cleared, and its release doesn't say so. This doesn't ask the model.
fn check_nothing_is_hidden(client: TestClient, release: Int) {
  kept = client.get("/releases/{release}/sign-off")
  if kept.status() == 404 { return }

  items = client.get("/projects/{project}/affected-releases").json_at("items")
  flagged = json.decode<List<AffectedRelease>>(items)
    .filter(one => one.id == release)
    .flat_map(one => one.uncovered + one.ambiguous)
  for shipped in json.decode<List<Decision>>(kept.json_at("cleared")) {
    today = client.get("/contributions/{Int(shipped.id)}")
    if today.status() == 404 { continue }
    expect flagged.has(shipped.reference) == (today.text_at("verdict") != "cleared")
  }
}

test "releases are reported, signed off and affected as the model says, in any order of steps" (
  seed: Int,
) {
  set_time_limit(2m)
  with_server(() => {
    var rng = random.new(seed)
    story = model.any_story_with_cleared_work(edit rng)
    (cora, remy) = (add_account("cora", "coordinator"), add_account("remy", "release_manager"))
    var recorded = record_history(cora, story)
    record_approvals(edit recorded, story)
    for at in 0..3 { _ = add_named(remy, "/projects/{project}/releases", "v{at}") }

    var expected = model.Shipping { story: recorded, releases: List.filled(3, model.Release {}) }
    for count in 1..=75 {
      step = expected.any_step(edit rng)
      reply = match step {
        :record(reference, author, today) =>
          contribute(cora, project, reference, "{model.day(today)}", ["{samples.mail(author)}"])
        :forget(id) => cora.delete("/contributions/{id}")
        :rename(id, reference) => change_reference(cora, id, reference)
        :change(at, add, remove) => edit_draft(remy, at + 1, [add], [remove])
        :sign_off(at) => sign_off(remy, at + 1)
        :end_agreement(id, day) => extend(cora, "/agreements/{id}", "{day}")
      }

      expect reply.status() == expected.apply(step)
      if count % 15 == 0 {
        for release in 1..=3 { check_nothing_is_hidden(cora, release) }
        compare_releases(cora, expected)
      }
    }
  })
}
