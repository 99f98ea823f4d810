// These tests run the real server beside an empty database, on a simulated network and clock.
import json { Json }
import random
import sql
import tasks
import server/scenarios { Reply, TestClient, kill, start }
import ./ids { CompanyId, PersonId }
import ./model
import ./period { Period }
import ./records { Party }
import ./samples { Story }
import ./verdicts { Decision, Verdict }
import ./scenes/cast { Firm, add_firm }
import ./scenes/requests {
  add_account, add_named, admin, approve, assign, bare, change_reference, contribute, edit_draft,
  employ, end, extend, id_of, listed, open_account, sign_off,
}
import ./scenes/stored { saved_references }

with main

// ## Releases

// Mei and Wei work for Foundry, whose signer has approved only Mei. Of the project's contributions,
// a1 and b2 are cleared, c3 is uncovered and d4 is ambiguous.
data Linux { cora: TestClient, remy: TestClient, remy_id: Int, project: Int, foundry: Firm }

const by_mei: List<Str> = ["staff@foundry.cn"]

fn add_linux() -> Linux {
  cora = add_account("cora", "coordinator")
  (remy_id, remy) = open_account("remy", "release_manager")
  project = add_named(cora, "/projects", "Linux")
  foundry = add_firm(cora, project, "foundry")
  _ = id_of(approve(foundry.signer, foundry.agreement, foundry.person))
  wei = add_named(cora, "/people", "Wei")
  _ = id_of(employ(cora, wei, foundry.id))
  _ = id_of(assign(cora, wei, "wei@foundry.cn"))

  // The latest work has the lowest id.
  _ = id_of(contribute(cora, project, "a1", "2023-06-01", by_mei))
  _ = id_of(contribute(cora, project, "b2", "2022-03-01", by_mei))
  _ = id_of(contribute(cora, project, "c3", "2022-09-01", ["wei@foundry.cn"]))
  _ = id_of(contribute(cora, project, "d4", "2022-10-01", ["nobody@foundry.cn"]))
  Linux { cora, remy, remy_id, project, foundry }
}

// `references` has spaces between them.
fn Linux.draft(self, name: Str, references: Str = "") -> Int {
  id = add_named(@remy, "/projects/{@project}/releases", name)
  expect edit_draft(@remy, id, references.words().list()).status() == 204
  id
}

fn Linux.report(self, release: Int) -> Reply { @remy.get("/releases/{release}/report") }

// ## Signing off

fn Linux.evidence(self, release: Int) -> Reply { @cora.get("/releases/{release}/sign-off") }

// The statuses of the project's releases, with spaces between them.
fn Linux.statuses(self) -> Text {
  page = @cora.get("/projects/{@project}/releases")
  List.filled_by(Size(page.int_at("items.size")), at => page.text_at("items.{at}.status")).join(" ")
}

fn Linux.ship(self, name: Str, references: Str) -> Int {
  id = @draft(name, references)
  expect sign_off(@remy, id).status() == 204
  id
}

// ## After a sign-off

// Each affected release's name and then its three lists, as in "v1: a1 b2||c3".
fn Linux.affected(self) -> Text {
  reply = @cora.get("/projects/{@project}/affected-releases")
  List
    .filled_by(Size(reply.int_at("items.size")), at => {
      lists = ["uncovered", "ambiguous", "unrecorded"].map(list => bare(reply, "items.{at}.{list}"))
      "{reply.text_at("items.{at}.name")}: {lists.join("|")}"
    })
    .join(", ")
}

// ## A new reference

// The ids of Linux's contributions.
const a1_id = 1
const b2_id = 2
const c3_id = 3

fn Linux.search(self, reference: Str) -> Text {
  @cora.get("/projects/{@project}/contributions?reference={reference}").json_at("items")
}

fn Linux.project_report(self) -> Reply { @remy.get("/projects/{@project}/report") }

test "a contribution is found and reported by its new reference alone" {
  with_server(() => {
    linux = add_linux()
    found = linux.search("a1")
    expect change_reference(linux.cora, a1_id, "f6").status() == 204
    expect linux.search("f6") == found.replace("a1", "f6") and linux.search("a1") == "[]"

    shown = linux.project_report()
    expect listed(shown, "cleared") == "b2 f6" and shown.int_at("cleared.1.id") == a1_id
    expect change_reference(linux.cora, a1_id, "f6").status() == 204
    expect linux.project_report().body == shown.body
  })
}

test "a new reference changes nothing else in a decision, whatever its verdict" {
  with_server(() => {
    cora = add_linux().cora
    for id in 1..=4 {
      before = json.decode<Decision>(cora.get("/contributions/{id}").body)
      expect change_reference(cora, id, "new {id}").status() == 204
      expect cora.get("/contributions/{id}").body
        == json.encode(Decision { ..before, reference: "new {id}" })
    }
  })
}

test "a new reference is refused just as it would be for a new contribution" {
  with_server(() => {
    linux = add_linux()
    (cora, before) = (linux.cora, linux.project_report())
    taken = change_reference(cora, c3_id, "b2")
    expect taken.status() == 409
    expect taken.body == contribute(cora, linux.project, "b2", "2022-01-01", by_mei).body
    for bad in ["", " ", "a\0b", "x".repeat(201)] {
      expect change_reference(cora, c3_id, bad).status() == 400
    }

    expect cora.put("/contributions/{c3_id}/reference", "\{}").status() == 400
    expect linux.project_report().body == before.body

    for odd in ["B2", "b2 ", `"a,{1}"\`, "😀".repeat(200)] {
      expect change_reference(cora, c3_id, odd).status() == 204
      expect listed(linux.project_report(), "uncovered") == odd
    }
  })
}

test "only a coordinator changes a reference, and only of a contribution that exists" {
  with_server(() => {
    linux = add_linux()
    for client in [linux.remy, linux.foundry.signer, admin()] {
      expect change_reference(client, a1_id, "f6").status() == 403
    }

    expect change_reference(linux.cora, 99, "f6").status() == 404
    expect listed(linux.project_report(), "cleared") == "b2 a1"
  })
}

// A release's cleared, uncovered, ambiguous and unrecorded references, as in "b2 a1|c3||".
fn Linux.lists(self, release: Int) -> Text {
  shown = @report(release)
  recorded = ["cleared", "uncovered", "ambiguous"].map(list => listed(shown, list))
  "{recorded.join("|")}|{bare(shown, "unrecorded")}"
}

test "each draft that has the old reference gets the new one, and is signed off with it" {
  with_server(() => {
    linux = add_linux()
    (v1, v2, v3) =
      (linux.draft("v1", "a1 b2"), linux.draft("v2", "a1 c3"), linux.draft("v3", "A1 b2"))
    for _ in 0..2 {
      expect change_reference(linux.cora, a1_id, "f6").status() == 204
      expect linux.lists(v1) == "b2 f6|||" and linux.lists(v2) == "f6|c3||"
      expect linux.lists(v3) == "b2|||A1"
    }

    expect sign_off(linux.remy, v1).status() == 204
    expect listed(linux.evidence(v1), "cleared") == "b2 f6"
  })
}

test "a draft that had the new reference already has the contribution once" {
  with_server(() => {
    linux = add_linux()
    (v1, v2) = (linux.draft("v1", "a1 f6"), linux.draft("v2", "f6"))
    expect linux.lists(v1) == "a1|||f6" and linux.lists(v2) == "|||f6"
    expect change_reference(linux.cora, a1_id, "f6").status() == 204
    expect linux.lists(v1) == "f6|||" and linux.lists(v2) == "f6|||"
  })
}

test "undoing a mistaken change leaves each draft with the reference that it had before" {
  with_server(() => {
    linux = add_linux()
    (v1, v2, v3) = (linux.draft("v1", "a1"), linux.draft("v2", "f6"), linux.draft("v3", "a1 f6"))
    expect change_reference(linux.cora, a1_id, "f6").status() == 204
    for draft in [v1, v2, v3] { expect linux.lists(draft) == "f6|||" }

    kill()
    start([])
    expect change_reference(linux.cora, a1_id, "a1").status() == 204
    expect linux.lists(v1) == "a1|||"
    for draft in [v2, v3] {
      expect linux.lists(draft) == "a1|||f6"
      expect sign_off(linux.remy, draft).status() == 409
    }

    expect edit_draft(linux.remy, v3, remove: ["f6"]).status() == 204
    expect sign_off(linux.remy, v3).status() == 204
  })
}

test "a reference that a draft had first is kept until it's removed, even if it's sent again" {
  with_server(() => {
    linux = add_linux()
    (v1, v2) = (linux.draft("v1", "f6 g7"), linux.draft("v2", "f6"))
    expect change_reference(linux.cora, a1_id, "f6").status() == 204
    expect edit_draft(linux.remy, v1, ["f6"]).status() == 204
    expect edit_draft(linux.remy, v2, remove: ["f6"]).status() == 204
    expect edit_draft(linux.remy, v2, ["f6"]).status() == 204
    for reference in ["f6", "g7"] {
      expect change_reference(linux.cora, a1_id, reference).status() == 204
    }

    expect linux.lists(v1) == "g7|||f6" and linux.lists(v2) == "g7|||"
  })
}

test "a refused reference leaves a draft alone, and an accepted one doesn't clear it" {
  with_server(() => {
    linux = add_linux()
    v1 = linux.draft("v1", "c3")
    groups = linux.report(v1).json_at("missing_signatures")
    expect change_reference(linux.cora, c3_id, "b2").status() == 409
    for bad in ["", "x".repeat(201)] {
      expect change_reference(linux.cora, c3_id, bad).status() == 400
    }

    expect linux.lists(v1) == "|c3||"

    expect change_reference(linux.cora, c3_id, "B2").status() == 204
    expect linux.lists(v1) == "|B2||" and linux.report(v1).json_at("missing_signatures") == groups
    expect sign_off(linux.remy, v1).status() == 409
  })
}

test "a new reference leaves other projects alone, and frees the old one" {
  with_server(() => {
    linux = add_linux()
    zephyr = Linux { ..linux, project: add_named(linux.cora, "/projects", "Zephyr") }
    for reference in ["a1", "f6"] {
      _ = id_of(contribute(linux.cora, zephyr.project, reference, "2023-06-01", by_mei))
    }

    (v1, other) = (linux.draft("v1", "a1"), zephyr.draft("v1", "a1"))
    before = (zephyr.project_report().body, zephyr.report(other).body)
    expect change_reference(linux.cora, a1_id, "f6").status() == 204
    expect (zephyr.project_report().body, zephyr.report(other).body) == before

    _ = id_of(contribute(linux.cora, linux.project, "a1", "2024-01-01", ["wei@foundry.cn"]))
    expect linux.lists(v1) == "f6|||"
  })
}

test "if a draft can't take the new reference, the contribution doesn't get it either" {
  obstacle: List<Sql> = ["alter table release_reference add check (reference <> 'f6')"]
  with_server_on(obstacle, () => {
    linux = add_linux()
    v1 = linux.draft("v1", "a1")
    expect change_reference(linux.cora, a1_id, "f6").status() == 400  // as for any broken check
    expect linux.lists(v1) == "a1|||"
  })
}

test "no report shows a change of reference half done" {
  set_time_limit(5m)
  with_server(() => {
    linux = add_linux()
    v1 = linux.draft("v1", "a1 c3")
    _ = simulate(only: [], () => tasks.map_index(3, i => {
      if i == 0 {
        expect change_reference(linux.cora, a1_id, "f6").status() == 204
      } else {
        expect ["a1|c3||", "f6|c3||"].has(linux.lists(v1))
      }
    }))
  })
}

// Each outcome is the two statuses, and then the lists of a release that began with a1 and b2.
test "a change of reference and another request act as if one came first" {
  set_time_limit(5m)
  (rival, outcomes) = each(
    ("record f6", ["204 409 b2 f6|||", "409 201 b2 a1|||"]),
    ("rename b2 f6", ["204 409 b2 f6|||", "409 204 f6 a1|||"]),
    ("rename a1 g7", ["204 204 b2 g7|||", "204 204 b2 f6|||"]),
    ("delete a1", ["204 204 b2|||f6", "404 204 b2|||a1"]),
    ("remove a1", ["204 204 b2 f6|||", "204 204 b2|||"]),
    ("sign off", ["204 204 b2 f6|||", "204 204 b2 a1|||"]),
  )

  with_server(() => {
    linux = add_linux()
    (cora, v1) = (linux.cora, linux.draft("v1", "a1 b2"))
    _ = simulate(only: [], () => {
      replies = tasks.map_index(2, i => {
        if i == 0 { return change_reference(cora, a1_id, "f6") }
        match rival {
          "record f6" => contribute(cora, linux.project, "f6", "2024-01-01", ["wei@foundry.cn"])
          "rename b2 f6" => change_reference(cora, b2_id, "f6")
          "rename a1 g7" => change_reference(cora, a1_id, "g7")
          "delete a1" => cora.delete("/contributions/{a1_id}")
          "remove a1" => edit_draft(linux.remy, v1, remove: ["a1"])
          else => sign_off(linux.remy, v1)
        }
      })

      expect outcomes.has("{replies[0].status()} {replies[1].status()} {linux.lists(v1)}")
      for reply in replies {
        if reply.status() == 409 { expect reply.text_at("code") == "reference_taken" }
      }

      if rival == "sign off" {
        kept = listed(linux.evidence(v1), "cleared")
        expect kept.words().list().sorted().join(" ") == saved_references(v1)
      }
    })
  })
}

// The draft has f6 first, and a1 then gets it. Each outcome is the rival's status, and then the
// draft's references.
test "only a release manager takes out a reference that a draft had first, whatever races" {
  set_time_limit(5m)
  (rival, outcomes) = each(
    ("rename a1 h8", "204 b2 f6 g7|204 b2 f6 h8"),
    ("rename b2 f6", "409 b2 f6 g7|204 f6 g7"),
    ("add f6", "204 b2 f6 g7"),
    ("remove f6", "204 b2 g7|204 b2"),
  )

  with_server(() => {
    linux = add_linux()
    (cora, v1) = (linux.cora, linux.draft("v1", "b2 f6"))
    expect change_reference(cora, a1_id, "f6").status() == 204
    _ = simulate(only: [], () => {
      replies = tasks.map_index(2, i => {
        if i == 0 { return change_reference(cora, a1_id, "g7") }
        match rival {
          "rename a1 h8" => change_reference(cora, a1_id, "h8")
          "rename b2 f6" => change_reference(cora, b2_id, "f6")
          "add f6" => edit_draft(linux.remy, v1, ["f6"])
          else => edit_draft(linux.remy, v1, remove: ["f6"])
        }
      })

      expect replies[0].status() == 204
      expect outcomes.split('|').has("{replies[1].status()} {saved_references(v1)}")
    })
  })
}

// ## Generated histories

const company_names: List<Text> = ["first", "second", "third", "fourth"]
const person_names: List<Text> = ["Mei", "Wei"]

// Sends all of a history but its approvals to an empty server. Returns what was recorded.
fn record_history(cora: TestClient, story: Story) -> Story {
  for name in ["Kernel", "LLVM"] { _ = add_named(cora, "/projects", name) }
  for name in company_names { _ = add_named(cora, "/companies", name) }
  for name in person_names { _ = add_named(cora, "/people", name) }
  for sale in story.acquisitions { _ = id_of(cora.post("/acquisitions", json.encode(sale))) }
  for held in story.addresses {
    _ = id_of(assign(cora, Int(held.person_id), "{held.email}", held.period))
  }

  for job in story.employments {
    kind = if job.company_id is none { "independent" } else { "contractor" }
    _ = id_of(employ(cora, Int(job.person_id), job.company_id.map(id => Int(id)), job.period, kind))
  }

  for agreement in story.agreements {
    is_company = agreement.party is :company(_)
    body = json.object()
      .put("party", agreement.party)
      .put("signed_on", agreement.signed_on)
      .put("period", agreement.period)
      .put("covers_before_acquisition", is_company and agreement.covers_before_acquisition)
      .put("survives_acquisition", is_company and agreement.survives_acquisition)
    _ = id_of(cora.post("/projects/{Int(agreement.project_id)}/agreements", body.finish()))
  }

  Story { ..story, approvals: [] }
}

// Returns a signer for each of the first companies.
fn add_signers(companies: Size = 4) -> List<TestClient> {
  List.filled_by(companies, at => add_account("signer {at + 1}", "signer", at + 1))
}

// Every company's signer tries each approval, starting with a different one each time. Those that
// are accepted are added to `recorded`.
fn record_approvals(edit recorded: Story, story: Story) {
  signers = add_signers()
  for first, new in story.approvals {
    for turn in 0..4 {
      at = (first + turn) % 4
      status = approve(signers[at], Int(new.agreement_id), Int(new.person_id), new.period).status()
      expect status == model.expected_reply(recorded, CompanyId(at + 1), new)
      if status == 201 { recorded.approvals.push(new) }
    }
  }
}

data Group is Json { party: Party, name: Text, contribution_ids: List<Int> }

fn expected_groups(decisions: [Decision]) -> List<Group> {
  parties = List.filled_by(4, at => (Party.company(CompanyId(at + 1)), copy company_names[at]))
    + List.filled_by(2, at => (Party.person(PersonId(at + 1)), copy person_names[at]))

  parties.filter_map(((party, name)) => {
    ids = decisions.filter(one => model.waits_for(one, party)).map(one => Int(one.id))
    if ids.is_empty() { none } else { some(Group { party, name, contribution_ids: ids }) }
  })
}

test "the server decides as the model does, on a history that's sent through its routes" (
  seed: Int,
) {
  set_time_limit(2m)
  story = model.any_story(seed)
  with_server(() => {
    cora = add_account("cora", "coordinator")
    var recorded = record_history(cora, story)
    record_approvals(edit recorded, story)

    // The latest work is sent first, so that the order of ids isn't that of the report.
    var decisions = List<Decision>()
    teams: List<List<Text>> = [["a"], ["b"], ["b", "a"]]
    for today in reverse 0..model.days {
      for team in teams {
        expected = model.expected_decision(recorded, decisions.size + 1, team, today)
        emails = expected.authors.map(author => "{author.email}")
        id = id_of(
          contribute(
            cora,
            1,
            expected.reference,
            "{expected.written_on}",
            emails.map(one => one[..]),
          )
        )

        // This loads only its own authors' records, where a report loads everyone's.
        expect json.decode<Decision>(cora.get("/contributions/{id}").body) == expected
        decisions.push(expected)
      }
    }

    decisions.sort_by(decision => decision.written_on)
    report = cora.get("/projects/1/report")
    for verdict in Verdict.all {
      expect json.decode<List<Decision>>(report.json_at(verdict.name))
        == decisions.filter(decision => decision.verdict == verdict)
    }

    groups = json.decode<List<Group>>(report.json_at("missing_signatures"))
    expect groups.map(group => -group.contribution_ids.size).is_sorted()
    expect groups.sorted_by(group => group.name[..])
      == expected_groups(decisions).sorted_by(group => group.name[..])
  })
}

data Listed is Json { id: Int }

test "each signer sees just the people whom the model says have worked for them" {
  story = model.any_story(each(0..20))
  with_server(() => {
    _ = record_history(add_account("cora", "coordinator"), story)
    for at, signer in add_signers() {
      seen = json.decode<List<Listed>>(signer.get("/people").json_at("items"))
      expect seen.map(person => person.id)
        == [1, 2].filter(id => model.has_worked_for(story, PersonId(id), CompanyId(at + 1)))
    }
  })
}

data SavedEntry is Json { period: Period }

test "the lists and the acquisitions change as the model says, in any order of steps" (seed: Int) {
  set_time_limit(2m)
  with_server(() => {
    var rng = random.new(seed), lists = model.empty_lists()
    cora = add_account("cora", "coordinator")
    _ = record_history(cora, lists.story)
    signers = add_signers()

    var entries = List<Int>(), sales = Map<CompanyId, Int>()
    for _ in 0..80 {
      step = lists.any_step(edit rng)
      reply = match step {
        :approve(signer, new) =>
          approve(signers[Int(signer) - 1], Int(new.agreement_id), Int(new.person_id), new.period)
        :end(signer, at, day) => end(signers[Int(signer) - 1], "/approvals/{entries[at]}", "{day}")
        :record_sale(sale) => cora.post("/acquisitions", json.encode(sale))
        :delete_sale(sold) => cora.delete("/acquisitions/{sales[sold]}")
      }

      expect reply.status() == lists.apply(step)
      if step is :approve(_, _) and reply.status() == 201 { entries.push(id_of(reply)) }
      if step is :record_sale(sale) { sales[sale.company_id] = id_of(reply) }
      if step is :delete_sale(sold) and reply.status() == 409 {
        for at, id in entries {
          agreement = Int(lists.story.approvals[at].agreement_id)
          expect reply.contains("approval {id} under agreement {agreement}")
            == lists.rests_on_sale(at, sold)
        }
      }
    }

    for id in 1..=2 {
      saved = cora.get("/agreements/{id}/approvals?limit=500").json_at("items")
      expect json.decode<List<SavedEntry>>(saved).map(entry => entry.period)
        == lists.story.approvals.filter(one => Int(one.agreement_id) == id).map(one => one.period)
    }
  })
}

data AffectedRelease is Json {
  id: Int,
  uncovered: List<Text>,
  ambiguous: List<Text>,
  unrecorded: List<Text>,
}

// Compares each release's report and evidence with the model's, and then the affected releases.
fn compare_releases(client: TestClient, expected: model.Shipping) {
  var wanted = List<(Int, List<List<Text>>)>()
  for at, release in expected.releases {
    shown = client.get("/releases/{at + 1}/report")
    for verdict in Verdict.all {
      expect json.decode<List<Decision>>(shown.json_at(verdict.name))
        == expected.list(release, verdict)
    }

    problems = expected.problems(release)
    expect json.decode<List<Text>>(shown.json_at("unrecorded")) == problems[2]

    kept = client.get("/releases/{at + 1}/sign-off")
    if release.evidence is some(cleared) {
      expect json.decode<List<Decision>>(kept.json_at("cleared")) == cleared
      if problems.any(list => not list.is_empty()) { wanted.push((at + 1, problems)) }
    } else {
      expect kept.status() == 404
    }
  }

  items = client.get("/projects/1/affected-releases").json_at("items")
  expect wanted == json.decode<List<AffectedRelease>>(items).map(one => {
    lists: List<List<Text>> = [one.uncovered, one.ambiguous, one.unrecorded]
    (one.id, lists)
  })
}

// The harm: shipped work isn't cleared, and its release doesn't say so. This doesn't ask the model.
fn check_nothing_is_hidden(client: TestClient, release: Int) {
  kept = client.get("/releases/{release}/sign-off")
  if kept.status() == 404 { return }

  items = client.get("/projects/1/affected-releases").json_at("items")
  flagged = json.decode<List<AffectedRelease>>(items)
    .filter(one => one.id == release)
    .flat_map(one => one.uncovered + one.ambiguous)
  for shipped in json.decode<List<Decision>>(kept.json_at("cleared")) {
    today = client.get("/contributions/{Int(shipped.id)}")
    if today.status() == 404 { continue }
    expect flagged.has(shipped.reference) == (today.text_at("verdict") != "cleared")
  }
}

test "releases are reported, signed off and affected as the model says, in any order of steps" (
  seed: Int,
) {
  set_time_limit(2m)
  with_server(() => {
    var rng = random.new(seed)
    story = model.any_story_with_cleared_work(edit rng)
    (cora, remy) = (add_account("cora", "coordinator"), add_account("remy", "release_manager"))
    var recorded = record_history(cora, story)
    record_approvals(edit recorded, story)
    for at in 0..3 { _ = add_named(remy, "/projects/1/releases", "v{at}") }

    var expected = model.Shipping { story: recorded, releases: List.filled(3, model.Release {}) }
    for count in 1..=75 {
      step = expected.any_step(edit rng)
      reply = match step {
        :record(reference, author, today) =>
          contribute(cora, 1, reference, "{model.day(today)}", ["{samples.mail(author)}"])
        :forget(id) => cora.delete("/contributions/{id}")
        :rename(id, reference) => change_reference(cora, id, reference)
        :change(at, add, remove) => edit_draft(remy, at + 1, [add], [remove])
        :sign_off(at) => sign_off(remy, at + 1)
        :end_agreement(id, day) => extend(cora, "/agreements/{id}", "{day}")
      }

      expect reply.status() == expected.apply(step)
      if count % 15 == 0 {
        for release in 1..=3 { check_nothing_is_hidden(cora, release) }
        compare_releases(cora, expected)
      }
    }
  })
}
