// The companies and people that scenes start from.
import sql
import server/scenarios { Reply, TestClient }
import ../main { with_upgrade }
import ../decisions/samples { span }
import ./requests {
  add_account, add_named, approve, assign, bare, contribute, edit_draft, employ, id_of, listed,
  open_account, sell, sign, sign_off, with_ids,
}

// `signer_id` is the signer's account.
pub data Company { id: Int, signer: TestClient, signer_id: Int }

pub fn add_company(cora: TestClient, name: Str) -> Company {
  id = add_named(cora, "/companies", name)
  (signer_id, signer) = open_account("{name}'s signer", "signer", id)
  Company { id, signer, signer_id }
}

// A company that signed an agreement on 2020-01-01. From that day it has employed one person, who
// has held one address. Nobody has approved them.
pub data Firm {
  id: Int,
  signer: TestClient,
  signer_id: Int,
  agreement: Int,
  person: Int,
  employment: Int,
  address: Int,
}

// The address is ENGINEER@NAME.cn.
pub fn add_firm(
  cora: TestClient,
  project: Int,
  name: Str,
  clauses: [Str] = [],
  engineer: Str = "staff",
) -> Firm {
  Company { id, signer, signer_id } = take add_company(cora, name)
  person = add_named(cora, "/people", "{name}'s {engineer}")
  employment = id_of(employ(cora, person, id))
  address = id_of(assign(cora, person, "{engineer}@{name}.cn"))
  agreement = id_of(sign(cora, project, "company", id, clauses: clauses))
  Firm { id, signer, signer_id, agreement, person, employment, address }
}

// ## The cast

// Cora is a coordinator, and Remy a release manager. Mei works for Startup, which has signed with
// the project Linux. She wrote the contribution a1 on 2023-06-01. Nobody has approved her, or
// bought Startup.
pub data Cast {
  cora: TestClient,
  remy: TestClient,
  remy_id: Int,
  project: Int,
  startup: Firm,
  a1: Int,
}

pub const by_mei: List<Str> = ["mei@startup.cn"]

pub fn add_cast(survives_acquisition: Bool = true) -> Cast {
  cora = add_account("cora", "coordinator")
  (remy_id, remy) = open_account("remy", "release_manager")
  project = add_named(cora, "/projects", "Linux")
  clauses: List<Str> = if survives_acquisition { ["survives_acquisition"] } else { [] }
  startup = add_firm(cora, project, "startup", clauses, engineer: "mei")
  a1 = id_of(contribute(cora, project, "a1", "2023-06-01", by_mei))
  Cast { cora, remy, remy_id, project, startup, a1 }
}

pub fn Cast.approve_mei(self, signer: TestClient, start: Str = "2020-01-01") -> Reply {
  approve(signer, @startup.agreement, @startup.person, span(start))
}

// The path of the first approval on Startup's list.
pub fn Cast.approval(self) -> Text {
  "/approvals/{@cora.get("/agreements/{@startup.agreement}/approvals").int_at("items.0.id")}"
}

// What's decided about a1.
pub fn Cast.decision(self) -> Reply { @cora.get("/contributions/{@a1}") }

pub fn Cast.verdict(self) -> Text { @decision().text_at("verdict") }

// ## Its owners

// A company that has bought another, by the acquisition `sale`.
pub data Owner { id: Int, signer: TestClient, signer_id: Int, sale: Int }

fn Cast.sell_to_new(self, company: Int, buyer: Str, day: Str) -> Owner {
  Company { id, signer, signer_id } = take add_company(@cora, buyer)
  Owner { id, signer, signer_id, sale: id_of(sell(@cora, company, to: id, day: day)) }
}

// Returns Foundry, which buys it.
pub fn Cast.sell_startup(self, day: Str = "2022-01-01") -> Owner {
  @sell_to_new(@startup.id, "foundry", day)
}

// Returns Group, which buys it on 2024-01-01.
pub fn Cast.sell_foundry(self, foundry: Owner) -> Owner {
  @sell_to_new(foundry.id, "group", "2024-01-01")
}

// ## Its work and releases

pub const by_wei: List<Str> = ["wei@startup.cn"]

// Wei works for Startup too, whose signer has approved only Mei. Of the project's contributions, a1
// and b2 are cleared, c3 is uncovered and d4 is ambiguous. The latest work has the lowest id.
pub fn add_cast_with_work() -> Cast {
  cast = add_cast(survives_acquisition: false)
  (cora, project) = (cast.cora, cast.project)
  _ = id_of(cast.approve_mei(cast.startup.signer))
  wei = add_named(cora, "/people", "Wei")
  _ = id_of(employ(cora, wei, cast.startup.id))
  _ = id_of(assign(cora, wei, by_wei[0]))

  _ = id_of(contribute(cora, project, "b2", "2022-03-01", by_mei))
  _ = id_of(contribute(cora, project, "c3", "2022-09-01", by_wei))
  _ = id_of(contribute(cora, project, "d4", "2022-10-01", ["nobody@startup.cn"]))
  cast
}

// The id of the contribution that has this reference today.
pub fn Cast.contribution(self, reference: Str) -> Int {
  @cora.get("/projects/{@project}/contributions?reference={reference}").int_at("items.0.id")
}

pub fn Cast.project_report(self) -> Reply { @remy.get("/projects/{@project}/report") }

// `references` has spaces between them.
pub fn Cast.draft(self, name: Str, references: Str = "") -> Int {
  id = add_named(@remy, "/projects/{@project}/releases", name)
  expect edit_draft(@remy, id, references.words().list()).status() == 204
  id
}

pub fn Cast.ship(self, name: Str, references: Str) -> Int {
  id = @draft(name, references)
  expect sign_off(@remy, id).status() == 204
  id
}

pub fn Cast.report(self, release: Int) -> Reply { @remy.get("/releases/{release}/report") }

pub fn Cast.evidence(self, release: Int) -> Reply { @cora.get("/releases/{release}/sign-off") }

// A release's cleared, uncovered, ambiguous and unrecorded references, as in "b2 a1|c3||".
pub fn Cast.lists(self, release: Int) -> Text {
  shown = @report(release)
  recorded = ["cleared", "uncovered", "ambiguous"].map(list => listed(shown, list))
  "{recorded.join("|")}|{bare(shown, "unrecorded")}"
}

// The statuses of the project's releases, with spaces between them.
pub fn Cast.statuses(self) -> Text {
  page = @cora.get("/projects/{@project}/releases")
  List.filled_by(Size(page.int_at("items.size")), at => page.text_at("items.{at}.status")).join(" ")
}

// Each affected release's name and then its three lists, as in "v1: a1 b2||c3".
pub fn Cast.affected(self) -> Text {
  reply = @cora.get("/projects/{@project}/affected-releases")
  List
    .filled_by(Size(reply.int_at("items.size")), at => {
      lists = ["uncovered", "ambiguous", "unrecorded"].map(list => bare(reply, "items.{at}.{list}"))
      "{reply.text_at("items.{at}.name")}: {lists.join("|")}"
    })
    .join(", ")
}

// A report's `missing_signatures`, if just this contribution waits, and for just this company.
pub fn waiting_for(company: Int, name: Str, contribution: Int) -> Text {
  with_ids(`[{"party":{"company":#},"name":"NAME","contribution_ids":[#]}]`, [
    company,
    contribution,
  ]).replace("NAME", name)
}

// ## In an older database

// Starts the server on the cast's records as the build before withdrawals kept them, after Foundry
// bought Startup. `later` adds what came next. Each company has an account of the same name, which
// signs for it.
pub fn with_old_cast(later: [Sql], scene: fn(Cast, Owner)) {
  rows: List<Sql> = [
    """
      insert into project (name) values ('Linux');
      insert into company (name) values ('startup'), ('foundry');
      insert into account (name, role, company_id) select name, 'signer', id from company;
      insert into person (name) values ('Mei');
      insert into address (person_id, email, starts_on)
        select id, 'mei@startup.cn', '2020-01-01' from person;
      insert into employment (person_id, kind, company_id, starts_on)
        select person.id, 'employee', company.id, '2020-01-01'
        from person, company where company.name = 'startup';
      insert into agreement (
          project_id, company_id, signed_on, starts_on, covers_before_acquisition, survives_acquisition)
        select project.id, company.id, '2020-01-01', '2020-01-01', false, true
        from project, company where company.name = 'startup';
      insert into contribution (project_id, reference, written_on, authors)
        select id, 'a1', '2023-06-01', array['mei@startup.cn'] from project;
      insert into acquisition (company_id, acquirer_id, acquired_on)
        select sold.id, buyer.id, '2022-01-01'
        from company sold, company buyer where (sold.name, buyer.name) = ('startup', 'foundry')
      """,
  ]

  with_upgrade(:before_withdrawals, rows + later, () => {
    // Each of these is the first row of its table, but for Foundry.
    (first, foundry) = (1, 2)
    (signer_id, signer) = open_account("startup's signer", "signer", first)
    (buyer_id, buyer) = open_account("foundry's signer", "signer", foundry)
    (remy_id, remy) = open_account("remy", "release_manager")
    startup = Firm {
      id: first,
      signer,
      signer_id,
      agreement: first,
      person: first,
      employment: first,
      address: first,
    }

    cora = add_account("cora", "coordinator")
    scene(
      Cast { cora, remy, remy_id, project: first, startup, a1: first },
      Owner { id: foundry, signer: buyer, signer_id: buyer_id, sale: first },
    )
  })
}
