// A helper for each request that scenes send, and for reading the replies.
import json
import server/scenarios { Reply, TestClient, as_user }
import ../main { admin_token }
import ../period { Period }
import ../decisions/samples { span }

// ## Replies

pub fn id_of(reply: Reply) -> Int {
  expect reply.status() == 201
  reply.int_at("id")
}

// The references in one of a report's lists, with spaces between them.
pub fn listed(report: Reply, list: Str) -> Text {
  count = report.int_at("{list}.size")
  List.filled_by(Size(count), at => report.text_at("{list}.{at}.reference")).join(" ")
}

// Bare references, with spaces between them.
pub fn bare(reply: Reply, path: Str) -> Text {
  json.decode<List<Text>>(reply.json_at(path)).join(" ")
}

// Puts the ids in place of each # in turn.
pub fn with_ids(template: Str, ids: [Int]) -> Text {
  parts = template.split('#').list()
  expect parts.size == ids.size + 1
  var text = copy parts[0]
  for at, id in ids { text.add("{id}{parts[at + 1]}") }
  text
}

// ## Accounts

pub fn with_token(name: Str, token: Str) -> TestClient {
  as_user(name).with_header("authorization", "Bearer {token}")
}

pub fn admin() -> TestClient { with_token("admin", admin_token) }

// Returns the account's id, and a client who has its token.
pub fn open_account(name: Str, role: Str, company: Int? = none) -> (Int, TestClient) {
  body = json.object().put("name", name).put("role", role).put("company_id", company)
  id = id_of(admin().post("/accounts", body.finish()))
  (id, with_token(name, admin().post("/accounts/{id}/token", "").text_at("token")))
}

pub fn add_account(name: Str, role: Str, company: Int? = none) -> TestClient {
  open_account(name, role, company).1
}

// ## Records

pub fn add_named(client: TestClient, path: Str, name: Str) -> Int {
  id_of(client.post(path, json.object().put("name", name).finish()))
}

pub fn sell(client: TestClient, company: Int, to: Int, day: Str) -> Reply {
  body = json.object().put("company_id", company).put("acquirer_id", to).put("acquired_on", day)
  client.post("/acquisitions", body.finish())
}

pub fn redate(client: TestClient, sale: Int, day: Str) -> Reply {
  client.put("/acquisitions/{sale}/date", json.object().put("acquired_on", day).finish())
}

pub fn assign(client: TestClient, person: Int, email: Str, during: Period = span()) -> Reply {
  body = json.object().put("email", email).put("period", during)
  client.post("/people/{person}/addresses", body.finish())
}

pub fn employ(
  client: TestClient,
  person: Int,
  company: Int?,
  during: Period = span(),
  kind: Str = "employee",
) -> Reply {
  body = json.object().put("kind", kind).put("company_id", company).put("period", during)
  client.post("/people/{person}/employments", body.finish())
}

// `kind` is "company" or "person", and each clause is the name of a field to set.
pub fn sign(
  client: TestClient,
  project: Int,
  kind: Str,
  party: Int,
  day: Str = "2020-01-01",
  clauses: [Str] = [],
  during: Period? = none,
) -> Reply {
  var body = json.object().object("party", json.object().put(kind, party)).put("signed_on", day)
  if during is some(given) { body = body.put("period", given) }
  for clause in clauses { body = body.put(clause, true) }
  client.post("/projects/{project}/agreements", body.finish())
}

pub fn approve(client: TestClient, agreement: Int, person: Int, during: Period = span()) -> Reply {
  body = json.object().put("person_id", person).put("period", during)
  client.post("/agreements/{agreement}/approvals", body.finish())
}

pub fn end(client: TestClient, path: Str, day: Str) -> Reply {
  client.put("{path}/end", json.object().put("ends_before", day).finish())
}

pub fn extend(client: TestClient, path: Str, day: Str) -> Reply {
  client.put("{path}/end", json.object().put("ends_before", day).put("extend", true).finish())
}

pub fn contribute(
  client: TestClient,
  project: Int,
  reference: Str,
  day: Str,
  authors: [Str],
) -> Reply {
  body = json.object().put("reference", reference).put("written_on", day).put("authors", authors)
  client.post("/projects/{project}/contributions", body.finish())
}

pub fn change_reference(client: TestClient, contribution: Int, reference: Str) -> Reply {
  body = json.object().put("reference", reference)
  client.put("/contributions/{contribution}/reference", body.finish())
}

// ## Releases

pub fn edit_draft(client: TestClient, release: Int, add: [Str] = [], remove: [Str] = []) -> Reply {
  body = json.object().put("add", add).put("remove", remove)
  client.post("/releases/{release}/references", body.finish())
}

pub fn sign_off(client: TestClient, release: Int) -> Reply {
  client.post("/releases/{release}/sign-off", "")
}
