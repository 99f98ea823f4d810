// The companies and people that scenes start from.
import server/scenarios { TestClient }
import ./requests { add_named, assign, employ, id_of, open_account, sign }

// `signer_id` is the signer's account.
pub data Company { id: Int, signer: TestClient, signer_id: Int }

pub fn add_company(cora: TestClient, name: Str) -> Company {
  id = add_named(cora, "/companies", name)
  (signer_id, signer) = open_account("{name}'s signer", "signer", id)
  Company { id, signer, signer_id }
}

// A company that signed an agreement on 2020-01-01. From that day it has employed one person, who
// has held one address. Nobody has approved them.
pub data Firm {
  id: Int,
  signer: TestClient,
  signer_id: Int,
  agreement: Int,
  person: Int,
  employment: Int,
  address: Int,
}

// The address is ENGINEER@NAME.cn.
pub fn add_firm(
  cora: TestClient,
  project: Int,
  name: Str,
  clauses: [Str] = [],
  engineer: Str = "staff",
) -> Firm {
  Company { id, signer, signer_id } = take add_company(cora, name)
  person = add_named(cora, "/people", "{name}'s {engineer}")
  employment = id_of(employ(cora, person, id))
  address = id_of(assign(cora, person, "{engineer}@{name}.cn"))
  agreement = id_of(sign(cora, project, "company", id, clauses: clauses))
  Firm { id, signer, signer_id, agreement, person, employment, address }
}
