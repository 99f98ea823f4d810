// The admin adds accounts, and hands out and revokes their tokens.
import error
import json { Json }
import sql { Row }
import server/auth
import server/db { Page, Tx }
import server/http { Created, Staff }
import server/row
import server/verbs { Verbs }
import ../access { Role }
import ../fields { Added, Name, Paging }
import ../ids { CompanyId }
import ./companies

pub fn add_routes(edit router: http.Router<Text>) {
  router.read("GET /accounts", list_accounts)
  router.change("POST /accounts", add_account)

  // A token is never stored, so a retry can't be sent the same one. It gets a new one.
  router.change("POST /accounts/:id/token", replace_token, key: :ignored)
  router.change("DELETE /accounts/:id/token", revoke_token)
}

data Account is Json, Row { id: Int, name: Text, role: Role, company_id: CompanyId? }

fn list_accounts(admin: Staff<Text>, paging: Paging) -> Page<Account> {
  db.page<Account>(access.accounts(admin), "id", paging.page())
}

data NewAccount is Json { name: Name, role: Role, company_id: CompanyId? = none }

fn add_account(admin: Staff<Text>, edit tx: Tx, new: NewAccount) -> Created<Added> {
  if new.role == :signer {
    company = error.check_field("company_id", new.company_id, "is needed")
    companies.check_exists(edit tx, "company_id", company)
  } else {
    error.check(new.company_id is none, "Only a signer has a company.")
  }

  Created(row.required(tx.execute_one<Added>("""
    insert into {access.accounts(admin)} (name, role, company_id)
    values ({new.name}, {new.role}, {new.company_id})
    returning id
    """)))
}

fn check_token_is_stored(account: Int) {
  if account == access.first_admin {
    fail error.conflict(
      "That account's token is a setting. To end it, change ADMIN_TOKEN and restart.",
      code: "token_is_setting",
    )
  }
}

// The account's last token stops working.
fn replace_token(admin: Staff<Text>, edit tx: Tx, id: Int) -> http.Response {
  check_token_is_stored(id)
  token = auth.new_token()
  tx.must_change("update {access.accounts(admin)} set token_hash = {token.hash} where id = {id}")
  http.json_with_token(201, "token", token)
}

fn revoke_token(admin: Staff<Text>, edit tx: Tx, id: Int) {
  check_token_is_stored(id)
  tx.must_change("update {access.accounts(admin)} set token_hash = null where id = {id}")
}
