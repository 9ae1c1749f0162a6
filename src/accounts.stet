// An admin adds and lists accounts, and hands out their tokens.
import json { Json }
import sql { Row }
import server/auth
import server/db { Page, Tx }
import server/http { Created }
import server/row
import server/verbs { Verbs }
import ./access { Account, Admin, ListedAccount, Role }
import ./posts { Paging }

pub fn add_routes(edit router: http.Router<Account>) {
  router.change("POST /accounts", add_account)
  router.query("GET /accounts", list_accounts)

  // A token is never stored, so a retry can't be sent the same one. It gets a new one.
  router.change("POST /accounts/:id/token", replace_token, key: :ignored)
  router.change("DELETE /accounts/:id/token", revoke_token)
}

type Name = Text where 1 <= it.char_count() <= 100

data NewAccount is Json { name: Name, role: Role }
data Added is Json, Row { id: Int }

fn add_account(admin: Admin, edit tx: Tx, new: NewAccount) -> Created<Added> {
  Created(row.required(tx.execute_one<Added>("""
    insert into {access.accounts_to_manage(admin)} (name, role) values ({new.name}, {new.role})
    returning *
    """)))
}

fn list_accounts(admin: Admin, edit tx: Tx, paging: Paging) -> Page<ListedAccount> {
  tx.page<ListedAccount>(access.accounts_to_list(admin), "id", paging.page())
}

// The account's last token stops working.
fn replace_token(admin: Admin, edit tx: Tx, id: Int) -> http.Response {
  token = auth.new_token()
  access.set_token(admin, edit tx, id, copy token.hash[..])
  http.json_with_token(201, "token", token)
}

// The account stays, since the evidence records who submitted and approved it.
fn revoke_token(admin: Admin, edit tx: Tx, id: Int) { access.set_token(admin, edit tx, id, none) }
