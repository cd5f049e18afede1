// Managers add accounts, and hand out their tokens. A contractor's account stands for the whole
// firm.
import error
import json { Json }
import sql { Row }
import server/auth
import server/db { Db, Page, Tx }
import server/http { Created }
import server/row
import server/row_ids { Id }
import server/verbs { Verbs }
import ./access { Accounts, Identity, Manager, Role }
import ./changes
import ./inputs { Name, Paging }

data InPath { id: Int }

const replace_route =
  http.plan<http.Writes, Identity, Manager>("POST /accounts/:id/token", [], http.taken_by<InPath>)

const revoke_route =
  http.plan<http.Writes, Identity, Manager>("DELETE /accounts/:id/token", [], http.taken_by<InPath>)

// A token's own requests may be holding all of the usual connections, so the routes that end it may
// use the spare one.
pub fn add_routes(edit router: http.Router<Identity>, with_spare: db.Database) {
  from with_spare

  router.change("POST /accounts", add_account)
  router.read("GET /accounts", list_accounts)

  // A token is never stored, so a retry can't be sent the same one. It gets a new one.
  router.writes(replace_route, call => with Db = with_spare {
    changes.run(call, replace_token, key: :ignored)
  })

  router.writes(revoke_route, call => with Db = with_spare { changes.run(call, revoke_token) })
}

data NewAccount is Json { name: Name, role: Role }
data Account is Json, Row { id: Id<Accounts>, name: Text, role: Role }

fn add_account(manager: Manager, edit tx: Tx, new: NewAccount) -> Created<Account> {
  authority = access.confirm_authority(edit tx, manager)
  Created(row.required(tx.execute_one<Account>("""
    insert into {authority.accounts()} (name, role) values ({new.name}, {new.role})
    returning *
    """)))
}

fn list_accounts(manager: Manager, paging: Paging) -> Page<Account> {
  db.page<Account>(access.accounts(manager), "id", paging.page())
}

// The account's last token stops working.
fn replace_token(manager: Manager, edit tx: Tx, id: Int) -> http.Response {
  token = auth.new_token()
  set_token(manager, edit tx, id, token.hash)
  http.json_with_token(201, "token", token)
}

fn revoke_token(manager: Manager, edit tx: Tx, id: Int) { set_token(manager, edit tx, id, none) }

fn set_token(manager: Manager, edit tx: Tx, id: Int, hash: [u8; 32]?) {
  authority = access.confirm_authority(edit tx, manager)
  if id == access.admin_id {
    fail error.conflict(
      "that account's token is the ADMIN_TOKEN setting, so change it there",
      code: "set_by_admin_token",
    )
  }

  tx.must_change("update {authority.accounts()} set token_hash = {hash} where id = {id}")
}
