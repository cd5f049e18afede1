// Managers add accounts, and hand out their tokens. A contractor's account stands for the whole
// firm.
import error
import json { Json }
import settings
import sql { Row }
import server/auth
import server/db { Db, Page, Tx }
import server/http { Created }
import server/repeats
import server/row
import server/row_ids { Id }
import server/verbs { Verbs }
import ./access { Accounts, Identity, Manager, Role }
import ./inputs { Name, Paging }

data InPath { id: Int }

const replace_route =
  http.plan<http.Writes, Identity, Manager>("POST /accounts/:id/token", [], http.taken_by<InPath>)

const revoke_route =
  http.plan<http.Writes, Identity, Manager>("DELETE /accounts/:id/token", [], http.taken_by<InPath>)

pub fn add_routes(edit router: http.Router<Identity>) {
  router.change("POST /accounts", add_account)
  router.read("GET /accounts", list_accounts)
  router.writes(replace_route, call => change_token(call, :replace))
  router.writes(revoke_route, call => change_token(call, :revoke))
}

// The database, with room for one more connection than any other route may open.
pub data SpareConnection { database: db.Database }

type Action = replace | revoke

// This takes the steps of `router.change`. But the token that's being ended may be holding all of
// the usual connections, so it doesn't wait for one of those.
fn change_token(call: http.Call<Manager>, action: Action) -> http.Response {
  // A token is never stored, so a retry can't be sent the same one. It gets a new one.
  use: repeats.Use = if action == :replace { :ignored } else { :optional }
  spare = settings.Given<SpareConnection>.get()
  with Db = spare.database {
    verbs.change_once<http.Router<Identity>, Manager, InPath, http.Response, error.Error>(
      call,
      repeats.key_sent(call, use),
      use,
      (manager, tx) => {
        id = call.inputs<InPath>().id
        match action {
          :replace => replace_token(manager, edit tx, id)
          :revoke => revoke_token(manager, edit tx, id)
        }
      },
    )
  }
}

data NewAccount is Json { name: Name, role: Role }
data Account is Json, Row { id: Id<Accounts>, name: Text, role: Role }

fn add_account(manager: Manager, edit tx: Tx, new: NewAccount) -> Created<Account> {
  authority = access.confirm_authority(edit tx, manager)
  Created(row.required(tx.execute_one<Account>("""
    insert into {authority.accounts()} (name, role) values ({new.name}, {new.role})
    returning *
    """)))
}

fn list_accounts(manager: Manager, paging: Paging) -> Page<Account> {
  db.page<Account>(access.accounts(manager), "id", paging.page())
}

// The account's last token stops working.
fn replace_token(manager: Manager, edit tx: Tx, id: Int) -> http.Response {
  token = auth.new_token()
  set_token(manager, edit tx, id, token.hash)
  http.json_with_token(201, "token", token)
}

fn revoke_token(manager: Manager, edit tx: Tx, id: Int) -> http.Response {
  set_token(manager, edit tx, id, none)
  http.empty(204)
}

fn set_token(manager: Manager, edit tx: Tx, id: Int, hash: [u8; 32]?) {
  authority = access.confirm_authority(edit tx, manager)
  if id == access.admin_id {
    fail error.conflict(
      "that account's token is the ADMIN_TOKEN setting, so change it there",
      code: "set_by_admin_token",
    )
  }

  tx.must_change("update {authority.accounts()} set token_hash = {hash} where id = {id}")
}
