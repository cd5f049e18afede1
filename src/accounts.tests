import keys
import tasks
import server/scenarios { TestClient, anonymous }
import server/test_db
import ./scenes { add_person, after, hold_batches, manager, start_fieldwork, with_server, work_of }

with scenarios
with Keys, keys.KeyChecks = scenes.test_keys()

test "a manager adds accounts in the three roles" {
  with_server(() => {
    for role in ["contractor", "checker", "manager"] {
      expect manager().post("/accounts", `{"name":"Ana","role":"` + role + `"}`).status() == 201
    }

    expect manager().post("/accounts", `{"name":"Ana","role":"owner"}`).status() == 400
    expect manager().post("/accounts", `{"name":" ","role":"checker"}`).status() == 400
    expect anonymous().post("/accounts", `{"name":"Ana","role":"manager"}`).status() == 401

    listed = manager().get("/accounts")
    expect listed.int_at("items.size") == 4
    expect listed.json_at("items.1") == `{"id":2,"name":"Ana","role":"contractor"}`
  })
}

test "only managers manage accounts" {
  with_server(() => {
    for role in ["contractor", "checker"] {
      client = add_person(role, role).client
      expect client.post("/accounts", `{"name":"Ana","role":"manager"}`).status() == 403
      expect client.get("/accounts").status() == 403
      expect client.post("/accounts/1/token", "").status() == 403
      expect client.delete("/accounts/1/token").status() == 403
    }
  })
}

test "a token ends when it's replaced or revoked" {
  with_server(() => {
    (ana, ben) = (add_person("ana", "manager"), add_person("ben", "manager"))
    expect ana.client.post("/accounts/{ben.id}/token", "").status() == 201
    expect ben.client.get("/accounts").status() == 401
    expect manager().delete("/accounts/{ana.id}/token").status() == 204
    expect ana.client.get("/accounts").status() == 401
    expect manager().post("/accounts/99/token", "").status() == 404
  })
}

test "a repeated DELETE leaves a later token alone, and a repeated POST issues another" {
  with_server(() => {
    ana = add_person("ana", "checker")
    (ending, issuing) = (with_key("monday"), with_key("tuesday"))
    _ = end_token(ending, ana.id, "DELETE")
    tokens = List.filled_by(2, _ => end_token(issuing, ana.id, "POST") else panic("it's issued"))
    _ = end_token(ending, ana.id, "DELETE")
    expect tokens.map(client => client.get("/checks").status()) == [401, 200]
  })
}

fn with_key(key: Str) -> TestClient { manager().with_header("idempotency-key", key) }

test "ADMIN_TOKEN can't be revoked or replaced, and a manager who tries is told so" {
  with_server(() => {
    ana = add_person("ana", "manager").client
    for reply in [ana.delete("/accounts/1/token"), ana.post("/accounts/1/token", "")] {
      expect reply.status() == 409 and reply.text_at("code") == "set_by_admin_token"
    }

    expect manager().get("/accounts").status() == 200
  })
}

// The admin's account is the first, and the others are added in this order.
type Holder = admin | contractor | checker | manager
type TokenChange = replace(Holder) | revoke(Holder)
type TokenChanges = List<TokenChange> where it.size <= 6

data Token { holder: Holder, client: TestClient, is_ended: Bool = false }

test "a token works until a manager is told that it's ended, and no longer" (
  changes: TokenChanges,
) {
  set_time_limit(2m)
  with_server(() => {
    var tokens: List<Token> = [Token { holder: :admin, client: manager() }]
    for holder in Holder.all[1..] {
      tokens.push(Token { holder, client: add_person(holder.name, holder.name).client })
    }

    ana = add_person("ana", "manager").client
    for change in changes {
      (holder, reply) = match change {
        :replace(whose) => (whose, ana.post("/accounts/{Int(whose) + 1}/token", ""))
        :revoke(whose) => (whose, ana.delete("/accounts/{Int(whose) + 1}/token"))
      }

      if holder != :admin or reply.status() != 409 {
        expect reply.status() == if change is :replace(_) { 201 } else { 204 }
        for edit token in tokens {
          if token.holder == holder { token.is_ended = true }
        }
      }

      if reply.status() == 201 {
        tokens.push(Token { holder, client: scenes.with_token("new", reply.text_at("token")) })
      }

      for token in tokens {
        expect token.client.get("/surveys").status() == if token.is_ended { 401 } else { 200 }
      }
    }
  })
}

// Ends or replaces a token, and returns the new one if there is one.
fn end_token(client: TestClient, id: Int, method: Str) -> TestClient? {
  reply = client.call(method, "/accounts/{id}/token", "")
  expect reply.end == :status(if method == "POST" { 201 } else { 204 })
  if method == "POST" { scenes.with_token("new", reply.text_at("token")) } else { none }
}

// Each role's writes are stopped partway, with all that they've locked. Twenty are more than the
// server has connections, and 600 reads behind them are more than it runs at once.
test "a token is ended at once, however it's being used" {
  set_time_limit(5m)
  role = each("contractor", "checker", "manager")
  method = each("DELETE", "POST")
  (writes, reads) = each((1, 0), (20, 0), (20, 600))
  with_server(() => {
    work = start_fieldwork()
    _ = work.deliver(work.tui, work_of("a", 1))
    check = work.open_checks()[0]
    busy = match role {
      "contractor" => work.kea
      "checker" => work.checker
      else => add_person("mere", "manager")
    }

    (_, statuses, _, _) = tasks.all(
      () => hold_batches(20s),
      () => after(1s, () => tasks.map_index(writes, at => {
        reply = match role {
          "contractor" => work.try_deliver(busy.client, work_of("k{at}-", 1))
          "checker" => work.record(check, "verified")
          else => work.watch(work.tui, "a", busy.client)
        }

        reply.status()
      })),
      () => after(2s, () => tasks.map_index(reads, _ => busy.client.get("/batches/1").end)),
      () => after(3s, () => {
        new = end_token(manager().with_timeout(1s), busy.id, method)
        if reads == 0 {
          expect busy.client.get("/surveys").status() == 401
          if new is some(client) { expect client.get("/surveys").status() == 200 }
        }
      }),
    )

    expect statuses.all(status => status is 200 | 201)
    expect busy.client.get("/surveys").status() == 401
  })
}

test "a manager can't outlast her token by holding back a request for a new one" {
  with_server(() => {
    mere = add_person("mere", "manager")
    (held, _) = tasks.all(
      () => mere.client.with_slow_body(1s).post("/accounts/{mere.id}/token", "\{}"),
      () => after(200ms, () => end_token(manager(), mere.id, "DELETE")),
    )

    expect held.status() == 401 and held.body == mere.client.get("/surveys").body
    expect test_db.rows("select id from account where token_hash is not null").is_empty()
  })
}

// A body that each route that writes would take from a manager, if it takes any. In a path, 1 is
// the survey, 4 is its checker, 5 a contractor with no rate, and 6 the manager herself.
table body_for(method: Str, route: Str) -> Str {
  "POST"   | "/accounts"              => `{"name":"Ana","role":"manager"}`
  "POST"   | "/accounts/:id/token"    => `{}`
  "DELETE" | "/accounts/:id/token"    => `{}`
  "POST"   | "/surveys/:id/contracts" => `{"contractor_id":5,"rate":10000}`
  "POST"   | "/surveys/:id/watches"   => `{"contractor_id":2,"interviewer":"k0-"}`
  "POST"   | "/surveys/:id/batches"   => `{}`
  "PUT"    | "/checks/:interview_id"  => `{}`
  "POST"   | "/surveys"               => new_survey
  _        | _                        => panic("give this route a body")
}

const new_survey: Str = `{"name":"Rent","closes_at":"2028-01-01T00:00:00Z",`
  + `"quotas":[{"region":"Otago","household_type":"single","target":2}]}`

fn accounts_and_contracts() -> List<List<Text?>> {
  test_db.rows(
    "select account::text from account union select contract::text from contract order by 1"
  )
}

// This finds the routes by itself, so it covers any that are added later. Her uploads finish after
// her token has ended, and twenty deliveries then keep most of them waiting for a connection.
test "once a manager's token has ended, no request of hers changes an account or a contract" {
  set_time_limit(2m)
  (ending, deliveries) = (each("DELETE", "POST"), each(0, 20))
  with_server(() => {
    work = start_fieldwork()
    (_, mere) = (add_person("weka", "contractor"), add_person("mere", "manager"))
    var requests = List<(Text, Text, Text)>()
    for (method, route) in scenarios.served_routes().filter(((method, _)) => method != "GET") {
      for path in scenarios.fill_in_path(route, ["1", "4", "6"]) {
        requests.push((method, path, body_for(method, route)))
      }
    }

    (_, _, replies, when_ended) = tasks.all(
      () => hold_batches(20s),
      () => after(1s, () => tasks.map_index(deliveries, at => {
        work.try_deliver(work.kea.client, work_of("k{at}-", 1))
      })),
      () => after(2s, () => tasks.map(requests, ((method, path, body)) => {
        mere.client.with_slow_body(1.5s).call(method, path, body).status()
      })),
      () => after(3s, () => {
        _ = end_token(manager(), mere.id, ending)
        accounts_and_contracts()
      }),
    )

    expect accounts_and_contracts() == when_ended
    for at, (_, path, _) in requests {
      if path.starts_with("/accounts") or path.ends_with("/contracts") { expect replies[at] == 401 }
    }
  })
}

test "a manager replaces her own token" {
  with_server(() => {
    mere = add_person("mere", "manager")
    new = end_token(mere.client, mere.id, "POST") else panic("it's issued")
    expect new.get("/accounts").status() == 200 and mere.client.get("/accounts").status() == 401
  })
}

test "when two managers end each other's tokens at once, just one of them keeps theirs" {
  with_server(() => {
    pair = [add_person("mere", "manager"), add_person("hemi", "manager")]
    statuses = tasks.map_index(2, at => {
      pair[at].client.with_slow_body(1s)
        .call("DELETE", "/accounts/{pair[1 - at].id}/token", "\{}")
        .status()
    })

    afterward = pair.map(each => each.client.get("/accounts").status())
    expect statuses + afterward is [204, 401, 200, 401] | [401, 204, 401, 200]
  })
}
