import keys { KeyChecks }
import tasks
import server/scenarios { TestClient }
import server/test_db
import ./scene { admin, with_server, with_token }

with scenarios
with Keys, KeyChecks = scene.test_keys()

test "an admin lists the accounts, and sees which have a token" {
  with_server(() => {
    ana = scene.add_account("Ana", "hydrologist")
    _ = admin().post("/accounts", `{"name":"Otto","role":"observer"}`)
    expect admin().get("/accounts").json_at("items")
      == `[{"id":1,"name":"admin","role":"admin","has_token":true},`
        + `{"id":2,"name":"Ana","role":"hydrologist","has_token":true},`
        + `{"id":3,"name":"Otto","role":"observer","has_token":false}]`
    expect ana.get("/accounts").status() == 403
    expect scenarios.anonymous().get("/accounts").status() == 401

    _ = admin().delete("/accounts/2/token")
    first = admin().get("/accounts?limit=2")
    expect scene.column(first, "items", "has_token") == ["true", "false"]
    rest = admin().get("/accounts?limit=2&after={first.text_at("next")}")
    expect scene.column(rest, "items", "id") == ["3"]
  })
}

test "any admin lists the accounts, and nobody else does" {
  role = each(Role.all)
  with_server(() => {
    status = scene.add_account("bia", role.name).get("/accounts").status()
    expect status == if role == :admin { 200 } else { 403 }
  })
}

test "the admin's token is a setting, so a request to revoke or replace it is refused" {
  with_server(() => {
    refusal = admin().call(each("DELETE", "POST"), "/accounts/1/token", "")
    expect refusal.status() == 409 and refusal.contains("ADMIN_TOKEN")
    expect admin().get("/posts").status() == 200
  })
}

test "an upgrade ends a token that was stored for the first admin, and no other" {
  stored: Sql = """
    update account set token_hash = sha256('first admin''s');
    insert into account (name, role, token_hash) values ('bia', 'admin', sha256('second admin''s'))
    """

  scene.after_upgrade("create table post", stored, () => {
    expect with_token("first", "first admin's").get("/posts").status() == 401
    expect with_token("second", "second admin's").get("/posts").status() == 200
  })
}

// Account 1 is there from the start, and the test adds one more for each role.
type AccountId = Int where 1 <= it <= 5
type TokenChange = revoke | replace
type TokenChanges = List<(AccountId, TokenChange)> where it.size <= 8

data Holder { account: Int, client: TestClient, has_ended: Bool = false }

test "a token works until the service says that it has ended, and never after" (
  changes: TokenChanges,
) {
  with_server(() => {
    var holders: List<Holder> = [Holder { account: 1, client: admin() }]
    for i, role in Role.all {
      holders.push(Holder { account: i + 2, client: scene.add_account(role.name, role.name) })
    }

    for (account, change) in changes {
      method = if change == :revoke { "DELETE" } else { "POST" }
      reply = admin().call(method, "/accounts/{account}/token", "")
      if reply.status() < 300 {
        for edit holder in holders {
          if holder.account == account { holder.has_ended = true }
        }

        if change == :replace {
          holders.push(Holder { account, client: with_token("new", reply.text_at("token")) })
        }
      } else {
        expect account == 1 and reply.status() == 409
      }

      for holder in holders {
        expect holder.client.get("/posts").status() == if holder.has_ended { 401 } else { 200 }
      }

      listed = admin().get("/accounts")
      for id in 1..=5 {
        has_token = holders.any(holder => holder.account == id and not holder.has_ended)
        expect listed.json_at("items.{id - 1}.has_token") == "{has_token}"
      }
    }
  })
}

test "an admin who is revoked while a request is on its way can't issue themselves a new token" {
  with_server(() => {
    bia = scene.add_account("bia", "admin")
    replies = tasks.map_index(2, i => if i == 0 {
      bia.with_slow_body(2s).post("/accounts/2/token", "\{}")
    } else {
      _ = tasks.sleep(1s)
      admin().delete("/accounts/2/token")
    })

    expect replies.map(reply => reply.status()) == [401, 204]
    expect test_db.rows("select id from account where token_hash is not null").is_empty()
  })
}

test "an admin who replaces their token just as it's revoked is left with none" {
  with_server(() => {
    bia = scene.add_account("bia", "admin")
    replies = simulate(only: [], () => tasks.map_index(2, i => if i == 0 {
      bia.post("/accounts/2/token", "")
    } else {
      admin().delete("/accounts/2/token")
    }))

    expect replies[0].status() is 201 | 401 and replies[1].status() == 204
    expect test_db.rows("select id from account where token_hash is not null").is_empty()
  })
}

data Write { by: Role, method: Text = "POST", path: Text, body: Text = `{}` }

// One of each, in an order in which they all work.
fn every_write() -> List<Write> {
  [
    Write { by: :admin, path: "/accounts", body: `{"name":"rui","role":"reader"}` },
    Write { by: :admin, path: "/accounts/6/token" },
    Write { by: :admin, method: "DELETE", path: "/accounts/6/token" },
    Write { by: :hydrologist, path: "/posts", body: `{"name":"Tefé","utc_offset_minutes":-240}` },
    Write { by: :observer, path: "/posts/1/moves", body: `{"at":"2020-05-20T00:00:00Z"}` },
    Write { by: :hydrologist, path: "/moves/1/withdraw" },
    Write {
      by: :observer,
      path: "/posts/1/readings",
      body: `{"readings":[{"at":"2020-05-01T12:00:00Z","height_m":5}]}`,
    },
    Write { by: :observer, path: "/readings/1/withdraw" },
    Write { by: :hydrologist, path: "/readings/1/restore" },
    Write { by: :observer, path: "/posts/1/calibrations", body: scene.zero("01T00", "10") },
    Write { by: :hydrologist, path: "/calibrations/1/approve" },
    Write { by: :hydrologist, path: "/calibrations/1/withdraw" },
    Write {
      by: :hydrologist,
      path: "/posts/1/revisions",
      body: `{"from":"2020-05-01","to":"2020-05-02","reason":"routine"}`,
    },
  ]
}

fn all_rows() -> List<List<Text?>> {
  test_db.rows("select id, role, token_hash::text from account order by id") + scene.river_rows()
}

fn with_new_token(account: Int) -> TestClient {
  with_token("account {account}", admin().post("/accounts/{account}/token", "").text_at("token"))
}

test "no write is saved once its token has ended, even if it was already on its way" {
  ending = each("DELETE", "POST")
  with_server(() => {
    for role in Role.all { _ = scene.add_account(role.name, role.name) }
    for write in every_write() {
      account = Int(write.by) + 2
      slow = with_new_token(account).with_slow_body(2s)
      seen = tasks.map_index(2, i => {
        if i == 0 {
          expect slow.call(write.method, write.path, write.body).status() == 401
        } else {
          _ = tasks.sleep(1s)
          expect admin().call(ending, "/accounts/{account}/token", "").status() < 300
        }

        all_rows()
      })

      expect seen[0] == seen[1]
      expect with_new_token(account).call(write.method, write.path, write.body).status() < 300
    }
  })
}
