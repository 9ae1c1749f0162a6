import keys { KeyChecks }
import tasks
import server/scenarios { TestClient }
import server/test_db
import ./database
import ./main
import ./scene { admin, with_server, with_token }

with scenarios
with Keys, KeyChecks = scene.test_keys()

test "the admin's token is a setting, so a request to revoke or replace it is refused" {
  with_server(() => {
    refusal = admin().call(each("DELETE", "POST"), "/accounts/1/token", "")
    expect refusal.status() == 409 and refusal.contains("ADMIN_TOKEN")
    expect admin().get("/posts").status() == 200
  })
}

test "an upgrade ends a token that was stored for the first admin, and no other" {
  up_to_accounts = database.Migrations.steps[..3]
  stored: Sql = """
    update account set token_hash = sha256('first admin''s');
    insert into account (name, role, token_hash) values ('bia', 'admin', sha256('second admin''s'))
    """

  test_db.run(main.main, up_to_accounts, inserts: [stored], () => {
    expect with_token("first", "first admin's").get("/posts").status() == 401
    expect with_token("second", "second admin's").get("/posts").status() == 200
  })
}

// Account 1 is there from the start, and the test adds one more for each role.
type AccountId = Int where 1 <= it <= 5
type TokenChange = revoke | replace
type TokenChanges = List<(AccountId, TokenChange)> where it.size <= 8

data Holder { account: Int, client: TestClient, has_ended: Bool = false }

test "a token works until the service says that it has ended, and never after" (
  changes: TokenChanges,
) {
  with_server(() => {
    var holders: List<Holder> = [Holder { account: 1, client: admin() }]
    for i, role in Role.all {
      holders.push(Holder { account: i + 2, client: scene.add_account(role.name, role.name) })
    }

    for (account, change) in changes {
      method = if change == :revoke { "DELETE" } else { "POST" }
      reply = admin().call(method, "/accounts/{account}/token", "")
      if reply.status() < 300 {
        for edit holder in holders {
          if holder.account == account { holder.has_ended = true }
        }

        if change == :replace {
          holders.push(Holder { account, client: with_token("new", reply.text_at("token")) })
        }
      } else {
        expect account == 1 and reply.status() == 409
      }

      for holder in holders {
        expect holder.client.get("/posts").status() == if holder.has_ended { 401 } else { 200 }
      }
    }
  })
}

test "an admin who is revoked while a request is on its way can't issue themselves a new token" {
  with_server(() => {
    bia = scene.add_account("bia", "admin")
    replies = tasks.map_index(2, i => if i == 0 {
      bia.with_slow_body(2s).post("/accounts/2/token", "\{}")
    } else {
      _ = tasks.sleep(1s)
      admin().delete("/accounts/2/token")
    })

    expect replies.map(reply => reply.status()) == [401, 204]
    expect test_db.rows("select id from account where token_hash is not null").is_empty()
  })
}
