import keys { KeyChecks }
import server/scenarios
import ./scene { admin, with_server }

with scenarios
with Keys, KeyChecks = scene.test_keys()

test "the admin's token is a setting, so a request to revoke or replace it is refused" {
  with_server(() => {
    refusal = admin().call(each("DELETE", "POST"), "/accounts/1/token", "")
    expect refusal.status() == 409 and refusal.contains("ADMIN_TOKEN")
    expect admin().get("/posts").status() == 200
  })
}
