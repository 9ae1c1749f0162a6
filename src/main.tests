import server/scenarios { anonymous }
import ./scene { add_account, admin, with_server }

with scenarios
with Keys, KeyChecks = scene.test_keys()

test "only an admin hands out tokens, and a token ends when it's replaced or revoked" {
  with_server(() => {
    (ana, bia) = (add_account("ana", "hydrologist"), add_account("bia", "reader"))
    expect ana.get("/posts").status() == 200 and anonymous().get("/posts").status() == 401
    expect ana.post("/accounts/2/token", "").status() == 403
    expect admin().post("/accounts/2/token", "").status() == 201
    expect ana.get("/posts").status() == 401

    expect bia.get("/posts").status() == 200
    expect admin().delete("/accounts/3/token").status() == 204
    expect bia.get("/posts").status() == 401
  })
}

test "only a hydrologist adds a post, and its name is its own" {
  with_server(() => {
    (ana, manaus) =
      (add_account("ana", "hydrologist"), `{"name":"Manaus","utc_offset_minutes":-240}`)
    for other in [admin(), add_account("otto", "observer"), add_account("rui", "reader")] {
      expect other.post("/posts", manaus).status() == 403
    }

    expect ana.post("/posts", manaus).status() == 201
    expect ana.post("/posts", manaus).text_at("code") == "name_taken"
    expect ana.post("/posts", `{"name":"Tefé","utc_offset_minutes":-721}`).status() == 400
    expect ana.get("/posts").json_at("items")
      == `[{"id":1,"name":"Manaus","utc_offset_minutes":-240}]`
  })
}
