import keys { KeyChecks }
import tasks
import server/scenarios
import ./scene { report_move, set_up, with_server }

with scenarios
with Keys, KeyChecks = scene.test_keys()

test "a move is recorded once, and only a hydrologist withdraws it" {
  with_server(() => {
    team = set_up()
    clients = [team.ana, team.otto]
    expect tasks.map_index(2, i => report_move(clients[i], "10T12").int_at("id")) == [1, 1]
    expect team.otto.post("/moves/1/withdraw", "").status() == 403
    expect team.ana.post("/moves/1/withdraw", "").status() == 204
    expect team.ana.post("/moves/1/withdraw", "").status() == 409

    expect report_move(team.otto, "10T12").int_at("id") != 1
    listed = team.otto.get("/posts/1/moves")
    expect listed.int_at("items.size") == 2 and listed.int_at("items.0.withdrawn_by") == 2
  })
}
