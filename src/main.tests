// Starting the server, and its health check. The routes' tests are in src/scenes, by subject.
import server/db { Schema }
import server/scenarios { anonymous }
import server/test_db
import ./database
import ./scenes/support/service { admin, test_keys, with_server }

with scenarios, Keys, KeyChecks = test_keys()

test "/healthz doesn't look at the database" {
  with_server(() => {
    scenarios.set_peer("sql", :down)
    expect admin().get("/tulips").status() == 503
    expect anonymous().get("/healthz").status() == 200
  })
}

test "the server won't start with an admin's token that could be guessed"
    with Keys, KeyChecks = test_keys("only 15 letters") {
  test_db.run(main, database.Migrations.steps, autostart: false, () => {
    var server = scenarios.start_command("")
    expect server.wait_for_exit(10s) == 2
  })
}
