// Helpers for the tests that run the real server beside an empty database, on a simulated network
// and clock.
import server/db { Schema }
import server/scenarios { Reply, TestClient, anonymous, as_user }
import server/test_db
import ./database
import ./main

pub const password: Str = "correct-horse-battery"

pub fn with_server(scene: fn()) {
  settings: [Str] = ["ADMIN_NAME=admin", "ADMIN_PASSWORD={password}"]
  test_db.run(main.main, database.Migrations.steps, settings: settings, scene)
}

// Posts a form, as a browser does.
pub fn submit(client: TestClient, path: Str, fields: [(Str, Str)] = []) -> Reply {
  body = fields.map(((name, value)) => "{name}={value.percent_encode()}").join("&")
  client.post(path, body, :form)
}

pub fn try_login(name: Str, typed: Str) -> Reply {
  submit(anonymous(), "/login", [("name", name), ("password", typed)])
}

pub fn signed_in(name: Str) -> TestClient { as_user(name).with_login(try_login(name, password)) }

pub fn redirects_to(reply: Reply, path: Str) -> Bool {
  reply.status() == 303 and reply.header("location") == path
}

pub fn add_machine(technician: TestClient, name: Str, entries: Str) {
  reply =
    submit(technician, "/machines", [("name", name), ("entries", entries), ("fallback", "shell")])
  expect redirects_to(reply, "/machines/{name}")
}

pub fn set_policy(
  technician: TestClient,
  name: Str,
  entries: Str,
  fallback: Str = "shell",
) -> Reply {
  submit(technician, "/machines/{name}/policy", [("entries", entries), ("fallback", fallback)])
}
