import server/scenarios
import server/test_db
import ./lab { signed_in }
import ./technician_routes

with scenarios

// The technicians' routes, as they'd be if their options listed both kinds of caller.
fn add_careless_routes(edit router: http.Router<Text>) {
  router.ignore_idempotency_keys()
  sessions.add_routes(edit router)
  router.with(http.Options { caller_kinds: ["_", "device"] }, group => {
    technicians.add_routes(edit group)
    machine_pages.add_routes(edit group)
    machine_forms.add_routes(edit group)
    machine_keys.add_routes(edit group)
    round_pages.add_routes(edit group)
    round_forms.add_routes(edit group)
  })
}

fn careless_main() {
  var opened = db.open_from_settings(db.all_serializable())
  opened.migrate<database.Migrations>()
  with Db = opened, session.Sessions = session_sql.in_db() {
    access.add_admin()
    http_config = http.Config { staff_role: access.admin_role }
    http.serve("127.0.0.1", 8090, http_config, access.sign_in, error_response, add_careless_routes)
  }
}

fn exit_code() -> u8 {
  careless_main() catch e {
    Log.line("{e}")
    return 1
  }

  0
}

// An admin's route refuses a key for its role, and the others refuse it for being a key.
fn refusal_at(path: Str) -> Int {
  if path.starts_with("/technicians") { 403 } else { 401 }
}

test "a machine isn't taken for a technician, even if a route's options let it in" {
  test_db.run(exit_code, database.Migrations.steps, settings: lab.settings, () => {
    admin = signed_in("admin")
    routes = technician_routes.set_up(admin)
    before = admin.get("/").body
    for path in routes.pages { expect routes.machine.get(path).status() == refusal_at(path) }
    for path in routes.forms {
      expect routes.machine.post(path, technician_routes.fields, :form).status() == refusal_at(path)
    }

    expect admin.get("/").body == before
  })
}
