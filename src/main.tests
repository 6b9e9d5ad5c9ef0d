import server/scenarios
import server/test_db
import ./lab { enroll, set_override, signed_in }

with scenarios

// The technicians' routes, as they'd be if their options listed both kinds of caller.
fn add_careless_routes(edit router: http.Router<Text>) {
  router.ignore_idempotency_keys()
  sessions.add_routes(edit router)
  router.with(http.Options { caller_kinds: ["_", "device"] }, group => {
    technicians.add_routes(edit group)
    machine_pages.add_routes(edit group)
    machine_forms.add_routes(edit group)
    machine_keys.add_routes(edit group)
    round_pages.add_routes(edit group)
    round_forms.add_routes(edit group)
  })
}

fn careless_main() {
  var opened = db.open_from_settings(db.all_serializable())
  opened.migrate<database.Migrations>()
  with Db = opened, session.Sessions = session_sql.in_db() {
    access.add_admin()
    http_config = http.Config { staff_role: access.admin_role }
    http.serve("127.0.0.1", 8090, http_config, access.sign_in, error_response, add_careless_routes)
  }
}

fn exit_code() -> u8 {
  careless_main() catch e {
    Log.line("{e}")
    return 1
  }

  0
}

test "a machine isn't taken for a technician, even if a route's options let it in" {
  test_db.run(exit_code, database.Migrations.steps, settings: lab.settings, () => {
    admin = signed_in("admin")
    machine = enroll(admin, "rack-1", "disk")
    lab.add_machine(admin, "rack-2", "disk")
    cancel = set_override(admin, "rack-2", "usb")
    before = admin.get("/").body
    for path in ["/", "/machines/rack-2", "/rounds", "/rounds/week-1", "/account"] {
      expect machine.get(path).status() == 401
    }

    form = "name=rack-3&entries=usb&fallback=usb&device=usb&password={lab.password}&machines=rack-1"
    for path in [
      "/machines",
      "/machines/rack-2/policy",
      "/machines/rack-1/override",
      "/machines/rack-2/key",
      cancel,
      "/rounds",
      "/round-preview",
      "/rounds/week-1/cancel",
      "/rounds/week-1/retry",
    ] {
      expect machine.post(path, form, :form).status() == 401
    }

    expect admin.get("/").body == before
  })
}
