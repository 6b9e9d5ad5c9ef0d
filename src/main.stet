// Tells a lab's machines what to boot. Any number of copies can share the database. NOTES.md lists
// the rules that must always hold.

import cores
import error
import settings
import system
import server/api_keys_sql
import server/config
import server/db { Db }
import server/http
import server/session
import server/session_sql
import ./access
import ./boot_api
import ./database
import ./fleet
import ./layout
import ./machine_forms
import ./machine_keys
import ./machine_pages
import ./plan
import ./round_forms
import ./round_pages
import ./sessions
import ./technicians

// An override stays pending until a boot of its own machine records it or a technician cancels it.
// These hold every route to the functions whose claims say so. Of the other writes, `add` only adds
// a machine, `report` only saves an outcome, `next_admin_role` only takes a number, and the rest
// only write the rounds' own tables.
claim never uses Db.write except [
  fleet.change_plan,
  fleet.change_plans,
  fleet.save_boot,
  fleet.add,
  fleet.report,
  fleet.add_round,
  fleet.add_round_overrides,
  fleet.record_retry,
  access.next_admin_role,
]

claim never uses fleet.change_plan except [fleet.start_boot, fleet.cancel_override, fleet.edit_plan]
claim never uses fleet.change_plans except [fleet.set_round_overrides, fleet.cancel_round]
claim never uses fleet.save_boot except [fleet.start_boot]

// One handler starts a boot, one cancels an override, and one cancels a round's. These don't stop
// another handler in the same module from calling it.
claim never uses fleet.start_boot except [boot_api.start_boot]
claim never uses fleet.cancel_override except [machine_forms.cancel_override]
claim never uses fleet.cancel_round except [round_forms.cancel]

// No other route sets an override, so none gets past an idempotency key or a round's checks.
claim never uses fleet.set_override except [machine_forms.set_override]
claim never uses fleet.set_round_overrides except [fleet.start_round, fleet.retry_round]
claim never uses fleet.start_round except [round_forms.start]
claim never uses fleet.retry_round except [round_forms.retry]

// No other route edits a policy, so none gets round the check for an outdated page.
claim never uses plan.Plan.set_policy except [fleet.set_policy]
claim never uses fleet.set_policy except [machine_forms.set_policy]

// No other route makes or revokes a machine's key, so each takes a technician's password.
claim never uses api_keys_sql.add except [machine_keys.replace_key]
claim never uses api_keys_sql.revoke_device_keys except [machine_keys.replace_key]

fn add_routes(edit router: http.Router<Text>) {
  // Replaying a stored reply would hand out an override a second time. The form that sets one has
  // its own rules for keys.
  router.ignore_idempotency_keys()

  sessions.add_routes(edit router)
  technicians.add_routes(edit router)
  machine_pages.add_routes(edit router)
  machine_forms.add_routes(edit router)
  machine_keys.add_routes(edit router)
  round_pages.add_routes(edit router)
  round_forms.add_routes(edit router)
  boot_api.add_routes(edit router)
  router.health("/healthz", () => true)
}

fn error_response(request: http.Request, failure: error.Error) -> http.Response {
  if boot_api.has_path(request.path) {
    http.coded_errors(request, failure)
  } else {
    layout.show_error(failure)
  }
}

// HOSTS lists the names that the server answers to, and DATABASE_URL names the database.
fn main() {
  system.private_file_modes()
  host = settings.host("HOST") else "127.0.0.1"
  port = settings.port("PORT") else 8080
  http_config = http.Config { max_body: 131_072, staff_role: access.admin_role }

  // Check the settings first, since a migration can't be undone.
  http_config.validate(host)

  var opened = db.open_from_settings(db.all_serializable())
  opened.migrate<database.Migrations>()
  with Db = opened { access.add_admin() }

  cores.each(config.core_count(port), _ => {
    with Db = opened, session.Sessions = session_sql.in_db() {
      http.serve(host, port, http_config, access.sign_in, error_response, add_routes)
    }
  })
}
