// The technicians' pages and forms, for the tests that keep everyone else out. Add a new route
// here.
import server/scenarios { TestClient }
import ./lab { password }

// Has every field that any of the forms needs.
pub const fields: Text =
  "name=rack-4&entries=usb&fallback=usb&device=usb&password={password}&machines=rack-3&retries=0"

// `machine` has the key of rack-1.
pub data Routes { machine: TestClient, pages: List<Text>, forms: List<Text> }

// Adds what the paths name: rack-1 has an override, rack-2 has a round's, and rack-3 has none.
pub fn set_up(admin: TestClient) -> Routes {
  machine = lab.enroll(admin, "rack-1", "disk")
  for name in ["rack-2", "rack-3"] { lab.add_machine(admin, name, "disk") }
  cancel = lab.set_override(admin, "rack-1", "installer")
  lab.start_round(admin, "week-1", "rack-2")

  var pages: List<Text> = ["/", "/rounds", "/rounds/week-1", "/account", "/technicians"]
  var forms: List<Text> = [
    "/machines",
    cancel,
    lab.cancel_path(admin, "rack-2"),
    "/rounds",
    "/round-preview",
    "/rounds/week-1/cancel",
    "/rounds/week-1/retry",
    "/technicians",
  ]
  for name in ["rack-1", "rack-2", "rack-3"] {
    pages.push("/machines/{name}")
    for form in ["policy", "override", "key"] { forms.push("/machines/{name}/{form}") }
  }

  Routes { machine, pages, forms }
}
