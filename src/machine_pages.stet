// The pages and forms for the lab's machines.
import markup
import server/db { Tx }
import server/http { Response }
import server/verbs { Verbs }
import ./access { Technician }
import ./fleet
import ./layout { Paging }

pub fn add_routes(edit router: http.Router<Text>) { router.query("GET /", show_fleet) }

fn show_fleet(_: Technician, edit tx: Tx, paging: Paging) -> Response {
  machines = fleet.list(edit tx, paging.page())
  var rows = List<Html>()
  for machine in machines.items { rows.push("<tr><td>{machine.name}</td></tr>") }
  layout.show("Machines", layout.paged_table(["Machine"], rows, machines.next, "No machines yet."))
}
