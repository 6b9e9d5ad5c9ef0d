// What the forms on the rounds' pages do. fleet_rounds.stet says why they aren't serializable.
import server/db
import server/http { Response }
import server/verbs { Verbs }
import ./access { Technician }
import ./fleet
import ./round { Refusal, StartForm }
import ./round_pages

pub fn add_routes(edit router: http.Router<Text>) { router.write("POST /rounds", start) }

fn start(technician: Technician, form: StartForm) -> Response {
  db.read_committed(tx => {
    fleet.start_round(edit tx, technician, form.draft(fleet.machine_names(edit tx, technician)))
  }) catch Refusal(refusal) {
    return round_pages.show_refused_start(refusal, form)
  }

  http.redirect("/rounds/{form.name}")
}
