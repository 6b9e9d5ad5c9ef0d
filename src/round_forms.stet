// What the forms on the rounds' pages do. fleet_rounds.stet says why they aren't serializable.
import server/db { Tx }
import server/http { Response }
import server/verbs { Verbs }
import ./access { Technician }
import ./fleet
import ./round { Refusal, RetryForm, RoundName, StartForm }
import ./round_pages

pub fn add_routes(edit router: http.Router<Text>) {
  router.query("POST /round-preview", preview)
  router.write("POST /rounds", start)
  router.write("POST /rounds/:name/cancel", cancel)
  router.write("POST /rounds/:name/retry", retry)
}

fn preview(technician: Technician, edit tx: Tx, form: StartForm) -> Response {
  {
    draft = form.draft(fleet.machine_names(edit tx, technician))
    fleet.preview_round(edit tx, technician, draft)
    round_pages.show_preview(draft)
  } catch Refusal(refusal) {
    round_pages.show_refused_start(refusal, form)
  }
}

fn start(technician: Technician, form: StartForm) -> Response {
  db.read_committed(tx => {
    fleet.start_round(edit tx, technician, form.draft(fleet.machine_names(edit tx, technician)))
  }) catch Refusal(refusal) {
    return round_pages.show_refused_start(refusal, form)
  }

  back_to(form.name)
}

fn cancel(technician: Technician, name: RoundName) -> Response {
  db.read_committed(tx => fleet.cancel_round(edit tx, technician, name))
  back_to(name)
}

fn retry(technician: Technician, name: RoundName, form: RetryForm) -> Response {
  db.read_committed(
    tx => fleet.retry_round(edit tx, technician, name, form)
  ) catch Refusal(refusal) {
    return round_pages.show_refused_retry(refusal, name)
  }

  back_to(name)
}

fn back_to(name: Str) -> Response { http.redirect("/rounds/{name}") }
