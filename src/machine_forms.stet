// What the forms on the machines' pages do.
import error
import json
import server/db { Tx }
import server/http { Form, Request, Response }
import server/repeats
import server/verbs { Verbs }
import ./access { Technician }
import ./fleet
import ./machine_name { MachineName }
import ./machine_pages
import ./plan { Outdated }
import ./policy { Device, Policy }
import ./policy_text

pub fn add_routes(edit router: http.Router<Text>) {
  router.change("POST /machines", add_machine)
  router.change("POST /machines/:name/policy", set_policy)
  router.change("POST /machines/:name/override", set_override)
  router.change("POST /machines/:name/override/:id/cancel", cancel_override)
}

data MachineForm is Form { name: MachineName, entries: Text, fallback: Device }

fn add_machine(technician: Technician, edit tx: Tx, form: MachineForm) -> Response {
  policy = Policy { entries: policy_text.parse(form.entries), fallback: form.fallback }
  fleet.add(edit tx, technician, form.name, policy)
  back_to(form.name)
}

// A page sends the policy that it showed, as JSON, and a script needn't.
data PolicyForm { entries: Text, fallback: Device, shown: Text? }
PolicyForm is Form { null_is_none = false }

fn PolicyForm.shown_policy(self) -> Policy? {
  sent = try @shown
  error.check_field("shown", json.try_decode<Policy>(sent), "isn't a policy")
}

fn set_policy(
  technician: Technician,
  edit tx: Tx,
  name: MachineName,
  form: PolicyForm,
) -> Response {
  claim before fleet.set_policy(_, _, _, _, shown) {
    match form.shown {
      some(sent) => shown is not none and shown == json.try_decode<Policy>(sent)
      none => shown is none
    }
  }

  policy = Policy { entries: policy_text.parse(form.entries), fallback: form.fallback }
  shown = form.shown_policy()
  fleet.set_policy(edit tx, technician, name, policy, shown) catch Outdated(outdated) {
    return machine_pages.show_outdated(name, outdated.saved, form.entries, form.fallback)
  }

  back_to(name)
}

data OverrideForm is Form { device: Device }

fn set_override(
  technician: Technician,
  edit tx: Tx,
  request: Request,
  name: MachineName,
  form: OverrideForm,
) -> Response {
  key = idempotency_key(technician, request, name, form.device)
  match tx.once(key, same => fleet.set_override(edit same, technician, name, form.device)) {
    :first(_) | :repeat(_) => back_to(name)
    :different => fail error.conflict("That idempotency key was for another machine or device.")
    :running => fail repeats.still_running()
  }
}

// A key never expires, so that no retry is late enough to reimage a machine again.
fn idempotency_key(
  technician: Technician,
  request: Request,
  name: MachineName,
  device: Device,
) -> repeats.Key? {
  text = try request.header("idempotency-key")
  if text.is_empty() { return none }
  repeats.key(request, technician.session.id, text, compared: (name, device), lifetime: forever)
}

fn cancel_override(technician: Technician, edit tx: Tx, name: MachineName, id: Int) -> Response {
  fleet.cancel_override(edit tx, technician, name, id)
  back_to(name)
}

fn back_to(name: MachineName) -> Response { http.redirect("/machines/{name}") }
