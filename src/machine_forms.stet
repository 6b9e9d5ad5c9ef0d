// What the forms on the machines' pages do.
import server/db { Tx }
import server/http { Form, Response }
import server/verbs { Verbs }
import ./access { Technician }
import ./fleet { MachineName }
import ./policy { Device, Policy }
import ./policy_text

pub fn add_routes(edit router: http.Router<Text>) {
  router.change("POST /machines", add_machine)
  router.change("POST /machines/:name/policy", set_policy)
  router.change("POST /machines/:name/override", set_override)
  router.change("POST /machines/:name/override/:id/cancel", cancel_override)
}

data MachineForm is Form { name: MachineName, entries: Text, fallback: Device }

fn add_machine(technician: Technician, edit tx: Tx, form: MachineForm) -> Response {
  policy = Policy { entries: policy_text.parse(form.entries), fallback: form.fallback }
  fleet.add(edit tx, technician, form.name, policy)
  back_to(form.name)
}

data PolicyForm is Form { entries: Text, fallback: Device }

fn set_policy(
  technician: Technician,
  edit tx: Tx,
  name: MachineName,
  form: PolicyForm,
) -> Response {
  policy = Policy { entries: policy_text.parse(form.entries), fallback: form.fallback }
  fleet.set_policy(edit tx, technician, name, policy)
  back_to(name)
}

data OverrideForm is Form { device: Device }

fn set_override(
  technician: Technician,
  edit tx: Tx,
  name: MachineName,
  form: OverrideForm,
) -> Response {
  fleet.set_override(edit tx, technician, name, form.device)
  back_to(name)
}

fn cancel_override(technician: Technician, edit tx: Tx, name: MachineName, id: Int) -> Response {
  fleet.cancel_override(edit tx, technician, name, id)
  back_to(name)
}

fn back_to(name: MachineName) -> Response { http.redirect("/machines/{name}") }
