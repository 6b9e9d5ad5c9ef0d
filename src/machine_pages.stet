// The pages that show the lab's machines.
import markup
import server/db { Tx }
import server/http { Response }
import server/verbs { Verbs }
import ./access { Technician }
import ./fleet { Machine, MachineName, Pending }
import ./layout { Paging }
import ./policy { Policy }
import ./policy_text

pub fn add_routes(edit router: http.Router<Text>) {
  router.query("GET /", show_fleet)
  router.query("GET /machines/:name", show_machine)
}

fn show_fleet(technician: Technician, edit tx: Tx, paging: Paging) -> Response {
  machines = fleet.list(edit tx, technician, paging.page())
  pending = fleet.pending_overrides(edit tx, technician, machines.items.map(machine => machine.id))
  headings: [Str] = ["Machine", "Policy", "Pending override"]
  rows = machines.items.map(machine => fleet_row(machine, pending.get(machine.id)))
  layout.show(
    "Machines",
    """
      {layout.paged_table(headings, rows, machines.next, "No machines yet.")}
      <h2>Add a machine</h2>
      <form method="post" action="/machines">
        <label>Name <input name="name" placeholder="rack4-07" required></label>
        {policy_fields("", "")}
        <button>Add</button>
      </form>
      """,
  )
}

fn fleet_row(machine: Machine, pending: read Pending?) -> Html {
  override: Html = if pending is some(found) { override_summary(found) } else { "" }
  """
    <tr>
      <td><a href="/machines/{machine.name}">{machine.name}</a></td>
      <td>{policy_summary(machine.policy.value)}</td>
      <td>{override}</td>
    </tr>
    """
}

fn policy_summary(policy: Policy) -> Html {
  entries = policy.entries.map(policy_text.format_entry).join(", ")
  "{entries} <small>(fallback: {policy.fallback})</small>"
}

fn override_summary(pending: Pending) -> Html {
  "<b>{pending.device}</b> <small>set by {pending.set_by}, {layout.time(pending.set_at)}</small>"
}

fn show_machine(technician: Technician, edit tx: Tx, name: MachineName) -> Response {
  machine = fleet.find(edit tx, technician, name)
  pending = fleet.pending_overrides(edit tx, technician, [machine.id])
  layout.show(machine.name, Html.join([
    override_section(machine, pending.get(machine.id)),
    policy_section(machine),
    key_section(machine),
  ]))
}

fn override_section(machine: Machine, pending: read Pending?) -> Html {
  if pending is some(found) {
    return """
      <h2>Next boot</h2>
      <p class="warning">Pending override: {override_summary(found)}</p>
      <form method="post" action="/machines/{machine.name}/override/{found.id}/cancel">
        <button>Cancel override</button>
      </form>
      """
  }

  """
    <h2>Next boot</h2>
    <p>No override is pending.</p>
    <form method="post" action="/machines/{machine.name}/override">
      <label>Device to try first, once <input name="device" placeholder="installer" required></label>
      <button>Set override</button>
    </form>
    """
}

fn policy_section(machine: Machine) -> Html {
  policy = machine.policy.value
  """
    <h2>Policy</h2>
    <form method="post" action="/machines/{machine.name}/policy">
      {policy_fields(policy_text.format(policy.entries), policy.fallback)}
      <button>Save policy</button>
    </form>
    """
}

fn policy_fields(entries: Str, fallback: Str) -> Html {
  """
    <label>Devices, in order <small>One on each line, as in “network” or “usb else disk”</small>
      <textarea name="entries" rows="4">{entries}</textarea></label>
    <label>Fallback <small>The answer when none of those is present</small>
      <input name="fallback" value="{fallback}" required></label>
    """
}

fn key_section(machine: Machine) -> Html {
  """
    <h2>Key</h2>
    <p>The machine needs a key to ask for its boot order. A new one replaces any that it has.</p>
    <form method="post" action="/machines/{machine.name}/key">
      <label>Your password <input name="password" type="password" required></label>
      <button>Make a new key</button>
    </form>
    """
}
