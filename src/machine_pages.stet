// The pages that show the lab's machines.
import json
import markup
import server/db { Page, Tx }
import server/http { Response }
import server/owned { Wanted }
import server/verbs { Verbs }
import ./access { Technician }
import ./fleet { Boot, Machine, Pending }
import ./layout
import ./machine_name { MachineName }
import ./policy { Policy }
import ./policy_text

pub fn add_routes(edit router: http.Router<Text>) {
  router.query("GET /", show_fleet)
  router.query("GET /machines/:name", show_machine)
}

fn show_fleet(technician: Technician, edit tx: Tx, paging: Wanted<100>) -> Response {
  machines = fleet.list(edit tx, technician, paging.page())
  ids = machines.items.map(machine => machine.id)
  pending = fleet.pending_overrides(edit tx, technician, ids)
  last_boots = fleet.last_boots(edit tx, technician, ids)
  headings: [Str] = ["Machine", "Policy", "Pending override", "Last boot"]
  rows = machines.items.map(
    machine => fleet_row(machine, pending.get(machine.id), last_boots.get(machine.id))
  )
  layout.show(
    "Machines",
    """
      {layout.paged_table(headings, rows, machines.next, "No machines yet.")}
      <h2>Add a machine</h2>
      <form method="post" action="/machines">
        <label>Name <input name="name" placeholder="rack4-07" required></label>
        {policy_fields("", "")}
        <button>Add</button>
      </form>
      """,
  )
}

fn fleet_row(machine: Machine, pending: read Pending?, last_boot: read Boot?) -> Html {
  latest: Html = if last_boot is some(boot) { boot_summary(boot) } else { "Never" }
  override: Html = if pending is some(found) { override_summary(found) } else { "" }
  """
    <tr>
      <td><a href="/machines/{machine.name}">{machine.name}</a></td>
      <td>{policy_summary(machine.policy.value)}</td>
      <td>{override}</td>
      <td>{latest}</td>
    </tr>
    """
}

fn policy_summary(policy: Policy) -> Html {
  entries = policy.entries.map(policy_text.format_entry).join(", ")
  "{entries} <small>(fallback: {policy.fallback})</small>"
}

fn override_summary(pending: Pending) -> Html {
  setter: Html = "{pending.set_by}{round_link(pending.round_name)}"
  "<b>{pending.device}</b> <small>set by {setter}, {layout.time(pending.set_at)}</small>"
}

fn round_link(round_name: Text?) -> Html {
  name = round_name else return ""
  " in round <a href=\"/rounds/{name}\">{name}</a>"
}

fn boot_summary(boot: Boot) -> Html {
  "{outcome(boot)} <small>{layout.time(boot.asked_at)}</small><br>{consumed_override(boot)}"
}

fn outcome(boot: Boot) -> Html {
  match boot.outcome {
    some(:succeeded) => "<span class='succeeded'>Succeeded</span>"
    some(:failed) => "<span class='failed'>Failed</span>"
    none => "No report"
  }
}

fn show_machine(
  technician: Technician,
  edit tx: Tx,
  name: MachineName,
  paging: Wanted<20>,
) -> Response {
  machine = fleet.find(edit tx, technician, name)
  pending = fleet.pending_overrides(edit tx, technician, [machine.id])
  boots = fleet.history(edit tx, technician, machine.id, paging.page())
  layout.show(machine.name, Html.join([
    override_section(machine, pending.get(machine.id)),
    policy_section(machine),
    history_section(boots),
    key_section(machine),
  ]))
}

fn override_section(machine: Machine, pending: read Pending?) -> Html {
  if pending is some(found) {
    return """
      <h2>Next boot</h2>
      <p class="warning">Pending override: {override_summary(found)}</p>
      <form method="post" action="/machines/{machine.name}/override/{found.id}/cancel">
        <button>Cancel override</button>
      </form>
      """
  }

  """
    <h2>Next boot</h2>
    <p>No override is pending.</p>
    <form method="post" action="/machines/{machine.name}/override">
      <label>Device to try first, once <input name="device" placeholder="installer" required></label>
      <button>Set override</button>
    </form>
    """
}

fn policy_section(machine: Machine) -> Html {
  policy = machine.policy.value
  form = policy_form(machine.name, policy, policy_text.format(policy.entries), policy.fallback)
  "<h2>Policy</h2>{form}"
}

// The reply to an outdated policy form, with what was typed in it.
pub fn show_outdated(name: MachineName, saved: Policy, entries: Str, fallback: Str) -> Response {
  layout.show(
    "The policy of {name} has changed",
    """
      <p class="warning">Someone changed this policy after you opened the page, so yours wasn't saved.
        What you typed is in the form. Saving it will replace their policy.</p>
      {policy_form(name, saved, entries, fallback)}
      <p><a href="/machines/{name}">Back to {name}</a></p>
      """,
    status: 409,
  )
}

// The saved policy is shown outside the fields too, since a browser may refill those on a reload.
fn policy_form(name: Str, saved: Policy, entries: Str, fallback: Str) -> Html {
  """
    <p>Saved: {policy_summary(saved)}</p>
    <form method="post" action="/machines/{name}/policy">
      <input type="hidden" name="shown" value="{json.encode(saved)}">
      {policy_fields(entries, fallback)}
      <button>Save policy</button>
    </form>
    """
}

fn policy_fields(entries: Str, fallback: Str) -> Html {
  """
    <label>Devices, in order <small>One on each line, as in “network” or “usb else disk”</small>
      <textarea name="entries" rows="4">{entries}</textarea></label>
    <label>Fallback <small>The answer when none of those is present</small>
      <input name="fallback" value="{fallback}" required></label>
    """
}

fn history_section(boots: Page<Boot>) -> Html {
  headings: [Str] = ["Asked at", "Devices present", "Order given", "Override", "Outcome"]
  rows = boots.items.map(history_row)
  "<h2>Last boots</h2>{layout.paged_table(headings, rows, boots.next, "No boots yet.")}"
}

fn history_row(boot: Boot) -> Html {
  """
    <tr>
      <td>{layout.time(boot.asked_at)}</td>
      <td>{boot.present.join(", ")}{ignored_names(boot)}</td>
      <td>{boot.boot_order.join(", ")}</td>
      <td>{consumed_override(boot)}</td>
      <td>{outcome(boot)} <small>{boot.detail}</small></td>
    </tr>
    """
}

// The quotes show an empty name, and <bdi> keeps one from reversing the text around it.
fn ignored_names(boot: Boot) -> Html {
  if boot.ignored.is_empty() { return "" }
  var names = List<Html>()
  for name in boot.ignored {
    separator: Str = if names.is_empty() { "" } else { ", " }
    names.push("{separator}“<bdi>{name}</bdi>”")
  }

  more: Html = if boot.more_ignored > 0 { " and {boot.more_ignored} more" } else { "" }
  " <div><small>Ignored: {names}{more}</small></div>"
}

fn consumed_override(boot: Boot) -> Html {
  (some(device), some(set_by)) = (boot.override_device, boot.override_set_by) else return ""
  note: Html = if boot.is_override_applied {
    ""
  } else {
    " <span class='failed'>was absent, so not applied</span>"
  }

  "<b>{device}</b>{note} <small>set by {set_by}{round_link(boot.round_name)}</small>"
}

fn key_section(machine: Machine) -> Html {
  """
    <h2>Key</h2>
    <p>The machine needs a key to ask for its boot order. A new one replaces any that it has.</p>
    <form method="post" action="/machines/{machine.name}/key">
      <label>Your password <input name="password" type="password" required></label>
      <button>Make a new key</button>
    </form>
    """
}
