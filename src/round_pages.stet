// The pages that show rounds.
import markup
import server/db { Tx }
import server/http { Response }
import server/owned { Wanted }
import server/verbs { Verbs }
import ./access { Technician }
import ./fleet { Round, Tally }
import ./layout
import ./round { Draft, Member, Refusal, RoundName, StartForm, State }

pub fn add_routes(edit router: http.Router<Text>) {
  router.query("GET /rounds", show_rounds)
  router.query("GET /rounds/:name", show_round)
}

fn show_rounds(technician: Technician, edit tx: Tx, paging: Wanted<20>) -> Response {
  rounds = fleet.list_rounds(edit tx, technician, paging.page())
  tallies = fleet.tallies(edit tx, technician, rounds.items.map(listed => listed.id))
  headings: [Str] = ["Round", "Device", "Started", "Machines"]
  rows = rounds.items.map(
    listed => round_row(listed, tallies.filter(tally => tally.round_id == listed.id))
  )
  layout.show(
    "Rounds",
    """
      {layout.paged_table(headings, rows, rounds.next, "No rounds yet.")}
      <h2>Start a round</h2>
      {start_form(StartForm {})}
      """,
  )
}

fn round_row(listed: Round, tallies: [Tally]) -> Html {
  summary = counts(
    state => tallies.filter(tally => tally.progress.state() == state).sum(tally => tally.machines)
  )
  """
    <tr>
      <td><a href="/rounds/{listed.name}">{listed.name}</a></td>
      <td>{listed.device}</td>
      <td>{layout.time(listed.started_at)} <small>by {listed.started_by}</small></td>
      <td>{summary}</td>
    </tr>
    """
}

fn counts(count_of: fn(State) -> Int) -> Text {
  State.all.map(state => "{count_of(state)} {state.label}").join(", ")
}

pub fn show_preview(draft: Draft) -> Response {
  form = StartForm { name: draft.name, device: draft.device, machines: draft.machines.join("\n") }
  layout.show(
    "Start a round",
    """
      <p>This matches {draft.machines.size.with_noun("machine", "machines")}. Nothing has been set yet.</p>
      {start_form(form)}
      """,
  )
}

pub fn show_refused_start(refusal: Refusal, typed: StartForm) -> Response {
  layout.show("Start a round", "{problem_list(refusal)}{start_form(typed)}", status: refusal.status)
}

fn problem_list(refusal: Refusal) -> Html {
  var items = List<Html>()
  for problem in refusal.problems { items.push("<li>{problem}</li>") }
  "<div class='warning'>Nothing was changed.<ul>{items}</ul></div>"
}

fn start_form(form: StartForm) -> Html {
  """
    <form method="post" action="/rounds">
      <label>Name <input name="name" value="{form.name}" required></label>
      <label>Device to try first, once <input name="device" value="{form.device}" placeholder="installer" required></label>
      <label>Machines <small>Separate them with spaces or lines. “rack4-*” means all that begin with “rack4-”</small>
        <textarea name="machines" rows="8" required>{form.machines}</textarea></label>
      <button>Start round</button>
      <button formaction="/round-preview">Preview</button>
    </form>
    """
}

fn show_round(technician: Technician, edit tx: Tx, name: RoundName) -> Response {
  found = fleet.find_round(edit tx, technician, name)
  members = fleet.round_members(edit tx, technician, found)
  keyless = fleet.keyless(edit tx, technician, members.map(member => member.machine_id))
  rows = members.map(member => member_row(member, has_key: not keyless.has(member.machine_id)))
  summary = counts(state => members.count(member => member.progress.state() == state))
  layout.show(
    "Round {name}",
    """
      <p><b>{found.device}</b>, started by {found.started_by}, {layout.time(found.started_at)}</p>
      <p id="counts">{summary}</p>
      <form method="post" action="/rounds/{name}/cancel">
        <p><button>Cancel pending overrides</button> <a href="#retry">Retry machines</a></p>
      </form>
      {layout.paged_table(["Machine", "State", "Details"], rows, none, "")}
      {retry_section(found, members)}
      """,
  )
}

fn member_row(member: Member, has_key: Bool) -> Html {
  state = member.progress.state()
  mark: Html = if member.is_marked_done() { "<b class='done'>Already done</b> " } else { "" }
  """
    <tr>
      <td><a href="/machines/{member.name}">{member.name}</a></td>
      <td><span class="{state.name}">{state.label}</span></td>
      <td>{mark}{details(member, has_key)}</td>
    </tr>
    """
}

fn details(member: Member, has_key: Bool) -> Text {
  match (member.progress.state(), member.detail, member.handed_out_at) {
    (:failed, some(detail), _) => detail
    (:no_report, _, some(moment)) => "Handed out {layout.time(moment)}"
    (:waiting, _, _) if not has_key => "It has no key"
    else => ""
  }
}

fn retry_section(found: Round, members: [Member]) -> Html {
  suggested = members.filter(member => member.is_suggested())
  """
    <h2 id="retry">Retry</h2>
    <form method="post" action="/rounds/{found.name}/retry">
      <input type="hidden" name="retries" value="{found.retries}">
      <label>Machines to set {found.device} on again <small>Separate their names with spaces or lines</small>
        <textarea name="machines" rows="8" required>{suggested.map(member => copy member.name).join("\n")}</textarea></label>
      <button>Retry</button>
    </form>
    """
}

// This has no form, so that a resent one isn't sent yet again without a look at the round.
pub fn show_refused_retry(refusal: Refusal, name: RoundName) -> Response {
  layout.show(
    "Retry round {name}",
    """
      {problem_list(refusal)}
      <p><a href="/rounds/{name}">Back to {name}</a></p>
      """,
    status: refusal.status,
  )
}
