// The pages that show rounds.
import markup
import server/db { Tx }
import server/http { Response }
import server/verbs { Verbs }
import ./access { Technician }
import ./fleet { Member }
import ./layout
import ./round { Refusal, RoundName, StartForm, State }

pub fn add_routes(edit router: http.Router<Text>) {
  router.read("GET /rounds", show_rounds)
  router.query("GET /rounds/:name", show_round)
}

fn show_rounds(_: Technician) -> Response {
  layout.show("Rounds", "<h2>Start a round</h2>{start_form(StartForm {})}")
}

pub fn show_refused_start(refusal: Refusal, typed: StartForm) -> Response {
  layout.show("Start a round", "{problem_list(refusal)}{start_form(typed)}", status: refusal.status)
}

fn problem_list(refusal: Refusal) -> Html {
  var items = List<Html>()
  for problem in refusal.problems { items.push("<li>{problem}</li>") }
  "<div class='warning'>Nothing was changed.<ul>{items}</ul></div>"
}

fn start_form(form: StartForm) -> Html {
  """
    <form method="post" action="/rounds">
      <label>Name <input name="name" value="{form.name}" required></label>
      <label>Device to try first, once <input name="device" value="{form.device}" placeholder="installer" required></label>
      <label>Machines <small>Separate them with spaces or lines. “rack4-*” means all that begin with “rack4-”</small>
        <textarea name="machines" rows="8" required>{form.machines}</textarea></label>
      <button>Start round</button>
    </form>
    """
}

fn show_round(technician: Technician, edit tx: Tx, name: RoundName) -> Response {
  found = fleet.find_round(edit tx, technician, name)
  members = fleet.round_members(edit tx, technician, found.id)
  keyless = fleet.keyless(edit tx, technician, members.map(member => member.machine_id))
  rows = members.map(member => member_row(member, has_key: not keyless.has(member.machine_id)))
  counts = State.all.map(
    state => "{members.count(member => member.progress.state() == state)} {state.label}"
  )
  layout.show(
    "Round {name}",
    """
      <p><b>{found.device}</b>, started by {found.started_by}, {layout.time(found.started_at)}</p>
      <p id="counts">{counts.join(", ")}</p>
      {layout.paged_table(["Machine", "State", "Details"], rows, none, "")}
      """,
  )
}

fn member_row(member: Member, has_key: Bool) -> Html {
  state = member.progress.state()
  """
    <tr>
      <td><a href="/machines/{member.name}">{member.name}</a></td>
      <td><span class="{state.name}">{state.label}</span></td>
      <td>{details(member, has_key)}</td>
    </tr>
    """
}

fn details(member: Member, has_key: Bool) -> Text {
  match (member.progress.state(), member.detail, member.handed_out_at) {
    (:failed, some(detail), _) => detail
    (:no_report, _, some(moment)) => "Handed out {layout.time(moment)}"
    (:waiting, _, _) if not has_key => "It has no key"
    else => ""
  }
}
