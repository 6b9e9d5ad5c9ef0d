// The pages that show rounds.
import markup
import server/http { Response }
import server/verbs { Verbs }
import ./access { Technician }
import ./layout
import ./round { Refusal, StartForm }

pub fn add_routes(edit router: http.Router<Text>) { router.read("GET /rounds", show_rounds) }

fn show_rounds(_: Technician) -> Response {
  layout.show("Rounds", "<h2>Start a round</h2>{start_form(StartForm {})}")
}

pub fn show_refused_start(refusal: Refusal, typed: StartForm) -> Response {
  layout.show("Start a round", "{problem_list(refusal)}{start_form(typed)}", status: refusal.status)
}

fn problem_list(refusal: Refusal) -> Html {
  var items = List<Html>()
  for problem in refusal.problems { items.push("<li>{problem}</li>") }
  "<div class='warning'>Nothing was changed.<ul>{items}</ul></div>"
}

fn start_form(form: StartForm) -> Html {
  """
    <form method="post" action="/rounds">
      <label>Name <input name="name" value="{form.name}" required></label>
      <label>Device to try first, once <input name="device" value="{form.device}" placeholder="installer" required></label>
      <label>Machines <small>Separate them with spaces or lines. “rack4-*” means all that begin with “rack4-”</small>
        <textarea name="machines" rows="8" required>{form.machines}</textarea></label>
      <button>Start round</button>
    </form>
    """
}
