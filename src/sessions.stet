// Signing in and out.
import server/account { Password }
import server/http { Anyone, NoLimit, Request, Response }
import server/members
import server/verbs { Verbs }
import ./access { Technician, accounts }
import ./layout

pub fn add_routes(edit router: http.Router<Text>) {
  router.read("GET /login", show_login)
  router.with(members.slow, group => group.write("POST /login", log_in))
  router.write("POST /logout", log_out)
}

fn show_login(_: Anyone) -> Response {
  layout.show_to_anyone(
    200,
    "Sign in",
    """
      <form method="post" action="/login">
        <label>Name <input name="name" autocomplete="username" required autofocus></label>
        <label>Password <input name="password" type="password" required></label>
        <button>Sign in</button>
      </form>
      """,
  )
}

data LoginForm is http.Form { name: Text, password: Password }

// server/members slows down a guesser, so this needs no limit of its own.
fn log_in(_: Anyone<NoLimit>, request: Request, form: LoginForm) -> Response {
  login = members.Login(form.name, form.password)
  members.log_in(request, login, accounts, (_, _) => http.redirect("/"))
}

fn log_out(technician: Technician, request: Request) -> Response {
  members.log_out(request, technician.session, accounts, http.redirect("/login"))
}
