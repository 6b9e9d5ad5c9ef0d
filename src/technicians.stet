// Technicians' accounts. Nobody can join by themselves: an admin adds them.
import markup
import server/account { Password }
import server/db { Tx }
import server/http { Form, Request, Response }
import server/members { Member }
import server/members_sql
import server/verbs { Verbs }
import ./access { Admin, Technician, accounts }
import ./layout

pub fn add_routes(edit router: http.Router<Text>) {
  router.read("GET /account", show_account)
  router.read("GET /technicians", show_technicians)
  router.change("POST /technicians/:id/disable", disable)
  router.change("POST /technicians/:id/enable", enable)
  router.with(members.slow, group => {
    group.write("POST /account/password", change_password)
    group.write("POST /technicians", add)
    group.write("POST /technicians/:id/password", reset_password)
  })
}

fn show_account(technician: Technician) -> Response {
  is_admin = technician.session.role >= access.admin_role
  admin_link: Html = if is_admin {
    "<p><a href='/technicians'>Manage technicians</a></p>"
  } else {
    ""
  }

  layout.show(
    "Your account",
    """
      {admin_link}
      <form method="post" action="/account/password">
        <label>Current password <input name="password" type="password" required></label>
        <label>New password <input name="new_password" type="password" autocomplete="new-password" required></label>
        <button>Change password</button>
      </form>
      """,
  )
}

data PasswordChange is Form { password: Password, new_password: Password }

fn change_password(technician: Technician, request: Request, form: PasswordChange) -> Response {
  members.new_password(
    request,
    technician.session,
    form.password,
    form.new_password,
    accounts,
    (_, _) => http.redirect("/"),
  )
}

fn show_technicians(admin: Admin) -> Response {
  rows = members_sql.list().items.map(member => technician_row(admin, member))
  layout.show(
    "Technicians",
    """
      <table><tr><th>Name</th><th>Role</th><th>Status</th><th>Access</th><th>Forgotten password</th></tr>{rows}</table>
      <h2>Add a technician</h2>
      <form method="post" action="/technicians">
        <label>Name <input name="name" required></label>
        <label>First password <input name="password" type="password" autocomplete="new-password" required></label>
        <button>Add</button>
      </form>
      """,
  )
}

fn technician_row(admin: Admin, member: Member) -> Html {
  role: Str = if member.role >= access.admin_role { "Admin" } else { "Technician" }
  (status, action, label) = if member.disabled {
    ("Disabled", "enable", "Enable")
  } else {
    ("Active", "disable", "Disable")
  }

  about: Html = "<td>{member.name}</td><td>{role}</td><td>{status}</td>"
  if member.role >= admin.role { return "<tr>{about}<td></td><td></td></tr>" }
  """
    <tr>
      {about}
      <td><form method="post" action="/technicians/{member.id}/{action}"><button>{label}</button></form></td>
      <td><form method="post" action="/technicians/{member.id}/password">
        <input name="password" type="password" autocomplete="new-password" aria-label="New password" required>
        <button>Set password</button>
      </form></td>
    </tr>
    """
}

data NewTechnician is Form { name: Text, password: Text }

fn add(_: Admin, form: NewTechnician) -> Response {
  hash = members.hash_password(form.password, accounts)
  db.transaction(tx => { _ = members.add_account(edit tx, form.name, hash, accounts) })
  http.redirect("/technicians")
}

data PasswordReset is Form { password: Text }

fn reset_password(admin: Admin, id: Str, form: PasswordReset) -> Response {
  hash = members.hash_password(form.password, accounts)
  db.transaction(tx => members.set_password(edit tx, id, hash, members.as_staff(admin), accounts))
  http.redirect("/technicians")
}

// Accounts are disabled and never removed, so that old boots still say who set their overrides.
fn disable(admin: Admin, edit tx: Tx, id: Str) -> Response {
  members.disable(edit tx, id, members.as_staff(admin), accounts)
  http.redirect("/technicians")
}

fn enable(admin: Admin, edit tx: Tx, id: Str) -> Response {
  members.enable(edit tx, id, members.as_staff(admin), accounts)
  http.redirect("/technicians")
}
