// Gives a machine its key.
import server/account { Password }
import server/api_keys_sql
import server/auth
import server/db
import server/http { Form, Request, Response }
import server/members
import server/members_sql
import server/verbs { Verbs }
import ./access { Technician, accounts }
import ./fleet
import ./layout
import ./machine_name { MachineName }

pub fn add_routes(edit router: http.Router<Text>) {
  router.with(members.slow, group => group.write("POST /machines/:name/key", replace_key))
}

data KeyForm is Form { password: Password }

// A key outlasts the session that made it, so a stolen session mustn't be enough to make one.
fn replace_key(
  technician: Technician,
  request: Request,
  name: MachineName,
  form: KeyForm,
) -> Response {
  claim before api_keys_sql.revoke_device_keys(_, _, _) { is_password_confirmed() }
  claim before api_keys_sql.add(_, _, _, _, _, _, _, _, _) { is_password_confirmed() }

  members.confirm_caller(request, technician.session, form.password, accounts)
  token = auth.new_prefixed_token("boot_")
  db.transaction(tx => {
    device_id = "{fleet.find(edit tx, technician, name).id}"
    api_keys_sql.revoke_device_keys(edit tx, device_id)
    options = api_keys_sql.Options { sessions: accounts.sessions() }
    rights = api_keys_sql.device_key_rights(device_id)
    _ = api_keys_sql.add(edit tx, technician.session, name, token, options, rights, max_keys: 1)
  })

  layout.show(
    "New key for {name}",
    """
      <p><output id="key"></output></p>
      <p>Copy it to the machine now, since it won't be shown again. Any earlier key has stopped working.</p>
      <p><a href="/machines/{name}">Back to {name}</a></p>
      """,
  ).with_token("key", token)
}

spec fn is_password_confirmed() -> Bool {
  any members.confirm_caller<members_sql.Accounts>(_, _, _, _, grace) returned _ { grace == 0s }
}
