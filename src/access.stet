// Who is calling. It's a technician with a session, or a machine with its key.
import error
import server/api_keys_sql
import server/auth
import server/db { Tx }
import server/http
import server/members
import server/members_sql
import server/row
import server/verbs

pub const accounts: members_sql.Accounts = members_sql.Accounts {
  options: members.Options { token_transport: :cookie },
}

// Technicians have role 0, and admins have this or more. An account can only manage those whose
// roles are lower than its own.
pub const admin_role = 1

// Adds the admin whom the settings name, above all the others, unless that name has been used.
pub fn add_admin() {
  members.add_admin_from_env("ADMIN_NAME", "ADMIN_PASSWORD", accounts, next_admin_role())
}

// A sequence keeps two admins from being equals, even if their servers start at once.
pub fn next_admin_role() -> Int {
  row.required(db.execute_one<Int>("select nextval('admin_role')"))
}

// Anyone with an account. They all share the whole fleet.
pub check Technician { pub session: http.SignedIn<Text> }

// This refuses every key, so a machine is kept out even if a route's options let it sign in.
pub Technician is verbs.Caller<Text> {
  checks = ["technician"]
  fn admit(take by: http.SignedIn<Text>, _: (), edit _tx: verbs.NoDatabase) -> Technician {
    if api_keys_sql.caller_key_id(by) is not none {
      fail error.new(401, "Sign in as a technician.")
    }

    Technician { session: by }
  }
}

// A technician who also manages the accounts.
pub type Admin = http.Staff<Text>

// A caller who sent a key. `own_machine` says which machine's it is.
pub check KeyHolder { signed_in: http.SignedIn<Text> }

pub KeyHolder is verbs.Caller<Text> {
  checks = ["key"]
  fn admit(take by: http.SignedIn<Text>, _: (), edit _tx: verbs.NoDatabase) -> KeyHolder {
    if api_keys_sql.caller_key_id(by) is none { fail error.new(401, "Send the machine's key.") }
    KeyHolder { signed_in: by }
  }
}

// The machine whose key came with the request. Only `own_machine` can make one.
pub check OwnMachine { pub id: Int }

// Fails with 401 if the key has been replaced. Otherwise replacing it waits for `tx`.
pub fn own_machine(edit tx: Tx, caller: KeyHolder) -> OwnMachine {
  device_id = api_keys_sql.lock_device(edit tx, caller.signed_in)
  OwnMachine { id: device_id.to_int() else panic("a key's device is a machine's id") }
}

// A key only works on routes that list the caller kind "device", and a session only on the others.
pub fn sign_in(request: http.SignInRequest) -> auth.SignIn<Text> {
  if request.bearer() is not none {
    return api_keys_sql.by_api_key(request.bearer(), members_sql.account_of)
  }

  members_sql.identify_caller(request, accounts)
}
