// Who is calling. It's a technician with a session, or a machine with its key.
import server/api_keys_sql
import server/auth
import server/db { Tx }
import server/http
import server/members
import server/members_sql

pub const accounts: members_sql.Accounts = members_sql.Accounts {
  options: members.Options { token_transport: :cookie },
}

// Technicians have role 0.
pub const admin_role = 1

// Anyone with an account. They all share the whole fleet.
pub type Technician = http.SignedIn<Text>

// A technician who also manages the accounts.
pub type Admin = http.Staff<Text>

// The machine whose key came with the request. Only `own_machine` can make one.
pub type OwnMachine { pub readonly id: Int }

// Fails with 401 unless the caller sent a machine's key. Replacing that key then waits for `tx`.
pub fn own_machine(edit tx: Tx, caller: http.SignedIn<Text>) -> OwnMachine {
  device_id = api_keys_sql.lock_device(edit tx, caller)
  OwnMachine { id: device_id.to_int() else panic("a key's device is a machine's id") }
}

// A key only works on routes that list the caller kind "device", and a session only on the others.
pub fn sign_in(request: http.SignInRequest) -> auth.SignIn<Text> {
  if request.bearer() is not none {
    return api_keys_sql.by_api_key(request.bearer(), members_sql.account_of)
  }

  members_sql.identify_caller(request, accounts)
}
