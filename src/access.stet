// Who is calling. A handler's first parameter is one of these types, so it can't forget the check.
import server/auth
import server/http
import server/members
import server/members_sql

pub const accounts: members_sql.Accounts = members_sql.Accounts {
  options: members.Options { token_transport: :cookie },
}

// Technicians have role 0.
pub const admin_role = 1

// Anyone with an account. They all share the whole fleet.
pub type Technician = http.SignedIn<Text>

pub fn sign_in(request: http.SignInRequest) -> auth.SignIn<Text> {
  members_sql.identify_caller(request, accounts)
}
