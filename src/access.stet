// Who is calling.

import server/auth
import server/http
import server/members_sql

// The operators' accounts. A login gives a bearer token.
pub const accounts: members_sql.Accounts = members_sql.Accounts {}

pub const admin_role = 1

// Any operator may manage any zone.
pub type Operator = http.SignedIn<Text>

pub fn sign_in(request: http.SignInRequest) -> auth.SignIn<Text> {
  members_sql.identify_caller(request, accounts)
}
