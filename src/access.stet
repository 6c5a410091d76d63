// Who is calling.

import server/api_keys_sql
import server/auth
import server/http
import server/members_sql

// The operators' accounts. A login gives a bearer token.
pub const accounts: members_sql.Accounts = members_sql.Accounts {}

// The first admin's. Each later admin has a higher one.
pub const admin_role = 1

// Any operator may manage any zone. A signer's key only works on a route that asks for its kind.
pub type Operator = http.SignedIn<Text>

pub fn sign_in(request: http.SignInRequest) -> auth.SignIn<Text> {
  by_session = members_sql.identify_caller(request, accounts)
  if by_session is not :unknown { return by_session }
  api_keys_sql.by_api_key(request.bearer(), members_sql.account_of)
}
