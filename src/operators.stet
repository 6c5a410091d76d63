// The operators' accounts.

import server/http { Anyone, NoLimit, Request }
import server/members
import server/verbs { Verbs }
import ./access { accounts }

pub fn add_first_admin() {
  members.add_admin_from_env("ADMIN_NAME", "ADMIN_PASSWORD", accounts, access.admin_role)
}

pub fn add_routes(edit router: http.Router<Text>) {
  router.with(members.slow, group => {
    // The library slows down anyone who guesses at passwords.
    group.write("POST /login", (_: Anyone<NoLimit>, request: Request) => {
      members.log_in_by_name(request, accounts)
    })
  })
}
