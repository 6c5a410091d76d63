// The operators' accounts. An admin adds and removes them, and nobody can sign up.

import backoff
import error
import json { Json }
import server/account
import server/db { Tx }
import server/http { Anyone, NoLimit, Request, Staff }
import server/members
import server/members_sql
import server/verbs { Verbs }
import ./access { Operator, accounts }
import ./store

// This runs at every start, so a lost connection mustn't end a server that has plans to run. It's
// safe to repeat, since each name is used only once.
pub fn add_admin() {
  backoff.retry(
    () => members.add_admin_from_env_with(
      "ADMIN_NAME",
      "ADMIN_PASSWORD",
      accounts,
      on_added: (tx, admin) => outrank_earlier_admins(edit tx, admin.id),
    ),
    should_retry: failure => failure.status is 503 | 504,
    max_attempts: 8,
  )
}

// An admin can only remove those who have a lower role.
fn outrank_earlier_admins(edit tx: Tx, id: Str) {
  role = store.next_admin_role(edit tx)
  members.set_role(edit tx, id, role, members.allowed_by_app(), accounts)
}

pub fn add_routes(edit router: http.Router<Text>) {
  router.with(members.slow, group => {
    // The library slows down anyone who guesses at passwords.
    group.write("POST /login", (_: Anyone<NoLimit>, request: Request) => {
      members.log_in_by_name(request, accounts)
    })

    group.write("POST /password", change_password)
    group.write("POST /operators", add)
  })

  router.write("POST /logout", (operator: Operator, request: Request) => {
    members.log_out(request, operator, accounts)
  })

  router.read("GET /operators", list)
  router.change("DELETE /operators/:id", remove)
}

data NewPassword is Json { old_password: account.Password, new_password: account.Password }

// This ends all of the operator's sessions, and the reply has a new token.
fn change_password(operator: Operator, request: Request, given: NewPassword) -> http.Response {
  members.new_password(
    request,
    operator,
    given.old_password,
    given.new_password,
    accounts,
    (_, member) => member.to_response(),
  )
}

fn add(admin: Staff<Text>, request: Request) -> http.Response {
  login = members.login_in(request, "name")
  members.sign_up(request, login, accounts, (tx, added) => {
    // Unlike other changes, a sign-up doesn't check that its caller is still there.
    if not members_sql.has_session(edit tx, admin.id) { fail error.new(401, code: "session_ended") }
    added.to_member().to_response(201)
  })
}

data Listed is Json { id: Text, name: Text }

fn list(_: Staff<Text>) -> List<Listed> {
  members_sql.list().items.map(member => Listed { id: member.id, name: member.name })
}

fn remove(admin: Staff<Text>, edit tx: Tx, id: Str) {
  members.remove_account(edit tx, id, members.as_staff(admin), accounts)
}
