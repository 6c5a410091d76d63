// Starts the server. Any number of copies can share the database.

import cores
import settings
import system
import server/api_keys_sql
import server/config
import server/db { Db }
import server/db_group
import server/http
import server/session
import server/session_sql
import ./access
import ./database
import ./operators
import ./signers
import ./store
import ./zones

// Apart from the library's own, these are the only writes, and only the first changes a plan.
// An offer is also deleted when the library revokes its signer's key.
claim never uses Db.write except [
  store.apply,
  store.add_zone,
  store.remove_zone,
  store.record_signer_key,
  store.next_admin_role,
]

claim never uses db_group.update except [store.apply]

// Nobody but a zone's signer says which keys it serves, or offers one.
claim before store.apply(_, id, event) inside http.run_route, store.run_step, store.start_rollover {
  if event is :signer_serves(_) | :offer(_, _) {
    any api_keys_sql.lock_device(_, _) returned device { id == signers.zone_of(device) }
  }
}

fn add_routes(edit router: http.Router<Text>) {
  operators.add_routes(edit router)
  zones.add_routes(edit router)
  signers.add_routes(edit router)
  router.background(store.run_due_steps)
  router.background(store.start_due_rollovers)
  router.health("/healthz", () => true)
}

pub fn main() {
  system.private_file_modes()
  host = settings.host("HOST") else "127.0.0.1"
  port = settings.port("PORT") else 8080
  http_config = http.Config {
    max_body: 65_536,
    staff_role: access.admin_role,
    logged_params: ["name", "id"],  // So that the audit log says who changed which zone.
  }

  // Check the settings first, since a migration can't be undone.
  http_config.validate(host)

  var opened = db.open_from_settings(db.all_serializable())
  opened.migrate<database.Migrations>()
  with Db = opened { operators.add_admin() }

  session.bearer_only()
  cores.each(config.core_count(port), _ => {
    with Db = opened, session.Sessions = session_sql.in_db() {
      http.serve(host, port, http_config, access.sign_in, http.json_errors, add_routes)
    }
  })
}
