// Adds admins by restarting the real server, and has them remove each other.

import json
import keys
import sql
import tasks
import server/scenarios { TestClient, becomes_true, start, start_command, wait }
import ./scene {
  add_operator, log_in, new_signer, register, try_log_in, with_rows_from, with_server,
}
import ./samples

with scenarios
with Keys, keys.KeyChecks = scene.fake_keys()

fn start_with_admin(name: Str) -> TestClient {
  start(["ADMIN_NAME={name}"])
  log_in(name)
}

fn id_of(name: Str) -> Text { try_log_in(name, scene.password).text_at("id") }

fn remove(by: TestClient, id: Str) -> Int { Int(by.delete("/operators/{id}").status()) }

fn is_shut_out(session: TestClient, name: Str) -> Bool {
  session.get("/zones").status() == 401 and try_log_in(name, scene.password).status() == 401
}

test "an admin removes an earlier one for good, and the signers' keys that they issued still work" {
  with_server(() => {
    (first, second, third) = (log_in(), start_with_admin("second"), start_with_admin("third"))
    (first_id, second_id) = (id_of("admin"), id_of("second"))
    for zone in ["a.example", "b.example"] { register(first, zone) }
    signers = [new_signer(first, "a.example"), new_signer(second, "b.example")]

    expect remove(first, second_id) == 403
    expect remove(second, second_id) == 403 and remove(second, id_of("third")) == 403
    expect remove(second, first_id) == 204 and is_shut_out(first, "admin")
    start(["ADMIN_NAME=admin"])
    expect is_shut_out(first, "admin")
    expect remove(third, second_id) == 204 and is_shut_out(second, "second")

    for index, name in ["admin", "second"] {
      expect signers[index].get("/signer/keys").status() == 200
      expect third.get("/zones").text_at("items.{index}.signer_key.issued_by") == name
    }
  })
}

const earlier_admins: Sql = """
  insert into st_member (id, name, login_name, stamp, role)
  values ('m1', 'Ann', 'ann', '', 1), ('m2', 'Bo', 'bo', '', 1)
  """

test "an admin may remove any earlier admin and any operator, and nobody else" {
  (caller, target) = (each(0..3), each(0..6))
  with_rows_from(:before_late_values, [earlier_admins], () => {
    admins = [log_in(), start_with_admin("second"), start_with_admin("third")]
    start(["ADMIN_NAME=admin"])  // A restart with an earlier name changes nobody's place.
    expect add_operator(admins[2], "operator").status() == 201

    // In the order that they were added.
    ids = ["m1", "m2", id_of("admin"), id_of("second"), id_of("third"), id_of("operator")]
    may_remove = target < caller + 2 or target == 5
    expect remove(admins[caller], ids[target]) == if may_remove { 204 } else { 403 }
    expect admins[2].get("/operators").contains("\"{ids[target]}\"") != may_remove
  })
}

test "of admins who are added at once, no two are equals" {
  with_server(() => {
    names: List<Text> = ["ann", "bo", "cy"]
    _ = tasks.map_index(3, i => start_command("ADMIN_NAME={names[i]} PORT={8_091 + i}"))
    admin = log_in()
    expect becomes_true(1m, () => admin.get("/operators").int_at("size") == 4)

    ranked = (names + ["admin"]).sorted_by(name => try_log_in(name, scene.password).int_at("role"))
    for place in 1..4 {
      expect remove(log_in(ranked[place]), id_of(ranked[place - 1])) == 204
    }
  })
}

// A body that the route would accept.
fn body_for(pattern: Str) -> Text {
  with_password = json.object().put("password", scene.password)
  match pattern {
    "/operators" => with_password.put("name", "spare").finish()
    "/password" => json.object()
      .put("old_password", scene.password)
      .put("new_password", "another long one")
      .finish()
    "/zones" => scene.zone_body("other.example")
    "/zones/:name/signer-key" => with_password.finish()
    "/zones/:name/timing" => `{"margin":900}`
    "/zones/:name/rollover" => json.object().put("new_key", samples.p256_key('B')).finish()
    "/zones/:name/schedule" => `{"every":60}`
    else => `{}`
  }
}

// This finds the routes by itself, so it covers any that are added.
test "a request that an admin began before their removal does nothing after it" {
  with_server(() => {
    (first, second) = (log_in(), start_with_admin("second"))
    register(second)
    (id, zones) = (id_of("admin"), second.get("/zones").body)
    routes = scenarios.served_routes()
      .filter(((method, pattern)) => { method != "GET" and pattern is not "/login" | "/logout" })

    _ = tasks.map_index(routes.size + 1, i => {
      (method, pattern) = routes.get(i) else {
        wait(1s)
        expect remove(second, id) == 204
        return
      }

      path = pattern.replace(":name", "example.com").replace(":id", id)
      expect first.with_slow_body(2s).call(method, path, body_for(pattern)).status() == 401
    })

    expect second.get("/zones").body == zones and second.get("/operators").int_at("size") == 1
  })
}
