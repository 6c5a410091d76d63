// Adds admins by restarting the real server, and has them remove each other.

import json
import keys
import sql
import server/db { Schema }
import server/scenarios { TestClient, start }
import ./database
import ./main { with_server }
import ./scene { log_in, new_signer, register, try_log_in }

with scenarios
with Keys, keys.KeyChecks = scene.fake_keys()

fn start_with_admin(name: Str) -> TestClient {
  start(["ADMIN_NAME={name}"])
  log_in(name)
}

fn id_of(name: Str) -> Text { try_log_in(name, scene.password).text_at("id") }

fn remove(by: TestClient, id: Str) -> Int { Int(by.delete("/operators/{id}").status()) }

fn is_shut_out(session: TestClient, name: Str) -> Bool {
  session.get("/zones").status() == 401 and try_log_in(name, scene.password).status() == 401
}

test "an admin removes an earlier one for good, and the signers' keys that they issued still work" {
  with_server(() => {
    (first, second, third) = (log_in(), start_with_admin("second"), start_with_admin("third"))
    (first_id, second_id) = (id_of("admin"), id_of("second"))
    for zone in ["a.example", "b.example"] { register(first, zone) }
    signers = [new_signer(first, "a.example"), new_signer(second, "b.example")]

    expect remove(first, second_id) == 403
    expect remove(second, second_id) == 403 and remove(second, id_of("third")) == 403
    expect remove(second, first_id) == 204 and is_shut_out(first, "admin")
    start(["ADMIN_NAME=admin"])
    expect is_shut_out(first, "admin")
    expect remove(third, second_id) == 204 and is_shut_out(second, "second")

    for index, name in ["admin", "second"] {
      expect signers[index].get("/signer/keys").status() == 200
      expect third.get("/zones").text_at("items.{index}.signer_key.issued_by") == name
    }
  })
}
