// Who may call each of the real server's routes, and what they're told.

import json
import keys
import server/db
import server/scenarios { anonymous }
import server/test_db
import server/two_worlds
import ./scene {
  add_operator, confirm, log_in, new_signer, offer, register, roll_to, rolled, rollover_field,
  short_timing, try_log_in, with_server, zone_body, zone_with_key_a,
}
import ./samples { p256_key }

with scenarios
with Keys, keys.KeyChecks = scene.fake_keys()

test "a signer fetches and confirms only its own zone's keys" {
  with_server(() => {
    admin = log_in()
    for name in ["a.example", "b.example"] { register(admin, name) }
    signer = new_signer(admin, "b.example")

    fetched = signer.get("/signer/keys")
    expect fetched.text_at("zone") == "b.example" and fetched.int_at("version") == 1
    expect fetched.json_at("publish") == json.encode([p256_key('A')])
    expect fetched.text_at("ds") == p256_key('A').ds(samples.name("b.example"))

    expect confirm(signer, 2).text_at("code") == "version_ahead"
    expect confirm(signer, 1).status() == 204
    expect admin.get("/zones/a.example").int_at("signer_version") == 0
    expect admin.get("/zones/b.example").int_at("signer_version") == 1
    expect admin.get("/signer/keys").status() == 401 and confirm(admin, 1).status() == 401
  })
}

test "a signer or a stranger can't tell what's done with another zone" {
  set_time_limit(5m)
  is_registered = each(true, false)
  two_worlds.run(with_server, worlds => {
    (admin, signer) = zone_with_key_a("a.example")
    if is_registered { register(admin, "b.example") }
    _ = worlds.secretly(owner: admin, outsiders: [signer, anonymous()], () => {
      if is_registered {
        roll_to(admin, 'B', "b.example")
      } else {
        admin.post("/zones", zone_body("b.example"))
      }
    })

    worlds.also_get(["/zones/b.example"])
    for outsider in [signer, anonymous()] {
      for sent in [1, 2] { _ = confirm(outsider, sent) }
      for offered in "BC".bytes { _ = offer(outsider, offered) }
      _ = roll_to(outsider, 'C', "b.example")
      _ = outsider.post("/zones/b.example/timing", `{"margin":900}`)
      _ = outsider.post("/zones/b.example/rollover/postpone", `{"until":"2100-01-01T00:00:00Z"}`)
      _ = outsider.post("/zones/b.example/rollover/abort", "")
    }
  })
}

// This finds the routes by itself, so it covers any that are added.

test "a signer or a stranger can call none of the operators' routes" {
  with_server(() => {
    (_, signer) = zone_with_key_a()
    for (method, pattern) in scenarios.served_routes() {
      if pattern is "/login" | "/healthz" { continue }
      path = pattern.replace(":name", "example.com").replace(":id", "1")
      expect anonymous().call(method, path, "").status() == 401
      if not path.starts_with("/signer/") { expect signer.call(method, path, "").status() == 401 }
    }
  })
}

test "a signer is given no keys from a plan that another program has broken" {
  with_server(() => {
    (admin, signer) = rolled(1, short_timing)
    with db.Pool = db.new_pool(), db.Db = test_db.of_scene() {
      _ = db.execute("update step set ran_at = now() where action = 'retire_old'")
    }

    expect signer.get("/signer/keys").status() == 500
    expect rollover_field(admin, "steps.3.status") == "unconfirmed"
  })
}

test "only an admin adds or removes an operator, whose signers go on working" {
  with_server(() => {
    admin = log_in()
    id = add_operator(admin, "ann").text_at("id")
    ann = log_in("ann")
    expect admin.get("/operators").text_at("1.id") == id
    expect add_operator(ann, "bo").status() == 403 and ann.get("/operators").status() == 403
    expect ann.delete("/operators/{admin.get("/operators").text_at("0.id")}").status() == 403

    register(admin)
    signer = new_signer(ann)
    expect admin.delete("/operators/{id}").status() == 204
    expect ann.get("/zones").status() == 401 and signer.get("/signer/keys").status() == 200
  })
}

test "a session ends at a logout or a new password" {
  with_server(() => {
    (first, second) = (log_in(), log_in())
    expect first.post("/logout", "").status() == 204 and first.get("/zones").status() == 401

    body = json.object().put("old_password", scene.password).put("new_password", "another long one")
    expect second.post("/password", body.finish()).status() == 200
    expect second.get("/zones").status() == 401
    expect try_log_in("admin", "another long one").status() == 200
  })
}
