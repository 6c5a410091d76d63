// Registers, lists and removes zones, on the real server.

import json
import keys
import tasks
import server/scenarios { Reply, TestClient, anonymous }
import ./scene {
  abort, log_in, register, roll_to, rolled, serve, short_timing, shown, try_log_in, with_server,
  zone_body,
}
import ./samples { p256_key }

with scenarios
with Keys, keys.KeyChecks = scene.fake_keys()

test "only an operator registers a zone, and only once" {
  with_server(() => {
    expect try_log_in("admin", "a wrong password").status() == 401
    expect anonymous().post("/zones", zone_body("example.com")).status() == 401
    admin = log_in()
    expect admin.post("/zones", zone_body("example.com")).status() == 201
    expect admin.post("/zones", zone_body("Example.COM.")).status() == 409
  })
}

test "a zone with a bad name or TTL is refused" {
  with_server(() => {
    (admin, good) = (log_in(), zone_body("example.com", short_timing))
    expect admin.post("/zones", zone_body("example..com")).status() == 400
    for ttl in ["-1", "2147483648", "1.5", "null"] {
      expect admin.post("/zones", good.replace(`"key_ttl":20`, "\"key_ttl\":{ttl}")).status() == 400
    }
  })
}

test "a damaged RSA key gets the 400 that any bad key does" {
  with_server(() => {
    admin = log_in()
    body = zone_body("example.com").replace("{p256_key('A')}", samples.whole_rsa_text())
    expect admin.post("/zones", body).status() == 201

    damaged = [
      samples.cut_rsa_text(),
      samples.rsa_text([0; 260], 0),
      samples.rsa_text([0, 0, 3, 1, 0, 1], 256),
      samples.rsa_text([4, 0, 1, 0, 1], 256),
      samples.rsa_text([3, 1, 0, 1, 0], 255),
    ]
    for text in damaged {
      for reply in register_and_roll_to(admin, text) { expect reply.status() == 400 }
      expect register_and_roll_to(admin, text).map(reply => copy reply.body)
        == register_and_roll_to(admin, "257 3 8 ?").map(reply => copy reply.body)
    }

    for reply in register_and_roll_to(admin, samples.rsa_text([1, 3], 160)) {
      expect reply.status() == 201
    }
  })
}

// Sends a key as another zone's first, and as the new key of example.com.
fn register_and_roll_to(operator: TestClient, text: Str) -> List<Reply> {
  [
    operator.post("/zones", zone_body("other.example").replace("{p256_key('A')}", text)),
    operator.post("/zones/example.com/rollover", json.object().put("new_key", text).finish()),
  ]
}

test "a zone's parent_delay is shown with its timing, and is 0 if it's left out" {
  with_server(() => {
    admin = log_in()
    for delay in ["-1", "2147483648", "1.5", "null"] {
      expect register_with_delay(admin, "a.example", ",\"parent_delay\":{delay}").status() == 400
    }

    expect register_with_delay(admin, "a.example", `,"parent_delay":2592000`).status() == 201
    expect register_with_delay(admin, "b.example", "").status() == 201
    expect admin.get("/zones/a.example").int_at("timing.parent_delay") == 2_592_000
    expect admin.get("/zones/b.example").int_at("timing.parent_delay") == 0
  })
}

fn register_with_delay(operator: TestClient, name: Str, field: Str) -> Reply {
  operator.post("/zones", zone_body(name).replace(`,"parent_delay":0`, field))
}

test "zones are listed by name, a page at a time" {
  with_server(() => {
    admin = log_in()
    for name in ["c.example", "a.example", "b.example"] { register(admin, name) }
    expect roll_to(admin, 'B', "c.example").status() == 201

    first = admin.get("/zones?limit=2")
    expect first.int_at("items.size") == 2 and first.text_at("items.0.name") == "a.example"
    rest = admin.get("/zones?after={first.text_at("next")}")
    expect rest.int_at("items.size") == 1 and rest.text_at("items.0.rollover.status") == "rolling"
  })
}

test "a zone is removed only between rollovers, and its signer's key goes with it" {
  with_server(() => {
    (admin, signer) = rolled(1, short_timing)
    expect admin.delete("/zones/example.com").text_at("code") == "rollover_under_way"
    expect abort(admin).status() == 200
    serve(signer, 3, "A", 'A', 'A')

    expect admin.delete("/zones/example.com").status() == 204
    expect shown(admin).status() == 404
    register(admin)
    expect signer.get("/signer/keys").status() == 401
    expect shown(admin).json_at("signer_key") == "null"
  })
}

test "a zone isn't removed from under a rollover that starts at the same time" {
  with_server(() => {
    admin = log_in()
    register(admin)
    statuses = tasks.map_index(2, i => {
      if i == 0 {
        roll_to(admin, 'B').status()
      } else {
        admin.delete("/zones/example.com").status()
      }
    })

    expect statuses == [201, 409] or statuses == [404, 204]
  })
}
