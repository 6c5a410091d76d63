// Issues and revokes the keys that signers sign in with, on the real server.

import json
import keys
import tasks
import time
import server/scenarios { day, move_clock, wait }
import ./scene {
  abort, add_operator, confirm, confirm_delegation, log_in, new_signer, postpone, register, roll_to,
  serve, shown, with_server, zone_body, zone_with_key_a,
}

with scenarios
with Keys, keys.KeyChecks = scene.fake_keys()

test "a signer's key takes a password, and ends when it's replaced or revoked" {
  with_server(() => {
    (admin, first) = zone_with_key_a()
    expect scene.issue_signer_key(admin, "example.com", "a wrong password").status() == 403
    expect first.get("/signer/keys").status() == 200

    second = new_signer(admin)
    expect first.get("/signer/keys").status() == 401 and second.get("/signer/keys").status() == 200
    expect admin.delete("/zones/example.com/signer-key").status() == 204
    expect second.get("/signer/keys").status() == 401 and confirm(second, 1).status() == 401
  })
}

test "of several signer's keys that are issued at once, only one works" {
  with_server(() => {
    admin = log_in()
    register(admin)
    signers = tasks.map_index(3, _ => new_signer(admin))
    expect signers.map(signer => signer.get("/signer/keys").status()).sorted() == [200, 401, 401]
  })
}

test "a signer's key outlasts its issuer's password, and years of waiting" {
  with_server(() => {
    (admin, signer) = zone_with_key_a()
    body = json.object().put("old_password", scene.password).put("new_password", "another long one")
    expect admin.post("/password", body.finish()).status() == 200
    move_clock(day * 3_650)
    wait(5s)
    serve(signer, 1, "A", 'A', 'A')
  })
}

test "a zone shows who issued its signer's key and when, even once they've been removed" {
  with_server(() => {
    admin = log_in()
    id = add_operator(admin, "leaver").text_at("id")
    expect admin.post("/zones", zone_body("example.com")).json_at("signer_key") == "null"
    register(admin, "other.example")

    before = scene.database_now()
    signer = new_signer(log_in("leaver"))
    after = scene.database_now()
    move_clock(1h)
    expect admin.delete("/operators/{id}").status() == 204

    zone = shown(admin)
    expect zone.text_at("signer_key.issued_by") == "leaver"
    expect time.parse(zone.text_at("signer_key.issued_at")) is some(at) and before <= at <= after
    expect admin.get("/zones").json_at("items.0.signer_key") == zone.json_at("signer_key")
    expect admin.get("/zones").json_at("items.1.signer_key") == "null"
    fetched = signer.get("/signer/keys")
    expect fetched.status() == 200 and fetched.body == zone.json_at("key_set")

    changes = [
      confirm_delegation(admin, 'A'),
      roll_to(admin, 'B'),
      postpone(admin, "2100-01-01T00:00:00Z"),
      abort(admin),
    ]
    for reply in changes {
      expect reply.json_at("signer_key") == zone.json_at("signer_key")
    }

    _ = new_signer(admin)
    expect shown(admin).text_at("signer_key.issued_by") == "admin"
    expect admin.get("/zones").text_at("items.0.signer_key.issued_by") == "admin"
    expect admin.delete("/zones/example.com/signer-key").status() == 204
    expect shown(admin).json_at("signer_key") == "null"
    expect admin.get("/zones").json_at("items.0.signer_key") == "null"
  })
}

test "whoever issues or revokes signers' keys at once, a zone shows the one that works" {
  // The revocation follows each operator's request in turn, so one run has it come last.
  revoked_after: Int? = each(none, some(0), some(1), some(2))
  with_server(() => {
    admin = log_in()
    register(admin)
    names: List<Text> = ["ann", "bo", "cy"]
    for name in names { expect add_operator(admin, name).status() == 201 }
    operators = names.map(name => log_in(name))
    signers = tasks.map_index(3, i => {
      signer = new_signer(operators[i])
      if i == revoked_after {
        expect admin.delete("/zones/example.com/signer-key").status() == 204
      }

      signer
    })

    zone = shown(admin)
    if signers.find_where(signer => signer.get("/signer/keys").status() == 200) is some(index) {
      expect zone.text_at("signer_key.issued_by") == names[index]
    } else {
      expect revoked_after is not none and zone.json_at("signer_key") == "null"
    }
  })
}
