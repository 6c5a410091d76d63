// These tests run the real server beside an empty database, on a simulated network and clock.

import json
import keys
import sim
import tasks
import time
import server/db
import server/scenarios {
  Reply, TestClient, anonymous, becomes_true, checkpoint, consistently, day, kill, move_clock,
  start, wait,
}
import server/test_db
import server/two_worlds
import ./scene {
  abort, add_operator, confirm, confirm_delegation, expect_prompt, log_in, new_signer, offer,
  postpone, register, roll_to, rolled, rollover_field, serve, short_timing, shown, try_log_in,
  version, with_server, zone_body, zone_with_key_a,
}
import ./samples { p256_key }

with scenarios
with Keys, keys.KeyChecks = scene.fake_keys()

test "only an operator registers a zone, and only once" {
  with_server(() => {
    expect try_log_in("admin", "a wrong password").status() == 401
    expect anonymous().post("/zones", zone_body("example.com")).status() == 401
    admin = log_in()
    expect admin.post("/zones", zone_body("example.com")).status() == 201
    expect admin.post("/zones", zone_body("Example.COM.")).status() == 409
  })
}

test "a zone with a bad name or TTL is refused" {
  with_server(() => {
    (admin, good) = (log_in(), zone_body("example.com", short_timing))
    expect admin.post("/zones", zone_body("example..com")).status() == 400
    for ttl in ["-1", "2147483648", "1.5", "null"] {
      expect admin.post("/zones", good.replace(`"key_ttl":20`, "\"key_ttl\":{ttl}")).status() == 400
    }
  })
}

test "a damaged RSA key gets the 400 that any bad key does" {
  with_server(() => {
    admin = log_in()
    body = zone_body("example.com").replace("{p256_key('A')}", samples.whole_rsa_text())
    expect admin.post("/zones", body).status() == 201

    damaged = [
      samples.cut_rsa_text(),
      samples.rsa_text([0; 260], 0),
      samples.rsa_text([0, 0, 3, 1, 0, 1], 256),
      samples.rsa_text([4, 0, 1, 0, 1], 256),
      samples.rsa_text([3, 1, 0, 1, 0], 255),
    ]
    for text in damaged {
      for reply in register_and_roll_to(admin, text) { expect reply.status() == 400 }
      expect register_and_roll_to(admin, text).map(reply => copy reply.body)
        == register_and_roll_to(admin, "257 3 8 ?").map(reply => copy reply.body)
    }

    for reply in register_and_roll_to(admin, samples.rsa_text([1, 3], 160)) {
      expect reply.status() == 201
    }
  })
}

// Sends a key as another zone's first, and as the new key of example.com.
fn register_and_roll_to(operator: TestClient, text: Str) -> List<Reply> {
  [
    operator.post("/zones", zone_body("other.example").replace("{p256_key('A')}", text)),
    operator.post("/zones/example.com/rollover", json.object().put("new_key", text).finish()),
  ]
}

test "a zone's parent_delay is shown with its timing, and is 0 if it's left out" {
  with_server(() => {
    admin = log_in()
    for delay in ["-1", "2147483648", "1.5", "null"] {
      expect register_with_delay(admin, "a.example", ",\"parent_delay\":{delay}").status() == 400
    }

    expect register_with_delay(admin, "a.example", `,"parent_delay":2592000`).status() == 201
    expect register_with_delay(admin, "b.example", "").status() == 201
    expect admin.get("/zones/a.example").int_at("timing.parent_delay") == 2_592_000
    expect admin.get("/zones/b.example").int_at("timing.parent_delay") == 0
  })
}

fn register_with_delay(operator: TestClient, name: Str, field: Str) -> Reply {
  operator.post("/zones", zone_body(name).replace(`,"parent_delay":0`, field))
}

test "a rollover's plan has the waits that the zone's TTLs call for" {
  with_server(() => {
    admin = log_in()
    expect roll_to(admin, 'B').status() == 404
    register(admin, timing: short_timing)
    registered = shown(admin)
    expect registered.json_at("rollover") == "null"
    expect registered.text_at("key_set.sign_records_with") == "{p256_key('A')}"
    expect roll_to(admin, 'A').text_at("code") == "same_key"

    started = roll_to(admin, 'B')
    expect started.status() == 201 and started.text_at("rollover.status") == "rolling"
    expect started.int_at("rollover.steps.size") == 4
    planned = [
      ("publish_new", 0),
      ("sign_with_new", 25),
      ("delegate_to_new", 0),
      ("retire_old", 45),
    ]
    for at, (action, seconds) in planned {
      expect started.text_at("rollover.steps.{at}.action") == action
      expect started.int_at("rollover.steps.{at}.wait") == seconds
    }
  })
}

test "of two rollovers that are asked for at once, only one starts" {
  with_server(() => {
    admin = log_in()
    register(admin)
    replies = tasks.map_index(2, i => roll_to(admin, "BC"[i]))
    expect replies.map(reply => reply.status()).sorted() == [201, 409]
    winner = replies.first_where(reply => reply.status() == 201) else panic("one started")
    expect shown(admin).text_at("rollover.new_key") == winner.text_at("rollover.new_key")
  })
}

test "a signer fetches and confirms only its own zone's keys" {
  with_server(() => {
    admin = log_in()
    for name in ["a.example", "b.example"] { register(admin, name) }
    signer = new_signer(admin, "b.example")

    fetched = signer.get("/signer/keys")
    expect fetched.text_at("zone") == "b.example" and fetched.int_at("version") == 1
    expect fetched.json_at("publish") == json.encode([p256_key('A')])
    expect fetched.text_at("ds") == p256_key('A').ds(samples.name("b.example"))

    expect confirm(signer, 2).text_at("code") == "version_ahead"
    expect confirm(signer, 1).status() == 204
    expect admin.get("/zones/a.example").int_at("signer_version") == 0
    expect admin.get("/zones/b.example").int_at("signer_version") == 1
    expect admin.get("/signer/keys").status() == 401 and confirm(admin, 1).status() == 401
  })
}

test "a signer or a stranger can't tell what's done with another zone" {
  set_time_limit(5m)
  is_registered = each(true, false)
  two_worlds.run(with_server, worlds => {
    (admin, signer) = zone_with_key_a("a.example")
    if is_registered { register(admin, "b.example") }
    _ = worlds.secretly(owner: admin, outsiders: [signer, anonymous()], () => {
      if is_registered {
        roll_to(admin, 'B', "b.example")
      } else {
        admin.post("/zones", zone_body("b.example"))
      }
    })

    worlds.also_get(["/zones/b.example"])
    for outsider in [signer, anonymous()] {
      for sent in [1, 2] { _ = confirm(outsider, sent) }
      for offered in "BC".bytes { _ = offer(outsider, offered) }
      _ = roll_to(outsider, 'C', "b.example")
      _ = outsider.post("/zones/b.example/timing", `{"margin":900}`)
      _ = outsider.post("/zones/b.example/rollover/postpone", `{"until":"2100-01-01T00:00:00Z"}`)
      _ = outsider.post("/zones/b.example/rollover/abort", "")
    }
  })
}

// This finds the routes by itself, so it covers any that are added.
test "a signer or a stranger can call none of the operators' routes" {
  with_server(() => {
    (_, signer) = zone_with_key_a()
    for (method, pattern) in scenarios.served_routes() {
      if pattern is "/login" | "/healthz" { continue }
      path = pattern.replace(":name", "example.com").replace(":id", "1")
      expect anonymous().call(method, path, "").status() == 401
      if not path.starts_with("/signer/") { expect signer.call(method, path, "").status() == 401 }
    }
  })
}

test "a signer's key takes a password, and ends when it's replaced or revoked" {
  with_server(() => {
    (admin, first) = zone_with_key_a()
    expect scene.issue_signer_key(admin, "example.com", "a wrong password").status() == 403
    expect first.get("/signer/keys").status() == 200

    second = new_signer(admin)
    expect first.get("/signer/keys").status() == 401 and second.get("/signer/keys").status() == 200
    expect admin.delete("/zones/example.com/signer-key").status() == 204
    expect second.get("/signer/keys").status() == 401 and confirm(second, 1).status() == 401
  })
}

test "of several signer's keys that are issued at once, only one works" {
  with_server(() => {
    admin = log_in()
    register(admin)
    signers = tasks.map_index(3, _ => new_signer(admin))
    expect signers.map(signer => signer.get("/signer/keys").status()).sorted() == [200, 401, 401]
  })
}

test "a signer's key outlasts its issuer's password, and years of waiting" {
  with_server(() => {
    (admin, signer) = zone_with_key_a()
    body = json.object().put("old_password", scene.password).put("new_password", "another long one")
    expect admin.post("/password", body.finish()).status() == 200
    move_clock(day * 3_650)
    wait(5s)
    serve(signer, 1, "A", 'A', 'A')
  })
}

test "the job takes a rollover to its end, each step at its earliest safe time" {
  with_server(() => {
    (admin, signer) = zone_with_key_a(timing: short_timing)
    expect roll_to(admin, 'B').status() == 201
    serve(signer, 2, "AB", 'A', 'A')
    expect rollover_field(admin, "waiting_for") == "time"
    serve(signer, 3, "AB", 'B', 'A')
    serve(signer, 4, "AB", 'B', 'B')

    move_clock(day * 7)
    expect consistently(3s, () => rollover_field(admin, "waiting_for") == "parent")
    for seen in "AC".bytes {
      expect confirm_delegation(admin, seen).text_at("code") == "wrong_delegation"
    }

    expect confirm_delegation(admin, 'B').status() == 200
    serve(signer, 5, "B", 'B', 'B')

    expect rollover_field(admin, "status") == "completed"
    for index, needed in [25s, 0s, 45s] { expect_prompt(admin, index + 1, needed) }

    expect roll_to(admin, 'C').status() == 201
    serve(signer, 6, "BC", 'B', 'B')
  })
}

test "after a long outage, the plan goes on one step at a time" {
  with_server(() => {
    (admin, signer) = rolled(1, short_timing)
    kill()
    wait(day * 7)
    start([])
    expect becomes_true(5s, () => version(signer) == 3)
    expect consistently(5s, () => version(signer) == 3)
    expect rollover_field(admin, "waiting_for") == "signer"
  })
}

test "a server that loses its database connection as it restarts still comes up" {
  set_time_limit(5m)
  with_server(() => {
    admin = log_in()
    kill()
    since = checkpoint()
    simulate(only: [:lost_request, :lost_reply], () => {
      start([])
      wait(100ms)
    })

    expect becomes_true(2m, () => admin.get("/zones").end is :status(200))
    expect since.exit_codes().is_empty()
  })
}

test "whatever fails while a step runs, the plan advances once" {
  set_time_limit(5m)
  with_server(() => {
    (admin, signer) = zone_with_key_a(timing: short_timing)
    retrying = admin.with_header("idempotency-key", "roll")
    simulate(() => {
      _ = roll_to(retrying, 'B')
      wait(1s)
      _ = confirm(signer, 2)
    })

    expect becomes_true(1m, () => roll_to(retrying, 'B').end is :status(201))
    expect becomes_true(1m, () => confirm(signer, 2).end is :status(204) or version(signer) == 3)
    expect becomes_true(1m, () => version(signer) == 3)
    expect confirm(signer, 2).text_at("code") == "wrong_version"
    expect consistently(2s, () => version(signer) == 3)

    ran = test_db.rows("select action from step where ran_at is not null order by ran_at")
    expect ran == [[some("publish_new")], [some("sign_with_new")]]

    // A connection that goes silent can make a step late, but nothing may make it early.
    expect scene.waited(admin, 1) >= 25s
  })
}

test "a signer is given no keys from a plan that another program has broken" {
  with_server(() => {
    (admin, signer) = rolled(1, short_timing)
    with db.Pool = db.new_pool(), db.Db = test_db.of_scene() {
      _ = db.execute("update step set ran_at = now() where action = 'retire_old'")
    }

    expect signer.get("/signer/keys").status() == 500
    expect rollover_field(admin, "steps.3.status") == "unconfirmed"
  })
}

test "a postponed step runs at the time that the operator chose" {
  with_server(() => {
    (admin, signer) = rolled(1, short_timing)
    expect postpone(admin, "2020-01-01T00:00:00Z").text_at("code") == "time_has_passed"
    expect postpone(admin, "soon").status() == 400
    for far in ["9999-12-31T23:59:59.999999999Z", "9999-12-31T23:59:59-23:59"] {
      expect postpone(admin, far).status() == 200
    }

    until = scene.rollover_time(admin, "requested_at") + 40s
    expect postpone(admin, "{until}").status() == 200
    expect scene.rollover_time(admin, "next_step_at") == until
    serve(signer, 3, "AB", 'B', 'A')
    expect until <= scene.rollover_time(admin, "steps.1.ran_at") < until + 2s
  })
}

test "an abort undoes each step that has run, and then withdraws the new key" {
  with_server(() => {
    (admin, signer) = rolled(3, short_timing)
    aborted = abort(admin)
    expect aborted.text_at("rollover.status") == "aborting"
    expect aborted.text_at("rollover.steps.3.status") == "canceled"
    serve(signer, 5, "AB", 'A', 'B')
    serve(signer, 6, "AB", 'A', 'A')
    expect confirm_delegation(admin, 'B').text_at("code") == "wrong_delegation"
    expect confirm_delegation(admin, 'A').status() == 200
    serve(signer, 7, "A", 'A', 'A')

    expect rollover_field(admin, "status") == "aborted"
    expect_prompt(admin, 6, 45s)
    expect roll_to(admin, 'B').int_at("rollover.steps.size") == 4
  })
}

test "a rollover isn't shown as ended until the signer has dropped the other key" {
  is_aborted = each(false, true)
  with_server(() => {
    (admin, signer) = rolled(if is_aborted { 1 } else { 3 }, short_timing)
    if is_aborted { expect abort(admin).status() == 200 }

    expect becomes_true(1m, () => signer.get("/signer/keys").int_at("publish.size") == 1)
    expect rollover_field(admin, "status") == if is_aborted { "aborting" } else { "rolling" }
    expect confirm(signer, version(signer)).status() == 204
    expect rollover_field(admin, "status") == if is_aborted { "aborted" } else { "completed" }
  })
}

test "an abort that races with the job either stops a step or undoes it" {
  set_time_limit(5m)
  with_server(() => {
    (admin, signer) = zone_with_key_a(timing: short_timing)
    expect roll_to(admin, 'B').status() == 201
    simulate(only: [:lost_reply], () => {
      wait(Sim.below(6) * 100ms)
      _ = tasks.map_index(3, i => if i == 0 { confirm(signer, 2) } else { abort(admin) })
    })

    expect abort(admin).status() == 200
    expect becomes_true(1m, () => {
      _ = confirm(signer, version(signer))
      rollover_field(admin, "status") == "aborted"
    })

    ran = test_db.rows("select action from step where ran_at is not null order by ran_at")
    expect ran.is_empty() or ran == [[some("publish_new")], [some("withdraw_new")]]
    serve(signer, 1 + ran.size, "A", 'A', 'A')
  })
}

test "zones are listed by name, a page at a time" {
  with_server(() => {
    admin = log_in()
    for name in ["c.example", "a.example", "b.example"] { register(admin, name) }
    expect roll_to(admin, 'B', "c.example").status() == 201

    first = admin.get("/zones?limit=2")
    expect first.int_at("items.size") == 2 and first.text_at("items.0.name") == "a.example"
    rest = admin.get("/zones?after={first.text_at("next")}")
    expect rest.int_at("items.size") == 1 and rest.text_at("items.0.rollover.status") == "rolling"
  })
}

test "a zone is removed only between rollovers, and its signer's key goes with it" {
  with_server(() => {
    (admin, signer) = rolled(1, short_timing)
    expect admin.delete("/zones/example.com").text_at("code") == "rollover_under_way"
    expect abort(admin).status() == 200
    serve(signer, 3, "A", 'A', 'A')

    expect admin.delete("/zones/example.com").status() == 204
    expect shown(admin).status() == 404
    register(admin)
    expect signer.get("/signer/keys").status() == 401
    expect shown(admin).json_at("signer_key") == "null"
  })
}

test "a zone isn't removed from under a rollover that starts at the same time" {
  with_server(() => {
    admin = log_in()
    register(admin)
    statuses = tasks.map_index(2, i => {
      if i == 0 {
        roll_to(admin, 'B').status()
      } else {
        admin.delete("/zones/example.com").status()
      }
    })

    expect statuses == [201, 409] or statuses == [404, 204]
  })
}

test "only an admin adds or removes an operator, whose signers go on working" {
  with_server(() => {
    admin = log_in()
    id = add_operator(admin, "ann").text_at("id")
    ann = log_in("ann")
    expect admin.get("/operators").text_at("1.id") == id
    expect add_operator(ann, "bo").status() == 403 and ann.get("/operators").status() == 403
    expect ann.delete("/operators/{admin.get("/operators").text_at("0.id")}").status() == 403

    register(admin)
    signer = new_signer(ann)
    expect admin.delete("/operators/{id}").status() == 204
    expect ann.get("/zones").status() == 401 and signer.get("/signer/keys").status() == 200
  })
}

test "a zone shows who issued its signer's key and when, even once they've been removed" {
  with_server(() => {
    admin = log_in()
    id = add_operator(admin, "leaver").text_at("id")
    expect admin.post("/zones", zone_body("example.com")).json_at("signer_key") == "null"
    register(admin, "other.example")

    before = scene.database_now()
    signer = new_signer(log_in("leaver"))
    after = scene.database_now()
    move_clock(1h)
    expect admin.delete("/operators/{id}").status() == 204

    zone = shown(admin)
    expect zone.text_at("signer_key.issued_by") == "leaver"
    expect time.parse(zone.text_at("signer_key.issued_at")) is some(at) and before <= at <= after
    expect admin.get("/zones").json_at("items.0.signer_key") == zone.json_at("signer_key")
    expect admin.get("/zones").json_at("items.1.signer_key") == "null"
    fetched = signer.get("/signer/keys")
    expect fetched.status() == 200 and fetched.body == zone.json_at("key_set")

    changes = [
      confirm_delegation(admin, 'A'),
      roll_to(admin, 'B'),
      postpone(admin, "2100-01-01T00:00:00Z"),
      abort(admin),
    ]
    for reply in changes {
      expect reply.json_at("signer_key") == zone.json_at("signer_key")
    }

    _ = new_signer(admin)
    expect shown(admin).text_at("signer_key.issued_by") == "admin"
    expect admin.get("/zones").text_at("items.0.signer_key.issued_by") == "admin"
    expect admin.delete("/zones/example.com/signer-key").status() == 204
    expect shown(admin).json_at("signer_key") == "null"
    expect admin.get("/zones").json_at("items.0.signer_key") == "null"
  })
}

test "whoever issues or revokes signers' keys at once, a zone shows the one that works" {
  is_revoked = each(false, true)
  with_server(() => {
    admin = log_in()
    register(admin)
    names: List<Text> = ["ann", "bo", "cy"]
    for name in names { expect add_operator(admin, name).status() == 201 }
    operators = names.map(name => log_in(name))
    signers = tasks.map_index(3, i => {
      signer = new_signer(operators[i])
      if is_revoked and i == 1 {
        expect admin.delete("/zones/example.com/signer-key").status() == 204
      }

      signer
    })

    zone = shown(admin)
    if signers.find_where(signer => signer.get("/signer/keys").status() == 200) is some(index) {
      expect zone.text_at("signer_key.issued_by") == names[index]
    } else {
      expect is_revoked and zone.json_at("signer_key") == "null"
    }
  })
}

test "a session ends at a logout or a new password" {
  with_server(() => {
    (first, second) = (log_in(), log_in())
    expect first.post("/logout", "").status() == 204 and first.get("/zones").status() == 401

    body = json.object().put("old_password", scene.password).put("new_password", "another long one")
    expect second.post("/password", body.finish()).status() == 200
    expect second.get("/zones").status() == 401
    expect try_log_in("admin", "another long one").status() == 200
  })
}
