// A signer offers its next key to the real server.

import keys
import tasks
import server/db
import server/scenarios { Reply, TestClient, consistently }
import server/test_db
import ./samples { p256_key }
import ./scene {
  abort, finish_steps, has_key_at, is_conflict, new_signer, offer, offer_text, roll_by_hand,
  roll_to, roll_to_offer, shown, with_server, zone_with_key_a,
}

with scenarios
with Keys, keys.KeyChecks = scene.fake_keys()

// Checks what the operator and the signer are each shown.
fn expect_offer(admin: TestClient, signer: TestClient, letter: u8?) {
  expect has_key_at(shown(admin), "next_key", letter)
  expect has_key_at(signer.get("/signer/next-key"), "key", letter)
}

fn revoke(admin: TestClient) -> Reply { admin.delete("/zones/example.com/signer-key") }

test "an offer is kept for the signer's own zone, and changes no key set" {
  with_server(() => {
    (admin, signer) = zone_with_key_a()
    (_, other) = zone_with_key_a("other.example")
    before = signer.get("/signer/keys")
    expect_offer(admin, signer, none)

    expect offer(signer, 'B').status() == 204
    expect_offer(admin, signer, 'B')
    expect has_key_at(admin.get("/zones"), "items.0.next_key", 'B')
    expect signer.get("/signer/keys").body == before.body
    expect shown(admin).json_at("rollover") == "null"

    expect other.get("/signer/next-key").body == `{"key":null}`
    expect offer(other, 'B').status() == 204
    expect admin.get("/signer/next-key").status() == 401 and offer(admin, 'C').status() == 401
  })
}

test "an offer is refused for its form, its algorithm, an earlier use, and then another offer" {
  with_server(() => {
    (admin, signer) = zone_with_key_a()
    for letter in "BC".bytes { roll_by_hand(admin, signer, letter) }
    for letter in "ABC".bytes { expect is_conflict(offer(signer, letter), "key_used") }
    expect is_conflict(offer_text(signer, "{samples.key(1)}"), "other_algorithm")
    expect offer_text(signer, "{p256_key('D')}".replace("257", "256")).status() == 400
    expect offer_text(signer, samples.cut_rsa_text()).status() == 400

    for _ in 0..2 { expect offer(signer, 'D').status() == 204 }
    expect is_conflict(offer(signer, 'E'), "offer_held")
    expect is_conflict(offer(signer, 'A'), "key_used")
    expect is_conflict(offer_text(signer, "{samples.key(1)}"), "other_algorithm")

    expect roll_to(admin, 'A').status() == 201
    expect_offer(admin, signer, 'D')
  })
}

test "a key is used by any rollover to it, but not by a refused request, until the zone's removed" {
  with_server(() => {
    (admin, signer) = zone_with_key_a()
    for letter in "BCD".bytes {
      expect roll_to(admin, letter).status() == 201
      expect is_conflict(roll_to(admin, 'E'), "rollover_under_way")
      finish_steps(admin, signer, 1)
      expect abort(admin).status() == 200
      finish_steps(admin, signer, 1)
    }

    for letter in "ABCD".bytes { expect is_conflict(offer(signer, letter), "key_used") }
    expect offer(signer, 'E').status() == 204
    expect is_conflict(offer(signer, 'F'), "offer_held")
    expect offer(new_signer(admin), 'F').status() == 204

    expect admin.delete("/zones/example.com").status() == 204
    (_, later) = zone_with_key_a()
    expect_offer(admin, later, none)
    expect offer(later, 'B').status() == 204
  })
}

test "a start that names the offered key uses it up, and another can be offered at once" {
  with_server(() => {
    (admin, signer) = zone_with_key_a()
    retrying = signer.with_header("idempotency-key", "offer B")
    expect offer(retrying, 'B').status() == 204
    expect has_key_at(roll_to(admin, 'B'), "next_key", none)
    expect is_conflict(offer(signer, 'B'), "key_used")
    expect offer(retrying, 'B').status() == 204
    expect_offer(admin, signer, none)

    expect offer(signer, 'C').status() == 204
    expect is_conflict(roll_to(admin, 'C'), "rollover_under_way")
    finish_steps(admin, signer, 4)
    expect_offer(admin, signer, 'C')
  })
}

test "a start that names no key takes the offer" {
  with_server(() => {
    (admin, signer) = zone_with_key_a()
    expect is_conflict(roll_to_offer(admin), "no_key_offered")
    expect offer(signer, 'B').status() == 204
    expect consistently(2s, () => shown(admin).json_at("rollover") == "null")
    expect admin.post("/zones/example.com/rollover", `{"new_key":null}`).status() == 400

    started = roll_to_offer(admin)
    expect started.status() == 201 and has_key_at(started, "rollover.new_key", 'B')
    expect started.json_at("rollover.scheduled") == "false"
    expect_offer(admin, signer, none)
    expect is_conflict(roll_to_offer(admin), "rollover_under_way")

    finish_steps(admin, signer, 4)
    expect is_conflict(roll_to_offer(admin), "no_key_offered")
    roll_by_hand(admin, signer, 'C')
    roll_by_hand(admin, signer, 'D')
    expect is_conflict(offer(signer, 'B'), "key_used")
  })
}

test "an offer ends with the signer's key, and can't be made again" {
  is_revoked = each(false, true)
  with_server(() => {
    (admin, first) = zone_with_key_a()
    expect offer(first, 'B').status() == 204
    expect scene.issue_signer_key(admin, "example.com", "a wrong password").status() == 403
    expect_offer(admin, first, 'B')

    if is_revoked { expect revoke(admin).status() == 204 } else { _ = new_signer(admin) }
    expect has_key_at(shown(admin), "next_key", none)
    expect is_conflict(roll_to_offer(admin), "no_key_offered")
    expect offer(first, 'C').status() == 401 and first.get("/signer/next-key").status() == 401
    expect is_conflict(offer(new_signer(admin), 'B'), "key_used")
  })
}

test "a signer's key and its offer can be revoked even if another program has broken the plan" {
  with_server(() => {
    (admin, signer) = zone_with_key_a()
    expect roll_to(admin, 'B').status() == 201 and offer(signer, 'C').status() == 204
    with db.Pool = db.new_pool(), db.Db = test_db.of_scene() {
      _ = db.execute("update step set ran_at = now() where action = 'retire_old'")
    }

    expect revoke(admin).status() == 204 and signer.get("/signer/keys").status() == 401
    expect has_key_at(shown(admin), "next_key", none)
  })
}

test "of several keys that are offered at once, one is accepted" {
  with_server(() => {
    (admin, signer) = zone_with_key_a()
    replies = tasks.map_index(3, i => offer(signer, "BCD"[i]))
    expect replies.count(reply => is_conflict(reply, "offer_held")) == 2
    winner = replies.find_where(reply => reply.status() == 204) else panic("one is accepted")
    expect_offer(admin, signer, "BCD"[winner])
  })
}

test "an offer that races with the end of the signer's key doesn't outlast it" {
  set_time_limit(5m)
  with_server(() => {
    (admin, signer) = zone_with_key_a()
    simulate(only: [:lost_reply], () => {
      _ = tasks.map_index(2, i => if i == 0 { offer(signer, 'B') } else { revoke(admin) })
    })

    expect signer.get("/signer/keys").status() == 200 or has_key_at(shown(admin), "next_key", none)
  })
}
