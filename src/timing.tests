// Edits a zone's timing, on the real server.

import json
import keys
import tasks
import server/scenarios { TestClient, becomes_true, consistently, day, kill, move_clock, start }
import ./plan { Timing }
import ./scene {
  abort, add_operator, confirm, database_now, edit_timing, finish_steps, first_timing, has_key_at,
  is_conflict, log_in, offer, roll_to, rolled, rollover_field, rollover_time, schedule, shown,
  waits, with_server, zone_with_key_a,
}

with scenarios
with Keys, keys.KeyChecks = scene.fake_keys()

fn has_timing(admin: TestClient, timing: Timing) -> Bool {
  shown(admin).json_at("timing") == json.encode(timing)
}

// Makes the edit, and checks that it changes nothing that's shown but the timing.
fn expect_only_timing_changes(admin: TestClient, body: Str, timing: Timing) {
  before = shown(admin)
  edited = edit_timing(admin, body)
  expect edited.status() == 200 and edited.body == shown(admin).body
  expect edited.body == before.body.replace(before.json_at("timing"), json.encode(timing))
}

test "a zone that's given a parent_delay lets the parent settle for that long in its next abort" {
  with_server(() => {
    (admin, signer) = zone_with_key_a()
    timing = Timing { ..first_timing, parent_delay: 259_200 }
    expect_only_timing_changes(admin, `{"parent_delay":259200}`, timing)
    expect scene.version(signer) == 1

    expect roll_to(admin, 'B').status() == 201
    finish_steps(admin, signer, 2)
    expect becomes_true(5s, () => confirm(signer, 4).status() == 204)
    expect rollover_field(admin, "waiting_for") == "parent" and abort(admin).status() == 200
    finish_steps(admin, signer, 1)
    expect becomes_true(5s, () => scene.version(signer) == 6)

    before = database_now()
    expect confirm(signer, 6).status() == 204
    expect before <= rollover_time(admin, "parent_settled_at") - 259_200s <= database_now()
  })
}

test "the next rollover takes its waits from the new timing" {
  with_server(() => {
    (admin, _) = zone_with_key_a()
    timing = Timing { ..first_timing, key_ttl: 7_200, delegation_ttl: 172_800 }
    expect_only_timing_changes(admin, `{"key_ttl":7200,"delegation_ttl":172800}`, timing)
    expect waits(roll_to(admin, 'B')) == [0, 7_800, 0, 173_400]
  })
}

test "a zone keeps its schedule, its offer and its used keys, and rolls by the new timing" {
  with_server(() => {
    var (admin, signer) = zone_with_key_a()
    expect offer(signer, 'C').status() == 204
    signer = scene.new_signer(admin)
    expect schedule(admin, database_now() + day * 30).status() == 200
    expect offer(signer, 'B').status() == 204

    timing = Timing { ..first_timing, key_ttl: 300, delegation_ttl: 1_800 }
    expect_only_timing_changes(admin, `{"key_ttl":300,"delegation_ttl":1800}`, timing)
    for used in "AC".bytes { expect is_conflict(offer(signer, used), "key_used") }

    move_clock(day * 30)
    admin = log_in()
    expect becomes_true(2s, () => shown(admin).json_at("rollover") != "null")
    expect has_key_at(shown(admin), "rollover.new_key", 'B')
    expect waits(shown(admin)) == [0, 900, 0, 4_200]
    finish_steps(admin, signer, 4)
    for index, needed in [900s, 0s, 4_200s] { scene.expect_prompt(admin, index + 1, needed) }
  })
}

test "a rollover that's under way goes on as planned" {
  with_server(() => {
    var (admin, signer) = rolled(1)
    expect_only_timing_changes(admin, `{"margin":60}`, Timing { ..first_timing, margin: 60 })
    expect waits(shown(admin)) == [0, 4_200, 0, 87_000]

    finish_steps(admin, signer, 3)
    expect rollover_field(admin, "status") == "completed"
    for index, needed in [4_200s, 0s, 87_000s] { scene.expect_prompt(admin, index + 1, needed) }

    move_clock(day * 30)
    admin = log_in()
    expect waits(roll_to(admin, 'C')) == [0, 3_660, 0, 86_460]
  })
}

test "an edit takes an operator, a zone and values in range, and a refused one changes nothing" {
  with_server(() => {
    (admin, signer) = zone_with_key_a()
    for body in [`{"key_ttl":7200,"margin":-1}`, `{"ttl":60}`, `{"margin":900,"ttl":60}`, `[]`] {
      expect edit_timing(admin, body).status() == 400
    }

    for field in fields {
      for value in ["-1", "2147483648", "1.5", "null", `"60"`] {
        expect edit_timing(admin, "\{\"{field}\":{value}}").status() == 400
      }
    }

    expect edit_timing(signer, `{"margin":900}`).status() == 401
    expect admin.post("/zones/other.example/timing", `{"margin":900}`).status() == 404
    expect_only_timing_changes(admin, `{}`, first_timing)

    for field in fields {
      for value in [0, 2_592_000] {
        edited = edit_timing(admin, json.object().put(field, value).finish())
        expect edited.int_at("timing.{field}") == value
      }
    }
  })
}

const fields: List<Text> = ["key_ttl", "max_record_ttl", "delegation_ttl", "margin", "parent_delay"]

test "each value may be 30 days and no more, at registration and in an edit" {
  with_server(() => {
    (admin, _) = zone_with_key_a()
    zeros = Timing { key_ttl: 0, max_record_ttl: 0, delegation_ttl: 0, margin: 0 }
    for index, field in fields {
      for (value, edited, registered) in [(2_592_001, 400, 400), (2_592_000, 200, 201)] {
        expect edit_timing(admin, json.object().put(field, value).finish()).status() == edited
        body = scene.zone_body("zone{index}.example", zeros)
          .replace("\"{field}\":0", "\"{field}\":{value}")
        expect admin.post("/zones", body).status() == registered
      }
    }
  })
}

test "an edit with a mistyped value changes nothing, and holds no step" {
  with_server(() => {
    (admin, signer) = zone_with_key_a()
    expect edit_timing(admin, `{"margin":900,"max_record_ttl":86400000}`).status() == 400
    expect has_timing(admin, first_timing)
    scene.roll_by_hand(admin, signer, 'B')
    for index, needed in [4_200s, 0s, 87_000s] { scene.expect_prompt(admin, index + 1, needed) }
  })
}

test "two operators who edit at once each change only what they name" {
  set_time_limit(5m)
  with_server(() => {
    (admin, _) = zone_with_key_a()
    expect add_operator(admin, "ann").status() == 201
    edits = [(admin, `{"key_ttl":7200}`), (log_in("ann"), `{"margin":900}`)]
    simulate(only: [], () => {
      expect tasks.map_index(2, i => edit_timing(edits[i].0, edits[i].1).status()) == [200, 200]
    })

    expect has_timing(admin, Timing { ..first_timing, key_ttl: 7_200, margin: 900 })
  })
}

test "an edit that's retried with its Idempotency-Key doesn't undo a later one" {
  with_server(() => {
    (admin, _) = zone_with_key_a()
    retrying = admin.with_header("idempotency-key", "edit")
    first = edit_timing(retrying, `{"margin":900}`)
    expect first.status() == 200 and edit_timing(admin, `{"margin":1200}`).status() == 200
    expect edit_timing(retrying, `{"margin":900}`).body == first.body
    expect has_timing(admin, Timing { ..first_timing, margin: 1_200 })
  })
}

test "a rollover just after TTLs are lowered waits for the old ones, even across a restart" {
  with_server(() => {
    (admin, signer) = zone_with_key_a()
    edited_at = database_now()
    expect edit_timing(admin, `{"key_ttl":300,"delegation_ttl":1800}`).status() == 200
    kill()
    start([])
    if each(false, true) {
      expect offer(signer, 'B').status() == 204 and schedule(admin, edited_at).status() == 200
      expect becomes_true(2s, () => shown(admin).json_at("rollover") != "null")
    } else {
      expect roll_to(admin, 'B').status() == 201
    }

    expect waits(shown(admin)) == [0, 900, 0, 4_200]
    finish_steps(admin, signer, 1)
    move_clock(900s)
    expect consistently(2s, () => scene.version(signer) == 2)

    finish_steps(admin, signer, 3)
    expect 4_200s <= rollover_time(admin, "steps.1.ran_at") - edited_at < 4_202s
    expect 87_000s <= rollover_time(admin, "steps.3.ran_at") - edited_at < 87_002s
  })
}

test "a TTL that's raised during a rollover keeps the old key until its signatures expire" {
  with_server(() => {
    (admin, signer) = rolled(1)
    timing = Timing { ..first_timing, max_record_ttl: 172_800 }
    expect_only_timing_changes(admin, `{"max_record_ttl":172800}`, timing)

    finish_steps(admin, signer, 2)
    expect waits(shown(admin)) == [0, 4_200, 0, 87_000]
    expect rollover_time(admin, "next_step_at")
      == rollover_time(admin, "steps.1.completed_at") + 173_400s
  })
}

test "a raise counts whether it's saved before or after a confirmation that it races with" {
  set_time_limit(5m)
  with_server(() => {
    (admin, signer) = zone_with_key_a()
    expect roll_to(admin, 'B').status() == 201
    expect becomes_true(5s, () => scene.version(signer) == 2)
    simulate(only: [], () => {
      replies = tasks.map_index(2, i => {
        if i == 0 { confirm(signer, 2) } else { edit_timing(admin, `{"key_ttl":7200}`) }
      })

      expect replies.map(reply => reply.status()) == [204, 200]
    })

    expect rollover_time(admin, "next_step_at")
      == rollover_time(admin, "steps.0.completed_at") + 7_800s
  })
}
