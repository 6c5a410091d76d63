// Rolls a zone on a schedule, on the real server.

import keys
import server/scenarios { TestClient, day, move_clock }
import ./main { with_server }
import ./scene {
  abort, confirm, database_now, finish_steps, has_key_at, is_conflict, next_at, offer, period,
  roll_to, roll_to_offer, rollover_time, schedule, schedule_waits_for, shown, time_at,
  zone_with_key_a,
}

with scenarios
with Keys, keys.KeyChecks = scene.fake_keys()

fn unschedule(admin: TestClient) {
  expect admin.delete("/zones/example.com/schedule").status() == 204
}

test "a new schedule is due a period from now, and next_at then stays unless it's given" {
  with_server(() => {
    (admin, _) = zone_with_key_a()
    expect shown(admin).json_at("schedule") == "null"
    before = database_now()
    set = schedule(admin)
    first_at = time_at(set, "schedule.next_at")
    expect set.status() == 200 and set.body == shown(admin).body
    expect before + period <= first_at <= database_now() + period
    expect set.json_at("schedule")
      == "\{\"every\":7776000,\"next_at\":{set.json_at("schedule.next_at")},\"waiting_for\":\"key\"}"
    expect admin.get("/zones").json_at("items.0.schedule") == set.json_at("schedule")

    move_clock(day)
    changed = admin.post("/zones/example.com/schedule", `{"every":60}`)
    expect changed.int_at("schedule.every") == 60 and next_at(admin) == first_at
    expect schedule(admin, before - day).status() == 200 and next_at(admin) == before - day

    for _ in 0..2 { unschedule(admin) }
    expect shown(admin).json_at("schedule") == "null"
    expect schedule(admin).status() == 200 and next_at(admin) >= first_at + day
  })
}

test "a schedule takes an operator, a zone, a period in range and a time" {
  with_server(() => {
    (admin, signer) = zone_with_key_a()
    expect schedule(signer).status() == 401
    expect schedule(admin, name: "other.example").status() == 404
    expect admin.delete("/zones/other.example/schedule").status() == 404

    bad = [
      `{}`,
      `{"every":0}`,
      `{"every":2147483648}`,
      `{"every":1.5}`,
      `{"every":1,"next_at":"soon"}`,
      `{"every":1,"next_at":null}`,
    ]
    for body in bad {
      expect admin.post("/zones/example.com/schedule", body).status() == 400
    }

    expect shown(admin).json_at("schedule") == "null"

    good = [
      `{"every":2147483647}`,
      `{"every":1,"next_at":"0000-01-01T00:00:00+23:59"}`,
      `{"every":1,"next_at":"1969-12-31T23:59:59.9999999Z"}`,
      `{"every":1,"next_at":"9999-12-31T23:59:59.999999999-23:59"}`,
    ]
    for body in good {
      set = admin.post("/zones/example.com/schedule", body)
      expect set.status() == 200 and set.body == shown(admin).body
    }
  })
}

test "setting or removing a schedule touches neither the offer nor the rollover" {
  with_server(() => {
    (admin, signer) = zone_with_key_a()
    expect roll_to(admin, 'B').status() == 201 and offer(signer, 'C').status() == 204
    finish_steps(admin, signer, 1)
    before = shown(admin)

    set = schedule(admin, database_now() - day)
    expect set.json_at("rollover") == before.json_at("rollover")
      and has_key_at(set, "next_key", 'C')
    unschedule(admin)
    expect shown(admin).body == before.body
  })
}

test "a rollover by hand moves next_at once, when it completes" {
  with_server(() => {
    (admin, signer) = zone_with_key_a()
    expect offer(signer, 'B').status() == 204 and roll_to_offer(admin).status() == 201
    first_at = time_at(schedule(admin), "schedule.next_at")
    finish_steps(admin, signer, 3)
    expect schedule_waits_for(admin) == "rollover" and next_at(admin) == first_at

    finish_steps(admin, signer, 1)
    expect next_at(admin) == rollover_time(admin, "steps.3.completed_at") + period
    expect schedule_waits_for(admin) == "key"
    expect offer(signer, 'C').status() == 204 and schedule_waits_for(admin) == "time"

    // Neither a repeat nor an abort that's too late touches what the operator has since set.
    expect schedule(admin, first_at).status() == 200 and confirm(signer, 5).status() == 204
    expect is_conflict(abort(admin), "too_late")
    expect next_at(admin) == first_at and schedule_waits_for(admin) == "time"
  })
}

test "an abort of a rollover by hand pauses the schedule, until that's set again" {
  with_server(() => {
    (admin, signer) = zone_with_key_a()
    first_at = time_at(schedule(admin), "schedule.next_at")
    expect roll_to(admin, 'B').status() == 201
    finish_steps(admin, signer, 1)
    expect abort(admin).text_at("schedule.waiting_for") == "operator"
    finish_steps(admin, signer, 1)
    expect schedule_waits_for(admin) == "operator" and next_at(admin) == first_at

    scene.roll_by_hand(admin, signer, 'C')
    expect next_at(admin) == rollover_time(admin, "steps.3.completed_at") + period
    expect schedule_waits_for(admin) == "operator"
    expect schedule(admin).text_at("schedule.waiting_for") == "key"
  })
}
