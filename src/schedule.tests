// Rolls a zone on a schedule, on the real server.

import keys
import sim
import sql
import tasks
import server/scenarios {
  TestClient, becomes_true, checkpoint, consistently, day, kill, move_clock, start, wait,
}
import server/test_db
import ./scene {
  abort, confirm, database_now, finish_steps, has_key_at, is_conflict, new_signer, next_at, offer,
  period, roll_to, roll_to_offer, rollover_field, rollover_time, schedule, schedule_waits_for,
  shown, time_at, with_server, zone_with_key_a,
}

with scenarios
with Keys, keys.KeyChecks = scene.fake_keys()

fn unschedule(admin: TestClient) {
  expect admin.delete("/zones/example.com/schedule").status() == 204
}

test "a new schedule is due a period from now, and next_at then stays unless it's given" {
  with_server(() => {
    (admin, _) = zone_with_key_a()
    expect shown(admin).json_at("schedule") == "null"
    before = database_now()
    set = schedule(admin)
    first_at = time_at(set, "schedule.next_at")
    expect set.status() == 200 and set.body == shown(admin).body
    expect before + period <= first_at <= database_now() + period
    expect set.int_at("schedule.every") == 7_776_000 and schedule_waits_for(admin) == "key"
    expect admin.get("/zones").json_at("items.0.schedule") == set.json_at("schedule")

    move_clock(day)
    changed = admin.post("/zones/example.com/schedule", `{"every":60}`)
    expect changed.int_at("schedule.every") == 60 and next_at(admin) == first_at
    expect schedule(admin, before - day).status() == 200 and next_at(admin) == before - day

    for _ in 0..2 { unschedule(admin) }
    expect shown(admin).json_at("schedule") == "null"
    expect schedule(admin).status() == 200 and next_at(admin) >= first_at + day
  })
}

test "a schedule takes an operator, a zone, a period in range and a time" {
  with_server(() => {
    (admin, signer) = zone_with_key_a()
    expect schedule(signer).status() == 401
    expect schedule(admin, name: "other.example").status() == 404
    expect admin.delete("/zones/other.example/schedule").status() == 404

    bad = [
      `{}`,
      `{"every":0}`,
      `{"every":2147483648}`,
      `{"every":1.5}`,
      `{"every":1,"next_at":"soon"}`,
      `{"every":1,"next_at":null}`,
    ]
    for body in bad {
      expect admin.post("/zones/example.com/schedule", body).status() == 400
    }

    expect shown(admin).json_at("schedule") == "null"

    good = [
      `{"every":2147483647}`,
      `{"every":1,"next_at":"0000-01-01T00:00:00+23:59"}`,
      `{"every":1,"next_at":"1969-12-31T23:59:59.9999999Z"}`,
      `{"every":1,"next_at":"9999-12-31T23:59:59.999999999-23:59"}`,
    ]
    for body in good {
      set = admin.post("/zones/example.com/schedule", body)
      expect set.status() == 200 and set.body == shown(admin).body
    }
  })
}

test "setting or removing a schedule touches neither the offer nor the rollover" {
  with_server(() => {
    (admin, signer) = zone_with_key_a()
    expect roll_to(admin, 'B').status() == 201 and offer(signer, 'C').status() == 204
    finish_steps(admin, signer, 1)
    before = shown(admin)

    set = schedule(admin, database_now() - day)
    expect set.json_at("rollover") == before.json_at("rollover")
      and has_key_at(set, "next_key", 'C')
    unschedule(admin)
    expect shown(admin).body == before.body
  })
}

test "a rollover by hand moves next_at once, when it completes" {
  with_server(() => {
    (admin, signer) = zone_with_key_a()
    expect offer(signer, 'B').status() == 204 and roll_to_offer(admin).status() == 201
    first_at = time_at(schedule(admin), "schedule.next_at")
    finish_steps(admin, signer, 3)
    expect schedule_waits_for(admin) == "rollover" and next_at(admin) == first_at

    finish_steps(admin, signer, 1)
    expect next_at(admin) == rollover_time(admin, "steps.3.completed_at") + period
    expect schedule_waits_for(admin) == "key"
    expect offer(signer, 'C').status() == 204 and schedule_waits_for(admin) == "time"

    // Neither a repeat nor an abort that's too late touches what the operator has since set.
    expect schedule(admin, first_at).status() == 200 and confirm(signer, 5).status() == 204
    expect is_conflict(abort(admin), "too_late")
    expect next_at(admin) == first_at and schedule_waits_for(admin) == "time"
  })
}

test "an abort of a rollover by hand pauses the schedule, until that's set again" {
  with_server(() => {
    (admin, signer) = zone_with_key_a()
    first_at = time_at(schedule(admin), "schedule.next_at")
    expect roll_to(admin, 'B').status() == 201
    finish_steps(admin, signer, 1)
    expect abort(admin).text_at("schedule.waiting_for") == "operator"
    finish_steps(admin, signer, 1)
    expect schedule_waits_for(admin) == "operator" and next_at(admin) == first_at

    scene.roll_by_hand(admin, signer, 'C')
    expect next_at(admin) == rollover_time(admin, "steps.3.completed_at") + period
    expect schedule_waits_for(admin) == "operator"
    expect schedule(admin).text_at("schedule.waiting_for") == "key"
  })
}

// Checks for longer than the job takes to notice.
fn expect_no_change(admin: TestClient) {
  before = shown(admin).body
  expect consistently(1200ms, () => shown(admin).body == before)
}

fn expect_start(admin: TestClient, letter: u8) {
  expect becomes_true(2s, () => {
    zone = shown(admin)
    zone.json_at("rollover") != "null" and has_key_at(zone, "rollover.new_key", letter)
  })

  zone = shown(admin)
  expect zone.json_at("rollover.scheduled") == "true" and has_key_at(zone, "next_key", none)
  expect zone.text_at("schedule.waiting_for") == "rollover"
}

// An operator's session doesn't last as long as a key.
fn come_back_after(edit admin: TestClient, away: Duration) {
  move_clock(away)
  admin = scene.log_in()
}

// Goes to just before that time, and checks that the rollover starts then and no sooner.
fn expect_start_at(edit admin: TestClient, letter: u8, due_at: Moment) {
  come_back_after(edit admin, due_at - 2500ms - database_now())
  expect_no_change(admin)
  expect schedule_waits_for(admin) == "time"
  wait(1s)
  expect_start(admin, letter)
  expect due_at <= rollover_time(admin, "requested_at") < due_at + 1s
}

test "a scheduled round starts at next_at, and the next is due a period after it completes" {
  with_server(() => {
    var (admin, signer) = zone_with_key_a()
    expect schedule(admin).text_at("schedule.waiting_for") == "key"
    expect offer(signer, 'B').status() == 204
    zone = shown(admin)
    expect zone.text_at("schedule.waiting_for") == "time" and has_key_at(zone, "next_key", 'B')
    expect zone.int_at("key_set.version") == 1 and zone.int_at("key_set.publish.size") == 1

    expect_start_at(edit admin, 'B', next_at(admin))
    for index, seconds in [0, 4_200, 0, 87_000] {
      expect shown(admin).int_at("rollover.steps.{index}.wait") == seconds
    }

    expect is_conflict(admin.delete("/zones/example.com"), "rollover_under_way")
    finish_steps(admin, signer, 4)
    completed_at = rollover_time(admin, "steps.3.completed_at")
    move_clock(100s)
    expect confirm(signer, 5).status() == 204
    expect next_at(admin) == completed_at + period and schedule_waits_for(admin) == "key"
  })
}

test "an overdue schedule waits for an offer, and doesn't make up the rounds that it missed" {
  with_server(() => {
    var (admin, signer) = zone_with_key_a()
    expect schedule(admin, database_now() - day * 300).status() == 200
    expect_no_change(admin)

    expect offer(signer, 'B').status() == 204
    kill()
    start([])
    expect_start(admin, 'B')
    expect offer(signer, 'C').status() == 204
    finish_steps(admin, signer, 4)
    expect_start_at(edit admin, 'C', rollover_time(admin, "steps.3.completed_at") + period)
  })
}

// Returns an operator and the signer, who has offered C. A scheduled rollover to B has just been
// aborted, after `sign_with_new`.
fn aborted_round() -> (TestClient, TestClient) {
  (admin, signer) = zone_with_key_a()
  first_at = time_at(schedule(admin, database_now()), "schedule.next_at")
  expect offer(signer, 'B').status() == 204
  expect_start(admin, 'B')
  finish_steps(admin, signer, 2)
  expect offer(signer, 'C').status() == 204

  expect abort(admin).text_at("schedule.waiting_for") == "operator" and next_at(admin) == first_at
  (admin, signer)
}

test "after an abort, nothing starts until the schedule is set again" {
  with_server(() => {
    var (admin, signer) = aborted_round()
    finish_steps(admin, signer, 2)
    come_back_after(edit admin, 10_000_000s)
    expect_no_change(admin)
    expect rollover_field(admin, "status") == "aborted" and schedule_waits_for(admin) == "operator"

    expect schedule(admin).status() == 200
    expect_start(admin, 'C')
  })
}

test "a schedule that's set during an abort starts when that ends, despite a second abort" {
  with_server(() => {
    (admin, signer) = aborted_round()
    expect schedule(admin).text_at("schedule.waiting_for") == "rollover"
    expect abort(admin).text_at("schedule.waiting_for") == "rollover"
    finish_steps(admin, signer, 2)
    expect_start(admin, 'C')
    expect has_key_at(shown(admin), "rollover.old_key", 'A')
  })
}

test "a schedule takes no offer from a signer's key that has ended, and its rollover goes on" {
  with_server(() => {
    var (admin, first) = zone_with_key_a()
    expect schedule(admin).status() == 200 and offer(first, 'B').status() == 204
    second = new_signer(admin)
    expect has_key_at(shown(admin), "next_key", none) and schedule_waits_for(admin) == "key"
    come_back_after(edit admin, period)
    expect_no_change(admin)
    expect shown(admin).json_at("rollover") == "null"

    expect offer(first, 'C').status() == 401 and is_conflict(offer(second, 'B'), "key_used")
    expect offer(second, 'C').status() == 204
    expect_start(admin, 'C')

    expect offer(second, 'D').status() == 204
    expect admin.delete("/zones/example.com/signer-key").status() == 204
    expect has_key_at(shown(admin), "next_key", none)
    finish_steps(admin, new_signer(admin), 4)
    expect has_key_at(shown(admin), "key_set.sign_records_with", 'C')
  })
}

test "a schedule that's removed or put off starts nothing" {
  is_removed = each(false, true)
  with_server(() => {
    var (admin, signer) = zone_with_key_a()
    expect schedule(admin).status() == 200 and offer(signer, 'B').status() == 204
    if is_removed { unschedule(admin) } else { _ = schedule(admin, next_at(admin) + day) }
    come_back_after(edit admin, period)
    expect_no_change(admin)
    expect shown(admin).json_at("rollover") == "null" and has_key_at(shown(admin), "next_key", 'B')
  })
}

test "a schedule from any time in the past starts at once" {
  with_server(() => {
    (admin, signer) = zone_with_key_a()
    body = `{"every":1,"next_at":"0000-01-01T00:00:00+23:59"}`
    expect admin.post("/zones/example.com/schedule", body).status() == 200
    expect offer(signer, 'B').status() == 204
    expect_start(admin, 'B')
  })
}

test "the log has a line for a scheduled start and then one for its step, under the zone's own name" {
  with_server(() => {
    (admin, signer) = zone_with_key_a()
    since = checkpoint()
    body = `{"every":7776000,"next_at":"2020-01-01T00:00:00Z"}`
    expect admin.post("/zones/EXAMPLE.com./schedule", body).status() == 200
    expect offer(signer, 'B').status() == 204
    wait(3s)

    logged = since.log_lines().filter(line => line.contains("zone example.com: "))
    expect logged.size == 2
    expect logged[0].ends_with("zone example.com: started a scheduled rollover")
    expect logged[1].ends_with("zone example.com: ran publish_new, for version 2")
  })
}

fn check_start_despite(kinds: [sim.FaultKind]) {
  with_server(() => {
    (admin, signer) = zone_with_key_a()
    expect schedule(admin, database_now()).status() == 200
    retrying = signer.with_header("idempotency-key", "offer B")
    simulate(only: kinds, () => {
      _ = offer(retrying, 'B')
      wait(600ms)
    })

    seen = test_db.rows("select requested_at from rollover")
    expect becomes_true(1m, () => offer(retrying, 'B').end is :status(204))
    expect becomes_true(1m, () => scene.version(signer) == 2)
    expect_start(admin, 'B')
    expect seen.is_empty() or seen == test_db.rows("select requested_at from rollover")
    expect test_db.rows("select count(*) from used_key") == [[some("1")]]
  })
}

test "a crash doesn't repeat an offer, or the start that takes it" {
  set_time_limit(10m)
  check_start_despite([:crash, :lost_reply])
}

test "whatever fails, an offer starts one rollover" {
  set_time_limit(10m)
  check_start_despite(sim.FaultKind.all)
}

type Rival = revokes_key | removes_schedule | removes_zone | starts_by_hand

test "an operator who races with a scheduled start either prevents it or finds it under way" {
  set_time_limit(10m)
  rival = each(Rival.all)
  with_server(() => {
    (admin, signer) = zone_with_key_a()
    expect schedule(admin, database_now()).status() == 200 and offer(signer, 'B').status() == 204
    query: Sql = "select requested_at, is_scheduled::text from rollover"
    var replies = List<scenarios.Reply>(), seen = List<List<Text?>>()
    simulate(only: [:lost_reply], () => {
      wait(Sim.below(6) * 100ms)
      replies = tasks.map_index(2, _ => match rival {
        :revokes_key => admin.delete("/zones/example.com/signer-key")
        :removes_schedule => admin.delete("/zones/example.com/schedule")
        :removes_zone => admin.delete("/zones/example.com")
        :starts_by_hand => roll_to_offer(admin)
      })

      seen = test_db.rows(query)
    })

    wait(2s)
    started = test_db.rows(query)
    expect seen.is_empty() or seen == started
    if replies.any(reply => reply.end is :status(204)) { expect seen == started }
    if replies.any(reply => reply.end is :status(201)) { expect started[0][1] == some("false") }
    expect replies.count(reply => reply.end is :status(201)) <= 1
    if not started.is_empty() { expect test_db.rows("select 1 from offer").is_empty() }
  })
}
