// Starts, postpones and aborts rollovers, on the real server.

import keys
import sim
import tasks
import server/scenarios { becomes_true, consistently, day, kill, move_clock, start, wait }
import server/test_db
import ./scene {
  abort, confirm, confirm_delegation, expect_prompt, log_in, postpone, register, roll_to, rolled,
  rollover_field, serve, short_timing, shown, version, with_server, zone_with_key_a,
}
import ./samples { p256_key }

with scenarios
with Keys, keys.KeyChecks = scene.fake_keys()

test "a rollover's plan has the waits that the zone's TTLs call for" {
  with_server(() => {
    admin = log_in()
    expect roll_to(admin, 'B').status() == 404
    register(admin, timing: short_timing)
    registered = shown(admin)
    expect registered.json_at("rollover") == "null"
    expect registered.text_at("key_set.sign_records_with") == "{p256_key('A')}"
    expect roll_to(admin, 'A').text_at("code") == "same_key"

    started = roll_to(admin, 'B')
    expect started.status() == 201 and started.text_at("rollover.status") == "rolling"
    expect started.int_at("rollover.steps.size") == 4
    planned = [
      ("publish_new", 0),
      ("sign_with_new", 25),
      ("delegate_to_new", 0),
      ("retire_old", 45),
    ]
    for at, (action, seconds) in planned {
      expect started.text_at("rollover.steps.{at}.action") == action
      expect started.int_at("rollover.steps.{at}.wait") == seconds
    }
  })
}

test "of two rollovers that are asked for at once, only one starts" {
  with_server(() => {
    admin = log_in()
    register(admin)
    replies = tasks.map_index(2, i => roll_to(admin, "BC"[i]))
    expect replies.map(reply => reply.status()).sorted() == [201, 409]
    winner = replies.first_where(reply => reply.status() == 201) else panic("one started")
    expect shown(admin).text_at("rollover.new_key") == winner.text_at("rollover.new_key")
  })
}

test "the job takes a rollover to its end, each step at its earliest safe time" {
  with_server(() => {
    (admin, signer) = zone_with_key_a(timing: short_timing)
    expect roll_to(admin, 'B').status() == 201
    serve(signer, 2, "AB", 'A', 'A')
    expect rollover_field(admin, "waiting_for") == "time"
    serve(signer, 3, "AB", 'B', 'A')
    serve(signer, 4, "AB", 'B', 'B')

    move_clock(day * 7)
    expect consistently(3s, () => rollover_field(admin, "waiting_for") == "parent")
    for seen in "AC".bytes {
      expect confirm_delegation(admin, seen).text_at("code") == "wrong_delegation"
    }

    expect confirm_delegation(admin, 'B').status() == 200
    serve(signer, 5, "B", 'B', 'B')

    expect rollover_field(admin, "status") == "completed"
    for index, needed in [25s, 0s, 45s] { expect_prompt(admin, index + 1, needed) }

    expect roll_to(admin, 'C').status() == 201
    serve(signer, 6, "BC", 'B', 'B')
  })
}

test "after a long outage, the plan goes on one step at a time" {
  with_server(() => {
    (admin, signer) = rolled(1, short_timing)
    kill()
    wait(day * 7)
    start([])
    expect becomes_true(5s, () => version(signer) == 3)
    expect consistently(5s, () => version(signer) == 3)
    expect rollover_field(admin, "waiting_for") == "signer"
  })
}

test "a postponed step runs at the time that the operator chose" {
  with_server(() => {
    (admin, signer) = rolled(1, short_timing)
    expect postpone(admin, "2020-01-01T00:00:00Z").text_at("code") == "time_has_passed"
    expect postpone(admin, "soon").status() == 400
    for far in ["9999-12-31T23:59:59.999999999Z", "9999-12-31T23:59:59-23:59"] {
      expect postpone(admin, far).status() == 200
    }

    until = scene.rollover_time(admin, "requested_at") + 40s
    expect postpone(admin, "{until}").status() == 200
    expect scene.rollover_time(admin, "next_step_at") == until
    serve(signer, 3, "AB", 'B', 'A')
    expect until <= scene.rollover_time(admin, "steps.1.ran_at") < until + 2s
  })
}

test "an abort undoes each step that has run, and then withdraws the new key" {
  with_server(() => {
    (admin, signer) = rolled(3, short_timing)
    aborted = abort(admin)
    expect aborted.text_at("rollover.status") == "aborting"
    expect aborted.text_at("rollover.steps.3.status") == "canceled"
    serve(signer, 5, "AB", 'A', 'B')
    serve(signer, 6, "AB", 'A', 'A')
    expect confirm_delegation(admin, 'B').text_at("code") == "wrong_delegation"
    expect confirm_delegation(admin, 'A').status() == 200
    serve(signer, 7, "A", 'A', 'A')

    expect rollover_field(admin, "status") == "aborted"
    expect_prompt(admin, 6, 45s)
    expect roll_to(admin, 'B').int_at("rollover.steps.size") == 4
  })
}

test "a rollover isn't shown as ended until the signer has dropped the other key" {
  is_aborted = each(false, true)
  with_server(() => {
    (admin, signer) = rolled(if is_aborted { 1 } else { 3 }, short_timing)
    if is_aborted { expect abort(admin).status() == 200 }

    expect becomes_true(1m, () => signer.get("/signer/keys").int_at("publish.size") == 1)
    expect rollover_field(admin, "status") == if is_aborted { "aborting" } else { "rolling" }
    expect confirm(signer, version(signer)).status() == 204
    expect rollover_field(admin, "status") == if is_aborted { "aborted" } else { "completed" }
  })
}

test "an abort that races with the job either stops a step or undoes it" {
  set_time_limit(5m)
  with_server(() => {
    (admin, signer) = zone_with_key_a(timing: short_timing)
    expect roll_to(admin, 'B').status() == 201
    simulate(only: [:lost_reply], () => {
      wait(Sim.below(6) * 100ms)
      _ = tasks.map_index(3, i => if i == 0 { confirm(signer, 2) } else { abort(admin) })
    })

    expect abort(admin).status() == 200
    expect becomes_true(1m, () => {
      _ = confirm(signer, version(signer))
      rollover_field(admin, "status") == "aborted"
    })

    ran = test_db.rows("select action from step where ran_at is not null order by ran_at")
    expect ran.is_empty() or ran == [[some("publish_new")], [some("withdraw_new")]]
    serve(signer, 1 + ran.size, "A", 'A', 'A')
  })
}
