// Edits a zone's timing while a step is waiting, on the real server, and sees when that step runs.

import json
import keys
import server/scenarios { TestClient, becomes_true, move_clock }
import ./plan { Timing }
import ./scene {
  abort, await_step, database_now, edit_timing, expect_runs_at, finish_steps, postpone, roll_to,
  rolled, rollover_time, shown, version, waits, with_server, zone_with_key_a,
}

with scenarios
with Keys, keys.KeyChecks = scene.fake_keys()

const long_key_ttl = Timing { ..scene.first_timing, key_ttl: 86_400 }

// Returns when the next step is due after the edit.
fn due_after(admin: TestClient, body: Str) -> Moment {
  scene.time_at(edit_timing(admin, body), "rollover.next_step_at")
}

test "a raised margin counts for a TTL that's lowered with it, before it or after it" {
  // These are `sign_with_new`, `retire_old` and `withdraw_new`.
  (index, field) = each((1, "key_ttl"), (3, "delegation_ttl"), (6, "delegation_ttl"))
  (lower, raise) =
    (json.object().put(field, 300).finish(), json.object().put("margin", 7_200).finish())
  bodies = match each(0..3) {
    0 => [json.object().put(field, 300).put("margin", 7_200).finish(), `{}`]
    1 => [lower, raise]
    else => [raise, lower]
  }

  with_server(() => {
    (admin, signer) = rolled(min(index, 3), long_key_ttl)
    if index == 6 {
      expect abort(admin).status() == 200
      finish_steps(admin, signer, 2)
    }

    completed_at = rollover_time(admin, "steps.{index - 1}.completed_at")
    move_clock(60s)
    for body in bodies { expect edit_timing(admin, body).status() == 200 }
    expect rollover_time(admin, "next_step_at") == completed_at + 93_600s
    expect waits(shown(admin))[index] == 87_000
    expect_runs_at(admin, signer, index, completed_at + 93_600s)
  })
}

test "a raised margin counts for a TTL that was lowered before the rollover" {
  with_server(() => {
    (admin, signer) = zone_with_key_a(timing: long_key_ttl)
    (before, after) = timed_edit(admin, `{"key_ttl":300}`)
    expect roll_to(admin, 'B').status() == 201
    move_clock(100s)
    expect edit_timing(admin, `{"margin":7200}`).status() == 200
    move_clock(100s)
    finish_steps(admin, signer, 1)

    due_at = rollover_time(admin, "next_step_at")
    expect waits(shown(admin))[1] == 900 and before <= due_at - 93_600s <= after
    expect_runs_at(admin, signer, 1, due_at)
  })
}

const short_delegation_ttl = Timing { ..long_key_ttl, delegation_ttl: 3_600 }

test "a higher TTL holds a step however late it's entered, and can't be taken back" {
  with_server(() => {
    (admin, signer) = rolled(3, short_delegation_ttl)
    confirmed_at = rollover_time(admin, "steps.2.completed_at")
    move_clock(660s)
    expect rollover_time(admin, "next_step_at") == confirmed_at + 4_200s
    for body in [`{"delegation_ttl":172800}`, `{"delegation_ttl":3600}`] {
      expect due_after(admin, body) == confirmed_at + 173_400s
    }

    expect_runs_at(admin, signer, 3, confirmed_at + 173_400s)
  })
}

test "a higher TTL that's entered after a step has run leaves the rollover as it was" {
  with_server(() => {
    (admin, signer) = rolled(3, short_delegation_ttl)
    move_clock(4_200s)
    expect becomes_true(5s, () => version(signer) == 5)
    if each(false, true) { finish_steps(admin, signer, 1) }

    before = shown(admin)
    edited = edit_timing(admin, `{"delegation_ttl":172800}`)
    expect edited.status() == 200
    for field in ["key_set", "rollover"] { expect edited.json_at(field) == before.json_at(field) }
  })
}

test "the longest TTL and the longest margin add up, even if the zone never had both at once" {
  with_server(() => {
    (admin, signer) = rolled(1, long_key_ttl)
    completed_at = rollover_time(admin, "steps.0.completed_at")
    move_clock(8_000s)
    edits = [
      (`{}`, 87_000s),
      (`{"delegation_ttl":172800}`, 87_000s),
      (`{"margin":7200}`, 93_600s),
      (`{"margin":60}`, 93_600s),
      (`{"key_ttl":172800}`, 180_000s),
    ]
    for (body, held) in edits { expect due_after(admin, body) == completed_at + held }

    expect_runs_at(admin, signer, 1, completed_at + 180_000s)
  })
}

test "a higher key TTL that's too late for the signatures still holds the request to the parent" {
  with_server(() => {
    (admin, signer) = rolled(1, long_key_ttl)
    completed_at = rollover_time(admin, "steps.0.completed_at")
    move_clock(87_000s)
    expect becomes_true(5s, () => version(signer) == 3)
    expect edit_timing(admin, `{"key_ttl":172800}`).status() == 200
    finish_steps(admin, signer, 1)
    expect_runs_at(admin, signer, 2, completed_at + 173_400s)
  })
}

// Makes the edit, and returns the times just before and just after it.
fn timed_edit(admin: TestClient, body: Str) -> (Moment, Moment) {
  before = database_now()
  expect edit_timing(admin, body).status() == 200
  (before, database_now())
}

test "each of three TTLs that are lowered at once holds the step that would break its answers" {
  is_aborted = each(false, true)
  with_server(() => {
    timing = Timing {
      key_ttl: 10_000,
      max_record_ttl: 200_000,
      delegation_ttl: 300_000,
      margin: 600,
    }

    (admin, signer) = zone_with_key_a(timing: timing)
    (before, after) = timed_edit(admin, `{"key_ttl":300,"max_record_ttl":300,"delegation_ttl":300}`)
    expect roll_to(admin, 'B').status() == 201
    finish_steps(admin, signer, 1)
    expect before <= rollover_time(admin, "next_step_at") - 10_600s <= after
    expect waits(shown(admin))[1] == 900

    await_step(admin)
    if is_aborted { expect abort(admin).status() == 200 }
    finish_steps(admin, signer, if is_aborted { 1 } else { 2 })

    // The last step is `withdraw_new` or `retire_old`.
    (last, held) = if is_aborted { (5, 200_600s) } else { (3, 300_600s) }
    due_at = rollover_time(admin, "next_step_at")
    expect before <= due_at - held <= after and waits(shown(admin))[last] == 900
    expect_runs_at(admin, signer, last, due_at)
  })
}

test "a lowered TTL outlasts an aborted rollover, but not the zone's removal" {
  with_server(() => {
    (admin, signer) = zone_with_key_a(timing: long_key_ttl)
    (before, after) = timed_edit(admin, `{"key_ttl":300}`)
    for _ in 0..2 {
      expect roll_to(admin, 'B').status() == 201
      finish_steps(admin, signer, 1)
      expect before <= rollover_time(admin, "next_step_at") - 87_000s <= after
      expect abort(admin).status() == 200
      finish_steps(admin, signer, 1)
    }

    expect admin.delete("/zones/example.com").status() == 204
    _ = rolled(1, Timing { ..long_key_ttl, key_ttl: 300 })
    expect rollover_time(admin, "next_step_at")
      == rollover_time(admin, "steps.0.completed_at") + 900s
  })
}

test "a postponement can outlast a hold, but neither shortens it nor becomes part of it" {
  with_server(() => {
    (admin, _) = rolled(1, long_key_ttl)
    completed_at = rollover_time(admin, "steps.0.completed_at")
    expect edit_timing(admin, `{"key_ttl":172800}`).status() == 200
    for (until, due) in [(100_000s, 173_400s), (200_000s, 200_000s), (100_000s, 173_400s)] {
      expect postpone(admin, "{completed_at + until}").status() == 200
      expect rollover_time(admin, "next_step_at") == completed_at + due
    }
  })
}
