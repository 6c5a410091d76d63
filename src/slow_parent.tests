// Aborts a rollover on the real server, for a zone whose parent takes three days to act.

import keys
import tasks
import server/scenarios { TestClient, becomes_true, consistently, kill, move_clock, start, wait }
import ./plan { Timing }
import ./scene {
  abort, confirm, confirm_delegation, first_timing, roll_to, rolled, rollover_field, rollover_time,
  serve, shown, version, with_server,
}

with scenarios
with Keys, keys.KeyChecks = scene.fake_keys()

// Returns an operator and the zone's signer, who has just confirmed `delegate_to_new`.
fn waiting_for_parent(parent_delay: Int = 259_200) -> (TestClient, TestClient) {
  (admin, signer) = rolled(2, Timing { ..first_timing, parent_delay })
  serve(signer, 4, "AB", 'B', 'B')
  (admin, signer)
}

// Aborts, and returns once `delegate_to_old` has run and made version 6.
fn ask_for_old_delegation(admin: TestClient, signer: TestClient) {
  expect abort(admin).status() == 200
  serve(signer, 5, "AB", 'A', 'B')
  expect becomes_true(1m, () => version(signer) == 6)
}

test "the old delegation can't be confirmed while the parent may still act on the new one" {
  with_server(() => {
    (admin, signer) = waiting_for_parent()
    ask_for_old_delegation(admin, signer)
    serve(signer, 6, "AB", 'A', 'A')
    expect confirm_delegation(admin, 'A').status() == 409
    expect rollover_field(admin, "waiting_for") == "parent"
    settled_at = rollover_time(admin, "parent_settled_at")
    expect 259_200s <= settled_at - rollover_time(admin, "steps.5.ran_at") < 259_202s

    before = shown(admin).body
    move_clock(259_199s)
    refused = confirm_delegation(admin, 'A')
    expect refused.status() == 409 and refused.text_at("code") == "parent_may_still_act"
    expect shown(admin).body == before

    wait(1s)
    expect confirm_delegation(admin, 'A').status() == 200
    move_clock(86_999s)
    serve(signer, 7, "A", 'A', 'A')
    scene.expect_prompt(admin, 6, 87_000s)
    expect rollover_time(admin, "parent_settled_at") == settled_at
    expect roll_to(admin, 'B').json_at("rollover.parent_settled_at") == "null"
  })
}

fn has_no_settled_at(admin: TestClient) -> Bool {
  shown(admin).json_at("rollover.parent_settled_at") == "null"
}

test "settling counts from the signer's first confirmation, and its end confirms nothing" {
  with_server(() => {
    (admin, signer) = waiting_for_parent()
    ask_for_old_delegation(admin, signer)
    move_clock(1_000s)
    expect has_no_settled_at(admin)
    expect confirm_delegation(admin, 'A').text_at("code") == "signer_behind"

    expect confirm(signer, 6).status() == 204
    settled_at = rollover_time(admin, "parent_settled_at")
    expect 260_200s <= settled_at - rollover_time(admin, "steps.5.ran_at") < 260_202s

    move_clock(500s)
    replies = tasks.map_index(4, i => match i {
      0 => confirm(signer, 6)
      1 => abort(admin)
      2 => scene.postpone(admin, "{settled_at + 1h}")
      else => confirm_delegation(admin, 'A')
    })

    expect replies.map(reply => reply.status()) == [204, 200, 200, 409]
    kill()
    start([])
    expect rollover_time(admin, "parent_settled_at") == settled_at
    expect confirm_delegation(admin, 'B').text_at("code") == "wrong_delegation"

    move_clock(999_500s)
    expect consistently(3s, () => rollover_field(admin, "waiting_for") == "parent")
    serve(signer, 6, "AB", 'A', 'A')
  })
}

test "there's no settling once the parent was confirmed for the new key" {
  with_server(() => {
    (admin, signer) = waiting_for_parent()
    expect confirm_delegation(admin, 'B').status() == 200 and has_no_settled_at(admin)
    ask_for_old_delegation(admin, signer)
    serve(signer, 6, "AB", 'A', 'A')
    expect has_no_settled_at(admin)
    expect confirm_delegation(admin, 'A').status() == 200 and has_no_settled_at(admin)
    expect rollover_time(admin, "next_step_at")
      == rollover_time(admin, "steps.5.completed_at") + 87_000s
  })
}

test "there's no settling with a delay of 0" {
  with_server(() => {
    (admin, signer) = waiting_for_parent(0)
    ask_for_old_delegation(admin, signer)
    serve(signer, 6, "AB", 'A', 'A')
    expect confirm_delegation(admin, 'A').status() == 200 and has_no_settled_at(admin)
  })
}

test "a parent_delay that's entered during a rollover counts for its abort" {
  with_server(() => {
    (admin, signer) = waiting_for_parent(0)
    expect scene.edit_timing(admin, `{"parent_delay":259200}`).status() == 200
    ask_for_old_delegation(admin, signer)
    expect has_no_settled_at(admin)
    serve(signer, 6, "AB", 'A', 'A')
    expect confirm_delegation(admin, 'A').text_at("code") == "parent_may_still_act"
  })
}

test "a parent_delay that's entered late in an abort counts from the edit" {
  is_confirmed = each(false, true)
  with_server(() => {
    (admin, signer) = waiting_for_parent(0)
    ask_for_old_delegation(admin, signer)
    serve(signer, 6, "AB", 'A', 'A')
    if is_confirmed { expect confirm_delegation(admin, 'A').status() == 200 }

    before = scene.database_now()
    expect scene.edit_timing(admin, `{"parent_delay":259200}`).status() == 200
    expect before <= rollover_time(admin, "parent_settled_at") - 259_200s <= scene.database_now()
    move_clock(259_190s)
    expect consistently(2s, () => rollover_field(admin, "waiting_for") == "parent")
    expect confirm_delegation(admin, 'A').text_at("code") == "parent_may_still_act"

    move_clock(10s)
    expect confirm_delegation(admin, 'A').status() == 200
    move_clock(86_999s)
    serve(signer, 7, "A", 'A', 'A')
    scene.expect_prompt(admin, 6, 87_000s)
  })
}
