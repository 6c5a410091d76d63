// Takes the real server through a rollover or an abort, while it crashes and its database fails. A
// test has faults in just one step, so that more of its runs go to that step.

import keys
import sim
import server/scenarios { becomes_true, consistently, move_clock, wait }
import server/test_db
import ./scene {
  abort, confirm, confirm_delegation, roll_to, short_timing, version, with_server, zone_with_key_a,
}

with scenarios
with Keys, keys.KeyChecks = scene.fake_keys()

// A step, how long it waits, and the keys that the signer is given once it has run.
data Stage { action: Text, wait: Duration, publish: List<u8>, sign_with: u8, delegate_to: u8 }

fn stage(action: Str, wait: Duration, publish: [u8], sign_with: u8, delegate_to: u8) -> Stage {
  Stage { action, wait, publish, sign_with, delegate_to }
}

fn forward() -> List<Stage> {
  [
    stage("publish_new", 0s, "AB", 'A', 'A'),
    stage("sign_with_new", 25s, "AB", 'B', 'A'),
    stage("delegate_to_new", 0s, "AB", 'B', 'B'),
    stage("retire_old", 45s, "B", 'B', 'B'),
  ]
}

// The steps that undo the first two or three of those.
fn back(count: Int) -> List<Stage> {
  match count {
    2 => [stage("sign_with_old", 0s, "AB", 'A', 'A'), stage("withdraw_new", 35s, "A", 'A', 'A')]
    else => [
      stage("sign_with_old", 0s, "AB", 'A', 'B'),
      stage("delegate_to_old", 0s, "AB", 'A', 'A'),
      stage("withdraw_new", 45s, "A", 'A', 'A'),
    ]
  }
}

// Runs a rollover to its end, with faults while the step named `faulty` runs and is confirmed.
fn check_faults_in(faulty: Str, kinds: [sim.FaultKind], abort_after: Int? = none) {
  stages = if abort_after is some(count) {
    copy forward()[..count] + back(count)
  } else {
    forward()
  }

  with_server(() => {
    (admin, signer) = zone_with_key_a(timing: short_timing)
    expect roll_to(admin, 'B').status() == 201

    var seen = List<List<Text?>>()
    for index, stage in stages {
      made = index + 2
      if index == abort_after and stage.action != faulty { expect abort(admin).status() == 200 }
      if stage.wait > 0s { move_clock(stage.wait) }
      if stage.action == faulty {
        expect version(signer) == made - 1
        simulate(only: kinds, () => {
          if index == abort_after { _ = abort(admin) }
          wait(600ms)
          _ = becomes_true(2s, () => confirm(signer, made).end is :status(204))
          if stage.needs_parent() { _ = confirm_delegation(admin, stage.delegate_to) }
        })

        seen = steps_run()
        if index == abort_after {
          expect becomes_true(1m, () => abort(admin).end is :status(200))
        }
      }

      // If a confirmation got through the faults, the next step may have run too, but no other.
      expect becomes_true(1m, () => version(signer) >= made)
      fetched = signer.get("/signer/keys")
      expect fetched.int_at("version") == made
        or (stage.action == faulty and fetched.int_at("version") == made + 1)
      served = stages[fetched.int_at("version") - 2]
      scene.expect_keys(fetched, served.publish, served.sign_with, served.delegate_to)

      // However late the abort gets through, this keeps the next step from running before it.
      if index + 1 == abort_after {
        expect scene.postpone(admin, "2100-01-01T00:00:00Z").status() == 200
      }

      expect confirm(signer, made).status() == 204 or version(signer) == made + 1
      if stage.needs_parent() {
        expect confirm_delegation(admin, stage.delegate_to).status() == 200
      }
    }

    expect scene.rollover_field(admin, "status")
      == if abort_after is none { "completed" } else { "aborted" }
    expect version(signer) == 1 + stages.size
    ran = steps_run()
    expect ran.map(row => copy row[0]) == stages.map(stage => some(copy stage.action))
    expect seen.all(row => ran.has(row))
    for index, waited in waits() { expect waited >= stages[index + 1].wait }
  })
}

fn Stage.needs_parent(self) -> Bool { @action.starts_with("delegate") }

fn steps_run() -> List<List<Text?>> {
  test_db.rows("select action, ran_at from step where ran_at is not null order by ran_at")
}

// Returns how long after the previous step's completion each later one ran, in whole seconds.
fn waits() -> List<Duration> {
  rows = test_db.rows("""
    select floor(extract(epoch from ran_at - lag(completed_at) over (order by ran_at)))::bigint
    from step where ran_at is not null order by ran_at offset 1
    """)
  rows.map(row => (row[0]?.to_int() else panic("the previous step is complete")) * 1s)
}

// The two faults that make a step be retried when it may already be saved. With just these,
// `--thorough` tries each at nearly every call, where with all kinds it tries about a fifth.
const retries: List<sim.FaultKind> = [:crash, :lost_reply]

test "a crash doesn't repeat the request to the parent" {
  set_time_limit(10m)
  check_faults_in("delegate_to_new", retries)
}

test "a crash doesn't repeat the old key's retirement" {
  set_time_limit(10m)
  check_faults_in("retire_old", retries)
}

test "a crash doesn't repeat an abort, or its return to signing with the old key" {
  set_time_limit(10m)
  check_faults_in("sign_with_old", retries, abort_after: 2)
}

test "a crash doesn't repeat the return to the old delegation" {
  set_time_limit(10m)
  check_faults_in("delegate_to_old", retries, abort_after: 3)
}

test "a crash doesn't repeat the new key's withdrawal" {
  set_time_limit(10m)
  check_faults_in("withdraw_new", retries, abort_after: 3)
}

// This one covers the start and the first two steps.
test "whatever fails while a step runs, the plan advances once" {
  set_time_limit(5m)
  with_server(() => {
    (admin, signer) = zone_with_key_a(timing: short_timing)
    retrying = admin.with_header("idempotency-key", "roll")
    simulate(() => {
      _ = roll_to(retrying, 'B')
      wait(1s)
      _ = confirm(signer, 2)
    })

    expect becomes_true(1m, () => roll_to(retrying, 'B').end is :status(201))
    expect becomes_true(1m, () => confirm(signer, 2).end is :status(204) or version(signer) == 3)
    expect becomes_true(1m, () => version(signer) == 3)
    expect confirm(signer, 2).text_at("code") == "wrong_version"
    expect consistently(2s, () => version(signer) == 3)

    ran = test_db.rows("select action from step where ran_at is not null order by ran_at")
    expect ran == [[some("publish_new")], [some("sign_with_new")]]

    // A connection that goes silent can make a step late, but nothing may make it early.
    expect scene.waited(admin, 1) >= 25s
  })
}

test "whatever fails, the old key is retired once" {
  set_time_limit(10m)
  check_faults_in("retire_old", sim.FaultKind.all)
}

test "whatever fails, the old delegation is restored once" {
  set_time_limit(10m)
  check_faults_in("delegate_to_old", sim.FaultKind.all, abort_after: 3)
}
