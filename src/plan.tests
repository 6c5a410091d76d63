import ./samples { at, key, registered, usual_timing }

fn started(timing: Timing = usual_timing) -> Plan {
  var plan = registered(timing)
  plan.apply(:start(key(2)), at(0))
  plan
}

// Runs the next step at its earliest time, and returns that.
fn Plan.run_next(edit self) -> Moment {
  due_at = @zone.due_at else panic("a step should be waiting for its time")
  @apply(:run_if_due, due_at)
  due_at
}

// Runs that many steps, and confirms each a second later.
fn Plan.finish_steps(edit self, count: Int) {
  for _ in 0..count {
    now = @run_next() + 1s
    @apply(:signer_serves(@zone.version), now)
    @apply(:parent_names(@key_set().delegate_to), now)
  }
}

fn keys(publish: [u8], sign_with: u8, delegate_to: u8) -> KeySet {
  KeySet { publish: publish.map(key), sign_with: key(sign_with), delegate_to: key(delegate_to) }
}

test "a rollover publishes, signs, delegates and retires, with the waits between" {
  var plan = started()
  expect plan.key_set() == keys([1], 1, 1) and plan.zone.due_at == at(0)
  plan.finish_steps(1)
  expect plan.key_set() == keys([1, 2], 1, 1) and plan.zone.due_at == at(1 + 25)
  plan.finish_steps(1)
  expect plan.key_set() == keys([1, 2], 2, 1) and plan.zone.due_at == at(27)
  plan.finish_steps(1)
  expect plan.key_set() == keys([1, 2], 2, 2) and plan.zone.due_at == at(28 + 45)
  plan.finish_steps(1)
  expect plan.key_set() == keys([2], 2, 2) and plan.zone.due_at is none
  expect plan.current() is none and plan.zone.version == 5
}

test "the old key outlasts its signatures, if they outlast the delegation" {
  plan = started(Timing { ..usual_timing, max_record_ttl: 900 })
  expect plan.step(:retire_old) == Step { wait: 905 }
}

test "a step doesn't run a microsecond early, or twice" {
  var plan = started()
  plan.finish_steps(each(0..4))
  (before, due_at) = (copy plan, plan.zone.due_at else panic("a step is waiting"))
  plan.apply(:run_if_due, due_at - 1us)
  expect plan == before

  plan.apply(:run_if_due, due_at)
  once = copy plan
  plan.apply(:run_if_due, due_at + 1_000h)
  expect plan == once and plan.zone.version == before.zone.version + 1
}

test "a wait counts from the signer's confirmation, and a repeat changes nothing" {
  var plan = started()
  _ = plan.run_next()
  expect plan.awaited() == :signer and plan.zone.due_at is none
  expect plan.apply(:signer_serves(each(0, 1)), at(100)) fails :wrong_version
  expect plan.apply(:signer_serves(3), at(100)) fails :version_ahead

  plan.apply(:signer_serves(2), at(100))
  plan.apply(:signer_serves(2), at(110))
  expect plan.awaited() == :time and plan.zone.due_at == at(125)
}

test "a clock that's set back doesn't shorten a wait" {
  var plan = started()
  _ = plan.run_next()
  plan.apply(:signer_serves(2), at(-100))
  expect plan.zone.due_at == at(25)
}

test "the old key stays until the parent has changed the delegation" {
  var plan = started()
  plan.finish_steps(2)
  expect plan.apply(:parent_names(key(2)), at(27)) fails :wrong_delegation
  _ = plan.run_next()
  expect plan.apply(:parent_names(key(2)), at(30)) fails :signer_behind

  plan.apply(:signer_serves(4), at(30))
  expect plan.awaited() == :parent and plan.zone.due_at is none
  expect plan.apply(:parent_names(key(1)), at(30)) fails :wrong_delegation

  plan.apply(:parent_names(key(2)), at(1_000))
  expect plan.zone.due_at == at(1_045)
}

test "a rollover needs another key of the same algorithm, and no other under way" {
  var plan = started()
  plan.finish_steps(3)
  _ = plan.run_next()
  expect plan.apply(:start(key(3)), at(100)) fails :rollover_under_way

  plan.apply(:signer_serves(5), at(100))
  expect plan.apply(:start(key(2)), at(100)) fails :same_key
  expect plan.apply(:start(samples.p256_key()), at(100)) fails :other_algorithm

  plan.apply(:start(key(3)), at(100))
  plan.finish_steps(1)
  expect plan.key_set() == keys([2, 3], 2, 2)
}

test "a postponement delays a step, and never brings it forward" {
  var plan = started()
  plan.finish_steps(1)
  plan.apply(:postpone(at(500)), at(2))
  plan.apply(:run_if_due, at(499))
  expect plan.zone.due_at == at(500) and plan.key_set() == keys([1, 2], 1, 1)

  plan.apply(:postpone(at(3)), at(2))
  expect plan.zone.due_at == at(26)
  expect plan.apply(:postpone(at(each(1, 2))), at(2)) fails :time_has_passed
}

test "a postponement made while a step is unconfirmed delays the next" {
  var plan = started()
  _ = plan.run_next()
  plan.apply(:postpone(at(500)), at(1))
  plan.apply(:signer_serves(2), at(2))
  expect plan.zone.due_at == at(500)
}

test "the parent's confirmation doesn't end a postponement of the old key's retirement" {
  var plan = started()
  plan.finish_steps(2)
  _ = plan.run_next()
  plan.apply(:postpone(at(500)), at(28))
  plan.apply(:signer_serves(4), at(29))
  plan.apply(:parent_names(key(2)), at(30))
  plan.apply(:run_if_due, at(499))
  expect plan.zone.due_at == at(500) and plan.key_set() == keys([1, 2], 2, 2)
}

test "an abort before the first step ends the rollover at once" {
  var plan = started()
  plan.apply(:abort, at(0))
  expect plan.current() is none and plan.zone.due_at is none and plan.key_set() == keys([1], 1, 1)
}

// Runs `count` steps, and aborts at second 100. A test is run with and without the last confirmed.
fn aborted_after(count: Int) -> Plan {
  var plan = started()
  plan.finish_steps(count - 1)
  if each(true, false) { plan.finish_steps(1) } else { _ = plan.run_next() }
  plan.apply(:postpone(at(9_000)), at(99))
  plan.apply(:abort, at(100))
  plan
}

test "an abort withdraws a key that was only published" {
  var plan = aborted_after(1)
  expect plan.run_next() == at(100) and plan.key_set() == keys([1], 1, 1)
}

test "an abort keeps the new key until its signatures have expired" {
  var plan = aborted_after(2)
  plan.finish_steps(1)
  expect plan.key_set() == keys([1, 2], 1, 1)
  expect plan.run_next() == at(101 + 35) and plan.key_set() == keys([1], 1, 1)
}

test "an abort keeps the new key until the old delegation is back in every cache" {
  var plan = aborted_after(3)
  plan.finish_steps(1)
  expect plan.key_set() == keys([1, 2], 1, 2)
  plan.finish_steps(1)
  expect plan.key_set() == keys([1, 2], 1, 1) and plan.zone.due_at == at(102 + 45)
  plan.finish_steps(1)
  expect plan.key_set() == keys([1], 1, 1) and plan.current() is none

  plan.apply(:start(key(2)), at(200))
  expect plan.steps.size == 4 and not plan.is_aborted()
}

// The parent may take 1,000 s. It's asked for the new key, and for the old one again at second 101.
fn asking_slow_parent_to_go_back() -> Plan {
  var plan = started(Timing { ..usual_timing, parent_delay: 1_000 })
  plan.finish_steps(2)
  _ = plan.run_next()
  if each(true, false) { plan.apply(:signer_serves(4), at(30)) }
  plan.apply(:abort, at(100))

  // Neither of these is about the step that settling goes by.
  plan.apply(:parent_names(key(2)), at(100))
  plan.finish_steps(1)
  plan.apply(:signer_serves(5), at(101))
  expect plan.run_next() == at(101) and plan.rollover?.parent_settled_at is none
  plan
}

test "the parent settles parent_delay after the signer's confirmation, to the microsecond" {
  var plan = asking_slow_parent_to_go_back()
  plan.apply(:signer_serves(6), at(200))
  plan.apply(:signer_serves(6), at(300))
  expect plan.rollover?.parent_settled_at == at(1_200) and plan.zone.due_at is none
  expect plan.apply(:parent_names(key(1)), at(1_200) - 1us) fails :parent_may_still_act

  plan.apply(:parent_names(key(1)), at(1_200))
  expect plan.zone.due_at == at(1_245)
}

test "a clock that's set back doesn't shorten the parent's time to settle" {
  var plan = asking_slow_parent_to_go_back()
  plan.apply(:signer_serves(6), at(-100))
  expect plan.rollover?.parent_settled_at == at(1_101)
}

test "a second abort changes nothing" {
  var plan = aborted_after(each(1..4))
  plan.finish_steps(1)
  before = copy plan
  plan.apply(:abort, at(200))
  expect plan == before
}

test "a second abort doesn't end a postponement of the first one's steps" {
  var plan = aborted_after(each(1..4))
  plan.apply(:postpone(at(500)), at(101))
  plan.apply(:abort, at(102))
  expect plan.zone.due_at == at(500) and plan.rollover?.aborted_at == at(100)
}

test "there's no abort or postponement before a rollover, or once the old key is retired" {
  event: Event = each(Event.abort, Event.postpone(at(900)))
  var plan = registered()
  expect plan.apply(event, at(0)) fails :no_rollover

  plan = started()
  plan.finish_steps(3)
  _ = plan.run_next()
  expect plan.apply(event, at(100)) fails :too_late
}

fn Plan.edit_at(edit self, second: Int, wanted: TimingEdit) {
  @apply(:edit_timing(wanted), at(second))
}

const long_ttls = Timing { key_ttl: 1_000, max_record_ttl: 2_000, delegation_ttl: 3_000, margin: 5 }

test "a rollover soon after TTLs are lowered waits for the old ones to run out" {
  (first_ttl, retired_at) = each((3_000, 3_005), (40, 2_005))
  var plan = registered(Timing { ..long_ttls, delegation_ttl: first_ttl })
  plan.edit_at(0, TimingEdit { key_ttl: 500, max_record_ttl: 30, delegation_ttl: 40 })
  plan.edit_at(1, TimingEdit { key_ttl: 10 })
  plan.apply(:start(key(2)), at(2))
  plan.finish_steps(1)
  expect plan.step(:sign_with_new)?.wait == 15 and plan.zone.due_at == at(1_005)
  plan.apply(:run_if_due, at(1_005) - 1us)
  expect not plan.has_run(:sign_with_new)

  plan.finish_steps(2)
  expect plan.zone.due_at == at(retired_at)
}

test "an abort also waits for a lowered TTL, if the new key's answers may have had it" {
  (count, withdrawn_at) = each((1, 100), (2, 2_005), (3, 3_005))
  var plan = registered(Timing { ..long_ttls, key_ttl: 20 })
  plan.edit_at(0, TimingEdit { max_record_ttl: 30, delegation_ttl: 40 })
  plan.apply(:start(key(2)), at(0))
  plan.finish_steps(count)
  plan.apply(:abort, at(100))
  plan.finish_steps(count - 1)
  expect plan.zone.due_at == at(withdrawn_at)
}

test "a lowered margin holds nothing back" {
  var plan = registered()
  plan.edit_at(0, TimingEdit { margin: 0 })
  plan.apply(:start(key(2)), at(0))
  plan.finish_steps(1)
  expect plan.zone.due_at == at(1 + 20)
}

test "a rollover and its abort keep their waits when values are lowered" {
  var plan = started()
  plan.edit_at(0, TimingEdit { key_ttl: 0, max_record_ttl: 0, delegation_ttl: 0, margin: 0 })
  plan.finish_steps(3)
  expect plan.zone.due_at == at(28 + 45)
  plan.apply(:abort, at(30))
  plan.finish_steps(2)
  expect plan.zone.due_at == at(32 + 45)
}

test "a raise counts for a step however long it has been complete" {
  (second, wanted, due) = each(
    (5, TimingEdit { key_ttl: 100 }, 106),
    (6, TimingEdit { key_ttl: 100 }, 106),
    (900, TimingEdit { key_ttl: 100 }, 106),
    (5, TimingEdit { margin: 50 }, 71),
    (5, TimingEdit { max_record_ttl: 900, delegation_ttl: 900, parent_delay: 900 }, 26),
  )
  var plan = started()
  plan.finish_steps(1)
  plan.edit_at(second, wanted)
  expect plan.zone.due_at == at(due) and plan.step(:sign_with_new)?.wait == 25
}

test "a raised TTL keeps the old key for just as long as its answers may be cached" {
  (wanted, due) = each(
    (TimingEdit { max_record_ttl: 900 }, 27 + 905),
    (TimingEdit { delegation_ttl: 900 }, 28 + 905),
    (TimingEdit { max_record_ttl: 41 }, 28 + 45),
    (TimingEdit { key_ttl: 900 }, 908 + 45),  // This only holds `sign_with_new`, until second 906.
  )
  var plan = started()
  plan.finish_steps(1)
  plan.edit_at(10, wanted)
  plan.finish_steps(2)
  expect plan.zone.due_at == at(due)
}

test "a raised parent_delay moves parent_settled_at by as much, and a lowered one doesn't" {
  var plan = asking_slow_parent_to_go_back()
  plan.edit_at(150, TimingEdit { parent_delay: 0 })
  plan.apply(:signer_serves(6), at(200))
  plan.edit_at(300, TimingEdit { parent_delay: 900 })
  expect plan.rollover?.parent_settled_at == at(1_200)
  plan.edit_at(400, TimingEdit { parent_delay: 1_500 })
  expect plan.rollover?.parent_settled_at == at(1_700)
}

test "a raised parent_delay takes back only a confirmation that was too soon for it" {
  var plan = asking_slow_parent_to_go_back()
  plan.apply(:signer_serves(6), at(200))
  plan.apply(:parent_names(key(1)), at(1_300))
  plan.edit_at(1_310, TimingEdit { parent_delay: 1_100 })
  expect plan.zone.due_at == at(1_345)

  plan.edit_at(1_320, TimingEdit { parent_delay: 1_101 })
  expect plan.awaited() == :parent and plan.zone.due_at is none
  plan.apply(:parent_names(key(1)), at(1_330))
  expect plan.run_next() == at(1_375)

  withdrawn = copy plan
  plan.edit_at(1_375, TimingEdit { parent_delay: 9_000 })
  expect plan.rollover == withdrawn.rollover and plan.steps == withdrawn.steps
}
