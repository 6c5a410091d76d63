// What each event does. Only `Plan.apply` calls these.

part of plan

import ../summaries

fn Plan.start(edit self, named: Dnskey?, now: Moment, is_scheduled: Bool) {
  claim if succeeds and rules.is_valid(old self) { rules.is_valid(self) }
  claim if succeeds and rules.is_valid(old self) {
    summaries.obeys_rules_on_times(old self, self, :start(named), now)
  }

  // A rollover begins just where the last one ended.
  claim if succeeds and rules.is_valid(old self) {
    not rules.has_unfinished_step(old self) and @key_set() == (old self).key_set()
  }

  if @current() is not none { fail Refusal.rollover_under_way }
  new_key = named else @offer?.next_key else fail Refusal.no_key_offered
  old_key = @key_set().sign_with
  if new_key == old_key { fail Refusal.same_key }

  // A change of algorithm needs another order of steps (RFC 6781, section 4.1.4).
  if new_key.algorithm != old_key.algorithm { fail Refusal.other_algorithm }

  if @offer?.next_key == new_key { @offer = none }
  timing = @zone.timing
  @rollover = Rollover { old_key, new_key, timing, requested_at: now, is_scheduled }
  @steps = Map()
  @add_step(:publish_new, 0)
  @add_step(:sign_with_new, timing.key_ttl + timing.margin)
  @add_step(:delegate_to_new, 0)
  @add_step(:retire_old, timing.wait_before_removal())
}

fn Plan.start_if_due(edit self, now: Moment) {
  claim if succeeds and rules.is_valid(old self) { rules.is_valid(self) }
  claim if succeeds and rules.is_valid(old self) {
    summaries.obeys_rules_on_times(old self, self, :start_if_due, now)
  }

  start_at = @next_start() else return
  if start_at <= now { @start(none, now, is_scheduled: true) }
}

// A key has to stay while a resolver may have its signatures, or a delegation that names it.
fn Timing.wait_before_removal(self) -> Wait { max(@max_record_ttl, @delegation_ttl) + @margin }

fn Plan.add_step(edit self, action: Action, wait: Wait) { @steps[action.name] = Step { wait } }

fn Plan.run_if_due(edit self, now: Moment) {
  claim if rules.is_valid(old self) { rules.is_valid(self) }
  claim if rules.is_valid(old self) {
    summaries.obeys_rules_on_times(old self, self, :run_if_due, now)
  }

  due_at = @next_due() else return
  if now < due_at { return }
  action = @current() else panic("a step is due")
  @steps[action.name].ran_at = now
  @zone.version += 1
}

// A version names the one step that made it, so a repeat can't confirm a later step.
fn Plan.confirm_signer(edit self, version: Int, now: Moment) {
  claim if succeeds and rules.is_valid(old self) { rules.is_valid(self) }
  claim if succeeds {
    summaries.starts_and_runs_nothing(old self, self, :signer_serves(version), now)
  }

  claim if succeeds and rules.is_valid(old self) {
    summaries.obeys_rules_on_times(old self, self, :signer_serves(version), now)
  }

  if version < @zone.version { fail Refusal.wrong_version }
  if version > @zone.version { fail Refusal.version_ahead }
  @zone.signer_version = version
  if @current() is some(action) and not action.needs_parent { @complete_if_run(action, now) }
  if @parent_must_settle() { @date_settling(now) }
}

fn Plan.confirm_parent(edit self, key: Dnskey, now: Moment) {
  claim if succeeds and rules.is_valid(old self) { rules.is_valid(self) }
  claim if succeeds {
    summaries.starts_and_runs_nothing(old self, self, :parent_names(key), now)
  }

  claim if succeeds and rules.is_valid(old self) {
    summaries.obeys_rules_on_times(old self, self, :parent_names(key), now)
  }

  if key != @key_set().delegate_to { fail Refusal.wrong_delegation }
  if @current() is some(action) and action.needs_parent {
    if @awaited() is some(:signer) { fail Refusal.signer_behind }
    if @parent_may_still_act(now) { fail Refusal.parent_may_still_act }
    @complete_if_run(action, now)
  }
}

fn Plan.complete_if_run(edit self, action: Action, now: Moment) {
  proved require @current() == action
  claim summaries.of_complete_if_run(old self, self, action, now)

  ran_at = @steps[action.name].ran_at else return

  // The database's clock may have been set back, which mustn't shorten the next wait.
  completed_at = max(now, ran_at)
  @complete_step(action, completed_at)
  @begin_hold(action)

  if action is :retire_old and edit @schedule is some(schedule) {
    schedule.next_at = completed_at + schedule.period * 1s
  }
}

fn Plan.complete_step(edit self, action: Action, completed_at: Moment) {
  claim summaries.of_complete_step(old self, self, action, completed_at)

  @steps[action.name].completed_at = completed_at
}

// This replaces an earlier postponement, so one that was too long can be shortened.
fn Plan.postpone(edit self, until: Moment, now: Moment) {
  claim if succeeds and rules.is_valid(old self) { rules.is_valid(self) }
  claim if succeeds and rules.is_valid(old self) {
    summaries.obeys_rules_on_times(old self, self, :postpone(until), now)
  }

  if @current() is none { fail Refusal.no_rollover }
  if @has_run(:retire_old) or @has_run(:withdraw_new) { fail Refusal.too_late }
  if until <= now { fail Refusal.time_has_passed }
  edit rollover = @rollover else panic("a rollover is under way")
  rollover.postponed_until = until
}

// Going back is a rollover too, since resolvers may have cached whatever a step made public. A step
// that has run is undone even if it wasn't confirmed, since it may have taken effect all the same.
fn Plan.abort(edit self, now: Moment) {
  claim if succeeds and rules.is_valid(old self) { rules.is_valid(self) }
  claim if succeeds and rules.is_valid(old self) {
    summaries.obeys_rules_on_times(old self, self, :abort, now)
  }

  if @is_aborted() { return }
  if @has_run(:retire_old) { fail Refusal.too_late }
  edit rollover = @rollover else fail Refusal.no_rollover
  rollover.aborted_at = now
  rollover.postponed_until = none
  timing = rollover.timing
  if edit @schedule is some(schedule) { schedule.is_paused = true }

  if @has_run(:delegate_to_new) {
    @add_step(:sign_with_old, 0)
    @add_step(:delegate_to_old, 0)
    @add_step(:withdraw_new, timing.wait_before_removal())
  } else if @has_run(:sign_with_new) {
    @add_step(:sign_with_old, 0)
    @add_step(:withdraw_new, timing.max_record_ttl + timing.margin)
  } else if @has_run(:publish_new) {
    @add_step(:withdraw_new, 0)
  }
}

// An offer has to suit the zone whichever way a rollover that's under way ends.
fn Plan.accept_offer(edit self, key: Dnskey, was_used: Bool) {
  claim if succeeds and rules.is_valid(old self) { rules.is_valid(self) }

  if @offer?.next_key == key { return }
  if @has_key_where(own => own.algorithm != key.algorithm) { fail Refusal.other_algorithm }
  if was_used or @has_key_where(own => own == key) { fail Refusal.key_used }
  if @offer is not none { fail Refusal.offer_held }
  @offer = Offer { next_key: key }
}

fn Plan.has_key_where(self, test: fn(Dnskey) -> Bool) -> Bool {
  test(@zone.first_key)
    or (@rollover is some(latest) and (test(latest.old_key) or test(latest.new_key)))
}

// This also resumes a schedule that an abort has paused.
fn Plan.set_schedule(edit self, period: Period, next_at: Moment?, now: Moment) {
  @schedule = Schedule { period, next_at: next_at else @schedule?.next_at else (now + period * 1s) }
}

fn Plan.edit_timing(edit self, wanted: TimingEdit, now: Moment) {
  claim if rules.is_valid(old self) { rules.is_valid(self) }
  claim summaries.starts_and_runs_nothing(old self, self, :edit_timing(wanted), now)
  claim if rules.is_valid(old self) {
    summaries.obeys_rules_on_times(old self, self, :edit_timing(wanted), now)
  }

  @set_timing(wanted, now)
  @follow_raised_parent_delay(now)
  @extend_holds()
}

fn Plan.set_timing(edit self, wanted: TimingEdit, now: Moment) {
  claim summaries.of_set_timing(old self, self, :edit_timing(wanted), now)

  was = @zone.timing
  @zone.timing = Timing {
    key_ttl: wanted.key_ttl else was.key_ttl,
    max_record_ttl: wanted.max_record_ttl else was.max_record_ttl,
    delegation_ttl: wanted.delegation_ttl else was.delegation_ttl,
    margin: wanted.margin else was.margin,
    parent_delay: wanted.parent_delay else was.parent_delay,
  }

  @zone.note_lowered_ttls(was, now)
}
