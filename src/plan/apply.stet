// The one way to change a plan, and all that's claimed of it.

part of plan

pub type Event =
  | start(new_key: Dnskey?)  // With no key, it takes the offer.
  | start_if_due
  | run_if_due
  | signer_serves(version: Int)
  | parent_names(Dnskey)
  | postpone(until: Moment)
  | abort
  | offer(key: Dnskey, was_used: Bool)  // The store knows the keys that the plan no longer has.
  | set_schedule(period: Period, next_at: Moment?)
  | remove_schedule
  | edit_timing(TimingEdit)

pub type Refusal =
  | rollover_under_way
  | no_key_offered
  | same_key
  | other_algorithm
  | wrong_version
  | version_ahead
  | wrong_delegation
  | signer_behind
  | parent_may_still_act
  | no_rollover
  | time_has_passed
  | too_late
  | key_used
  | offer_held

// `now` is by the database's clock. This fails with a Refusal if the event doesn't suit the plan.
//
// Careful: this proof is near the prover's limit, and its claim of `holds_for_caches` needs
// `--thorough`. It only fits because each helper claims that the plan stays valid, and sums up what
// it does (summaries.stet). Small changes to those claims have lost it, so run
// `stet prove --thorough` after any, and commit proofs/. If a true claim is lost, give the helper
// that you changed a fuller summary.
pub fn Plan.apply(edit self, event: Event, now: Moment) {
  // Every fair event is accepted, and any other is refused for its own reason and changes nothing.
  claim if rules.is_valid(old self) {
    if changes.refusal(old self, event, now) is some(reason) { fails reason } else { succeeds }
  }

  claim if fails { identical(self, old self) }

  // A signer is only ever sent to fetch a later key set than its own, even if the plan has been
  // restored from a backup.
  claim if fails Refusal.wrong_version {
    event is :signer_serves(version) and version < @zone.version
  }

  // No step runs before the previous one's completion plus its wait.
  claim if succeeds and rules.is_valid(old self) { rules.is_valid(self) }

  // The times that the rules go by are true ones, and are never rewritten.
  claim if succeeds and rules.is_valid(old self) { rules.records_truly(old self, self, event, now) }

  // Each of the other facts that the rules go by is changed only by the event that it records.
  // Only a valid plan says whether its schedule may start a rollover.
  spec is_start_known = event is not :start_if_due or rules.is_valid(old self)
  claim if succeeds and is_start_known { changes.keeps_postponement(old self, self, event, now) }
  claim if succeeds and is_start_known { changes.keeps_dates(old self, self, event, now) }
  claim if succeeds { changes.keeps_zone(old self, self, event) }
  claim if succeeds { changes.keeps_timing(old self, self, event) }
  claim if succeeds and is_start_known and not rules.starts(old self, event, now) {
    changes.keeps_planned_timing(old self, self, event)
  }

  claim if succeeds and is_start_known { changes.keeps_offer(old self, self, event, now) }
  claim if succeeds and rules.is_valid(old self) {
    changes.keeps_schedule(old self, self, event, now)
  }

  claim if succeeds and rules.is_valid(old self) {
    changes.keeps_parent_settled_at(old self, self, event, now)
  }

  claim if succeeds { changes.remembers_lowered_ttls(old self, self, event, now) }
  claim if succeeds and rules.is_valid(old self) {
    changes.holds_for_caches(old self, self, event, now)
  }

  // However it's edited, no abort withdraws a key under a shorter delay than the zone then has.
  claim if succeeds and rules.is_valid(old self) and rules.covers_parent_delay(old self) {
    rules.covers_parent_delay(self)
  }

  // An edit leaves the keys that the signer is given, and their version.
  claim if succeeds and event is :edit_timing(_) {
    @zone.version == old @zone.version and @key_set() == (old self).key_set()
  }

  // An accepted confirmation or request takes effect.
  claim if succeeds and rules.is_valid(old self) { changes.completes(old self, self, event, now) }
  claim if succeeds and rules.is_valid(old self) and rules.starts(old self, event, now) {
    changes.begins(old self, self, event)
  }

  // Only a new rollover changes which keys the steps are about.
  claim if succeeds and is_start_known and not rules.starts(old self, event, now) {
    rules.has_same_keys(old self, self)
  }

  // A schedule never acts early, against an abort or without an offer, and leaves nothing to retry.
  claim if succeeds and event is :start_if_due and @rollover != old @rollover {
    old @schedule is some(schedule)
      and schedule.next_at <= now
      and not schedule.is_paused
      and old @offer is some(taken)
      and @rollover?.new_key == taken.next_key
      and @offer is none
      and @zone.start_at is none
  }

  // The job is woken at the first moment that the schedule may start a rollover.
  claim every later: Moment {
    if succeeds and rules.is_valid(old self) {
      (@zone.start_at is some(start_at) and start_at <= later) == rules.may_start(self, later)
    }
  }

  // A step runs just when it may, and the job is woken at the first such moment.
  claim if event is :run_if_due and rules.is_valid(old self) {
    succeeds and every action: Action {
      rules.has_run(self, action)
        == (rules.has_run(old self, action) or rules.may_run(old self, action, now))
    }
  }

  claim every later: Moment {
    if succeeds and rules.is_valid(old self) {
      (@zone.due_at is some(due_at) and due_at <= later) == rules.may_run_any(self, later)
    }
  }

  // A plan is never stuck. Until it has finished, it's waiting for a time or for a confirmation.
  claim if succeeds and rules.is_valid(old self) and rules.has_unfinished_step(self) {
    @zone.due_at is not none or rules.has_unconfirmed_step(self)
  }

  // Once a step has run, a retry finds nothing to do, however late it comes.
  claim if succeeds and rules.is_valid(old self) and @zone.version != old @zone.version {
    @zone.version == old @zone.version + 1 and @zone.due_at is none
  }

  claim if succeeds and rules.is_valid(old self) and not rules.starts(old self, event, now) {
    rules.run_count(self) - rules.run_count(old self) == @zone.version - old @zone.version
  }

  claim if succeeds and rules.is_valid(old self) and rules.starts(old self, event, now) {
    (old self).key_set().publish.size == 1 and not rules.has_unfinished_step(old self)
  }

  // A signer confirms by version, so the keys never change without it.
  claim if succeeds and rules.is_valid(old self) and @zone.version == old @zone.version {
    @key_set() == (old self).key_set()
  }

  match event {
    :start(new_key) => @start(new_key, now, is_scheduled: false)
    :start_if_due => @start_if_due(now)
    :run_if_due => @run_if_due(now)
    :signer_serves(version) => @confirm_signer(version, now)
    :parent_names(key) => @confirm_parent(key, now)
    :postpone(until) => @postpone(until, now)
    :abort => @abort(now)
    :offer(key, was_used) => @accept_offer(key, was_used)
    :set_schedule(period, next_at) => @set_schedule(period, next_at, now)
    :remove_schedule => @schedule = none
    :edit_timing(wanted) => @edit_timing(wanted, now)
  }

  @zone.due_at = @next_due()
  @zone.start_at = @next_start()
}
