// What each event may do to a plan. Like those of rules.stet, these rules read only a plan's data.
// None of this is built into the server.

import ./dns { Dnskey, Ttl }
import ./plan { Action, Event, LoweredTtl, Plan, Refusal, Timing }
import ./rules { completed_at, has_run, not_before, planned, ran_at, starts }

// A postponement lasts until another, a first abort or a new rollover.
pub spec fn keeps_postponement(before: Plan, after: Plan, event: Event, now: Moment) -> Bool {
  after.rollover?.postponed_until == match event {
    :postpone(until) => some(until)
    _ if starts(before, event, now) => none
    :abort if before.rollover?.aborted_at is none => none
    else => before.rollover?.postponed_until
  }
}

// The first steps' waits count from the request and the abort, so each is dated once, to the
// present.
pub spec fn keeps_dates(before: Plan, after: Plan, event: Event, now: Moment) -> Bool {
  requested_at = if starts(before, event, now) { some(now) } else { before.rollover?.requested_at }
  after.rollover?.requested_at == requested_at
    and after.rollover?.aborted_at == match event {
      _ if starts(before, event, now) => none
      :abort => some(before.rollover?.aborted_at else now)
      else => before.rollover?.aborted_at
    }
}

// The parent has settled `parent_delay` after the signer's first confirmation that it no longer
// asks for the new key, or after the edit that brings settling in once that's been given. A raised
// delay moves that moment by as much. Nothing else sets or moves it, and a new rollover has none.
pub spec fn keeps_parent_settled_at(before: Plan, after: Plan, event: Event, now: Moment) -> Bool {
  settled_at = before.rollover?.parent_settled_at
  delay = planned(after).parent_delay
  is_raised = rules.raises_parent_delay(before, event)
  has_signer_stopped =
    event is :signer_serves(_) or (is_raised and before.zone.signer_version == before.zone.version)

  after.rollover?.parent_settled_at == match settled_at {
    _ if starts(before, event, now) => none
    some(at) => some(at + (delay - planned(before).parent_delay) * 1s)
    none if has_signer_stopped and rules.needs_settling(after) =>
      some(max(now, ran_at(before, :delegate_to_old) else now) + delay * 1s)
    none => none
  }
}

// Only the signer says which version it serves, and nothing changes a zone's name.
pub spec fn keeps_zone(before: Plan, after: Plan, event: Event) -> Bool {
  after.zone.name == before.zone.name
    and after.zone.signer_version == match event {
      :signer_serves(_) => before.zone.version
      else => before.zone.signer_version
    }
}

// Only an edit changes a zone's timing, and it sets just the fields that it names.
pub spec fn keeps_timing(before: Plan, after: Plan, event: Event) -> Bool {
  (was, timing) = (before.zone.timing, after.zone.timing)
  :edit_timing(wanted) = event else return timing == was
  timing.key_ttl == (wanted.key_ttl else was.key_ttl)
    and timing.max_record_ttl == (wanted.max_record_ttl else was.max_record_ttl)
    and timing.delegation_ttl == (wanted.delegation_ttl else was.delegation_ttl)
    and timing.margin == (wanted.margin else was.margin)
    and timing.parent_delay == (wanted.parent_delay else was.parent_delay)
}

// A rollover keeps the timing that it began with, except that it follows a raised `parent_delay`.
pub spec fn keeps_planned_timing(before: Plan, after: Plan, event: Event) -> Bool {
  was = before.rollover?.timing else return after.rollover is none
  follows = rules.raises_parent_delay(before, event)
  parent_delay = if follows { after.zone.timing.parent_delay } else { was.parent_delay }
  after.rollover?.timing == Timing { ..was, parent_delay }
}

// Only the signer makes an offer, and only a rollover to that key uses it up.
pub spec fn keeps_offer(before: Plan, after: Plan, event: Event, now: Moment) -> Bool {
  after.offer?.next_key == match event {
    :offer(key, _) => some(key)
    _ if starts(before, event, now) and before.offer?.next_key == wanted_key(before, event) => none
    else => before.offer?.next_key
  }
}

// Only an operator sets, resumes or removes a schedule. A rollover's first abort pauses it, and its
// completion moves `next_at`, which nothing else does.
pub spec fn keeps_schedule(before: Plan, after: Plan, event: Event, now: Moment) -> Bool {
  if event is :remove_schedule { return after.schedule is none }
  if event is :set_schedule(period, given) {
    return after.schedule is some(set)
      and set.period == period
      and set.next_at == (given else before.schedule?.next_at else (now + period * 1s))
      and not set.is_paused
  }

  carries_schedule(before, after, pauses: event is :abort and before.rollover?.aborted_at is none)
}

pub spec fn carries_schedule(before: Plan, after: Plan, pauses: Bool) -> Bool {
  was = before.schedule else return after.schedule is none
  completed = if completed_at(before, :retire_old) is none {
    completed_at(after, :retire_old)
  } else {
    none
  }

  after.schedule is some(kept)
    and kept.period == was.period
    and kept.next_at == (if completed is some(at) { at + was.period * 1s } else { was.next_at })
    and kept.is_paused == (was.is_paused or pauses)
}

// A step that's waiting for a confirmation is completed by it, at that moment. If the clock has
// been set back to before the step ran, the later time counts.
pub spec fn completes(before: Plan, after: Plan, event: Event, now: Moment) -> Bool {
  every action: Action {
    if rules.is_unconfirmed(before, action) and rules.confirms(before, event, action) {
      completed_at(after, action) == max(now, ran_at(before, action) else now)
    } else {
      starts(before, event, now)
        or rules.reopens(before, after, event, action)
        or completed_at(after, action) == completed_at(before, action)
    }
  }
}

// A start is to the key that it names, and otherwise to the one on offer.
spec fn wanted_key(plan: Plan, event: Event) -> Dnskey? {
  if event is :start(some(key)) { key } else { plan.offer?.next_key }
}

// A new rollover is from the key that the last one ended on to the one that was asked for, and goes
// by the zone's timing.
pub spec fn begins(before: Plan, after: Plan, event: Event) -> Bool {
  after.rollover?.old_key == rules.final_key(before)
    and after.rollover?.new_key == wanted_key(before, event)
    and after.rollover?.timing == before.zone.timing
    and after.rollover?.is_scheduled == (event is :start_if_due)
    and after.zone.version == before.zone.version
}

// No value can be taken back, so one that's new is at most 30 days. `was` is none for a new zone.
pub spec fn is_within_limit(timing: Timing, was: Timing?) -> Bool {
  may_become(was?.key_ttl, timing.key_ttl)
    and may_become(was?.max_record_ttl, timing.max_record_ttl)
    and may_become(was?.delegation_ttl, timing.delegation_ttl)
    and may_become(was?.margin, timing.margin)
    and may_become(was?.parent_delay, timing.parent_delay)
}

spec fn may_become(was: Ttl?, value: Ttl) -> Bool { value == was or value <= 30 * 24 * 60 * 60 }

// ## Holds, which plan/holds.stet explains

// A TTL that's lowered is remembered with the margin that it had, and with every later one.
pub spec fn remembers_lowered_ttls(before: Plan, after: Plan, event: Event, now: Moment) -> Bool {
  keeps_lowered(before, after, event, now, :publish_new)
    and keeps_lowered(before, after, event, now, :sign_with_new)
    and keeps_lowered(before, after, event, now, :delegate_to_new)
}

spec fn keeps_lowered(before: Plan, after: Plan, event: Event, now: Moment, step: Action) -> Bool {
  (was, kept) = (lowered(before, step), lowered(after, step))
  (old_ttl, ttl) = (replaced_ttl(before, step), replaced_ttl(after, step))
  if event is not :edit_timing(_) { return kept == was and ttl == old_ttl }
  runs_out_at = if ttl < old_ttl { some(now + old_ttl * 1s) } else { none }
  with_old_margin = runs_out_at.map(at => at + before.zone.timing.margin * 1s)
  with_new_margin = kept.runs_out_at.map(at => at + after.zone.timing.margin * 1s)

  kept.runs_out_at == last_of(was.runs_out_at, runs_out_at)
    and kept.cached_until == last_of(was.cached_until, last_of(with_old_margin, with_new_margin))
}

// The zone's TTL for the kind of answer that a step replaces.
pub spec fn replaced_ttl(plan: Plan, step: Action) -> Ttl {
  match step {
    :publish_new => plan.zone.timing.key_ttl
    :sign_with_new | :sign_with_old => plan.zone.timing.max_record_ttl
    else => plan.zone.timing.delegation_ttl
  }
}

// What the zone remembers of the times that it lowered that TTL.
pub spec fn lowered(plan: Plan, step: Action) -> LoweredTtl {
  match step {
    :publish_new => plan.zone.lowered.keys
    :sign_with_new | :sign_with_old => plan.zone.lowered.records
    else => plan.zone.lowered.delegation
  }
}

pub spec fn last_of(one: Moment?, other: Moment?) -> Moment? {
  if one is some(a) and other is some(b) { max(a, b) } else { one else other }
}

// A new rollover's steps begin with no hold.
pub spec fn holds_for_caches(before: Plan, after: Plan, event: Event, now: Moment) -> Bool {
  every action: Action {
    if starts(before, event, now) {
      not_before(after, action) is none
    } else {
      updates_hold(before, after, action, is_edit: event is :edit_timing(_))
    }
  }
}

pub spec fn updates_hold(before: Plan, after: Plan, action: Action, is_edit: Bool) -> Bool {
  keeps_longest(before, after, action, is_edit) and keeps_not_before(before, after, action, is_edit)
}

pub spec fn ttl_ends_at(plan: Plan, step: Action) -> Moment? {
  plan.steps.get(step.name)?.ttl_ends_at
}

pub spec fn longest_margin(plan: Plan, step: Action) -> Int {
  plan.steps.get(step.name)?.longest_margin else 0
}

// Whether an event bears on the answers that a step replaces. It does if it completes the step,
// or is an edit at any time after.
spec fn bears_on(before: Plan, after: Plan, step: Action, is_edit: Bool) -> Bool {
  step is not :retire_old | :withdraw_new
    and completed_at(after, step) is not none
    and (completed_at(before, step) is none or is_edit)
}

// A step begins with the TTLs that were lowered before its completion, and from then on keeps the
// longest TTL and the longest margin.
pub spec fn keeps_longest(before: Plan, after: Plan, step: Action, is_edit: Bool) -> Bool {
  was = (ttl_ends_at(before, step), longest_margin(before, step))
  kept = (ttl_ends_at(after, step), longest_margin(after, step))
  if not bears_on(before, after, step, is_edit) { return kept == was }

  is_new = completed_at(before, step) is none
  (ends_at, margin) = if is_new { (lowered(after, step).runs_out_at, 0) } else { was }
  ttl = replaced_ttl(after, step)
  kept.0 == last_of(ends_at, completed_at(after, step).map(at => at + ttl * 1s))
    and kept.1 == max(margin, after.zone.timing.margin)
}

// A step that has yet to run is held for just the answers that it would break, and never let go
// sooner.
spec fn keeps_not_before(before: Plan, after: Plan, action: Action, is_edit: Bool) -> Bool {
  needed = match action {
    _ if has_run(before, action) => none
    :sign_with_new => new_expiry(before, after, :publish_new, is_edit)
    :delegate_to_new if has_run(before, :sign_with_new) =>
      new_expiry(before, after, :publish_new, is_edit)
    :retire_old => last_of(
      new_expiry(before, after, :sign_with_new, is_edit),
      new_expiry(before, after, :delegate_to_new, is_edit),
    )
    :withdraw_new => last_of(
      new_expiry(before, after, :sign_with_old, is_edit),
      new_expiry(before, after, :delegate_to_old, is_edit),
    )
    else => none
  }

  not_before(after, action) == last_of(not_before(before, action), needed)
}

// When the answers that a step replaces expire, if an event bears on that.
pub spec fn new_expiry(before: Plan, after: Plan, step: Action, is_edit: Bool) -> Moment? {
  if not bears_on(before, after, step, is_edit) { return none }
  expiry = ttl_ends_at(after, step).map(at => at + longest_margin(after, step) * 1s)
  if completed_at(before, step) is not none { return expiry }
  last_of(lowered(after, step).cached_until, expiry)
}

// ## Which events are accepted

// Returns why the plan has to refuse this event, or none if it has to accept it.
pub spec fn refusal(plan: Plan, event: Event, now: Moment) -> Refusal? {
  is_under_way = rules.has_unfinished_step(plan)
  match event {
    :start(_) if is_under_way => :rollover_under_way
    :start(none) if plan.offer is none => :no_key_offered
    :start(some(key)) if key == rules.final_key(plan) => :same_key
    :start(some(key)) if key.algorithm != rules.final_key(plan).algorithm => :other_algorithm
    :signer_serves(version) if version < plan.zone.version => :wrong_version
    :signer_serves(version) if version > plan.zone.version => :version_ahead
    :parent_names(key) if key != rules.latest_key(plan, :delegate_to_new, :delegate_to_old) =>
      :wrong_delegation
    :parent_names(_) if awaits_parent(plan) and plan.zone.signer_version != plan.zone.version =>
      :signer_behind
    :parent_names(_) if awaits_parent(plan) and not is_parent_settled(plan, now) =>
      :parent_may_still_act
    :postpone(_) if not is_under_way => :no_rollover
    :postpone(_) if has_run(plan, :retire_old) or has_run(plan, :withdraw_new) => :too_late
    :postpone(until) if until <= now => :time_has_passed
    :abort if plan.rollover is none => :no_rollover
    :abort if has_run(plan, :retire_old) => :too_late
    :offer(key, was_used) => offer_refusal(plan, key, was_used)
    else => none
  }
}

spec fn offer_refusal(plan: Plan, key: Dnskey, was_used: Bool) -> Refusal? {
  first = plan.zone.first_key
  (old_key, new_key) = (plan.rollover?.old_key else first, plan.rollover?.new_key else first)
  if plan.offer?.next_key == key { return none }
  if not (key.algorithm == first.algorithm == old_key.algorithm == new_key.algorithm) {
    return :other_algorithm
  }

  if was_used or key == first or key == old_key or key == new_key { return :key_used }
  if plan.offer is not none { :offer_held } else { none }
}

spec fn awaits_parent(plan: Plan) -> Bool {
  rules.is_unconfirmed(plan, :delegate_to_new) or rules.is_unconfirmed(plan, :delegate_to_old)
}

spec fn is_parent_settled(plan: Plan, now: Moment) -> Bool {
  not rules.needs_settling(plan)
    or (plan.rollover?.parent_settled_at is some(settled_at) and settled_at <= now)
}

// Once an offer has gone with the signer's key, only an operator who names a key can start a
// rollover, until there's another.
pub proof fn start_without_offer_names_key(plan: Plan, event: Event, now: Moment) {
  require plan.offer is none
  claim if starts(plan, event, now) and refusal(plan, event, now) is none {
    event is :start(some(_))
  }
}

// ## Calls of Plan.apply, for proofs

// A claim says nothing of a call that panics, so this rules out that way of refusing an event.
pub fn apply_never_panics(edit plan: Plan, event: Event, now: Moment) {
  require rules.is_valid(plan), plan.zone.version < Int.max_value()
  claim never panics

  plan.apply(event, now)
}

pub fn apply_keeps_limit(edit plan: Plan, event: Event, now: Moment) {
  claim is_within_limit(plan.zone.timing, old plan.zone.timing)

  plan.apply(event, now)
}

// `Plan.apply` in a form that a claim can call.
pub fn applied(plan: Plan, event: Event, now: Moment) -> Plan {
  var changed = copy plan
  changed.apply(event, now)
  changed
}
