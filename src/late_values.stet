// No step runs while an answer that it would break may be cached, by any TTL and margin that were
// entered before it runs, in any order. resolvers.stet says how this differs from the other proofs
// about resolvers.
//
// It takes any later value to have been true all along. It follows the answers that one step
// replaces, and each claim hands on to the next the longest values that the zone has had so far.

import ./changes { longest_margin, lowered, replaced_ttl, ttl_ends_at }
import ./dns { Ttl }
import ./plan { Action, Event, Plan }
import ./rules { completed_at, has_run, not_before }

// A signature or a DS record for the new key breaks a key set that lacks it, and removing a key
// breaks its signatures and its DS record.
spec fn breaks(later: Action, step: Action) -> Bool {
  match step {
    :publish_new => later is :sign_with_new | :delegate_to_new
    :sign_with_new | :delegate_to_new => later is :retire_old
    :sign_with_old | :delegate_to_old => later is :withdraw_new
    :retire_old | :withdraw_new => false
  }
}

spec fn reaches(known: Moment?, needed: Moment) -> Bool { known is some(at) and needed <= at }

// Whether the plan outwaits a TTL that ends at that time, and that margin, for a complete step.
spec fn outwaits(plan: Plan, step: Action, ends_at: Moment, margin: Int) -> Bool {
  until = ends_at + margin * 1s
  rules.is_valid(plan)
    and step is not :retire_old | :withdraw_new
    and completed_at(plan, step) is not none
    and plan.zone.timing.margin <= margin
    and reaches(ttl_ends_at(plan, step), ends_at)
    and every later: Action {
      not breaks(later, step)
        or has_run(plan, later)
        or reaches(not_before(plan, later), until)
        or (later is :delegate_to_new and reaches(not_before(plan, :sign_with_new), until))
    }
}

pub proof fn no_step_breaks_an_answer(
  plan: Plan,
  step: Action,
  ends_at: Moment,
  margin: Ttl,
  later: Action,
  now: Moment,
) {
  require outwaits(plan, step, ends_at, margin), breaks(later, step)
  claim if rules.may_run(plan, later, now) { ends_at + margin * 1s <= now }
}

spec fn is_completed_by(before: Plan, after: Plan, step: Action) -> Bool {
  rules.is_valid(before)
    and step is not :retire_old | :withdraw_new
    and completed_at(before, step) is none
    and completed_at(after, step) is not none
}

// ## Values from a step's completion on

spec fn counts(plan: Plan, step: Action, ttl: Int, margin: Int) -> Bool {
  completed_at(plan, step) is some(at)
    and outwaits(plan, step, at + ttl * 1s, margin)
    and replaced_ttl(plan, step) <= ttl
    and margin <= longest_margin(plan, step)
}

pub fn counts_longest_values(
  step: Action,
  ttl: Ttl,
  margin: Ttl,
  edit plan: Plan,
  event: Event,
  now: Moment,
) {
  claim if succeeds and is_completed_by(old plan, plan, step) {
    counts(plan, step, replaced_ttl(plan, step), plan.zone.timing.margin)
  }

  claim if succeeds
      and counts(old plan, step, ttl, margin)
      and completed_at(plan, step) is not none {
    counts(plan, step, max(ttl, replaced_ttl(plan, step)), max(margin, plan.zone.timing.margin))
  }

  plan.apply(event, now)
}

// ## A TTL that was lowered before it

spec fn remembers(plan: Plan, step: Action, ends_at: Moment, margin: Int) -> Bool {
  reaches(lowered(plan, step).runs_out_at, ends_at)
    and reaches(lowered(plan, step).cached_until, ends_at + margin * 1s)
    and plan.zone.timing.margin <= margin
}

pub fn counts_lowered_ttl(
  step: Action,
  ends_at: Moment,
  margin: Ttl,
  edit plan: Plan,
  event: Event,
  now: Moment,
) {
  spec old_ttl = replaced_ttl(old plan, step)
  claim if succeeds and replaced_ttl(plan, step) < old_ttl {
    remembers(
      plan,
      step,
      now + old_ttl * 1s,
      max(old plan.zone.timing.margin, plan.zone.timing.margin),
    )
  }

  claim if succeeds and remembers(old plan, step, ends_at, margin) {
    remembers(plan, step, ends_at, max(margin, plan.zone.timing.margin))
      and if is_completed_by(old plan, plan, step) { outwaits(plan, step, ends_at, margin) }
  }

  claim if succeeds
      and outwaits(old plan, step, ends_at, margin)
      and completed_at(plan, step) is not none {
    outwaits(plan, step, ends_at, max(margin, plan.zone.timing.margin))
  }

  plan.apply(event, now)
}
