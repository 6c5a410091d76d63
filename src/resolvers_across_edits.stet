// Holds keep every resolver validating through all of a zone's rollovers, and through any edits of
// its timing. resolvers.stet says how this differs from the other proofs about resolvers.
//
// It follows one answer from the moment that it's given. The plan then allows for that answer, and
// no event or passing of time ends that. And of the answers that a plan allows for, none that's
// still in use needs a key that another lacks.

import ./dns { Dnskey, Ttl }
import ./plan { Action, Event, Plan, Timing }
import ./rules { completed_at, has_run, not_before, ran_at }

pub type Kind = keys_without | signature_by | delegation_to

// Slow name servers may go on giving an answer until `given_until`.
pub data Answer { kind: Kind, key: Dnskey, ttl: Ttl, given_until: Moment }

spec fn expires_at(answer: Answer) -> Moment { answer.given_until + answer.ttl * 1s }

spec fn ttl_of(timing: Timing, kind: Kind) -> Int {
  match kind {
    :keys_without => timing.key_ttl
    :signature_by => timing.max_record_ttl
    :delegation_to => timing.delegation_ttl
  }
}

// Whether the signer or the parent may be giving this answer, with whatever TTL. A step's change
// may be served once it has run, and is sure to be once it's complete.
pub spec fn may_be_given(plan: Plan, answer: Answer) -> Bool { is_unbroken(plan, answer, none) }

// The same, but given its expiry this also accepts an answer that has been replaced, if the step
// that would break it is held until then.
spec fn is_unbroken(plan: Plan, answer: Answer, expiry: Moment?) -> Bool {
  key = answer.key
  rollover =
    plan.rollover else return (key == plan.zone.first_key) == (answer.kind is not :keys_without)
  (to_new, to_old) = match answer.kind {
    :keys_without => return if key == rollover.old_key {
      has_run(plan, :retire_old)
    } else {
      key != rollover.new_key
        or lasts(plan, :publish_new, :sign_with_new, expiry)
        or has_run(plan, :withdraw_new)
    }
    :signature_by => (Action.sign_with_new, Action.sign_with_old)
    :delegation_to => (Action.delegate_to_new, Action.delegate_to_old)
  }

  uses_old = lasts(plan, to_new, :retire_old, expiry) or has_run(plan, to_old)
  uses_new = has_run(plan, to_new) and lasts(plan, to_old, :withdraw_new, expiry)
  (key == rollover.old_key and uses_old) or (key == rollover.new_key and uses_new)
}

spec fn lasts(plan: Plan, replacing: Action, breaking: Action, expiry: Moment?) -> Bool {
  completed_at(plan, replacing) is none
    or (expiry is some(at) and not_before(plan, breaking) is some(held) and at <= held)
}

// This rules out a clock that has been set back to before a step ran.
spec fn is_possible(plan: Plan, now: Moment) -> Bool {
  rules.is_valid(plan) and every action: Action { (ran_at(plan, action) else now) <= now }
}

// Whether no name server is further behind than the zone's margin says.
spec fn is_within_margin(plan: Plan, answer: Answer, now: Moment) -> Bool {
  answer.given_until <= now + plan.zone.timing.margin * 1s
}

pub spec fn allows_for(plan: Plan, answer: Answer, now: Moment) -> Bool {
  cached_until = match answer.kind {
    :keys_without => plan.zone.lowered.keys.cached_until
    :signature_by => plan.zone.lowered.records.cached_until
    :delegation_to => plan.zone.lowered.delegation.cached_until
  }

  is_ttl_known = answer.ttl <= ttl_of(plan.zone.timing, answer.kind)
    or (cached_until is some(until) and expires_at(answer) <= until)

  is_possible(plan, now)
    and is_within_margin(plan, answer, now)
    and is_ttl_known
    and (expires_at(answer) <= now or is_unbroken(plan, answer, expires_at(answer)))
}

// A plan allows for any answer that's given now, within the zone's TTLs and margin.
pub proof fn allows_for_new_answer(plan: Plan, answer: Answer, now: Moment) {
  require is_possible(plan, now), may_be_given(plan, answer)
  require answer.ttl <= ttl_of(plan.zone.timing, answer.kind), is_within_margin(plan, answer, now)
  claim allows_for(plan, answer, now)
}

// It still does as time passes.
pub proof fn still_allows_for(plan: Plan, answer: Answer, now: Moment, later: Moment) {
  require allows_for(plan, answer, now), now <= later
  claim allows_for(plan, answer, later)
}

// And after any event, so long as a margin that's lowered is true.
pub fn apply_keeps_allowing(answer: Answer, edit plan: Plan, event: Event, now: Moment) {
  claim if succeeds and allows_for(old plan, answer, now) {
    allows_for(plan, answer, now)
      or (event is :edit_timing(_) and not is_within_margin(plan, answer, now))
  }

  plan.apply(event, now)
}

// It also still does when the database deletes the offer, as the signer's key ends.
pub fn dropping_offer_keeps_allowing(answer: Answer, edit plan: Plan, now: Moment) {
  claim if allows_for(old plan, answer, now) { allows_for(plan, answer, now) }

  plan.offer = none
}

// With a TTL of 0, an answer is still used at the moment that it's given.
spec fn may_be_cached(plan: Plan, answer: Answer, now: Moment) -> Bool {
  may_be_given(plan, answer) or (allows_for(plan, answer, now) and now < expires_at(answer))
}

// If a resolver has a signature or a delegation that needs a key, its copy of the zone's keys has
// that key, whichever rollover and timing each of them is from.
pub proof fn every_resolver_always_validates(plan: Plan, keys: Answer, use: Answer, now: Moment) {
  require is_possible(plan, now), keys.kind is :keys_without, use.kind is not :keys_without
  require may_be_cached(plan, keys, now), may_be_cached(plan, use, now)
  claim keys.key != use.key
}

// A finished rollover or abort leaves nothing cached that needs any key but the one it ended on.
pub proof fn needs_only_final_key(plan: Plan, use: Answer, now: Moment) {
  require is_possible(plan, now), not rules.has_unfinished_step(plan)
  require use.kind is not :keys_without, may_be_cached(plan, use, now)
  claim use.key == rules.final_key(plan)
}

// The answers that come of a signer's key set, or of a parent that it has asked, are among those.
pub proof fn key_set_may_be_given(plan: Plan, answer: Answer) {
  require rules.is_valid(plan)
  require match answer.kind {
    :keys_without => not plan.key_set().publish.has(answer.key)
    :signature_by => answer.key == plan.key_set().sign_with
    :delegation_to =>
      answer.key == plan.key_set().delegate_to or rules.parent_may_name(plan, answer.key)
  }

  claim may_be_given(plan, answer)
}
