// Carries what resolvers.stet proves of one rollover through all of a zone's rollovers. None of
// this is built into the server, which keeps only the latest.
//
// A history is the plan that a zone was registered with, and then its plan for each rollover. Each
// is as it was when the next began, and the last is as it is now.

import ./changes
import ./dns { Dnskey }
import ./plan { Action, Event, Plan }
import ./resolvers { is_cached, is_surely_published, may_use, surely_shows }
import ./rules { final_key, has_unfinished_step, ran_at }

pub spec fn is_history(earlier: [Plan], latest: Plan, now: Moment) -> Bool {
  previous = earlier.last() else return latest.rollover is none and is_possible(latest, now)
  is_possible(latest, now)
    and latest.zone.timing == previous.zone.timing
    and latest.rollover?.old_key == final_key(previous)
    and not has_unfinished_step(previous)
    and is_history(earlier[..earlier.size - 1], previous, now)
}

// This rules out a clock that has been set back to before a step ran.
spec fn is_possible(plan: Plan, now: Moment) -> Bool {
  rules.is_valid(plan) and every action: Action { (ran_at(plan, action) else now) <= now }
}

// An earlier rollover's answers may still be given until the step that replaces them surely shows.
spec fn may_ever_use(
  earlier: [Plan],
  latest: Plan,
  key: Dnskey,
  to_new: Action,
  to_old: Action,
  at: Moment,
) -> Bool {
  may_use(latest, key, to_new, to_old, at)
    or (earlier.last() is some(previous)
      and not surely_shows(latest, to_new, at)
      and may_ever_use(earlier[..earlier.size - 1], previous, key, to_new, to_old, at))
}

// Whether a resolver may now hold a signature or a delegation that it fetched then, and that needs
// this key.
spec fn may_need(
  earlier: [Plan],
  latest: Plan,
  key: Dnskey,
  fetched_at: Moment,
  now: Moment,
) -> Bool {
  timing = latest.zone.timing
  (is_cached(fetched_at, timing.max_record_ttl, now)
      and may_ever_use(earlier, latest, key, :sign_with_new, :sign_with_old, fetched_at))
    or (is_cached(fetched_at, timing.delegation_ttl, now)
      and may_ever_use(earlier, latest, key, :delegate_to_new, :delegate_to_old, fetched_at))
}

// Whether every list of keys that may be served at that time has this one, whichever rollover it's
// from.
spec fn surely_has(earlier: [Plan], latest: Plan, key: Dnskey, at: Moment) -> Bool {
  previous = earlier.last() else return is_surely_published(latest, key, at)
  is_surely_published(latest, key, at)
    and (surely_shows(latest, :publish_new, at)
      or surely_has(earlier[..earlier.size - 1], previous, key, at))
}

// If a resolver holds a signature or a delegation that needs a key, its copy of the zone's keys has
// that key, whichever rollover each of them is from.
pub proof fn every_resolver_always_validates(
  earlier: [Plan],
  latest: Plan,
  key: Dnskey,
  keys_fetched_at: Moment,
  fetched_at: Moment,
  now: Moment,
) {
  require is_history(earlier, latest, now)
  require is_cached(keys_fetched_at, latest.zone.timing.key_ttl, now)
  require may_need(earlier, latest, key, fetched_at, now)
  claim surely_has(earlier, latest, key, keys_fetched_at)
  decreases earlier.size

  resolvers.every_resolver_validates(latest, key, keys_fetched_at, fetched_at, now)
  if earlier.last() is some(previous) {
    rest = earlier[..earlier.size - 1]
    needs_only_final_key(rest, previous, key, fetched_at, now)
    final_key_is_in_use(previous, now)
    every_resolver_always_validates(rest, previous, final_key(previous), keys_fetched_at, now, now)
  }
}

// A finished rollover or abort leaves nothing cached that needs any key but the one it ended on.
pub proof fn needs_only_final_key(
  earlier: [Plan],
  latest: Plan,
  key: Dnskey,
  fetched_at: Moment,
  now: Moment,
) {
  require is_history(earlier, latest, now), not has_unfinished_step(latest)
  claim if may_need(earlier, latest, key, fetched_at, now) { key == final_key(latest) }
  decreases earlier.size

  // Any key that's needed is published now, and a finished plan publishes only one.
  resolvers.every_resolver_validates(latest, key, now, fetched_at, now)
  if earlier.last() is some(previous) {
    needs_only_final_key(earlier[..earlier.size - 1], previous, key, fetched_at, now)
  }
}

proof fn final_key_is_in_use(plan: Plan, now: Moment) {
  require is_possible(plan, now), not has_unfinished_step(plan)
  claim may_use(plan, final_key(plan), :sign_with_new, :sign_with_old, now)
}

// A history is still one as time passes.
pub proof fn stays_history(earlier: [Plan], latest: Plan, now: Moment, later: Moment) {
  require is_history(earlier, latest, now), now <= later
  claim is_history(earlier, latest, later)
}

// And it's still one after any event, so the lemmas above cover all that can happen to a zone.
pub fn apply_extends_history(earlier: [Plan], edit plan: Plan, event: Event, now: Moment) {
  claim if succeeds and is_history(earlier, old plan, now) {
    is_new = rules.starts(old plan, event, now)
    is_history(if is_new { earlier + [old plan] } else { earlier }, plan, now)
  }

  plan.apply(event, now)
}

// It's also still one when the database deletes the offer, as the signer's key ends. Until there's
// another, only an operator who names a key can start a rollover.
pub fn dropping_offer_keeps_history(earlier: [Plan], edit plan: Plan, event: Event, now: Moment) {
  claim if is_history(earlier, old plan, now) { is_history(earlier, plan, now) }
  claim if rules.starts(plan, event, now) and changes.refusal(plan, event, now) is none {
    event is :start(some(_))
  }

  plan.offer = none
}
