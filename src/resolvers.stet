// The harm that a rollover mustn't do, from a resolver's side. Three files rule it out, and none of
// them is built into the server or uses another:
// - This one shows that one rollover's waits are enough, for the timing that it was planned with.
//   It asks only that the plan is valid, so it alone covers steps that were completed before there
//   were holds. It also has the only claim about what a slow parent leaves in caches.
// - resolvers_across_edits.stet shows that holds are enough through any number of rollovers and
//   edits, if the zone's timing is true whenever an answer is given.
// - late_values.stet shows that a value counts even if it's entered after the answer was given.
//
// A resolver caches a zone's keys, its signatures and its delegation apart, each for its own TTL. A
// step's change may be served from the moment that the step runs, and is sure to be served by every
// name server once it has been complete for the zone's margin.

import ./dns { Dnskey }
import ./plan { Action, Plan }
import ./rules { completed_at, planned, ran_at }

spec fn may_show(plan: Plan, action: Action, at: Moment) -> Bool {
  ran_at(plan, action) is some(ran) and ran <= at
}

pub spec fn surely_shows(plan: Plan, action: Action, at: Moment) -> Bool {
  completed_at(plan, action) is some(completed) and completed + planned(plan).margin * 1s <= at
}

// Whether an answer given at that time may depend on this key, where one step moves such answers to
// the new key and another moves them back.
pub spec fn may_use(plan: Plan, key: Dnskey, to_new: Action, to_old: Action, at: Moment) -> Bool {
  rollover = plan.rollover else return key == plan.zone.first_key
  may_use_old = not surely_shows(plan, to_new, at) or may_show(plan, to_old, at)
  may_use_new = may_show(plan, to_new, at) and not surely_shows(plan, to_old, at)
  (key == rollover.old_key and may_use_old) or (key == rollover.new_key and may_use_new)
}

pub spec fn is_surely_published(plan: Plan, key: Dnskey, at: Moment) -> Bool {
  rollover = plan.rollover else return key == plan.zone.first_key
  has_old = not may_show(plan, :retire_old, at)
  has_new = surely_shows(plan, :publish_new, at) and not may_show(plan, :withdraw_new, at)
  (key == rollover.old_key and has_old) or (key == rollover.new_key and has_new)
}

// With a TTL of 0, an answer is still used at the moment that it's fetched.
pub spec fn is_cached(fetched_at: Moment, ttl: Int, now: Moment) -> Bool {
  fetched_at == now or fetched_at < now < fetched_at + ttl * 1s
}

// If a resolver has a signature or a delegation that needs a key, its copy of the zone's keys has
// that key, whenever it fetched each of them.
pub proof fn waits_alone_protect_resolvers(
  plan: Plan,
  key: Dnskey,
  keys_fetched_at: Moment,
  fetched_at: Moment,
  now: Moment,
) {
  require rules.is_valid(plan)
  require is_cached(keys_fetched_at, planned(plan).key_ttl, now)

  claim if is_cached(fetched_at, planned(plan).max_record_ttl, now)
      and may_use(plan, key, :sign_with_new, :sign_with_old, fetched_at) {
    is_surely_published(plan, key, keys_fetched_at)
  }

  claim if is_cached(fetched_at, planned(plan).delegation_ttl, now)
      and may_use(plan, key, :delegate_to_new, :delegate_to_old, fetched_at) {
    is_surely_published(plan, key, keys_fetched_at)
  }
}

// The keys that a signer is given are those that the lemma above allows for.
pub proof fn key_set_is_allowed_for(plan: Plan, key: Dnskey, now: Moment) {
  require rules.is_valid(plan)
  require every action: Action { (ran_at(plan, action) else now) <= now }

  claim may_use(plan, plan.key_set().sign_with, :sign_with_new, :sign_with_old, now)
  claim may_use(plan, plan.key_set().delegate_to, :delegate_to_new, :delegate_to_old, now)
  claim if is_surely_published(plan, key, now) { plan.key_set().publish.has(key) }
}

// A slow parent may begin to name the new key at any time until it has settled, which never comes
// if the signer doesn't confirm. No abort withdraws that key before such a delegation has had time
// to reach every name server and expire.
pub proof fn new_key_outlasts_slow_parent(plan: Plan, acts_at: Moment, withdrawn_at: Moment) {
  require rules.is_valid(plan), planned(plan).parent_delay > 0
  require rules.has_run(plan, :delegate_to_new), completed_at(plan, :delegate_to_new) is none
  require acts_at <= (plan.rollover?.parent_settled_at else acts_at)

  claim if may_show(plan, :withdraw_new, withdrawn_at) {
    acts_at + (planned(plan).margin + planned(plan).delegation_ttl) * 1s <= withdrawn_at
  }
}
