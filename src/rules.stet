// What's true of every plan. This reads only a plan's data and calls none of plan.stet's functions,
// so that one slip can't change both the code and its rule.

import ./dns { Dnskey }
import ./plan { Action, Event, Plan, Rollover, Timing }

pub fn ran_at(plan: Plan, action: Action) -> Moment? { plan.steps.get(action.name)?.ran_at }

pub fn completed_at(plan: Plan, action: Action) -> Moment? {
  plan.steps.get(action.name)?.completed_at
}

pub fn not_before(plan: Plan, action: Action) -> Moment? { plan.steps.get(action.name)?.not_before }

pub fn has_run(plan: Plan, action: Action) -> Bool { ran_at(plan, action) is not none }

// Returns the timing that the latest rollover goes by.
pub fn planned(plan: Plan) -> Timing { plan.rollover?.timing else plan.zone.timing }

// Returns whether the plan has just the steps that it should, with the right waits, and none of
// them has run early, and it could roll to any key on offer. The store also checks this before each
// commit.
pub fn is_valid(plan: Plan) -> Bool { has_right_steps(plan) and could_take_offer(plan) }

fn could_take_offer(plan: Plan) -> Bool {
  offered = plan.offer?.next_key else return true
  rollover = plan.rollover else return could_follow(offered, plan.zone.first_key)
  could_follow(offered, rollover.old_key) and could_follow(offered, rollover.new_key)
}

fn could_follow(next: Dnskey, key: Dnskey) -> Bool {
  next != key and next.algorithm == key.algorithm
}

fn has_right_steps(plan: Plan) -> Bool {
  rollover = plan.rollover else return plan.steps.is_empty()
  rollover.old_key != rollover.new_key
    and has_steps_forward(plan, rollover)
    and has_steps_back(plan, rollover)
    and outwaits_parent(plan, rollover)
}

fn has_steps_forward(plan: Plan, rollover: Rollover) -> Bool {
  Timing { key_ttl, max_record_ttl, delegation_ttl, margin, .. } = rollover.timing
  longer_ttl = max(max_record_ttl, delegation_ttl)

  follows(plan, :publish_new, rollover.requested_at, 0)
    and follows(plan, :sign_with_new, completed_at(plan, :publish_new), key_ttl + margin)
    and follows(plan, :delegate_to_new, completed_at(plan, :sign_with_new), 0)
    and follows(plan, :retire_old, completed_at(plan, :delegate_to_new), longer_ttl + margin)
}

fn has_steps_back(plan: Plan, rollover: Rollover) -> Bool {
  Timing { max_record_ttl, delegation_ttl, margin, .. } = rollover.timing
  longer_ttl = max(max_record_ttl, delegation_ttl)
  aborted_at = rollover.aborted_at

  if aborted_at is none or not has_run(plan, :publish_new) {
    lacks(plan, :sign_with_old) and lacks(plan, :delegate_to_old) and lacks(plan, :withdraw_new)
  } else if not has_run(plan, :sign_with_new) {
    lacks(plan, :sign_with_old)
      and lacks(plan, :delegate_to_old)
      and follows(plan, :withdraw_new, aborted_at, 0)
  } else if not has_run(plan, :delegate_to_new) {
    follows(plan, :sign_with_old, aborted_at, 0)
      and lacks(plan, :delegate_to_old)
      and follows(plan, :withdraw_new, completed_at(plan, :sign_with_old), max_record_ttl + margin)
  } else {
    not has_run(plan, :retire_old)
      and follows(plan, :sign_with_old, aborted_at, 0)
      and follows(plan, :delegate_to_old, completed_at(plan, :sign_with_old), 0)
      and follows(plan, :withdraw_new, completed_at(plan, :delegate_to_old), longer_ttl + margin)
  }
}

// Returns whether the parent was asked to go back while it may have had a request for the new key
// in its queue.
pub fn needs_settling(plan: Plan) -> Bool {
  has_run(plan, :delegate_to_new)
    and completed_at(plan, :delegate_to_new) is none
    and has_run(plan, :delegate_to_old)
    and planned(plan).parent_delay != 0
}

// Returns whether the parent is given long enough to settle, and wasn't confirmed before then.
fn outwaits_parent(plan: Plan, rollover: Rollover) -> Bool {
  confirmed = completed_at(plan, :delegate_to_old)
  settled = rollover.parent_settled_at else return confirmed is none or not needs_settling(plan)
  needs_settling(plan)
    and ran_at(plan, :delegate_to_old) is some(ran)
    and ran + rollover.timing.parent_delay * 1s <= settled
    and settled <= (confirmed else settled)
}

fn lacks(plan: Plan, action: Action) -> Bool { not plan.steps.has(action.name) }

// Returns whether the plan has this step with this wait, and it didn't run until that long after
// `previous`, or before its `not_before`.
fn follows(plan: Plan, action: Action, previous: Moment?, wait: Int) -> Bool {
  step = plan.steps.get(action.name) else return false
  if step.wait != wait { return false }
  ran = step.ran_at else return step.completed_at is none
  previous is some(since)
    and since + step.wait * 1s <= ran
    and (step.not_before else ran) <= ran <= (step.completed_at else ran)
}

// ## Terms for claims

// Whether the parent may be serving a delegation to this key. It may act on a request at any time
// until its answer has been confirmed.
pub spec fn parent_may_name(plan: Plan, key: Dnskey) -> Bool {
  rollover = plan.rollover else return key == plan.zone.first_key
  may_name_old = completed_at(plan, :delegate_to_new) is none or has_run(plan, :delegate_to_old)
  may_name_new = has_run(plan, :delegate_to_new) and completed_at(plan, :delegate_to_old) is none
  (key == rollover.old_key and may_name_old) or (key == rollover.new_key and may_name_new)
}

// Whether it's this step's turn, and its wait, its hold and any postponement are over.
pub spec fn may_run(plan: Plan, action: Action, now: Moment) -> Bool {
  rollover = plan.rollover else return false
  step = plan.steps.get(action.name) else return false
  previous = match action {
    :publish_new => some(rollover.requested_at)
    :sign_with_new => completed_at(plan, :publish_new)
    :delegate_to_new => completed_at(plan, :sign_with_new)
    :retire_old => completed_at(plan, :delegate_to_new)
    :delegate_to_old => completed_at(plan, :sign_with_old)
    :withdraw_new if not lacks(plan, :delegate_to_old) => completed_at(plan, :delegate_to_old)
    :withdraw_new if not lacks(plan, :sign_with_old) => completed_at(plan, :sign_with_old)
    :sign_with_old | :withdraw_new => rollover.aborted_at
  }

  step.ran_at is none
    and (action.is_undo or rollover.aborted_at is none)
    and (rollover.postponed_until else now) <= now
    and (step.not_before else now) <= now
    and previous is some(since)
    and since + step.wait * 1s <= now
}

pub spec fn may_run_any(plan: Plan, now: Moment) -> Bool {
  Action.all.any(action => may_run(plan, action, now))
}

// Whether the schedule is due and not paused, a key is on offer, and no rollover is under way.
pub spec fn may_start(plan: Plan, now: Moment) -> Bool {
  plan.schedule is some(schedule)
    and schedule.next_at <= now
    and not schedule.is_paused
    and plan.offer is not none
    and not has_unfinished_step(plan)
}

// Whether this event begins a new rollover, if it's accepted. The claims about a start all go by
// this, so they hold for a scheduled one as they do for one by hand.
pub spec fn starts(plan: Plan, event: Event, now: Moment) -> Bool {
  event is :start(_) or (event is :start_if_due and may_start(plan, now))
}

// An abort cancels the steps that lead to the new key, so those then don't count.
pub spec fn has_unfinished_step(plan: Plan) -> Bool {
  is_aborted = plan.rollover?.aborted_at is not none
  Action.all.any(action => {
    not lacks(plan, action)
      and completed_at(plan, action) is none
      and (action.is_undo or not is_aborted)
  })
}

// Whether this step has run and is waiting to be confirmed, which one that's canceled isn't.
pub spec fn is_unconfirmed(plan: Plan, action: Action) -> Bool {
  has_run(plan, action)
    and completed_at(plan, action) is none
    and (action.is_undo or plan.rollover?.aborted_at is none)
}

pub spec fn has_unconfirmed_step(plan: Plan) -> Bool {
  Action.all.any(action => is_unconfirmed(plan, action))
}

// The key that the zone has once its rollover, or the abort of that, has finished.
pub spec fn final_key(plan: Plan) -> Dnskey {
  rollover = plan.rollover else return plan.zone.first_key
  if rollover.aborted_at is none { rollover.new_key } else { rollover.old_key }
}

// The key that was last chosen for a job, where one step gives it to the new key and another gives
// it back.
pub spec fn latest_key(plan: Plan, to_new: Action, to_old: Action) -> Dnskey {
  rollover = plan.rollover else return plan.zone.first_key
  if has_run(plan, to_new) and not has_run(plan, to_old) {
    rollover.new_key
  } else {
    rollover.old_key
  }
}

pub spec fn run_count(plan: Plan) -> Int { Action.all.count(action => has_run(plan, action)) }

// Whether a step's times are only ever set once, to the present, and by the event that they record.
// A new rollover begins with none, and only `reopens` takes one back.
pub spec fn records_truly(before: Plan, after: Plan, event: Event, now: Moment) -> Bool {
  every action: Action {
    if starts(before, event, now) {
      not has_run(after, action)
    } else {
      (ran_at(after, action) == ran_at(before, action)
          or (not has_run(before, action)
            and event is :run_if_due
            and ran_at(after, action) == now))
        and (completed_at(after, action) == completed_at(before, action)
          or reopens(before, after, event, action)
          or (completed_at(before, action) is none
            and confirms(before, event, action)
            and completed_at(after, action) is some(completed)
            and completed >= now))
    }
  }
}

// Whether this event raises the delay that the rollover goes by.
pub spec fn raises_parent_delay(plan: Plan, event: Event) -> Bool {
  event is :edit_timing(wanted)
    and plan.rollover is some(rollover)
    and (wanted.parent_delay else plan.zone.timing.parent_delay) > rollover.timing.parent_delay
    and not has_run(plan, :withdraw_new)
}

// Whether an abort would outwait the zone's own delay, or it's too late for that.
pub spec fn covers_parent_delay(plan: Plan) -> Bool {
  planned(plan).parent_delay >= plan.zone.timing.parent_delay or has_run(plan, :withdraw_new)
}

// Whether a raised delay has taken back a confirmation from before the parent has settled.
pub spec fn reopens(before: Plan, after: Plan, event: Event, action: Action) -> Bool {
  action is :delegate_to_old
    and raises_parent_delay(before, event)
    and needs_settling(after)
    and completed_at(before, action) is some(seen_at)
    and (if after.rollover?.parent_settled_at is some(settled_at) { seen_at < settled_at })
    and completed_at(after, action) is none
}

pub spec fn has_same_keys(before: Plan, after: Plan) -> Bool {
  after.zone.first_key == before.zone.first_key
    and after.rollover?.old_key == before.rollover?.old_key
    and after.rollover?.new_key == before.rollover?.new_key
    and after.rollover?.is_scheduled == before.rollover?.is_scheduled
}

pub spec fn confirms(plan: Plan, event: Event, action: Action) -> Bool {
  rollover = plan.rollover else return false
  match action {
    :delegate_to_new => event is :parent_names(key) and key == rollover.new_key
    :delegate_to_old => event is :parent_names(key) and key == rollover.old_key
    else => event is :signer_serves(version) and version == plan.zone.version
  }
}
