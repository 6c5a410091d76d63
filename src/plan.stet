// A zone and its rollover plan, as plain values. Every change is an Event, and goes through
// `Plan.apply`.
//
// A step *runs* when its time has come, which changes the keys that the signer is given. It's
// *complete* once the change has been confirmed, and the next step's wait counts from then.
//
// The waits are fixed when a rollover begins. They're enough unless the zone's timing is edited, so
// a step is also kept from running until the answers that it would break have left every cache.

import json { Json }
import sql { Row }
import ./changes
import ./dns { Dnskey, Ttl }
import ./rules

// In seconds.
pub data Timing {
  key_ttl: Ttl,
  max_record_ttl: Ttl,
  delegation_ttl: Ttl,
  margin: Ttl,            // Covers the time that a change takes to reach all of the name servers.
  parent_delay: Ttl = 0,  // How long the parent may act on a request that's no longer being made.
}

pub Timing is Json, Row

// A value that an operator may enter. It can't be taken back, so a slip mustn't hold a zone for
// years. A stored one may be from before this limit, so Timing itself mustn't ask for it.
pub type NewSeconds = Int where 0 <= it <= 2_592_000

pub data NewTiming {
  key_ttl: NewSeconds,
  max_record_ttl: NewSeconds,
  delegation_ttl: NewSeconds,
  margin: NewSeconds,
  parent_delay: NewSeconds = 0,
}

pub NewTiming is Json

pub fn NewTiming.to_timing(self) -> Timing {
  NewTiming { key_ttl, max_record_ttl, delegation_ttl, margin, parent_delay } = self
  Timing { key_ttl, max_record_ttl, delegation_ttl, margin, parent_delay }
}

// A field that's left out keeps its value.
pub data TimingEdit {
  key_ttl: NewSeconds? = none,
  max_record_ttl: NewSeconds? = none,
  delegation_ttl: NewSeconds? = none,
  margin: NewSeconds? = none,
  parent_delay: NewSeconds? = none,
}

pub TimingEdit is Json { null_is_none = false }

pub data Zone {
  name: dns.Name,
  first_key: Dnskey,  // The key that it was registered with.
  timing: Timing,
  version: Int = 1,          // Of its key set. Each step that runs adds one.
  signer_version: Int = 0,   // The latest that its signer has confirmed.
  due_at: Moment? = none,    // When its next step runs, if that's only a matter of time.
  start_at: Moment? = none,  // Likewise, when its schedule starts a rollover.

  // When the TTLs that have been lowered run out, each counted from its edit.
  keys_ttl_ends_at: Moment? = none,
  records_ttl_ends_at: Moment? = none,
  delegation_ttl_ends_at: Moment? = none,

  // The same, but each with the longest margin from just before its edit on.
  keys_cached_until: Moment? = none,
  records_cached_until: Moment? = none,
  delegation_cached_until: Moment? = none,
}

pub Zone is Row

pub data Rollover {
  old_key: Dnskey,
  new_key: Dnskey,
  // The zone's when it began, which its waits come from. Only `parent_delay` follows a raise.
  timing: Timing,
  requested_at: Moment,
  postponed_until: Moment? = none,
  aborted_at: Moment? = none,
  // When an abort's hold for the parent ends, once that's known.
  parent_settled_at: Moment? = none,
  is_scheduled: Bool = false,
}

pub Rollover is Row

// In the order that they run. An abort cancels what's left of the first four, and adds a step to
// undo each one that has run.
pub table Action  | is_undo: Bool | needs_parent: Bool {
  publish_new     | false         | false
  sign_with_new   | false         | false
  delegate_to_new | false         | true
  retire_old      | false         | false
  sign_with_old   | true          | false
  delegate_to_old | true          | true
  withdraw_new    | true          | false
}

// In seconds: a TTL and the margin.
pub type Wait = Int where 0 <= it <= 4_294_967_294

pub data Step {
  wait: Wait,
  not_before: Moment? = none,  // When the answers that it would break have all expired.
  ran_at: Moment? = none,
  completed_at: Moment? = none,

  // Once it's complete: when the longest TTL of the answers that it replaced runs out, and the
  // longest margin that the zone has had since.
  ttl_ends_at: Moment? = none,
  longest_margin: Ttl = 0,
}

pub Step is Row

// The key that the signer would roll to next. The database deletes this along with the signer's
// key, which is the one change to a plan that isn't an Event.
pub data Offer { next_key: Dnskey }
pub Offer is Row

// In seconds.
pub type Period = Int where 1 <= it <= 2_147_483_647

pub data Schedule { period: Period, next_at: Moment, is_paused: Bool = false }
pub Schedule is Row

// It has the zone's latest rollover, whose steps are kept under their actions' names.
pub data Plan {
  zone: Zone,
  rollover: Rollover? = none,
  steps: Map<Text, Step> = Map(),
  offer: Offer? = none,
  schedule: Schedule? = none,
}

// ## Reading a plan

pub fn Plan.step(self, action: Action) -> Step? { copy @steps.get(action.name) }

fn Plan.has_run(self, action: Action) -> Bool { @step(action)?.ran_at is not none }

fn Plan.completed_at(self, action: Action) -> Moment? { @step(action)?.completed_at }

pub fn Plan.is_aborted(self) -> Bool { @rollover?.aborted_at is not none }

fn Plan.is_open(self, action: Action) -> Bool {
  @step(action) is some(step) and step.completed_at is none and action.is_undo == @is_aborted()
}

// Returns the step that's next to run or to be confirmed, or none if no rollover is under way.
pub fn Plan.current(self) -> Action? { copy Action.all.first_where(action => @is_open(action)) }

// Returns the time that a step's wait counts from, once that's known.
fn Plan.wait_start(self, action: Action) -> Moment? {
  match action {
    :publish_new => @rollover?.requested_at
    :sign_with_new => @completed_at(:publish_new)
    :delegate_to_new => @completed_at(:sign_with_new)
    :retire_old => @completed_at(:delegate_to_new)
    :sign_with_old => @rollover?.aborted_at
    :delegate_to_old => @completed_at(:sign_with_old)
    :withdraw_new if @has_run(:delegate_to_new) => @completed_at(:delegate_to_old)
    :withdraw_new if @has_run(:sign_with_new) => @completed_at(:sign_with_old)
    :withdraw_new => @rollover?.aborted_at
  }
}

fn Plan.next_due(self) -> Moment? {
  claim every later: Moment {
    if rules.is_valid(self) {
      (result is some(due_at) and due_at <= later) == rules.may_run_any(self, later)
    }
  }

  claim if rules.is_valid(self) and rules.has_unfinished_step(self) {
    result is not none or rules.has_unconfirmed_step(self)
  }

  action = try @current()
  step = try @step(action)
  if step.ran_at is not none { return none }
  waited_at = (try @wait_start(action)) + step.wait * 1s
  later_of(@rollover?.postponed_until, later_of(step.not_before, waited_at))
}

fn later_of(known: Moment?, other: Moment) -> Moment { max(known else other, other) }

// Returns whether an abort has to outwait a request for the new key that may be in the parent's
// queue. Until the parent gets to that, it serves the old record just as if nothing were pending.
fn Plan.has_parent_hold(self) -> Bool {
  @rollover is some(rollover)
    and rollover.timing.parent_delay > 0
    and @has_run(:delegate_to_old)
    and @completed_at(:delegate_to_new) is none
}

fn Plan.parent_may_still_act(self, now: Moment) -> Bool {
  settled_at = @rollover?.parent_settled_at else return @has_parent_hold()
  now < settled_at
}

// A rollover waits for one of the first three, and a schedule for the first or the last three.
pub type Awaited = time | signer | parent | operator | rollover | key

// Returns what the rollover needs in order to go on, or none if there's none under way.
pub fn Plan.awaited(self) -> Awaited? {
  action = try @current()
  if not @has_run(action) { return :time }

  // Until the signer has this version, its CDS record may be asking the parent for the other key.
  if @zone.signer_version != @zone.version { :signer } else { :parent }
}

// Returns what the schedule needs in order to start a rollover, or none if there's no schedule.
pub fn Plan.awaited_by_schedule(self) -> Awaited? {
  schedule = try @schedule
  if schedule.is_paused { return :operator }
  if @current() is not none { return :rollover }
  if @offer is none { :key } else { :time }
}

fn Plan.next_start(self) -> Moment? {
  if @awaited_by_schedule() is some(:time) { @schedule?.next_at } else { none }
}

// What a signer should serve. It signs the DNSKEY and CDS records with every key in `publish`, so
// that resolvers and the parent trust them whichever key their delegation names.
pub data KeySet { publish: List<Dnskey>, sign_with: Dnskey, delegate_to: Dnskey }

pub fn Plan.key_set(self) -> KeySet {
  // Some published key signs the zone, and the parent's delegation names a published key.
  claim if rules.is_valid(self) {
    result.publish.has(result.sign_with) and result.publish.has(result.delegate_to)
  }

  claim every key: Dnskey {
    if rules.is_valid(self) and rules.parent_may_name(self, key) { result.publish.has(key) }
  }

  // Signing and the delegation move only when their steps run.
  claim result.sign_with == rules.latest_key(self, :sign_with_new, :sign_with_old)
  claim result.delegate_to == rules.latest_key(self, :delegate_to_new, :delegate_to_old)

  // A finished rollover is on the new key alone, and a finished abort is on the old key alone.
  claim if rules.is_valid(self) and not rules.has_unfinished_step(self) {
    key = rules.final_key(self)
    result.publish == [key] and result.sign_with == key and result.delegate_to == key
  }

  Rollover { old_key, new_key, .. } = @rollover else {
    key = @zone.first_key
    return KeySet { publish: [key], sign_with: key, delegate_to: key }
  }

  var publish = List<Dnskey>()
  if not @has_run(:retire_old) { publish.push(old_key) }
  if @has_run(:publish_new) and not @has_run(:withdraw_new) { publish.push(new_key) }

  signs_with_new = @has_run(:sign_with_new) and not @has_run(:sign_with_old)
  delegates_to_new = @has_run(:delegate_to_new) and not @has_run(:delegate_to_old)
  KeySet {
    publish,
    sign_with: if signs_with_new { new_key } else { old_key },
    delegate_to: if delegates_to_new { new_key } else { old_key },
  }
}

// ## Changing a plan

pub type Event =
  | start(new_key: Dnskey?)  // With no key, it takes the offer.
  | start_if_due
  | run_if_due
  | signer_serves(version: Int)
  | parent_names(Dnskey)
  | postpone(until: Moment)
  | abort
  | offer(key: Dnskey, was_used: Bool)  // The store knows the keys that the plan no longer has.
  | set_schedule(period: Period, next_at: Moment?)
  | remove_schedule
  | edit_timing(TimingEdit)

pub type Refusal =
  | rollover_under_way
  | no_key_offered
  | same_key
  | other_algorithm
  | wrong_version
  | version_ahead
  | wrong_delegation
  | signer_behind
  | parent_may_still_act
  | no_rollover
  | time_has_passed
  | too_late
  | key_used
  | offer_held

// `now` is by the database's clock. This fails with a Refusal if the event doesn't suit the plan.
// Each helper repeats the claim that the plan stays valid, which keeps this one's proof short.
pub fn Plan.apply(edit self, event: Event, now: Moment) {
  // Every fair event is accepted, and any other is refused for its own reason and changes nothing.
  claim if rules.is_valid(old self) {
    if changes.refusal(old self, event, now) is some(reason) { fails reason } else { succeeds }
  }

  claim if fails { identical(self, old self) }

  // A signer is only ever sent to fetch a later key set than its own, even if the plan has been
  // restored from a backup.
  claim if fails Refusal.wrong_version {
    event is :signer_serves(version) and version < @zone.version
  }

  // No step runs before the previous one's completion plus its wait.
  claim if succeeds and rules.is_valid(old self) { rules.is_valid(self) }

  // The times that the rules go by are true ones, and are never rewritten.
  claim if succeeds and rules.is_valid(old self) { rules.records_truly(old self, self, event, now) }

  // Each of the other facts that the rules go by is changed only by the event that it records.
  // Only a valid plan says whether its schedule may start a rollover.
  spec is_start_known = event is not :start_if_due or rules.is_valid(old self)
  claim if succeeds and is_start_known { changes.keeps_postponement(old self, self, event, now) }
  claim if succeeds and is_start_known { changes.keeps_dates(old self, self, event, now) }
  claim if succeeds { changes.keeps_zone(old self, self, event) }
  claim if succeeds { changes.keeps_timing(old self, self, event) }
  claim if succeeds and is_start_known and not rules.starts(old self, event, now) {
    changes.keeps_planned_timing(old self, self, event)
  }

  claim if succeeds and is_start_known { changes.keeps_offer(old self, self, event, now) }
  claim if succeeds and rules.is_valid(old self) {
    changes.keeps_schedule(old self, self, event, now)
  }

  claim if succeeds and rules.is_valid(old self) {
    changes.keeps_parent_settled_at(old self, self, event, now)
  }

  claim if succeeds { changes.keeps_cached_until(old self, self, event, now) }
  claim if succeeds and rules.is_valid(old self) { changes.keeps_holds(old self, self, event, now) }

  // However it's edited, no abort withdraws a key under a shorter delay than the zone then has.
  claim if succeeds and rules.is_valid(old self) and rules.covers_parent_delay(old self) {
    rules.covers_parent_delay(self)
  }

  // An edit leaves the keys that the signer is given, and their version.
  claim if succeeds and event is :edit_timing(_) {
    @zone.version == old @zone.version and @key_set() == (old self).key_set()
  }

  // An accepted confirmation or request takes effect.
  claim if succeeds and rules.is_valid(old self) { changes.completes(old self, self, event, now) }
  claim if succeeds and rules.is_valid(old self) and rules.starts(old self, event, now) {
    changes.begins(old self, self, event)
  }

  // Only a new rollover changes which keys the steps are about.
  claim if succeeds and is_start_known and not rules.starts(old self, event, now) {
    rules.has_same_keys(old self, self)
  }

  // A schedule never acts early, against an abort or without an offer, and leaves nothing to retry.
  claim if succeeds and event is :start_if_due and @rollover != old @rollover {
    old @schedule is some(schedule)
      and schedule.next_at <= now
      and not schedule.is_paused
      and old @offer is some(taken)
      and @rollover?.new_key == taken.next_key
      and @offer is none
      and @zone.start_at is none
  }

  // The job is woken at the first moment that the schedule may start a rollover.
  claim every later: Moment {
    if succeeds and rules.is_valid(old self) {
      (@zone.start_at is some(start_at) and start_at <= later) == rules.may_start(self, later)
    }
  }

  // A step runs just when it may, and the job is woken at the first such moment.
  claim if event is :run_if_due and rules.is_valid(old self) {
    succeeds and every action: Action {
      rules.has_run(self, action)
        == (rules.has_run(old self, action) or rules.may_run(old self, action, now))
    }
  }

  claim every later: Moment {
    if succeeds and rules.is_valid(old self) {
      (@zone.due_at is some(due_at) and due_at <= later) == rules.may_run_any(self, later)
    }
  }

  // A plan is never stuck. Until it has finished, it's waiting for a time or for a confirmation.
  claim if succeeds and rules.is_valid(old self) and rules.has_unfinished_step(self) {
    @zone.due_at is not none or rules.has_unconfirmed_step(self)
  }

  // Once a step has run, a retry finds nothing to do, however late it comes.
  claim if succeeds and rules.is_valid(old self) and @zone.version != old @zone.version {
    @zone.version == old @zone.version + 1 and @zone.due_at is none
  }

  claim if succeeds and rules.is_valid(old self) and not rules.starts(old self, event, now) {
    rules.run_count(self) - rules.run_count(old self) == @zone.version - old @zone.version
  }

  claim if succeeds and rules.is_valid(old self) and rules.starts(old self, event, now) {
    (old self).key_set().publish.size == 1 and not rules.has_unfinished_step(old self)
  }

  // A signer confirms by version, so the keys never change without it.
  claim if succeeds and rules.is_valid(old self) and @zone.version == old @zone.version {
    @key_set() == (old self).key_set()
  }

  match event {
    :start(new_key) => @start(new_key, now, is_scheduled: false)
    :start_if_due => @start_if_due(now)
    :run_if_due => @run_if_due(now)
    :signer_serves(version) => @confirm_signer(version, now)
    :parent_names(key) => @confirm_parent(key, now)
    :postpone(until) => @postpone(until, now)
    :abort => @abort(now)
    :offer(key, was_used) => @hold_offer(key, was_used)
    :set_schedule(period, next_at) => @set_schedule(period, next_at, now)
    :remove_schedule => @schedule = none
    :edit_timing(wanted) => @edit_timing(wanted, now)
  }

  @zone.due_at = @next_due()
  @zone.start_at = @next_start()
}

fn Plan.start(edit self, named: Dnskey?, now: Moment, is_scheduled: Bool) {
  claim if succeeds and rules.is_valid(old self) { rules.is_valid(self) }
  claim if succeeds and rules.is_valid(old self) {
    changes.keeps_times(old self, self, :start(named), now)
  }

  // A rollover begins just where the last one ended.
  claim if succeeds and rules.is_valid(old self) {
    not rules.has_unfinished_step(old self) and @key_set() == (old self).key_set()
  }

  if @current() is not none { fail Refusal.rollover_under_way }
  new_key = named else @offer?.next_key else fail Refusal.no_key_offered
  old_key = @key_set().sign_with
  if new_key == old_key { fail Refusal.same_key }

  // A change of algorithm needs another order of steps (RFC 6781, section 4.1.4).
  if new_key.algorithm != old_key.algorithm { fail Refusal.other_algorithm }

  if @offer?.next_key == new_key { @offer = none }
  timing = @zone.timing
  @rollover = Rollover { old_key, new_key, timing, requested_at: now, is_scheduled }
  @steps = Map()
  @add_step(:publish_new, 0)
  @add_step(:sign_with_new, timing.key_ttl + timing.margin)
  @add_step(:delegate_to_new, 0)
  @add_step(:retire_old, timing.wait_before_removal())
}

fn Plan.start_if_due(edit self, now: Moment) {
  claim if succeeds and rules.is_valid(old self) { rules.is_valid(self) }
  claim if succeeds and rules.is_valid(old self) {
    changes.keeps_times(old self, self, :start_if_due, now)
  }

  start_at = @next_start() else return
  if start_at <= now { @start(none, now, is_scheduled: true) }
}

// A key has to stay while a resolver may have its signatures, or a delegation that names it.
fn Timing.wait_before_removal(self) -> Wait { max(@max_record_ttl, @delegation_ttl) + @margin }

fn Plan.add_step(edit self, action: Action, wait: Wait) { @steps[action.name] = Step { wait } }

fn Plan.run_if_due(edit self, now: Moment) {
  claim if rules.is_valid(old self) { rules.is_valid(self) }
  claim if rules.is_valid(old self) { changes.keeps_times(old self, self, :run_if_due, now) }

  due_at = @next_due() else return
  if now < due_at { return }
  action = @current() else panic("a step is due")
  @steps[action.name].ran_at = now
  @zone.version += 1
}

// A version names the one step that made it, so a repeat can't confirm a later step.
fn Plan.confirm_signer(edit self, version: Int, now: Moment) {
  claim if succeeds and rules.is_valid(old self) { rules.is_valid(self) }
  claim if succeeds {
    changes.keeps_course(old self, self, :signer_serves(version), now)
  }

  claim if succeeds and rules.is_valid(old self) {
    changes.keeps_times(old self, self, :signer_serves(version), now)
  }

  if version < @zone.version { fail Refusal.wrong_version }
  if version > @zone.version { fail Refusal.version_ahead }
  @zone.signer_version = version
  if @current() is some(action) and not action.needs_parent { @complete_if_run(action, now) }
  if @has_parent_hold() { @date_parent_hold(now) }
}

// The signer has stopped asking for the new key. As with a step's wait, a repeat changes nothing,
// and a clock that has been set back doesn't shorten the hold.
fn Plan.date_parent_hold(edit self, now: Moment) {
  ran_at = @step(:delegate_to_old)?.ran_at else panic("a hold begins with that step")
  edit rollover = @rollover else panic("a step has run")
  settled_at = max(now, ran_at) + rollover.timing.parent_delay * 1s
  if rollover.parent_settled_at is none { rollover.parent_settled_at = settled_at }
}

fn Plan.confirm_parent(edit self, key: Dnskey, now: Moment) {
  claim if succeeds and rules.is_valid(old self) { rules.is_valid(self) }
  claim if succeeds {
    changes.keeps_course(old self, self, :parent_names(key), now)
  }

  claim if succeeds and rules.is_valid(old self) {
    changes.keeps_times(old self, self, :parent_names(key), now)
  }

  if key != @key_set().delegate_to { fail Refusal.wrong_delegation }
  if @current() is some(action) and action.needs_parent {
    if @awaited() is some(:signer) { fail Refusal.signer_behind }
    if @parent_may_still_act(now) { fail Refusal.parent_may_still_act }
    @complete_if_run(action, now)
  }
}

fn Plan.complete_if_run(edit self, action: Action, now: Moment) {
  proved require @current() == action
  claim changes.completes_step(old self, self, action, now)

  ran_at = @steps[action.name].ran_at else return

  // The database's clock may have been set back, which mustn't shorten the next wait.
  completed_at = max(now, ran_at)
  @complete_step(action, completed_at)
  @begin_hold(action, completed_at)

  if action is :retire_old and edit @schedule is some(schedule) {
    schedule.next_at = completed_at + schedule.period * 1s
  }
}

fn Plan.complete_step(edit self, action: Action, completed_at: Moment) {
  claim changes.marks_complete(old self, self, action, completed_at)

  @steps[action.name].completed_at = completed_at
}

fn Plan.begin_hold(edit self, action: Action, completed_at: Moment) {
  claim changes.only_holds_steps(old self, self)
  claim match (old self).replaced_by(action) {
    some(answers) => changes.begins_hold(old self, self, action, completed_at, answers.broken_by)
    none => identical(self, old self)
  }

  answers = @replaced_by(action) else return
  ttl_ends_at = later_of(answers.ttl_ends_at, completed_at + answers.ttl * 1s)
  margin = @zone.timing.margin
  @note_longest(action, ttl_ends_at, margin)
  @hold_step(answers.broken_by, later_of(answers.cached_until, ttl_ends_at + margin * 1s))
}

// The answers that a step replaces, and the next step that would break any that are still cached.
data Replaced { ttl: Ttl, ttl_ends_at: Moment?, cached_until: Moment?, broken_by: Action }

fn Plan.replaced_by(self, action: Action) -> Replaced? {
  (zone, timing) = (@zone, @zone.timing)
  first_use: Action = if @has_run(:sign_with_new) { :delegate_to_new } else { :sign_with_new }
  removal: Action = if action.is_undo { :withdraw_new } else { :retire_old }
  (ttl, ttl_ends_at, cached_until, broken_by) = match action {
    :publish_new => (timing.key_ttl, zone.keys_ttl_ends_at, zone.keys_cached_until, first_use)
    :sign_with_new | :sign_with_old =>
      (timing.max_record_ttl, zone.records_ttl_ends_at, zone.records_cached_until, removal)
    :delegate_to_new | :delegate_to_old =>
      (timing.delegation_ttl, zone.delegation_ttl_ends_at, zone.delegation_cached_until, removal)
    :retire_old | :withdraw_new => return none
  }

  Replaced { ttl, ttl_ends_at, cached_until, broken_by }
}

fn Plan.note_longest(edit self, action: Action, ttl_ends_at: Moment, margin: Ttl) {
  claim changes.notes_longest(old self, self, action, ttl_ends_at, margin)

  edit step = @steps.get(action.name) else panic("the step is complete")
  step.ttl_ends_at = ttl_ends_at
  step.longest_margin = margin
}

fn Plan.hold_step(edit self, action: Action, until: Moment) {
  claim changes.holds_step(old self, self, action, until)

  if edit @steps.get(action.name) is some(step) and step.ran_at is none {
    step.not_before = later_of(step.not_before, until)
  }
}

// This replaces an earlier postponement, so one that was too long can be shortened.
fn Plan.postpone(edit self, until: Moment, now: Moment) {
  claim if succeeds and rules.is_valid(old self) { rules.is_valid(self) }
  claim if succeeds and rules.is_valid(old self) {
    changes.keeps_times(old self, self, :postpone(until), now)
  }

  if @current() is none { fail Refusal.no_rollover }
  if @has_run(:retire_old) or @has_run(:withdraw_new) { fail Refusal.too_late }
  if until <= now { fail Refusal.time_has_passed }
  edit rollover = @rollover else panic("a rollover is under way")
  rollover.postponed_until = until
}

// Going back is a rollover too, since resolvers may have cached whatever a step made public. A step
// that has run is undone even if it wasn't confirmed, since it may have taken effect all the same.
fn Plan.abort(edit self, now: Moment) {
  claim if succeeds and rules.is_valid(old self) { rules.is_valid(self) }
  claim if succeeds and rules.is_valid(old self) {
    changes.keeps_times(old self, self, :abort, now)
  }

  if @is_aborted() { return }
  if @has_run(:retire_old) { fail Refusal.too_late }
  edit rollover = @rollover else fail Refusal.no_rollover
  rollover.aborted_at = now
  rollover.postponed_until = none
  timing = rollover.timing
  if edit @schedule is some(schedule) { schedule.is_paused = true }

  if @has_run(:delegate_to_new) {
    @add_step(:sign_with_old, 0)
    @add_step(:delegate_to_old, 0)
    @add_step(:withdraw_new, timing.wait_before_removal())
  } else if @has_run(:sign_with_new) {
    @add_step(:sign_with_old, 0)
    @add_step(:withdraw_new, timing.max_record_ttl + timing.margin)
  } else if @has_run(:publish_new) {
    @add_step(:withdraw_new, 0)
  }
}

// An offer has to suit the zone whichever way a rollover that's under way ends.
fn Plan.hold_offer(edit self, key: Dnskey, was_used: Bool) {
  claim if succeeds and rules.is_valid(old self) { rules.is_valid(self) }

  if @offer?.next_key == key { return }
  if @has_key_where(own => own.algorithm != key.algorithm) { fail Refusal.other_algorithm }
  if was_used or @has_key_where(own => own == key) { fail Refusal.key_used }
  if @offer is not none { fail Refusal.offer_held }
  @offer = Offer { next_key: key }
}

fn Plan.has_key_where(self, test: fn(Dnskey) -> Bool) -> Bool {
  test(@zone.first_key)
    or (@rollover is some(latest) and (test(latest.old_key) or test(latest.new_key)))
}

// This also resumes a schedule that an abort has paused.
fn Plan.set_schedule(edit self, period: Period, next_at: Moment?, now: Moment) {
  @schedule = Schedule { period, next_at: next_at else @schedule?.next_at else (now + period * 1s) }
}

fn Plan.edit_timing(edit self, wanted: TimingEdit, now: Moment) {
  claim if rules.is_valid(old self) { rules.is_valid(self) }
  claim changes.keeps_course(old self, self, :edit_timing(wanted), now)
  claim if rules.is_valid(old self) {
    changes.keeps_times(old self, self, :edit_timing(wanted), now)
  }

  @set_timing(wanted, now)
  @follow_raised_parent_delay(now)
  @outwait_replaced_answers()
}

fn Plan.set_timing(edit self, wanted: TimingEdit, now: Moment) {
  claim changes.sets_timing(old self, self, :edit_timing(wanted), now)

  was = @zone.timing
  @zone.timing = Timing {
    key_ttl: wanted.key_ttl else was.key_ttl,
    max_record_ttl: wanted.max_record_ttl else was.max_record_ttl,
    delegation_ttl: wanted.delegation_ttl else was.delegation_ttl,
    margin: wanted.margin else was.margin,
    parent_delay: wanted.parent_delay else was.parent_delay,
  }

  @zone.note_lowered_ttls(was, now)
}

// A name server may go on giving an old TTL until the change reaches it, and any later margin may
// be the truth about how long that took.
fn Zone.note_lowered_ttls(edit self, was: Timing, now: Moment) {
  keys = end_if_lowered(was.key_ttl, @timing.key_ttl, now)
  records = end_if_lowered(was.max_record_ttl, @timing.max_record_ttl, now)
  delegation = end_if_lowered(was.delegation_ttl, @timing.delegation_ttl, now)

  extend_to(edit @keys_ttl_ends_at, keys)
  extend_to(edit @keys_cached_until, keys, was.margin)
  extend_to(edit @keys_cached_until, @keys_ttl_ends_at, @timing.margin)

  extend_to(edit @records_ttl_ends_at, records)
  extend_to(edit @records_cached_until, records, was.margin)
  extend_to(edit @records_cached_until, @records_ttl_ends_at, @timing.margin)

  extend_to(edit @delegation_ttl_ends_at, delegation)
  extend_to(edit @delegation_cached_until, delegation, was.margin)
  extend_to(edit @delegation_cached_until, @delegation_ttl_ends_at, @timing.margin)
}

fn end_if_lowered(old_ttl: Ttl, new_ttl: Ttl, now: Moment) -> Moment? {
  if new_ttl < old_ttl { now + old_ttl * 1s } else { none }
}

fn extend_to(edit until: Moment?, ttl_ends_at: Moment?, margin: Ttl = 0) {
  if ttl_ends_at is some(at) { until = later_of(until, at + margin * 1s) }
}

// Until the new key is withdrawn, an abort outwaits the slowest parent that it's been told of.
fn Plan.follow_raised_parent_delay(edit self, now: Moment) {
  claim if rules.is_valid(old self) { rules.is_valid(self) }
  claim changes.follows_parent_delay(old self, self, now)

  if @has_run(:withdraw_new) { return }
  edit rollover = @rollover else return
  added = @zone.timing.parent_delay - rollover.timing.parent_delay
  if added <= 0 { return }
  rollover.timing.parent_delay = @zone.timing.parent_delay
  rollover.parent_settled_at = rollover.parent_settled_at.map(at => at + added * 1s)

  // With no delay, the signer's confirmation wasn't dated, and it won't send another.
  if @has_parent_hold() and @zone.signer_version == @zone.version { @date_parent_hold(now) }

  // Seeing the old record proved nothing, if the parent could still act on the new one.
  if @completed_at(:delegate_to_old) is some(seen_at) and @parent_may_still_act(seen_at) {
    @steps[Action.delegate_to_old.name].completed_at = none
  }
}

// A value may have been true long before it's entered, so it counts for each complete step.
fn Plan.outwait_replaced_answers(edit self) {
  claim changes.only_holds_steps(old self, self)
  claim if rules.is_valid(old self) {
    changes.keeps_holds(old self, self, :edit_timing(TimingEdit {}), Moment.from_seconds(0))
  }

  @outwait_step(:publish_new)
  @outwait_step(:sign_with_new)
  @outwait_step(:delegate_to_new)
  @outwait_step(:sign_with_old)
  @outwait_step(:delegate_to_old)
}

fn Plan.outwait_step(edit self, action: Action) {
  claim changes.only_holds_steps(old self, self)
  claim if (old self).replaced_by(action) is some(answers) {
    changes.outwaits_step(old self, self, action, answers.broken_by)
  }

  answers = @replaced_by(action) else return
  step = @step(action) else return
  ttl_ends_at = later_of(step.ttl_ends_at, (step.completed_at else return) + answers.ttl * 1s)
  margin = max(step.longest_margin, @zone.timing.margin)
  @note_longest(action, ttl_ends_at, margin)
  @hold_step(answers.broken_by, ttl_ends_at + margin * 1s)
}
