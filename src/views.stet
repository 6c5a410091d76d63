// A plan as callers see it.

import json { Json }
import server/row_ids
import ./dns { Dnskey }
import ./plan { Action, Awaited, Period, Plan, Rollover, Schedule, Step, Timing }
import ./rules
import ./store { SignerKey, ZoneId }

pub data KeySetView {
  zone: dns.Name,
  version: Int,
  publish: List<Dnskey>,
  sign_keys_with: List<Dnskey>,  // These sign the DNSKEY and CDS records.
  sign_records_with: Dnskey,
  ds: Text,  // What the parent should serve, and so the zone's CDS record.
}

pub KeySetView is Json

// Whether a zone validates if its signer does as this says. A delegation only validates anything if
// the key that it names is published and also signs the DNSKEY records.
pub spec fn is_safe_to_serve(view: KeySetView, whole: Plan) -> Bool {
  view.publish.has(view.sign_records_with)
    and (every key in view.publish { view.sign_keys_with.has(key) })
    and (every key: Dnskey {
      if rules.parent_may_name(whole, key) { view.publish.has(key) }
    })
}

pub fn key_set(whole: Plan) -> KeySetView {
  claim if rules.is_valid(whole) { is_safe_to_serve(result, whole) }

  // These are the keys that the claims about resolvers are about, under the version that a
  // confirmation has to name.
  claim result.zone == whole.zone.name and result.version == whole.zone.version
  claim result.publish == whole.key_set().publish and result.sign_keys_with == result.publish
  claim result.sign_records_with == whole.key_set().sign_with
  claim result.ds == whole.key_set().delegate_to.ds(whole.zone.name)

  keys = whole.key_set()
  KeySetView {
    zone: whole.zone.name,
    version: whole.zone.version,
    publish: keys.publish,
    sign_keys_with: keys.publish,
    sign_records_with: keys.sign_with,
    ds: keys.delegate_to.ds(whole.zone.name),
  }
}

pub data ZoneView {
  id: ZoneId,
  name: dns.Name,
  timing: Timing,
  key_set: KeySetView,
  signer_version: Int,
  signer_key: SignerKey?,
  next_key: Dnskey?,
  schedule: ScheduleView?,
  rollover: RolloverView?,
}

pub ZoneView is Json { writes_null = true }

// These are deleted with the zone, so its id covers them when a reply is repeated.
pub ZoneView is row_ids.Searchable {
  skip key_set
  skip signer_key
  skip next_key
  skip rollover
}

pub data ScheduleView { period: Period, next_at: Moment, waiting_for: Awaited }
pub ScheduleView is Json { period as "every" }

pub type Status = rolling | completed | aborting | aborted

pub data RolloverView {
  status: Status,
  scheduled: Bool,
  waiting_for: Awaited?,
  next_step_at: Moment?,
  old_key: Dnskey,
  new_key: Dnskey,
  requested_at: Moment,
  postponed_until: Moment?,
  aborted_at: Moment?,
  parent_settled_at: Moment?,
  steps: List<StepView>,
}

pub RolloverView is Json { writes_null = true }

pub type StepStatus = planned | unconfirmed | complete | canceled

pub data StepView {
  action: Action,
  status: StepStatus,
  wait: Int,
  ran_at: Moment?,
  completed_at: Moment?,
}

pub StepView is Json { writes_null = true }

pub fn zone(id: ZoneId, whole: Plan, signer_key: SignerKey?) -> ZoneView {
  // An operator hands this DS record to the registrar.
  claim result.key_set == key_set(whole)

  // And is told the moment that the plan goes by, when an abort is letting the parent settle.
  claim result.rollover?.parent_settled_at == whole.rollover?.parent_settled_at

  // And sees the key on offer. A schedule that's waiting for `time` needs nothing else to start.
  claim result.next_key == whole.offer?.next_key
  claim result.schedule?.next_at == whole.schedule?.next_at
  claim if rules.is_valid(whole) and result.schedule is some(shown) {
    (shown.waiting_for is :time) == rules.may_start(whole, shown.next_at)
  }

  // And may destroy the other key's private half, once told that a rollover has ended. The signer
  // needs that until it has confirmed the last step.
  claim result.rollover?.old_key == whole.rollover?.old_key
  claim result.rollover?.new_key == whole.rollover?.new_key
  claim if rules.is_valid(whole) and result.rollover is some(shown) {
    (shown.status is :rolling | :aborting) == rules.has_unfinished_step(whole)
  }

  claim if rules.is_valid(whole) and result.rollover is some(shown) {
    match shown.status {
      :completed => result.key_set.publish == [shown.new_key]
      :aborted => result.key_set.publish == [shown.old_key]
      :rolling => whole.rollover?.aborted_at is none
      :aborting => whole.rollover?.aborted_at is not none
    }
  }

  ZoneView {
    id,
    name: whole.zone.name,
    timing: whole.zone.timing,
    key_set: key_set(whole),
    signer_version: whole.zone.signer_version,
    signer_key,
    next_key: whole.offer?.next_key,
    schedule: schedule_view(whole),
    rollover: whole.rollover.map(latest => rollover_view(whole, latest)),
  }
}

fn schedule_view(whole: Plan) -> ScheduleView? {
  Schedule { period, next_at, .. } = try whole.schedule
  ScheduleView { period, next_at, waiting_for: try whole.awaited_by_schedule() }
}

table status(is_aborted: Bool, is_under_way: Bool) -> Status {
  false | true  => :rolling
  false | false => :completed
  true  | true  => :aborting
  true  | false => :aborted
}

fn rollover_view(whole: Plan, rollover: Rollover) -> RolloverView {
  RolloverView {
    status: status(whole.is_aborted(), whole.current() is not none),
    scheduled: rollover.is_scheduled,
    waiting_for: whole.awaited(),
    next_step_at: whole.zone.due_at,
    old_key: rollover.old_key,
    new_key: rollover.new_key,
    requested_at: rollover.requested_at,
    postponed_until: rollover.postponed_until,
    aborted_at: rollover.aborted_at,
    parent_settled_at: rollover.parent_settled_at,
    steps: Action.all.filter_map(action => step_view(whole, action)),
  }
}

fn step_view(whole: Plan, action: Action) -> StepView? {
  Step { wait, ran_at, completed_at, .. } = try whole.step(action)
  step_status: StepStatus = if completed_at is not none {
    :complete
  } else if whole.is_aborted() and not action.is_undo {
    :canceled
  } else if ran_at is not none {
    :unconfirmed
  } else {
    :planned
  }

  StepView { action, status: step_status, wait, ran_at, completed_at }
}
