// Reads a plan: which step is next, what it's waiting for, and which keys to serve.

part of plan

pub fn Plan.step(self, action: Action) -> Step? { copy @steps.get(action.name) }

fn Plan.has_run(self, action: Action) -> Bool { @step(action)?.ran_at is not none }

fn Plan.completed_at(self, action: Action) -> Moment? { @step(action)?.completed_at }

pub fn Plan.is_aborted(self) -> Bool { @rollover?.aborted_at is not none }

fn Plan.is_open(self, action: Action) -> Bool {
  @step(action) is some(step) and step.completed_at is none and action.is_undo == @is_aborted()
}

// Returns the step that's next to run or to be confirmed, or none if no rollover is under way.
pub fn Plan.current(self) -> Action? { copy Action.all.first_where(action => @is_open(action)) }

// Returns the time that a step's wait counts from, once that's known.
fn Plan.wait_start(self, action: Action) -> Moment? {
  match action {
    :publish_new => @rollover?.requested_at
    :sign_with_new => @completed_at(:publish_new)
    :delegate_to_new => @completed_at(:sign_with_new)
    :retire_old => @completed_at(:delegate_to_new)
    :sign_with_old => @rollover?.aborted_at
    :delegate_to_old => @completed_at(:sign_with_old)
    :withdraw_new if @has_run(:delegate_to_new) => @completed_at(:delegate_to_old)
    :withdraw_new if @has_run(:sign_with_new) => @completed_at(:sign_with_old)
    :withdraw_new => @rollover?.aborted_at
  }
}

fn Plan.next_due(self) -> Moment? {
  claim every later: Moment {
    if rules.is_valid(self) {
      (result is some(due_at) and due_at <= later) == rules.may_run_any(self, later)
    }
  }

  claim if rules.is_valid(self) and rules.has_unfinished_step(self) {
    result is not none or rules.has_unconfirmed_step(self)
  }

  action = try @current()
  step = try @step(action)
  if step.ran_at is not none { return none }
  waited_at = (try @wait_start(action)) + step.wait * 1s
  later_of(@rollover?.postponed_until, later_of(step.not_before, waited_at))
}

fn later_of(known: Moment?, other: Moment) -> Moment { max(known else other, other) }

// A rollover waits for one of the first three, and a schedule for the first or the last three.
pub type Awaited = time | signer | parent | operator | rollover | key

// Returns what the rollover needs in order to go on, or none if there's none under way.
pub fn Plan.awaited(self) -> Awaited? {
  action = try @current()
  if not @has_run(action) { return :time }

  // Until the signer has this version, its CDS record may be asking the parent for the other key.
  if @zone.signer_version != @zone.version { :signer } else { :parent }
}

// Returns what the schedule needs in order to start a rollover, or none if there's no schedule.
pub fn Plan.awaited_by_schedule(self) -> Awaited? {
  schedule = try @schedule
  if schedule.is_paused { return :operator }
  if @current() is not none { return :rollover }
  if @offer is none { :key } else { :time }
}

fn Plan.next_start(self) -> Moment? {
  if @awaited_by_schedule() is some(:time) { @schedule?.next_at } else { none }
}

// What a signer should serve. It signs the DNSKEY and CDS records with every key in `publish`, so
// that resolvers and the parent trust them whichever key their delegation names.
pub data KeySet { publish: List<Dnskey>, sign_with: Dnskey, delegate_to: Dnskey }

pub fn Plan.key_set(self) -> KeySet {
  // Some published key signs the zone, and the parent's delegation names a published key.
  claim if rules.is_valid(self) {
    result.publish.has(result.sign_with) and result.publish.has(result.delegate_to)
  }

  claim every key: Dnskey {
    if rules.is_valid(self) and rules.parent_may_name(self, key) { result.publish.has(key) }
  }

  // Signing and the delegation move only when their steps run.
  claim result.sign_with == rules.latest_key(self, :sign_with_new, :sign_with_old)
  claim result.delegate_to == rules.latest_key(self, :delegate_to_new, :delegate_to_old)

  // A finished rollover is on the new key alone, and a finished abort is on the old key alone.
  claim if rules.is_valid(self) and not rules.has_unfinished_step(self) {
    key = rules.final_key(self)
    result.publish == [key] and result.sign_with == key and result.delegate_to == key
  }

  Rollover { old_key, new_key, .. } = @rollover else {
    key = @zone.first_key
    return KeySet { publish: [key], sign_with: key, delegate_to: key }
  }

  var publish = List<Dnskey>()
  if not @has_run(:retire_old) { publish.push(old_key) }
  if @has_run(:publish_new) and not @has_run(:withdraw_new) { publish.push(new_key) }

  signs_with_new = @has_run(:sign_with_new) and not @has_run(:sign_with_old)
  delegates_to_new = @has_run(:delegate_to_new) and not @has_run(:delegate_to_old)
  KeySet {
    publish,
    sign_with: if signs_with_new { new_key } else { old_key },
    delegate_to: if delegates_to_new { new_key } else { old_key },
  }
}
