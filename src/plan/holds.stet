// The wait for caches.

part of plan

fn Plan.begin_hold(edit self, action: Action, completed_at: Moment) {
  claim summaries.changes_nothing_but_holds(old self, self)
  claim match (old self).replaced_by(action) {
    some(answers) =>
      summaries.of_begin_hold(old self, self, action, completed_at, answers.broken_by)
    none => identical(self, old self)
  }

  answers = @replaced_by(action) else return
  ttl_ends_at = later_of(answers.ttl_ends_at, completed_at + answers.ttl * 1s)
  margin = @zone.timing.margin
  @note_longest(action, ttl_ends_at, margin)
  @hold_step(answers.broken_by, later_of(answers.cached_until, ttl_ends_at + margin * 1s))
}

// The answers that a step replaces, and the next step that would break any that are still cached.
data Replaced { ttl: Ttl, ttl_ends_at: Moment?, cached_until: Moment?, broken_by: Action }

fn Plan.replaced_by(self, action: Action) -> Replaced? {
  (zone, timing) = (@zone, @zone.timing)
  first_use: Action = if @has_run(:sign_with_new) { :delegate_to_new } else { :sign_with_new }
  removal: Action = if action.is_undo { :withdraw_new } else { :retire_old }
  (ttl, ttl_ends_at, cached_until, broken_by) = match action {
    :publish_new => (timing.key_ttl, zone.keys_ttl_ends_at, zone.keys_cached_until, first_use)
    :sign_with_new | :sign_with_old =>
      (timing.max_record_ttl, zone.records_ttl_ends_at, zone.records_cached_until, removal)
    :delegate_to_new | :delegate_to_old =>
      (timing.delegation_ttl, zone.delegation_ttl_ends_at, zone.delegation_cached_until, removal)
    :retire_old | :withdraw_new => return none
  }

  Replaced { ttl, ttl_ends_at, cached_until, broken_by }
}

fn Plan.note_longest(edit self, action: Action, ttl_ends_at: Moment, margin: Ttl) {
  claim summaries.of_note_longest(old self, self, action, ttl_ends_at, margin)

  edit step = @steps.get(action.name) else panic("the step is complete")
  step.ttl_ends_at = ttl_ends_at
  step.longest_margin = margin
}

fn Plan.hold_step(edit self, action: Action, until: Moment) {
  claim summaries.of_hold_step(old self, self, action, until)

  if edit @steps.get(action.name) is some(step) and step.ran_at is none {
    step.not_before = later_of(step.not_before, until)
  }
}

// A name server may go on giving an old TTL until the change reaches it, and any later margin may
// be the truth about how long that took.
fn Zone.note_lowered_ttls(edit self, was: Timing, now: Moment) {
  keys = end_if_lowered(was.key_ttl, @timing.key_ttl, now)
  records = end_if_lowered(was.max_record_ttl, @timing.max_record_ttl, now)
  delegation = end_if_lowered(was.delegation_ttl, @timing.delegation_ttl, now)

  extend_to(edit @keys_ttl_ends_at, keys)
  extend_to(edit @keys_cached_until, keys, was.margin)
  extend_to(edit @keys_cached_until, @keys_ttl_ends_at, @timing.margin)

  extend_to(edit @records_ttl_ends_at, records)
  extend_to(edit @records_cached_until, records, was.margin)
  extend_to(edit @records_cached_until, @records_ttl_ends_at, @timing.margin)

  extend_to(edit @delegation_ttl_ends_at, delegation)
  extend_to(edit @delegation_cached_until, delegation, was.margin)
  extend_to(edit @delegation_cached_until, @delegation_ttl_ends_at, @timing.margin)
}

fn end_if_lowered(old_ttl: Ttl, new_ttl: Ttl, now: Moment) -> Moment? {
  if new_ttl < old_ttl { now + old_ttl * 1s } else { none }
}

fn extend_to(edit until: Moment?, ttl_ends_at: Moment?, margin: Ttl = 0) {
  if ttl_ends_at is some(at) { until = later_of(until, at + margin * 1s) }
}

// A value may have been true long before it's entered, so it counts for each complete step.
fn Plan.extend_holds(edit self) {
  claim summaries.changes_nothing_but_holds(old self, self)
  claim if rules.is_valid(old self) {
    every action: Action { changes.updates_hold(old self, self, action, is_edit: true) }
  }

  @extend_hold(:publish_new)
  @extend_hold(:sign_with_new)
  @extend_hold(:delegate_to_new)
  @extend_hold(:sign_with_old)
  @extend_hold(:delegate_to_old)
}

fn Plan.extend_hold(edit self, action: Action) {
  claim summaries.changes_nothing_but_holds(old self, self)
  claim if (old self).replaced_by(action) is some(answers) {
    summaries.of_extend_hold(old self, self, action, answers.broken_by)
  }

  answers = @replaced_by(action) else return
  step = @step(action) else return
  ttl_ends_at = later_of(step.ttl_ends_at, (step.completed_at else return) + answers.ttl * 1s)
  margin = max(step.longest_margin, @zone.timing.margin)
  @note_longest(action, ttl_ends_at, margin)
  @hold_step(answers.broken_by, ttl_ends_at + margin * 1s)
}
