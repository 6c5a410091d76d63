// The wait for caches.
//
// A resolver caches three kinds of answer apart, each for the TTL that it was served with. Most
// steps *replace* the answers of one kind, and a later step would *break* any of the old ones that
// are still cached:
//
//   This step        replaces                      which would be broken by
//   publish_new      keys without the new one      sign_with_new, and delegate_to_new
//   sign_with_new    records signed by the old     retire_old
//   delegate_to_new  the delegation to the old     retire_old
//   sign_with_old    records signed by the new     withdraw_new
//   delegate_to_old  the delegation to the new     withdraw_new
//
// So the later step is *held*, by its `not_before`, until their TTL has run out and the margin has
// passed too. If the zone's timing is never edited, its wait already covers that. Edits count in
// two ways:
// - A TTL that's lowered lives on in caches, perhaps into a later rollover. The zone remembers it
//   as a LoweredTtl, and a hold begins from that when the replacing step completes.
// - A value may have been true long before it's entered. So a complete step keeps the longest TTL
//   and the longest margin that the zone has had since, and each edit extends the hold to their
//   sum.
//
// Nothing shortens a hold.

part of plan

type Cached = keys | records | delegation

table replaced_by(action: Action) -> Cached? {
  :publish_new                         => :keys
  :sign_with_new or :sign_with_old     => :records
  :delegate_to_new or :delegate_to_old => :delegation
  :retire_old or :withdraw_new         => none
}

// Returns the next step that would break the answers that this one replaces.
fn Plan.breaker_of(self, action: Action) -> Action {
  match action {
    :publish_new if @has_run(:sign_with_new) => :delegate_to_new
    :publish_new => :sign_with_new
    _ if action.is_undo => :withdraw_new
    else => :retire_old
  }
}

fn Timing.ttl(self, kind: Cached) -> Ttl {
  match kind {
    :keys => @key_ttl
    :records => @max_record_ttl
    :delegation => @delegation_ttl
  }
}

// ## TTLs that have been lowered

fn LoweredTtls.get(self, kind: Cached) -> LoweredTtl {
  match kind {
    :keys => @keys
    :records => @records
    :delegation => @delegation
  }
}

fn Zone.note_lowered_ttls(edit self, was: Timing, now: Moment) {
  @lowered.keys.note_edit(:keys, was, @timing, now)
  @lowered.records.note_edit(:records, was, @timing, now)
  @lowered.delegation.note_edit(:delegation, was, @timing, now)
}

// A name server may go on giving an old TTL until the change reaches it, and any later margin may
// be the truth about how long that took.
fn LoweredTtl.note_edit(edit self, kind: Cached, was: Timing, timing: Timing, now: Moment) {
  if timing.ttl(kind) < was.ttl(kind) {
    runs_out_at = now + was.ttl(kind) * 1s
    @runs_out_at = later_of(@runs_out_at, runs_out_at)
    @cached_until = later_of(@cached_until, runs_out_at + was.margin * 1s)
  }

  if @runs_out_at is some(at) {
    @cached_until = later_of(@cached_until, at + timing.margin * 1s)
  }
}

// ## Holding a step

// For a step that has just been completed.
fn Plan.begin_hold(edit self, action: Action) {
  proved require rules.completed_at(self, action) is not none
  claim summaries.changes_nothing_but_holds(old self, self)
  claim if replaced_by(action) is none {
    identical(self, old self)
  } else {
    summaries.of_begin_hold(old self, self, action, (old self).breaker_of(action))
  }

  lowered = @zone.lowered.get(replaced_by(action) else return)
  @note_longest(action, lowered.runs_out_at, margin: 0)
  @extend_hold(action)
  if lowered.cached_until is some(until) { @hold_step(@breaker_of(action), until) }
}

// For an edit, once the zone has its new timing.
fn Plan.extend_holds(edit self) {
  claim summaries.changes_nothing_but_holds(old self, self)
  claim if rules.is_valid(old self) {
    every action: Action { changes.updates_hold(old self, self, action, is_edit: true) }
  }

  @extend_hold(:publish_new)
  @extend_hold(:sign_with_new)
  @extend_hold(:delegate_to_new)
  @extend_hold(:sign_with_old)
  @extend_hold(:delegate_to_old)
}

// If this step is complete, counts the zone's present timing for the answers that it replaced.
fn Plan.extend_hold(edit self, action: Action) {
  claim summaries.changes_nothing_but_holds(old self, self)
  claim if replaced_by(action) is not none {
    summaries.of_extend_hold(old self, self, action, (old self).breaker_of(action))
  }

  ttl = @zone.timing.ttl(replaced_by(action) else return)
  step = @step(action) else return
  ttl_ends_at = later_of(step.ttl_ends_at, (step.completed_at else return) + ttl * 1s)
  margin = max(step.longest_margin, @zone.timing.margin)
  @note_longest(action, ttl_ends_at, margin)
  @hold_step(@breaker_of(action), ttl_ends_at + margin * 1s)
}

fn Plan.note_longest(edit self, action: Action, ttl_ends_at: Moment?, margin: Ttl) {
  claim summaries.of_note_longest(old self, self, action, ttl_ends_at, margin)

  edit step = @steps.get(action.name) else panic("the step is complete")
  step.ttl_ends_at = ttl_ends_at
  step.longest_margin = margin
}

fn Plan.hold_step(edit self, action: Action, until: Moment) {
  claim summaries.of_hold_step(old self, self, action, until)

  if edit @steps.get(action.name) is some(step) and step.ran_at is none {
    step.not_before = later_of(step.not_before, until)
  }
}
