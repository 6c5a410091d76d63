// A slow model of how long a step is held. It keeps every timing that a zone has ever had, and
// works each hold out afresh from that list.

import ./dns { Ttl }
import ./plan { Action, Plan, Timing, TimingEdit }
import ./samples { at, key }

type Seconds = Int where 0 <= it <= 60

data Entry { entered_at: Moment, timing: Timing }

// A complete step, and the position of the entry that was in force at its completion.
data Completion { action: Action, completed_at: Moment, entry: Int }

data Model {
  plan: Plan,
  entries: List<Entry>,
  now: Moment = at(0),
  completions: List<Completion> = [],  // Of the latest rollover.
  waiting_since: Moment = at(0),       // The latest start, first abort or completion.
}

// Whether running `step` would break the answers that `earlier` replaced.
table breaks(step: Action, earlier: Action) -> Bool {
  :sign_with_new or :delegate_to_new | :publish_new                       => true
  :retire_old                        | :sign_with_new or :delegate_to_new => true
  :withdraw_new                      | :sign_with_old or :delegate_to_old => true
  _                                  | _                                  => false
}

fn Entry.ttl(self, replaced_by: Action) -> Ttl {
  match replaced_by {
    :publish_new => @timing.key_ttl
    :sign_with_new | :sign_with_old => @timing.max_record_ttl
    else => @timing.delegation_ttl
  }
}

fn Model.longest_from(self, first: Int, value: fn(Entry) -> Int) -> Duration {
  (@entries[first..].map(value).max() else panic("there's an entry in force")) * 1s
}

fn Model.expiry(self, done: Completion) -> Moment {
  var expires_at = done.completed_at
    + @longest_from(done.entry, entry => entry.ttl(done.action))
    + @longest_from(done.entry, entry => entry.timing.margin)

  for before in 0..done.entry {
    (old_ttl, next) = (@entries[before].ttl(done.action), @entries[before + 1])
    if next.ttl(done.action) < old_ttl {
      margin = @longest_from(before, entry => entry.timing.margin)
      expires_at = max(expires_at, next.entered_at + old_ttl * 1s + margin)
    }
  }

  expires_at
}

fn Model.due_at(self) -> Moment? {
  action = try @plan.current()
  step = try @plan.step(action)
  if step.ran_at is not none { return none }
  var due_at = @waiting_since + step.wait * 1s
  for done in @completions {
    if breaks(action, done.action) { due_at = max(due_at, @expiry(done)) }
  }

  due_at
}

// An edit of any of the TTLs and the margin, and how long passes before it.
data Edit { after: Seconds, ttls: [Seconds?; 3], margin: Seconds? }

fn Model.enter(edit self, wanted: Edit) {
  @now += wanted.after * 1s
  [key_ttl, max_record_ttl, delegation_ttl] = wanted.ttls
  fields = TimingEdit { key_ttl, max_record_ttl, delegation_ttl, margin: wanted.margin }
  @plan.apply(:edit_timing(fields), @now)
  @entries.push(Entry { entered_at: @now, timing: @plan.zone.timing })
}

// Runs the next step, or confirms the one that has run, or else starts another rollover.
fn Model.advance(edit self) {
  action = @plan.current() else {
    @plan.apply(:start(if @plan.key_set().sign_with == key(1) { key(2) } else { key(1) }), @now)
    @completions = []
    @waiting_since = @now
    return
  }

  if @plan.zone.due_at is some(due_at) {
    @now = max(@now, due_at)
    return @plan.apply(:run_if_due, @now)
  }

  @plan.apply(:signer_serves(@plan.zone.version), @now)
  @plan.apply(:parent_names(@plan.key_set().delegate_to), @now)
  @completions.push(Completion { action, completed_at: @now, entry: @entries.size - 1 })
  @waiting_since = @now
}

fn Model.abort(edit self) {
  if @plan.is_aborted() { return }
  @plan.apply(:abort, @now) catch :too_late | :no_rollover { return }
  @waiting_since = @now
}

type Turn = Int where 0 <= it <= 19

// Twenty turns are enough for two rollovers, or for one and its abort.
test "a step is held for just as long as every value that was entered calls for" (
  ttls: [Seconds; 3],
  margin: Seconds,
  turns: [[Edit?; 3]; 20],
  abort_at: Turn,
) {
  timing = Timing { key_ttl: ttls[0], max_record_ttl: ttls[1], delegation_ttl: ttls[2], margin }
  var model = Model {
    plan: samples.registered(timing),
    entries: [Entry { entered_at: at(0), timing }],
  }

  for turn, edits in turns {
    for wanted in edits {
      model.enter(wanted else continue)
      expect model.plan.zone.due_at == model.due_at()
    }

    if turn == abort_at { model.abort() } else { model.advance() }
    expect model.plan.zone.due_at == model.due_at()
  }
}
