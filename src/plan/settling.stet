// A parent may still have a request for the new key in its queue when a rollover is aborted. Until
// it gets to that, it serves the old record just as if nothing were pending. So it can't be
// confirmed until it has *settled*, which is `parent_delay` after the signer stops asking.

part of plan

fn Plan.parent_must_settle(self) -> Bool {
  @rollover is some(rollover)
    and rollover.timing.parent_delay > 0
    and @has_run(:delegate_to_old)
    and @completed_at(:delegate_to_new) is none
}

fn Plan.parent_may_still_act(self, now: Moment) -> Bool {
  settled_at = @rollover?.parent_settled_at else return @parent_must_settle()
  now < settled_at
}

// The signer has stopped asking for the new key. As with a step's wait, a repeat changes nothing,
// and a clock that has been set back doesn't bring the time forward.
fn Plan.date_settling(edit self, now: Moment) {
  ran_at = @step(:delegate_to_old)?.ran_at else panic("settling begins with that step")
  edit rollover = @rollover else panic("a step has run")
  settled_at = max(now, ran_at) + rollover.timing.parent_delay * 1s
  if rollover.parent_settled_at is none { rollover.parent_settled_at = settled_at }
}

// Until the new key is withdrawn, an abort outwaits the slowest parent that it's been told of.
fn Plan.follow_raised_parent_delay(edit self, now: Moment) {
  claim if rules.is_valid(old self) { rules.is_valid(self) }
  claim summaries.of_follow_raised_parent_delay(old self, self, now)

  if @has_run(:withdraw_new) { return }
  edit rollover = @rollover else return
  added = @zone.timing.parent_delay - rollover.timing.parent_delay
  if added <= 0 { return }
  rollover.timing.parent_delay = @zone.timing.parent_delay
  rollover.parent_settled_at = rollover.parent_settled_at.map(at => at + added * 1s)

  // With no delay, the signer's confirmation wasn't dated, and it won't send another.
  if @parent_must_settle() and @zone.signer_version == @zone.version { @date_settling(now) }

  // Seeing the old record proved nothing, if the parent could still act on the new one.
  if @completed_at(:delegate_to_old) is some(seen_at) and @parent_may_still_act(seen_at) {
    @steps[Action.delegate_to_old.name].completed_at = none
  }
}
