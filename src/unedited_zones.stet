// A hold delays no step of a zone whose timing is never edited. None of this is built into the
// server.

import ./plan { Action, Event, LoweredTtl, LoweredTtls, Plan }
import ./rules { completed_at, planned }

// Whether the zone's timing is as its rollover was planned, and no step is held beyond its wait.
// That's so of a zone that has just been registered.
spec fn is_unedited(plan: Plan) -> Bool {
  unlowered = LoweredTtl { runs_out_at: none, cached_until: none }
  plan.zone.lowered == LoweredTtls { keys: unlowered, records: unlowered, delegation: unlowered }
    and planned(plan) == plan.zone.timing
    and every action: Action { is_held_within_wait(plan, action) }
}

spec fn is_held_within_wait(plan: Plan, action: Action) -> Bool {
  step = plan.steps.get(action.name) else return true
  held = step.not_before else return true
  since = match action {
    :sign_with_new => completed_at(plan, :publish_new)
    :retire_old => completed_at(plan, :delegate_to_new) else completed_at(plan, :sign_with_new)
    :withdraw_new => completed_at(plan, :delegate_to_old) else completed_at(plan, :sign_with_old)
    else => none
  }

  since is some(completed) and held <= completed + step.wait * 1s
}

pub fn only_edits_delay_steps(edit plan: Plan, event: Event, now: Moment) {
  require rules.is_valid(plan), event is not :edit_timing(_)
  claim if succeeds and is_unedited(old plan) { is_unedited(plan) }

  plan.apply(event, now)
}
