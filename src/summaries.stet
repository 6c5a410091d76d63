// What each helper of `Plan.apply` does, so that its proof needn't look inside them. These add no
// rule to changes.stet's, and only shorten that proof. Read the warning above `Plan.apply` before
// you change one. None of this is built into the server.

import ./changes {
  completes, keeps_dates, keeps_parent_settled_at, keeps_planned_timing, keeps_postponement,
  keeps_schedule, keeps_timing, keeps_zone, last_of, longest_margin, remembers_lowered_ttls,
  ttl_ends_at,
}
import ./dns { Ttl }
import ./plan { Action, Event, Plan, TimingEdit }
import ./rules { completed_at, has_run, not_before, ran_at }

// ## What several helpers have in common

// A confirmation or an edit starts nothing, runs no step, and leaves the keys and requests alone.
pub spec fn starts_and_runs_nothing(before: Plan, after: Plan, event: Event, now: Moment) -> Bool {
  keeps_zone(before, after, event)
    and keeps_timing(before, after, event)
    and keeps_planned_timing(before, after, event)
    and remembers_lowered_ttls(before, after, event, now)
    and rules.has_same_keys(before, after)
    and after.zone.version == before.zone.version
    and after.offer == before.offer
    and after.rollover?.requested_at == before.rollover?.requested_at
    and after.rollover?.aborted_at == before.rollover?.aborted_at
    and after.rollover?.postponed_until == before.rollover?.postponed_until
    and every action: Action { ran_at(after, action) == ran_at(before, action) }
}

pub spec fn obeys_rules_on_times(before: Plan, after: Plan, event: Event, now: Moment) -> Bool {
  rules.records_truly(before, after, event, now)
    and completes(before, after, event, now)
    and keeps_schedule(before, after, event, now)
    and keeps_parent_settled_at(before, after, event, now)
    and changes.holds_for_caches(before, after, event, now)
}

pub spec fn changes_nothing_but_holds(before: Plan, after: Plan) -> Bool {
  identical(after, Plan { ..before, steps: after.steps })
    and (rules.is_valid(after) or not rules.is_valid(before))
    and every action: Action {
      is_same_step(before, after, action)
        and completed_at(after, action) == completed_at(before, action)
    }
}

spec fn is_same_step(before: Plan, after: Plan, action: Action) -> Bool {
  after.steps.get(action.name)?.wait == before.steps.get(action.name)?.wait
    and ran_at(after, action) == ran_at(before, action)
}

spec fn has_same_longest(before: Plan, after: Plan, step: Action) -> Bool {
  ttl_ends_at(after, step) == ttl_ends_at(before, step)
    and longest_margin(after, step) == longest_margin(before, step)
}

spec fn raises_one_not_before(before: Plan, after: Plan, held: Action, until: Moment?) -> Bool {
  every action: Action {
    is_held = action == held and before.steps.has(held.name) and not has_run(before, held)
    not_before(after, action)
      == last_of(not_before(before, action), if is_held { until } else { none })
  }
}

// ## One helper each, which they're named for

pub spec fn of_set_timing(before: Plan, after: Plan, event: Event, now: Moment) -> Bool {
  identical(after, Plan { ..before, zone: after.zone })
    and keeps_zone(before, after, event)
    and keeps_timing(before, after, event)
    and remembers_lowered_ttls(before, after, event, now)
    and after.zone.first_key == before.zone.first_key
    and after.zone.version == before.zone.version
}

// The rules each take an event, but this helper runs once the zone has its new timing. What's left
// of any edit by then is just what an edit that names no field would do.
pub spec fn of_follow_raised_parent_delay(before: Plan, after: Plan, now: Moment) -> Bool {
  event = Event.edit_timing(TimingEdit {})
  identical(after, Plan { ..before, rollover: after.rollover, steps: after.steps })
    and keeps_planned_timing(before, after, event)
    and rules.has_same_keys(before, after)
    and keeps_dates(before, after, event, now)
    and keeps_postponement(before, after, event, now)
    and (if rules.is_valid(before) {
      keeps_parent_settled_at(before, after, event, now) and completes(before, after, event, now)
    })
    and every action: Action {
      is_same_step(before, after, action)
        and has_same_longest(before, after, action)
        and not_before(after, action) == not_before(before, action)
    }
}

pub spec fn of_hold_step(before: Plan, after: Plan, held: Action, until: Moment) -> Bool {
  changes_nothing_but_holds(before, after)
    and raises_one_not_before(before, after, held, until)
    and every action: Action { has_same_longest(before, after, action) }
}

pub spec fn of_note_longest(
  before: Plan,
  after: Plan,
  step: Action,
  ends_at: Moment?,
  margin: Ttl,
) -> Bool {
  changes_nothing_but_holds(before, after)
    and ttl_ends_at(after, step) == ends_at
    and longest_margin(after, step) == margin
    and every action: Action {
      not_before(after, action) == not_before(before, action)
        and (action == step or has_same_longest(before, after, action))
    }
}

pub spec fn of_complete_step(before: Plan, after: Plan, step: Action, at: Moment) -> Bool {
  identical(after, Plan { ..before, steps: after.steps }) and every action: Action {
    is_same_step(before, after, action)
      and has_same_longest(before, after, action)
      and not_before(after, action) == not_before(before, action)
      and completed_at(after, action)
        == if action == step { some(at) } else { completed_at(before, action) }
  }
}

pub spec fn of_begin_hold(before: Plan, after: Plan, step: Action, held: Action) -> Bool {
  (known, ttl) = (changes.lowered(before, step), changes.replaced_ttl(before, step))
  margin = before.zone.timing.margin
  ends_at = last_of(known.runs_out_at, completed_at(before, step).map(at => at + ttl * 1s))
  until = last_of(known.cached_until, ends_at.map(end => end + margin * 1s))
  ttl_ends_at(after, step) == ends_at
    and longest_margin(after, step) == margin
    and raises_one_not_before(before, after, held, until)
    and every action: Action { action == step or has_same_longest(before, after, action) }
}

pub spec fn of_extend_hold(before: Plan, after: Plan, step: Action, held: Action) -> Bool {
  until = changes.new_expiry(before, after, step, is_edit: true)
  changes.keeps_longest(before, after, step, is_edit: true)
    and raises_one_not_before(before, after, held, until)
    and every action: Action { action == step or has_same_longest(before, after, action) }
}

pub spec fn of_complete_if_run(before: Plan, after: Plan, step: Action, now: Moment) -> Bool {
  identical(after, Plan { ..before, steps: after.steps, schedule: after.schedule })
    and (if rules.is_valid(before) {
      changes.carries_schedule(before, after, pauses: false)
        and every action: Action { changes.updates_hold(before, after, action, is_edit: false) }
    })
    and every action: Action {
      completed = if action == step and ran_at(before, step) is some(ran) {
        some(max(now, ran))
      } else {
        completed_at(before, action)
      }

      is_same_step(before, after, action) and completed_at(after, action) == completed
    }
}
