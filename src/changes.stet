// What each event may do to a plan. Like rules.stet, this reads only a plan's data. None of it is
// built into the server.

import ./plan { Event, Plan }

// A hold is set by a postponement, and ends only with a first abort or a new rollover.
pub spec fn keeps_postponement(before: Plan, after: Plan, event: Event) -> Bool {
  after.rollover?.postponed_until == match event {
    :postpone(until) => some(until)
    :start(_) => none
    :abort if before.rollover?.aborted_at is none => none
    else => before.rollover?.postponed_until
  }
}

// The first steps' waits count from the request and the abort, so each is dated once, to the
// present.
pub spec fn keeps_dates(before: Plan, after: Plan, event: Event, now: Moment) -> Bool {
  requested_at = if event is :start(_) { some(now) } else { before.rollover?.requested_at }
  after.rollover?.requested_at == requested_at
    and after.rollover?.aborted_at == match event {
      :start(_) => none
      :abort => some(before.rollover?.aborted_at else now)
      else => before.rollover?.aborted_at
    }
}

// Only the signer says which version it serves, and nothing changes a zone's name.
pub spec fn keeps_zone(before: Plan, after: Plan, event: Event) -> Bool {
  after.zone.name == before.zone.name
    and after.zone.signer_version == match event {
      :signer_serves(_) => before.zone.version
      else => before.zone.signer_version
    }
}
