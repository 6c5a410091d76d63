// A zone and its rollover plan, as the plain values that are stored. The code is in plan/. Every
// change is an Event, and goes through `Plan.apply`.
//
// A step *runs* when its time has come, which changes the keys that the signer is given. It's
// *complete* once the change has been confirmed, and the next step's wait counts from then.
//
// Four things can delay a plan, and the code keeps one word for each:
// - A step's *wait* is a TTL and the margin, as they were when the rollover began.
// - Its *hold* lasts until the answers that it would break have left every cache (plan/holds.stet).
// - *Settling* is the time that an abort gives a slow parent to act (plan/settling.stet).
// - A *postponement* is the operator's.

part plan/input, plan/queries, plan/apply, plan/events, plan/holds, plan/settling

import json { Json }
import sql { Row }
import ./changes
import ./dns { Dnskey, Ttl }
import ./rules

// In seconds.
pub data Timing {
  key_ttl: Ttl,
  max_record_ttl: Ttl,
  delegation_ttl: Ttl,
  margin: Ttl,            // Covers the time that a change takes to reach all of the name servers.
  parent_delay: Ttl = 0,  // How long the parent may act on a request that's no longer being made.
}

pub Timing is Json, Row

pub data Zone {
  name: dns.Name,
  first_key: Dnskey,  // The key that it was registered with.
  timing: Timing,
  version: Int = 1,          // Of its key set. Each step that runs adds one.
  signer_version: Int = 0,   // The latest that its signer has confirmed.
  due_at: Moment? = none,    // When its next step runs, if that's only a matter of time.
  start_at: Moment? = none,  // Likewise, when its schedule starts a rollover.
  lowered: LoweredTtls = LoweredTtls {},
}

pub Zone is Row

// What's left in caches from the times that one of a zone's TTLs was lowered, if it ever was.
pub data LoweredTtl {
  runs_out_at: Moment? = none,   // The latest of those edits' times plus the TTL that it replaced.
  cached_until: Moment? = none,  // The same, each with the longest margin from just before it on.
}

pub data LoweredTtls {
  keys: LoweredTtl = LoweredTtl {},
  records: LoweredTtl = LoweredTtl {},
  delegation: LoweredTtl = LoweredTtl {},
}

// A row can't have the same record three times, so this gives each field a column of its own.
pub data LoweredColumns {
  keys_ttl_ends_at: Moment?,
  keys_cached_until: Moment?,
  records_ttl_ends_at: Moment?,
  records_cached_until: Moment?,
  delegation_ttl_ends_at: Moment?,
  delegation_cached_until: Moment?,
}

pub LoweredTtls is StandIn {
  is_lossless = true

  fn stand_in(self) -> LoweredColumns {
    LoweredColumns {
      keys_ttl_ends_at: @keys.runs_out_at,
      keys_cached_until: @keys.cached_until,
      records_ttl_ends_at: @records.runs_out_at,
      records_cached_until: @records.cached_until,
      delegation_ttl_ends_at: @delegation.runs_out_at,
      delegation_cached_until: @delegation.cached_until,
    }
  }

  fn from_stand_in(take row: LoweredColumns) -> LoweredTtls? {
    LoweredTtls {
      keys: LoweredTtl { runs_out_at: row.keys_ttl_ends_at, cached_until: row.keys_cached_until },
      records: LoweredTtl {
        runs_out_at: row.records_ttl_ends_at,
        cached_until: row.records_cached_until,
      },
      delegation: LoweredTtl {
        runs_out_at: row.delegation_ttl_ends_at,
        cached_until: row.delegation_cached_until,
      },
    }
  }
}

pub data Rollover {
  old_key: Dnskey,
  new_key: Dnskey,
  // The zone's when it began, which its waits come from. Only `parent_delay` follows a raise.
  timing: Timing,
  requested_at: Moment,
  postponed_until: Moment? = none,
  aborted_at: Moment? = none,
  // When the parent will have settled after an abort, once that's known.
  parent_settled_at: Moment? = none,
  is_scheduled: Bool = false,
}

pub Rollover is Row

// In the order that they run. An abort cancels what's left of the first four, and adds a step to
// undo each one that has run.
pub table Action  | is_undo: Bool | needs_parent: Bool {
  publish_new     | false         | false
  sign_with_new   | false         | false
  delegate_to_new | false         | true
  retire_old      | false         | false
  sign_with_old   | true          | false
  delegate_to_old | true          | true
  withdraw_new    | true          | false
}

// In seconds: a TTL and the margin.
pub type Wait = Int where 0 <= it <= 4_294_967_294

pub data Step {
  wait: Wait,
  not_before: Moment? = none,  // When its hold ends.
  ran_at: Moment? = none,
  completed_at: Moment? = none,

  // Once it's complete: when the longest TTL of the answers that it replaced runs out, and the
  // longest margin that the zone has had since.
  ttl_ends_at: Moment? = none,
  longest_margin: Ttl = 0,
}

pub Step is Row

// The key that the signer would roll to next. The database deletes this along with the signer's
// key, which is the one change to a plan that isn't an Event.
pub data Offer { next_key: Dnskey }
pub Offer is Row

// In seconds.
pub type Period = Int where 1 <= it <= 2_147_483_647

pub data Schedule { period: Period, next_at: Moment, is_paused: Bool = false }
pub Schedule is Row

// It has the zone's latest rollover, whose steps are kept under their actions' names.
pub data Plan {
  zone: Zone,
  rollover: Rollover? = none,
  steps: Map<Text, Step> = Map(),
  offer: Offer? = none,
  schedule: Schedule? = none,
}
