// The operators' routes for zones and their rollovers.

import json { Json }
import server/db { Page, Tx }
import server/http { Created }
import server/owned
import server/verbs { Verbs }
import ./access { Operator }
import ./dns { NewKey }
import ./plan { Awaited, Event, NewTiming, Period, Plan, TimingEdit }
import ./signers
import ./store { ZoneId }
import ./views { ZoneView }

pub fn add_routes(edit router: http.Router<Text>) {
  router.change("POST /zones", register)
  router.query("GET /zones", list)
  router.query("GET /zones/:name", show)
  router.change("DELETE /zones/:name", remove)
  router.change("POST /zones/:name/timing", edit_timing)
  router.change("POST /zones/:name/rollover", start)
  router.change("POST /zones/:name/rollover/postpone", postpone)
  router.change("POST /zones/:name/rollover/abort", abort)
  router.change("POST /zones/:name/delegation", confirm_delegation)
  router.change("POST /zones/:name/schedule", set_schedule)
  router.change("DELETE /zones/:name/schedule", remove_schedule)
}

fn view(edit tx: Tx, id: ZoneId, whole: Plan) -> ZoneView {
  views.zone(id, whole, store.signer_key(edit tx, id))
}

data NewZone is Json { name: dns.Name, key: NewKey, timing: NewTiming }

fn register(_: Operator, edit tx: Tx, new: NewZone) -> Created<ZoneView> {
  id = store.add_zone(edit tx, new.name, new.key, new.timing.to_timing())
  Created(view(edit tx, id, store.load(edit tx, id)))
}

data Filter { waiting_for: Awaited? }
Filter is http.Query { null_is_none = false }

fn list(_: Operator, edit tx: Tx, filter: Filter, paging: owned.Wanted<100>) -> Page<ZoneView> {
  ids = store.zone_ids(edit tx, filter.waiting_for, paging.page())
  Page { items: ids.items.map(id => view(edit tx, id, store.load(edit tx, id))), next: ids.next }
}

fn show(_: Operator, edit tx: Tx, name: dns.Name) -> ZoneView {
  id = store.zone_named(edit tx, name)
  view(edit tx, id, store.load(edit tx, id))
}

fn remove(_: Operator, edit tx: Tx, name: dns.Name) {
  id = store.zone_named(edit tx, name)
  store.remove_zone(edit tx, id)
  signers.sign_out(edit tx, id)
}

// Whether this event, and no other, was applied to the zone with this name, and the reply shows the
// plan that was then stored.
spec fn was_applied(name: dns.Name, event: Event, reply: ZoneView) -> Bool {
  store.apply.calls.size == 1 and any store.apply(_, id, applied) returned saved {
    store.zone_named(_, name) returned id
      and applied == event
      and any store.signer_key(_, zone) returned issued {
        zone == id and reply == views.zone(id, saved, issued)
      }
  }
}

fn apply(edit tx: Tx, name: dns.Name, event: Event) -> ZoneView {
  id = store.zone_named(edit tx, name)
  view(edit tx, id, store.apply(edit tx, id, event))
}

fn edit_timing(_: Operator, edit tx: Tx, name: dns.Name, wanted: TimingEdit) -> ZoneView {
  claim if succeeds { was_applied(name, :edit_timing(wanted), result) }

  apply(edit tx, name, :edit_timing(wanted))
}

// A null is refused, so that a script which has lost its key doesn't take the offer instead.
data NewRollover { new_key: NewKey? }
NewRollover is Json { null_is_none = false }

fn start(_: Operator, edit tx: Tx, name: dns.Name, new: NewRollover) -> Created<ZoneView> {
  claim if succeeds { was_applied(name, :start(new.new_key), result.value) }

  Created(apply(edit tx, name, :start(new.new_key)))
}

data Postponement is Json { until: Moment }

fn postpone(_: Operator, edit tx: Tx, name: dns.Name, wanted: Postponement) -> ZoneView {
  claim if succeeds { was_applied(name, :postpone(wanted.until), result) }

  apply(edit tx, name, :postpone(wanted.until))
}

fn abort(_: Operator, edit tx: Tx, name: dns.Name) -> ZoneView {
  claim if succeeds { was_applied(name, :abort, result) }

  apply(edit tx, name, :abort)
}

data Delegation is Json { ds: Text }

// The operator has seen the parent serve this record.
fn confirm_delegation(_: Operator, edit tx: Tx, name: dns.Name, seen: Delegation) -> ZoneView {
  claim if succeeds {
    any store.apply(_, _, event) returned _ {
      event is :parent_names(named)
        and dns.is_same_ds(named.ds(name), seen.ds)
        and was_applied(name, event, result)
    }
  }

  id = store.zone_named(edit tx, name)
  published = store.load(edit tx, id).key_set().publish
  key = published.first_where(one => dns.is_same_ds(one.ds(name), seen.ds))
    else fail store.to_error(:wrong_delegation)
  view(edit tx, id, store.apply(edit tx, id, :parent_names(key)))
}

data NewSchedule { period: Period, next_at: Moment? }

NewSchedule is Json {
  period as "every"
  null_is_none = false
}

fn set_schedule(_: Operator, edit tx: Tx, name: dns.Name, new: NewSchedule) -> ZoneView {
  claim if succeeds {
    was_applied(name, :set_schedule(new.period, new.next_at), result)
  }

  apply(edit tx, name, :set_schedule(new.period, new.next_at))
}

fn remove_schedule(_: Operator, edit tx: Tx, name: dns.Name) {
  claim if succeeds {
    store.apply.calls.size == 1 and any store.apply(_, id, event) returned _ {
      store.zone_named(_, name) returned id and event is :remove_schedule
    }
  }

  id = store.zone_named(edit tx, name)
  _ = store.apply(edit tx, id, :remove_schedule)
}
