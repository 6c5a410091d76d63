// Reads and writes the zones and their plans, and counts the admins.

import error
import json { Json }
import sql { Row }
import server/db { Tx }
import server/db_group
import server/jobs_sql
import server/row
import server/row_ids { Id }
import server/tables
import ./changes
import ./dns { Dnskey, NewKey }
import ./plan {
  Action, Awaited, Event, Offer, Period, Plan, Refusal, Rollover, Schedule, Step, Timing, Zone,
}
import ./rules

pub type Zones {}
Zones is tables.Shared { name = "zone" }

pub Zones is row_ids.Table {
  Key = Int
  fn column() -> row_ids.Column { Zones.whole().ids_in("id") }
}

type Rollovers {}
Rollovers is tables.Shared { name = "rollover" }

type Steps {}
Steps is tables.Shared { name = "step" }

type SignerKeys {}
SignerKeys is tables.Shared { name = "signer_key" }

type Offers {}
Offers is tables.Shared { name = "offer" }

type Schedules {}
Schedules is tables.Shared { name = "schedule" }

// Each key that a zone has been offered, or has begun to roll to. These pile up for as long as the
// zone lasts, so they aren't loaded with its plan.
type UsedKeys {}
UsedKeys is tables.Shared { name = "used_key" }

type LatestAdmin {}
LatestAdmin is tables.Shared { name = "latest_admin" }

// Returns a role above every earlier admin's, even if several servers are adding one at once.
pub fn next_admin_role(edit tx: Tx) -> Int {
  row.required(
    tx.execute_one<Int>("update {LatestAdmin.rows()} set role = role + 1 returning role")
  )
}

pub type ZoneId = Id<Zones>

pub fn add_zone(edit tx: Tx, name: dns.Name, key: NewKey, timing: Timing) -> ZoneId {
  proved require changes.is_within_limit(timing, none)

  zone = Zone { name, first_key: key, timing }
  tx.execute_one<ZoneId>("""
    insert into {Zones.rows()}
      (name, first_key, key_ttl, max_record_ttl, delegation_ttl, margin, parent_delay, version,
        signer_version)
    values ({name}, {key}, {timing.key_ttl}, {timing.max_record_ttl}, {timing.delegation_ttl},
      {timing.margin}, {timing.parent_delay}, {zone.version}, {zone.signer_version})
    on conflict (name) do nothing returning id
    """)
    else fail error.conflict("That zone is already registered.", code: "zone_exists")
}

pub fn zone_named(edit tx: Tx, name: dns.Name) -> ZoneId {
  error.found(tx.one<ZoneId>("select id from {Zones.rows()} where name = {name}"))
}

data Listed is Row { id: ZoneId, name: Text }

// In order of name.
pub fn zone_ids(edit tx: Tx, waiting_for: Awaited?, wanted: db.PageRequest) -> db.Page<ZoneId> {
  page = match waiting_for {
    none => tx.page<Listed>(Zones.rows(), "name", wanted)
    some(awaited) => tx.page<Listed>(zones_waiting_for(awaited), "name", wanted)
  }

  db.Page { items: page.items.map(zone => zone.id), next: page.next }
}

// The two cases are `Plan.awaited` and `Plan.awaited_by_schedule`, in SQL so that a page is full
// without loading every plan. filter.tests checks that they agree.
fn zones_waiting_for(awaited: Awaited) -> sql.Rows<Listed> {
  undoing = Action.all.filter(action => action.is_undo).map(action => copy action.name)
  """
    select zone.id, zone.name from {Zones.rows()}
    left join {Offers.rows()} on offer.zone_id = zone.id
    left join {Schedules.rows()} on schedule.zone_id = zone.id
    left join (
      select step.zone_id, bool_or(step.ran_at is not null) as has_run
      from {Steps.rows()} join {Rollovers.rows()} on rollover.zone_id = step.zone_id
      where step.completed_at is null
        and (step.action = any({undoing}::text[])) = (rollover.aborted_at is not null)
      group by step.zone_id
    ) under_way on under_way.zone_id = zone.id
    where {awaited.name} in (
      case
        when under_way.zone_id is null then null
        when not under_way.has_run then 'time'
        when zone.signer_version <> zone.version then 'signer'
        else 'parent'
      end,
      case
        when schedule.zone_id is null then null
        when schedule.is_paused then 'operator'
        when under_way.zone_id is not null then 'rollover'
        when offer.zone_id is null then 'key'
        else 'time'
      end)
    """
}

// A zone has to stay until its rollover has ended, since its plan says what may be cached.
pub fn remove_zone(edit tx: Tx, id: ZoneId) {
  claim before Tx.must_change(_, _) {
    last load(_, id) returned whole
      and if rules.is_valid(whole) { not rules.has_unfinished_step(whole) }
  }

  if load(edit tx, id).current() is not none { fail to_error(:rollover_under_way) }
  tx.must_change("delete from {Zones.rows()} where id = {id}")
}

// `issued_by` is none if the operator was removed before their name was first kept.
pub data SignerKey { issued_by: Text?, issued_at: Moment }
pub SignerKey is Row
pub SignerKey is Json { writes_null = true }

// The row is deleted with the key, so revoke the zone's last key first.
pub fn record_signer_key(edit tx: Tx, id: ZoneId, key_id: Str, issued_by: Str) {
  tx.execute("""
    insert into {SignerKeys.rows()} (zone_id, key_id, issued_by, issued_at)
    values ({id}, {key_id}, {issued_by}, now())
    """)
}

pub fn signer_key(edit tx: Tx, id: ZoneId) -> SignerKey? {
  tx.one<SignerKey>("select issued_by, issued_at from {SignerKeys.rows()} where zone_id = {id}")
}

pub fn was_used(edit tx: Tx, id: ZoneId, key: Dnskey) -> Bool {
  tx.one<ZoneId>("select zone_id from {UsedKeys.rows()} where zone_id = {id} and key = {key}")
    is not none
}

fn record_use(edit tx: Tx, id: ZoneId, key: Dnskey) {
  tx.execute("""
    insert into {UsedKeys.rows()} (zone_id, key) values ({id}, {key})
    on conflict (zone_id, key) do nothing
    """)
}

// A zone's row with its offer's and its schedule's, which saves two queries.
data JoinedZone is Row {
  zone: Zone,
  next_key: Dnskey?,
  period: Period?,
  next_at: Moment?,
  is_paused: Bool?,
}

fn JoinedZone.schedule(self) -> Schedule? {
  Schedule { period: try @period, next_at: try @next_at, is_paused: try @is_paused }
}

data NamedStep is Row { action: Text, step: Step }

pub fn load(edit tx: Tx, id: ZoneId) -> Plan {
  joined = error.found(tx.one<JoinedZone>("""
    select * from {Zones.rows()}
    left join {Offers.rows()} on offer.zone_id = zone.id
    left join {Schedules.rows()} on schedule.zone_id = zone.id
    where zone.id = {id}
    """))
  rollover = tx.one<Rollover>("select * from {Rollovers.rows()} where zone_id = {id}")
  steps = tx.all<NamedStep>("select * from {Steps.rows()} where zone_id = {id}")
  Plan {
    zone: joined.zone,
    rollover,
    steps: Map.of(steps, named => (copy named.action, named.step)),
    offer: joined.next_key.map(next_key => Offer { next_key }),
    schedule: joined.schedule(),
  }
}

fn plan_tables(edit whole: Plan, edit tables: db_group.Tables) {
  tables.required_row("zone (id)", edit whole.zone)
  tables.row("rollover (zone_id)", edit whole.rollover)
  tables.rows_by_text("step (zone_id, action)", edit whole.steps)
  tables.row("offer (zone_id)", edit whole.offer)
  tables.row("schedule (zone_id)", edit whole.schedule)
}

// The only way to change a plan. Returns the plan as it's now stored.
pub fn apply(edit tx: Tx, id: ZoneId, event: Event) -> Plan {
  // It applies this event and no other, at the database's time, and saves once.
  claim before Plan.apply(_, applied, at) { applied == event and last database_now returned at }
  claim if succeeds { db_group.update returned _ }
  claim db_group.update.calls.size <= 1
  claim before db_group.key(values) { values == ["{id}"] }

  // A key that's offered, or named by a start, is recorded in the same transaction.
  claim if succeeds and event is :offer(used, _) | :start(some(used)) {
    record_use(_, id, used) returned _
  }

  // db_group checks this before each commit.
  claim if succeeds { rules.is_valid(result) }

  // The job locks the zone's row before it gets here, so take that lock first or risk a deadlock.
  zone = error.found(tx.one<Zone>("select * from {Zones.rows()} where id = {id} for update"))
  now = database_now(edit tx)

  key = db_group.key(["{id}"])
  (_, saved) = db_group.update(edit tx, key, Plan { zone }, plan_tables, rules.is_valid, whole => {
    // What's saved is just what the event makes of what was loaded, so Plan.apply's claims hold of
    // it.
    claim if succeeds { identical(whole, changes.applied(old whole, event, now)) }

    whole.apply(event, now) catch refusal { fail to_error(refusal) }
  })

  if event is :offer(used, _) | :start(some(used)) { record_use(edit tx, id, used) }
  saved
}

// This is when the transaction began. That's after any confirmation that it records was sent, and
// before any step that it runs can be seen, so it errs on the safe side of both.
fn database_now(edit tx: Tx) -> Moment { row.required(tx.one<Moment>("select now()")) }

// Runs each zone's next step when its time comes, until the server stops. A step and the clearing
// of its time are one transaction, so a crash leaves both or neither.
pub fn run_due_steps() {
  jobs_sql.times(Zones.whole(), "due_at", key: "id").when_due(run_step)
}

fn run_step(_: Text, edit tx: Tx, key: Str) {
  claim if succeeds {
    apply.calls.size == 1 and any apply(_, zone, event) returned _ {
      zone.value == key.to_int() and event is :run_if_due
    }
  }

  saved = apply(edit tx, zone_keyed(key), :run_if_due)
  if saved.zone.due_at is none and saved.current() is some(action) {
    tx.log_after_commit("zone {saved.zone.name}: ran {action}, for version {saved.zone.version}")
  }
}

// Likewise starts each scheduled rollover. If its offer has gone with the signer's key, this only
// clears the time.
pub fn start_due_rollovers() {
  jobs_sql.times(Zones.whole(), "start_at", key: "id").when_due(start_rollover)
}

fn start_rollover(_: Text, edit tx: Tx, key: Str) {
  claim if succeeds {
    apply.calls.size == 1 and any apply(_, zone, event) returned _ {
      zone.value == key.to_int() and event is :start_if_due
    }
  }

  saved = apply(edit tx, zone_keyed(key), :start_if_due)
  if saved.current() is not none {
    tx.log_after_commit("zone {saved.zone.name}: started a scheduled rollover")
  }
}

fn zone_keyed(key: Str) -> ZoneId { ZoneId(key.to_int() else panic("a zone's id is an integer")) }

pub fn to_error(refusal: Refusal) -> error.Error {
  match refusal {
    :rollover_under_way => error.conflict("A rollover is under way.", code: "rollover_under_way")
    :no_key_offered => error.conflict("The signer hasn't offered a key.", code: "no_key_offered")
    :same_key => error.conflict("The zone already has that key.", code: "same_key")
    :other_algorithm =>
      error.conflict("The new key has to have the old one's algorithm.", code: "other_algorithm")
    :wrong_version => error.conflict("Fetch the key set again.", code: "wrong_version")
    :version_ahead => error.conflict(
      "The zone hasn't reached that version. Keep serving your present keys, and tell an operator.",
      code: "version_ahead",
    )
    :wrong_delegation => error.conflict(
      "That isn't the record that the parent was asked for.",
      code: "wrong_delegation",
    )
    :signer_behind =>
      error.conflict("The signer hasn't confirmed the latest key set.", code: "signer_behind")
    :parent_may_still_act => error.conflict(
      "The parent may still act on the request for the new key.",
      code: "parent_may_still_act",
    )
    :no_rollover => error.conflict("No rollover is under way.", code: "no_rollover")
    :time_has_passed => error.bad_request("That time has passed.", code: "time_has_passed")
    :too_late => error.conflict("The rollover's last step has run.", code: "too_late")
    :key_used => error.conflict("The zone has already used that key.", code: "key_used")
    :offer_held => error.conflict("Another key is on offer.", code: "offer_held")
  }
}
