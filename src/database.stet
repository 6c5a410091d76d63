// The tables.

import sql
import server/api_keys_sql
import server/db
import server/db_group
import server/idempotency_sql
import server/jobs_sql
import server/members_sql
import server/session_sql

pub type Migrations {}

// At startup the server runs any of these that it hasn't run before. To change a table, add a step
// at the end, and never edit one that has been released.
//
// `block_rollback` keeps older builds from starting once that step has run. Each says what harm
// such a build would do.
pub Migrations is db.Schema {
  steps = [
    db.app_id("dc5d11491760e771"),
    members_sql.create_table,
    session_sql.create_table,
    idempotency_sql.create_table,
    jobs_sql.create_calls_table,
    db_group.create_table,
    api_keys_sql.create_table,
    db.step(
      "create_zone",
      """
        create table zone (
          id bigserial primary key,
          name text not null unique,
          first_key text not null,
          key_ttl bigint not null,
          max_record_ttl bigint not null,
          delegation_ttl bigint not null,
          margin bigint not null,
          version bigint not null,
          signer_version bigint not null,
          due_at timestamptz);
        create index zone_by_due_at on zone (due_at, id) where due_at is not null
        """,
    ),
    db.step(
      "create_rollover",
      """
        create table rollover (
          zone_id bigint primary key references zone on delete cascade,
          old_key text not null,
          new_key text not null,
          requested_at timestamptz not null,
          postponed_until timestamptz,
          aborted_at timestamptz);
        create table step (
          zone_id bigint not null references rollover on delete cascade,
          action text not null,
          wait bigint not null,
          ran_at timestamptz,
          completed_at timestamptz,
          primary key (zone_id, action))
        """,
    ),
    db.step(
      "add_zone_parent_delay",
      "alter table zone add column parent_delay bigint not null default 0",
    ),

    // An older build would let a slow parent be confirmed early.
    db.step(
      "add_rollover_parent_settled_at",
      "alter table rollover add column parent_settled_at timestamptz",
    ).block_rollback(),

    // The library forgets an operator's name when they're removed, so this keeps a copy for as long
    // as the key lasts. The insert reads the library's tables as they were when it was written
    // (`stet doc MIGRATIONS.library`).
    db.step(
      "create_signer_key",
      """
        create table signer_key (
          zone_id bigint primary key references zone on delete cascade,
          key_id text not null unique references st_key on delete cascade,
          issued_by text,
          issued_at timestamptz not null);
        insert into signer_key (zone_id, key_id, issued_by, issued_at)
        select zone.id, st_key.id, st_member.name, st_key.made
        from zone
        join st_key on st_key.holder = 'tenant:device:' || zone.id
        left join st_member on st_member.id = st_key.maker
        """,
    ),

    // However a signer's key ends, its offer goes in the same statement.
    db.step(
      "create_offer",
      """
        create table offer (
          zone_id bigint primary key references signer_key on delete cascade,
          next_key text not null)
        """,
    ),

    // An older build would start rollovers without adding their keys.
    db.step(
      "create_used_key",
      """
        create table used_key (
          zone_id bigint not null references zone on delete cascade,
          key text not null,
          primary key (zone_id, key));
        insert into used_key (zone_id, key)
        select zone_id, old_key from rollover union select zone_id, new_key from rollover
        """,
    ).block_rollback(),

    // An older build wouldn't pause a schedule at an abort.
    db.step(
      "create_schedule",
      """
        create table schedule (
          zone_id bigint primary key references zone on delete cascade,
          period bigint not null,
          next_at timestamptz not null,
          is_paused boolean not null)
        """,
    ).block_rollback(),
    db.step(
      "add_zone_start_at",
      """
        alter table zone add column start_at timestamptz;
        create index zone_by_start_at on zone (start_at, id) where start_at is not null
        """,
    ),
    db.step(
      "add_rollover_is_scheduled",
      "alter table rollover add column is_scheduled boolean not null default false",
    ),

    // An older build would check a rollover's waits against the zone's timing, even once that's
    // been edited.
    db.step(
      "add_rollover_timing",
      """
        alter table rollover add column key_ttl bigint, add column max_record_ttl bigint,
          add column delegation_ttl bigint, add column margin bigint,
          add column parent_delay bigint;
        update rollover set key_ttl = zone.key_ttl, max_record_ttl = zone.max_record_ttl,
          delegation_ttl = zone.delegation_ttl, margin = zone.margin,
          parent_delay = zone.parent_delay
        from zone where zone.id = rollover.zone_id;
        alter table rollover alter key_ttl set not null, alter max_record_ttl set not null,
          alter delegation_ttl set not null, alter margin set not null,
          alter parent_delay set not null
        """,
    ).block_rollback(),
    db.step(
      "add_zone_cached_until",
      """
        alter table zone add column keys_cached_until timestamptz,
          add column records_cached_until timestamptz,
          add column delegation_cached_until timestamptz
        """,
    ),

    // An older build wouldn't hold a step for what resolvers have cached.
    db.step("add_step_not_before", "alter table step add column not_before timestamptz")
      .block_rollback(),
    db.step(
      "add_zone_ttl_ends_at",
      """
        alter table zone add column keys_ttl_ends_at timestamptz,
          add column records_ttl_ends_at timestamptz,
          add column delegation_ttl_ends_at timestamptz
        """,
    ),

    // An older build wouldn't hold a step for a value that's entered late.
    db.step(
      "add_step_longest_values",
      """
        alter table step add column ttl_ends_at timestamptz,
          add column longest_margin bigint not null default 0
        """,
    ).block_rollback(),
    db.step("fill_longest_values", fill_longest_values),

    // Its one row has the role of the latest admin, which was 1 for all of the earlier ones.
    db.step(
      "create_latest_admin",
      """
        create table latest_admin (role bigint not null);
        insert into latest_admin (role) select coalesce(max(role), 0) from st_member
        """,
    ),
  ]
}

// Fills in what holds go by (plan/holds.stet). Earlier builds kept no history of a zone's timing,
// so this takes the longest values that its rows allow for. Its five statements are, in order:
//
// 1. `create temporary table replaced` has a row for each complete step that replaced some answers.
//    - `broken_by` lists the steps that would break them.
//    - `ends_at` is when their TTL runs out. A lowered TTL does so no later than it's cached.
//    - `is_edited` says whether the rollover shows an edit. Either the zone's TTL or margin isn't
//      the planned one, or a lowered TTL outlasts the present one and isn't what set the hold.
//    - `margin` is the longest of the zone's, the rollover's, the one that the hold implies and,
//      after an edit, a guess at one that has since been replaced. Such a margin either moved the
//      hold, or was ignored for being shorter than the step's age. The guess stops at 30 days, so
//      that a long wait for a parent isn't repeated.
// 2. `update step set ttl_ends_at` stores `ends_at` and `margin` on each of those steps.
// 3. `update step set not_before` extends the hold of each step that hasn't run to their sum.
// 4. `update zone set due_at` moves the next step to the end of its hold, if the rollover shows an
//    edit. Any other hold grew by a margin at most, so its `due_at` is shown as before, and the job
//    moves it when that time comes.
// 5. `update zone set keys_ttl_ends_at` takes each lowered TTL to run out when it was cached until,
//    and has it cached for the zone's or the rollover's margin more, whichever is longer.
const fill_longest_values: Sql = """
  create temporary table replaced on commit drop as
  select step.zone_id, step.action, broken_by, ends_at, is_edited,
    least(2147483647, greatest(zone.margin, rollover.margin,
      floor(extract(epoch from held.not_before - ends_at)),
      case when is_edited then least(2592000, floor(extract(epoch from
        greatest(now(), held.not_before - lowest_ttl * interval '1 s') - step.completed_at))) end
    ))::bigint as margin
  from step
  join zone on zone.id = step.zone_id
  join rollover on rollover.zone_id = step.zone_id
  join lateral (values
    ('publish_new', array['sign_with_new', 'delegate_to_new'],
      zone.key_ttl, rollover.key_ttl, keys_cached_until),
    ('sign_with_new', array['retire_old'],
      zone.max_record_ttl, rollover.max_record_ttl, records_cached_until),
    ('delegate_to_new', array['retire_old'],
      zone.delegation_ttl, rollover.delegation_ttl, delegation_cached_until),
    ('sign_with_old', array['withdraw_new'],
      zone.max_record_ttl, rollover.max_record_ttl, records_cached_until),
    ('delegate_to_old', array['withdraw_new'],
      zone.delegation_ttl, rollover.delegation_ttl, delegation_cached_until)
  ) as kind (action, broken_by, ttl, planned_ttl, cached_until) on kind.action = step.action
  join step held on held.zone_id = step.zone_id and held.action = broken_by[1]
  cross join lateral (
    select greatest(step.completed_at + ttl * interval '1 s', cached_until) as ends_at,
      case when cached_until is null then planned_ttl else 0 end as lowest_ttl,
      (ttl, zone.margin) <> (planned_ttl, rollover.margin)
        or (cached_until > step.completed_at + ttl * interval '1 s'
          and cached_until is distinct from held.not_before) as is_edited
  ) as known
  where step.completed_at is not null;

  update step set ttl_ends_at = ends_at, longest_margin = margin
  from replaced where (replaced.zone_id, replaced.action) = (step.zone_id, step.action);

  update step set not_before = greatest(not_before, (
    select max(ends_at + margin * interval '1 s') from replaced
    where replaced.zone_id = step.zone_id and step.action = any(broken_by)))
  where ran_at is null;

  update zone set due_at = greatest(due_at, (
    select not_before from step join rollover using (zone_id)
    where zone_id = zone.id and completed_at is null
      and (action in ('sign_with_old', 'delegate_to_old', 'withdraw_new')) = (aborted_at is not null)
    order by array_position(array['publish_new', 'sign_with_new', 'delegate_to_new', 'retire_old',
      'sign_with_old', 'delegate_to_old', 'withdraw_new'], action)
    limit 1))
  where due_at is not null and id in (select zone_id from replaced where is_edited);

  update zone set
    keys_ttl_ends_at = keys_cached_until,
    records_ttl_ends_at = records_cached_until,
    delegation_ttl_ends_at = delegation_cached_until,
    keys_cached_until = keys_cached_until + longest.margin,
    records_cached_until = records_cached_until + longest.margin,
    delegation_cached_until = delegation_cached_until + longest.margin
  from (
    select id, greatest(zone.margin, rollover.margin) * interval '1 s' as margin
    from zone left join rollover on zone_id = id
  ) as longest
  where longest.id = zone.id
  """
