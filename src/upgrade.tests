// Starts the real server on rows that an earlier version wrote.

import json
import keys
import sql
import server/scenarios { TestClient, becomes_true, move_clock }
import server/test_db
import ./samples { cut_rsa_text, whole_rsa_text }
import ./scene {
  abort, await_step, database_now, edit_timing, expect_runs_at, finish_steps, is_conflict, log_in,
  new_signer, offer, rollover_field, rollover_time, shown, signer_with, waits, with_rows_from,
}

with scenarios
with Keys, keys.KeyChecks = scene.fake_keys()

const zone_with_cut_key: Sql = """
  insert into zone
    (name, first_key, key_ttl, max_record_ttl, delegation_ttl, margin, version, signer_version)
  values ('example.com', '257 3 8 AwEAAcHB' || repeat('wcHB', 82), 20, 30, 40, 5, 1, 1)
  """

// Its new key is the longest that was allowed, and all zeros.
const rollover_to_zeros: Sql = """
  insert into rollover (zone_id, old_key, new_key, requested_at)
  select id, first_key, '257 3 8 ' || repeat('AAAA', 342) || 'AA==', now() from zone;
  insert into step (zone_id, action, wait, ran_at)
  select id, action, wait, ran_at from zone, (values ('publish_new', 0, now()),
    ('sign_with_new', 25, null), ('delegate_to_new', 0, null), ('retire_old', 45, null))
    as planned (action, wait, ran_at);
  update zone set version = 2
  """

fn expect_ended(admin: TestClient, signer: TestClient, status: Str, key: Str) {
  expect rollover_field(admin, "status") == status
  expect signer.get("/signer/keys").json_at("publish") == json.encode([key])
}

fn roll_to_whole_key(admin: TestClient, signer: TestClient) {
  body = json.object().put("new_key", whole_rsa_text()).finish()
  retrying = admin.with_header("idempotency-key", "roll")
  for _ in 0..2 {
    expect retrying.post("/zones/example.com/rollover", body).status() == 201
  }

  finish_steps(admin, signer, 4)
  expect_ended(admin, signer, "completed", whole_rsa_text())
}

test "a zone with a stored key that was cut short is listed, served and rolled" {
  with_rows_from(:first, [zone_with_cut_key], () => {
    admin = log_in()
    listed = admin.get("/zones")
    expect listed.text_at("items.0.key_set.sign_records_with") == cut_rsa_text()
    expect listed.int_at("items.0.timing.parent_delay") == 0

    signer = new_signer(admin)
    expect signer.get("/signer/keys").text_at("publish.0") == cut_rsa_text()
    roll_to_whole_key(admin, signer)
  })
}

test "a stored rollover between damaged keys can finish or abort, and another can follow" {
  is_aborted = each(false, true)
  with_rows_from(:first, [zone_with_cut_key, rollover_to_zeros], () => {
    admin = log_in()
    signer = new_signer(admin)
    if is_aborted {
      expect abort(admin).status() == 200
      finish_steps(admin, signer, 1)
      expect_ended(admin, signer, "aborted", cut_rsa_text())
    } else {
      finish_steps(admin, signer, 4)
      expect_ended(admin, signer, "completed", samples.rsa_text([0; 1_027], 0))
    }

    roll_to_whole_key(admin, signer)
  })
}

// Ann has issued the key of zone 1, and someone who has since been removed issued that of zone 2.
const signers_keys: Sql = """
  insert into zone
    (name, first_key, key_ttl, max_record_ttl, delegation_ttl, margin, version, signer_version)
  select other, first_key, 20, 30, 40, 5, 1, 1
  from zone, unnest(array['gone.example', 'keyless.example']) as other;
  insert into st_member (id, name, login_name, stamp) values ('m1', 'Ann', 'ann', '');
  insert into st_key (id, sum, holder, maker, scopes, name, made, kind) values
    ('k1', '1', 'tenant:device:1', 'm1', '', 'signer', '2026-01-02T03:04:05Z', 'device'),
    ('k2', '2', 'tenant:device:2', 'm2', '', 'signer', '2026-06-07T08:09:10Z', 'device')
  """

test "a signer's key from an earlier version shows as much as is known of its issue" {
  with_rows_from(:first, [zone_with_cut_key, signers_keys], () => {
    admin = log_in()
    expect admin.delete("/operators/m1").status() == 204
    listed = admin.get("/zones")
    expect listed.json_at("items.0.signer_key")
      == `{"issued_by":"Ann","issued_at":"2026-01-02T03:04:05.000Z"}`
    expect listed.json_at("items.1.signer_key")
      == `{"issued_by":null,"issued_at":"2026-06-07T08:09:10.000Z"}`
    expect listed.json_at("items.2.signer_key") == "null"

    _ = new_signer(admin, "gone.example")
    expect admin.get("/zones/gone.example").text_at("signer_key.issued_by") == "admin"
  })
}

// The zone was registered with key A and rolled to B, and has begun to publish C.
const rolling_from_b_to_c: Sql = """
  insert into zone
    (name, first_key, key_ttl, max_record_ttl, delegation_ttl, margin, version, signer_version)
  values ('example.com', '257 3 13 ' || repeat('QUFB', 21) || 'QQ==', 3600, 3600, 86400, 600, 6, 5);
  insert into rollover (zone_id, old_key, new_key, requested_at)
  select id, '257 3 13 ' || repeat('QkJC', 21) || 'Qg==',
    '257 3 13 ' || repeat('Q0ND', 21) || 'Qw==', now() from zone;
  insert into step (zone_id, action, wait, ran_at)
  select id, action, wait, ran_at from zone, (values ('publish_new', 0, now()),
    ('sign_with_new', 4200, null), ('delegate_to_new', 0, null), ('retire_old', 87000, null))
    as planned (action, wait, ran_at)
  """

test "a zone from before offers goes on rolling, and the keys that it had on record are used" {
  with_rows_from(:before_offers, [rolling_from_b_to_c], () => {
    admin = log_in()
    signer = new_signer(admin)
    zone = scene.shown(admin)
    expect zone.json_at("next_key") == "null" and zone.json_at("schedule") == "null"
    expect zone.json_at("rollover.scheduled") == "false"
    scene.finish_steps(admin, signer, 4)
    expect rollover_field(admin, "status") == "completed"

    for next in "DE".bytes {
      scene.roll_by_hand(admin, signer, next)
      for used in "ABC".bytes { expect is_conflict(offer(signer, used), "key_used") }
    }
  })
}

const slow_parent: Sql = "update zone set max_record_ttl = 1800, parent_delay = 259200"

const another_zone: Sql = """
  insert into zone
    (name, first_key, key_ttl, max_record_ttl, delegation_ttl, margin, version, signer_version)
  select 'a.example', first_key, 20, 30, 40, 5, 1, 1 from zone
  """

test "a rollover from before edits is given its own zone's timing" {
  rows = [rolling_from_b_to_c, slow_parent, another_zone]
  with_rows_from(:before_edits, rows, () => {
    expect log_in().get("/zones").status() == 200
    timings = test_db.rows("""
      select concat_ws(' ', key_ttl, max_record_ttl, delegation_ttl, margin, parent_delay)
      from rollover
      """)
    expect timings == [[some("3600 1800 86400 600 259200")]]
  })
}

test "a rollover from before edits completes as planned, and the next goes by an edit" {
  with_rows_from(:before_edits, [rolling_from_b_to_c], () => {
    admin = log_in()
    zone = scene.shown(admin)
    expect zone.json_at("timing") == json.encode(scene.first_timing)
    expect scene.waits(zone) == [0, 4_200, 0, 87_000]
    scene.finish_steps(admin, new_signer(admin), 4)
    expect rollover_field(admin, "status") == "completed"

    expect scene.edit_timing(admin, `{"max_record_ttl":172800}`).status() == 200
    expect scene.waits(scene.roll_to(admin, 'D')) == [0, 4_200, 0, 173_400]
  })
}

// ## Rows from before a step kept its longest TTL and margin

// The zone has a `key_ttl` of 86,400 and a margin of 600. The signer confirmed `publish_new` at T,
// which is 8,000 s before these rows are written.
const published_b: Sql = """
  insert into zone (name, first_key, key_ttl, max_record_ttl, delegation_ttl, margin, version,
    signer_version, due_at)
  values ('example.com', '257 3 13 ' || repeat('QUFB', 21) || 'QQ==', 86400, 3600, 86400, 600, 2, 2,
    now() + '79000 s');
  insert into rollover (zone_id, old_key, new_key, requested_at, key_ttl, max_record_ttl,
    delegation_ttl, margin, parent_delay)
  select id, first_key, '257 3 13 ' || repeat('QkJC', 21) || 'Qg==', now() - interval '8200 s',
    86400, 3600, 86400, 600, 0 from zone;
  insert into step (zone_id, action, wait, ran_at, completed_at, not_before)
  select id, action, wait, done_at, done_at, not_before from zone, (values
    ('publish_new', 0, now() - interval '8000 s', null),
    ('sign_with_new', 87000, null, now() + '79000 s'), ('delegate_to_new', 0, null, null),
    ('retire_old', 87000, null, null)) as planned (action, wait, done_at, not_before)
  """

// Returns how long after T `sign_with_new` is shown to be due.
fn shown_hold(admin: TestClient) -> Duration {
  rollover_time(admin, "next_step_at") - rollover_time(admin, "steps.0.completed_at")
}

test "an upgrade doesn't delay a zone whose timing was never edited, and a late value holds it" {
  with_rows_from(:before_late_values, [published_b], () => {
    admin = log_in()
    if each(false, true) {
      scene.finish_steps(admin, new_signer(admin), 1)
      return scene.expect_prompt(admin, 1, 87_000s)
    }

    for (body, held) in [(`{}`, 87_000s), (`{"key_ttl":300,"margin":7200}`, 93_600s)] {
      expect edit_timing(admin, body).status() == 200 and shown_hold(admin) == held
    }
  })
}

// Instead, `key_ttl` was lowered to 300 as the rollover began, at T - 200 s.
const lowered_first: Sql = """
  update zone set key_ttl = 300, due_at = due_at - interval '200 s',
    keys_cached_until = due_at - interval '200 s';
  update rollover set key_ttl = 300;
  update step set wait = 900, not_before = not_before - interval '200 s'
  where action = 'sign_with_new'
  """

test "a TTL that was lowered before an upgrade keeps its hold, and takes a margin after it" {
  with_rows_from(:before_late_values, [published_b, lowered_first], () => {
    admin = log_in()
    expect shown_hold(admin) == 87_000s - 200s and scene.waits(scene.shown(admin))[1] == 900
    expect edit_timing(admin, `{"margin":7200}`).status() == 200
    expect shown_hold(admin) == 94_200s - 200s
  })
}

// The margin also went up to 7,200 just after that, which moved no hold.
const raised_first: Sql = """
  update zone set margin = 7200;
  update rollover set margin = 7200;
  update step set wait = wait + 6600 where wait > 0
  """

test "a margin that was raised before an upgrade and its rollover counts for a lowered TTL" {
  with_rows_from(:before_late_values, [published_b, lowered_first, raised_first], () => {
    admin = log_in()
    signer = new_signer(admin)
    move_clock(rollover_time(admin, "next_step_at") - database_now())
    expect becomes_true(5s, () => shown_hold(admin) == 94_200s - 200s)
    scene.finish_steps(admin, signer, 1)
    scene.expect_prompt(admin, 1, 94_200s - 200s)
  })
}

test "an upgrade holds a step for the edits that an earlier build didn't count" {
  // What that build made of some edits, an edit after the upgrade, and the least that's safe.
  cases: List<(Sql, Text?, Duration)> = [
    // At T + 60 s, `key_ttl` became 300 and the margin 7,200.
    (
      "update zone set key_ttl = 300, margin = 7200, keys_cached_until = due_at + '6660 s'",
      none,
      93_600s,
    ),
    // Likewise, but one after the other, and then the margin went back.
    ("update zone set key_ttl = 300, keys_cached_until = due_at + '60 s'", none, 93_600s),
    // At T + 8,000 s, `key_ttl` was raised.
    ("update zone set key_ttl = 172800", none, 173_400s),
    // And then lowered again.
    ("update zone set keys_cached_until = due_at + '94400 s'", none, 173_400s),
    // At T + 8,000 s, the margin became 7,200 and then 60.
    ("update zone set margin = 60", none, 93_600s),
    // At T + 60 s, the margin became 7,200 and then 600.
    (
      """
        update zone set due_at = due_at + '6600 s';
        update step set not_before = not_before + '6600 s'
        """,
      `{"key_ttl":172800}`,
      180_000s,
    ),
  ]

  (edited, later, least) = cases[each(0..cases.size)]
  with_rows_from(:before_late_values, [published_b, edited], () => {
    admin = log_in()
    if later is some(body) { expect edit_timing(admin, body).status() == 200 }
    held = shown_hold(admin)
    expect least <= held
    scene.finish_steps(admin, new_signer(admin), 1)
    scene.expect_prompt(admin, 1, held)
  })
}

// The margin went up to 7,200 after `key_ttl` was lowered. A scene begins the day before this.
const lowered_between_rollovers: Sql = """
  delete from rollover;
  update zone set key_ttl = 300, margin = 7200, due_at = null,
    keys_cached_until = '2027-03-02T09:00:00Z'
  """

test "a TTL that was lowered before an upgrade holds the next rollover, with a raised margin" {
  with_rows_from(:before_late_values, [published_b, lowered_between_rollovers], () => {
    admin = log_in()
    expect edit_timing(admin, `{"margin":60}`).status() == 200
    expect scene.roll_to(admin, 'B').status() == 201
    scene.finish_steps(admin, new_signer(admin), 1)
    expect rollover_field(admin, "next_step_at") == "2027-03-02T11:00:00.000Z"
  })
}

const very_slow_parent: Sql =
  "update zone set parent_delay = 5000000; update rollover set parent_delay = 5000000"

test "a stored value above 30 days is kept through an edit and through rollovers" {
  with_rows_from(:before_late_values, [published_b, very_slow_parent], () => {
    admin = log_in()
    signer = new_signer(admin)
    expect edit_timing(admin, `{"margin":900}`).int_at("timing.parent_delay") == 5_000_000
    scene.finish_steps(admin, signer, 3)
    scene.roll_by_hand(admin, signer, 'C')
    expect scene.shown(admin).int_at("timing.parent_delay") == 5_000_000
  })
}

// ## Rows that have a step's longest TTL and margin

// A key that a test run of that release issued, and its rows.
const stored_token: Str = "signer_4c972046ec082890f3210246e9c3037d"

const stored_signer: Sql = """
  insert into st_key (id, sum, holder, maker, scopes, name, made, kind)
  values ('154625642203ffb1',
    decode('ef1b474be6961540424160c62569bc34d8fdd7ebe4203c1f2630ccc1f11e1b7a', 'hex'),
    'tenant:device:1', 'm1', '', 'signer', now(), 'device');
  insert into signer_key (zone_id, key_id, issued_by, issued_at)
  select 1, id, 'Ann', made from st_key
  """

// Instead, the rollover has only just begun, as TTLs of 10,000, 200,000 and 300,000 became 300.
const all_lowered: Sql = """
  update rollover set key_ttl = 300, max_record_ttl = 300, delegation_ttl = 300,
    requested_at = now();
  update zone set key_ttl = 300, max_record_ttl = 300, delegation_ttl = 300,
    due_at = requested_at + '10600 s',
    keys_ttl_ends_at = requested_at + '10000 s',
    keys_cached_until = requested_at + '10600 s',
    records_ttl_ends_at = requested_at + '200000 s',
    records_cached_until = requested_at + '200600 s',
    delegation_ttl_ends_at = requested_at + '300000 s',
    delegation_cached_until = requested_at + '300600 s'
  from rollover;
  update step set wait = 900 where wait > 0;
  update step set ran_at = now(), completed_at = now(), ttl_ends_at = keys_ttl_ends_at,
    longest_margin = 600
  from zone where action = 'publish_new';
  update step set not_before = due_at from zone where action = 'sign_with_new'
  """

test "each stored TTL that was lowered holds its own step, and takes a later margin" {
  (is_aborted, margin) = (each(false, true), each(600s, 7_200s))
  with_rows_from(:with_late_values, [published_b, stored_signer, all_lowered], () => {
    (admin, signer) = (log_in(), signer_with(stored_token))
    lowered_at = rollover_time(admin, "requested_at")
    expect rollover_time(admin, "next_step_at") == lowered_at + 10_600s
    expect waits(shown(admin)) == [0, 900, 0, 900]
    if margin == 7_200s { expect edit_timing(admin, `{"margin":7200}`).status() == 200 }

    if is_aborted {
      await_step(admin)
      expect abort(admin).status() == 200
      finish_steps(admin, signer, 1)
      expect_runs_at(admin, signer, 5, lowered_at + 200_000s + margin)
    } else {
      expect_runs_at(admin, signer, 1, lowered_at + 10_000s + margin)
      finish_steps(admin, signer, 1)
      expect_runs_at(admin, signer, 3, lowered_at + 300_000s + margin)
    }
  })
}

// Instead, `key_ttl` was raised to 172,800, and the rollover was postponed until T + 100,000 s.
const raised_and_postponed: Sql = """
  update zone set key_ttl = 172800, due_at = due_at + '86400 s';
  update step set ttl_ends_at = completed_at + '172800 s', longest_margin = 600
  where action = 'publish_new';
  update step set not_before = due_at from zone where action = 'sign_with_new';
  update rollover set postponed_until = completed_at + '100000 s'
  from step where action = 'publish_new'
  """

test "a stored hold outlasts a shorter postponement" {
  with_rows_from(:with_late_values, [published_b, stored_signer, raised_and_postponed], () => {
    admin = log_in()
    completed_at = rollover_time(admin, "steps.0.completed_at")
    expect rollover_time(admin, "postponed_until") == completed_at + 100_000s
    expect shown_hold(admin) == 173_400s
    expect_runs_at(admin, signer_with(stored_token), 1, completed_at + 173_400s)
  })
}
