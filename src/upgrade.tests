// Starts the real server on rows that an earlier version wrote.

import json
import keys
import sql
import server/db { Schema }
import server/scenarios { TestClient, becomes_true, move_clock }
import server/test_db
import ./database
import ./main
import ./samples { cut_rsa_text, whole_rsa_text }
import ./scene { abort, confirm, is_conflict, log_in, new_signer, offer, rollover_field }

with scenarios
with Keys, keys.KeyChecks = scene.fake_keys()

// The first version had nine migrations.
fn with_old_rows(inserts: [Sql], steps: fn()) {
  main.with_database(database.Migrations.steps[..9], inserts, steps)
}

const zone_with_cut_key: Sql = """
  insert into zone
    (name, first_key, key_ttl, max_record_ttl, delegation_ttl, margin, version, signer_version)
  values ('example.com', '257 3 8 AwEAAcHB' || repeat('wcHB', 82), 20, 30, 40, 5, 1, 1)
  """

// Its new key is the longest that was allowed, and all zeros.
const rollover_to_zeros: Sql = """
  insert into rollover (zone_id, old_key, new_key, requested_at)
  select id, first_key, '257 3 8 ' || repeat('AAAA', 342) || 'AA==', now() from zone;
  insert into step (zone_id, action, wait, ran_at)
  select id, action, wait, ran_at from zone, (values ('publish_new', 0, now()),
    ('sign_with_new', 25, null), ('delegate_to_new', 0, null), ('retire_old', 45, null))
    as planned (action, wait, ran_at);
  update zone set version = 2
  """

// Confirms whatever the plan asks for until it has this status, and checks the key that's left.
fn finish(admin: TestClient, signer: TestClient, status: Str, key: Str) {
  expect becomes_true(2m, () => {
    fetched = signer.get("/signer/keys")
    _ = confirm(signer, fetched.int_at("version"))
    match rollover_field(admin, "status") {
      "rolling" | "aborting" => {}
      else => return true
    }

    body = json.object().put("ds", fetched.text_at("ds")).finish()
    _ = admin.post("/zones/example.com/delegation", body)
    move_clock(20s)
    false
  })

  expect rollover_field(admin, "status") == status
  expect signer.get("/signer/keys").json_at("publish") == json.encode([key])
}

fn roll_to_whole_key(admin: TestClient, signer: TestClient) {
  body = json.object().put("new_key", whole_rsa_text()).finish()
  retrying = admin.with_header("idempotency-key", "roll")
  for _ in 0..2 {
    expect retrying.post("/zones/example.com/rollover", body).status() == 201
  }

  finish(admin, signer, "completed", whole_rsa_text())
}

test "a zone with a stored key that was cut short is listed, served and rolled" {
  with_old_rows([zone_with_cut_key], () => {
    admin = log_in()
    listed = admin.get("/zones")
    expect listed.text_at("items.0.key_set.sign_records_with") == cut_rsa_text()
    expect listed.int_at("items.0.timing.parent_delay") == 0

    signer = new_signer(admin)
    expect signer.get("/signer/keys").text_at("publish.0") == cut_rsa_text()
    roll_to_whole_key(admin, signer)
  })
}

test "a stored rollover between damaged keys can finish or abort, and another can follow" {
  is_aborted = each(false, true)
  with_old_rows([zone_with_cut_key, rollover_to_zeros], () => {
    admin = log_in()
    signer = new_signer(admin)
    if is_aborted {
      expect abort(admin).status() == 200
      finish(admin, signer, "aborted", cut_rsa_text())
    } else {
      finish(admin, signer, "completed", samples.rsa_text([0; 1_027], 0))
    }

    roll_to_whole_key(admin, signer)
  })
}

// Ann has issued the key of zone 1, and someone who has since been removed issued that of zone 2.
const signers_keys: Sql = """
  insert into zone
    (name, first_key, key_ttl, max_record_ttl, delegation_ttl, margin, version, signer_version)
  select other, first_key, 20, 30, 40, 5, 1, 1
  from zone, unnest(array['gone.example', 'keyless.example']) as other;
  insert into st_member (id, name, login_name, stamp) values ('m1', 'Ann', 'ann', '');
  insert into st_key (id, sum, holder, maker, scopes, name, made, kind) values
    ('k1', '1', 'tenant:device:1', 'm1', '', 'signer', '2026-01-02T03:04:05Z', 'device'),
    ('k2', '2', 'tenant:device:2', 'm2', '', 'signer', '2026-06-07T08:09:10Z', 'device')
  """

test "a signer's key from an earlier version shows as much as is known of its issue" {
  with_old_rows([zone_with_cut_key, signers_keys], () => {
    admin = log_in()
    expect admin.delete("/operators/m1").status() == 204
    listed = admin.get("/zones")
    expect listed.json_at("items.0.signer_key")
      == `{"issued_by":"Ann","issued_at":"2026-01-02T03:04:05.000Z"}`
    expect listed.json_at("items.1.signer_key")
      == `{"issued_by":null,"issued_at":"2026-06-07T08:09:10.000Z"}`
    expect listed.json_at("items.2.signer_key") == "null"

    _ = new_signer(admin, "gone.example")
    expect admin.get("/zones/gone.example").text_at("signer_key.issued_by") == "admin"
  })
}

// The zone was registered with key A and rolled to B, and has begun to publish C.
const rolling_from_b_to_c: Sql = """
  insert into zone
    (name, first_key, key_ttl, max_record_ttl, delegation_ttl, margin, version, signer_version)
  values ('example.com', '257 3 13 ' || repeat('QUFB', 21) || 'QQ==', 3600, 3600, 86400, 600, 6, 5);
  insert into rollover (zone_id, old_key, new_key, requested_at)
  select id, '257 3 13 ' || repeat('QkJC', 21) || 'Qg==',
    '257 3 13 ' || repeat('Q0ND', 21) || 'Qw==', now() from zone;
  insert into step (zone_id, action, wait, ran_at)
  select id, action, wait, ran_at from zone, (values ('publish_new', 0, now()),
    ('sign_with_new', 4200, null), ('delegate_to_new', 0, null), ('retire_old', 87000, null))
    as planned (action, wait, ran_at)
  """

test "a zone from before offers goes on rolling, and the keys that it had on record are used" {
  main.with_database(database.Migrations.steps[..12], [rolling_from_b_to_c], () => {
    admin = log_in()
    signer = new_signer(admin)
    zone = scene.shown(admin)
    expect zone.json_at("next_key") == "null" and zone.json_at("schedule") == "null"
    expect zone.json_at("rollover.scheduled") == "false"
    scene.finish_steps(admin, signer, 4)
    expect rollover_field(admin, "status") == "completed"

    for next in "DE".bytes {
      scene.roll_by_hand(admin, signer, next)
      for used in "ABC".bytes { expect is_conflict(offer(signer, used), "key_used") }
    }
  })
}

const slow_parent: Sql = "update zone set max_record_ttl = 1800, parent_delay = 259200"

const another_zone: Sql = """
  insert into zone
    (name, first_key, key_ttl, max_record_ttl, delegation_ttl, margin, version, signer_version)
  select 'a.example', first_key, 20, 30, 40, 5, 1, 1 from zone
  """

test "a rollover from before edits is given its own zone's timing" {
  rows = [rolling_from_b_to_c, slow_parent, another_zone]
  main.with_database(database.Migrations.steps[..17], rows, () => {
    expect log_in().get("/zones").status() == 200
    timings = test_db.rows("""
      select concat_ws(' ', key_ttl, max_record_ttl, delegation_ttl, margin, parent_delay)
      from rollover
      """)
    expect timings == [[some("3600 1800 86400 600 259200")]]
  })
}

test "a rollover from before edits completes as planned, and the next goes by an edit" {
  main.with_database(database.Migrations.steps[..17], [rolling_from_b_to_c], () => {
    admin = log_in()
    zone = scene.shown(admin)
    expect zone.json_at("timing") == json.encode(scene.first_timing)
    expect scene.waits(zone) == [0, 4_200, 0, 87_000]
    scene.finish_steps(admin, new_signer(admin), 4)
    expect rollover_field(admin, "status") == "completed"

    expect scene.edit_timing(admin, `{"max_record_ttl":172800}`).status() == 200
    expect scene.waits(scene.roll_to(admin, 'D')) == [0, 4_200, 0, 173_400]
  })
}
