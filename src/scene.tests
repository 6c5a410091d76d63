// Helpers for the tests that run the real server beside an empty database, on a simulated network
// and clock. Keys are named by letters, and every zone is registered with key 'A'.

import json
import keys { FakeKeys }
import sql
import time
import server/db { Schema }
import server/scenarios {
  Reply, TestClient, anonymous, as_user, becomes_true, consistently, move_clock,
}
import server/test_db
import ./database
import ./main
import ./plan { Timing }
import ./samples { p256_key }

// ## Starting the server

// The test database accepts any client, so its password is empty.
pub fn fake_keys() -> FakeKeys { FakeKeys.with_keys([("DATABASE_URL", "".bytes)]) }

pub const password: Str = "a long test password"

pub fn with_server(steps: fn()) { with_rows([], steps) }

pub fn with_rows(inserts: [Sql], steps: fn()) {
  with_database(database.Migrations.steps, inserts, steps)
}

// The released builds whose databases are tested, and how many migrations each had.
pub table Release    | migrations: Size {
  first              | 9   // The last is create_rollover.
  before_offers      | 12  // create_signer_key
  before_edits       | 17  // add_rollover_is_scheduled
  before_late_values | 20  // add_step_not_before. Its admins are all equals.
  with_late_values   | 24  // create_latest_admin
}

// The rows go into that release's tables, and the server upgrades them as it starts.
pub fn with_rows_from(release: Release, inserts: [Sql], steps: fn()) {
  with_database(database.Migrations.steps[..release.migrations], inserts, steps)
}

fn with_database(migrated: [db.Step], inserts: [Sql], steps: fn()) {
  test_db.run(
    main.main,
    migrated,
    settings: ["ADMIN_NAME=admin", "ADMIN_PASSWORD={password}"],
    inserts: inserts,
    steps,
  )
}

// ## Requests

pub fn try_log_in(name: Str, given: Str) -> Reply {
  anonymous().post("/login", json.object().put("name", name).put("password", given).finish())
}

pub fn log_in(name: Str = "admin") -> TestClient {
  as_user(name).with_login(try_log_in(name, password))
}

pub fn add_operator(by: TestClient, name: Str) -> Reply {
  by.post("/operators", json.object().put("name", name).put("password", password).finish())
}

// Its waits are 4,200 s before signing and 87,000 s before retiring.
pub const first_timing = Timing {
  key_ttl: 3_600,
  max_record_ttl: 3_600,
  delegation_ttl: 86_400,
  margin: 600,
}

// Its waits are 25 s and 45 s, which a test can sit through.
pub const short_timing = samples.usual_timing

pub fn zone_body(name: Str, timing: Timing = first_timing) -> Text {
  json.object().put("name", name).put("key", p256_key('A')).put("timing", timing).finish()
}

pub fn register(operator: TestClient, name: Str = "example.com", timing: Timing = first_timing) {
  expect operator.post("/zones", zone_body(name, timing)).status() == 201
}

// Returns an operator and the signer of a new zone.
pub fn zone_with_key_a(
  name: Str = "example.com",
  timing: Timing = first_timing,
) -> (TestClient, TestClient) {
  admin = log_in()
  register(admin, name, timing)
  (admin, new_signer(admin, name))
}

pub fn roll_to(operator: TestClient, letter: u8, name: Str = "example.com") -> Reply {
  operator.post("/zones/{name}/rollover", json.object().put("new_key", p256_key(letter)).finish())
}

pub fn roll_to_offer(operator: TestClient) -> Reply {
  operator.post("/zones/example.com/rollover", `{}`)
}

pub fn issue_signer_key(operator: TestClient, name: Str, given: Str = password) -> Reply {
  operator.post("/zones/{name}/signer-key", json.object().put("password", given).finish())
}

pub fn new_signer(operator: TestClient, name: Str = "example.com") -> TestClient {
  signer_with(issue_signer_key(operator, name).text_at("key"), name)
}

pub fn signer_with(token: Str, name: Str = "example.com") -> TestClient {
  as_user("signer of {name}").with_header("authorization", "Bearer {token}")
}

pub fn confirm(signer: TestClient, version: Int) -> Reply {
  signer.post("/signer/confirm", json.object().put("version", version).finish())
}

pub fn confirm_ds(operator: TestClient, ds: Str) -> Reply {
  operator.post("/zones/example.com/delegation", json.object().put("ds", ds).finish())
}

pub fn confirm_delegation(operator: TestClient, letter: u8) -> Reply {
  confirm_ds(operator, p256_key(letter).ds(samples.name()))
}

pub fn postpone(operator: TestClient, until: Str) -> Reply {
  operator.post("/zones/example.com/rollover/postpone", json.object().put("until", until).finish())
}

pub fn abort(operator: TestClient) -> Reply {
  operator.post("/zones/example.com/rollover/abort", "")
}

pub fn edit_timing(operator: TestClient, body: Str) -> Reply {
  operator.post("/zones/example.com/timing", body)
}

pub fn offer_text(signer: TestClient, text: Str) -> Reply {
  signer.post("/signer/next-key", json.object().put("key", text).finish())
}

pub fn offer(signer: TestClient, letter: u8) -> Reply { offer_text(signer, "{p256_key(letter)}") }

pub const period = 7_776_000s

pub fn schedule(
  operator: TestClient,
  first_at: Moment? = none,
  name: Str = "example.com",
) -> Reply {
  var body = json.object().put("every", period.seconds())
  if first_at is some(at) { body = body.put("next_at", at) }
  operator.post("/zones/{name}/schedule", body.finish())
}

// ## Reading what the server shows

pub fn shown(operator: TestClient) -> Reply { operator.get("/zones/example.com") }

pub fn has_key_at(reply: Reply, path: Str, letter: u8?) -> Bool {
  reply.json_at(path) == json.encode(letter.map(one => p256_key(one)))
}

pub fn time_at(reply: Reply, path: Str) -> Moment {
  time.parse(reply.text_at(path)) else panic("it should be a time")
}

pub fn is_conflict(reply: Reply, code: Str) -> Bool {
  reply.status() == 409 and reply.text_at("code") == code
}

pub fn version(signer: TestClient) -> Int { signer.get("/signer/keys").int_at("version") }

pub fn expect_keys(fetched: Reply, publish: [u8], sign_with: u8, delegate_to: u8) {
  expect fetched.json_at("publish") == json.encode(publish.map(letter => p256_key(letter)))
  expect fetched.json_at("sign_keys_with") == fetched.json_at("publish")
  expect fetched.text_at("sign_records_with") == "{p256_key(sign_with)}"
  expect fetched.text_at("ds") == p256_key(delegate_to).ds(samples.name())
}

pub fn database_now() -> Moment {
  [[some(text)]] = test_db.rows("select to_json(now()) #>> '\{}'") else panic("it's one value")
  time.parse(text) else panic("it should be a time")
}

pub fn rollover_field(operator: TestClient, field: Str) -> Text {
  shown(operator).text_at("rollover.{field}")
}

pub fn rollover_time(operator: TestClient, field: Str) -> Moment {
  time_at(shown(operator), "rollover.{field}")
}

// Returns how long after the previous step's completion the step at `index` ran.
pub fn waited(operator: TestClient, index: Int) -> Duration {
  completed_at = rollover_time(operator, "steps.{index - 1}.completed_at")
  rollover_time(operator, "steps.{index}.ran_at") - completed_at
}

pub fn expect_prompt(operator: TestClient, index: Int, needed: Duration) {
  expect needed <= waited(operator, index) < needed + 2s
}

pub fn waits(zone: Reply) -> List<Int> {
  List.filled_by(zone.int_at("rollover.steps.size"), i => zone.int_at("rollover.steps.{i}.wait"))
}

pub fn schedule_waits_for(operator: TestClient) -> Text {
  shown(operator).text_at("schedule.waiting_for")
}

pub fn next_at(operator: TestClient) -> Moment { time_at(shown(operator), "schedule.next_at") }

// ## Taking example.com through its steps

// Returns an operator and the signer of a new zone, with that many steps of a rollover to B
// complete.
pub fn rolled(count: Int, timing: Timing = first_timing) -> (TestClient, TestClient) {
  (admin, signer) = zone_with_key_a(timing: timing)
  expect roll_to(admin, 'B').status() == 201
  key_sets: List<(Text, u8, u8)> = [
    ("AB", 'A', 'A'),
    ("AB", 'B', 'A'),
    ("AB", 'B', 'B'),
    ("B", 'B', 'B'),
  ]
  for index, (publish, sign_with, delegate_to) in key_sets[..count] {
    served = finish_step(admin, signer)
    expect served.int_at("version") == index + 2
    expect_keys(served, publish, sign_with, delegate_to)
  }

  (admin, signer)
}

pub fn roll_by_hand(admin: TestClient, signer: TestClient, letter: u8) {
  expect roll_to(admin, letter).status() == 201
  finish_steps(admin, signer, 4)
  expect rollover_field(admin, "status") == "completed"
}

// Takes the rollover or its abort through that many more steps.
pub fn finish_steps(admin: TestClient, signer: TestClient, count: Int) {
  for _ in 0..count { _ = finish_step(admin, signer) }
}

// Gives each confirmation that the next step needs, and returns the key set that it made.
fn finish_step(admin: TestClient, signer: TestClient) -> Reply {
  await_step(admin)
  fetched = signer.get("/signer/keys")
  expect confirm(signer, fetched.int_at("version")).status() == 204
  if shown(admin).json_at("rollover.waiting_for") == `"parent"` {
    expect confirm_ds(admin, fetched.text_at("ds")).status() == 200
  }

  fetched
}

// Moves the clock to the next step's time, and waits for the job to run it.
pub fn await_step(admin: TestClient) {
  zone = shown(admin)
  if zone.text_at("rollover.waiting_for") == "time" {
    move_clock(max(time_at(zone, "rollover.next_step_at") - database_now(), 0s))
  }

  expect becomes_true(5s, () => rollover_field(admin, "waiting_for") == "signer")
}

// Checks that the step at `index` runs at that time, and no sooner.
pub fn expect_runs_at(admin: TestClient, signer: TestClient, index: Int, due_at: Moment) {
  served = version(signer)
  move_clock(due_at - database_now() - 5s)
  expect consistently(2s, () => version(signer) == served)
  finish_steps(admin, signer, 1)
  expect due_at <= rollover_time(admin, "steps.{index}.ran_at") < due_at + 2s
}

// Plays the signer alone, for a test that keeps the clock and the parent to itself. It polls for
// this version, checks its keys, and confirms it.
pub fn serve(signer: TestClient, wanted: Int, publish: [u8], sign_with: u8, delegate_to: u8) {
  expect becomes_true(1m, () => version(signer) == wanted)
  expect_keys(signer.get("/signer/keys"), publish, sign_with, delegate_to)
  expect confirm(signer, wanted).status() == 204
}
