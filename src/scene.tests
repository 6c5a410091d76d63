// Helpers for the tests that run the real server beside an empty database, on a simulated network
// and clock.

import json
import keys { FakeKeys }
import server/scenarios { Reply, TestClient, anonymous, as_user }
import ./samples { key }

// The test database accepts any client, so its password is empty.
pub fn fake_keys() -> FakeKeys { FakeKeys.with_keys([("DATABASE_URL", "".bytes)]) }

pub const password: Str = "a long test password"

pub fn try_log_in(name: Str, given: Str) -> Reply {
  anonymous().post("/login", json.object().put("name", name).put("password", given).finish())
}

pub fn log_in(name: Str = "admin") -> TestClient {
  as_user(name).with_login(try_log_in(name, password))
}

// The zone has key 1. Its waits are 25 s before signing and 45 s before retiring.
pub fn zone_body(name: Str) -> Text {
  json.object().put("name", name).put("key", key(1)).put("timing", samples.usual_timing).finish()
}

pub fn register(operator: TestClient, name: Str = "example.com") {
  expect operator.post("/zones", zone_body(name)).status() == 201
}

pub fn roll(operator: TestClient, new_key: u8 = 2, name: Str = "example.com") -> Reply {
  operator.post("/zones/{name}/rollover", json.object().put("new_key", key(new_key)).finish())
}

pub fn issue_signer_key(operator: TestClient, name: Str, given: Str = password) -> Reply {
  operator.post("/zones/{name}/signer-key", json.object().put("password", given).finish())
}

pub fn new_signer(operator: TestClient, name: Str = "example.com") -> TestClient {
  token = issue_signer_key(operator, name).text_at("key")
  as_user("signer of {name}").with_header("authorization", "Bearer {token}")
}

pub fn confirm(signer: TestClient, version: Int) -> Reply {
  signer.post("/signer/confirm", json.object().put("version", version).finish())
}
