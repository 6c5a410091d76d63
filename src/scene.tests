// Helpers for the tests that run the real server beside an empty database, on a simulated network
// and clock.

import json
import keys { FakeKeys }
import server/scenarios { Reply, TestClient, anonymous, as_user }

// The test database accepts any client, so its password is empty.
pub fn fake_keys() -> FakeKeys { FakeKeys.with_keys([("DATABASE_URL", "".bytes)]) }

pub const password: Str = "a long test password"

pub fn try_log_in(name: Str, given: Str) -> Reply {
  anonymous().post("/login", json.object().put("name", name).put("password", given).finish())
}

pub fn log_in(name: Str = "admin") -> TestClient {
  as_user(name).with_login(try_log_in(name, password))
}

pub fn zone_body(name: Str) -> Text {
  timing = `{"key_ttl":20,"max_record_ttl":30,"delegation_ttl":40,"margin":5}`
  "\{\"name\":{json.quote(name)},\"timing\":{timing}}"
}
