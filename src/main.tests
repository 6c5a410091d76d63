// These tests run the real server beside an empty database, on a simulated network and clock.

import keys
import server/db { Schema }
import server/scenarios { anonymous }
import server/test_db
import ./scene { log_in, try_log_in, zone_body }

with scenarios
with Keys, keys.KeyChecks = scene.fake_keys()

fn with_server(steps: fn()) {
  test_db.run(
    main,
    database.Migrations.steps,
    settings: ["ADMIN_NAME=admin", "ADMIN_PASSWORD={scene.password}"],
    steps,
  )
}

test "only an operator registers a zone, and only once" {
  with_server(() => {
    expect try_log_in("admin", "a wrong password").status() == 401
    expect anonymous().post("/zones", zone_body("example.com")).status() == 401
    admin = log_in()
    expect admin.post("/zones", zone_body("example.com")).status() == 201
    expect admin.post("/zones", zone_body("Example.COM.")).status() == 409
  })
}

test "a zone with a bad name or TTL is refused" {
  with_server(() => {
    (admin, good) = (log_in(), zone_body("example.com"))
    expect admin.post("/zones", zone_body("example..com")).status() == 400
    for ttl in ["-1", "2147483648", "1.5", "null"] {
      expect admin.post("/zones", good.replace(`"key_ttl":20`, "\"key_ttl\":{ttl}")).status() == 400
    }
  })
}
