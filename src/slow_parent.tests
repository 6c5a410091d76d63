// Aborts a rollover on the real server, for a zone whose parent takes three days to act.

import keys
import server/scenarios { TestClient, becomes_true, move_clock }
import ./main { with_server }
import ./plan { Timing }
import ./scene { abort, confirm_delegation, log_in, new_signer, roll, serve, version }

with scenarios
with Keys, keys.KeyChecks = scene.fake_keys()

// Returns an operator and the zone's signer, who has just confirmed `delegate_to_new`.
fn waiting_for_parent(parent_delay: Int = 259_200) -> (TestClient, TestClient) {
  timing = Timing {
    key_ttl: 3_600,
    max_record_ttl: 3_600,
    delegation_ttl: 86_400,
    margin: 600,
    parent_delay,
  }

  admin = log_in()
  expect admin.post("/zones", scene.zone_body("example.com", timing)).status() == 201
  signer = new_signer(admin)
  expect roll(admin).status() == 201
  serve(signer, 2, [1, 2], 1, 1)
  move_clock(4_200s)
  serve(signer, 3, [1, 2], 2, 1)
  serve(signer, 4, [1, 2], 2, 2)
  (admin, signer)
}

// Aborts, and returns once `delegate_to_old` has run and made version 6.
fn ask_for_old_delegation(admin: TestClient, signer: TestClient) {
  expect abort(admin).status() == 200
  serve(signer, 5, [1, 2], 1, 2)
  expect becomes_true(1m, () => version(signer) == 6)
}

test "the old delegation can't be confirmed while the parent may still act on the new one" {
  with_server(() => {
    (admin, signer) = waiting_for_parent()
    ask_for_old_delegation(admin, signer)
    serve(signer, 6, [1, 2], 1, 1)
    expect confirm_delegation(admin, 1).status() == 409
  })
}
