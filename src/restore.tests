// What a signer is told once the database has lost steps that it has served. test/restore.py
// takes a real backup, and follows README.md's steps to recover.

import keys
import server/db
import server/scenarios { becomes_true }
import server/test_db
import ./scene { confirm, is_conflict, roll_to, shown, version, with_server, zone_with_key_a }

with scenarios
with Keys, keys.KeyChecks = scene.fake_keys()

test "a signer that's ahead of a restored zone is told to keep its keys, and nothing changes" {
  with_server(() => {
    (admin, signer) = zone_with_key_a()
    expect confirm(signer, 1).status() == 204
    backed_up = shown(admin).body
    scene.roll_by_hand(admin, signer, 'B')
    with db.Pool = db.new_pool(), db.Db = test_db.of_scene() {
      _ = db.execute("delete from rollover")
      _ = db.execute("update zone set version = 1, signer_version = 1")
    }

    for ahead in [2, 5, Int.max_value()] {
      refused = confirm(signer, ahead)
      expect is_conflict(refused, "version_ahead")
      expect refused.contains("Keep serving your present keys, and tell an operator.")
      expect shown(admin).body == backed_up
    }
  })
}

test "a signer that's behind is told to fetch again" {
  with_server(() => {
    (admin, signer) = zone_with_key_a()
    expect roll_to(admin, 'B').status() == 201
    expect becomes_true(5s, () => version(signer) == 2)
    expect is_conflict(confirm(signer, 1), "wrong_version")
  })
}
