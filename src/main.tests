// Tests of the server's start. scene.tests has the helpers for all of the server's tests.

import keys
import sim
import server/scenarios { becomes_true, checkpoint, kill, start, wait }
import ./scene { log_in, with_server }

with scenarios
with Keys, keys.KeyChecks = scene.fake_keys()

test "a server that loses its database connection as it restarts still comes up" {
  set_time_limit(5m)
  with_server(() => {
    admin = log_in()
    kill()
    since = checkpoint()
    simulate(only: [:lost_request, :lost_reply], () => {
      start([])
      wait(100ms)
    })

    expect becomes_true(2m, () => admin.get("/zones").end is :status(200))
    expect since.exit_codes().is_empty()
  })
}
