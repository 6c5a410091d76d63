// Lists zones by what they're waiting for, on the real server.

import json
import keys
import sql
import server/scenarios { Reply, TestClient }
import ./plan { Awaited }
import ./scene {
  abort, await_step, confirm_ds, finish_steps, log_in, offer, roll_to, schedule, shown, with_rows,
  with_server, zone_with_key_a,
}

with scenarios
with Keys, keys.KeyChecks = scene.fake_keys()

fn names(page: Reply) -> List<Text> {
  List.filled_by(page.int_at("items.size"), index => page.text_at("items.{index}.name"))
}

// Checks that the zone shows just these values, and is listed under just those.
fn expect_waiting_for(admin: TestClient, wanted: [Awaited]) {
  zone = shown(admin)
  for awaited in Awaited.all {
    is_shown = ["rollover", "schedule"].any(part => {
      zone.json_at(part) != "null"
        and zone.json_at("{part}.waiting_for") == json.quote(awaited.name)
    })

    expect is_shown == wanted.has(awaited)
    expect names(admin.get("/zones?waiting_for={awaited.name}")).has("example.com") == is_shown
  }
}

test "a zone is listed under just the values that its rollover and its schedule show" {
  is_aborted = each(false, true)
  with_server(() => {
    (admin, signer) = zone_with_key_a()
    expect_waiting_for(admin, [])
    expect schedule(admin).status() == 200
    expect_waiting_for(admin, [:key])
    expect offer(signer, 'B').status() == 204
    expect_waiting_for(admin, [:time])

    expect roll_to(admin, 'C').status() == 201
    await_step(admin)
    expect_waiting_for(admin, [:signer, :rollover])
    finish_steps(admin, signer, 1)
    expect_waiting_for(admin, [:time, :rollover])
    finish_steps(admin, signer, 1)
    await_step(admin)
    expect scene.confirm(signer, 4).status() == 204
    expect_waiting_for(admin, [:parent, :rollover])

    if is_aborted {
      // The canceled step has run and is never confirmed.
      expect abort(admin).status() == 200
      await_step(admin)
      expect_waiting_for(admin, [:signer, :operator])
      finish_steps(admin, signer, 1)
      await_step(admin)
      expect scene.confirm(signer, 6).status() == 204
      expect_waiting_for(admin, [:parent, :operator])
    }

    expect confirm_ds(admin, shown(admin).text_at("key_set.ds")).status() == 200
    expect_waiting_for(admin, [:time, if is_aborted { :operator } else { :rollover }])
    finish_steps(admin, signer, 1)
    expect_waiting_for(admin, [if is_aborted { :operator } else { :time }])

    expect schedule(admin).status() == 200
    expect_waiting_for(admin, [:time])
    expect admin.delete("/zones/example.com/signer-key").status() == 204
    expect_waiting_for(admin, [:key])
    expect admin.delete("/zones/example.com/schedule").status() == 204
    expect_waiting_for(admin, [])
  })
}

// Of z001.example to z250.example, the even ones are waiting for the parent.
const many_zones: Sql = """
  insert into zone
    (name, first_key, key_ttl, max_record_ttl, delegation_ttl, margin, version, signer_version)
  select 'z' || lpad(n::text, 3, '0') || '.example', '257 3 13 ' || repeat('QUFB', 21) || 'QQ==',
    0, 0, 0, 0, 4 - n % 2 * 3, 4 - n % 2 * 3
  from generate_series(250, 1, -1) as n;
  insert into rollover (zone_id, old_key, new_key, requested_at,
    key_ttl, max_record_ttl, delegation_ttl, margin, parent_delay)
  select id, first_key, '257 3 13 ' || repeat('QkJC', 21) || 'Qg==', now(), 0, 0, 0, 0, 0
  from zone where version = 4;
  insert into step (zone_id, action, wait, ran_at, completed_at)
  select zone_id, action, 0, ran_at, completed_at from rollover, (values
    ('publish_new', now(), now()), ('sign_with_new', now(), now()),
    ('delegate_to_new', now(), null), ('retire_old', null, null))
    as planned (action, ran_at, completed_at)
  """

test "a filtered list is in order of name, and every page but the last is full" {
  with_rows([many_zones], () => {
    admin = log_in()
    scheduled: List<Text> = ["z001.example", "z125.example", "z249.example"]
    for name in scheduled { expect schedule(admin, name: name).status() == 200 }

    first = admin.get("/zones?waiting_for=parent")
    last = admin.get("/zones?waiting_for=parent&after={first.text_at("next")}")
    expect names(first).size == 100 and not last.contains(`"next":"`)
    expect names(first) + names(last)
      == List.filled_by(125, i => "z{(2 * i + 2).zero_pad(3)}.example")

    exact = admin.get("/zones?waiting_for=key&limit=3")
    expect names(exact) == scheduled and not exact.contains(`"next":"`)
    expect names(admin.get("/zones?waiting_for=operator")).is_empty()
    for bad in ["soon", "", "Parent", "key&waiting_for=time"] {
      expect admin.get("/zones?waiting_for={bad}").status() == 400
    }
  })
}
