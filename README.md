# Scheduled key rollover service

This HTTP service replaces the signing keys of DNSSEC zones, which is called a rollover. Resolvers
cache a zone's keys, its signatures and its parent's delegation, so one rushed step can make the zone
fail validation for all of them. The service keeps each zone's plan in Postgres, and a background job
runs each step at its earliest safe time by the database's clock.

Three parties take part:
- An **operator** registers a zone and asks for a rollover, and can watch, postpone or abort it.
- The zone's **signer** is a machine that asks the service which keys to serve, and confirms when it
  does. It makes the keys and keeps their private halves, so the service only sees public keys. A
  zone has one key, which signs both its keys and its records.
- The **parent** zone serves a DS record that names that key. It's asked for a new one by the
  signer's CDS record, or by an operator through the registrar. The service makes no DNS queries, so
  an operator confirms what the parent serves.

A rollover has four steps. Each waits from the completion of the one before it, so a plan stands
still until it's given the confirmation that it needs.

| Step | What it does | Its wait | It's complete when |
|-|-|-|-|
| `publish_new` | Publishes the new key beside the old | None | The signer confirms |
| `sign_with_new` | Signs the records with the new key | Key TTL + margin | The signer confirms |
| `delegate_to_new` | Asks the parent to name the new key | None | The signer confirms, and then an operator does for the parent |
| `retire_old` | Removes the old key | The longer of the record and delegation TTLs + margin | The signer confirms |

## Rolling a key
With Postgres 14 or later installed, this serves http://127.0.0.1:8080 on a development database:

    ADMIN_NAME=admin ADMIN_PASSWORD='choose a long password' stet run

The rest runs in a second shell, and takes about ten seconds. First an operator logs in, registers a
zone, issues a key for its signer to sign in with, and asks for a rollover. Times are in seconds, and
these are tiny so that you can watch. A real zone needs its true TTLs, a margin that covers a change
reaching every name server, the parent's too, and a [`parent_delay`](#aborting-a-rollover).

    api=http://127.0.0.1:8080
    field() { python3 -c "import json, sys; print(json.load(sys.stdin)['$1'])"; }
    operator="Authorization: Bearer $(curl -s $api/login \
      --json '{"name": "admin", "password": "choose a long password"}' | field token)"

    curl $api/zones -H "$operator" --json '{"name": "example.com",
      "key": "257 3 15 l02Woi0iS8Aa25FQkUd9RMzZHJpBoRQwAQEX1SxZJA4=",
      "timing": {"key_ttl": 2, "max_record_ttl": 3, "delegation_ttl": 3, "margin": 1,
        "parent_delay": 5}}'
    signer="Authorization: Bearer $(curl -s $api/zones/example.com/signer-key -H "$operator" \
      --json '{"password": "choose a long password"}' | field key)"
    curl $api/zones/example.com/rollover -H "$operator" \
      --json '{"new_key": "257 3 15 zPnZ/QwEe7S8C5SPz2OfS5RR40ATk2/rYnE9xHIEijs="}'

Each step makes a new version of the zone's key set. The signer polls for it, and confirms it once it
has re-signed the zone and serves it. Here `serve` plays the signer, for the first three steps:

    keys() { curl -s $api/signer/keys -H "$signer"; }
    serve() {
      until [ "$(keys | field version)" = $1 ]; do sleep 1; done
      curl $api/signer/confirm -H "$signer" --json "{\"version\": $1}"
    }
    serve 2; serve 3; serve 4

The zone now shows `rollover.waiting_for` as `parent`. Once the parent serves the new DS record, the
operator confirms that, and the last step follows:

    curl $api/zones/example.com/delegation -H "$operator" --json "{\"ds\": \"$(keys | field ds)\"}"
    serve 5
    curl $api/zones/example.com -H "$operator"

That shows `rollover.status` as `completed`, and only the new key in `key_set.publish`.

### What a signer has to do
A signer publishes the DNSKEY records in `publish`, and may publish `ds` as its CDS record. It signs
both with every key in `sign_keys_with`, since a parent ignores a CDS record unless the key that it
still names has signed it. It signs all other records with `sign_records_with`.

**A signer must never go back to a lower version, unless an operator tells it that the zone was
registered again.** If it's given one, or other keys under the version that it serves, the database
has lost steps. It has to keep serving its present keys, stop confirming, and tell an operator.
Confirming a version above the zone's gets 409 `version_ahead`, which means the same. Confirming one
below the zone's gets 409 `wrong_version`, and the signer should fetch again.

An RSA key has to be one length byte that isn't zero, an exponent of that length, and a modulus of
128, 160, 192, 256, 384 or 512 bytes, and neither number may begin with a zero byte. Damage that
keeps this form isn't caught, such as a changed character, or a cut that leaves one of those sizes.

## Other jobs

### Running in production
`stet release` builds the program. It also reads DATABASE_URL, HOST, PORT and HOSTS, and any number
of copies can share a database. Stop every older copy when you upgrade, since it may run a step too
early after an edit. A build that could do so won't start again on the upgraded database, and an
upgrade from one may delay a step of an edited zone, as NOTES.md says.

### Aborting a rollover
    curl -X POST $api/zones/example.com/rollover/abort -H "$operator"

An abort undoes the steps that have run, by `sign_with_old`, `delegate_to_old` and `withdraw_new`.
The new key stays published until no cached signature or delegation can need it.

A parent that hasn't yet acted on `delegate_to_new` still serves the old DS record, so seeing that
record proves nothing. A zone's `parent_delay` says how long its parent may still act on a request
after the signer has stopped making it. If `delegate_to_new` had run but wasn't complete at the
abort, the parent has to **settle**: it can't be confirmed for `delegate_to_old` until that long
after the signer first confirmed the step. The rollover shows that moment as `parent_settled_at`,
which is otherwise null, and an earlier confirmation gets 409 `parent_may_still_act`. The margin
isn't added, so the delay has to cover a name server that still has the earlier CDS record.

There's no settling if `parent_delay` is 0, as it is when it's left out, or if the new DS record was
confirmed, even [by mistake](#limits). An operator then has to know that the parent has nothing
pending.

### Rolling on a schedule
The operator sets a key's lifetime once, here 90 days. The first round is due that long from now,
unless `next_at` says when. The signer offers its next key whenever `GET /signer/next-key` gives
null, even during a rollover:

    curl $api/zones/example.com/schedule -H "$operator" --json '{"every": 7776000}'
    curl $api/signer/next-key -H "$signer"
    curl $api/signer/next-key -H "$signer" \
      --json '{"key": "257 3 15 11qYAYKxCrfVS/7TyWQHOg7hcvPapiMlrwIaaPcHURo="}'

Once `next_at` has come, the service starts an ordinary rollover to that key, which shows
`scheduled` as true. The signer confirms each version as above. That leaves the operator to find the
zones that need the parent, and to confirm each one's `key_set.ds` once the parent serves it:

    curl "$api/zones?waiting_for=parent" -H "$operator"
    curl $api/zones/example.com/delegation -H "$operator" --json '{"ds": "…"}'

When any rollover completes, `next_at` becomes that moment plus `every`, so missed rounds aren't
made up. A rollover's first abort pauses the schedule until it's set again, and leaves `next_at`
alone. `schedule.waiting_for` is the first of these that applies:

| Value | Means |
|-|-|
| `operator` | It's paused |
| `rollover` | One is under way, or aborting |
| `key` | There's no offer |
| `time` | It starts at `next_at` |

**A signer must store a key's private half before offering it, and must never serve a key whose
private half it lacks.** Whoever has the signer's key can make an offer, and a schedule takes that
with nobody looking. Issuing or revoking the signer's key drops the offer, but a rollover that has
started goes on, so abort that too.

A zone has one offer, and offering it again gets 204. Otherwise an offer gets 409 for
`other_algorithm`, then `key_used` if the zone has ever had that key, begun to roll to it or had it
as an offer, and then `offer_held`. A retry without an `Idempotency-Key` gets `key_used` if a
rollover has taken the first try, so that's no reason to destroy the private half.

### Editing a zone's timing
Enter a value as it changes. A field that's left out keeps its value:

    curl $api/zones/example.com/timing -H "$operator" --json '{"key_ttl": 300, "margin": 60}'

The next rollover takes its waits from the new timing. One that's under way keeps its own, and so
does its abort. But a resolver keeps a record for the TTL that it was served with, so a step may be
**held** for longer than its `wait` says, and `rollover.next_step_at` shows until when:
- After a TTL is lowered, a step that would break a record with the old TTL waits until that has run
  out, and for the longest margin from just before that edit on.
- If a TTL or the margin is raised, a step that has yet to run waits for any record that it would
  break, however late the edit comes. It goes by the longest TTL and the longest margin that the
  zone has had since that record was replaced, so lowering either again takes nothing back.
- A `key_ttl` or margin that's raised after `sign_with_new` has run holds `delegate_to_new`, since
  the new DS record would break the same cached key sets.

An abort lets the parent settle for the longest `parent_delay` that the zone has had since the
rollover began. So until `withdraw_new` runs, a raise moves `parent_settled_at` by as much, and a
confirmation of the parent that came too soon for that has to be given again. If the delay was 0 and
the signer has already confirmed `delegate_to_old`, it counts from the edit.

An edit can't call back a step that has run. So if you can, enter a higher value just before it's
served, and a lower one just after.

Each of the five values is 0 to 2,592,000 (30 days), and registering or editing gets 400 for any
other. A larger one that's already stored lasts until an edit names that field. **No value can be
taken back, so a smaller slip still holds steps,** even if it's corrected at once. A `max_record_ttl`
of 864000 in place of 86400 keeps the old key, or an abort's new one, for ten days.

### After restoring a backup
Keep the signers from reaching the service until you've compared each with its zone's `key_set`. A
zone has lost steps if its signer serves a higher version, or other keys under the same one. Don't
abort or start a rollover there. Leave its signer serving what it has, and register it again:

1. Note which key the signer signs its records with, and the other that it publishes, if any.
2. Revoke the signer's key, drop any rollover that the backup had under way, and remove the zone:

       curl -X DELETE $api/zones/example.com/signer-key -H "$operator"
       psql "$DATABASE_URL" -c \
         "delete from rollover using zone where id = zone_id and name = 'example.com'"
       curl -X DELETE $api/zones/example.com -H "$operator"

3. Register it with the other key, or with the signing key if that's the only one. Give the longest
   TTLs and margin that a cached record may have, and then edit them down to today's.
4. If there are two keys, start a rollover to the signing key. Issue a signer's key, keep it, and
   stand in for the signer: confirm version 2, and then version 3 when it comes. Both are true once
   the signer has finished signing with that key. Wait for version 4, and don't abort before then.
5. Issue a new signer's key for the signer, and tell it that the zone was registered again. It's
   given the keys that it already publishes, and the same signing key.
6. With two keys, the rollover now ends as any does, on the signing key alone. The parent may have
   requests left from before, so confirm it no sooner than `parent_delay` after the signer's
   confirmation.

That forgets the zone's schedule, its offer and its used keys. Set the schedule again, and have the
signer offer a new key. In every zone, repeat whatever else was done since the backup, such as an
edit, an abort or a revoked key, and remove again any operator or admin who had left.

### When an admin leaves
Restart the server with an `ADMIN_NAME` that has never been used, and its `ADMIN_PASSWORD`. The new
admin logs in, finds the leaver's `id`, and removes them:

    curl $api/operators -H "$operator"
    curl -X DELETE $api/operators/ID -H "$operator"

That ends the leaver's sessions and password, and a start with their `ADMIN_NAME` doesn't bring them
back. An admin can remove any earlier admin, and gets 403 for themselves or a later one. Operators
that the leaver added stay, and so do the signers' keys that they issued, with which any leaver
could still confirm versions and make offers. So remove any operator whose password they may know,
and issue new keys for the zones that show their name.

## Limits
- With one server, an open SQL transaction on one zone's steps makes every zone's steps late, and
  `/healthz` doesn't show it. End any such transaction promptly.
- An `Idempotency-Key` lasts a day, so a later retry acts again.
- After a mistaken confirmation of the new DS record, an abort doesn't wait for the parent to settle.
  So wait out `parent_delay` yourself, from the signer's confirmation of `delegate_to_old`, before
  you confirm the old record.

## Routes
| Route | Body | What it does |
|-|-|-|
| `GET /zones`, `GET /zones/:name` | | Shows plans. `rollover.waiting_for` is `time`, `signer` or `parent`. The list takes `limit`, `after` and `waiting_for`, which keeps the zones whose rollover or schedule shows that value |
| `POST /zones` | `name`, `key`, `timing` | Registers a zone |
| `DELETE /zones/:name` | | Removes it, with its signer's key, schedule, offer, used keys and what's known of its earlier TTLs |
| `POST /zones/:name/timing` | Any of `key_ttl`, `max_record_ttl`, `delegation_ttl`, `margin` and `parent_delay` | Edits its timing |
| `POST /zones/:name/rollover` | `new_key`, optional | Starts a rollover. With `{}` it takes the offer, which is the zone's `next_key` |
| `POST /zones/:name/rollover/postpone` | `until`, in RFC 3339 | Runs no step before then |
| `POST /zones/:name/rollover/abort` | | Goes back to the old key |
| `POST /zones/:name/delegation` | `ds` | Confirms that the parent serves this DS record |
| `POST /zones/:name/schedule` | `every`, and optionally `next_at` in RFC 3339 | Sets or resumes the schedule, and keeps its `next_at` if that's left out. `DELETE` removes it |
| `POST /zones/:name/signer-key` | `password` | Issues the signer's key. `DELETE` revokes it |
| `GET /signer/keys` | | For a signer: its zone's key set |
| `POST /signer/confirm` | `version` | For a signer: it serves that version |
| `POST /signer/next-key` | `key` | For a signer: offers its next key. `GET` gives the offer, or null |
| `POST /login`, `POST /logout` | `name` and `password`, to log in | Begins or ends a session |
| `POST /password` | `old_password`, `new_password` | Changes your password |
| `POST /operators` | `name`, `password` | For an admin: adds an operator. `GET` lists them, and `DELETE /operators/:id` removes one, or an earlier admin |
| `GET /healthz` | | Says whether the server is up, even if its database isn't |

Wherever an operator is shown a zone, `signer_key` is null if it has none, and otherwise has
`issued_by`, the operator's name, and `issued_at`. Both outlast that operator, as the key does.

A change to a zone or its plan takes an `Idempotency-Key` header, so that it's safe to retry for a
day.

## What's proved and what's tested
A proof covers every order of events, while a test covers the runs that it tries. The proofs are
about the code that decides, so the SQL that loads and saves a plan is only tested. These are the
rules that must always hold, numbered as in NOTES.md:

1. **No step runs before its wait is over.** This is proved, and checked again before each commit.
   That the time is the database's own is tested.
2. **A retried step advances the plan once.** This is proved of the plan. That a crash or a lost
   reply doesn't repeat a step is tested.
3. **A published key always signs the zone, and the parent always names one.** This is proved, for
   aborts and scheduled rollovers too.
4. **No resolver fails to validate the zone.** This is proved if the zone's TTLs and margin are true.
   It's also proved that a value which is entered late holds the steps that have yet to run.
5. **No abort withdraws a key that a slow parent will name.** It's proved that the parent can't be
   confirmed until it has settled. That this is long enough is tested against a simulated parent.
6. **A signer reaches only its own zone.** This is proved of the signer's routes. That it can call no
   others is tested.
7. **A schedule starts a rollover only when it's due and not paused, and once for each offer.** This
   is proved of the plan, and tested under crashes and races.
8. **An offer ends with the signer's key that made it.** A foreign key does this, which is tested.
9. **An edit changes only what it names.** This is proved of one edit, and tested for edits that
   race.
10. **What's already stored keeps working.** This is tested on earlier releases' rows.
11. **A removed admin can do nothing, and none can remove a later one.** This is tested.

`stet prove --thorough` checks the proofs, and `stet test --thorough --scripts` runs the tests. The
rest of this page says just what each covers.

### What's proved
These hold from a newly registered zone on, as long as no other program writes its rows. They trust
the database's clock and every confirmation. Confirming the parent is taken to mean that it serves
that record and has no request for another key left to act on. That `parent_delay` makes this so in
an abort is only tested, and with a delay of 0 it's up to the operator.

**The plan** (src/plan/apply.stet) keeps these rules for every order of events, including aborts,
edits and scheduled starts.
- No step runs before the previous step's completion plus the wait from the TTLs and margin that the
  zone had when the rollover began, or during a postponement. An abort's first step has no previous
  one.
- A step is due as soon as that wait, any postponement and any hold for cached records are over, and
  runs if it's tried then. The hold delays nothing in a zone whose timing has never been edited.
  The next two parts say when it's proved to be long enough.
- Only an edit changes a zone's timing, and it sets just the fields that it names. It leaves the key
  set, its version, the offer, the schedule and a rollover's waits alone.
- No zone is registered with a value above 30 days, and no edit changes a value to one.
- A step runs once. Trying it again, however much later, advances nothing.
- The key that signs the zone is published, and so is any key that the parent may be naming.
- The keys never change without a new version, and only the signer's confirmation changes
  `signer_version`.
- A signer is only told to fetch again if the zone has a later version than it confirmed.
- Only another postponement, a first abort or a new rollover changes a postponement.
- Repeating an abort or a confirmation doesn't move its time. Only a raised `parent_delay` takes a
  confirmation back, and only the parent's in an abort.
- When an abort lets the parent settle, the parent can't be confirmed before `parent_settled_at`.
  The new key stays published after that for at least the delegation TTL and margin that the
  rollover began with. No other plan has a `parent_settled_at`.
- `parent_settled_at` is `parent_delay` after the signer first confirmed `delegate_to_old`, or after
  the edit that raised the delay from 0, if that's later. It goes by the zone's longest delay from
  the rollover's start to `withdraw_new`, so only a raise moves it.
- A schedule starts a rollover just when it's tried at or after `next_at`, isn't paused, has an
  offer and finds no rollover under way. That rollover is to the offered key, and uses the offer up.
- Only a rollover's completion or setting the schedule moves `next_at`. A rollover's first abort
  pauses the schedule, and only setting it resumes it.
- A new offer is refused if its key was found to have been used. Finding that is only tested.
- An offer lasts until a rollover to its key starts, or the signer's key ends. With no offer, a
  rollover starts only if an operator names its key.
- Every start, confirmation, postponement, abort, offer, edit and change of schedule is accepted and
  takes effect, unless one of the reasons in `refusal` (src/changes.stet) applies. It's then refused
  for that, and changes nothing.
- An unfinished plan is always waiting for a time or a confirmation. A finished rollover is on the
  new key alone, and a finished abort is on the old key alone.

**Resolvers** (src/resolvers_across_edits.stet). Through any number of rollovers, aborts and
edits, a resolver's cached keys include the key that any of its cached signatures or delegations
needs. That assumes that:
- No record is served with a longer TTL, or takes longer to reach every name server, than the zone's
  timing said at the time.
- When the zone was registered, no cache had any key but its first, or any longer TTL. Registering it
  again begins a new history.

For steps that were completed before there were holds, that's only proved within one rollover, for
the timing that it was planned with (src/resolvers.stet).

**Late values** (src/late_values.stet). No step runs before the completion of the step
that replaced an answer which it would break, plus the longest TTL of that kind and the longest
margin that the zone has had since. Nor does it run before an earlier lowering of that TTL, plus the
old TTL and the longest margin from just before that edit on. Both hold for edits in any order.

**Routes and the jobs.**
- A route that starts, postpones, aborts, confirms, offers, schedules or edits applies just the
  event that was asked for, to the zone that was looked up, at the time that was read from the
  database. One job only tries the next step, and the other only a scheduled start. What's handed
  over to be saved is just what that event makes of the loaded plan.
- Apart from what the library saves, such as accounts and signers' keys, the only other writes are
  to register and remove a zone, to record its used keys and who issued its signer's key, and to
  count the admins. A zone's removal is refused if the plan that was loaded is under way.
- A signer's key is made only after a password check, for the zone that was looked up. A signer is
  given only that zone's keys and offer. Confirming a version or offering a key takes the signer's
  key, though any operator can issue one.
- In a signer's reply, the key that signs the records is published. Any key that the parent may be
  naming is published and in `sign_keys_with`, and `ds` is worked out from the key that the parent
  was last asked for.
- An operator is shown `completed` or `aborted` just when no step is left to run or to be confirmed.
  The new key alone is then published if it's `completed`, and the old one if it's `aborted`.

These proofs stop at SQL and at JSON. They don't say which rows a statement reads or writes, which
path leads to which handler, or how a request and its reply are spelled. That `GET /zones` and
`GET /zones/:name` show the stored plan is only tested.

### What's checked as it runs
Before each commit of a plan, and before a signer is given its keys, the plan is checked to have the
right steps and waits, with none run early and the parent not confirmed before it has settled. Any
offer has to be for another key of the zone's algorithm. If it fails that check, the request gets a
500.

### What's only tested
Tests alone cover the following.
- Finding, locking, loading and saving plans, and that the jobs wake. Each kind of step is simulated
  with crashes and lost replies, and four of the seven with a sample of every other fault. So is an
  offer with the scheduled start that takes it. Callers also race, and 300 zones roll by hand and on
  a schedule, on two real servers that are killed as they work (test/many_zones.py).
- That an offer ends with the signer's key that made it, even in a race. A foreign key sees to that
  (src/offers.tests and src/schedule.tests).
- That edits made at once each take effect, that a bad one is refused whole, and that the signer's
  key and the used keys outlast an edit (src/timing.tests).
- That an edited zone's steps are held no longer than those values call for, against a slow model
  that keeps every timing (src/hold_model.tests).
- That a zone remembers its used keys, so that no offer is made twice.
- That `?waiting_for=` lists just the zones that show that value, in full pages (src/filter.tests).
- That plans and schedules go by the database's clock when it's days behind or ahead of the server's
  (test/database_clock.py).
- That a zone is registered with the key and TTLs that were sent, and that a fair request succeeds.
- That no abort withdraws a key that the parent names or will name, if it acts on its requests in
  order and within `parent_delay`, and an operator only confirms what it serves. Generated runs play
  such a parent (src/resolvers.tests).
- That damaged RSA keys are refused, that stored ones keep working, and that an earlier version's
  rows are upgraded, with their holds (src/upgrade.tests).
- That the steps under "After restoring a backup" recover a zone from each point of a rollover and
  an abort, with a real dump (test/restore.py). That test has no resolvers, and no slow parent.
- Who is shown as having issued a signer's key, and when.
- That a parent which checks the CDS record's signature can always act on it.
- That an admin can remove just the earlier admins, and that a removed one can do nothing
  (src/admins.tests).
- Signing in, who may call each route, and that no reply tells a signer or a stranger about another
  zone.
- Reading keys and names, working out and comparing DS records, the replies' JSON, and the rest of
  what an operator is shown, such as `waiting_for`.
