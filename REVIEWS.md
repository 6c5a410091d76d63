# Reviews

## 2027-01-07, of 69095e6
I ran the built server on Postgres, with the database's clock shifted as test/database_clock.py does.
- Two servers took 100 zones through over 400 rollovers, with random aborts, offers, schedules,
  postponements and 3,000 edits, and with kills and dropped connections. A separate model of
  resolvers' caches judged such runs. It found the bug below, and nothing else.
- Strangers, signers and removed operators on the operators' routes; repeated `Idempotency-Key`s,
  across zones, signers' keys and a new registration; races among a start, an abort, a revocation,
  edits and a removal; and a broken plan among good ones.
- Times in the years 0 to 9999, odd and longest names, paging, malformed bodies, and a DS digest
  worked out separately. I didn't run an upgrade from an earlier build.

### Bug
**1. A raised margin is lost if a TTL is lowered with it or before it, so a step runs too early.**

Register a zone with `key_ttl` 86400, `max_record_ttl` 3600, `delegation_ttl` 86400 and `margin` 600,
and start a rollover. The signer confirms `publish_new` at T. At T + 60 s, which is within the
margin, edit the timing:

| Edits | `sign_with_new` is due at | Right? |
|-|-|-|
| `{"margin": 7200}` | T + 93,600 s | Yes |
| `{"margin": 7200}`, then `{"key_ttl": 300}` | T + 93,600 s | Yes |
| `{"key_ttl": 300, "margin": 7200}` | T + 87,000 s | No |
| `{"key_ttl": 300}`, then `{"margin": 7200}` | T + 87,000 s | No |

The right answer is no sooner than T + 93,600 s in every row. A name server that's 7,200 s behind
serves the key set without the new key, under its old TTL of 86,400, until T + 7,200 s. NOTES.md says
that a raised margin counts for a step that has been complete for less than the new margin, that a
lowered TTL's old value still counts, and that a step is held until the answers that it would break
have left every cache. The third row's edit does give T + 93,600 s if it's made just before T.

In the last two rows the program answered 200, left `next_step_at` unmoved, and ran the step at
T + 87,001 s. For 110 minutes a resolver could then have signatures by a key that it lacks, against
rule 5. With `delegation_ttl` in place of `key_ttl`, and T as the parent's confirmation, `retire_old`
and an abort's `withdraw_new` ran just as early. Each removes a key that a cached DS record may name.

### For the owner to decide
Each of these is as README.md or NOTES.md says, and I saw each happen.
1. **A TTL that's entered late doesn't hold a step that has yet to run.** With a margin of 600, I
   raised `delegation_ttl` from 3600 to 172800, 660 s after the parent was confirmed. The edit got
   200, and the old key was still retired an hour later. If the registry had made that change before
   anyone noticed, the zone would fail for up to two days. Postponing is the only defense.
2. **A slip in an edit can hold a zone for years, even if it's corrected at once.** A
   `max_record_ttl` of 86400000, put right before any rollover, held the next `retire_old` for 1,000
   days, and the zone showed no sign of it beforehand. An abort was held as long, and a removal or a
   new rollover got 409. NOTES.md asks about TTLs, but during a rollover the same goes for `margin`
   (60000000 held a step for 23 months) and `parent_delay` (259200000 held an abort for 8 years).
3. **`parent_delay` is 0 if it's left out.** An abort then accepts the old DS record at once, and
   goes on to withdraw the new key, though the parent may still have that request in its queue.
4. **A removed operator who kept a signer's key can still get a key of their own used.** With a due
   schedule, their offer and two confirmations made it the zone's signing key and its `ds`.
5. **A margin that's raised just after a TTL was lowered doesn't lengthen that TTL's hold,** even
   when the lowering came before the rollover. `key_ttl` went from 86400 to 300, a rollover began,
   and `margin` went from 600 to 7200 before the signer confirmed. The step was held for 87,000 s.
6. **Removing a zone and registering it again forgets a lowered TTL.** After `key_ttl` went from
   86400 to 1, the next rollover signed with its new key within seconds.
7. **A plan that another program has broken looks healthy to operators,** while its signer and an
   abort get 500. One zone's unreadable value gives its whole page of the list a 500.

## 2027-01-07, a second review, of 3ce2872
I ran the built server on Postgres, and looked where the review above didn't. **I found no new bug.**
The code hasn't changed since then, so its bug is still open.
- Upgrades from the builds of 7050c30, 2cd3f9f, 305d18e and d9434ec, each with 100 zones in about 30
  states of a rollover or an abort. Every zone was shown as before, kept its signer's key, took an
  edit and finished with no step early. Each old build then refused to start.
- A database that's down, read-only or silent, one with another time zone, date style and collation,
  rows that another session has locked, and a dump and restore.
- 1,200 zones with 200 callers at once. All started within 6 s of one `next_at`. A restart with 300
  broken plans delayed no good one, and freezing a busy server ran no step twice.
- Operators' names and removal, a second admin, times with nanoseconds or a leap second, late and
  refused retries, and README.md's commands.

### For the owner to decide
I saw each of these happen. Neither README.md nor NOTES.md mentions the first four.
1. **An admin who leaves can't be shut out, except in SQL or with their own password.** I added a
   second admin by restarting with another `ADMIN_NAME`. Their `DELETE /operators/:id` of the first
   got 403 `outranked`. Restarting with a new `ADMIN_PASSWORD` changed nothing. The first admin's
   password and session went on working.
2. **Restoring an older backup sends signers back to a retired key, with no warning.** I took a dump,
   rolled a zone from A to B, and restored the dump. Its signer was given version 1, with A alone,
   and its confirmation of version 5 got 409 "Fetch the key set again". The parent names B by then,
   so a signer that still has A and obeys breaks the zone. Nothing tells a signer to refuse a lower
   version.
3. **With one server, an open SQL transaction on one zone's steps stops every zone's.** I left
   `begin; update step set wait = wait where zone_id = 1;` open, as someone might while repairing a
   plan. Once that zone's step was due, three other zones' due steps, one of them an abort's, didn't
   run until I ended it five minutes later. `/healthz` was fine, and the log warned after a minute.
   With two servers the other zones went on, as they did if only the `zone` row was locked.
4. **An `Idempotency-Key` is forgotten after a day.** I started a rollover with one, and aborted it.
   A retry after 86,000 s changed nothing, but one after 86,500 s started the rollover again.
5. **A mistaken confirmation of the parent also turns off the abort's hold.** With a `parent_delay`
   of three days, I confirmed the new DS record, and aborted at once, as if I'd seen that the parent
   didn't serve it yet. The old record was accepted straight away, and the new key was withdrawn a
   day later, while the parent could still act on it. Postponing is the only defense.
6. **An old copy that's left running at an upgrade loses a hold, with no warning.** After `key_ttl`
   went from 86400 to 300, a copy of d9434ec took the signer's confirmation of `publish_new`.
   `sign_with_new` then ran after 900 s, and not about 87,000 s, even though that copy had been
   stopped by then. README.md does say to stop such copies.
