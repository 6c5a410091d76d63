# Reviews

## 2027-01-07, of 69095e6
I ran the built server on Postgres, with the database's clock shifted as test/database_clock.py does.
- Two servers took 100 zones through over 400 rollovers, with random aborts, offers, schedules,
  postponements and 3,000 edits, and with kills and dropped connections. A separate model of
  resolvers' caches judged such runs. It found the bug below, and nothing else.
- Strangers, signers and removed operators on the operators' routes; repeated `Idempotency-Key`s,
  across zones, signers' keys and a new registration; races among a start, an abort, a revocation,
  edits and a removal; and a broken plan among good ones.
- Times in the years 0 to 9999, odd and longest names, paging, malformed bodies, and a DS digest
  worked out separately. I didn't run an upgrade from an earlier build.

### Bug
**1. A raised margin is lost if a TTL is lowered with it or before it, so a step runs too early.**

Register a zone with `key_ttl` 86400, `max_record_ttl` 3600, `delegation_ttl` 86400 and `margin` 600,
and start a rollover. The signer confirms `publish_new` at T. At T + 60 s, which is within the
margin, edit the timing:

| Edits | `sign_with_new` is due at | Right? |
|-|-|-|
| `{"margin": 7200}` | T + 93,600 s | Yes |
| `{"margin": 7200}`, then `{"key_ttl": 300}` | T + 93,600 s | Yes |
| `{"key_ttl": 300, "margin": 7200}` | T + 87,000 s | No |
| `{"key_ttl": 300}`, then `{"margin": 7200}` | T + 87,000 s | No |

The right answer is no sooner than T + 93,600 s in every row. A name server that's 7,200 s behind
serves the key set without the new key, under its old TTL of 86,400, until T + 7,200 s. NOTES.md says
that a raised margin counts for a step that has been complete for less than the new margin, that a
lowered TTL's old value still counts, and that a step is held until the answers that it would break
have left every cache. The third row's edit does give T + 93,600 s if it's made just before T.

In the last two rows the program answered 200, left `next_step_at` unmoved, and ran the step at
T + 87,001 s. For 110 minutes a resolver could then have signatures by a key that it lacks, against
rule 5. With `delegation_ttl` in place of `key_ttl`, and T as the parent's confirmation, `retire_old`
and an abort's `withdraw_new` ran just as early. Each removes a key that a cached DS record may name.

### For the owner to decide
Each of these is as README.md or NOTES.md says, and I saw each happen.
1. **A TTL that's entered late doesn't hold a step that has yet to run.** With a margin of 600, I
   raised `delegation_ttl` from 3600 to 172800, 660 s after the parent was confirmed. The edit got
   200, and the old key was still retired an hour later. If the registry had made that change before
   anyone noticed, the zone would fail for up to two days. Postponing is the only defense.
2. **A slip in an edit can hold a zone for years, even if it's corrected at once.** A
   `max_record_ttl` of 86400000, put right before any rollover, held the next `retire_old` for 1,000
   days, and the zone showed no sign of it beforehand. An abort was held as long, and a removal or a
   new rollover got 409. NOTES.md asks about TTLs, but during a rollover the same goes for `margin`
   (60000000 held a step for 23 months) and `parent_delay` (259200000 held an abort for 8 years).
3. **`parent_delay` is 0 if it's left out.** An abort then accepts the old DS record at once, and
   goes on to withdraw the new key, though the parent may still have that request in its queue.
4. **A removed operator who kept a signer's key can still get a key of their own used.** With a due
   schedule, their offer and two confirmations made it the zone's signing key and its `ds`.
5. **A margin that's raised just after a TTL was lowered doesn't lengthen that TTL's hold,** even
   when the lowering came before the rollover. `key_ttl` went from 86400 to 300, a rollover began,
   and `margin` went from 600 to 7200 before the signer confirmed. The step was held for 87,000 s.
6. **Removing a zone and registering it again forgets a lowered TTL.** After `key_ttl` went from
   86400 to 1, the next rollover signed with its new key within seconds.
7. **A plan that another program has broken looks healthy to operators,** while its signer and an
   abort get 500. One zone's unreadable value gives its whole page of the list a 500.
