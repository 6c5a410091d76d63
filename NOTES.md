# Notes

## Rules that must always hold
1. No step runs before the previous step's completion time plus the wait that the plan computed from
   the zone's TTLs and margin, by the database's clock.
2. A step that's retried after a crash advances the plan only once.
3. At every point of a rollover or its abort, whether it began by hand or on a schedule, some
   published key signs the zone, and the parent's delegation names a published key.
4. No resolver fails to validate the zone, whatever mix of unexpired records it has cached. So no
   step runs while an answer that it would break may be cached, by any value that's entered before
   it runs, in any order.
5. If a parent acts on requests in order and within `parent_delay`, and an operator only confirms a
   record that it's serving, no abort withdraws a key that it names or will name.
6. A signer can fetch and confirm its own zone's keys, read and make its offer, and do nothing else.
7. A schedule starts a rollover only when it's due and not paused, and only once for each offer,
   whatever crashes or races.
8. Once a signer's key has been replaced or revoked, no rollover takes an offer that was made with
   it.
9. An edit changes only the fields of `timing` that it names, and how long the plan has to wait,
   even when two operators edit at once. A refused edit changes nothing.
10. A key or a value that's already stored keeps working, even if it would now be refused. Its zone
    is shown and served, and can finish, abort or start a rollover.
11. A removed admin can do nothing, and no admin can remove a later one.

## Other rules

### Rollovers
- A zone has one rollover at a time, and only the latest is kept. The log has a line for each step,
  and for each scheduled start.
- An abort begins at once, even if the last step is unconfirmed, and lifts any postponement.
  It's refused once the old key has been retired. Aborting again changes nothing.
- A postponement applies to an abort's steps too. It has to be to a future time, and replaces the
  last one, so it can be shortened. It's refused once the last step has run.
- While an abort waits for the parent to settle, `wrong_delegation` and `signer_behind` come before
  `parent_may_still_act`. Reaching `parent_settled_at` confirms nothing, and it's shown until the
  next rollover.
- A jump forward of the database's clock shortens a wait by that much, and so does a confirmation
  while it's slow. Only the margin covers that. If it's set back to before a step ran, a
  confirmation of that step counts from when it ran.

### Keys and names
- A key is a DNSKEY record's data, with flags 257 and algorithm 5, 7, 8, 10 or 13 to 16. A new key
  has to differ from the current one, and have the same algorithm. Keys are compared as records, so
  a stored RSA key in a longer encoding can be rolled to its shortest one.
- A refused request uses no key. Only an offer is refused for `key_used`, so an operator can still
  roll to such a key by naming it.
- DS records have SHA-256 digests, and a confirmation has to give that form.
- Zone names are in ASCII, and ignore case and a final dot. One with a slash, as in RFC 2317, is
  refused.

### Schedules
- An offer can't be withdrawn or swapped. To be rid of one, issue a new signer's key.
- `new_key` and `next_at` may be left out, but a null gets 400.
- The background job starts a scheduled rollover, within about a second. So the reply that makes a
  schedule due still shows it waiting for `time`.
- A rollover by hand moves a paused schedule's `next_at` when it completes, and doesn't resume it.
  An abort doesn't pause a schedule that's set later.

### Access
- Operators share zones, so each may manage every zone. The `role` that a login shows is higher for
  each later admin.
- A zone has one signer's key, so issuing another ends the last. A change of its issuer's password
  doesn't end it.

### Stored data
- An upgrade counts only what the old rows show:
  - A zone from before `parent_delay` has 0 until it's edited.
  - For a zone from before offers, the used keys are its first and the two of its latest rollover.
  - A signer's key has a null `issued_by` if its operator was removed before that name was kept.
  - Admins from before one could remove another are equals, so it takes a new admin to remove one.
  - From a build that didn't count late values, a lowered TTL's hold grows by a margin. If nothing
    else was edited, `next_step_at` only shows that once the time comes or the plan changes. A step
    whose rollover shows any other edit is held for the longest TTL and margin that the zone can
    have had. The guess at that margin is often as long as the wait, and at most 30 days. A margin
    that left no trace doesn't count, unless an operator enters it again.
- If another program has left a zone's plan breaking the rules, operators can still see the plan,
  with no warning, and revoke the signer's key. It's repaired in SQL. A value that can't be read,
  such as a negative TTL, gives them a 500, even for its page of the list.
