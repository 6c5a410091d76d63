# Notes

## Open questions about the spec
- **Is it enough that an upgrade counts only what the old rows show?** A zone that an earlier build
  wrote should never be held for less than "Other rules" says. But a margin that was entered and
  replaced again before the upgrade may have left no trace, and then it can't count. An operator who
  knows of one can enter it again, or postpone the step.

## Rules that must always hold
1. No step runs before the previous step's completion time plus the wait that the plan computed from
   the zone's TTLs and margin, by the database's clock.
2. A step that's retried after a crash advances the plan only once.
3. At every point of the plan, some published key signs the zone, and the parent's delegation names
   a published key.
4. An abort returns only to a state where both of those still hold.
5. No resolver fails to validate the zone, whatever mix of unexpired records it has cached.
6. A signer can fetch and confirm its own zone's keys, read and make its offer, and do nothing else.
7. A parent is assumed to act on requests in order. If it acts within `parent_delay`, and an
   operator only confirms a record that it's serving, no abort withdraws a key that it names or will
   name.
8. A key that's already stored keeps working, whatever its form. Its zone is shown and served, and
   can finish, abort or start a rollover.
9. A schedule starts a rollover only when it's due and not paused, and only once for each offer,
   whatever crashes or races.
10. Once a signer's key has been replaced or revoked, no rollover takes an offer that was made with
    it.
11. Every rule for a rollover started by hand holds for a scheduled one.
12. An edit changes no field of `timing` that it doesn't name, even when two operators edit at once.
    A refused edit changes none.
13. A zone keeps its key set, its signer's key, its offer, its schedule and its used keys through an
    edit.
14. No step runs while an answer that it would break may be cached, by any value that's entered
    before it runs, in any order.
15. A removed admin can do nothing, and no admin can remove a later one.

## Other rules
- A step is complete at its confirmation, so a signer that fetches and never confirms holds its plan
  still.
- The parent is asked through the signer's CDS record, or by an operator who hands the DS record to
  the registrar. The service makes no DNS queries, and takes an operator's confirmation on trust.
- The signer makes the keys, and keeps the private halves. A zone has one key, which signs both its
  keys and its records.
- Admins from before one could remove another are equals, so it takes a new admin to remove any of
  them. The `role` that a login shows is higher for each later admin.
- Operators share zones, so each may manage every zone.
- The database's clock is trusted. A jump forward shortens a wait by that much, and so does a
  confirmation while it's slow. Only the margin covers that.
- An abort begins at once, even if the last step is unconfirmed, and lifts any postponement.
  It's refused once the old key has been retired. Aborting again changes nothing.
- During an abort's hold for the parent, `wrong_delegation` and `signer_behind` come before
  `parent_may_still_act`. Only a raised `parent_delay` moves `parent_settled_at`, and reaching it
  confirms nothing. It's shown until the next rollover. If the clock was set back to before
  `delegate_to_old` ran, the hold counts from when it ran.
- A postponement holds back an abort's steps too. It has to be to a future time, and replaces the
  last one, so it can be shortened. No confirmation ends it. It's refused once the last step has
  run.
- A zone has one rollover at a time, and only the latest is kept. The log has a line for each step,
  and for each scheduled start.
- A key is a DNSKEY record's data, with flags 257 and algorithm 5, 7, 8, 10 or 13 to 16. A new key
  has to differ from the current one, and have the same algorithm. Keys are compared as records, so
  a stored RSA key in a longer encoding can be rolled to its shortest one.
- A key counts as used once a rollover to it has started, however soon that's aborted, or once it's
  been held as an offer. A refused request uses no key. Only an offer is refused for `key_used`, so
  an operator can still roll to such a key by naming it.
- For a zone from before offers, the used keys are its first and the two of its latest rollover.
- An offer can't be withdrawn or swapped. To be rid of one, issue a new signer's key.
- `new_key` and `next_at` may be left out, but a null gets 400.
- The background job starts a scheduled rollover, within about a second. So the reply that makes a
  schedule due still shows it waiting for `time`.
- A rollover by hand moves a paused schedule's `next_at` when it completes, and doesn't resume it.
  An abort doesn't pause a schedule that's set later, and nor does one that's refused.
- DS records have SHA-256 digests, and a confirmation has to give that form.
- Zone names are in ASCII, and ignore case and a final dot. One with a slash, as in RFC 2317, is
  refused.
- A stored value above 30 days lasts until an edit names that field, and can't be sent again.
- A rollover's waits, and those of its abort, come from the timing that the zone had when it began.
- A step that hasn't run is also held until each answer that it would break has expired. That counts
  from the completion of the step that replaced the answer, and adds the longest TTL of its kind and
  the longest margin that the zone has had since. A TTL that was lowered before that completion also
  counts, from its edit, with the longest margin from just before that edit on.
- A cached key set without the new key holds `delegate_to_new` as well as `sign_with_new`, since a
  DS record for the new key would break it too. That only shows if a value is raised between them.
- At an upgrade from a build that didn't count late values, a lowered TTL's hold grows by a margin.
  If nothing else was edited, `next_step_at` only shows that once the time comes or the plan
  changes. A step whose rollover shows any other edit is held for the longest TTL and margin that
  the zone can have had. The guess at that margin is often as long as the wait, and at most 30 days.
- An abort's hold for the parent goes by the longest `parent_delay` that the zone has had since the
  rollover began. Until `withdraw_new` runs, a raise moves `parent_settled_at` by as much. If the
  delay was 0 and the signer has already confirmed `delegate_to_old`, the hold counts from the edit.
  A confirmation of the parent that now falls within the hold has to be given again.
- A zone from before `parent_delay` has 0 until it's edited.
- A zone's schedule, its offer, its used keys and what's known of its earlier TTLs are removed with
  it.
- A zone has one signer's key, so issuing another ends the last. It also ends when the zone is
  removed, but not when the operator who issued it is, or changes their password. A leaver who
  kept a copy can still confirm versions and make offers, so issue new keys for the zones that show
  their name.
- For a key from before `signer_key` was shown, `issued_by` is null if its operator had already been
  removed at the upgrade.
- If another program has left a zone's plan breaking the rules, its signer gets a 500 and no keys.
  Operators can still see the plan, with no warning, and revoke the signer's key. It's repaired in
  SQL. A value that can't be read, such as a negative TTL, gives them a 500 too, even for its page
  of the list.
