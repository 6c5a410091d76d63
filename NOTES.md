# Notes

## Open questions about the spec
- **When is a step complete?** The spec doesn't say. Waits that ran while the signer was offline
  would protect nobody, so a step is complete only once the signer confirms that it serves the new
  key set. A signer that fetches and never confirms holds its plan still.
- **How is the parent asked?** Through the CDS record that the signer publishes, or by an operator
  who hands the DS record to the registrar. The service makes no DNS queries, so an operator
  confirms that the parent serves the record and has no other change pending. That is taken on trust.
- **Who makes the keys?** The signer does, and keeps the private halves. An operator gives the
  service each public key.
- **One key per zone, or a key-signing key and a zone-signing key?** One, since the spec's plan
  changes both the signing and the delegation. A zone with split keys isn't supported.
- **Do operators share zones?** Yes. They are one team, and each may manage every zone.

## Rules that must always hold
1. No step runs before the previous step's completion time plus the wait that the plan computed from
   the zone's TTLs and margin, by the database's clock.
2. A step that's retried after a crash advances the plan only once.
3. At every point of the plan, some published key signs the zone, and the parent's delegation names
   a published key.
4. An abort returns only to a state where both of those still hold.
5. No resolver fails to validate the zone, whatever mix of unexpired records it has cached.
6. A signer can fetch and confirm its own zone's keys, and do nothing else.

## Other rules
- An abort begins at once, even if the last step is unconfirmed, and lifts any postponement.
  It's refused once the old key has been retired. Aborting again changes nothing.
- A postponement holds back an abort's steps too. It has to be to a future time, and replaces the
  last one, so it can be shortened. No confirmation ends it. It's refused once the last step has
  run.
- A zone has one rollover at a time, and only the latest is kept. The log has a line for each step.
- A key is a DNSKEY record's data, with flags 257 and algorithm 5, 7, 8, 10 or 13 to 16. A new key
  has to differ from the current one, and have the same algorithm.
- DS records have SHA-256 digests, and a confirmation has to give that form.
- A signer that confirms any version but the latest gets 409 `wrong_version`, and should fetch again.
- Zone names are in ASCII, and ignore case and a final dot. TTLs and margins are 0 to 2^31 - 1.
- A zone's timing can't be edited. Remove the zone between rollovers, and register it again. If a TTL
  has been lowered, first let the old one run out.
- A zone has one signer's key, so issuing another ends the last. It also ends when the zone is
  removed, but not when the operator who issued it is, or changes their password.
- If another program has left a zone's plan breaking the rules, its signer gets a 500 and no keys.
  Operators can still see the plan.
