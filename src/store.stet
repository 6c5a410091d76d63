// Reads and writes the zones and their plans.

import error
import server/db { Tx }
import server/tables
import ./dns
import ./plan { Timing }

type Zones {}
Zones is tables.Shared { name = "zone" }

// Returns the new zone's id.
pub fn add_zone(edit tx: Tx, name: dns.Name, timing: Timing) -> Int {
  tx.execute_one<Int>("""
    insert into {Zones.rows()} (name, key_ttl, max_record_ttl, delegation_ttl, margin)
    values ({name}, {timing.key_ttl}, {timing.max_record_ttl}, {timing.delegation_ttl},
      {timing.margin})
    on conflict (name) do nothing returning id
    """)
    else fail error.conflict("That zone is already registered.", code: "zone_exists")
}
