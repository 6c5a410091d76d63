// A zone and its rollover plan, as plain values.

import json { Json }
import sql { Row }
import ./dns { Ttl }

// In seconds. `margin` covers the time that a change takes to reach all of a zone's name servers.
pub data Timing { key_ttl: Ttl, max_record_ttl: Ttl, delegation_ttl: Ttl, margin: Ttl }
pub Timing is Json, Row
