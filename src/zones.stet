// The operators' routes for zones.

import json { Json }
import server/db { Tx }
import server/http { Created }
import server/verbs { Verbs }
import ./access { Operator }
import ./dns
import ./plan { Timing }
import ./store

pub fn add_routes(edit router: http.Router<Text>) { router.change("POST /zones", register) }

data NewZone is Json { name: dns.Name, timing: Timing }
data Registered is Json { id: Int }

fn register(_: Operator, edit tx: Tx, new: NewZone) -> Created<Registered> {
  Created(Registered { id: store.add_zone(edit tx, new.name, new.timing) })
}
