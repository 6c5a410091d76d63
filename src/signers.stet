// Each zone's signer machine: its key for signing in, and the routes that it calls.

import error
import json { Json }
import server/account
import server/api_keys_sql
import server/auth
import server/db { Tx }
import server/http { Request, SignedIn }
import server/idempotency_sql
import server/members
import server/members_sql
import server/verbs { Verbs }
import ./access { Operator, accounts }
import ./dns { Dnskey, NewKey }
import ./rules
import ./store { ZoneId }
import ./views { KeySetView }

pub fn add_routes(edit router: http.Router<Text>) {
  router.with(members.slow, group => group.write("POST /zones/:name/signer-key", issue_key))
  router.change("DELETE /zones/:name/signer-key", revoke_key)

  // These take no operator, and name no zone: a signer's key says which it is.
  router.with(http.Options { caller_kinds: ["device"] }, group => {
    group.read("GET /signer/keys", fetch)
    group.change("POST /signer/confirm", confirm, key: :ignored)
    group.read("GET /signer/next-key", show_offer)
    group.change("POST /signer/next-key", offer)
  })
}

// Ids are never reused, so an old key can't reach a zone that's registered under the same name.
fn device_id(zone: ZoneId) -> Text { "{zone.value}" }

pub fn zone_of(device: Str) -> ZoneId {
  ZoneId(device.to_int() else panic("a device's id is its zone's"))
}

data WithPassword is Json { password: account.Password }

// The key outlasts the operator's session, so a stolen session alone mustn't be able to make one.
// The zone's last key stops working.
fn issue_key(
  operator: Operator,
  request: Request,
  name: dns.Name,
  given: WithPassword,
) -> http.Response {
  // A key is only made after the password check, and only for the zone that was named.
  claim before api_keys_sql.device_key_rights(device) {
    members.confirm_caller returned _
      and last store.zone_named(_, name) returned id
      and zone_of(device) == id
  }

  members.confirm_caller(request, operator, given.password, accounts)
  issuer = members_sql.get(operator.id) else fail error.new(401, "That operator has been removed.")
  idempotency_sql.write(request, operator, tx => {
    zone = store.zone_named(edit tx, name)
    sign_out(edit tx, zone)
    token = auth.new_prefixed_token("signer_")
    options = api_keys_sql.Options { sessions: accounts.sessions() }
    rights = api_keys_sql.device_key_rights(device_id(zone))
    key = api_keys_sql.add(edit tx, operator, "signer", token, options, rights)
    store.record_signer_key(edit tx, zone, key.id, issuer.name)
    http.json_with_token(201, "key", token)
  })
}

fn revoke_key(_: Operator, edit tx: Tx, name: dns.Name) {
  zone = store.zone_named(edit tx, name)
  sign_out(edit tx, zone)
}

// The zone's offer goes too, by a foreign key. That works even if its plan is broken.
pub fn sign_out(edit tx: Tx, zone: ZoneId) {
  api_keys_sql.revoke_device_keys(edit tx, device_id(zone))
}

fn fetch(signer: SignedIn<Text>) -> KeySetView {
  // A signer is given its own zone's keys, and only ever keys that are safe to serve.
  claim if succeeds {
    any api_keys_sql.device_of(caller) returned device {
      caller.id == signer.id and any store.load(_, id) returned loaded {
        id == zone_of(device)
          and result == views.key_set(loaded)
          and views.is_safe_to_serve(result, loaded)
      }
    }
  }

  zone = zone_of(api_keys_sql.device_of(signer))
  whole = db.snapshot(tx => store.load(edit tx, zone))

  // Only another program can have saved such a plan. The signer is safer with the keys that it has.
  if not rules.is_valid(whole) { fail error.other("a zone's stored plan breaks its rules") }
  views.key_set(whole)
}

data Served is Json { version: Int }

fn confirm(signer: SignedIn<Text>, edit tx: Tx, served: Served) {
  // A signer confirms just the version that it named, and only for its own zone.
  claim before store.apply(_, id, event) {
    event == :signer_serves(served.version)
      and last api_keys_sql.lock_device(_, caller) returned device
      and caller.id == signer.id
      and id == zone_of(device)
  }

  claim if succeeds { store.apply returned _ }

  zone = zone_of(api_keys_sql.lock_device(edit tx, signer))
  _ = store.apply(edit tx, zone, :signer_serves(served.version))
}

data ShownOffer { key: Dnskey? }
ShownOffer is Json { writes_null = true }

fn show_offer(signer: SignedIn<Text>) -> ShownOffer {
  // A signer is shown its own zone's offer.
  claim if succeeds {
    any api_keys_sql.device_of(caller) returned device {
      caller.id == signer.id and any store.load(_, id) returned loaded {
        id == zone_of(device) and result.key == loaded.offer?.next_key
      }
    }
  }

  zone = zone_of(api_keys_sql.device_of(signer))
  ShownOffer { key: db.snapshot(tx => store.load(edit tx, zone)).offer?.next_key }
}

data NewOffer is Json { key: NewKey }

fn offer(signer: SignedIn<Text>, edit tx: Tx, new: NewOffer) {
  // A signer offers just the key that it named, only for its own zone, and while its key is locked.
  claim before store.apply(_, id, event) {
    last store.was_used(_, id, new.key) returned was_used
      and event == :offer(new.key, was_used)
      and last api_keys_sql.lock_device(_, caller) returned device
      and caller.id == signer.id
      and id == zone_of(device)
  }

  claim if succeeds { store.apply returned _ }

  zone = zone_of(api_keys_sql.lock_device(edit tx, signer))
  was_used = store.was_used(edit tx, zone, new.key)
  _ = store.apply(edit tx, zone, :offer(new.key, was_used))
}
