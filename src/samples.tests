// Keys and zones for tests.

import codec
import ./dns { Dnskey }
import ./plan { Plan, Timing, Zone }

// Each number gives a different Ed25519 key.
pub fn key(number: u8) -> Dnskey {
  Dnskey.read("257 3 15 {codec.base64([number; 32])}") else panic("it's valid")
}

pub fn p256_key() -> Dnskey {
  Dnskey.read("257 3 13 {codec.base64([1; 64])}") else panic("it's valid")
}

pub fn name(text: Str = "example.com") -> dns.Name { dns.Name.read(text) else panic("it's valid") }

pub const usual_timing = Timing { key_ttl: 20, max_record_ttl: 30, delegation_ttl: 40, margin: 5 }

// A zone that has just been registered with key 1.
pub fn registered(timing: Timing = usual_timing) -> Plan {
  Plan { zone: Zone { name: name(), first_key: key(1), timing } }
}

pub fn at(seconds: Int) -> Moment { Moment.from_seconds(seconds) }
