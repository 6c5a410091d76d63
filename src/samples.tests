// Keys and zones for tests.

import codec
import ./dns { Dnskey }
import ./plan { Plan, Timing, Zone }

// Each number gives a different Ed25519 key.
pub fn key(number: u8) -> Dnskey {
  Dnskey.read("257 3 15 {codec.base64([number; 32])}") else panic("it's valid")
}

// Each letter gives a different key of algorithm 13.
pub fn p256_key(letter: u8 = 'A') -> Dnskey {
  Dnskey.read("257 3 13 {codec.base64([letter; 64])}") else panic("it's valid")
}

// An RSA key's text, from the bytes before its modulus and that many bytes of C1.
pub fn rsa_text(start: [u8], modulus_size: Size) -> Text {
  "257 3 8 {codec.base64(copy start + List.filled(modulus_size, u8(0xC1)))}"
}

pub fn whole_rsa_text() -> Text { rsa_text([3, 1, 0, 1], 256) }

// Only 336 of its base64's 348 characters.
pub fn cut_rsa_text() -> Text { whole_rsa_text().first_bytes("257 3 8 ".size + 336) }

pub fn name(text: Str = "example.com") -> dns.Name { dns.Name.read(text) else panic("it's valid") }

pub const usual_timing = Timing { key_ttl: 20, max_record_ttl: 30, delegation_ttl: 40, margin: 5 }

// A zone that has just been registered with key 1.
pub fn registered(timing: Timing = usual_timing) -> Plan {
  Plan { zone: Zone { name: name(), first_key: key(1), timing } }
}

pub fn at(seconds: Int) -> Moment { Moment.from_seconds(seconds) }
