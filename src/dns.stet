// The few parts of DNS that a rollover needs.

import codec
import sha256

// In seconds. RFC 2181 gives the range.
pub type Ttl = Int where 0 <= it <= 2_147_483_647

// A zone's name, in lower case and without its final dot, so that each zone has one spelling.
pub type Name { dotted: Text }

pub Name is Shown {
  fn text(self) -> Text { copy @dotted }
}

pub Name is FromText {
  misfit = "must be a domain name in ASCII, such as example.com"

  fn read(text: Str) -> Name? {
    dotted = text.trim_suffix(".").lower_ascii()
    if dotted.size > 253 or not dotted.split('.').all(is_label) { return none }
    Name { dotted }
  }
}

fn is_label(label: Str) -> Bool {
  1 <= label.size <= 63 and label.bytes.all(byte => byte is 'a'..='z' | '0'..='9' | '-' | '_')
}

// The public half of a key that signs a whole zone. Its text is a DNSKEY record's data.
pub type Dnskey { pub readonly algorithm: u8, public_key: List<u8> }

// These flags mark a zone's key as one that a delegation may name. The protocol is always 3.
const flags: u16 = 257
const protocol: u8 = 3

pub Dnskey is Shown {
  fn text(self) -> Text {
    "{flags} {protocol} {@algorithm} {codec.base64(@public_key)}"
  }
}

pub Dnskey is FromText {
  misfit = "must be a DNSKEY record's data: 257 3, a known algorithm, and a key of the right size"

  fn read(text: Str) -> Dnskey? {
    words = text.words().list()
    ["257", "3", number, ..] = words else return none
    algorithm = try u8.of(try number.to_int())

    // Zone files and dig break a long key into several words.
    public_key = try codec.from_base64(words[3..].join(""))
    if not is_key_size(algorithm, public_key.size) { return none }
    Dnskey { algorithm, public_key }
  }
}

// Apart from RSA, whose sizes vary, this catches a key that was cut short when it was pasted.
fn is_key_size(algorithm: u8, bytes: Int) -> Bool {
  match algorithm {
    5 | 7 | 8 | 10 => 66 <= bytes <= 1_027  // RSA: an exponent, and a modulus of 512 to 4,096 bits
    13 => bytes == 64                       // ECDSA P-256
    14 => bytes == 96                       // ECDSA P-384
    15 => bytes == 32                       // Ed25519
    16 => bytes == 57                       // Ed448
    else => false
  }
}

// A key that an operator may give a zone. A stored key may be from before an RSA key's form was
// checked, and its zone has to keep working, so Dnskey itself mustn't ask for this.
pub type NewKey = Dnskey
  where it.is_well_formed(),
    "must be a DNSKEY record's data: 257 3, a known algorithm, and a key of the right size"

// An RSA key is its exponent's length, its exponent and its modulus (RFC 3110). Few sizes are
// allowed, so that a key that was cut short seldom has one, and only the shortest encoding.
fn Dnskey.is_well_formed(self) -> Bool {
  if @algorithm is not 5 | 7 | 8 | 10 { return true }
  exponent_size = Int(@public_key.first() else return false)
  modulus_at = 1 + exponent_size
  exponent_size > 0
    and @public_key.size - modulus_at is 128 | 160 | 192 | 256 | 384 | 512
    and @public_key[1] != 0
    and @public_key[modulus_at] != 0
}

// Returns the data of the DS record by which the parent names this key, with a SHA-256 digest
// (RFC 4509).
pub fn Dnskey.ds(self, zone: Name) -> Text {
  record = concat([flags.be_bytes(), [protocol, @algorithm], @public_key])
  digest = sha256.sha256(zone.wire_form() + record)
  "{key_tag(record)} {@algorithm} 2 {codec.hex(digest)}"
}

// Returns whether two DS records have the same data, however their digests are spaced or cased.
pub fn is_same_ds(first: Str, second: Str) -> Bool { ds_fields(first) == ds_fields(second) }

fn ds_fields(record: Str) -> List<Text> {
  words = record.words().map(word => word.lower_ascii())
  if words.size < 4 { words } else { copy words[..3] + [words[3..].join("")] }
}

// RFC 4034, appendix B.
fn key_tag(record: [u8]) -> u16 {
  var sum = 0
  for at, byte in record {
    sum += if at % 2 == 0 { Int(byte) << 8 } else { Int(byte) }
  }

  u16.wrap(sum + (sum >> 16))
}

fn Name.wire_form(self) -> List<u8> {
  var bytes = List<u8>()
  for label in @dotted.split('.') {
    bytes.push(u8(label.size))
    bytes.extend(label)
  }

  bytes + [0]
}
