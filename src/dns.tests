import json

test "a name has one spelling" {
  name = Name.read(each("example.com", "Example.COM", "example.com.")) else panic("it's valid")
  expect "{name}" == "example.com"
}

test "a malformed name is refused" {
  expect Name.read(each("", ".", "a..b", ".a", "a..", "a b", "a/b", "bücher.example")) is none
}

test "a label has up to 63 bytes, and a name up to 253" {
  expect Name.read("a".repeat(63)) is not none and Name.read("a".repeat(64)) is none
  expect Name.read("a.".repeat(126) + "a") is not none
  expect Name.read("a.".repeat(126) + "aa") is none
}

fn ds_of(zone: Str, key: Str) -> Text {
  (Dnskey.read(key) else panic("it's valid")).ds(Name.read(zone) else panic("it's valid"))
}

test "DS records match the examples in RFC 8080 and RFC 6605" {
  expect ds_of("example.com.", "257 3 15 l02Woi0iS8Aa25FQkUd9RMzZHJpBoRQwAQEX1SxZJA4=")
    == "3613 15 2 3aa5ab37efce57f737fc1627013fee07bdf241bd10f3b1964ab55c78e79a304b"
  expect ds_of("EXAMPLE.com", "257 3 15 zPnZ/QwEe7S8C5SPz2OfS5RR40ATk2/rYnE9xHIEijs=")
    == "35217 15 2 401781b934e392de492ec77ae2e15d70f6575a1c0bc59c5275c04ebe80c6614c"

  p256 = "GojIhhXUN/u4v54ZQqGSnyhWJwaubCvTmeexv7bR6edb krSqQpF64cYbcB7wNcP+e+MAnLr+Wi9xMWyQLc8NAA=="
  expect ds_of("example.net", "257 3 13 {p256}")
    == "55648 13 2 b4c8c1fe2e7477127b27115656ad6256f424625bf5c1e2770ce6d6e37df61d17"
}

test "a key reads back from its text" (public_key: [u8; 32]) {
  key = Dnskey { algorithm: 15, public_key: copy public_key[..] }
  expect Dnskey.read("{key}") == key
}

test "a key that can't sign a whole zone is refused" {
  key = "l02Woi0iS8Aa25FQkUd9RMzZHJpBoRQwAQEX1SxZJA4="
  expect Dnskey.read(
    "{each("256 3 15", "385 3 15", "257 2 15", "257 3 13", "257 3 271", "")} {key}"
  ) is none
  expect Dnskey.read(each("", "257 3 15", "257 3 15 l02Woi0i", "257 3 15 ?")) is none
}

table Rsa    | number: u8 {
  sha1       | 5
  sha1_nsec3 | 7
  sha256     | 8
  sha512     | 10
}

fn reads(algorithm: Rsa, public_key: [u8]) -> Bool {
  text = "257 3 {algorithm.number} {codec.base64(public_key)}"
  json.try_decode<NewKey>(json.quote(text)) is not none
}

fn number(first: u8, size: Size) -> List<u8> {
  List.filled_by(size, at => if at == 0 { first } else { u8(0) })
}

const usual_bits: List<Int> = [1_024, 1_280, 1_536, 2_048, 3_072, 4_096]

test "an RSA key that's cut short or runs on is refused, unless its modulus has a usual size" (
  algorithm: Rsa,
  exponent_size: u8,
) {
  whole = [exponent_size] + List.filled(1_100, u8(0xC1))
  accepted =
    List.filled_by(whole.size, size => size).filter(size => reads(algorithm, whole[..size]))
  expected = usual_bits.map(bits => 1 + Int(exponent_size) + bits / 8)
  expect accepted == if exponent_size == 0 { [] } else { expected }
}

type ExponentSize = u8 where it >= 1

test "an RSA key is accepted only in its shortest encoding" (
  algorithm: Rsa,
  exponent_size: ExponentSize,
  exponent_first: u8,
  modulus_first: u8,
) {
  for bits in usual_bits {
    numbers = number(exponent_first, Int(exponent_size)) + number(modulus_first, bits / 8)
    expect reads(algorithm, [exponent_size] + numbers) == (exponent_first > 0 and modulus_first > 0)
    expect not reads(algorithm, [0, 0, exponent_size] + numbers)
  }
}

test "DS records are compared by their data" {
  expect is_same_ds("3613 15 2 3aa5ab37", " 3613\t15 2 3AA5 AB37")
  expect not is_same_ds("3613 15 2 3aa5ab37", each("", "3613 15 2 3aa5ab38", "361 315 2 3aa5ab37"))
}
