test "a name has one spelling" {
  name = Name.read(each("example.com", "Example.COM", "example.com.")) else panic("it's valid")
  expect "{name}" == "example.com"
}

test "a malformed name is refused" {
  expect Name.read(each("", ".", "a..b", ".a", "a..", "a b", "a/b", "bücher.example")) is none
}

test "a label has up to 63 bytes, and a name up to 253" {
  expect Name.read("a".repeat(63)) is not none and Name.read("a".repeat(64)) is none
  expect Name.read("a.".repeat(126) + "a") is not none
  expect Name.read("a.".repeat(126) + "aa") is none
}

fn ds_of(zone: Str, key: Str) -> Text {
  (Dnskey.read(key) else panic("it's valid")).ds(Name.read(zone) else panic("it's valid"))
}

test "DS records match the examples in RFC 8080 and RFC 6605" {
  expect ds_of("example.com.", "257 3 15 l02Woi0iS8Aa25FQkUd9RMzZHJpBoRQwAQEX1SxZJA4=")
    == "3613 15 2 3aa5ab37efce57f737fc1627013fee07bdf241bd10f3b1964ab55c78e79a304b"
  expect ds_of("EXAMPLE.com", "257 3 15 zPnZ/QwEe7S8C5SPz2OfS5RR40ATk2/rYnE9xHIEijs=")
    == "35217 15 2 401781b934e392de492ec77ae2e15d70f6575a1c0bc59c5275c04ebe80c6614c"

  p256 = "GojIhhXUN/u4v54ZQqGSnyhWJwaubCvTmeexv7bR6edb krSqQpF64cYbcB7wNcP+e+MAnLr+Wi9xMWyQLc8NAA=="
  expect ds_of("example.net", "257 3 13 {p256}")
    == "55648 13 2 b4c8c1fe2e7477127b27115656ad6256f424625bf5c1e2770ce6d6e37df61d17"
}

test "a key reads back from its text" (public_key: [u8; 32]) {
  key = Dnskey { algorithm: 15, public_key: copy public_key[..] }
  expect Dnskey.read("{key}") == key
}

test "a key that can't sign a whole zone is refused" {
  key = "l02Woi0iS8Aa25FQkUd9RMzZHJpBoRQwAQEX1SxZJA4="
  expect Dnskey.read(
    "{each("256 3 15", "385 3 15", "257 2 15", "257 3 13", "257 3 271", "")} {key}"
  ) is none
  expect Dnskey.read(each("", "257 3 15", "257 3 15 l02Woi0i", "257 3 15 ?")) is none
}

test "DS records are compared by their data" {
  expect is_same_ds("3613 15 2 3aa5ab37", " 3613\t15 2 3AA5 AB37")
  expect not is_same_ds("3613 15 2 3aa5ab37", each("", "3613 15 2 3aa5ab38", "361 315 2 3aa5ab37"))
}
