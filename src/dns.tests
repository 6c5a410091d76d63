test "a name has one spelling" {
  name = Name.read(each("example.com", "Example.COM", "example.com.")) else panic("it's valid")
  expect "{name}" == "example.com"
}

test "a malformed name is refused" {
  expect Name.read(each("", ".", "a..b", ".a", "a..", "a b", "a/b", "bücher.example")) is none
}

test "a label has up to 63 bytes, and a name up to 253" {
  expect Name.read("a".repeat(63)) is not none and Name.read("a".repeat(64)) is none
  expect Name.read("a.".repeat(126) + "a") is not none
  expect Name.read("a.".repeat(126) + "aa") is none
}
