// The few parts of DNS that a rollover needs.

// In seconds. RFC 2181 gives the range.
pub type Ttl = Int where 0 <= it <= 2_147_483_647

// A zone's name, in lower case and without its final dot, so that each zone has one spelling.
pub type Name { dotted: Text }

pub Name is Shown {
  fn text(self) -> Text { copy @dotted }
}

pub Name is FromText {
  misfit = "must be a domain name in ASCII, such as example.com"

  fn read(text: Str) -> Name? {
    dotted = text.trim_suffix(".").lower_ascii()
    if dotted.size > 253 or not dotted.split('.').all(is_label) { return none }
    Name { dotted }
  }
}

fn is_label(label: Str) -> Bool {
  1 <= label.size <= 63 and label.bytes.all(byte => byte is 'a'..='z' | '0'..='9' | '-' | '_')
}
