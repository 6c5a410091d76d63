// A zone's timing, as an operator sends it.

part of plan

// A value that an operator may enter. It can't be taken back, so a slip mustn't hold a zone for
// years. A stored one may be from before this limit, so Timing itself mustn't ask for it.
pub type NewSeconds = Int where 0 <= it <= 2_592_000

pub data NewTiming {
  key_ttl: NewSeconds,
  max_record_ttl: NewSeconds,
  delegation_ttl: NewSeconds,
  margin: NewSeconds,
  parent_delay: NewSeconds = 0,
}

pub NewTiming is Json

pub fn NewTiming.to_timing(self) -> Timing {
  NewTiming { key_ttl, max_record_ttl, delegation_ttl, margin, parent_delay } = self
  Timing { key_ttl, max_record_ttl, delegation_ttl, margin, parent_delay }
}

// A field that's left out keeps its value.
pub data TimingEdit {
  key_ttl: NewSeconds? = none,
  max_record_ttl: NewSeconds? = none,
  delegation_ttl: NewSeconds? = none,
  margin: NewSeconds? = none,
  parent_delay: NewSeconds? = none,
}

pub TimingEdit is Json { null_is_none = false }
