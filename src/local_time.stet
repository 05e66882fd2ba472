// How the output writes an instant: as the clocks of one time zone showed it.
import time { Timestamp }
import tzdata
import zone

pub data UnknownZone { name: Text }

// UTC has no rules to look up.
pub type TimeZone { rules: zone.Zone? }

pub fn utc() -> TimeZone { TimeZone { rules: none } }

// The database is built in, so the computer's own zone and its files make no difference.
pub fn zone_named(name: Str) -> TimeZone {
  rules = tzdata.load(name) else fail UnknownZone { name }
  TimeZone { rules }
}

// The offset to write `instant` with, in minutes.
fn TimeZone.offset_at(self, instant: Timestamp) -> time.Offset {
  rules = @rules else return 0
  seconds = rules.offset_at(instant.moment()).seconds

  // RFC 3339 has no seconds in an offset, and rounding one would show a time that no clock did.
  if seconds % 60 != 0 { return 0 }
  time.Offset.of(seconds / 60) else panic("no zone is a day from UTC")
}

// Read as RFC 3339, the text is this instant, to the nanosecond.
pub spec fn names(text: Str, instant: Timestamp) -> Bool {
  time.parsed_timestamp(text) is some((seconds, nanos, _))
    and (seconds, nanos) == instant.to_parts()
}

// A time whose local year would be outside 0 to 9999 comes out in UTC.
pub fn TimeZone.format(self, instant: Timestamp) -> Text {
  instant.format_with_offset(@offset_at(instant))
}
