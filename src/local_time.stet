// How the output writes an instant: as the clocks of one time zone showed it.
import time { Timestamp }
import tzdata
import zone

// The offset only says how the instant is written.
pub data LocalTime { instant: Timestamp, offset: time.Offset }

pub LocalTime is Shown, FromText {
  // This falls back to UTC if the local year would be outside 0 to 9999.
  fn text(self) -> Text { @instant.format_with_offset(@offset) }

  fn read(text: Str) -> LocalTime? {
    (instant, offset) = Timestamp.parse_zoned(text) catch _ { return none }
    LocalTime { instant, offset }
  }
}

pub data UnknownZone { name: Text }

// UTC has no rules to look up.
pub type TimeZone { rules: zone.Zone? }

pub fn utc() -> TimeZone { TimeZone { rules: none } }

// The database is built in, so the computer's own zone and its files make no difference.
pub fn zone_named(name: Str) -> TimeZone {
  rules = tzdata.load(name) else fail UnknownZone { name }
  TimeZone { rules }
}

pub fn TimeZone.local(self, instant: Timestamp) -> LocalTime {
  seconds = @rules?.offset_at(instant.moment()).seconds else 0

  // RFC 3339 has no seconds in an offset, and rounding one would show a time that no clock did.
  minutes = if seconds % 60 == 0 { seconds / 60 } else { 0 }
  LocalTime { instant, offset: time.Offset.of(minutes) else panic("no zone is a day from UTC") }
}
