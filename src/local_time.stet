// How the output writes an instant: as the clocks of one time zone showed it.
import crc
import time { Timestamp }
import tzdata
import zone

pub data UnknownZone { name: Text }

// What a job saves of its zone. The checksum is of the zone's rules, so it's the same under another
// name, and differs if a later build has newer rules. The defaults stand for UTC.
pub data ZoneId { name: Text = "UTC", checksum: u64 = 0 }

// UTC has no rules to look up.
pub type TimeZone { pub readonly id: ZoneId, rules: zone.Zone? }

pub fn utc() -> TimeZone { TimeZone { id: ZoneId {}, rules: none } }

// The database is built in, so the computer's own zone and its files make no difference.
pub fn zone_named(name: Str) -> TimeZone {
  file = tzdata.tzif(name) else fail UnknownZone { name }
  rules = zone.parse_tzif(file) else panic("the database's own files are valid")
  if is_always_utc(rules) { return utc() }
  TimeZone { id: ZoneId { name, checksum: crc.crc64(0, file) }, rules }
}

fn is_always_utc(rules: zone.Zone) -> Bool {
  earliest = Moment.from_ms(time.min_millis)
  rules.offset_at(earliest).seconds == 0 and rules.next_change(earliest) is none
}

// The offset to write `instant` with, in minutes.
fn TimeZone.offset_at(self, instant: Timestamp) -> time.Offset {
  rules = @rules else return 0
  seconds = rules.offset_at(instant.moment()).seconds

  // RFC 3339 has no seconds in an offset, and rounding one would show a time that no clock did.
  if seconds % 60 != 0 { return 0 }
  time.Offset.of(seconds / 60) else panic("no zone is a day from UTC")
}

// Read as RFC 3339, the text is this instant, to the nanosecond.
pub spec fn names(text: Str, instant: Timestamp) -> Bool {
  time.parsed_timestamp(text) is some((seconds, nanos, _))
    and (seconds, nanos) == instant.to_parts()
}

// The text is this zone's one way to write the instant.
pub spec fn TimeZone.shows(self, text: Str, instant: Timestamp) -> Bool {
  opaque

  claim if result { names(text, instant) }

  (seconds, nanos) = instant.to_parts()
  fraction = time.without_trailing_zeros(zero_padded(nanos, 9))
  names(text, instant) and text == time.timestamp_text(seconds, fraction, @minutes_due(instant))
}

// The zone's offset at that instant, or 0 if that isn't whole minutes or takes the year out of
// range.
spec fn TimeZone.minutes_due(self, instant: Timestamp) -> Int {
  rules = @rules else return 0
  offset = rules.offset_at(instant.moment()).seconds
  local_millis = (instant.to_parts().0 + offset) * 1000
  if offset % 60 == 0 and time.min_millis <= local_millis <= time.max_millis {
    offset / 60
  } else {
    0
  }
}

// A time whose local year would be outside 0 to 9999 comes out in UTC.
pub fn TimeZone.format(self, instant: Timestamp) -> Text {
  claim @shows(result, instant)
  claim time.parsed_timestamp(result) is some((_, _, minutes)) and minutes == @minutes_due(instant)

  spec (whole, nanos) = instant.to_parts()
  proof time.fraction_digits_give_nanos(nanos)
  proof time.timestamp_round_trip(
    whole,
    time.without_trailing_zeros(zero_padded(nanos, 9)),
    @offset_at(instant),
  )
  instant.format_with_offset(@offset_at(instant))
}
