fn instant_of(text: Str) -> Timestamp {
  Timestamp.parse(text) catch e { panic("{text}: {e}") }
}

fn written(name: Str, text: Str) -> Text { zone_named(name).format(instant_of(text)) }

test "a time has the offset of its own instant, to the nanosecond" {
  (name, given, expected) = each(
    ("Pacific/Auckland", "2027-04-03T13:59:59.999999999Z", "2027-04-04T02:59:59.999999999+13:00"),
    ("Pacific/Auckland", "2027-04-03T14:00:00Z", "2027-04-04T02:00:00+12:00"),
    ("Pacific/Auckland", "2027-09-25T13:59:59.50Z", "2027-09-26T01:59:59.5+12:00"),
    ("Pacific/Auckland", "2027-09-25T14:00:00Z", "2027-09-26T03:00:00+13:00"),
    ("America/Denver", "2027-11-07T07:30:00Z", "2027-11-07T01:30:00-06:00"),
    ("America/Denver", "2027-11-07T08:30:00Z", "2027-11-07T01:30:00-07:00"),
    ("America/Denver", "1969-10-26T07:59:59.999999999Z", "1969-10-26T01:59:59.999999999-06:00"),
    ("America/Denver", "1969-10-26T08:00:00Z", "1969-10-26T01:00:00-07:00"),
    ("America/Denver", "9999-07-01T00:00:00Z", "9999-06-30T18:00:00-06:00"),
    ("America/St_Johns", "2027-01-01T00:00:00Z", "2026-12-31T20:30:00-03:30"),
    ("Pacific/Chatham", "2027-01-01T00:00:00Z", "2027-01-01T13:45:00+13:45"),
    ("Europe/London", "2027-01-01T13:00:00+01:00", "2027-01-01T12:00:00Z"),
    ("Europe/London", "2027-07-01T12:00:00Z", "2027-07-01T13:00:00+01:00"),
  )
  expect written(name, given) == expected
}

test "a time stays in UTC if its offset has seconds, or its local year is out of range" {
  (name, given) = each(
    ("Pacific/Auckland", "1800-01-01T00:00:00Z"),
    ("Africa/Monrovia", "1971-01-01T00:00:00.25Z"),
    ("Pacific/Auckland", "9999-12-31T11:00:00Z"),
    ("Pacific/Auckland", "9999-12-31T23:59:59Z"),
    ("Etc/GMT+7", "0000-01-01T06:59:59.999999999Z"),
  )
  expect written(name, given) == given
}

test "the first and last local times are still local" {
  expect written("Etc/GMT+7", "0000-01-01T07:00:00Z") == "0000-01-01T00:00:00-07:00"
  expect written("Pacific/Auckland", "9999-12-31T10:59:59.9Z") == "9999-12-31T23:59:59.9+13:00"
}

test "every zone writes a time that reads back as the same instant" {
  years = ["0000", "1800", "1900", "1940", "1970", "2027", "2500", "9999"]
  given = years.flat_map(year => ["{year}-01-01T00:00:00Z", "{year}-12-31T23:59:59.000000001Z"])
  for name in tzdata.names() {
    found = zone_named(name)
    for instant in given.map(instant_of) { expect instant_of(found.format(instant)) == instant }
  }
}

test "UTC writes a time as it always was" (nanos: Int) {
  instant = Timestamp.from_nanos(nanos)
  expect utc().format(instant) == "{instant}"
}

test "only a name in the database is a zone" {
  name = each("Pacific/Aukland", "pacific/auckland", "Pacific", "", "+12:00", "NZST-12", "../UTC")
  expect zone_named(name) fails UnknownZone(unknown) and unknown.name == name
}
