import ./samples { booking, liner, window }

const sample = """
  \{
    "ship": \{"min_knots": 8, "max_knots": 20.0, "tonnes_per_day_at_max": 96},
    "from": "Home",
    "departs": "1970-01-01T01:00:00+01:00",
    "legs": [
      \{
        "to": "Bar",
        "miles": 100.5,
        "slow_zones": [\{"name": "Sound", "miles": 10, "max_knots": 6.5}],
        "windows": [\{"opens": "1970-01-01T08:00:00Z", "closes": "1970-01-01T12:00:00Z"}],
        "tides": [\{"opens": "1970-01-01T09:00:00Z", "closes": "1970-01-01T11:00:00Z"}],
        "min_stay_minutes": 30
      },
      \{
        "to": "End",
        "miles": 50,
        "windows": [\{"opens": "1970-01-01T14:00:00Z", "closes": "1970-01-01T18:00:00Z"}],
        "tides": [\{"opens": "1970-01-01T15:00:00Z", "closes": "1970-01-01T17:00:00Z"}],
        "min_stay_minutes": 600
      }
    ]
  }
  """

test "a voyage is read into whole units" {
  read = parse(sample)
  expect read.ship == liner and read.from == "Home" and read.departs == 0 and read.legs.size == 2
  expect read.legs[0] == Leg {
    open_water: 905,
    slow_zones: [SlowZone { name: "Sound", distance: 100, limit: 65 }],
    to: Port {
      name: "Bar",
      bookings: [booking(window(480, 720))],
      arrival_tides: [window(540, 660)],
      departure_tides: [window(540, 660)],
      min_stay: 30,
    },
  }
}

test "the last port needs a tide only to arrive" {
  last = parse(sample).legs[1].to
  expect last.arrival_tides == [window(900, 1020)] and last.departure_tides == [any_time]
}

test "times reach both ends of the calendar" {
  departs = "1970-01-01T01:00:00+01:00"
  expect parse(sample.replace(departs, "0000-01-01T00:00:00Z")).departs == any_time.opens
  expect parse(sample.replace(departs, "9999-12-31T23:59:00Z")).departs == any_time.closes
}

const first_stay = `"min_stay_minutes": 30`

fn refusal(right: Str, wrong: Str) -> Text {
  _ = parse(sample.replace(right, wrong)) catch e { return "{e}" }
  "accepted"
}

test "a mistake is refused, with its place" {
  expect refusal(`"min_knots": 8`, `"min_knots": 21`) == `"ship": min_knots is above max_knots`
  expect refusal(`"min_knots": 8`, `"min_knots": 0`) == `"ship.min_knots": must be 0.1 to 100`
  expect refusal("6.5", "6.55")
    == `"legs[0].slow_zones[0].max_knots": must have at most 1 digits after the point`
  expect refusal("100.5", "9.9") == `"legs[0]": its slow zones are longer than the leg`
  expect refusal("100.5", "25000.1") == `"legs[0].miles": must be 0.1 to 25000`
  expect refusal("T12:00:00Z", "T07:00:00Z") == `"legs[0].windows[0]": closes before it opens`
  expect refusal("T12:00:00Z", "T12:00:30Z")
    == `"legs[0].windows[0].closes": must be a whole minute`
  expect refusal("T12:00:00Z", "T12:00:00")
    == `"legs[0].windows[0].closes": must be a date and time, such as 2026-01-02T03:04:05Z`
  expect refusal(first_stay, `"min_stay_minutes": -1`)
    == `"legs[0].min_stay_minutes": must be 0 to 5259491999`
  expect refusal(`"tides"`, `"tide"`)
    == `"legs[0]": line 11: tide isn't allowed here. Did you mean tides?`
  expect refusal(`"Bar"`, `" "`) == `"legs[0].to": can't be blank`
}

test "a margin is a whole number from 0 to 1440, and 0 if it's left out" {
  margin = each(0, 45, 1440)
  read = parse(sample.replace(first_stay, "{first_stay}, \"margin_minutes\": {margin}"))
  expect read.legs[0].margin == margin and read.legs[1].margin == 0
}

test "any other margin is refused by name" {
  wrong = each("-1", "1441", "30.5", "1e-1", "1e400", "99999999999999999999", `"30"`, "true")
  expect refusal(first_stay, "{first_stay}, \"margin_minutes\": {wrong}")
    .starts_with(`"legs[0].margin_minutes": `)
}

const first_closes = `"closes": "1970-01-01T12:00:00Z"`

fn booking_with(fields: Str) -> Booking {
  parse(sample.replace(first_closes, "{first_closes}, {fields}")).legs[0].to.bookings[0]
}

fn refusal_with(fields: Str) -> Text { refusal(first_closes, "{first_closes}, {fields}") }

test "a booking may have leave_from, leave_by or both" {
  (from, by) = (`"leave_from": "1970-01-01T14:00:00+01:00"`, `"leave_by": "1970-01-01T13:00:00Z"`)
  expect booking_with(from).departure == window(780, any_time.closes)
  expect booking_with(by).departure == window(any_time.opens, 780)
  expect booking_with("{from}, {by}").departure == window(780, 780)
  expect booking_with(`"leave_by": "1970-01-01T08:00:00Z"`).departure.closes == 480
  expect booking_with(`"leave_from": "1970-01-01T08:00:00Z"`).departure.opens == 480
}

fn offsets(booked: Booking) -> (Int, Int) { (booked.arrival_offset, booked.departure_offset) }

test "a departure's offset is that of leave_from, or else leave_by, or else opens" {
  (from, by) =
    (`"leave_from": "1970-01-01T14:00:00+01:00"`, `"leave_by": "1970-01-01T13:00:00-02:30"`)
  expect offsets(booking_with(each(from, "{by}, {from}"))) == (0, 60)
  expect offsets(booking_with(by)) == (0, -150)
  expect offsets(parse(sample.replace("T08:00:00Z", "T08:00:00+03:00")).legs[0].to.bookings[0])
    == (180, 180)
}

test "a mistaken limit on leaving is refused, and so is one on a tide" {
  expect refusal_with(`"leave_by": "1970-01-01T08:59:00+01:00"`)
    == `"legs[0].windows[0]": leave_by is before it opens`
  expect refusal_with(`"leave_from": "1970-01-01T13:00:00Z", "leave_by": "1970-01-01T12:59:00Z"`)
    == `"legs[0].windows[0]": leave_by is before leave_from`

  field = each("leave_from", "leave_by")
  expect refusal_with("\"{field}\": \"1970-01-01T13:00:30Z\"")
    == "\"legs[0].windows[0].{field}\": must be a whole minute"
  tide_closes = `"closes": "1970-01-01T11:00:00Z"`
  expect refusal(tide_closes, "{tide_closes}, \"{field}\": \"1970-01-01T13:00:00Z\"")
    == `"legs[0].tides[0]": line 11: the name at column 85 isn't allowed here`
}

test "a whole minute that's outside the calendar is refused as that" {
  outside = each("9999-12-31T23:59:00-05:00", "0000-01-01T00:00:00+01:00")
  expect refusal("1970-01-01T18:00:00Z", outside)
    == `"legs[1].windows[0].closes": must be in the years 0 to 9999, in UTC`
}

type MinuteOfDay = Int where 0 <= it < 1440
type Offset = Int where -1440 < it < 1440
type Second = Int where 0 <= it < 60

fn clock(minutes: Int) -> Text { "{(minutes / 60).zero_pad(2)}:{(minutes % 60).zero_pad(2)}" }

test "a time is read exactly, or refused for a rule that it does break" (
  minute: MinuteOfDay,
  offset: Offset,
  drawn_second: Second,
) {
  (date, midnight) = each(
    ("0000-01-01", Int(any_time.opens)),
    ("1969-12-31", -1440),
    ("9999-12-31", any_time.closes - 1439),
  )

  second = each(0, drawn_second)
  sign = if offset < 0 { "-" } else { "+" }
  written = "{date}T{clock(minute)}:{second.zero_pad(2)}{sign}{clock(offset.abs())}"
  departs = "1970-01-01T01:00:00+01:00"
  utc = midnight + minute - offset
  if utc < any_time.opens or utc > any_time.closes {
    expect refusal(departs, written) == `"departs": must be in the years 0 to 9999, in UTC`
  } else if second != 0 {
    expect refusal(departs, written) == `"departs": must be a whole minute`
  } else {
    expect parse(sample.replace(departs, written)).departs == utc
  }
}

// The sample's first booking opens at 08:00 UTC.
fn limit_at(field: Str, utc_hour: Int?, hours_ahead: Int) -> Text {
  hour = utc_hour else return ""
  ", \"{field}\": \"1970-01-01T{clock(60 * (hour + hours_ahead))}:00+{clock(60 * hours_ahead)}\""
}

test "a booking is read just if opens, leave_from and leave_by are in order, at any offsets" {
  hours: List<Int?> = [none, 7, 8, 9, 13]
  (from, by) = (each(hours), each(hours))
  limits = limit_at("leave_from", from, each(0, 2)) + limit_at("leave_by", by, each(0, 2))
  verdict = refusal(first_closes, "{first_closes}{limits}")
  if [8, from else 8, by else 24].is_sorted() {
    expect verdict == "accepted"
  } else {
    blamed = if (by else 24) < max(8, from else 8) { "leave_by" } else { "leave_from" }
    expect verdict.starts_with("\"legs[0].windows[0]\": {blamed} is before ")
  }
}

test "a damaged file is read or refused, and never panics" (position: u16, new_byte: u8?) {
  var source = copy sample.bytes
  at = Int(position) % source.size
  if new_byte is some(byte) { source[at] = byte } else { source.truncate(at) }
  _ = parse(source) catch _ { return }
}
