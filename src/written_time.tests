import json

test "an offset is kept however it's written" {
  (text, offset) = each(
    ("2027-05-01T17:00:00Z", 0),
    ("2027-05-01 17:00:00z", 0),
    ("2027-05-01T17:00:00-00:00", 0),
    ("2027-05-01T17:00:00+01", 60),
    ("2027-05-01T17:00:00.000-0130", -90),
    ("2027-07-01T05:44:60+05:45", 345),
    ("9999-12-31T23:59:00-23:59", -1439),
    ("+010000-01-01T00:00:00+05:00", 300),
    ("-000001-12-31T23:00:00Z", 0),
  )

  expect json.decode<WrittenTime>("\"{text}\"")
    == WrittenTime { moment: json.decode<Moment>("\"{text}\""), offset }
}

fn as_moment(source: [u8]) -> Text {
  "{json.decode<Moment>(source)}" catch e { "{e}" }
}

fn as_written(source: [u8]) -> Text {
  "{json.decode<WrittenTime>(source).moment}" catch e { "{e}" }
}

test "a damaged time is read or refused just as a Moment is" (position: u8, length: u8) {
  time_text = each(`"2027-05-01T17:00:00+01:00"`, `"+010000-01-01T00:00:00.0-0530"`)
  for byte in "0129+-:.TZz \"".bytes {
    at = Int(position) % time_text.size
    rest = min(at + Int(length) % 7, time_text.size)
    source = concat([time_text.bytes[..at], [byte], time_text.bytes[rest..]])
    expect as_written(source) == as_moment(source)
  }
}

test "what isn't a time is refused" {
  expect as_written(each("5", `""`)) == "must be a date and time, such as 2026-01-02T03:04:05Z"
  expect as_written(each("true", "[]")) == "must be a string"
}
