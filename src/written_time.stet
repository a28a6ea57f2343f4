// A time as it's written in a file. It's read as a Moment is, but it keeps its offset from UTC.
import time { Offset, Timestamp }

pub data WrittenTime { moment: Moment, offset: Offset }

pub WrittenTime is Shown {
  fn text(self) -> Text { Timestamp.of(@moment).format_with_offset(@offset) }
}

pub WrittenTime is FromText {
  misfit = "must be a date and time, such as 2026-01-02T03:04:05Z"
  is_number = true  // `read` takes no number, but this has one refused with the words above.

  fn read(text: Str) -> WrittenTime? {
    moment = try time.parse_moment(text)
    WrittenTime { moment, offset: offset_of(text) }
  }
}

// `parse_zoned` refuses some dates that a Moment may have, so it's given the offset on another one.
fn offset_of(valid_time: Str) -> Offset {
  if valid_time.ends_with("Z") or valid_time.ends_with("z") { return 0 }
  sign =
    valid_time.bytes.find_last_where(byte => byte is '+' | '-') else panic("a time has an offset")
  (_, offset) = Timestamp.parse_zoned("2000-01-01T00:00:00{valid_time[sign..]}") catch _ {
    panic("a valid time's offset is valid")
  }

  offset
}
