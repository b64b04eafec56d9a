// Times, which the log keeps to the second.
import time

// The years 0 to 9999, which are those that RFC 3339 can write.
pub const earliest = -62_167_219_200
pub const latest = 253_402_300_799

// Seconds since 1970 began, in UTC.
pub type Seconds = Int where earliest <= it <= latest

// Reads an RFC 3339 time with any offset, and drops any fraction of a second.
pub fn parse(text: [u8]) -> Seconds? {
  claim (result is not none) == time.is_valid_timestamp(text)
  claim if result is some(seconds) {
    time.parsed_timestamp(text) is some(parts) and seconds == parts.0
  }

  moment = try time.parse(text)
  moment.ms().floor_div(1000)
}

// Writes a time such as 2027-01-07T09:30:00Z.
pub fn text(seconds: Seconds) -> Text {
  time.Timestamp.of(Moment.from_seconds(seconds)).format_fixed(0)
}

expect parse("1970-01-01T01:01:00+01:00") == 60
expect parse("1969-12-31 23:59:59.9Z") == -1
expect parse("2027-01-07T09:30:00") is none
expect text(earliest) == "0000-01-01T00:00:00Z" and text(latest) == "9999-12-31T23:59:59Z"

test "a time reads back" (seconds: Seconds) { expect parse(text(seconds)) == seconds }
